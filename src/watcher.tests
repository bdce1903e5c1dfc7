// These tests leave the real main running on a simulated machine, while others use its folder.
import server/scenarios { main_host, remove_file, set_disk_fault, start_command, wait, write_file }
import ./sketches { ppm_of }
import ./team {
  accept, arrive, change, groups, is_approved, make_link, names_in, remove, rename, set_approved,
  summary_with, text_of, with_tool, with_watcher,
}

fn settle() { wait(2s) }

test "screenshots are grouped as they arrive, and approved when their summary is moved"
    with scenarios {
  with_watcher(_ => {
    change("en/a", "..", "x.")
    settle()
    expect groups() == "en/a"
    change("ur/a", "..", ".x")
    settle()
    expect groups() == "en/a ur/a"
    accept(summary_with("en/a"))
    settle()
    expect is_approved("en/a", "x.") and is_approved("ur/a", ".x") and groups() == ""
  })
}

test "replacing an approved image, or all of approved/, redoes the comparisons" with scenarios {
  with_watcher(_ => {
    for screen in ["a", "b", "c"] { change(screen, "..", "x.") }
    settle()
    set_approved("a", "o.")
    settle()
    expect groups() == "a, b c"

    for screen in ["a", "b"] { write_file("w/next/{screen}.ppm", ppm_of("x.")) }
    rename("approved", "last")
    rename("next", "approved")
    settle()
    expect groups() == "c" and text_of("status.txt").contains("a new 2x1 image")
  })
}

test "screens that are removed or moved away leave their group" with scenarios {
  with_watcher(_ => {
    for screen in ["a", "b", "ur/c"] { change(screen, "..", "x.") }
    settle()
    remove_file("w/incoming/a.ppm")
    rename("incoming/ur", "elsewhere")
    settle()
    expect groups() == "b"
  })
}

test "a file isn't compared while it's open for writing, even if it looks whole" with scenarios {
  with_watcher(_ => {
    change("a", "..", "x.")
    settle()
    first = summary_with("a")
    var writer: io.File? = main_host().run_function(() => {
      file = io.open_to_write("w/incoming/a.ppm") catch e { panic("{e}") }
      file.write_at(0, ppm_of("xy")) catch e { panic("{e}") }
      file
    })

    wait(2m)
    expect names_in("review") == [first]
    main_host().run_function(() => { _ = writer.take() })
    settle()
    expect text_of("review/{summary_with("a")}").contains("2 pixels")
  })
}

test "work that a full disk held up is done once there's room" with scenarios {
  with_watcher(_ => {
    change("a", "..", "x.")
    settle()
    change("b", "..", "y.")
    accept(summary_with("a"))
    set_disk_fault(:full)
    wait(20s)
    set_disk_fault(:ok)
    wait(10s)
    expect is_approved("a", "x.") and groups() == "b"
  })
}

test "two acceptances during a test run each approve what they described" with scenarios {
  with_watcher(_ => {
    change("a", "..", "x.")
    change("b", "..", "y.")
    settle()
    texts = ["a", "b"].map(screen => text_of("review/{summary_with(screen)}"))
    simulate(only: [], () => {
      _ = tasks.all(
        () => write_file("w/accepted/first", texts[0]),
        () => write_file("w/accepted/second", texts[1]),
        () => for screen in ["a", "b"] { arrive(screen, "zz") },
      )
      settle()
    })

    wait(1m)
    expect is_approved("a", "x.") and is_approved("b", "y.") and groups() == "a, b"
  })
}

test "a screen goes to review once a link in the way of its approved image is removed"
    with scenarios {
  with_watcher(_ => {
    make_link("approved/ur")
    arrive("ur/a", "x.")
    settle()
    expect text_of("status.txt").contains("ur/a.ppm: the approved image can't be used")
    remove("approved/ur")
    wait(62s)
    expect groups() == "ur/a"
  })
}

test "the watcher carries on when the system has no watch left for a new folder" with scenarios {
  with_watcher(_ => {
    main_host().edit_disk(disk => disk.max_watches = 1)
    change("ur/a", "..", "x.")
    wait(7s)
    expect groups() == "ur/a"
    change("ur/b", "..", "x.")
    wait(7s)
    expect groups() == "ur/a ur/b"

    main_host().edit_disk(disk => disk.max_watches = none)
    wait(7s)
    change("ur/c", "..", "x.")
    wait(1s)
    expect groups() == "ur/a ur/b ur/c"
  })
}

test "whichever call fails, the running watcher catches up" with scenarios {
  set_time_limit(120s)
  with_tool(() => {
    change("a", "..", "x.")
    process = start_command("w")
    settle()
    process.signal(:stop)
    accept(summary_with("a"))
    change("ur/b", "..", "y.")
    simulate(only: [:error], () => {
      process.signal(:cont)
      settle()
    })

    wait(20s)
    expect process.exit_code() is none
    expect is_approved("a", "x.") and groups() == "ur/b"
  })
}

test "the watcher exits if its folder goes, even if Linux doesn't announce that" with scenarios {
  with_tool(() => {
    process = start_command("w/team/shots")
    settle()
    rename(each("team", "team/shots"), "elsewhere")
    if each(true, false) { write_file("w/team/shots/incoming/a.ppm", ppm_of("x")) }
    wait(62s)
    expect process.exit_code() == 1
  })
}
