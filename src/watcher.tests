// These tests leave the real main running on a simulated machine, while others use its folder.
import server/scenarios { main_host, remove_file, set_disk_fault, start_command, wait, write_file }
import ./sketches { ppm_of }
import ./team {
  accept, arrive, change, groups, is_approved, make_hard_link, make_link, names_in, rename,
  set_approved, set_mode, summary_with, text_of, with_tool, with_watcher,
}

fn settle() { wait(2s) }

test "screenshots are grouped as they arrive, and approved when their summary is moved"
    with scenarios {
  with_watcher(_ => {
    change("en/a", "..", "x.")
    settle()
    expect groups() == "en/a"
    change("ur/a", "..", ".x")
    settle()
    expect groups() == "en/a ur/a"
    accept(summary_with("en/a"))
    settle()
    expect is_approved("en/a", "x.") and is_approved("ur/a", ".x") and groups() == ""
  })
}

test "replacing an approved image, or all of approved/, redoes the comparisons" with scenarios {
  with_watcher(_ => {
    for screen in ["a", "b", "c"] { change(screen, "..", "x.") }
    settle()
    set_approved("a", "o.")
    settle()
    expect groups() == "a, b c"

    for screen in ["a", "b"] { write_file("w/next/{screen}.ppm", ppm_of("x.")) }
    rename("approved", "last")
    rename("next", "approved")
    settle()
    expect groups() == "c" and text_of("status.txt").contains("a new 2x1 image")
  })
}

test "screens that are removed or moved away leave their group" with scenarios {
  with_watcher(_ => {
    for screen in ["a", "b", "ur/c"] { change(screen, "..", "x.") }
    settle()
    remove_file("w/incoming/a.ppm")
    rename("incoming/ur", "elsewhere")
    settle()
    expect groups() == "b"
  })
}

test "a folder that takes a screenshot's name isn't listed as a screenshot" with scenarios {
  with_watcher(_ => {
    if each(true, false) { arrive("a", "x") } else { make_link("incoming/a.ppm") }
    team.make_folder("folder")
    settle()
    main_host().run_function(() => {
      _ = io.Folder.open_to_edit("w").swap("folder", "incoming/a.ppm") catch e { panic("{e}") }
    })

    settle()
    expect text_of("status.txt") == "0 changed in 0 groups, 0 as approved, 0 unstable\n"
  })
}

test "a file isn't compared while it's open for writing, even if it looks whole" with scenarios {
  with_watcher(_ => {
    change("a", "..", "x.")
    settle()
    first = summary_with("a")
    var writer: io.File? = main_host().run_function(() => {
      file = io.open_to_write("w/incoming/a.ppm") catch e { panic("{e}") }
      file.write_at(0, ppm_of("xy")) catch e { panic("{e}") }
      file
    })

    wait(2m)
    expect names_in("review") == [first]
    main_host().run_function(() => { _ = writer.take() })
    settle()
    expect text_of("review/{summary_with("a")}").contains("2 pixels")
  })
}

test "a summary that's taken out of review/ comes back, and both copies can be accepted"
    with scenarios {
  with_watcher(_ => {
    change("a", "..", "x.")
    settle()
    name = summary_with("a")
    rename("review/{name}", "mine")
    settle()
    accept(name)
    rename("mine", "accepted/mine")
    settle()
    expect is_approved("a", "x.") and names_in("done") == [name, "mine"]
  })
}

test "work that a full disk held up is done once there's room" with scenarios {
  with_watcher(_ => {
    change("a", "..", "x.")
    settle()
    change("b", "..", "y.")
    accept(summary_with("a"))
    set_disk_fault(:full)
    wait(20s)
    set_disk_fault(:ok)
    wait(10s)
    expect is_approved("a", "x.") and groups() == "b"
  })
}

test "two reviewers and a test run act at the same time" with scenarios {
  with_watcher(_ => {
    change("a", "..", "x.")
    change("b", "..", "y.")
    settle()
    texts = ["a", "b"].map(screen => text_of("review/{summary_with(screen)}"))
    simulate(only: [], () => {
      _ = tasks.all(
        () => write_file("w/accepted/first", texts[0]),
        () => write_file("w/accepted/second", texts[1]),
        () => for screen in ["a", "b"] { arrive(screen, "zz") },
      )
      settle()
    })

    wait(1m)
    expect is_approved("a", "x.") and is_approved("b", "y.") and groups() == "a, b"
  })
}

test "quick alternation is noticed, and SIGTERM doesn't make it forgotten" with scenarios {
  with_tool(() => {
    process = start_command("w")
    settle()
    for picture in ["a", "b", "a", "b"] {
      arrive("flaky", picture)
      wait(100ms)
    }

    process.signal(:term)
    expect process.wait_for_exit(5s) == 143 and process.stderr() == ""
    team.run_once()
    expect text_of("unstable.txt").starts_with("flaky.ppm")
  })
}

test "a folder that can't be listed is reported, and is compared once it can be" with scenarios {
  with_watcher(_ => {
    change("ur/a", "..", "x.")
    change("b", "..", "x.")
    set_mode("incoming/ur", 0)
    settle()
    expect groups() == "b" and text_of("status.txt").contains("ur/: the folder can't be listed")
    set_mode("incoming/ur", 0o755)
    settle()
    expect groups() == "b ur/a" and not text_of("status.txt").contains("can't be listed")
  })
}

test "a file in accepted/ that can't be read holds up nothing else" with scenarios {
  with_watcher(_ => {
    write_file("w/secret", "text")
    set_mode("secret", 0)
    rename("secret", "accepted/secret")
    change("a", "..", "x.")
    settle()
    expect names_in("refused") == ["secret"] and groups() == "a"
  })
}

test "an empty file in accepted/ is listed, but not while it's being written" with scenarios {
  with_watcher(_ => {
    writer = team.start_writing("accepted/mine", "")
    settle()
    expect not text_of("status.txt").contains("Not accepted")
    team.end_writing(writer, "")
    settle()
    expect text_of("status.txt").ends_with("\nNot accepted\n  mine: it's empty\n")

    again = team.start_writing("accepted/mine", "so far")
    settle()
    expect not text_of("status.txt").contains("Not accepted") and names_in("accepted") == ["mine"]
    team.end_writing(again, "")
  })
}

test "a write through a hard link outside the folder is found within a minute" with scenarios {
  with_watcher(_ => {
    change("a", "..", "x.")
    make_hard_link("w/approved/a.ppm", "outside")
    settle()
    main_host().run_function(() => {
      io.open_to_write("outside").write_at(0, ppm_of("x.")) catch e { panic("{e}") }
    })

    wait(62s)
    expect groups() == ""
  })
}

test "links are listed as they come and go, apart from hidden ones" with scenarios {
  with_watcher(_ => {
    set_approved("ur/home", "..")
    write_file("w/elsewhere/home.ppm", ppm_of("x."))
    make_link("incoming/ur", "../elsewhere")
    settle()
    for path in ["incoming/en/latest", "incoming/.cache"] { make_link(path) }
    settle()
    expect text_of("status.txt").ends_with("""
      Can't be compared
        en/latest: it's a symbolic link, which isn't followed
        ur: it's a symbolic link, which isn't followed

      """)

    for path in ["en/latest", ".cache", "ur"] { team.remove("incoming/{path}") }
    arrive("ur/home", "x.")
    settle()
    expect text_of("status.txt").starts_with("1 changed in 1 group, 0 as approved, 0 unstable\n")
    expect not text_of("status.txt").contains("Can't be compared")
  })
}

test "a screen goes to review once a link in the way of its approved image is removed"
    with scenarios {
  with_watcher(_ => {
    make_link("approved/ur")
    arrive("ur/a", "x.")
    settle()
    expect text_of("status.txt").contains("ur/a.ppm: the approved image can't be used")
    team.remove("approved/ur")
    wait(62s)
    expect groups() == "ur/a"
  })
}

test "whatever kept a screen's file from being read, it leaves no trace once it's gone"
    with scenarios {
  with_watcher(_ => {
    change("ur/a", "..", "x.")
    arrive("ur/new", "x.")
    settle()
    undisturbed = text_of("status.txt")

    side = each("approved", "incoming")

    // .git/ isn't watched, so a change of mode through this other name isn't announced.
    team.make_folder(".git")
    make_hard_link("w/{side}/ur/a.ppm", "w/.git/other")

    path: Text = each("{side}/ur", "{side}/ur/a.ppm", ".git/other")
    set_mode(path, 0)
    for screen in ["ur/a", "ur/new"] { arrive(screen, "x.") }
    settle()
    expect text_of("status.txt").contains("Can't be compared")

    set_mode(path, 0o755)
    wait(62s)
    expect text_of("status.txt") == undisturbed
  })
}

test "a summary in review/ still approves its screen after images/ was cleared out" with scenarios {
  with_watcher(_ => {
    change("a", "..", "x.")
    settle()
    for name in names_in("images") { remove_file("w/images/{name}") }
    wait(62s)
    accept(summary_with("a"))
    settle()
    expect is_approved("a", "x.")
  })
}

test "whichever files of a current summary are removed, they're back within a minute"
    with scenarios {
  with_watcher(_ => {
    change("a", "..", "x.")
    change("resized", "..", "x")
    arrive("new", "y")
    settle()
    folder = each("review", "images", "previews", ".shotwatch/records")
    names = names_in(folder)
    if each(true, false) {
      rename(folder, "gone")
    } else {
      remove_file("w/{folder}/{names[each(0..3)]}")
    }

    wait(62s)
    expect names_in(folder) == names
  })
}

test "it carries on when the system has no watch left for a new folder" with scenarios {
  with_watcher(_ => {
    main_host().edit_disk(disk => disk.max_watches = 1)
    change("ur/a", "..", "x.")
    wait(7s)
    expect groups() == "ur/a"
    change("ur/b", "..", "x.")
    wait(7s)
    expect groups() == "ur/a ur/b"

    main_host().edit_disk(disk => disk.max_watches = none)
    wait(7s)
    change("ur/c", "..", "x.")
    wait(1s)
    expect groups() == "ur/a ur/b ur/c"
  })
}

test "whichever call fails, the running watcher catches up" with scenarios {
  set_time_limit(120s)
  with_tool(() => {
    change("a", "..", "x.")
    process = start_command("w")
    settle()
    process.signal(:stop)
    accept(summary_with("a"))
    change("ur/b", "..", "y.")
    simulate(only: [:error], () => {
      process.signal(:cont)
      settle()
    })

    wait(20s)
    expect process.exit_code() is none
    expect is_approved("a", "x.") and groups() == "ur/b"
  })
}

test "it exits if its folder goes, even in a way that Linux doesn't announce" with scenarios {
  with_tool(() => {
    process = start_command("w/team/shots")
    settle()
    rename(each("team", "team/shots"), "elsewhere")
    if each(true, false) { write_file("w/team/shots/incoming/a.ppm", ppm_of("x")) }
    wait(62s)
    expect process.exit_code() == 1
  })
}
