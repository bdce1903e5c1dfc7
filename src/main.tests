// These tests run the real main on a simulated machine, one pass at a time.
import io
import server/scenarios { CommandResult, main_host, remove_file, run_command, write_file }
import ./sketches { ppm_of }
import ./team { arrive, change, groups, names_in, run_once, set_approved, summary_with, text_of }

fn with_tool(scene: fn()) { scenarios.run(main, autostart: false, scene) }

test "screens with the same patch share a summary, at any position and size" with scenarios {
  with_tool(() => {
    change("en/small/home", "..../....", "xy../....")
    change("ur/large/home", "...../...../.....", "...../...../...xy")
    change("ur/small/home", "..../....", "yx../....")
    change("ur/small/trip", "..../....", "..../....")
    run_once()
    expect groups() == "en/small/home ur/large/home, ur/small/home"
    expect text_of("status.txt") == """
      3 changed in 2 groups, 1 as approved

      To review
        review/{summary_with("en/small/home")}  2 screens: 2 pixels changed in a 2x1 patch
        review/{summary_with("ur/small/home")}  1 screen: 2 pixels changed in a 2x1 patch

      """
  })
}

test "a summary stays as it is until its group changes, and then moves to outdated/"
    with scenarios {
  with_tool(() => {
    change("a", "..", "x.")
    write_file("w/review/my-notes.txt", "")
    run_once()
    first = summary_with("a")
    run_once()
    expect names_in("review") == [first, "my-notes.txt"] and names_in("outdated").is_empty()

    change("b", "..", ".x")
    run_once()
    expect names_in("review") == [summary_with("b"), "my-notes.txt"]
      and names_in("outdated") == [first]
  })
}

test "replacing or removing an approved image redoes its comparison" with scenarios {
  with_tool(() => {
    for screen in ["a", "b", "c", "d"] { change(screen, "..", "x.") }
    run_once()
    set_approved("b", "o.")
    set_approved("c", "x.")
    remove_file("w/approved/d.ppm")
    run_once()
    expect groups() == "a, b, d"
    expect text_of("review/{summary_with("d")}").starts_with("1 screen: a new 2x1 image")
  })
}

test "files that can't be compared are listed, and hold up no others" with scenarios {
  with_tool(() => {
    change("good", "..", "x.")
    write_file("w/incoming/half.ppm", ppm_of("xx")[..14])
    arrive("no-base", "x")
    write_file("w/approved/no-base.ppm", "junk")
    arrive(".hidden/a", "x")
    write_file("w/incoming/run.log", "")
    run_once()
    expect groups() == "good"
    expect text_of("status.txt").ends_with("""
      Can't be compared
        half.ppm: the screenshot can't be used: it ends before its last pixel
        no-base.ppm: the approved image can't be used: it isn't a PPM image

      """)
  })
}

test "each exit code" with scenarios {
  with_tool(() => {
    expect run_command("").exit_code == 2
    write_file("taken", "")
    expect run_command("taken").exit_code == 1

    run_once()
    _lock = main_host().run_function(() => io.lock("w/") catch e { panic("{e}") })
    expect run_command("w")
      == CommandResult { exit_code: 1, stderr: "shotwatch: another shotwatch is using w\n" }
  })
}
