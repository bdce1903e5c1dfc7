// These tests run the real main, and look at which summaries are in review/.
import server/scenarios { remove_file, write_file }
import ./team { change, groups, names_in, run_once, set_approved, summary_with, text_of, with_tool }

test "screens with the same patch share a summary, at any position and size" with scenarios {
  with_tool(() => {
    change("en/small/home", "..../....", "xy../....")
    change("ur/large/home", "...../...../.....", "...../...../...xy")
    change("ur/small/home", "..../....", "yx../....")
    change("ur/small/trip", "..../....", "..../....")
    run_once()
    expect groups() == "en/small/home ur/large/home, ur/small/home"
    expect text_of("status.txt") == """
      3 changed in 2 groups, 1 as approved, 0 unstable

      To review
        review/{summary_with("en/small/home")}  2 screens: 2 pixels changed in a 2x1 patch
        review/{summary_with("ur/small/home")}  1 screen: 2 pixels changed in a 2x1 patch

      """
  })
}

test "a summary stays as it is until its group changes, and then moves to outdated/"
    with scenarios {
  with_tool(() => {
    change("a", "..", "x.")
    write_file("w/review/my-notes.txt", "")
    run_once()
    first = summary_with("a")
    run_once()
    expect names_in("review") == [first, "my-notes.txt"] and names_in("outdated").is_empty()

    change("b", "..", ".x")
    run_once()
    expect names_in("review") == [summary_with("b"), "my-notes.txt"]
      and names_in("outdated") == [first]
  })
}

test "replacing or removing an approved image redoes its comparison" with scenarios {
  with_tool(() => {
    for screen in ["a", "b", "c", "d"] { change(screen, "..", "x.") }
    run_once()
    set_approved("b", "o.")
    set_approved("c", "x.")
    remove_file("w/approved/d.ppm")
    run_once()
    expect groups() == "a, b, d"
    expect text_of("review/{summary_with("d")}").starts_with("1 screen: a new 2x1 image")
  })
}
