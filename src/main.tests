// These tests run the real main on a simulated machine, one pass at a time.
import io
import server/scenarios { CommandResult, main_host, remove_file, run_command, write_file }
import ./digest
import ./mishaps { at_each_operation }
import ./sketches { ppm_of }
import ./team {
  accept, arrive, change, groups, is_approved, make_link, names_in, rename, run_once, set_approved,
  summary_with, test_runs, text_of, with_tool,
}

test "screens with the same patch share a summary, at any position and size" with scenarios {
  with_tool(() => {
    change("en/small/home", "..../....", "xy../....")
    change("ur/large/home", "...../...../.....", "...../...../...xy")
    change("ur/small/home", "..../....", "yx../....")
    change("ur/small/trip", "..../....", "..../....")
    run_once()
    expect groups() == "en/small/home ur/large/home, ur/small/home"
    expect text_of("status.txt") == """
      3 changed in 2 groups, 1 as approved, 0 unstable

      To review
        review/{summary_with("en/small/home")}  2 screens: 2 pixels changed in a 2x1 patch
        review/{summary_with("ur/small/home")}  1 screen: 2 pixels changed in a 2x1 patch

      """
  })
}

test "a summary stays as it is until its group changes, and then moves to outdated/"
    with scenarios {
  with_tool(() => {
    change("a", "..", "x.")
    write_file("w/review/my-notes.txt", "")
    run_once()
    first = summary_with("a")
    run_once()
    expect names_in("review") == [first, "my-notes.txt"] and names_in("outdated").is_empty()

    change("b", "..", ".x")
    run_once()
    expect names_in("review") == [summary_with("b"), "my-notes.txt"]
      and names_in("outdated") == [first]
  })
}

test "replacing or removing an approved image redoes its comparison" with scenarios {
  with_tool(() => {
    for screen in ["a", "b", "c", "d"] { change(screen, "..", "x.") }
    run_once()
    set_approved("b", "o.")
    set_approved("c", "x.")
    remove_file("w/approved/d.ppm")
    run_once()
    expect groups() == "a, b, d"
    expect text_of("review/{summary_with("d")}").starts_with("1 screen: a new 2x1 image")
  })
}

test "files that can't be compared are listed, and hold up no others" with scenarios {
  with_tool(() => {
    change("good", "..", "x.")
    write_file("w/incoming/half.ppm", ppm_of("xx")[..14])
    arrive("no-base", "x")
    write_file("w/approved/no-base.ppm", "junk")
    arrive(".hidden/a", "x")
    write_file("w/incoming/run.log", "")
    run_once()
    expect groups() == "good"
    expect text_of("status.txt").ends_with("""
      Can't be compared
        half.ppm: the screenshot can't be used: it ends before its last pixel
        no-base.ppm: the approved image can't be used: it isn't a PPM image

      """)
  })
}

test "screenshots behind a link don't pass for a clean run" with scenarios {
  with_tool(() => {
    set_approved("ur/home", "..")
    write_file("w/elsewhere/home.ppm", ppm_of("x."))
    make_link("incoming/ur", "../elsewhere")
    run_once()
    expect names_in("review").is_empty()
    expect text_of("status.txt") == """
      0 changed in 0 groups, 0 as approved, 0 unstable

      Can't be compared
        ur: it's a symbolic link, which isn't followed

      """
  })
}

test "each exit code" with scenarios {
  with_tool(() => {
    expect run_command("").exit_code == 2
    write_file("taken", "")
    expect run_command("taken").exit_code == 1

    run_once()
    _lock = main_host().run_function(() => io.lock("w/") catch e { panic("{e}") })
    expect run_command("w --once")
      == CommandResult { exit_code: 1, stderr: "shotwatch: another shotwatch is using w\n" }
  })
}

test "a wrong --keep-for is refused before the folder is made" with scenarios {
  with_tool(() => {
    result = run_command("w --once --keep-for {each("0s", "soon")}")
    expect result.exit_code == 2 and result.stderr.contains("--keep-for")
    expect not main_host().run_function(() => io.exists("w") catch e { panic("{e}") })
  })
}

test "accepting a group approves its screens and no others" with scenarios {
  with_tool(() => {
    change("a", "..", "x.")
    change("ur/b", "..", ".x")
    change("c", "..", "y.")
    arrive("new/d", "zz")
    run_once()
    accepted = [summary_with("a"), summary_with("new/d")].sorted()
    for name in accepted { accept(name) }
    run_once()
    expect is_approved("a", "x.") and is_approved("ur/b", ".x") and is_approved("new/d", "zz")
    expect is_approved("c", "..") and groups() == "c"
    expect names_in("done") == accepted and names_in("accepted").is_empty()
    expect text_of("approvals.log").contains(": approved ur/b.ppm\n")
  })
}

test "an outdated summary approves the images that it described, not the newer ones"
    with scenarios {
  with_tool(() => {
    change("a", "..", "x.")
    run_once()
    read_by_reviewer = summary_with("a")
    arrive("a", "xy")
    change("b", "..", "x.")
    run_once()
    accept(read_by_reviewer, from: "outdated")
    run_once()
    expect is_approved("a", "x.") and is_approved("b", "..")
    expect text_of("review/{summary_with("a")}").contains("at       x=1 y=0")
  })
}

test "a screen whose approved image was replaced or removed is skipped" with scenarios {
  with_tool(() => {
    for screen in ["a", "b", "c"] { change(screen, "..", "x.") }
    run_once()
    accept(summary_with("a"))
    set_approved("a", "oo")
    remove_file("w/approved/b.ppm")
    run_once()
    expect is_approved("a", "oo") and text_of("approved/b.ppm") == "" and is_approved("c", "x.")
    expect groups() == "a, b"
    expect text_of("approvals.log").contains("skipped a.ppm: its approved image was replaced")
  })
}

test "a summary may be renamed, but one that was edited approves nothing" with scenarios {
  with_tool(() => {
    for screen in ["a", "b"] { change(screen, "..", "x.") }
    run_once()
    write_file("w/accepted/edited", text_of("review/{summary_with("a")}").replace("b.ppm\n", ""))
    run_once()
    expect names_in("refused") == ["edited"] and groups() == "a b"

    rename("review/{summary_with("a")}", "accepted/looks-fine")
    run_once()
    expect names_in("done") == ["looks-fine"] and groups() == ""
  })
}

test "what's passed over in accepted/ stays there, and status.txt says why" with scenarios {
  with_tool(() => {
    change("h", "..", "x.")
    run_once()
    name = summary_with("h")
    rename("review", "accepted/review")
    for empty in ["e.txt", ".keep"] { write_file("w/accepted/{empty}", "") }
    make_link("accepted/ok.txt", "review/{name}")
    run_once()
    expect names_in("accepted") == ["e.txt", "ok.txt", "review"]
    expect scenarios.read_file("w/accepted/.keep") == ""
    expect is_approved("h", "..") and names_in("review") == [name]
    expect text_of("status.txt").ends_with("""

      Not accepted
        e.txt: it's empty
        ok.txt: it's a symbolic link
        review: it's a folder

      """)

    write_file("w/accepted/e.txt", text_of("review/{name}"))
    run_once()
    expect is_approved("h", "x.") and names_in("done") == ["e.txt"]
    expect text_of("status.txt") == """
      0 changed in 0 groups, 1 as approved, 0 unstable

      Not accepted
        ok.txt: it's a symbolic link
        review: it's a folder

      """
  })
}

test "a kept image that was damaged isn't approved, and is offered again" with scenarios {
  with_tool(() => {
    change("a", "..", "x.")
    run_once()
    write_file("w/images/{digest.of(ppm_of("x."))}.ppm", ppm_of("yy"))
    accept(summary_with("a"))
    run_once()
    expect is_approved("a", "..")
    accept(summary_with("a"))
    run_once()
    expect is_approved("a", "x.")
  })
}

test "a screen that can't be written doesn't hold up the rest of its group" with scenarios {
  with_tool(() => {
    for screen in ["a/a", "b"] { arrive(screen, "x") }
    write_file("w/approved/a", "a file where a folder is needed")
    run_once()
    accept(summary_with("b"))
    run_once()
    expect is_approved("b", "x") and text_of("approvals.log").contains("skipped a/a.ppm")
  })
}

const most_operations = 420

test "a replacement survives at whatever point of an acceptance it comes" with scenarios {
  set_time_limit(120s)
  with_tool(() => {
    arrive("a", "x.")
    if each(true, false) { set_approved("a", "..") }
    run_once()
    accept(summary_with("a"))
    (_, replaced) = at_each_operation(most_operations, run_once, () => {
      write_file("w/new", ppm_of("oo"))
      rename("new", "approved/a.ppm")
    })

    expect is_approved("a", if replaced is none { "x." } else { "oo" })
  })
}

test "so does one that's written in place, and is still open" with scenarios {
  set_time_limit(120s)
  with_tool(() => {
    change("a", "..", "x.")
    run_once()
    accept(summary_with("a"))
    (_, writer) = at_each_operation(
      most_operations,
      () => run_command("w --once"),
      () => team.start_writing("approved/a.ppm", ""),
    )

    team.end_writing(writer else return, ppm_of("oo"))
    run_once()
    expect is_approved("a", "oo") and names_in("approved") == ["a.ppm"]
  })
}

test "whatever fails, an acceptance is finished by the next run" with scenarios {
  set_time_limit(120s)
  with_tool(() => {
    change("a", "..", "x.")
    change("ur/b", "..", ".x")
    run_once()
    accept(summary_with("a"))
    arrive("a", "xy")
    _ = simulate(() => run_command("w --once"))
    expect is_approved("a", "..") or is_approved("a", "x.")
    expect is_approved("ur/b", "..") or is_approved("ur/b", ".x")

    run_once()
    scenarios.power_loss()
    expect is_approved("a", "x.") and is_approved("ur/b", ".x") and groups() == "a"
  })
}

test "a busy disk puts an acceptance off, and isn't taken for a replaced image" with scenarios {
  with_tool(() => {
    change("a", "..", "x.")
    change("ur/b", "..", ".x")
    run_once()
    accept(summary_with("a"))
    faults = "error(Disk.open, 12, failed(other)), error(FileInfo.stat_of, 1, failed(other))"
    result = simulate(replay: faults, () => run_command("w --once"))
    expect result.exit_code == 1 and result.stderr.contains(`"w/approved/a.ppm": it's busy`)
    run_once()
    expect is_approved("a", "x.") and is_approved("ur/b", ".x")
  })
}

test "whatever fails, a summary that has appeared can be accepted" with scenarios {
  set_time_limit(120s)
  with_tool(() => {
    change("a", "..", "x.")
    run_once()
    arrive("a", "xy")
    _ = simulate(() => run_command("w --once"))
    if each(true, false) or names_in("review").size != 1 { run_once() }
    scenarios.power_loss()
    if names_in("review").size != 1 { run_once() }
    name = summary_with("a")
    described = if text_of("review/{name}").contains("2 pixels") { "xy" } else { "x." }
    arrive("a", "zz")
    accept(name)
    run_once()
    expect is_approved("a", described)
  })
}

test "an alternating screen is listed apart from the groups, until it settles" with scenarios {
  with_tool(() => {
    change("steady", "..", "x.")
    set_approved("flaky", "..")
    test_runs("flaky", ["..", "x.", ".."])
    expect text_of("unstable.txt") == ""
    test_runs("flaky", ["x."])
    expect text_of("unstable.txt") == "flaky.ppm: has switched between two appearances 3 times\n"
    expect groups() == "steady"

    // It's still unstable when it happens to look as approved, and a restart isn't an arrival.
    test_runs("flaky", [".."])
    for _ in 0..5 { run_once() }
    expect text_of("status.txt").starts_with("1 changed in 1 group, 0 as approved, 1 unstable")

    test_runs("flaky", ["x.", "x.", "x.", "x."])
    expect groups() == "steady"
    test_runs("flaky", ["x."])
    expect groups() == "flaky steady" and text_of("unstable.txt") == ""
  })
}

test "alternation is noticed even if incoming/ is emptied between test runs" with scenarios {
  with_tool(() => {
    for picture in ["a", "b", "a"] {
      test_runs("flaky", [picture])
      remove_file("w/incoming/flaky.ppm")
      run_once()
    }

    test_runs("flaky", ["b"])
    expect text_of("unstable.txt").starts_with("flaky.ppm")
  })
}

test "a damaged memory is reported, and isn't overwritten" with scenarios {
  with_tool(() => {
    write_file("w/.shotwatch/memory.json", "junk")
    result = run_command("w --once")
    expect result.exit_code == 1 and result.stderr.contains("is damaged")
    expect text_of(".shotwatch/memory.json") == "junk"
  })
}

fn run_after(time: Duration) {
  scenarios.move_clock(time)
  run_once()
}

test "a summary can be accepted for a week after it was last current" with scenarios {
  with_tool(() => {
    set_approved("a", "..")
    test_runs("a", ["x."])
    name = summary_with("a")
    run_after(1000h)
    test_runs("a", ["y."])
    run_after(100h)

    // It's current again for a moment, which starts its week over.
    test_runs("a", ["x.", "z."])
    run_after(167h)
    accept(name, from: "outdated")
    run_once()
    expect is_approved("a", "x.")
  })
}

test "after that its files are removed, and a copy of it approves nothing" with scenarios {
  with_tool(() => {
    write_file("w/images/logo.ppm", "not ours")
    set_approved("a", "..")
    test_runs("a", ["x."])
    text = text_of("review/{summary_with("a")}")
    test_runs("a", ["y."])
    run_after(169h)
    expect names_in("outdated").is_empty() and names_in("previews").size == 1
    expect names_in("images") == ["{digest.of(ppm_of("y."))}.ppm", "logo.ppm"]

    write_file("w/accepted/late", text)
    run_once()
    expect names_in("refused") == ["late"] and is_approved("a", "..")
  })
}

test "a photo and a reviewer's notes don't expire, though their names are like ours"
    with scenarios {
  with_tool(() => {
    paths = ["images/2027010712000000.jpg", "review/group-of-buttons-notes.txt"]
    for path in paths { write_file("w/{path}", "theirs") }
    run_once()
    run_after(169h)
    for path in paths { expect text_of(path) == "theirs" }
  })
}

test "no file is moved or removed for being named nearly like one of ours" with scenarios {
  with_tool(() => {
    change("a", "..", "x.")
    run_once()
    folders = ["review", "outdated", "images", "previews", ".shotwatch/records"]
    ours = folders.map(folder => names_in(if folder == "outdated" { "review" } else { folder })[0])

    // Each folder gets the other folders' names, and its own with one character out of place.
    var theirs = List<Text>()
    for index, folder in folders {
      own = ours[index]
      var names = ours.filter(name => name != own)
      for at in 0..own.size {
        (head, tail) = (own[..at], own[at + 1..])
        names.extend(["{head}{tail}", "{head}Z{tail}", "{own[..at + 1]}Z{tail}"])
      }

      theirs.append(names.map(name => "{folder}/{name}"))
    }

    for path in theirs { write_file("w/{path}", "theirs") }
    run_once()
    run_after(169h)
    expect theirs.filter(path => text_of(path) != "theirs") == []
  })
}

test "a replacement that was set aside in approved/ doesn't expire" with scenarios {
  with_tool(() => {
    write_file("w/approved/displaced-1799000000000", ppm_of("o."))
    for pause in [2s, 0s] {
      expect run_command("w --once --keep-for 1s").exit_code == 0
      scenarios.wait(pause)
    }

    expect text_of("approved/displaced-1799000000000") == ppm_of("o.")
  })
}

test "nor does anything else there, whatever its name and whatever is accepted" with scenarios {
  with_tool(() => {
    change("a", "..", "x.")
    run_once()
    var names: List<Text> = [
      "no-screenshot.ppm", "notes.txt", "displaced-1", ".shotwatch-0123456789abcdef", ".keep",
    ]
    for folder in ["review", "images", "previews", ".shotwatch/records"] {
      names.append(names_in(folder))
    }

    paths = names.flat_map(name => ["approved/{name}", "approved/ur/{name}"])
    for path in paths { write_file("w/{path}", "theirs") }
    accept(summary_with("a"))
    run_once()
    remove_file("w/incoming/a.ppm")
    for _ in 0..2 { run_after(169h) }
    expect is_approved("a", "x.") and paths.filter(path => text_of(path) != "theirs") == []
  })
}

fn texts_in(folder: Str) -> List<Text> { names_in(folder).map(name => text_of("{folder}/{name}")) }

test "a refused file doesn't overwrite an earlier one of the same name" with scenarios {
  with_tool(() => {
    for text in ["first notes", "second notes"] {
      write_file("w/accepted/mine", text)
      run_once()
    }

    expect texts_in("refused").sorted() == ["first notes", "second notes"]
  })
}

test "every file that's put in accepted/ is kept, whatever its name" with scenarios {
  with_tool(() => {
    var sent = List<Text>()
    are_edited = each(true, false)
    for picture in ["a", "b", "c"] {
      test_runs("a", [picture])
      text = text_of("review/{summary_with("a")}") + if are_edited { "a note" } else { "" }
      names: List<Text> = ["ok", "2-ok", "ہ".repeat(127)]
      write_file("w/accepted/{each(names)}", text)
      sent.push(text)
      run_once()
    }

    expect texts_in(if are_edited { "refused" } else { "done" }).sorted() == sent.sorted()
  })
}

test "an approved image that's only open isn't logged as replaced" with scenarios {
  with_tool(() => {
    change("a", "..", "x.")
    run_once()
    accept(summary_with("a"))
    writer = team.start_writing("approved/a.ppm", ppm_of(".."))
    run_once()
    team.end_writing(writer, "")
    expect is_approved("a", "..")
    expect text_of("approvals.log").ends_with("its approved image can't be replaced: it's busy\n")
  })
}

test "a screenshot counts once, at whatever point of a look it arrives" with scenarios {
  set_time_limit(120s)
  with_tool(() => {
    test_runs("flaky", ["a", "b", "a"])
    (_, arrived) = at_each_operation(most_operations, run_once, () => arrive("flaky", "b"))
    if arrived is none { return }

    run_once()
    test_runs("flaky", ["b", "b", "b"])
    expect text_of("unstable.txt").starts_with("flaky.ppm")
    test_runs("flaky", ["b"])
    expect groups() == "flaky"
  })
}

test "a file whose P3 or P6 runs into its width isn't an image" with scenarios {
  with_tool(() => {
    for screen in ["a", "b", "c"] { write_file("w/approved/{screen}.ppm", "P3 1 1 255 1 2 3\n") }
    write_file("w/incoming/a.ppm", "P31 1 255 1 2 3\n")
    write_file("w/incoming/b.ppm", "P61 1 255\n\u{1}\u{2}\u{3}")
    write_file("w/incoming/c.ppm", "P3#x\n1 1 255 1 2 3\n")
    run_once()
    expect text_of("status.txt") == """
      0 changed in 0 groups, 1 as approved, 0 unstable

      Can't be compared
        a.ppm: the screenshot can't be used: it isn't a PPM image
        b.ppm: the screenshot can't be used: it isn't a PPM image

      """
  })
}
