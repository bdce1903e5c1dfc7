// These tests run the real main on a simulated machine, one pass at a time.
import io
import server/scenarios { CommandResult, main_host, remove_file, run_command, write_file }
import ./digest
import ./sketches { ppm_of }
import ./team {
  accept, arrive, change, groups, is_approved, make_link, names_in, rename, run_once, set_approved,
  summary_with, test_runs, text_of, with_tool,
}

test "files that can't be compared are listed, and hold up no others" with scenarios {
  with_tool(() => {
    change("good", "..", "x.")
    write_file("w/incoming/half.ppm", ppm_of("xx")[..14])
    arrive("no-base", "x")
    write_file("w/approved/no-base.ppm", "junk")
    arrive(".hidden/a", "x")
    write_file("w/incoming/run.log", "")
    run_once()
    expect groups() == "good"
    expect text_of("status.txt").ends_with("""
      Can't be compared
        half.ppm: the screenshot can't be used: it ends before its last pixel
        no-base.ppm: the approved image can't be used: it isn't a PPM image

      """)
  })
}

test "screenshots behind a link don't pass for a clean run" with scenarios {
  with_tool(() => {
    set_approved("ur/home", "..")
    write_file("w/elsewhere/home.ppm", ppm_of("x."))
    make_link("incoming/ur", "../elsewhere")
    run_once()
    expect names_in("review").is_empty()
    expect text_of("status.txt") == """
      0 changed in 0 groups, 0 as approved, 0 unstable

      Can't be compared
        ur: it's a symbolic link, which isn't followed

      """
  })
}

test "each exit code" with scenarios {
  with_tool(() => {
    expect run_command("").exit_code == 2
    write_file("taken", "")
    expect run_command("taken").exit_code == 1

    run_once()
    _lock = main_host().run_function(() => io.lock("w/") catch e { panic("{e}") })
    expect run_command("w --once")
      == CommandResult { exit_code: 1, stderr: "shotwatch: another shotwatch is using w\n" }
  })
}

test "a wrong --keep-for is refused before the folder is made" with scenarios {
  with_tool(() => {
    result = run_command("w --once --keep-for {each("0s", "soon")}")
    expect result.exit_code == 2 and result.stderr.contains("--keep-for")
    expect not main_host().run_function(() => io.exists("w") catch e { panic("{e}") })
  })
}

test "what's passed over in accepted/ stays there, and status.txt says why" with scenarios {
  with_tool(() => {
    change("h", "..", "x.")
    run_once()
    name = summary_with("h")
    rename("review", "accepted/review")
    for empty in ["e.txt", ".keep"] { write_file("w/accepted/{empty}", "") }
    make_link("accepted/ok.txt", "review/{name}")
    run_once()
    expect names_in("accepted") == ["e.txt", "ok.txt", "review"]
    expect scenarios.read_file("w/accepted/.keep") == ""
    expect is_approved("h", "..") and names_in("review") == [name]
    expect text_of("status.txt").ends_with("""

      Not accepted
        e.txt: it's empty
        ok.txt: it's a symbolic link
        review: it's a folder

      """)

    write_file("w/accepted/e.txt", text_of("review/{name}"))
    run_once()
    expect is_approved("h", "x.") and names_in("done") == ["e.txt"]
    expect text_of("status.txt") == """
      0 changed in 0 groups, 1 as approved, 0 unstable

      Not accepted
        ok.txt: it's a symbolic link
        review: it's a folder

      """
  })
}

test "a damaged memory is reported, and isn't overwritten" with scenarios {
  with_tool(() => {
    write_file("w/.shotwatch/memory.json", "junk")
    result = run_command("w --once")
    expect result.exit_code == 1 and result.stderr.contains("is damaged")
    expect text_of(".shotwatch/memory.json") == "junk"
  })
}

fn run_after(time: Duration) {
  scenarios.move_clock(time)
  run_once()
}

test "a summary can be accepted for a week after it was last current" with scenarios {
  with_tool(() => {
    set_approved("a", "..")
    test_runs("a", ["x."])
    name = summary_with("a")
    run_after(1000h)
    test_runs("a", ["y."])
    run_after(100h)

    // It's current again for a moment, which starts its week over.
    test_runs("a", ["x.", "z."])
    run_after(167h)
    accept(name, from: "outdated")
    run_once()
    expect is_approved("a", "x.")
  })
}

test "after that its files are removed, and a copy of it approves nothing" with scenarios {
  with_tool(() => {
    write_file("w/images/logo.ppm", "not ours")
    set_approved("a", "..")
    test_runs("a", ["x."])
    text = text_of("review/{summary_with("a")}")
    test_runs("a", ["y."])
    run_after(169h)
    expect names_in("outdated").is_empty() and names_in("previews").size == 1
    expect names_in("images") == ["{digest.of(ppm_of("y."))}.ppm", "logo.ppm"]

    write_file("w/accepted/late", text)
    run_once()
    expect names_in("refused") == ["late"] and is_approved("a", "..")
  })
}

test "a photo and a reviewer's notes don't expire, though their names are like ours"
    with scenarios {
  with_tool(() => {
    paths = ["images/2027010712000000.jpg", "review/group-of-buttons-notes.txt"]
    for path in paths { write_file("w/{path}", "theirs") }
    run_once()
    run_after(169h)
    for path in paths { expect text_of(path) == "theirs" }
  })
}

test "no file is moved or removed for being named nearly like one of ours" with scenarios {
  with_tool(() => {
    change("a", "..", "x.")
    run_once()
    folders = ["review", "outdated", "images", "previews", ".shotwatch/records"]
    ours = folders.map(folder => names_in(if folder == "outdated" { "review" } else { folder })[0])

    // Each folder gets the other folders' names, and its own with one character out of place.
    var theirs = List<Text>()
    for index, folder in folders {
      own = ours[index]
      var names = ours.filter(name => name != own)
      for at in 0..own.size {
        (head, tail) = (own[..at], own[at + 1..])
        names.extend(["{head}{tail}", "{head}Z{tail}", "{own[..at + 1]}Z{tail}"])
      }

      theirs.append(names.map(name => "{folder}/{name}"))
    }

    for path in theirs { write_file("w/{path}", "theirs") }
    run_once()
    run_after(169h)
    expect theirs.filter(path => text_of(path) != "theirs") == []
  })
}

test "a replacement that was set aside in approved/ doesn't expire" with scenarios {
  with_tool(() => {
    write_file("w/approved/displaced-1799000000000", ppm_of("o."))
    for pause in [2s, 0s] {
      expect run_command("w --once --keep-for 1s").exit_code == 0
      scenarios.wait(pause)
    }

    expect text_of("approved/displaced-1799000000000") == ppm_of("o.")
  })
}

test "nor does anything else there, whatever its name and whatever is accepted" with scenarios {
  with_tool(() => {
    change("a", "..", "x.")
    run_once()
    var names: List<Text> = [
      "no-screenshot.ppm", "notes.txt", "displaced-1", ".shotwatch-0123456789abcdef", ".keep",
    ]
    for folder in ["review", "images", "previews", ".shotwatch/records"] {
      names.append(names_in(folder))
    }

    paths = names.flat_map(name => ["approved/{name}", "approved/ur/{name}"])
    for path in paths { write_file("w/{path}", "theirs") }
    accept(summary_with("a"))
    run_once()
    remove_file("w/incoming/a.ppm")
    for _ in 0..2 { run_after(169h) }
    expect is_approved("a", "x.") and paths.filter(path => text_of(path) != "theirs") == []
  })
}

test "a file whose P3 or P6 runs into its width isn't an image" with scenarios {
  with_tool(() => {
    for screen in ["a", "b", "c"] { write_file("w/approved/{screen}.ppm", "P3 1 1 255 1 2 3\n") }
    write_file("w/incoming/a.ppm", "P31 1 255 1 2 3\n")
    write_file("w/incoming/b.ppm", "P61 1 255\n\u{1}\u{2}\u{3}")
    write_file("w/incoming/c.ppm", "P3#x\n1 1 255 1 2 3\n")
    run_once()
    expect text_of("status.txt") == """
      0 changed in 0 groups, 1 as approved, 0 unstable

      Can't be compared
        a.ppm: the screenshot can't be used: it isn't a PPM image
        b.ppm: the screenshot can't be used: it isn't a PPM image

      """
  })
}
