// These tests run the real main on summaries that have been moved into accepted/.
import server/scenarios { remove_file, run_command, wait, write_file }
import ./digest
import ./mishaps { at_each_operation }
import ./sketches { ppm_of }
import ./team {
  accept, arrive, change, end_writing, groups, is_approved, log_entries, names_in, put_a_in_review,
  rename, run_clearing, run_once, set_approved, set_mode, start_writing, summary_with, test_runs,
  text_of, with_tool, with_watcher,
}

test "accepting a group approves its screens and no others" with scenarios {
  with_tool(() => {
    change("a", "..", "x.")
    change("ur/b", "..", ".x")
    change("c", "..", "y.")
    arrive("new/d", "zz")
    run_once()
    accepted = [summary_with("a"), summary_with("new/d")].sorted()
    for name in accepted { accept(name) }
    run_once()
    expect is_approved("a", "x.") and is_approved("ur/b", ".x") and is_approved("new/d", "zz")
    expect is_approved("c", "..") and groups() == "c"
    expect names_in("done") == accepted and names_in("accepted").is_empty()
    expect text_of("approvals.log").contains(": approved ur/b.ppm\n")
  })
}

test "an outdated summary approves the images that it described, not the newer ones"
    with scenarios {
  with_tool(() => {
    change("a", "..", "x.")
    run_once()
    read_by_reviewer = summary_with("a")
    arrive("a", "xy")
    change("b", "..", "x.")
    run_once()
    accept(read_by_reviewer, from: "outdated")
    run_once()
    expect is_approved("a", "x.") and is_approved("b", "..")
    expect text_of("review/{summary_with("a")}").contains("at       x=1 y=0")
  })
}

test "a screen whose approved image was replaced or removed is skipped" with scenarios {
  with_tool(() => {
    for screen in ["a", "b", "c"] { change(screen, "..", "x.") }
    run_once()
    accept(summary_with("a"))
    set_approved("a", "oo")
    remove_file("w/approved/b.ppm")
    run_once()
    expect is_approved("a", "oo") and text_of("approved/b.ppm") == "" and is_approved("c", "x.")
    expect groups() == "a, b"
    expect text_of("approvals.log").contains("skipped a.ppm: its approved image was replaced")
  })
}

test "an approved image that's only open isn't logged as replaced" with scenarios {
  with_tool(() => {
    change("a", "..", "x.")
    run_once()
    accept(summary_with("a"))
    writer = start_writing("approved/a.ppm", ppm_of(".."))
    run_once()
    end_writing(writer, "")
    expect is_approved("a", "..")
    expect text_of("approvals.log").ends_with("its approved image can't be replaced: it's busy\n")
  })
}

const a_is_skipped = "skipped a.ppm: its approved image was replaced after this summary was written"

test "of two summaries of a screen that wait together, the first by name wins" with scenarios {
  with_tool(() => {
    first = put_a_in_review()
    test_runs("a", ["5000"])
    rename("outdated/{first}", "accepted/z.txt")
    rename("review/{summary_with("a")}", "accepted/b.txt")
    run_once()
    expect is_approved("a", "5000") and names_in("done") == ["b.txt", "z.txt"]
    expect log_entries() == ["approved a.ppm", a_is_skipped]
  })
}

test "an approved image that's saved again with another header counts as replaced" with scenarios {
  with_tool(() => {
    name = put_a_in_review()
    accept(name)
    saved_again = ppm_of("0000").replace("\n", " ")
    write_file("w/approved/a.ppm", saved_again)
    run_clearing()
    expect log_entries() == [a_is_skipped]
    expect text_of("approved/a.ppm") == saved_again and text_of("incoming/a.ppm") == ppm_of("9000")
    expect names_in("review") is [offered] and offered != name
    expect names_in("previews").size == 1
  })
}

test "a summary whose record is damaged approves nothing until that's mended" with scenarios {
  with_tool(() => {
    name = put_a_in_review()
    path = ".shotwatch/records/{names_in(".shotwatch/records")[0]}"
    record = text_of(path)
    write_file("w/{path}", "junk")
    accept(name)
    result = run_command("w --once")
    expect result.exit_code == 1 and result.stderr.contains("\"{path}\" is damaged")
    expect is_approved("a", "0000")

    write_file("w/{path}", record)
    run_once()
    expect names_in("done") == [name] and log_entries() == ["approved a.ppm"]
  })
}

test "a summary may be renamed, but one that was edited approves nothing" with scenarios {
  with_tool(() => {
    for screen in ["a", "b"] { change(screen, "..", "x.") }
    run_once()
    write_file("w/accepted/edited", text_of("review/{summary_with("a")}").replace("b.ppm\n", ""))
    run_once()
    expect names_in("refused") == ["edited"] and groups() == "a b"

    rename("review/{summary_with("a")}", "accepted/looks-fine")
    run_once()
    expect names_in("done") == ["looks-fine"] and groups() == ""
  })
}

test "a kept image that was damaged isn't approved, and is offered again" with scenarios {
  with_tool(() => {
    change("a", "..", "x.")
    run_once()
    write_file("w/images/{digest.of(ppm_of("x."))}.ppm", ppm_of("yy"))
    accept(summary_with("a"))
    run_once()
    expect is_approved("a", "..")
    accept(summary_with("a"))
    run_once()
    expect is_approved("a", "x.")
  })
}

test "a screen that can't be written doesn't hold up the rest of its group" with scenarios {
  with_tool(() => {
    for screen in ["a/a", "b"] { arrive(screen, "x") }
    write_file("w/approved/a", "a file where a folder is needed")
    run_once()
    accept(summary_with("b"))
    run_once()
    expect is_approved("b", "x") and text_of("approvals.log").contains("skipped a/a.ppm")
  })
}

fn texts_in(folder: Str) -> List<Text> { names_in(folder).map(name => text_of("{folder}/{name}")) }

test "a refused file doesn't overwrite an earlier one of the same name" with scenarios {
  with_tool(() => {
    for text in ["first notes", "second notes"] {
      write_file("w/accepted/mine", text)
      run_once()
    }

    expect texts_in("refused").sorted() == ["first notes", "second notes"]
  })
}

test "every file that's put in accepted/ is kept, whatever its name" with scenarios {
  with_tool(() => {
    var sent = List<Text>()
    are_edited = each(true, false)
    for picture in ["a", "b", "c"] {
      test_runs("a", [picture])
      text = text_of("review/{summary_with("a")}") + if are_edited { "a note" } else { "" }
      names: List<Text> = ["ok", "2-ok", "ہ".repeat(127)]
      write_file("w/accepted/{each(names)}", text)
      sent.push(text)
      run_once()
    }

    expect texts_in(if are_edited { "refused" } else { "done" }).sorted() == sent.sorted()
  })
}

test "a summary that's taken out of review/ comes back, and both copies can be accepted"
    with scenarios {
  with_watcher(_ => {
    change("a", "..", "x.")
    wait(2s)
    name = summary_with("a")
    rename("review/{name}", "mine")
    wait(2s)
    accept(name)
    rename("mine", "accepted/mine")
    wait(2s)
    expect is_approved("a", "x.") and names_in("done") == [name, "mine"]
  })
}

test "a file in accepted/ that can't be read holds up nothing else" with scenarios {
  with_watcher(_ => {
    write_file("w/secret", "text")
    set_mode("secret", 0)
    rename("secret", "accepted/secret")
    change("a", "..", "x.")
    wait(2s)
    expect names_in("refused") == ["secret"] and groups() == "a"
  })
}

const most_operations = 420

test "a replaced approved image survives, at whatever point of an acceptance it comes"
    with scenarios {
  set_time_limit(120s)
  with_tool(() => {
    arrive("a", "x.")
    if each(true, false) { set_approved("a", "..") }
    run_once()
    accept(summary_with("a"))
    (_, replaced) = at_each_operation(most_operations, run_once, () => {
      write_file("w/new", ppm_of("oo"))
      rename("new", "approved/a.ppm")
    })

    expect is_approved("a", if replaced is none { "x." } else { "oo" })
  })
}

test "an approved image that's opened and rewritten at any point of an acceptance survives"
    with scenarios {
  set_time_limit(120s)
  with_tool(() => {
    change("a", "..", "x.")
    run_once()
    accept(summary_with("a"))
    (_, writer) = at_each_operation(
      most_operations,
      () => run_command("w --once"),
      () => start_writing("approved/a.ppm", ""),
    )

    end_writing(writer else return, ppm_of("oo"))
    run_once()
    expect is_approved("a", "oo") and names_in("approved") == ["a.ppm"]
  })
}

test "whatever fails, an acceptance is finished by the next run" with scenarios {
  set_time_limit(120s)
  with_tool(() => {
    change("a", "..", "x.")
    change("ur/b", "..", ".x")
    run_once()
    accept(summary_with("a"))
    arrive("a", "xy")
    _ = simulate(() => run_command("w --once"))
    expect is_approved("a", "..") or is_approved("a", "x.")
    expect is_approved("ur/b", "..") or is_approved("ur/b", ".x")

    run_once()
    scenarios.power_loss()
    expect is_approved("a", "x.") and is_approved("ur/b", ".x") and groups() == "a"
  })
}

test "a busy disk puts an acceptance off, and isn't taken for a replaced image" with scenarios {
  with_tool(() => {
    change("a", "..", "x.")
    change("ur/b", "..", ".x")
    run_once()
    accept(summary_with("a"))
    faults = "error(Disk.open, 12, failed(other)), error(FileInfo.stat_of, 1, failed(other))"
    result = simulate(replay: faults, () => run_command("w --once"))
    expect result.exit_code == 1 and result.stderr.contains(`"w/approved/a.ppm": it's busy`)
    run_once()
    expect is_approved("a", "x.") and is_approved("ur/b", ".x")
  })
}

test "whatever fails, a summary that has appeared can be accepted" with scenarios {
  set_time_limit(120s)
  with_tool(() => {
    change("a", "..", "x.")
    run_once()
    arrive("a", "xy")
    _ = simulate(() => run_command("w --once"))
    if each(true, false) or names_in("review").size != 1 { run_once() }
    scenarios.power_loss()
    if names_in("review").size != 1 { run_once() }
    name = summary_with("a")
    described = if text_of("review/{name}").contains("2 pixels") { "xy" } else { "x." }
    arrive("a", "zz")
    accept(name)
    run_once()
    expect is_approved("a", described)
  })
}
