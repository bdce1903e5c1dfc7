// These tests run the real main while an acceptance can't be finished.
import server/scenarios { run_command, start_command, wait, write_file }
import ./digest
import ./mishaps { run_until_any_mishap }
import ./sketches { ppm_of }
import ./team {
  accept, change, log_entries, names_in, put_a_in_review, rename, run_clearing, run_once, set_mode,
  summary_with, text_of, with_tool,
}

// Passes on the name of the two screens' summary, which is in accepted/.
fn with_acceptance(scene: fn(Text)) {
  with_tool(() => {
    change("en/a", "0000", "9000")
    change("ur/a", "0000", "0009")
    run_clearing()
    name = summary_with("en/a")
    accept(name)
    scene(name)
  })
}

fn holdup() -> Text {
  text_of("status.txt").cut_text("Acceptances are held up\n").1 else ""
}

const cleared: List<Text> = [
  "approved en/a.ppm: cleared from incoming/",
  "approved ur/a.ppm: cleared from incoming/",
]

test "while done/ can't be written, status.txt names it, and the log gets no more lines"
    with scenarios {
  with_acceptance(name => {
    set_mode("done", 0o555)
    is_watching = each(true, false)
    if is_watching {
      _process = start_command("w --clear")
      wait(17s)
    } else {
      for _ in 0..3 { expect run_command("w --once --clear").exit_code == 1 }
    }

    expect holdup() == "  \"w/done/\": access is denied\n"
    set_mode("done", 0o755)
    if is_watching { wait(6s) } else { run_clearing() }
    expect names_in("done") == [name] and log_entries() == cleared and holdup() == ""

    write_file("w/accepted/{name}", text_of("done/{name}"))
    if is_watching { wait(2s) } else { run_clearing() }
    expect log_entries() == cleared + ["already approved en/a.ppm", "already approved ur/a.ppm"]
  })
}

test "a summary that has been logged is only moved, though the log is emptied and --clear is added"
    with scenarios {
  with_tool(() => {
    name = put_a_in_review()
    accept(name)
    set_mode("done", 0o555)
    expect run_command("w --once").exit_code == 1 and log_entries() == ["approved a.ppm"]

    write_file("w/approvals.log", "")
    set_mode("done", 0o755)
    run_clearing()
    expect names_in("done") == [name] and log_entries() == [] and names_in("incoming") == ["a.ppm"]
  })
}

// A later release has to finish an acceptance that this one began.
test "an unfinished acceptance's files keep their names from release to release" with scenarios {
  with_tool(() => {
    rename("review/{put_a_in_review()}", "accepted/ok.txt")
    set_mode("done", 0o555)
    expect run_command("w --once --clear").exit_code == 1

    approval = digest.of("{digest.of(ppm_of("0000"))} {digest.of(ppm_of("9000"))} a.ppm")
    expect Set.of(names_in(".shotwatch/begun")) == Set.of([
      "{approval[..16]}",
      "cleared-{digest.of("a.ppm")}",
      "done-lines-{digest.of("ok.txt")}",
      "done-logged-{digest.of("ok.txt")}",
    ])
  })
}

// What can't be changed during a run.
table Obstacle | path: Str {
  done         | "done"
  refused      | "refused"
  log          | "approvals.log"
  accepting    | ".shotwatch/accepting"
  begun        | ".shotwatch/begun"
}

data Try { obstacles: [Obstacle?; 2], clears: Bool, rotates_log: Bool }

// What each line is about, which is a screen or the refused file.
fn subjects(entries: [Text]) -> List<Text> {
  entries
    .map(entry => "{entry.words().first_where(word => word.contains(".ppm")) else "junk"}")
    .map(word => "{word.trim_suffix(":")}")
}

test "each screen gets one line in the log, however many runs its acceptance takes" (
  tries: [Try; 5],
) with scenarios {
  set_time_limit(120s)
  with_acceptance(name => {
    write_file("w/accepted/junk", "junk")
    write_file("w/approvals.log", "")
    var entries = List<Text>()
    for one in tries {
      obstacles = one.obstacles.filter_map(obstacle => obstacle)
      for obstacle in obstacles { set_mode(obstacle.path, 0o555) }
      _ = run_command(if one.clears { "w --once --clear" } else { "w --once" })
      for obstacle in obstacles { set_mode(obstacle.path, 0o755) }

      // status.txt only blames what's at fault.
      expect holdup() == "" or obstacles.any(obstacle => holdup().contains("w/{obstacle.path}"))
      if one.rotates_log {
        entries.append(log_entries())
        write_file("w/approvals.log", "")
      }
    }

    run_clearing()
    entries.append(log_entries())
    expect subjects(entries) == ["en/a.ppm", "ur/a.ppm", "junk"]
    expect names_in("done") == [name] and names_in("refused") == ["junk"]
    expect entries[0].ends_with(": cleared from incoming/") == names_in("incoming/en").is_empty()
  })
}

const most_operations = 450

test "a mishap at any call loses no line of the log, and only a kill or a power cut repeats one"
    with scenarios {
  set_time_limit(240s)
  with_tool(() => {
    change("a", "0", "9")
    run_once()
    accept(summary_with("a"))
    set_mode("done", 0o555)
    (mishap, _) = run_until_any_mishap("w --once", most_operations)
    set_mode("done", 0o755)
    run_once()
    scenarios.power_loss()
    lines = text_of("approvals.log").count("approved a.ppm\n")
    expect lines == 1 or (lines == 2 and mishap is :kill | :power_cut)
  })
}
