// These tests run the real main with --clear, on a simulated machine.
import system { At }
import tasks
import server/scenarios { main_host, remove_file, run_command, start_command, wait, write_file }
import ./main as program
import ./mishaps { Mishap, at_each_operation, run_until_any_mishap }
import ./sketches { ppm_of }
import ./team {
  accept, arrive, change, counts, groups, is_approved, log_entries, names_in, rename, run_clearing,
  set_approved, set_mode, summary_with, text_of, with_tool, with_tool_as,
}

fn has_screenshot(screen: Str, picture: Str) -> Bool {
  text_of("incoming/{screen}.ppm") == ppm_of(picture)
}

fn set_up_four_screens() {
  change("en/a", "0000", "9000")
  change("en/b", "0000", "5000")
  change("en/c", "0000", "0000")
  change("ur/a", "0000", "0009")
}

// Leaves a summary in accepted/ that takes the screen ur/a from 00 to 90.
fn accept_one_screen() {
  change("ur/a", "00", "90")
  run_clearing()
  accept(summary_with("ur/a"))
}

test "an acceptance clears its screenshots, and their next ones are compared as usual"
    with scenarios {
  with_tool(() => {
    set_up_four_screens()
    run_clearing()
    other = summary_with("en/b")
    accept(summary_with("en/a"))
    run_clearing()
    expect log_entries()
      == ["approved en/a.ppm: cleared from incoming/", "approved ur/a.ppm: cleared from incoming/"]
    expect names_in("incoming") == ["en", "ur"] and names_in("incoming/ur").is_empty()
    expect names_in("incoming/en") == ["b.ppm", "c.ppm"]
    expect counts() == "1 changed in 1 group, 1 as approved, 0 unstable"
    expect names_in("review") == [other] and names_in("outdated").is_empty()

    arrive("en/a", "9700")
    arrive("ur/a", "0009")
    run_clearing()
    expect has_screenshot("en/a", "9700") and has_screenshot("ur/a", "0009")
    expect counts() == "2 changed in 2 groups, 2 as approved, 0 unstable"
  })
}

test "screenshots accepted without --clear stay, even through a later run with it" with scenarios {
  with_tool(() => {
    set_up_four_screens()
    team.run_once()
    accept(summary_with("en/a"))
    for command in ["w --once", "w --once --clear"] {
      expect run_command(command).exit_code == 0
      expect names_in("incoming/en") == ["a.ppm", "b.ppm", "c.ppm"]
      expect names_in("incoming/ur") == ["a.ppm"]
      expect log_entries() == ["approved en/a.ppm", "approved ur/a.ppm"]
      expect counts() == "1 changed in 1 group, 3 as approved, 0 unstable"
    }
  })
}

test "the watcher clears a new screen within two seconds" with scenarios {
  with_tool(() => {
    process = start_command("w --clear")
    arrive("n", "1234")
    wait(2s)
    accept(summary_with("n"))
    wait(2s)
    expect is_approved("n", "1234") and names_in("incoming").is_empty()
    expect text_of("status.txt") == "0 changed in 0 groups, 0 as approved, 0 unstable\n"
    expect process.exit_code() is none
  })
}

test "a screen that's already approved is cleared, but not one that's skipped or gone"
    with scenarios {
  with_tool(() => {
    change("a", "0000", "9000")
    change("b", "0000", "0900")
    change("c", "0000", "0090")
    run_clearing()
    name = summary_with("a")
    set_approved("a", "7000")
    set_approved("b", "0900")
    remove_file("w/incoming/c.ppm")
    run_clearing()
    accept(name, from: "outdated")
    run_clearing()
    expect log_entries() == [
      "skipped a.ppm: its approved image was replaced after this summary was written",
      "already approved b.ppm: cleared from incoming/",
      "approved c.ppm",
    ]
    expect names_in("incoming") == ["a.ppm"]
    expect counts() == "1 changed in 1 group, 0 as approved, 0 unstable"
  })
}

test "a refused summary clears nothing" with scenarios {
  with_tool(() => {
    change("h", "0000", "9000")
    run_clearing()
    name = summary_with("h")
    write_file("w/review/{name}", text_of("review/{name}") + "Looks fine\n")
    accept(name)
    run_clearing()
    expect names_in("refused") == [name] and has_screenshot("h", "9000")
  })
}

test "a screenshot in a read-only folder stays, and holds up nothing" with scenarios {
  with_tool(() => {
    change("en/a", "0000", "9000")
    change("ur/a", "0000", "0009")
    set_mode("incoming/en", 0o555)
    run_clearing()
    name = summary_with("en/a")
    accept(name)
    run_clearing()
    expect is_approved("en/a", "9000") and is_approved("ur/a", "0009")
    expect names_in("done") == [name] and has_screenshot("en/a", "9000")
    expect log_entries() == [
      "approved en/a.ppm: couldn't be cleared from incoming/",
      "approved ur/a.ppm: cleared from incoming/",
    ]
    expect text_of("status.txt") == "0 changed in 0 groups, 1 as approved, 0 unstable\n"
  })
}

test "a read-only screenshot is cleared, but one that can't be read isn't" with scenarios {
  with_tool(() => {
    accept_one_screen()
    (mode, ending, left) = each((0o444, "cleared", 0), (0, "couldn't be cleared", 1))
    set_mode("incoming/ur/a.ppm", mode)
    run_clearing()
    expect log_entries() == ["approved ur/a.ppm: {ending} from incoming/"]
    expect names_in("incoming/ur").size == left
  })
}

test "--clear leaves a newer screenshot, even if it only differs in a region" with scenarios {
  with_tool(() => {
    is_ignored = each(true, false)
    if is_ignored { team.ignore("1 0 1 1 *") }
    accept_one_screen()
    arrive("ur/a", "97")
    run_clearing()
    expect is_approved("ur/a", "90") and has_screenshot("ur/a", "97")
    expect log_entries() == ["approved ur/a.ppm"]
    expect groups() == if is_ignored { "" } else { "ur/a" }
  })
}

test "--clear leaves an open screenshot, though it has the accepted bytes so far" with scenarios {
  with_tool(() => {
    accept_one_screen()
    writer = team.start_writing("incoming/ur/a.ppm", ppm_of("90"))
    run_clearing()
    team.end_writing(writer, "")
    expect has_screenshot("ur/a", "90") and log_entries() == ["approved ur/a.ppm"]
  })
}

test "--clear leaves a link or a folder in a screenshot's place, and what a link leads to"
    with scenarios {
  with_tool(() => {
    accept_one_screen()
    team.rename("incoming/ur", "elsewhere")
    match each(0..3) {
      0 => team.make_link("incoming/ur", "../elsewhere")
      1 => team.make_link("incoming/ur/a.ppm", "../../elsewhere/a.ppm")
      else => team.make_folder("incoming/ur/a.ppm")
    }

    run_clearing()
    names = main_host().run_function(() => io.list_names("w/incoming/ur") catch e { panic("{e}") })
    expect names == ["a.ppm"] and text_of("elsewhere/a.ppm") == ppm_of("90")
    expect log_entries() == ["approved ur/a.ppm"]
  })
}

test "a screenshot that's cleared counts once toward alternation, whether or not it was compared"
    with scenarios {
  with_tool(() => {
    change("a", "00", "00")
    run_clearing()
    arrive("a", "90")
    run_clearing()
    name = summary_with("a")
    arrive("a", "00")
    run_clearing()
    arrive("a", "90")
    if each(true, false) { run_clearing() }
    accept(name, from: "outdated")
    run_clearing()
    expect counts() == "0 changed in 0 groups, 0 as approved, 0 unstable"

    for alike in 2..=5 {
      arrive("a", "90")
      run_clearing()
      expect text_of("unstable.txt").starts_with("a.ppm") == (alike < 5)
    }
  })
}

const most_operations = 600

// Carries out the acceptance, with `interfere` before each file operation in turn. Returns none if
// the run was over first.
fn clear_against<T>(interfere: concurrent fn() -> T) -> T? {
  at_each_operation(most_operations, run_clearing, interfere).1
}

test "a newer screenshot reaches review, at whatever point of an acceptance it comes"
    with scenarios {
  set_time_limit(120s)
  with_tool(() => {
    accept_one_screen()
    write_file("w/new", ppm_of("97"))
    if clear_against(() => team.rename("new", "incoming/ur/a.ppm")) is none { return }
    expect is_approved("ur/a", "90") and has_screenshot("ur/a", "97")
    run_clearing()
    expect groups() == "ur/a"
  })
}

test "a screenshot that's opened and rewritten at any point of its clearing reaches review"
    with scenarios {
  set_time_limit(120s)
  with_tool(() => {
    accept_one_screen()
    writer = clear_against(() => team.start_writing("incoming/ur/a.ppm", ppm_of("90"))) else return
    main_host().run_function(() => writer.resize(0) catch e { panic("{e}") })
    team.end_writing(writer, ppm_of("97"))
    run_clearing()
    expect is_approved("ur/a", "90") and has_screenshot("ur/a", "97") and groups() == "ur/a"
  })
}

// A test run that delivers the file w/new at the worst moment: after the first check,
// just before the screenshot is moved aside.
type Rival {}

Rival is Fs {
  fn rename(self, from: At, to: At) -> Fs.rename {
    if from is :below(_, path) and path.ends_with("a.ppm") {
      // It tries twice, since a failure that's meant for the program may hit it.
      for _ in 0..2 { _ = Fs.rename(:path("w/new"), :path("w/incoming/ur/a.ppm")) }
    }

    Fs.rename(from, to)
  }

  forward begin, read, write, list, list_with_stat, stat_path, prefetch, mkdir, mkdir_above, remove
}

fn main_against_rival() -> u8 {
  with Fs = Rival {} { program.main() }
}

// Carries out the acceptance with each mishap at each file operation in turn.
fn clear_until_any_mishap() -> Mishap {
  (mishap, exit_code) = run_until_any_mishap("w --once --clear", most_operations)
  if text_of("approvals.log").contains("couldn't be cleared") { expect exit_code == 0 }
  mishap
}

test "a screenshot that's caught aside comes back after any mishap, even without --clear"
    with scenarios {
  set_time_limit(240s)
  with_tool_as(main_against_rival, () => {
    accept_one_screen()
    write_file("w/new", ppm_of("97"))
    _ = clear_until_any_mishap()
    team.run_once()

    // A power cut can leave the rival's file with both of its names.
    has_come = text_of("new") == "" or has_screenshot("ur/a", "97")
    expect is_approved("ur/a", "90") and has_screenshot("ur/a", if has_come { "97" } else { "90" })
    expect groups() == if has_come { "ur/a" } else { "" }
    expect not text_of("approvals.log").contains(": cleared")
    expect names_in(".shotwatch/clearing").is_empty()
  })
}

test "a screenshot caught aside comes back to a folder that's gone, but never over a newer one"
    with scenarios {
  with_tool(() => {
    note = "w/.shotwatch/clearing/{digest.of("ur/a.ppm")}"
    write_file(note, "ur/a.ppm")
    (is_aside, is_superseded) = (each(true, false), each(true, false))
    if is_aside { write_file("{note}.ppm", ppm_of("97")) }
    if is_superseded { arrive("ur/a", "98") }
    team.run_once()
    expect has_screenshot("ur/a", "98") == is_superseded
    expect has_screenshot("ur/a", "97") == (is_aside and not is_superseded)
    expect names_in(".shotwatch/clearing").is_empty()
  })
}

test "a screenshot that can't be put back yet is kept, and the run exits with 1" with scenarios {
  with_tool(() => {
    note = "w/.shotwatch/clearing/{digest.of("ur/a.ppm")}"
    write_file(note, "ur/a.ppm")
    write_file("{note}.ppm", ppm_of("97"))
    arrive("ur/b", "50")
    set_mode("incoming/ur", 0o555)
    expect run_command("w --once").exit_code == 1 and groups() == "ur/b"
    set_mode("incoming/ur", 0o755)
    team.run_once()
    expect groups() == "ur/a, ur/b"
  })
}

test "a newer screenshot that comes just before --clear moves it aside is put back" with scenarios {
  with_tool_as(main_against_rival, () => {
    accept_one_screen()
    write_file("w/new", ppm_of("97"))
    run_clearing()
    expect has_screenshot("ur/a", "97") and log_entries() == ["approved ur/a.ppm"]
  })
}

test "after any mishap the next run finishes the clearing, and the log is true" with scenarios {
  set_time_limit(240s)
  with_tool(() => {
    accept_one_screen()
    mishap = clear_until_any_mishap()
    run_clearing()
    scenarios.power_loss()
    team.run_once()
    expect names_in(".shotwatch/clearing").is_empty()
    expect is_approved("ur/a", "90") and names_in("done").size >= 1
    if mishap == :failure and has_screenshot("ur/a", "90") {
      expect log_entries() == ["approved ur/a.ppm: couldn't be cleared from incoming/"]
    } else {
      expect names_in("incoming/ur").is_empty()

      // The power cut may bring the summary back to accepted/, and then it has a second line.
      log = text_of("approvals.log")
      expect log.contains("approved ur/a.ppm: cleared from incoming/\n")
      expect not log.contains("couldn't")
    }
  })
}

test "a screen is cleared just once, however long its acceptance takes to end" with scenarios {
  with_tool(() => {
    accept_one_screen()
    team.make_folder("approvals.log")
    expect run_command("w --once --clear").exit_code == 1 and names_in("incoming/ur").is_empty()
    arrive("ur/a", "90")
    team.remove("approvals.log")
    if each(true, false) { run_clearing() } else { team.run_once() }
    expect log_entries() == ["already approved ur/a.ppm: cleared from incoming/"]
    expect has_screenshot("ur/a", "90") and names_in(".shotwatch/clearing").is_empty()
  })
}

test "a screenshot on another mount can't be moved aside, so it stays" with scenarios {
  with_tool(() => {
    accept_one_screen()
    main_host().edit_disk(disk => disk.mount("w/incoming"))
    run_clearing()
    expect log_entries() == ["approved ur/a.ppm: couldn't be cleared from incoming/"]
    expect has_screenshot("ur/a", "90")
  })
}

test "two acceptances during a test run clear none of its newer screenshots" with scenarios {
  with_tool(() => {
    _process = start_command("w --clear")
    for screen in ["a", "c"] { change(screen, "00", "90") }
    change("b", "00", "50")
    wait(2s)
    texts = ["a", "b"].map(screen => text_of("review/{summary_with(screen)}"))
    simulate(only: [], () => {
      _ = tasks.all(
        () => write_file("w/accepted/first", texts[0]),
        () => write_file("w/accepted/second", texts[1]),
        () => for screen in ["a", "b"] { arrive(screen, "77") },
      )
      wait(2s)
    })

    wait(1m)
    expect is_approved("a", "90") and is_approved("b", "50") and is_approved("c", "90")
    expect names_in("incoming") == ["a.ppm", "b.ppm"] and groups() == "a, b"
  })
}
