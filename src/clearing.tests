// These tests run the real main with --clear, on a simulated machine.
import file_details
import server/scenarios { main_host, remove_file, run_command, start_command, wait, write_file }
import ./main as program
import ./sketches { ppm_of }
import ./team {
  accept, arrive, change, groups, is_approved, names_in, run_clearing, set_approved, summary_with,
  log_entries, text_of,
}

fn with_tool(scene: fn()) { scenarios.run(program.main, autostart: false, scene) }

fn counts() -> Text { text_of("status.txt").lines()[0] }

fn has_screenshot(screen: Str, picture: Str) -> Bool {
  text_of("incoming/{screen}.ppm") == ppm_of(picture)
}

fn set_up_four_screens() {
  change("en/a", "0000", "9000")
  change("en/b", "0000", "5000")
  change("en/c", "0000", "0000")
  change("ur/a", "0000", "0009")
}

// Leaves a summary in accepted/ that takes the screen ur/a from 00 to 90.
fn accept_one_screen() {
  change("ur/a", "00", "90")
  run_clearing()
  accept(summary_with("ur/a"))
}

test "an acceptance clears its screenshots, and their next ones are compared as usual"
    with scenarios {
  with_tool(() => {
    set_up_four_screens()
    run_clearing()
    other = summary_with("en/b")
    accept(summary_with("en/a"))
    run_clearing()
    expect log_entries()
      == ["approved en/a.ppm: cleared from incoming/", "approved ur/a.ppm: cleared from incoming/"]
    expect names_in("incoming") == ["en", "ur"] and names_in("incoming/ur").is_empty()
    expect names_in("incoming/en") == ["b.ppm", "c.ppm"]
    expect counts() == "1 changed in 1 group, 1 as approved, 0 unstable"
    expect names_in("review") == [other] and names_in("outdated").is_empty()

    arrive("en/a", "9700")
    arrive("ur/a", "0009")
    run_clearing()
    expect has_screenshot("en/a", "9700") and has_screenshot("ur/a", "0009")
    expect counts() == "2 changed in 2 groups, 2 as approved, 0 unstable"
  })
}

test "without --clear they stay, even through a later run with it" with scenarios {
  with_tool(() => {
    set_up_four_screens()
    team.run_once()
    accept(summary_with("en/a"))
    for command in ["w --once", "w --once --clear"] {
      expect run_command(command).exit_code == 0
      expect names_in("incoming/en") == ["a.ppm", "b.ppm", "c.ppm"]
      expect names_in("incoming/ur") == ["a.ppm"]
      expect log_entries() == ["approved en/a.ppm", "approved ur/a.ppm"]
      expect counts() == "1 changed in 1 group, 3 as approved, 0 unstable"
    }
  })
}

test "the watcher clears a new screen within two seconds" with scenarios {
  with_tool(() => {
    process = start_command("w --clear")
    arrive("n", "1234")
    wait(2s)
    accept(summary_with("n"))
    wait(2s)
    expect is_approved("n", "1234") and names_in("incoming").is_empty()
    expect text_of("status.txt") == "0 changed in 0 groups, 0 as approved, 0 unstable\n"
    expect process.exit_code() is none
  })
}

test "a screen that's already approved is cleared, but not one that's skipped or gone"
    with scenarios {
  with_tool(() => {
    change("a", "0000", "9000")
    change("b", "0000", "0900")
    change("c", "0000", "0090")
    run_clearing()
    name = summary_with("a")
    set_approved("a", "7000")
    set_approved("b", "0900")
    remove_file("w/incoming/c.ppm")
    run_clearing()
    accept(name, from: "outdated")
    run_clearing()
    expect log_entries() == [
      "skipped a.ppm: its approved image was replaced after this summary was written",
      "already approved b.ppm: cleared from incoming/",
      "approved c.ppm",
    ]
    expect names_in("incoming") == ["a.ppm"]
    expect counts() == "1 changed in 1 group, 0 as approved, 0 unstable"
  })
}

test "a refused summary clears nothing" with scenarios {
  with_tool(() => {
    change("h", "0000", "9000")
    run_clearing()
    name = summary_with("h")
    write_file("w/review/{name}", text_of("review/{name}") + "Looks fine\n")
    accept(name)
    run_clearing()
    expect names_in("refused") == [name] and has_screenshot("h", "9000")
  })
}

fn set_mode(path: Path, mode: Int) {
  main_host().run_function(() => file_details.chmod(path, mode) catch e { panic("{e}") })
}

test "a screenshot in a read-only folder stays, and holds up nothing" with scenarios {
  with_tool(() => {
    change("en/a", "0000", "9000")
    change("ur/a", "0000", "0009")
    set_mode("w/incoming/en", 0o555)
    run_clearing()
    name = summary_with("en/a")
    accept(name)
    run_clearing()
    expect is_approved("en/a", "9000") and is_approved("ur/a", "0009")
    expect names_in("done") == [name] and has_screenshot("en/a", "9000")
    expect log_entries() == [
      "approved en/a.ppm: couldn't be cleared from incoming/",
      "approved ur/a.ppm: cleared from incoming/",
    ]
    expect text_of("status.txt") == "0 changed in 0 groups, 1 as approved, 0 unstable\n"
  })
}

test "a read-only screenshot is cleared, but one that can't be read isn't" with scenarios {
  with_tool(() => {
    accept_one_screen()
    (mode, ending, left) = each((0o444, "cleared", 0), (0, "couldn't be cleared", 1))
    set_mode("w/incoming/ur/a.ppm", mode)
    run_clearing()
    expect log_entries() == ["approved ur/a.ppm: {ending} from incoming/"]
    expect names_in("incoming/ur").size == left
  })
}

test "a newer screenshot stays, even if it only differs in a region" with scenarios {
  with_tool(() => {
    is_ignored = each(true, false)
    if is_ignored { team.ignore("1 0 1 1 *") }
    accept_one_screen()
    arrive("ur/a", "97")
    run_clearing()
    expect is_approved("ur/a", "90") and has_screenshot("ur/a", "97")
    expect log_entries() == ["approved ur/a.ppm"]
    expect groups() == if is_ignored { "" } else { "ur/a" }
  })
}

test "so does one that's open for writing, though it has the accepted bytes so far" with scenarios {
  with_tool(() => {
    accept_one_screen()
    writer = team.start_writing("incoming/ur/a.ppm", ppm_of("90"))
    run_clearing()
    team.end_writing(writer, "")
    expect has_screenshot("ur/a", "90") and log_entries() == ["approved ur/a.ppm"]
  })
}

test "so does a link or a folder in its place, and what a link leads to" with scenarios {
  with_tool(() => {
    accept_one_screen()
    team.rename("incoming/ur", "elsewhere")
    match each(0..3) {
      0 => team.make_link("incoming/ur", "../elsewhere")
      1 => team.make_link("incoming/ur/a.ppm", "../../elsewhere/a.ppm")
      else => team.make_folder("incoming/ur/a.ppm")
    }

    run_clearing()
    names = main_host().run_function(() => io.list_names("w/incoming/ur") catch e { panic("{e}") })
    expect names == ["a.ppm"] and text_of("elsewhere/a.ppm") == ppm_of("90")
    expect log_entries() == ["approved ur/a.ppm"]
  })
}
