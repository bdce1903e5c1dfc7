// These tests edit, replace and remove ignore.txt under the real main.
import io
import sim
import server/scenarios { main_host, remove_file, run_command, start_command, wait, write_file }
import ./clocks { h_is_unstable, is_described, with_h_unstable, with_ignored, with_two_clocks }
import ./team {
  accept, arrive, change, counts, end_writing, groups, ignore, is_approved, make_folder, make_link,
  names_in, rename, run_once, set_mode, set_user, start_writing, summary_with, test_runs, text_of,
  with_tool,
}

const clock = "0 0 1 1 *\r\n"

test "the watcher takes up an edit or a removal as promptly as a screenshot" with scenarios {
  with_tool(() => {
    change("h", "0000", "1000")
    _process = start_command("w")
    wait(2s)
    name = summary_with("h")
    ignore(clock)
    wait(700ms)
    expect text_of("status.txt") == "0 changed in 0 groups, 1 as approved, 0 unstable\n"
    expect names_in("outdated") == [name]

    remove_file("w/ignore.txt")
    wait(700ms)
    expect names_in("review") == [name]

    ignore(clock)
    wait(700ms)
    accept(name, from: "outdated")
    wait(700ms)
    expect is_approved("h", "1000")
  })
}

test "the warnings about ignore.txt follow its lines and the screenshots, though no region changes"
    with scenarios {
  with_tool(() => {
    _process = start_command("w")
    wait(2s)
    ignore(clock)
    wait(1s)
    expect text_of("status.txt").ends_with("  line 1: it matches no screenshot\n")
    arrive("h", "00")
    wait(1s)
    expect not text_of("status.txt").contains("Check ignore.txt")
  })
}

// Any reading without the clock would make the watcher forget that a screen is unstable.
fn expect_no_change(scene: fn()) {
  with_tool(() => {
    ignore(clock)
    change("steady", "0.", "1x")
    for picture in ["1a", "2b", "3a", "4b"] {
      arrive("flaky", picture)
      run_once()
    }

    (status, outdated) = (text_of("status.txt"), names_in("outdated"))
    expect status.starts_with("1 changed in 1 group, 0 as approved, 1 unstable")
    scene()
    expect text_of("status.txt") == status and names_in("outdated") == outdated
  })
}

test "saves that each remove ignore.txt for a quarter of a second change nothing" with scenarios {
  expect_no_change(() => {
    _process = start_command("w")
    wait(2s)
    pause = each(0s, 1ms, 100ms)
    for _ in 0..5 {
      remove_file("w/ignore.txt")
      wait(250ms)
      ignore(clock)
      wait(pause)
    }

    wait(2s)
  })
}

test "a run that starts while a save has removed ignore.txt keeps its regions" with scenarios {
  expect_no_change(() => {
    remove_file("w/ignore.txt")
    process = start_command(each("w", "w --once"))
    wait(250ms)
    ignore(clock)
    wait(100ms)
    remove_file("w/ignore.txt")
    wait(250ms)
    ignore(clock)
    wait(2s)
    expect process.stderr() == ""
  })
}

test "another user's new ignore.txt changes nothing before its first write" with scenarios {
  expect_no_change(() => {
    _process = start_command("w")
    wait(2s)
    remove_file("w/ignore.txt")
    set_user(1001)
    writer =
      main_host().run_function(() => io.open_to_write("w/ignore.txt") catch e { panic("{e}") })
    set_user(1000)
    wait(250ms)
    end_writing(writer, clock)
    wait(2s)
  })
}

test "a run that starts after ignore.txt is removed doesn't use its regions" with scenarios {
  sim.set_max_delay(0ms)  // The 700 ms allow for one wait of half a second, and not for slow calls.
  with_tool(() => {
    ignore(clock)
    run_once()
    remove_file("w/ignore.txt")
    change("h", "00", "19")
    _process = start_command(each("w", "w --once"))
    wait(700ms)
    expect text_of("status.txt").contains("2 pixels changed") and names_in("outdated").is_empty()
  })
}

test "while ignore.txt is open, its last reading stands" with scenarios {
  with_two_clocks(name => {
    if each(true, false) {
      ignore(text_of("ignore.txt") + "a mistake\n")
      run_once()
    }

    status = text_of("status.txt")
    writer = start_writing("ignore.txt", "")
    for _ in 0..2 {
      run_once()
      expect names_in("review") == [name] and text_of("status.txt") == status
    }

    end_writing(writer, "")
    run_once()
    expect counts() == "4 changed in 4 groups, 0 as approved, 0 unstable"
  })
}

test "nothing is ignored if ignore.txt is a link or a folder, or is private" with scenarios {
  with_two_clocks(_ => {
    rename("ignore.txt", "clocks.txt")
    match each(0..3) {
      0 => {
        make_link("other/link", "clocks.txt")
        rename("other/link", "ignore.txt")
      }
      1 => make_folder("ignore.txt")
      else => {
        ignore(text_of("clocks.txt"))
        set_mode("ignore.txt", 0)
      }
    }

    write_file("w/accepted/e.txt", "")
    run_once()
    expect counts() == "4 changed in 4 groups, 0 as approved, 0 unstable"
    expect text_of("status.txt")
      .contains("\n\nCheck ignore.txt\n  it can't be read, so nothing is ignored\n\nNot accepted\n")
  })
}

test "an open screenshot keeps its comparison only while its regions stay" with scenarios {
  with_two_clocks(_ => {
    english = start_writing("incoming/en/s/a.ppm", "")
    urdu = start_writing("incoming/ur/a.ppm", "")
    ignore("0 0 1 1 en/*\n-1 0 1 1 ur/*\n")
    run_once()
    expect groups() == "en/s/a top"
    expect text_of("status.txt").ends_with("\nStill being written\n  ur/a.ppm\n")
    end_writing(english, "")
    end_writing(urdu, "")
  })
}

test "alternation is counted anew just if the screen's regions change" with scenarios {
  with_h_unstable(() => {
    ignore("# clock\n0 0 2 1 g.ppm\n0 0 1 1 h*\n" + text_of("ignore.txt"))
    run_once()
    expect text_of("unstable.txt") == h_is_unstable
    ignore(text_of("ignore.txt") + "3 0 1 1 h.ppm\n")
    run_once()
    expect counts() == "1 changed in 1 group, 0 as approved, 0 unstable"

    test_runs("h", ["5000", "6900", "7000"])
    expect text_of("unstable.txt") == h_is_unstable
  })
}

test "alternation is counted anew if regions change and change back while there's no screenshot"
    with scenarios {
  with_h_unstable(() => {
    remove_file("w/incoming/h.ppm")
    for lines in ["0 0 1 1 *", "0 0 1 2 *", "0 0 1 1 *"] {
      ignore(lines)
      run_once()
    }

    test_runs("h", ["5000"])
    expect counts() == "0 changed in 0 groups, 1 as approved, 0 unstable"
  })
}

test "a screenshot with a newer clock is described once the regions change" with scenarios {
  with_two_clocks(_ => {
    test_runs("en/s/a", ["4900"])
    ignore(text_of("ignore.txt") + "9 9 1 1 en/*")
    run_once()
    expect groups() == "en/s/a top ur/a" and is_described("en/s/a", "4900")
  })
}

test "wherever a run is killed after an edit, a reading that has reached review/ stands"
    with scenarios {
  set_time_limit(120s)
  with_ignored("0 0 1 1 *", () => {
    change("h", "000", "199")
    run_once()
    first = summary_with("h")
    ignore("0 0 2 1 *")
    _ = simulate(only: [:crash], () => run_command("w --once"))
    if each(true, false) { scenarios.power_loss() }
    offered = names_in("review").filter(name => name != first)
    writer = start_writing("ignore.txt", "")
    test_runs("h", ["299"])
    expect groups() == "h" and is_described("h", "199")
    expect offered.is_empty() or names_in("review") == offered
    end_writing(writer, "")
  })
}

test "an edit of ignore.txt, an acceptance and a screenshot that come together all take effect"
    with scenarios {
  with_two_clocks(name => {
    text = text_of("review/{name}")
    _process = start_command("w")
    wait(2s)
    simulate(only: [], () => {
      sim.set_max_delay(3ms)  // Otherwise one call can be held up for longer than this waits.
      _ = tasks.all(
        () => ignore("0 0 1 1 *"),
        () => write_file("w/accepted/mine", text),
        () => arrive("top", "5000"),
      )
      wait(2s)
    })

    wait(2s)
    expect is_approved("top", "9000") and is_approved("ur/a", "0092")
    expect counts() == "0 changed in 0 groups, 4 as approved, 0 unstable"
  })
}
