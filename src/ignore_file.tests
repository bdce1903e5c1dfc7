// These tests edit ignore.txt under the real main.
import io
import sim
import server/scenarios { main_host, remove_file, start_command, wait }
import ./team {
  accept, arrive, change, ignore, is_approved, names_in, run_once, set_user, summary_with, text_of,
  with_tool,
}

const clock = "0 0 1 1 *\r\n"

test "the watcher takes up an edit or a removal as promptly as a screenshot" with scenarios {
  with_tool(() => {
    change("h", "0000", "1000")
    _process = start_command("w")
    wait(2s)
    name = summary_with("h")
    ignore(clock)
    wait(700ms)
    expect text_of("status.txt") == "0 changed in 0 groups, 1 as approved, 0 unstable\n"
    expect names_in("outdated") == [name]

    remove_file("w/ignore.txt")
    wait(700ms)
    expect names_in("review") == [name]

    ignore(clock)
    wait(700ms)
    accept(name, from: "outdated")
    wait(700ms)
    expect is_approved("h", "1000")
  })
}

test "what to check follows the lines and the screenshots, though no region changes"
    with scenarios {
  with_tool(() => {
    _process = start_command("w")
    wait(2s)
    ignore(clock)
    wait(1s)
    expect text_of("status.txt").ends_with("  line 1: it matches no screenshot\n")
    arrive("h", "00")
    wait(1s)
    expect not text_of("status.txt").contains("Check ignore.txt")
  })
}

// Any reading without the clock would make the watcher forget that a screen is unstable.
fn expect_no_change(scene: fn()) {
  with_tool(() => {
    ignore(clock)
    change("steady", "0.", "1x")
    for picture in ["1a", "2b", "3a", "4b"] {
      arrive("flaky", picture)
      run_once()
    }

    (status, outdated) = (text_of("status.txt"), names_in("outdated"))
    expect status.starts_with("1 changed in 1 group, 0 as approved, 1 unstable")
    scene()
    expect text_of("status.txt") == status and names_in("outdated") == outdated
  })
}

test "saves that each remove the file for a quarter of a second change nothing" with scenarios {
  expect_no_change(() => {
    _process = start_command("w")
    wait(2s)
    pause = each(0s, 1ms, 100ms)
    for _ in 0..5 {
      remove_file("w/ignore.txt")
      wait(250ms)
      ignore(clock)
      wait(pause)
    }

    wait(2s)
  })
}

test "nor do they if a run starts during one" with scenarios {
  expect_no_change(() => {
    remove_file("w/ignore.txt")
    process = start_command(each("w", "w --once"))
    wait(250ms)
    ignore(clock)
    wait(100ms)
    remove_file("w/ignore.txt")
    wait(250ms)
    ignore(clock)
    wait(2s)
    expect process.stderr() == ""
  })
}

test "nor does another user's new file, before its first write" with scenarios {
  expect_no_change(() => {
    _process = start_command("w")
    wait(2s)
    remove_file("w/ignore.txt")
    set_user(1001)
    writer =
      main_host().run_function(() => io.open_to_write("w/ignore.txt") catch e { panic("{e}") })
    set_user(1000)
    wait(250ms)
    team.end_writing(writer, clock)
    wait(2s)
  })
}

test "a run that starts after the file was removed compares nothing by its regions" with scenarios {
  sim.set_max_delay(0ms)  // The 700 ms allow for one wait of half a second, and not for slow calls.
  with_tool(() => {
    ignore(clock)
    run_once()
    remove_file("w/ignore.txt")
    change("h", "00", "19")
    _process = start_command(each("w", "w --once"))
    wait(700ms)
    expect text_of("status.txt").contains("2 pixels changed") and names_in("outdated").is_empty()
  })
}
