// These tests run the real main on screens that keep alternating between two appearances.
import file_details
import io
import system { FileTime }
import server/scenarios { main_host, remove_file, start_command, wait, write_file }
import ./mishaps { at_each_operation }
import ./sketches { ppm_of }
import ./team {
  arrive, change, counts, groups, run_once, set_approved, set_mode, test_runs, text_of, with_tool,
}

test "an alternating screen is listed apart from the groups, until it settles" with scenarios {
  with_tool(() => {
    change("steady", "..", "x.")
    set_approved("flaky", "..")
    test_runs("flaky", ["..", "x.", ".."])
    expect text_of("unstable.txt") == ""
    test_runs("flaky", ["x."])
    expect text_of("unstable.txt") == "flaky.ppm: has switched between two appearances 3 times\n"
    expect groups() == "steady"

    // It's still unstable when it happens to look as approved, and a restart isn't an arrival.
    test_runs("flaky", [".."])
    for _ in 0..5 { run_once() }
    expect text_of("status.txt").starts_with("1 changed in 1 group, 0 as approved, 1 unstable")

    test_runs("flaky", ["x.", "x.", "x.", "x."])
    expect groups() == "steady"
    test_runs("flaky", ["x."])
    expect groups() == "flaky steady" and text_of("unstable.txt") == ""
  })
}

test "alternation is noticed even if incoming/ is emptied between test runs" with scenarios {
  with_tool(() => {
    for picture in ["a", "b", "a"] {
      test_runs("flaky", [picture])
      remove_file("w/incoming/flaky.ppm")
      run_once()
    }

    test_runs("flaky", ["b"])
    expect text_of("unstable.txt").starts_with("flaky.ppm")
  })
}

fn touch(path: Str) {
  main_host().run_function(() => {
    file_details.set_metadata(
      io.Folder.open_to_edit("w"),
      path,
      modified: FileTime.of(Clock.now()),
    ) catch e {
      panic("{e}")
    }
  })
}

test "touching a screenshot counts as an arrival, but changing its mode doesn't" with scenarios {
  with_tool(() => {
    write_file("w/approved/A.PPM", ppm_of("0000"))
    for picture in ["0000", "9000", "0000", "9000"] {
      write_file("w/incoming/A.PPM", ppm_of(picture))
      run_once()
    }

    if each(true, false) {
      set_mode("incoming/A.PPM", 0o600)
      run_once()
    }

    for _ in 0..4 {
      expect text_of("status.txt") == "0 changed in 0 groups, 0 as approved, 1 unstable\n"
      touch("incoming/A.PPM")
      run_once()
    }

    expect counts() == "1 changed in 1 group, 0 as approved, 0 unstable"
  })
}

const most_operations = 420

test "a screenshot counts once, at whatever point of a look it arrives" with scenarios {
  set_time_limit(120s)
  with_tool(() => {
    test_runs("flaky", ["a", "b", "a"])
    (_, arrived) = at_each_operation(most_operations, run_once, () => arrive("flaky", "b"))
    if arrived is none { return }

    run_once()
    test_runs("flaky", ["b", "b", "b"])
    expect text_of("unstable.txt").starts_with("flaky.ppm")
    test_runs("flaky", ["b"])
    expect groups() == "flaky"
  })
}

test "quick alternation is noticed, and SIGTERM doesn't make it forgotten" with scenarios {
  with_tool(() => {
    process = start_command("w")
    wait(2s)
    for picture in ["a", "b", "a", "b"] {
      arrive("flaky", picture)
      wait(100ms)
    }

    process.signal(:term)
    expect process.wait_for_exit(5s) == 143 and process.stderr() == ""
    run_once()
    expect text_of("unstable.txt").starts_with("flaky.ppm")
  })
}
