// These tests check the real main's options and exit codes, on a simulated machine.
import io
import server/scenarios { CommandResult, main_host, run_command, write_file }
import ./team { run_once, text_of, with_tool }

test "a wrong command line exits with 2, and a folder that's unusable or in use with 1"
    with scenarios {
  with_tool(() => {
    expect run_command("").exit_code == 2
    write_file("taken", "")
    expect run_command("taken").exit_code == 1

    run_once()
    _lock = main_host().run_function(() => io.lock("w/") catch e { panic("{e}") })
    expect run_command("w --once")
      == CommandResult { exit_code: 1, stderr: "shotwatch: another shotwatch is using w\n" }
  })
}

test "a wrong --keep-for is refused before the folder is made" with scenarios {
  with_tool(() => {
    result = run_command("w --once --keep-for {each("0s", "soon")}")
    expect result.exit_code == 2 and result.stderr.contains("--keep-for")
    expect not main_host().run_function(() => io.exists("w") catch e { panic("{e}") })
  })
}

test "a damaged memory is reported, and isn't overwritten" with scenarios {
  with_tool(() => {
    write_file("w/.shotwatch/memory.json", "junk")
    result = run_command("w --once")
    expect result.exit_code == 1 and result.stderr.contains("is damaged")
    expect text_of(".shotwatch/memory.json") == "junk"
  })
}
