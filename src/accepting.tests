// These tests run the real main on summaries that have been moved into accepted/.
import server/scenarios { run_command, write_file }
import ./sketches { ppm_of }
import ./team {
  accept, is_approved, log_entries, names_in, put_a_in_review, rename, run_clearing, run_once,
  summary_with, test_runs, text_of, with_tool,
}

const a_is_skipped = "skipped a.ppm: its approved image was replaced after this summary was written"

test "of two summaries of a screen that wait together, the first by name wins" with scenarios {
  with_tool(() => {
    first = put_a_in_review()
    test_runs("a", ["5000"])
    rename("outdated/{first}", "accepted/z.txt")
    rename("review/{summary_with("a")}", "accepted/b.txt")
    run_once()
    expect is_approved("a", "5000") and names_in("done") == ["b.txt", "z.txt"]
    expect log_entries() == ["approved a.ppm", a_is_skipped]
  })
}

test "an approved image that's saved again with another header counts as replaced" with scenarios {
  with_tool(() => {
    name = put_a_in_review()
    accept(name)
    saved_again = ppm_of("0000").replace("\n", " ")
    write_file("w/approved/a.ppm", saved_again)
    run_clearing()
    expect log_entries() == [a_is_skipped]
    expect text_of("approved/a.ppm") == saved_again and text_of("incoming/a.ppm") == ppm_of("9000")
    expect names_in("review") is [offered] and offered != name
    expect names_in("previews").size == 1
  })
}

test "a summary whose record is damaged approves nothing until that's mended" with scenarios {
  with_tool(() => {
    name = put_a_in_review()
    path = ".shotwatch/records/{names_in(".shotwatch/records")[0]}"
    record = text_of(path)
    write_file("w/{path}", "junk")
    accept(name)
    result = run_command("w --once")
    expect result.exit_code == 1 and result.stderr.contains("\"{path}\" is damaged")
    expect is_approved("a", "0000")

    write_file("w/{path}", record)
    run_once()
    expect names_in("done") == [name] and log_entries() == ["approved a.ppm"]
  })
}
