// These tests run the real main while an acceptance can't be finished.
import file_details
import io
import server/scenarios { main_host, run_command, start_command, wait, write_file }
import ./main as program
import ./team { accept, change, log_entries, names_in, run_clearing, summary_with, text_of }

fn set_mode(path: Str, mode: Int) {
  main_host().run_function(() => {
    file_details.set_metadata(io.Folder.open_to_edit("w"), path, mode) catch e { panic("{e}") }
  })
}

// Passes on the name of the two screens' summary, which is in accepted/.
fn with_acceptance(scene: fn(Text)) {
  scenarios.run(program.main, autostart: false, () => {
    change("en/a", "0000", "9000")
    change("ur/a", "0000", "0009")
    run_clearing()
    name = summary_with("en/a")
    accept(name)
    scene(name)
  })
}

fn holdup() -> Text {
  text_of("status.txt").cut_text("Acceptances are held up\n").1 else ""
}

const cleared: List<Text> = [
  "approved en/a.ppm: cleared from incoming/",
  "approved ur/a.ppm: cleared from incoming/",
]

test "while done/ can't be written, status.txt names it, and the log gets no more lines"
    with scenarios {
  with_acceptance(name => {
    set_mode("done", 0o555)
    is_watching = each(true, false)
    if is_watching {
      _process = start_command("w --clear")
      wait(17s)
    } else {
      for _ in 0..3 { expect run_command("w --once --clear").exit_code == 1 }
    }

    expect holdup() == "  \"w/done/\": access is denied\n"
    set_mode("done", 0o755)
    if is_watching { wait(6s) } else { run_clearing() }
    expect names_in("done") == [name] and log_entries() == cleared and holdup() == ""

    write_file("w/accepted/{name}", text_of("done/{name}"))
    if is_watching { wait(2s) } else { run_clearing() }
    expect log_entries() == cleared + ["already approved en/a.ppm", "already approved ur/a.ppm"]
  })
}
