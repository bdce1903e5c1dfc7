// These tests run the real main on a disk that fills up, with files that are due to expire.
import server/scenarios { run_command, set_disk_fault, start_command, wait, write_file }
import ./main as program
import ./sketches { ppm_of }
import ./team { accept, arrive, is_approved, names_in, set_approved, summary_with, text_of }

const once = "w --once --keep-for 5s"

// Passes on the summaries of the screenshots 1000 to 5000, of which the first four are past their
// time. The disk is about to fill, and has left a screenshot cut short.
fn with_five_summaries(scene: fn(List<Text>)) {
  scenarios.run(program.main, autostart: false, () => {
    set_approved("a", "0000")
    var names = List<Text>()
    for n in 1..=5 {
      arrive("a", "{n}000")
      expect run_command(once).exit_code == 0
      names.push(summary_with("a"))
    }

    wait(6s)
    write_file("w/incoming/b.ppm", ppm_of("0000")[..14])
    scene(names)
  })
}

fn kept_files() -> List<Text> {
  ["outdated", "review", "images", "previews"].flat_map(
    folder => names_in(folder).map(name => "{folder}/{name}")
  )
}

test "what's past its time is removed from a full disk" with scenarios {
  with_five_summaries(names => {
    text = text_of("review/{names[4]}")
    set_disk_fault(:full)
    if each(true, false) {
      expect run_command(once).exit_code == 1
    } else {
      _process = start_command("w --keep-for 5s")
      wait(2s)
    }

    [summary, image, preview] = kept_files() else panic("{kept_files()}")
    expect summary == "review/{names[4]}" and text.contains(image) and text.contains(preview)
  })
}

test "an acceptance that the full disk holds up stops that" with scenarios {
  with_five_summaries(names => {
    accept(names[0], from: "outdated")
    kept = kept_files()
    set_disk_fault(:full)
    expect run_command(once).exit_code == 1 and kept_files() == kept
    set_disk_fault(:ok)
    expect run_command(once).exit_code == 0 and is_approved("a", "1000")
  })
}
