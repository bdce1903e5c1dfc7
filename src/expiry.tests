// These tests run the real main with files that are due to expire, and on a disk that fills up.
import server/scenarios {
  remove_file, run_command, set_disk_fault, start_command, wait, write_file,
}
import ./digest
import ./mishaps { at_each_operation }
import ./sketches { ppm_of }
import ./team {
  accept, arrive, change, end_writing, is_approved, names_in, run_once, set_approved, set_mode,
  start_writing, summary_with, test_runs, text_of, with_tool,
}

fn run_after(time: Duration) {
  scenarios.move_clock(time)
  run_once()
}

test "a summary can be accepted for a week after it was last current" with scenarios {
  with_tool(() => {
    set_approved("a", "..")
    test_runs("a", ["x."])
    name = summary_with("a")
    run_after(1000h)
    test_runs("a", ["y."])
    run_after(100h)

    // It's current again for a moment, which starts its week over.
    test_runs("a", ["x.", "z."])
    run_after(167h)
    accept(name, from: "outdated")
    run_once()
    expect is_approved("a", "x.")
  })
}

test "after a week an outdated summary's files go, and a copy of it approves nothing"
    with scenarios {
  with_tool(() => {
    write_file("w/images/logo.ppm", "not ours")
    set_approved("a", "..")
    test_runs("a", ["x."])
    text = text_of("review/{summary_with("a")}")
    test_runs("a", ["y."])
    run_after(169h)
    expect names_in("outdated").is_empty() and names_in("previews").size == 1
    expect names_in("images") == ["{digest.of(ppm_of("y."))}.ppm", "logo.ppm"]

    write_file("w/accepted/late", text)
    run_once()
    expect names_in("refused") == ["late"] and is_approved("a", "..")
  })
}

test "a photo and a reviewer's notes don't expire, though their names are like ours"
    with scenarios {
  with_tool(() => {
    paths = ["images/2027010712000000.jpg", "review/group-of-buttons-notes.txt"]
    for path in paths { write_file("w/{path}", "theirs") }
    run_once()
    run_after(169h)
    for path in paths { expect text_of(path) == "theirs" }
  })
}

test "no file is moved or removed for being named nearly like one of ours" with scenarios {
  with_tool(() => {
    change("a", "..", "x.")
    run_once()
    folders = ["review", "outdated", "images", "previews", ".shotwatch/records"]
    ours = folders.map(folder => names_in(if folder == "outdated" { "review" } else { folder })[0])

    // Each folder gets the other folders' names, and its own with one character out of place.
    var theirs = List<Text>()
    for index, folder in folders {
      own = ours[index]
      var names = ours.filter(name => name != own)
      for at in 0..own.size {
        (head, tail) = (own[..at], own[at + 1..])
        names.extend(["{head}{tail}", "{head}Z{tail}", "{own[..at + 1]}Z{tail}"])
      }

      theirs.append(names.map(name => "{folder}/{name}"))
    }

    for path in theirs { write_file("w/{path}", "theirs") }
    run_once()
    run_after(169h)
    expect theirs.filter(path => text_of(path) != "theirs") == []
  })
}

test "a replacement that was set aside in approved/ doesn't expire" with scenarios {
  with_tool(() => {
    write_file("w/approved/displaced-1799000000000", ppm_of("o."))
    for pause in [2s, 0s] {
      expect run_command("w --once --keep-for 1s").exit_code == 0
      scenarios.wait(pause)
    }

    expect text_of("approved/displaced-1799000000000") == ppm_of("o.")
  })
}

test "nothing in approved/ expires, whatever its name and whatever is accepted" with scenarios {
  with_tool(() => {
    change("a", "..", "x.")
    run_once()
    var names: List<Text> = [
      "no-screenshot.ppm", "notes.txt", "displaced-1", ".shotwatch-0123456789abcdef", ".keep",
    ]
    for folder in ["review", "images", "previews", ".shotwatch/records"] {
      names.append(names_in(folder))
    }

    paths = names.flat_map(name => ["approved/{name}", "approved/ur/{name}"])
    for path in paths { write_file("w/{path}", "theirs") }
    accept(summary_with("a"))
    run_once()
    remove_file("w/incoming/a.ppm")
    for _ in 0..2 { run_after(169h) }
    expect is_approved("a", "x.") and paths.filter(path => text_of(path) != "theirs") == []
  })
}

const once = "w --once --keep-for 5s"

// Passes on the summaries of the screenshots 1000 to 5000, of which the first four are past their
// time. The disk is about to fill, and has left a screenshot cut short.
fn with_five_summaries(scene: fn(List<Text>)) {
  with_tool(() => {
    set_approved("a", "0000")
    var names = List<Text>()
    for n in 1..=5 {
      arrive("a", "{n}000")
      expect run_command(once).exit_code == 0
      names.push(summary_with("a"))
    }

    wait(6s)
    write_file("w/incoming/b.ppm", ppm_of("0000")[..14])
    scene(names)
  })
}

fn kept_files() -> List<Text> {
  ["outdated", "review", "images", "previews"].flat_map(
    folder => names_in(folder).map(name => "{folder}/{name}")
  )
}

test "what's past its time is removed from a full disk" with scenarios {
  with_five_summaries(names => {
    text = text_of("review/{names[4]}")
    set_disk_fault(:full)
    if each(true, false) {
      expect run_command(once).exit_code == 1
    } else {
      _process = start_command("w --keep-for 5s")
      wait(2s)
    }

    [summary, image, preview] = kept_files() else panic("{kept_files()}")
    expect summary == "review/{names[4]}" and text.contains(image) and text.contains(preview)
  })
}

test "nothing expires while a full disk holds up an acceptance" with scenarios {
  with_five_summaries(names => {
    accept(names[0], from: "outdated")
    kept = kept_files()
    set_disk_fault(:full)
    expect run_command(once).exit_code == 1 and kept_files() == kept
    set_disk_fault(:ok)
    expect run_command(once).exit_code == 0 and is_approved("a", "1000")
  })
}

// What can't be written during a run. A folder's subfolders still can.
table Trouble | folder: Str? {
  no_trouble  | none
  full_disk   | none
  top         | ""
  memory      | ".shotwatch"
  review      | "review"
  outdated    | "outdated"
}

fn set_trouble(trouble: Trouble, is_on: Bool) {
  if trouble == :full_disk {
    set_disk_fault(if is_on { :full } else { :ok }, optional: true)
  }

  if trouble.folder is some(folder) {
    set_mode(folder, if is_on { 0o555 } else { 0o755 })
  }
}

type Picture = first | second | third

data Run { picture: Picture, is_late: Bool, trouble: Trouble }

// A summary that has been in review/.
data Offered {
  text: Text,
  picture: Picture,
  last_offered: Moment,
  // When a run with no trouble first found it out of use.
  unused_since: Moment? = none,
}

fn Picture.sketch(self) -> Text { "{Int(self) + 1}0" }

// The files that accepting or viewing a summary takes.
fn files_behind(text: Str) -> List<Text> {
  named = text.words().filter(word => word.starts_with("images/") or word.starts_with("previews/"))
  named.map(word => "{word}") + [".shotwatch/records/{digest.of(text)}.json"]
}

fn is_there(path: Str) -> Bool { scenarios.read_file_bytes("w/{path}") is not none }

fn play(runs: [Run]) {
  with_tool(() => {
    set_approved("a", "00")
    expect run_command(once).exit_code == 0
    var offered = Map<Text, Offered>()
    for run in runs {
      arrive("a", run.picture.sketch())
      wait(if run.is_late { 6s } else { 1s })
      started = Clock.now()
      for name in names_in("review") { offered[name].last_offered = started }

      set_trouble(run.trouble, true)
      _ = run_command(once)
      set_trouble(run.trouble, false)
      for name in names_in("review") {
        picture = offered.get(name)?.picture else run.picture
        offered[name] = Offered { text: text_of("review/{name}"), picture, last_offered: started }
      }

      for name in offered.keys() {
        edit one = offered[name]
        paths = files_behind(one.text)
        if Clock.now() - one.last_offered <= 5s {
          expect paths.all(path => is_there(path))
          expect is_there("review/{name}") or is_there("outdated/{name}")
        }

        if one.picture == run.picture {
          one.unused_since = none
        } else if one.unused_since is some(since) {
          if started - since > 5s and run.trouble != :outdated {
            expect not (paths + ["outdated/{name}"]).any(path => is_there(path))
          }
        } else if run.trouble == :no_trouble {
          one.unused_since = Clock.now()
        }
      }
    }
  })
}

test "whatever can't be written, a summary's files last their time, and no longer" (runs: [Run; 10])
    with scenarios {
  set_time_limit(120s)
  play(runs)
}

// Generated runs seldom line up like these.
test "files last their time if their summary returns, or stays in review/, while saves fail"
    with scenarios {
  (one, other) = (each(Trouble.all), each(Trouble.all))
  play([
    Run { picture: :first, is_late: false, trouble: :no_trouble },
    Run { picture: :second, is_late: false, trouble: :no_trouble },
    Run { picture: :first, is_late: true, trouble: one },
    Run { picture: :second, is_late: false, trouble: other },
    Run { picture: :second, is_late: each(true, false), trouble: other },
    Run { picture: :second, is_late: false, trouble: :no_trouble },
    Run { picture: :second, is_late: true, trouble: :full_disk },
  ])
}

test "a summary that's still being copied into accepted/, or was renamed in review/, keeps its files"
    with scenarios {
  with_five_summaries(names => {
    text = text_of("outdated/{names[0]}")
    (folder, written) = each(("review", text.size), ("accepted", 9))
    writer = start_writing("{folder}/mine", text[..written])
    if each(true, false) { set_disk_fault(:full) }
    _ = run_command(once)
    set_disk_fault(:ok)

    end_writing(writer, text[written..])
    if folder == "review" { accept("mine") }
    expect run_command(once).exit_code == 0 and is_approved("a", "1000")
  })
}

const most_operations = 300

test "an expiring summary that's accepted at any point of a run is gone already, or is approved"
    with scenarios {
  set_time_limit(120s)
  with_five_summaries(names => {
    (_, was_accepted) = at_each_operation(
      most_operations,
      () => run_command(once),
      () => {
        if not is_there("outdated/{names[0]}") { return false }
        accept(names[0], from: "outdated")
        true
      },
    )

    if was_accepted == true {
      expect run_command(once).exit_code == 0 and is_approved("a", "1000")
    }
  })
}
