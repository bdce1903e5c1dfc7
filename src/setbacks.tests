// These tests run the real main on a disk where one file or folder keeps failing.
import system { At }
import unix { FileInfo }
import server/scenarios { remove_file, run_command, start_command, wait, write_file }
import ./main as program
import ./team {
  accept, arrive, change, groups, ignore, is_approved, log_entries, names_in, rename, run_once,
  set_approved, set_mode, summary_with, text_of, with_tool, with_tool_as, with_watcher_as,
}
import ./workspace { Place }

// A file with a bad inode can't even be looked up, which also fails a listing that has its Stat.
type Flaw = bad_contents | bad_inode

port Damage {
  flaw_of(path: [u8]) -> Flaw?
}

// The bad file is any whose path ends with this text.
shared type OneBadFile { bad: (Text, Flaw)? = none }

OneBadFile is Damage {
  fn flaw_of(self, path: [u8]) -> Flaw? {
    (ending, flaw) = try @bad
    if path.ends_with(ending) { flaw } else { none }
  }
}

with Damage = OneBadFile {}

fn path_of(at: At) -> Text {
  if at is :below(_, path) { path.utf8_lossy() } else { "" }
}

type DamagedDisk {}

DamagedDisk is Fs {
  fn read(self, at: At, max_bytes: Int) -> Fs.read {
    if Damage.flaw_of(path_of(at)) is none { Fs.read(at, max_bytes) } else { :failed(:other) }
  }

  fn list_with_stat(self, at: At) -> Fs.list_with_stat {
    listing = Fs.list_with_stat(at)
    if listing is :ok(entries)
        and entries.any(entry => Damage.flaw_of("{path_of(at)}/{entry.name}") == :bad_inode) {
      return :failed(:other)
    }

    listing
  }

  forward begin, write, list, stat_path, prefetch, mkdir, mkdir_above, rename, remove
}

DamagedDisk is FileInfo {
  fn stat(self, at: At, follow: Bool) -> FileInfo.stat {
    if Damage.flaw_of(path_of(at)) == :bad_inode {
      :failed(:other)
    } else {
      FileInfo.stat(at, follow)
    }
  }

  forward stat_of, id_of, open_parent, read_folder, read_names, read_link_in, disk_space
  forward get_attribute, read_attributes, check_access, has_writer_in, real_path_of, take_cause
  forward forget_causes, are_new_files_private
}

fn main_on_damaged_disk() -> u8 {
  with Fs, FileInfo = DamagedDisk {} { program.main() }
}

test "a screen with a bad file is listed, holds up no others, and is compared once it mends"
    with scenarios {
  with_watcher_as(main_on_damaged_disk, process => {
    change("ur/a", "..", "x.")
    wait(2s)
    Damage.bad = ("{each("incoming", "approved")}/ur/a.ppm", each(Flaw.all))
    set_approved("ur/a", "o.")
    change("ur/b", "..", "x.")
    wait(2s)
    expect groups() == "ur/b" and text_of("status.txt").count("ur/a.ppm: ") == 1

    change("ur/c", "..", "x.")
    wait(1s)
    expect groups() == "ur/b ur/c"
    wait(1m)
    expect process.stderr().count("so trying again in 5s") == 13

    Damage.bad = none
    wait(6s)
    expect groups() == "ur/a, ur/b ur/c" and not text_of("status.txt").contains("ur/a.ppm")
  })
}

test "--once reports the other screens when one has a bad file, and exits with 1" with scenarios {
  with_tool_as(main_on_damaged_disk, () => {
    for screen in ["a", "b", "ur/c"] { change(screen, "..", "x.") }
    Damage.bad = ("{each("incoming", "approved")}/a.ppm", each(Flaw.all))
    expect run_command("w --once").exit_code == 1
    expect groups() == "b ur/c" and text_of("status.txt").contains("Can't be compared\n  a.ppm: ")
  })
}

test "alternation is noticed while the approved image is bad" with scenarios {
  with_watcher_as(main_on_damaged_disk, _ => {
    set_approved("a", ".")
    Damage.bad = ("approved/a.ppm", each(Flaw.all))
    for picture in ["a", "b", "a", "b"] {
      arrive("a", picture)
      wait(1s)
    }

    expect text_of("unstable.txt").starts_with("a.ppm")
  })
}

test "whichever of the watcher's own files goes bad, a new change reaches review/" with scenarios {
  with_watcher_as(main_on_damaged_disk, _ => {
    change("a", "..", "x.")
    wait(2s)
    folder = each("", "images/", "previews/", "review/", ".shotwatch/records/")
    name = if folder == "" {
      "{each("status.txt", "unstable.txt", "memory.json")}"
    } else {
      names_in(folder.trim_suffix("/"))[0]
    }

    Damage.bad = (folder + name, each(Flaw.all))
    change("b", "..", "y.")
    wait(2s)
    expect groups() == "a, b"

    Damage.bad = none
    wait(6s)
    expect text_of("status.txt").starts_with("2 changed in 2 groups")
  })
}

// Accepts the group of a and b, once a's approved image has gone bad.
fn hold_up_acceptance() {
  for screen in ["a", "b"] { change(screen, "..", "x.") }
  wait(2s)
  Damage.bad = ("approved/a.ppm", each(Flaw.all))
  accept(summary_with("a"))
  wait(2s)
}

test "an acceptance that's held up is reported, and hides no new change" with scenarios {
  with_watcher_as(main_on_damaged_disk, process => {
    hold_up_acceptance()
    expect is_approved("b", "x.") and names_in("done").is_empty()
    expect text_of("status.txt").contains("Acceptances are held up\n  \"w/approved/a.ppm\": ")

    change("c", "..", "y.")
    wait(1s)
    expect groups() == "c"
    expect process.stderr().count("trying again") == 2  // Once to approve it, and once to compare.

    Damage.bad = none
    wait(6s)
    expect is_approved("a", "x.") and names_in("done").size == 1
    expect not text_of("status.txt").contains("held up")
  })
}

test "a held-up acceptance doesn't overwrite an image that was changed back meanwhile"
    with scenarios {
  with_watcher_as(main_on_damaged_disk, _ => {
    hold_up_acceptance()
    set_approved("b", "..")
    Damage.bad = none
    wait(6s)
    expect is_approved("a", "x.") and is_approved("b", "..")

    accept(summary_with("b"))
    wait(2s)
    expect is_approved("b", "x.")
  })
}

test "a held-up acceptance doesn't expire, and a later one doesn't overtake it" with scenarios {
  with_watcher_as(main_on_damaged_disk, _ => {
    change("a", "..", "y.")
    wait(2s)
    later = text_of("review/{summary_with("a")}")
    hold_up_acceptance()
    write_file("w/accepted/a-later-one", later)
    remove_file("w/incoming/a.ppm")
    for _ in 0..2 {
      scenarios.move_clock(200h)
      wait(10s)
    }

    Damage.bad = none
    wait(6s)
    expect is_approved("a", "x.") and names_in("done").size == 2
  })
}

test "a later run doesn't overwrite an image that was changed back during a holdup" with scenarios {
  with_tool_as(main_on_damaged_disk, () => {
    for screen in ["a", "b"] { change(screen, "..", "x.") }
    run_once()
    Damage.bad = ("approved/a.ppm", :bad_contents)
    accept(summary_with("a"))
    expect run_command("w --once").exit_code == 1 and is_approved("b", "x.")

    set_approved("b", "..")
    Damage.bad = none
    run_once()
    expect is_approved("a", "x.") and is_approved("b", "..")

    accept(summary_with("b"))
    run_once()
    expect is_approved("b", "x.")
  })
}

test "--clear leaves a screenshot whose approval was undone during a holdup" with scenarios {
  with_tool_as(main_on_damaged_disk, () => {
    _process = start_command("w --clear")
    hold_up_acceptance()
    expect names_in("incoming") == ["a.ppm", "b.ppm"]
    set_approved("b", "..")
    Damage.bad = none
    wait(6s)
    expect log_entries() == ["approved a.ppm: cleared from incoming/", "approved b.ppm"]
    expect names_in("incoming") == ["b.ppm"] and groups() == "b"
  })
}

fn put_file_in_place_of(folder: Str) {
  rename(folder, "gone")
  write_file("w/{folder}", "")
}

test "status.txt goes on being written while previews/ can't be used" with scenarios {
  with_watcher_as(main_on_damaged_disk, _ => {
    put_file_in_place_of("previews")
    change("a", "..", "x.")
    wait(7s)
    expect text_of("status.txt").contains("Can't be compared\n  a.ppm: ")
  })
}

test "whichever of its own folders can't be used, the lists stay up to date" with scenarios {
  with_watcher_as(main_on_damaged_disk, _ => {
    folder = each(Place.all.filter(place => place != :incoming)).folder
    put_file_in_place_of(folder)
    arrive("a", "x")
    for picture in ["a", "b", "a", "b"] {
      arrive("flaky", picture)
      wait(100ms)
    }

    wait(7s)
    status = text_of("status.txt")
    expect status.starts_with("1 changed") or status.contains("Can't be compared\n  a.ppm: ")
    expect text_of("unstable.txt").starts_with("flaky.ppm")

    remove_file("w/{folder}")
    wait(7s)
    expect groups() == "a"
  })
}

test "while ignore.txt is bad its last reading stands, and --once exits with 1" with scenarios {
  with_tool_as(main_on_damaged_disk, () => {
    ignore("0 0 1 1 *")
    run_once()
    Damage.bad = ("ignore.txt", each(Flaw.all))
    ignore("1 0 1 1 *")
    change("a", "..", "x.")
    change("b", "..", ".x")
    expect run_command("w --once").exit_code == 1 and groups() == "b"
    expect not text_of("status.txt").contains("Check ignore.txt")

    Damage.bad = none
    run_once()
    expect groups() == "a"
  })
}

test "the watcher takes up an edit once ignore.txt mends" with scenarios {
  with_watcher_as(main_on_damaged_disk, process => {
    change("a", "..", "x.")
    Damage.bad = ("ignore.txt", each(Flaw.all))
    ignore("0 0 1 1 *")
    wait(2s)
    expect groups() == "a" and process.stderr().contains("so trying again in 5s")

    Damage.bad = none
    wait(6s)
    expect groups() == ""
  })
}

test "a summary that can't be withdrawn blames the folder that's at fault" with scenarios {
  with_tool(() => {
    change("a", "0", "9")
    run_once()
    arrive("a", "0")
    folder = each("review", "outdated")
    set_mode(folder, 0o555)
    expect run_command("w --once").stderr.starts_with("shotwatch: \"w/{folder}/")
  })
}
