// These tests run the real main where images take time to read, and events may be lost.
import file_details
import io
import system { At, FileTime }
import tasks
import unix { Watch }
import server/scenarios { HostProcess, main_host, start_command, wait }
import ./digest
import ./main as program
import ./mishaps { at_each_operation }
import ./sketches { ppm_of }
import ./team { arrive, change, names_in, summary_with, text_of, with_tool_as }

port Machine {
  note_read(path: Str)
  is_flooded() -> Bool
}

shared type BusyMachine { reads: List<Text> = [], loses_events: Bool = false }

BusyMachine is Machine {
  fn note_read(edit self, path: Str) { @reads.push(path) }

  fn is_flooded(self) -> Bool { @loses_events }
}

with Machine = BusyMachine {}

// With this a screen takes as long to compare as a phone's does.
const reading_time = 20ms

type SlowDisk {}

SlowDisk is Fs {
  fn read(self, at: At, max_bytes: Int) -> Fs.read {
    if at is :below(_, path) and path.ends_with(".ppm") {
      Machine.note_read(path.utf8_lossy())
      _ = tasks.sleep(reading_time)
    }

    Fs.read(at, max_bytes)
  }

  forward begin, write, list, list_with_stat, stat_path, prefetch, mkdir, mkdir_above, rename
  forward remove
}

type FloodedWatch {}

FloodedWatch is Watch {
  fn read(self, watcher: unix.Watcher) -> Watch.read {
    changes = Watch.read(watcher)
    if changes is :ok(_) and Machine.is_flooded() {
      return :ok([unix.Change { id: -1, kind: :events_lost }])
    }

    changes
  }

  forward open, add, add_tree, remove, close
}

fn main_on_busy_machine() -> u8 {
  with Fs = SlowDisk {}, Watch = FloodedWatch {} { program.main() }
}

fn with_machine(scene: fn()) { with_tool_as(main_on_busy_machine, scene) }

type Screen = a | b | c
type Side = incoming | approved

type Activity =
  | write_log
  | make_folder
  | save(Side, Screen)
  | copy_with_date(Side, Screen)  // The file keeps its size, its time and its inode.
  | ignore_a_corner(Screen)
  | wait_a_minute

fn date_1970(path: Str) {
  main_host().run_function(() => {
    file_details.set_metadata(
      io.Folder.open_to_edit("w"),
      path,
      modified: FileTime.from_seconds(0),
    ) catch e {
      panic("{e}")
    }
  })
}

fn save_in_place(path: Str, picture: Str) {
  team.end_writing(team.start_writing(path, ppm_of(picture)), "")
}

// Returns the screen whose images or regions it has changed.
fn Activity.carry_out(self, turn: Int) -> Screen? {
  picture = "{turn % 10}{turn / 10}."
  match self {
    :write_log => save_in_place("incoming/worker.log", picture)
    :make_folder => team.make_folder("incoming/{turn}")
    :save(side, screen) => {
      scenarios.write_file("w/{side.name}/{screen.name}.ppm", ppm_of(picture))
      date_1970("{side.name}/{screen.name}.ppm")
      return screen
    }
    :copy_with_date(side, screen) => {
      save_in_place("{side.name}/{screen.name}.ppm", picture)
      date_1970("{side.name}/{screen.name}.ppm")
      return screen
    }
    :ignore_a_corner(screen) => {
      team.ignore(text_of("ignore.txt") + "2 0 1 {turn + 1} {screen.name}.ppm\n")
      return screen
    }
    :wait_a_minute => wait(1m)
  }

  none
}

fn expect_true_summary(screen: Screen) {
  (before, after) = (text_of("approved/{screen.name}.ppm"), text_of("incoming/{screen.name}.ppm"))
  text = text_of("review/{summary_with(screen.name)}")
  expect text.contains("replaces {digest.of(before)}\n  with     images/{digest.of(after)}.ppm\n")
}

test "just the screens that change are read again, whether or not events are lost" (
  steps: [(Activity, Bool); 8],
) with scenarios {
  set_time_limit(120s)
  with_machine(() => {
    for screen in Screen.all {
      change(screen.name, "...", "{screen.name}..")
      for side in Side.all { date_1970("{side.name}/{screen.name}.ppm") }
    }

    // These two can't be compared, and never change.
    for screen in ["damaged", "ur/linked"] { arrive(screen, "x") }
    scenarios.write_file("w/approved/damaged.ppm", "junk")
    team.make_link("approved/ur")

    _process = start_command("w")
    wait(2s)
    for turn, (activity, loses_events) in steps {
      Machine.reads = []
      Machine.loses_events = loses_events
      changed = activity.carry_out(turn)
      wait(2s)
      expect Machine.reads.filter(path => path.ends_with("ed.ppm")) == []
      for screen in Screen.all {
        expect Machine.reads.has("incoming/{screen.name}.ppm") == (screen == changed)
        expect Machine.reads.has("approved/{screen.name}.ppm") == (screen == changed)
        expect_true_summary(screen)
      }
    }
  })
}

// Moves a folder of screens that are as approved into incoming/, all at once.
fn deliver_batch(count: Int) {
  for n in 0..count {
    for folder in ["approved/en", "en"] { scenarios.write_file("w/{folder}/{n}.ppm", ppm_of("..")) }
  }

  team.rename("en", "incoming/en")
}

// How many times the summary has been logged as new.
fn announcements(process: HostProcess, name: Str) -> Int {
  process.stderr().lines().count(line => line.contains(name) and line.contains("screen"))
}

test "an acceptance doesn't wait for a batch, and its summary doesn't come back" with scenarios {
  with_machine(() => {
    arrive("n", "9000")
    process = start_command("w --clear")
    wait(2s)
    name = summary_with("n")
    deliver_batch(100)
    wait(1s)
    team.accept(name)
    wait(2s)
    expect team.is_approved("n", "9000") and names_in("done") == [name]

    wait(10s)
    expect text_of("status.txt") == "0 changed in 0 groups, 100 as approved, 0 unstable\n"
    expect names_in("review") == [] and names_in("outdated") == []
    expect announcements(process, name) == 1
  })
}

// Starts with a and z in one group, whose summary it passes on. A batch comes between their names.
fn with_one_group(scene: fn(Text)) {
  with_machine(() => {
    for screen in ["a", "z"] { change(screen, "..", "x.") }
    team.run_once()
    scene(summary_with("a"))
  })
}

// The watcher may move the summary at any moment, so this doesn't look before it tries.
fn accept_from_anywhere(name: Str, new_name: Str) {
  main_host().run_function(() => {
    {
      top = io.Folder.open_to_edit("w")
      top.rename("review/{name}", "accepted/{new_name}") catch io.Error { reason: :missing, .. } {
        top.rename("outdated/{name}", "accepted/{new_name}")
      }
    } catch e {
      panic("{e}")
    }
  })
}

fn accept_during_batch(delay: u8, is_renamed: Bool, has_newer: Bool, clears: Bool) {
  with_one_group(name => {
    process = start_command(if clears { "w --clear" } else { "w" })
    wait(2s)
    process.signal(:stop)
    deliver_batch(12)
    if has_newer {
      for screen in ["a", "z"] { arrive(screen, "xy") }
    }

    process.signal(:cont)
    wait(5ms * Int(delay))
    accept_from_anywhere(name, if is_renamed { "mine" } else { name })
    Machine.reads = []

    wait(3s)
    began = Machine.reads.find_where(path => path.starts_with("images/")) else panic("it's waiting")
    expect Machine.reads[..began].count(path => path.starts_with("incoming/")) <= 1
    expect team.is_approved("a", "x.") and team.is_approved("z", "x.")
    expect announcements(process, name) == 0 and not names_in("outdated").has(name)
    expect team.groups() == if has_newer { "a z" } else { "" }
    expect names_in("incoming")
      == if clears and not has_newer { ["en"] } else { ["a.ppm", "en", "z.ppm"] }
  })
}

test "an acceptance in a batch waits for one screen at most, and approves what it described" (
  delay: u8,
  is_renamed: Bool,
  has_newer: Bool,
  clears: Bool,
) with scenarios {
  set_time_limit(120s)
  accept_during_batch(delay, is_renamed, has_newer, clears)
}

test "a summary can be accepted just as the batch's report outdates it" with scenarios {
  accept_during_batch(168, is_renamed: false, has_newer: true, clears: false)
}

const most_operations = 400

test "a summary never comes back, at whatever point of a run it's accepted" with scenarios {
  set_time_limit(120s)
  with_one_group(name => {
    (result, came) = at_each_operation(
      most_operations,
      () => scenarios.run_command("w --once"),
      () => team.rename("review/{name}", "accepted/mine"),
    )

    if came is none { return }
    expect result.exit_code == 0 and names_in("review") == [] and names_in("outdated") == []
    if names_in("done") == [] { team.run_once() }
    expect text_of("status.txt") == "0 changed in 0 groups, 2 as approved, 0 unstable\n"
  })
}

test "an accepted summary doesn't come back to review/ while it's open or held up" with scenarios {
  with_one_group(name => {
    process = start_command("w")
    wait(2s)
    waiting = "accepted/{each("mine", name[..])}"
    var writer: io.File? = none
    if each(true, false) {
      writer = team.start_writing("review/{name}", text_of("review/{name}"))
    } else {
      team.make_folder("approvals.log")
      scenarios.write_file("w/accepted/first", "junk")
      wait(1s)
    }

    team.rename("review/{name}", waiting)
    wait(70s)
    expect names_in("review") == [] and announcements(process, name) == 0
    expect text_of("status.txt").starts_with("""
      2 changed in 1 group, 0 as approved, 0 unstable

      Waiting to be approved
        {name}  2 screens: 1 pixel changed in a 1x1 patch

      """)

    // It does come back once it's thrown away.
    team.remove(waiting)
    wait(2s)
    expect names_in("review") == [name] and not text_of("status.txt").contains("Waiting")
    main_host().run_function(() => { _ = writer.take() })
  })
}

test "reports go on while screens arrive faster than they can be compared" with scenarios {
  with_machine(() => {
    _process = start_command("w")
    wait(2s)
    for turn in 0..30 {
      if turn == 10 { arrive("z", "x") }
      for n in 0..10 { change("{n}", ".", ".") }
      wait(100ms)
    }

    expect team.groups() == "z"
  })
}

test "a batch doesn't hide that the watches have run out, or the folder was moved" with scenarios {
  with_one_group(name => {
    process = start_command("w")
    wait(2s)
    deliver_batch(25)
    wait(300ms)
    if each(true, false) {
      main_host().edit_disk(disk => disk.max_watches = 1)
      arrive("ur/b", "y")
      team.accept(name)
      wait(500ms)
      expect names_in("done") == [name]
      wait(7s)
      expect team.groups() == "ur/b"
      expect process.stderr().count("can't watch") == 4  // Once a round, and not once a screen.
    } else {
      main_host().run_function(() => {
        (io.rename("w", "away"), io.rename("away", "w")) catch e { panic("{e}") }
      })

      expect process.wait_for_exit(5s) == 1
    }
  })
}

test "a folder that's moved in just as a survey begins is only read once" with scenarios {
  set_time_limit(120s)
  with_machine(() => {
    team.make_folder("incoming")
    deliver_batch(2)
    team.rename("incoming/en", "en")
    _process = start_command("w")
    (_, came) =
      at_each_operation(most_operations, () => wait(2s), () => { team.rename("en", "incoming/en") })

    if came is none { return }
    wait(2s)
    expect Machine.reads.count(path => path == "incoming/en/0.ppm") == 1
    expect text_of("status.txt").contains("2 as approved")
  })
}
