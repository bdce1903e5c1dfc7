// What test runs and reviewers do in the folder w, on a simulated machine. Paths are below w.
import file_details
import io
import server/scenarios {
  HostProcess, main_host, read_file, run_command, start_command, wait, write_file,
}
import ./main as program
import ./sketches { ppm_of }

// Plays a scene on a machine that has the program, but hasn't started it.
pub fn with_tool(scene: fn()) { with_tool_as(program.main, scene) }

// `main` is the real one, or wraps it in fakes.
pub fn with_tool_as(main: concurrent fn() -> u8, scene: fn()) {
  scenarios.run(main, autostart: false, scene)
}

// Plays a scene beside the watcher, which has to be running still at the end.
pub fn with_watcher(scene: fn(HostProcess)) { with_watcher_as(program.main, scene) }

pub fn with_watcher_as(main: concurrent fn() -> u8, scene: fn(HostProcess)) {
  with_tool_as(main, () => {
    process = start_command("w")
    wait(2s)
    scene(process)
    expect process.exit_code() is none
  })
}

pub fn arrive(screen: Str, picture: Str) { write_file("w/incoming/{screen}.ppm", ppm_of(picture)) }

pub fn set_approved(screen: Str, picture: Str) {
  write_file("w/approved/{screen}.ppm", ppm_of(picture))
}

// Sets up a screen with both of its images.
pub fn change(screen: Str, before: Str, after: Str) {
  set_approved(screen, before)
  arrive(screen, after)
}

pub fn ignore(lines: Str) { write_file("w/ignore.txt", lines) }

pub fn run_once() { expect run_command("w --once").exit_code == 0 }

pub fn run_clearing() { expect run_command("w --once --clear").exit_code == 0 }

// Each picture arrives in turn, with a run of the program after it.
pub fn test_runs(screen: Str, pictures: [Str]) {
  for picture in pictures {
    arrive(screen, picture)
    run_once()
  }
}

pub fn text_of(path: Str) -> Text { read_file("w/{path}") else "" }

pub fn counts() -> Text { text_of("status.txt").lines()[0] }

// The lines of approvals.log, without their times and their summaries' names.
pub fn log_entries() -> List<Text> {
  text_of("approvals.log").lines().map(line => "{line.cut_text(": ").1 else panic("{line}")}")
}

pub fn names_in(folder: Str) -> List<Text> {
  names = main_host()
    .run_function(() => io.Folder.open_to_read("w").list_names(folder) catch e { panic("{e}") })
  names.filter(name => not name.starts_with("."))
}

fn screens_in(summary: Str) -> List<Text> {
  text_of("review/{summary}")
    .lines()
    .filter(line => not line.starts_with(" "))
    .filter_map(line => line.strip_suffix(".ppm").map(screen => "{screen}"))
}

// The screens of each summary in review/, as in "a b, c".
pub fn groups() -> Text {
  names_in("review").map(name => screens_in(name).join(" ")).sorted().join(", ")
}

// The name of the summary in review/ that has this screen.
pub fn summary_with(screen: Str) -> Text {
  names_in("review").first_where(name => screens_in(name).any(other => other == screen))
    else panic("{screen} isn't in review")
}

// Has a run put the screen a in review, changed from 0000 to 9000. Returns its summary's name.
pub fn put_a_in_review() -> Text {
  change("a", "0000", "9000")
  run_once()
  summary_with("a")
}

pub fn rename(from: Str, to: Str) {
  main_host().run_function(() => {
    io.Folder.open_to_edit("w").rename(from, to) catch e { panic("{e}") }
  })
}

pub fn make_link(path: Str, target: Str = "nowhere") {
  make_folder(path.cut_last('/').0)
  main_host().run_function(() => {
    file_details.make_symlink_below(io.Folder.open_to_edit("w"), path, target) catch e {
      panic("{e}")
    }
  })
}

// Unlike the other helpers, this takes whole paths, since one of them may be outside w.
pub fn make_hard_link(from: Path, at: Path) {
  main_host().run_function(() => file_details.make_hard_link(from, at) catch e { panic("{e}") })
}

pub fn make_folder(path: Str) {
  main_host().run_function(() => {
    io.Folder.open_or_create("w").make_folders(path) catch e { panic("{e}") }
  })
}

pub fn set_mode(path: Str, mode: Int) {
  main_host().run_function(() => {
    file_details.set_metadata(io.Folder.open_to_edit("w"), path, mode) catch e { panic("{e}") }
  })
}

pub fn set_user(user: Int) { main_host().edit_disk(disk => disk.user = user) }

pub fn remove(path: Str) {
  main_host().run_function(() => {
    io.Folder.open_to_edit("w").remove_tree(path) catch e { panic("{e}") }
  })
}

pub fn accept(summary: Str, from: Str = "review") {
  rename("{from}/{summary}", "accepted/{summary}")
}

pub fn is_approved(screen: Str, picture: Str) -> Bool {
  text_of("approved/{screen}.ppm") == ppm_of(picture)
}

// Writes a file in place, and leaves it open.
pub fn start_writing(path: Str, contents: [u8]) -> io.File {
  main_host().run_function(() => {
    {
      file = io.Folder.open_to_edit("w").open_to_write(path)
      file.resize(0)
      file.write_at(0, contents)
      file.sync()
      file
    } catch e {
      panic("{e}")
    }
  })
}

// The simulated disk doesn't announce the close of a file that's only dropped.
pub fn end_writing(take file: io.File, rest: [u8]) {
  var open: io.File? = file
  main_host().run_function(() => {
    writer = open.take() else panic("this runs once")
    writer.add(rest) catch e { panic("{e}") }
    writer.sync() catch e { panic("{e}") }
    writer.close() catch e { panic("{e}") }
  })
}
