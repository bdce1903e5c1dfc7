// These tests change images in ways that the real main isn't told of.
import file_details
import io
import system { At, FileTime }
import unix { FileInfo }
import server/scenarios { main_host, remove_file, start_command, wait }
import ./digest
import ./main as program
import ./sketches { ppm_of }
import ./team {
  accept, arrive, change, groups, is_approved, make_folder, make_hard_link, names_in, rename,
  run_clearing, set_mode, summary_with, text_of, with_tool, with_tool_as, with_watcher,
}

// Writes in place and puts the date back, as `cp -p` does with a build that has one date.
fn overwrite(path: Path, picture: Str, date: Int = 0) {
  time = FileTime.from_seconds(date)
  {
    file = io.open_to_write(path, durable: false)
    file.resize(0)
    file.write_at(0, ppm_of(picture))
    file.close()
    file_details.set_times(path, time, time)
  } catch e {
    panic("{e}")
  }
}

fn copy_over(path: Path, picture: Str, date: Int = 0) {
  main_host().run_function(() => overwrite(path, picture, date))
}

test "a change through a hard link is found, though it keeps the size and the time" with scenarios {
  with_tool(() => {
    (linked, plain) = each(("incoming", "approved"), ("approved", "incoming"))
    scenarios.write_file("w/{plain}/a.ppm", ppm_of("0000"))
    make_folder(linked)
    copy_over("x.ppm", "0000")
    make_hard_link("x.ppm", "w/{linked}/a.ppm")
    wait(5s)
    _process = start_command("w")
    wait(5s)
    expect text_of("status.txt") == "0 changed in 0 groups, 1 as approved, 0 unstable\n"

    copy_over("x.ppm", "9000")
    wait(65s)
    expect text_of("status.txt").starts_with("1 changed in 1 group, 0 as approved, 0 unstable\n")
  })
}

// The screen a's two files also have these names, outside incoming/ and approved/.
type Outside = screenshot | approved

fn Outside.path(self) -> Path {
  if self == :screenshot { "w/x.ppm" } else { "w/y.ppm" }
}

fn with_linked_files(main: concurrent fn() -> u8, scene: fn()) {
  with_tool_as(main, () => {
    for folder in ["incoming", "approved"] { make_folder(folder) }
    for file in Outside.all { copy_over(file.path(), "00") }
    make_hard_link("w/x.ppm", "w/incoming/a.ppm")
    make_hard_link("w/y.ppm", "w/approved/a.ppm")
    scene()
  })
}

fn expect_compared(before: Str, after: Str) {
  if before == after { return expect_as_approved() }
  text = text_of("review/{summary_with("a")}")
  expect text.contains("replaces {digest.of(ppm_of(before))}\n")
  expect text.contains("images/{digest.of(ppm_of(after))}.ppm\n")
}

fn expect_as_approved() {
  expect text_of("status.txt") == "0 changed in 0 groups, 1 as approved, 0 unstable\n"
}

data Rewrite { file: Outside, is_wider: Bool, has_new_date: Bool, is_undone: Bool }

test "a minute after any writes that aren't announced, the comparison is of what's there" (
  rewrites: [Rewrite; 4],
) with scenarios {
  set_time_limit(120s)
  with_linked_files(program.main, () => {
    _process = start_command("w")
    wait(2s)
    var pictures = Map.of(Outside.all, file => (file, Text("00")))
    for turn, rewrite in rewrites {
      date = if rewrite.has_new_date { turn } else { 0 }
      rest = if rewrite.is_wider { "00" } else { "0" }
      if rewrite.is_undone {
        copy_over(rewrite.file.path(), "{turn + 1}{rest}", date)
      } else {
        pictures[rewrite.file] = "{turn + 1}{rest}"
      }

      copy_over(rewrite.file.path(), pictures[rewrite.file], date)
      wait(62s)
      expect_compared(pictures[:approved], pictures[:screenshot])
    }
  })
}

// A build that follows the screenshot 11 with 22, just as the watcher reads a file.
type Rival { watched: Text }

Rival is Fs {
  fn read(self, at: At, max_bytes: Int) -> Fs.read {
    if at is :below(_, path)
        and path == @watched.bytes
        and Fs.read(:path("w/x.ppm"), max_bytes) is :ok(held)
        and held == ppm_of("11").bytes {
      overwrite("w/x.ppm", "22")
      if @watched == "incoming/a.ppm" { return :ok(ppm_of("12").into_bytes()) }
    }

    Fs.read(at, max_bytes)
  }

  forward begin, write, list, list_with_stat, stat_path, prefetch, mkdir, mkdir_above, rename
  forward remove
}

fn main_against_rival(watched: Str) -> u8 {
  with Fs = Rival { watched } { program.main() }
}

test "a screenshot that's written over as it's read isn't compared half done" with scenarios {
  with_linked_files(
    () => main_against_rival("incoming/a.ppm"),
    () => {
      copy_over("w/x.ppm", "11")
      wait(5s)
      _process = start_command("w")
      wait(3s)
      expect_compared("00", "22")
      expect names_in("images").size == 1
    },
  )
}

// A disk whose clock moves in ticks of this many nanoseconds.
type CoarseDisk { tick: Int }

CoarseDisk is FileInfo {
  fn stat(self, at: At, follow: Bool) -> FileInfo.stat {
    found = FileInfo.stat(at, follow)
    :ok(details) = found else return found
    nanos = details.changed.subsecond_nanos / @tick * @tick
    :ok(unix.Metadata { ..details, changed: FileTime.from_seconds(details.changed.seconds, nanos) })
  }

  forward stat_of, id_of, open_parent, read_folder, read_names, read_link_in, disk_space
  forward get_attribute, read_attributes, check_access, has_writer_in, real_path_of, take_cause
  forward forget_causes, are_new_files_private
}

// The approved image is read second, so the rival comes just after the screenshot's checks.
fn main_before_rival(tick: Int) -> u8 {
  with FileInfo = CoarseDisk { tick } { main_against_rival("approved/a.ppm") }
}

test "a second write is found, even in the same tick of the disk's clock as the first"
    with scenarios {
  tick = each(20_000_000, 1_000_000_000)
  with_linked_files(
    () => main_before_rival(tick),
    () => {
      _process = start_command("w")
      wait(5s + 1ms * each(0..20))
      main_host().run_function(() => {
        overwrite("w/x.ppm", "11")
        io.rename("w/incoming/a.ppm", "w/away", durable: false) catch e { panic("{e}") }
        io.rename("w/away", "w/incoming/a.ppm", durable: false) catch e { panic("{e}") }
      })

      wait(62s)
      expect_compared("00", "22")
    },
  )
}

test "a screenshot that's rewritten with its old time, and cleared unseen, counts toward alternation"
    with scenarios {
  with_linked_files(program.main, () => {
    for picture in ["00", "90", "00"] {
      copy_over("w/x.ppm", picture)
      run_clearing()
    }

    copy_over("w/x.ppm", "90")
    accept(names_in("outdated")[0], from: "outdated")
    run_clearing()
    arrive("a", "90")
    run_clearing()
    expect text_of(".shotwatch/memory.json").contains(`"flips":3,"repeats":2`)
  })
}

test "a write through a hard link outside the folder is found within a minute" with scenarios {
  with_watcher(_ => {
    change("a", "..", "x.")
    make_hard_link("w/approved/a.ppm", "outside")
    wait(2s)
    main_host().run_function(() => {
      io.open_to_write("outside").write_at(0, ppm_of("x.")) catch e { panic("{e}") }
    })

    wait(62s)
    expect groups() == ""
  })
}

test "whatever kept a screen's file from being read, it leaves no trace once it's gone"
    with scenarios {
  with_watcher(_ => {
    change("ur/a", "..", "x.")
    arrive("ur/new", "x.")
    wait(2s)
    undisturbed = text_of("status.txt")

    side = each("approved", "incoming")

    // .git/ isn't watched, so a change of mode through this other name isn't announced.
    make_folder(".git")
    make_hard_link("w/{side}/ur/a.ppm", "w/.git/other")

    path: Text = each("{side}/ur", "{side}/ur/a.ppm", ".git/other")
    set_mode(path, 0)
    for screen in ["ur/a", "ur/new"] { arrive(screen, "x.") }
    wait(2s)
    expect text_of("status.txt").contains("Can't be compared")

    set_mode(path, 0o755)
    wait(62s)
    expect text_of("status.txt") == undisturbed
  })
}

test "a summary in review/ still approves its screen after images/ was cleared out" with scenarios {
  with_watcher(_ => {
    change("a", "..", "x.")
    wait(2s)
    for name in names_in("images") { remove_file("w/images/{name}") }
    wait(62s)
    accept(summary_with("a"))
    wait(2s)
    expect is_approved("a", "x.")
  })
}

test "whichever files of a current summary are removed, they're back within a minute"
    with scenarios {
  with_watcher(_ => {
    change("a", "..", "x.")
    change("resized", "..", "x")
    arrive("new", "y")
    wait(2s)
    folder = each("review", "images", "previews", ".shotwatch/records")
    names = names_in(folder)
    if each(true, false) {
      rename(folder, "gone")
    } else {
      remove_file("w/{folder}/{names[each(0..3)]}")
    }

    wait(62s)
    expect names_in(folder) == names
  })
}
