import file_details
import system { FakeDisk }
import tasks

with Fs, Disk, FileInfo, FileControl = FakeDisk.new()

fn with_another_users_file() -> Workspace {
  files = Workspace.open("w")
  io.save("w/incoming/a.ppm", "so far")
  file_details.chown("w/incoming/a.ppm", 1001, none)
  Fs.user = 1000
  files
}

test "another user's file, which Linux can't be asked about, waits for its close" {
  var files = with_another_users_file()
  expect files.root.is_open_for_writing("incoming/a.ppm") is none

  files.note_change("incoming/a.ppm", :written)
  expect files.read_finished("incoming/a.ppm") is :unfinished
  files.note_change("incoming/a.ppm", :closed_after_write)
  expect files.read_finished("incoming/a.ppm") is :whole(_)
}

// Linux reports `touch -c -m` as a write, and no close follows.
test "another user's file doesn't wait for ever after its time is set" {
  var files = with_another_users_file()
  files.note_change("incoming/a.ppm", :written)
  _ = tasks.sleep(10m)
  expect files.read_finished("incoming/a.ppm") is :whole(_)
}

test "whatever came before, another user's file waits five minutes after a write, and no longer" (
  events: List<(unix.ChangeKind, u8)>,
) {
  var files = with_another_users_file()
  for (kind, seconds) in events {
    files.note_change("incoming/a.ppm", kind)
    _ = tasks.sleep(1s * Int(seconds))
  }

  is_written = each(true, false)
  if is_written { files.note_change("incoming/a.ppm", :written) }
  _ = tasks.sleep(299s)
  if is_written { expect files.read_finished("incoming/a.ppm") is :unfinished }
  _ = tasks.sleep(2s)
  expect files.read_finished("incoming/a.ppm") is :whole(_)
}
