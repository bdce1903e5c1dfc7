import file_details
import system { FakeDisk, OpenFile }
import unix { FileControl }

// Someone who replaces an approved image at the worst moment: after any check, just before a swap.
// The replacements are the files 1, 2 and so on in the rival's folder.
type Rival { folder: io.Folder, swaps: Int = 0 }

Rival is FileControl {
  fn swap_in(
    edit self,
    from_folder: OpenFile,
    from: [u8],
    to_folder: OpenFile,
    to: [u8],
  ) -> FileControl.swap_in {
    @swaps += 1
    _ = FileControl.swap_in(@folder.handle, "{@swaps}", to_folder, to)
    FileControl.swap_in(from_folder, from, to_folder, to)
  }

  forward reopen, check_write_access_in, open_append, append, set_crash_log, set_crash_file
  forward make_pipe_in, remove_in, remove_folder_in, rename_new_in, link_in, symlink_in, any_link_in
  forward chmod_in, chown_in, set_times_in, flock, sync_filesystem, send_to_drive, set_attribute
  forward clone_file
}

with Fs, Disk, FileInfo, FileControl = FakeDisk.new()

fn approval_of(screen: Str) -> Approval {
  Approval { screen, before: digest.of("old"), after: digest.of("new") }
}

fn set_up(replacement_count: Int) {
  files = Workspace.open("w")
  files.keep(:images, summary.image_name(digest.of("new")), "new")
  for screen in ["a.ppm", "b.ppm"] { files.keep(:approved, screen, "old") }
  io.make_folders("rival")
  for n in 1..=replacement_count { io.save("rival/{n}", "theirs {n}") }
}

fn has_replaced(n: Int) -> Bool { io.read_text("rival/{n}") != "theirs {n}" }

fn approve_against_rival(files: Workspace, approval: Approval) -> Outcome {
  with FileControl = Rival { folder: io.Folder.open_to_edit("rival") } { approve(files, approval) }
}

// Another screen of the same folder goes first, which mustn't disturb what the last try left.
fn try_again() {
  files = Workspace.open("w")
  for screen in ["b.ppm", "a.ppm"] { _ = approve(files, approval_of(screen)) }
}

// What the files in approved/ hold, in order of name. Hidden ones count too.
fn approved_files() -> List<Text> {
  io.list_names("w/approved").map(name => io.read_text("w/approved/{name}"))
}

// After a failure of one call the program carries on, but after a kill no call does anything.
type DiskFault = failure | kill | power_cut(seed: Int)

const most_calls = 300

// Returns false if the approval was over before the fault came.
fn approve_until(approval: Approval, fault: DiskFault, calls: Int) -> Bool {
  has_come = {
    files = Workspace.open("w")
    match fault {
      :failure => Fs.failing_calls = [calls]
      :kill | :power_cut(_) => Fs.failing_calls = [calls] + List.filled(most_calls, 0)
    }

    planned = Fs.failing_calls.size
    _ = approve_against_rival(files, approval) catch _ { Outcome.replaced }
    Fs.failing_calls.size < planned
  }

  Fs.failing_calls = []
  if fault is :power_cut(seed) { Disk.restart(seed) }
  has_come
}

fn approve_until_any_fault(approval: Approval) {
  fault = each(DiskFault.failure, :kill, :power_cut(0), :power_cut(1), :power_cut(2), :power_cut(3))
  calls = each(0..=most_calls)
  has_come = approve_until(approval, fault, calls)
  if calls == most_calls { expect not has_come }  // So no call was left out.
}

test "a replacement that comes just before the swap survives a fault at any call" {
  set_time_limit(120s)
  set_up(replacement_count: 1)
  approve_until_any_fault(approval_of("a.ppm"))
  try_again()
  expect approved_files() == [if has_replaced(1) { "theirs 1" } else { "new" }, "new"]
}

test "a replacement that comes while another is being put back is never lost" {
  set_time_limit(120s)
  set_up(replacement_count: 2)
  approve_until_any_fault(approval_of("a.ppm"))
  try_again()
  expect not has_replaced(2) or approved_files().has("theirs 2")
}

test "the last replacement wins, however many come between the swaps" {
  count = each(1..=3)
  set_up(count)
  outcome = approve_against_rival(Workspace.open("w"), approval_of("a.ppm"))
  if count == 1 {
    expect outcome is :replaced
  } else {
    expect outcome is :replaced_twice(aside) and Fs.files["w/{aside}"] == "theirs {count - 1}".bytes
  }

  expect io.read_text("w/approved/a.ppm") == "theirs {count}"
}

test "a disk that can't swap still takes approvals, and keeps an earlier replacement" {
  set_up(replacement_count: 0)
  Fs.supports_swaps = false
  io.save("w/approved/a.ppm", "theirs")
  try_again()
  expect approved_files() == ["theirs", "new"]
}

test "an approved image that can't be read is left alone, with nothing beside it" {
  set_up(replacement_count: 0)
  file_details.chmod("w/approved/a.ppm", 0)
  expect approve(Workspace.open("w"), approval_of("a.ppm")) == :blocked(:denied)
  expect io.list_names("w/approved") == ["a.ppm", "b.ppm"]
}

fn approved_image(screen: Str) -> Text? {
  io.Folder.open_to_read("w/approved").read_text(screen) catch io.Error { reason: :missing, .. } {
    none
  }
}

test "an approval is made just once, with a fault at any call" {
  set_time_limit(120s)
  set_up(replacement_count: 0)
  (screen, original) = each(("a.ppm", some("old")), ("ur/new.ppm", none))
  approval = Approval { ..approval_of(screen), before: original.map(text => digest.of(text)) }
  approve_until_any_fault(approval)

  // Someone who sees the approval may undo it.
  is_undone = approved_image(screen) == "new" and each(true, false)
  if is_undone {
    approved = io.Folder.open_to_edit("w/approved")
    if original is some(text) { approved.save(screen, text) } else { approved.remove(screen) }
  }

  _ = approve(Workspace.open("w"), approval)
  Disk.restart(0)
  expect approved_image(screen) == if is_undone { original } else { "new" }
}
