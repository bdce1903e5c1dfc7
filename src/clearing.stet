// Clears an accepted screenshot out of incoming/. Nothing else changes a file there.
//
// Linux can't remove on a condition, and a newer screenshot may come at the last moment. So the
// file is first moved aside, and checked again there. A note beside it says which screen it has to
// go back to, even after a crash. If the check passes, that note becomes the acceptance's mark that
// the screen was cleared, and a file with no note is removed.
import file_changes
import io
import ./digest
import ./progress { Mark }
import ./records { Approval }
import ./screens { Screens }
import ./setbacks { Setbacks }
import ./workspace { Place, Workspace }

pub table Clearing | log_ending: Str {
  nothing_to_clear | ""
  cleared          | ": cleared from incoming/"
  already_cleared  | ": cleared from incoming/"
  failed           | ": couldn't be cleared from incoming/"
}

fn note_name(approval: Approval) -> Text { digest.of(approval.screen) }

fn aside_name(note: Str) -> Text { "{note}.ppm" }

fn holds_accepted_image(files: Workspace, approval: Approval, path: Str) -> Bool {
  match files.read_finished(path) {
    :whole(file) => digest.of(file) == approval.after
    :unreadable(:denied) => fail files.root.error(path, :denied)
    else => false
  }
}

// A newer screenshot has yet to be reviewed, and so has one whose approval has been undone.
fn is_clutter(files: Workspace, approval: Approval, screenshot: Str) -> Bool {
  holds_accepted_image(files, approval, Place.approved.path(approval.screen))
    and holds_accepted_image(files, approval, screenshot)
}

fn put_back(files: Workspace, note: Str) {
  screen = files.root.read(Place.clearing.path(note)) catch io.Error { reason: :missing, .. } {
    return
  }

  screenshot = Place.incoming.path(screen.utf8_lossy())
  (folder, aside) = (screenshot.cut_last('/').0, Place.clearing.path(aside_name(note)))

  // The run that put it back may have been killed before it synced.
  if not files.root.exists(aside) { return file_changes.sync_reachable(files.root, [folder]) }

  // If the name is taken, that's by a newer screenshot, which would have replaced this one.
  files.root.make_folders(folder)
  files.root.rename_new(aside, screenshot) catch io.Error { reason: :exists, .. } {}
}

// Puts the note's screenshot back, or removes it if it has been cleared. The note then goes too.
fn dispose_of_aside(files: Workspace, note: Str) {
  claim before io.Folder.rename_new(_, from, to, _, _) {
    from.starts_with(".shotwatch/clearing/") and to.starts_with("incoming/")
  }

  claim before io.Folder.remove(_, gone, _) { gone.starts_with(".shotwatch/clearing/") }
  claim never uses files except [
    files.read,
    io.Folder.make_folders,
    io.Folder.rename_new,
    io.Folder.sync,
    file_changes.sync_reachable,
    Workspace.remove,
  ]

  // A power cut can leave a note under both of its names.
  if not Mark.cleared(note).is_made(files) { put_back(files, note) }
  files.remove(:clearing, aside_name(note))
  files.sync(:clearing)
  files.remove(:clearing, note)
}

// Deals with what a crash or a failure left aside. It does all that it can before it fails.
pub fn recover(files: Workspace) {
  // A hidden name counts too, since that's a note whose save was killed.
  names = files.root.list_names(Place.clearing.folder) catch io.Error { reason: :missing, .. } {
    []
  }

  var setbacks = Setbacks()
  for name in names {
    dispose_of_aside(files, name.trim_suffix(".ppm")) catch e { setbacks.add(e) }
  }

  setbacks.fail_if_any()
}

// Whether the acceptance that's under way has cleared this screen, in this run or an earlier one.
pub fn so_far(files: Workspace, approval: Approval) -> Clearing {
  if Mark.cleared(note_name(approval)).is_made(files) {
    :already_cleared
  } else {
    :nothing_to_clear
  }
}

fn take_out(files: Workspace, approval: Approval, edit all: Screens) -> Clearing {
  note = note_name(approval)
  (screenshot, aside) =
    (Place.incoming.path(approval.screen), Place.clearing.path(aside_name(note)))
  if so_far(files, approval) == :already_cleared { return :already_cleared }
  dispose_of_aside(files, note)
  if not is_clutter(files, approval, screenshot) { return :nothing_to_clear }

  all.count_before_clearing(files, approval.screen, approval.after)
  files.keep(:clearing, note, approval.screen)
  files.root.rename(screenshot, aside) catch io.Error { reason: :missing, .. } {}
  if not is_clutter(files, approval, aside) { return :nothing_to_clear }
  files.root.rename(Place.clearing.path(note), Mark.cleared(note).path())
  :cleared
}

fn log_failure(approval: Approval, take failure: io.Error) {
  if failure.reason is :canceled { fail failure }
  Log.line("while clearing {approval.screen}: {failure}")
}

spec fn aside_of(approval: Approval) -> [u8] {
  ".shotwatch/clearing/" + digest.of(approval.screen) + ".ppm"
}

spec fn is_found_to_hold(approval: Approval, path: [u8]) -> Bool {
  any Workspace.read_finished(_, from) returned :whole(held) {
    from == path and digest.of(held) == approval.after
  }
}

// It's safe to repeat this after a crash or a cancel.
pub fn clear(files: Workspace, approval: Approval, edit all: Screens) -> Clearing {
  claim succeeds or fails io.Error { reason: :canceled, .. }

  // Outside .shotwatch/, it only moves its own screenshot.
  claim before io.Folder.save(path: saved) { saved.starts_with(".shotwatch/clearing/") }
  claim before io.Folder.rename(_, from, to, _, _) {
    (from == "incoming/{approval.screen}" and to == aside_of(approval))
      or (from == ".shotwatch/clearing/{note_name(approval)}"
        and to == ".shotwatch/begun/cleared-{note_name(approval)}")
  }

  // It only gives a screenshot up once it's aside, out of a test run's reach, and both it and the
  // approved image have then been found to be the accepted file. So no change goes with it.
  claim before io.Folder.rename(_, _, to, _, _) {
    to == aside_of(approval)
      or (is_found_to_hold(approval, aside_of(approval))
        and is_found_to_hold(approval, "approved/{approval.screen}")
        and after io.Folder.rename returned _ {
          is_found_to_hold(approval, aside_of(approval))
            and is_found_to_hold(approval, "approved/{approval.screen}")
        })
  }

  claim never uses files except [files.read, dispose_of_aside, Workspace.keep, io.Folder.rename]

  outcome = take_out(files, approval, edit all) catch e {
    log_failure(approval, e)

    // A rename can fail after it has been made.
    is_cleared = (so_far(files, approval) == :already_cleared) catch _ { false }
    if is_cleared { Clearing.already_cleared } else { Clearing.failed }
  }

  dispose_of_aside(files, note_name(approval)) catch e { log_failure(approval, e) }
  outcome
}
