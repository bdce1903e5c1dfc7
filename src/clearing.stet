// Clears an accepted screenshot out of incoming/. Nothing else changes a file there.
//
// Linux can't remove on a condition, and a newer screenshot may come at the last moment. So the
// file is first moved aside, and checked again there. A note beside it says which screen it has to
// go back to, even after a crash. If the check passes, that note becomes the acceptance's mark that
// the screen was cleared, and a file with no note is removed.
import file_changes
import io
import ./digest
import ./records { Approval }
import ./screens { Screens }
import ./setbacks { Setbacks }
import ./workspace { Place, Workspace }

pub table Clearing | log_ending: Str {
  nothing_to_clear | ""
  cleared          | ": cleared from incoming/"
  already_cleared  | ": cleared from incoming/"
  failed           | ": couldn't be cleared from incoming/"
}

// The name of a screen's note.
fn id_of(approval: Approval) -> Text { digest.of(approval.screen) }

fn aside_name(id: Str) -> Text { "{id}.ppm" }

fn mark_name(id: Str) -> Text { "cleared-{id}" }

fn holds_accepted_image(files: Workspace, approval: Approval, path: Str) -> Bool {
  match files.read_finished(path) {
    :whole(file) => digest.of(file) == approval.after
    :unreadable(:denied) => fail files.root.error(path, :denied)
    else => false
  }
}

// A newer screenshot has yet to be reviewed, and so has one whose approval has been undone.
fn is_clutter(files: Workspace, approval: Approval, screenshot: Str) -> Bool {
  holds_accepted_image(files, approval, Place.approved.path(approval.screen))
    and holds_accepted_image(files, approval, screenshot)
}

fn put_back(files: Workspace, id: Str) {
  note = files.root.read(Place.clearing.path(id)) catch io.Error { reason: :missing, .. } { return }
  screenshot = Place.incoming.path(note.utf8_lossy())
  (folder, aside) = (screenshot.cut_last('/').0, Place.clearing.path(aside_name(id)))

  // The run that put it back may have been killed before it synced.
  if not files.root.exists(aside) { return file_changes.sync_reachable(files.root, [folder]) }

  // If the name is taken, that's by a newer screenshot, which would have replaced this one.
  files.root.make_folders(folder)
  files.root.rename_new(aside, screenshot) catch io.Error { reason: :exists, .. } {}
}

// Leaves nothing of this screen's aside.
fn settle(files: Workspace, id: Str) {
  claim before io.Folder.rename_new(_, from, to, _, _) {
    from.starts_with(".shotwatch/clearing/") and to.starts_with("incoming/")
  }

  claim before io.Folder.remove(_, gone, _) { gone.starts_with(".shotwatch/clearing/") }
  claim never uses files except [
    files.read,
    io.Folder.make_folders,
    io.Folder.rename_new,
    io.Folder.sync,
    file_changes.sync_reachable,
    Workspace.remove,
  ]

  // A power cut can leave a note under both of its names.
  if not files.has(:begun, mark_name(id)) { put_back(files, id) }
  files.remove(:clearing, aside_name(id))
  files.sync(:clearing)
  files.remove(:clearing, id)
}

// Deals with what a crash or a failure left aside. It does all that it can before it fails.
pub fn recover(files: Workspace) {
  // A hidden name counts too, since that's a note whose save was killed.
  names = files.root.list_names(Place.clearing.folder) catch io.Error { reason: :missing, .. } {
    []
  }

  var setbacks = Setbacks()
  for name in names {
    settle(files, name.trim_suffix(".ppm")) catch e { setbacks.add(e) }
  }

  setbacks.fail_if_any()
}

// Whether the acceptance that's under way has cleared this screen, in this run or an earlier one.
pub fn so_far(files: Workspace, approval: Approval) -> Clearing {
  if files.has(:begun, mark_name(id_of(approval))) { :already_cleared } else { :nothing_to_clear }
}

fn take_out(files: Workspace, approval: Approval, edit all: Screens) -> Clearing {
  id = id_of(approval)
  (screenshot, aside) = (Place.incoming.path(approval.screen), Place.clearing.path(aside_name(id)))
  if so_far(files, approval) == :already_cleared { return :already_cleared }
  settle(files, id)
  if not is_clutter(files, approval, screenshot) { return :nothing_to_clear }

  all.count_arrival(files, approval.screen, approval.after)
  files.keep(:clearing, id, approval.screen)
  files.root.rename(screenshot, aside) catch io.Error { reason: :missing, .. } {}
  if not is_clutter(files, approval, aside) { return :nothing_to_clear }
  files.root.rename(Place.clearing.path(id), Place.begun.path(mark_name(id)))
  :cleared
}

fn log_failure(approval: Approval, take failure: io.Error) {
  if failure.reason is :canceled { fail failure }
  Log.line("while clearing {approval.screen}: {failure}")
}

spec fn aside_of(approval: Approval) -> [u8] {
  ".shotwatch/clearing/" + digest.of(approval.screen) + ".ppm"
}

spec fn is_found_to_hold(approval: Approval, path: [u8]) -> Bool {
  any Workspace.read_finished(_, from) returned :whole(held) {
    from == path and digest.of(held) == approval.after
  }
}

// It's safe to repeat this after a crash or a cancel.
pub fn clear(files: Workspace, approval: Approval, edit all: Screens) -> Clearing {
  claim succeeds or fails io.Error { reason: :canceled, .. }

  // Outside .shotwatch/, it only moves its own screenshot.
  claim before io.Folder.save(path: saved) { saved.starts_with(".shotwatch/clearing/") }
  claim before io.Folder.rename(_, from, to, _, _) {
    (from == "incoming/{approval.screen}" and to == aside_of(approval))
      or (from == ".shotwatch/clearing/{id_of(approval)}"
        and to == ".shotwatch/begun/cleared-{id_of(approval)}")
  }

  // It only gives a screenshot up once it's aside, out of a test run's reach, and both it and the
  // approved image have then been found to be the accepted file. So no change goes with it.
  claim before io.Folder.rename(_, _, to, _, _) {
    to == aside_of(approval)
      or (is_found_to_hold(approval, aside_of(approval))
        and is_found_to_hold(approval, "approved/{approval.screen}")
        and after io.Folder.rename returned _ {
          is_found_to_hold(approval, aside_of(approval))
            and is_found_to_hold(approval, "approved/{approval.screen}")
        })
  }

  claim never uses files except [files.read, settle, Workspace.keep, io.Folder.rename]

  outcome = take_out(files, approval, edit all) catch e {
    log_failure(approval, e)

    // A rename can fail after it has been made.
    is_cleared = (so_far(files, approval) == :already_cleared) catch _ { false }
    if is_cleared { Clearing.already_cleared } else { Clearing.failed }
  }

  settle(files, id_of(approval)) catch e { log_failure(approval, e) }
  outcome
}
