// Clears an accepted screenshot out of incoming/. Nothing else changes a file there.
import io
import ./digest
import ./records { Approval }
import ./workspace { Place, Workspace }

pub table Clearing | log_ending: Str {
  nothing_to_clear | ""
  cleared          | ": cleared from incoming/"
  failed           | ": couldn't be cleared from incoming/"
}

fn holds_accepted_image(files: Workspace, approval: Approval, path: Str) -> Bool {
  match files.read_finished(path) {
    :whole(file) => digest.of(file) == approval.after
    :unreadable(:denied) => fail files.root.error(path, :denied)
    else => false
  }
}

// A newer screenshot has yet to be reviewed, and so has one whose approval has been undone.
fn is_clutter(files: Workspace, approval: Approval, screenshot: Str) -> Bool {
  holds_accepted_image(files, approval, Place.approved.path(approval.screen))
    and holds_accepted_image(files, approval, screenshot)
}

fn try_to_clear(files: Workspace, approval: Approval) -> Clearing {
  screenshot = Place.incoming.path(approval.screen)
  if not is_clutter(files, approval, screenshot) { return :nothing_to_clear }
  files.root.remove(screenshot)
  :cleared
}

// It only fails if it's canceled.
pub fn clear(files: Workspace, approval: Approval) -> Clearing {
  claim before io.Folder.remove(_, gone, _) { gone == "incoming/{approval.screen}" }
  claim never uses files except [files.read, io.Folder.remove]

  try_to_clear(files, approval) catch e {
    if e.reason is :canceled { fail e }
    Log.line("can't clear {approval.screen}: {e}")
    :failed
  }
}
