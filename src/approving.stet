// Replaces one approved image. Nothing else writes to approved/.
//
// Linux can't rename on a condition, and someone may replace the image at the last moment. So the
// new image goes into a hidden spare file, the two are swapped, and the spare then shows what was
// really there. If that's somebody's replacement, it's put back, by the next try if need be.
//
// Someone may also undo an approval before that try. So a mark records that the spare was filled,
// and it's never filled twice for one acceptance.
import io
import system
import ./digest
import ./progress { Mark }
import ./records { Approval }
import ./summary
import ./workspace { Contents, Place, Workspace, is_in_incoming }

pub type Outcome =
  | approved
  | already_approved
  | replaced
  | replaced_twice(set_aside: Text)
  | image_lost
  | blocked(system.FsError)

fn target_of(approval: Approval) -> Text { Place.approved.path(approval.screen) }

fn folder_of(approval: Approval) -> Text {
  target = target_of(approval)
  target.cut_last('/').0
}

fn draft_of(approval: Approval) -> Text { "{folder_of(approval)}/.shotwatch-draft" }

// Each approval has a spare of its own, so that what a crash leaves is never taken for another's.
fn spare_of(approval: Approval) -> Text { "{folder_of(approval)}/.shotwatch-{approval.id()}" }

// Says why an approval mustn't go ahead, given what the screen's approved file holds now.
fn obstacle(approval: Approval, current: Contents) -> Outcome? {
  // It only goes ahead over the very image that the reviewer compared with, or over nothing if the
  // screen was new.
  claim if result is none {
    if approval.before is some(compared) {
      current is :whole(held) and digest.of(held) == compared
    } else {
      current is :missing
    }
  }

  // Over that, it always does.
  claim if current is :whole(held)
      and digest.of(held) == approval.before
      and approval.before != approval.after {
    result is none
  }

  claim if current is :missing and approval.before is none { result is none }

  // It only says that the image was replaced if it has seen that.
  claim if result is some(:replaced) {
    (current is :whole(held) and digest.of(held) != approval.before)
      or (current is :missing and approval.before is not none)
  }

  match current {
    :missing => if approval.before is none { none } else { :replaced }
    :unfinished => :blocked(:busy)
    :unreadable(reason) => :blocked(reason)
    :whole(file) => {
      id = digest.of(file)
      if id == approval.after {
        :already_approved
      } else if id == approval.before {
        none
      } else {
        :replaced
      }
    }
  }
}

// The approval's own two images can go. Anything else may be the only copy of a replacement.
fn is_expendable(approval: Approval, contents: Contents) -> Bool {
  :whole(file) = contents else return false
  id = digest.of(file)
  id == approval.before or id == approval.after
}

// Returns false, and leaves the spare, unless it's expendable.
fn discard(files: Workspace, approval: Approval, spare: Str) -> Bool {
  if not is_expendable(approval, files.read_finished(spare)) { return false }
  files.root.remove(spare)
  true
}

// Another replacement may come just before any swap, and then that one has to go back in turn.
fn swap_back(files: Workspace, spare: Str, target: Str, ours: io.Stat?) {
  var expected = ours
  loop {
    placed = files.stat(spare)
    _ = files.root.swap(spare, target)
    if files.stat(spare) == expected { return }
    expected = placed
  }
}

// Returns an outcome if the spare held a replacement.
fn dispose_of_spare(files: Workspace, approval: Approval) -> Outcome? {
  (spare, target) = (spare_of(approval), target_of(approval))
  if files.stat(spare) is none or discard(files, approval, spare) { return none }

  // If the target no longer has the approval's image, it has been replaced again since the swap.
  ours = files.stat(target)
  if files.read_finished(target) is :whole(file) and digest.of(file) == approval.after {
    swap_back(files, spare, target, ours)
    if discard(files, approval, spare) { return :replaced }
  }

  aside = "{folder_of(approval)}/displaced-{Clock.now().ms()}"
  files.root.rename_new(spare, aside)
  :replaced_twice(aside)
}

fn put_in_place(files: Workspace, approval: Approval, spare: Str, target: Str) {
  claim if succeeds {
    io.Folder.swap(to: target) returned true
      or io.Folder.rename(to: target) returned _
      or io.Folder.rename_new(to: target) returned _
  }

  if approval.before is none {
    files.root.rename_new(spare, target)
  } else if not files.root.swap(spare, target) {
    files.root.rename(spare, target)  // This disk can't swap.
  }
}

// A failure that's about this one screen ends its approval. Any other is passed on, for a retry.
fn blocked_by(take failure: io.Error) -> Outcome {
  if not workspace.is_lasting(failure.reason) and failure.reason is not :exists { fail failure }
  :blocked(failure.reason)
}

fn fill_spare(files: Workspace, approval: Approval, image: [u8]) -> Outcome? {
  (draft, target) = (draft_of(approval), target_of(approval))

  // The spare only appears once it's whole, since half an image would pass for a replacement.
  files.root.make_folders(folder_of(approval))
  files.root.remove(draft, durable: false)  // A crash may have left one.
  files.root.stage(target, image, at: draft)

  // So would one that can't be read, and the draft has the target's permissions.
  if obstacle(approval, files.read_finished(target)) is some(outcome) {
    files.root.remove(draft)
    return outcome
  }

  files.root.rename(draft, spare_of(approval))
  none
}

// Returns an outcome if the approval can't go ahead.
fn begin(files: Workspace, approval: Approval) -> Outcome? {
  if dispose_of_spare(files, approval) is some(outcome) { return outcome }

  kept = Place.images.path(summary.image_name(approval.after))
  image = files.root.read(kept) catch io.Error { reason: :missing, .. } { return :image_lost }
  if digest.of(image) != approval.after {
    files.root.remove(kept)  // That lets the next comparison keep a good copy.
    return :image_lost
  }

  outcome = fill_spare(files, approval, image) catch e { blocked_by(e) }
  if outcome is none { Mark.spare_filled(approval).make(files) }
  outcome
}

fn install(files: Workspace, approval: Approval) -> Outcome {
  (spare, target) = (spare_of(approval), target_of(approval))
  is_unused = files.read_finished(spare) is :whole(file) and digest.of(file) == approval.after

  // The try that used it may have been killed before it synced.
  if not is_unused { files.root.sync(folder_of(approval)) }
  if obstacle(approval, files.read_finished(target)) is some(outcome) { return outcome }
  if not is_unused { return :replaced }

  put_in_place(files, approval, spare, target) catch io.Error { reason: :exists | :missing, .. } {
    return :replaced
  }

  :approved
}

// It's safe to repeat this after a crash or a failure.
pub fn approve(files: Workspace, approval: Approval) -> Outcome {
  // Apart from its mark, the only bytes that it writes are those that the summary named.
  claim before io.Folder.stage(data: written) { digest.of(written) == approval.after }
  claim before io.Folder.save(path: mark) { mark == ".shotwatch/begun/{approval.id()}" }

  // It only puts a file in place that it has found to hold them, and only after the screen's
  // approved file has shown no obstacle.
  claim before put_in_place(_, _, spare, _) {
    last obstacle returned none
      and any Workspace.read_finished(_, path) returned :whole(held) {
        path == spare and digest.of(held) == approval.after
      }
  }

  claim before obstacle(checked, current) {
    checked == approval
      and last Workspace.read_finished(_, path) returned found
      and path == "approved/{approval.screen}"
      and found == current
  }

  // They go from the draft to this approval's spare, and from there only to its screen's path.
  claim before io.Folder.stage(at: draft) { draft == draft_of(approval) }
  claim before io.Folder.swap(_, from, to, _) {
    from == spare_of(approval) and to == "approved/{approval.screen}"
  }

  claim before io.Folder.rename(_, from, to, _, _) {
    (from == spare_of(approval) and to == "approved/{approval.screen}")
      or (to == spare_of(approval) and io.Folder.stage(at: from) returned _)
  }

  claim before io.Folder.rename_new(_, from, to, _, _) {
    from == spare_of(approval)
      and (to == "approved/{approval.screen}" or to.starts_with("{folder_of(approval)}/displaced-"))
  }

  // Apart from the draft and a damaged copy, it only removes a file that it has just read, and
  // found to hold one of the approval's two images. So it doesn't remove a replacement.
  claim before io.Folder.remove(_, gone, _) {
    gone == draft_of(approval)
      or gone == "images/{approval.after}.ppm"
      or (last Workspace.read_finished(_, path) returned :whole(held)
        and path == gone
        and (digest.of(held) == approval.before or digest.of(held) == approval.after))
  }

  claim before io.Folder.remove(_, gone, _) {
    after io.Folder.swap returned _ { Workspace.read_finished(_, gone) returned _ }
  }

  // None of that is in incoming/.
  claim before io.Folder.stage(at: draft) { not is_in_incoming(draft) }
  claim before io.Folder.remove(_, gone, _) { not is_in_incoming(gone) }
  claim before io.Folder.swap(_, from, to, _) {
    not is_in_incoming(from) and not is_in_incoming(to)
  }

  claim before io.Folder.rename(_, from, to, _, _) {
    not is_in_incoming(from) and not is_in_incoming(to)
  }

  claim before io.Folder.rename_new(_, from, to, _, _) {
    not is_in_incoming(from) and not is_in_incoming(to)
  }

  // An approval that's reported was made.
  claim if succeeds and result is :approved { put_in_place returned _ }

  claim never uses files except [
    files.read,
    io.Folder.stage,
    io.Folder.make_folders,
    io.Folder.remove,
    io.Folder.rename,
    io.Folder.rename_new,
    io.Folder.swap,
    io.Folder.save,
    io.Folder.sync,
  ]

  has_begun = Mark.spare_filled(approval).is_made(files)
  if not has_begun and begin(files, approval) is some(outcome) { return outcome }

  outcome = install(files, approval) catch e { blocked_by(e) }
  dispose_of_spare(files, approval) else outcome
}
