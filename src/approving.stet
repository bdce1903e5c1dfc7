// Replaces one approved image. Nothing else writes to approved/.
import io
import system
import ./digest
import ./records { Approval }
import ./summary
import ./workspace { Contents, Place, Workspace }

pub type Outcome = approved | already_approved | replaced | image_lost | blocked(system.FsError)

// Says why an approval mustn't go ahead, given what the screen's approved file holds now.
fn obstacle(approval: Approval, current: Contents) -> Outcome? {
  // It only goes ahead over the very image that the reviewer compared with, or over nothing if the
  // screen was new.
  claim if result is none {
    if approval.before is some(compared) {
      current is :whole(held) and digest.of(held) == compared
    } else {
      current is :missing
    }
  }

  // Over that, it always does.
  claim if current is :whole(held)
      and digest.of(held) == approval.before
      and approval.before != approval.after {
    result is none
  }

  claim if current is :missing and approval.before is none { result is none }

  match current {
    :missing => if approval.before is none { none } else { :replaced }
    :unfinished => :replaced
    :unreadable(reason) => :blocked(reason)
    :whole(file) => {
      id = digest.of(file)
      if id == approval.after {
        :already_approved
      } else if id == approval.before {
        none
      } else {
        :replaced
      }
    }
  }
}

// Puts the draft in the target's place. Linux can't rename on a condition, and someone may replace
// the target at the last moment. So this swaps the two, and swaps back if it got the wrong file.
fn put_in_place(files: Workspace, approval: Approval, draft: Str, target: Str) -> Outcome {
  if approval.before is none {
    files.root.rename_new(draft, target)
  } else if not files.root.swap(draft, target) {
    files.root.rename(draft, target)  // This disk can't swap.
  } else if obstacle(approval, files.read_finished(draft)) is some(outcome) {
    _ = files.root.swap(draft, target)
    return outcome
  }

  :approved
}

fn install(files: Workspace, approval: Approval, image: [u8]) -> Outcome {
  claim before put_in_place(_, _, _, _) { last obstacle returned none }

  target = Place.approved.path(approval.screen)
  (folder, _) = target.cut_last('/')
  draft = "{folder}/.shotwatch-draft"
  files.root.make_folders(folder)
  files.root.remove(draft)  // A crash may have left one.
  files.root.stage(target, image, at: draft)

  // Staging is slow, so the target is checked after it.
  outcome = obstacle(approval, files.read_finished(target)) else {
    put_in_place(files, approval, draft, target) catch io.Error { reason: :exists | :missing, .. } {
      :replaced
    }
  }

  files.root.remove(draft)
  outcome
}

// It's safe to repeat this after a crash or a failure.
pub fn approve(files: Workspace, approval: Approval) -> Outcome {
  // The only bytes that it writes are those that the summary named.
  claim before io.Folder.stage(data: written) { digest.of(written) == approval.after }
  claim never uses files except [
    files.read,
    io.Folder.stage,
    io.Folder.make_folders,
    io.Folder.remove,
    put_in_place,
  ]

  kept = Place.images.path(summary.image_name(approval.after))
  image = files.root.read(kept) catch io.Error { reason: :missing, .. } { return :image_lost }
  if digest.of(image) != approval.after {
    files.root.remove(kept)  // That lets the next comparison keep a good copy.
    return :image_lost
  }

  install(files, approval, image) catch e {
    if workspace.is_lasting(e.reason) or e.reason is :exists { :blocked(e.reason) } else { fail e }
  }
}
