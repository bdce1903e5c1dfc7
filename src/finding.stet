// What to make of one screen, given its two files.
import ./digest { Digest }
import ./shot { Difference, Shot }

// What a look at a file found. An unfinished file is still being written. A malformed one was
// read, but isn't an image.
pub type Sight =
  | missing
  | unfinished
  | unreadable(reason: Text)
  | malformed(reason: Text)
  | finished(Shot)

pub fn Sight.id(self) -> Digest? {
  if self is :finished(found) { found.id } else { none }
}

// `before` and `after` are the files that were compared. A new screen has no `before`.
pub data Comparison { before: Digest?, after: Digest, difference: Difference }

pub type Finding = absent | being_written | problem(Text) | same | differs(Comparison)

fn compared(approved: read Shot?, incoming: Shot) -> Finding {
  difference = shot.compare(approved, incoming) else {
    return if incoming.is_wholly_ignored() { :problem("all of it is ignored") } else { :same }
  }

  :differs(Comparison { before: approved?.id, after: incoming.id, difference })
}

pub fn assess(previous: Finding, approved: Sight, incoming: Sight) -> Finding {
  // No comparison outlives the approved image that it used.
  claim if result is :differs(found) {
    found.before == approved.id() and approved is :finished(_) | :missing
  }

  // A new comparison is of the finished screenshot that's there now.
  claim if result is :differs(found) {
    found.after == incoming.id() or (incoming is :unfinished and result == previous)
  }

  // Two finished images are always compared, and a new screen is always a change.
  claim if approved is :finished(base) and incoming is :finished(arrived) {
    if shot.compare(base, arrived) is some(difference) {
      result is :differs(found) and found.difference == difference
    } else if arrived.is_wholly_ignored() {
      result is :problem(_)
    } else {
      result is :same
    }
  }

  claim if approved is :missing and incoming is :finished(arrived) {
    result is :differs(found) and found.difference == shot.compare(none, arrived)
  }

  // A screen that wasn't compared never passes for unchanged, or for gone while it has a file.
  claim if result is :same { approved is :finished(_) and incoming is :finished(_) }
  claim if result is :absent { incoming is :missing }

  match (approved, incoming) {
    (_, :missing) => :absent
    (_, :unreadable(reason) | :malformed(reason)) =>
      :problem("the screenshot can't be used: {reason}")
    (:unreadable(reason) | :malformed(reason), _) =>
      :problem("the approved image can't be used: {reason}")
    (:unfinished, _) => :being_written
    // A test run that writes the same image again shouldn't take its summary from the reviewers,
    // so the last comparison stands meanwhile, unless its approved image has been replaced.
    (_, :unfinished) => {
      if previous is :differs(last) and last.before == approved.id() {
        previous
      } else {
        :being_written
      }
    }
    (:missing, :finished(after)) => compared(none, after)
    (:finished(before), :finished(after)) => compared(before, after)
  }
}
