// Carries out one accepted summary. It only moves on to done/ when all its images are in place and
// its lines are in the log, so the next run finishes whatever a crash interrupts.
import ./approvals_log
import ./approving { Outcome }
import ./clearing { Clearing }
import ./progress { Progress }
import ./records { Approval }
import ./screens { Screens }
import ./setbacks { Setbacks }
import ./summary { printable }
import ./workspace { Place, Workspace }

fn log_entry(screen: Str, outcome: Outcome) -> Text {
  name = printable(screen)
  match outcome {
    :approved => "approved {name}"
    :already_approved => "already approved {name}"
    :replaced => "skipped {name}: its approved image was replaced after this summary was written"
    :replaced_twice(aside) => "skipped {name}: its approved image was replaced twice, and one version is in {printable(aside)}"
    :image_lost => "skipped {name}: its copy in images/ is missing or damaged"
    :blocked(reason) => "skipped {name}: its approved image can't be replaced: {reason}"
  }
}

// Moves on a summary whose lines are in the log.
fn finish(files: Workspace, name: Str, end: Place) {
  files.move(name, :accepting, end) catch e {
    approvals_log.mark_as_added(files, name, end) catch _ {}  // The log's end shows it meanwhile.
    fail e
  }
}

fn refuse(files: Workspace, name: Str, reason: Str) {
  approvals_log.add(files, name, :refused, ["refused: {reason}"])
  Log.line("{name}: refused, see approvals.log")
  finish(files, name, :refused)
}

fn is_approved(outcome: Outcome) -> Bool { outcome is :approved | :already_approved }

// What a file in accepting/ asks for.
type Request = approve(List<Approval>) | invalid(reason: Text) | unfinished

fn read_request(files: Workspace, name: Str) -> Request {
  text = match take files.read_finished(Place.accepting.path(name)) {
    :whole(contents) => contents
    :unreadable(reason) => return :invalid("it can't be read: {reason}")
    :unfinished | :missing => return :unfinished
  }

  approvals = records.find(files, text)
    else return :invalid("it was edited, has expired or isn't a summary from this folder")

  :approve(approvals)
}

// Tries each approval that isn't over yet. It does all that it can before it fails.
fn approve_all(
  files: Workspace,
  approvals: [Approval],
  edit progress: Progress,
  edit all: Screens,
) {
  var setbacks = Setbacks()
  for approval in approvals {
    invariant every over, outcome in progress.outcomes {
      (old progress.outcomes).get(over) == outcome or approving.approve(_, over) returned outcome
    }

    if progress.outcomes.has(approval) { continue }
    progress.note_outcome(approval, approving.approve(files, approval)) catch e { setbacks.add(e) }
    all.mark_accepted(approval.screen, has_progressed: progress.outcomes.has(approval))
  }

  setbacks.fail_if_any()
}

// Returns what became of each screenshot. Even without `clears`, an earlier run may have cleared
// some.
fn clear_all(
  files: Workspace,
  approvals: [Approval],
  clears: Bool,
  progress: Progress,
  edit all: Screens,
) -> List<Clearing> {
  var clearings = List<Clearing>()
  for approval in approvals {
    if clears and is_approved(progress.outcomes[approval]) {
      tried = clearing.clear(files, approval, edit all)
      all.mark_accepted(approval.screen, has_progressed: tried == :cleared)
      clearings.push(tried)
    } else {
      clearings.push(clearing.so_far(files, approval))
    }
  }

  clearings
}

fn log_as_done(
  files: Workspace,
  name: Str,
  approvals: [Approval],
  progress: Progress,
  clearings: [Clearing],
) {
  var entries = List<Text>(), approved_count = 0
  for at, approval in approvals {
    outcome = progress.outcomes[approval]
    entries.push(log_entry(approval.screen, outcome) + clearings[at].log_ending)
    if is_approved(outcome) { approved_count += 1 }
  }

  approvals_log.add(files, name, :done, entries)
  Log.line("{name}: approved {approved_count} of {approvals.size}")
}

// Takes a summary in accepting/ on from wherever an earlier try left it.
pub fn carry_out(
  files: Workspace,
  name: Str,
  clears: Bool,
  edit progress: Progress,
  edit all: Screens,
) {
  // It makes no approval but those in the record of this summary's text.
  claim before records.find(_, text) {
    last Workspace.read_finished(_, path) returned :whole(contents)
      and path == ".shotwatch/accepting/{name}"
      and contents == text
  }

  claim before approving.approve(_, approval) {
    last records.find returned some(approvals) and approvals.has(approval)
  }

  // The summary is only logged as done once each of those is over, in this try or an earlier one.
  claim before approvals_log.add(_, _, end, entries) {
    if end == :done {
      last records.find returned some(approvals)
        and entries.size == approvals.size
        and every approval in approvals {
          (old progress.outcomes).has(approval) or approving.approve(_, approval) returned _
        }
    }
  }

  // It only goes to done/ or refused/ once it's logged as that, and isn't logged if it has been.
  claim before Workspace.move(_, moved, _, to) {
    to == :accepted
      or approvals_log.add(_, moved, to, _) returned _
      or approvals_log.has_lines(_, moved, to) returned true
  }

  claim before approvals_log.add(_, logged, _, _) {
    approvals_log.add never called
      and approvals_log.has_lines(_, logged, :done) returned false
      and approvals_log.has_lines(_, logged, :refused) returned false
  }

  // Clearing only begins once every approval is over, and only reaches this summary's screens.
  claim before approving.approve(_, _) { clearing.clear never called }
  claim before clearing.clear(_, cleared, _) {
    clears and last records.find returned some(approvals) and approvals.has(cleared)
  }

  // It leaves a screen that was skipped alone.
  claim before clearing.clear(_, cleared, _) {
    (old progress.outcomes).get(cleared) is some(:approved | :already_approved)
      or approving.approve(_, cleared) returned :approved | :already_approved
  }

  // Once it's logged, nothing more is done to its screens, or the log would no longer be true.
  if approvals_log.logged_end(files, name) is some(end) { return finish(files, name, end) }

  approvals = match take read_request(files, name) {
    :approve(found) => found
    :invalid(reason) => return refuse(files, name, reason)
    :unfinished => return files.move(name, :accepting, :accepted)
  }

  approve_all(files, approvals, edit progress, edit all)
  clearings = clear_all(files, approvals, clears, progress, edit all)
  log_as_done(files, name, approvals, progress, clearings)
  finish(files, name, :done)
}
