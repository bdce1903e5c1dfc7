// Carries out the summaries that reviewers have moved into accepted/. Each is first moved out of
// their reach, so that another of the same name can't be mistaken for it, and it only moves on to
// done/ when all its images are in place. So whatever a crash interrupts is simply done again.
import ./approving { Outcome }
import ./records
import ./screens { Screens }
import ./summary { printable }
import ./workspace { Place, Workspace }

fn log_entry(screen: Str, outcome: Outcome) -> Text {
  name = printable(screen)
  match outcome {
    :approved => "approved {name}"
    :already_approved => "already approved {name}"
    :replaced => "skipped {name}: its approved image was replaced after this summary was written"
    :replaced_twice(aside) => "skipped {name}: its approved image was replaced twice, and one version is in {printable(aside)}"
    :image_lost => "skipped {name}: its copy in images/ is missing or damaged"
    :blocked(reason) => "skipped {name}: its approved image can't be replaced: {reason}"
  }
}

fn finish(files: Workspace, name: Str, entries: [Text], place: Place) {
  prefix = "{Clock.now()} {printable(name)}"
  files.root.append_lines("approvals.log", entries.map(entry => "{prefix}: {entry}\n").join(""))
  files.move(name, :accepting, place)
}

fn refuse(files: Workspace, name: Str, reason: Str) {
  finish(files, name, ["refused: {reason}"], :refused)
  Log.line("{name}: refused, see approvals.log")
}

fn carry_out(files: Workspace, name: Str, edit all: Screens) {
  text = match take files.read_finished(Place.accepting.path(name)) {
    :whole(contents) => contents
    :unreadable(reason) => return refuse(files, name, "it can't be read: {reason}")
    :unfinished | :missing => return files.move(name, :accepting, :accepted)
  }

  approvals = records.find(files, text) else return refuse(
    files,
    name,
    "it was edited, has expired or isn't a summary from this folder",
  )

  var entries = List<Text>(), approved_count = 0
  for approval in approvals {
    all.mark(approval.screen)
    outcome = approving.approve(files, approval)
    if outcome is :approved | :already_approved { approved_count += 1 }
    entries.push(log_entry(approval.screen, outcome))
  }

  finish(files, name, entries, :done)
  Log.line("{name}: approved {approved_count} of {approvals.size}")
}

// Returns how many summaries are still being written, and so have to wait.
pub fn accept_all(files: Workspace, edit all: Screens) -> Int {
  for name in files.files_in(:accepting) { carry_out(files, name, edit all) }

  var unfinished = 0
  for name in files.files_in(:accepted) {
    // A summary that's being copied in is empty at first.
    if files.read_finished(Place.accepted.path(name)) is :unfinished | :whole([]) {
      unfinished += 1
    } else {
      files.move(name, :accepted, :accepting)
      carry_out(files, name, edit all)
    }
  }

  unfinished
}
