// How far the acceptance that's under way has got. It may take many tries and several runs, and no
// step may be taken twice, so each leaves a mark, which is a file in .shotwatch/begun/. Only one
// summary is ever being accepted, and its marks stay until the next one begins.
import ./approving { Outcome }
import ./digest
import ./records { Approval }
import ./workspace { Place, Workspace }

// In the order that they're made. `end` is where the summary goes once it's logged.
pub type Mark =
  // This approval's spare file has been filled, and is never filled again.
  | spare_filled(Approval)
  // A screenshot has been cleared. This mark is made by moving its note out of clearing/.
  | cleared(note: Str)
  // The summary's lines may be in the log. This mark holds a copy of them.
  | log_drafted(summary: Str, end: Place)
  // The lines did reach the log, whatever it holds now.
  | logged(summary: Str, end: Place)

// These have to stay, since a later release may finish the acceptance.
fn Mark.file_name(self) -> Text {
  match self {
    :spare_filled(approval) => approval.id()
    :cleared(note) => "cleared-{note}"
    :log_drafted(summary, end) => "{end.name}-lines-{digest.of(summary)}"
    :logged(summary, end) => "{end.name}-logged-{digest.of(summary)}"
  }
}

pub fn Mark.path(self) -> Text { Place.begun.path(@file_name()) }

pub fn Mark.is_made(self, files: Workspace) -> Bool { files.has(:begun, @file_name()) }

pub fn Mark.make(self, files: Workspace) { files.keep(:begun, @file_name(), "") }

// What only this run knows.
pub type Progress {
  // The approvals that are over. Another may fail for hours, and these keep their outcomes for the
  // log meanwhile.
  pub readonly outcomes: Map<Approval, Outcome> = Map(),
}

pub fn Progress.new() -> Progress { Progress {} }

pub fn Progress.note_outcome(edit self, approval: Approval, take outcome: Outcome) {
  @outcomes[approval] = outcome
}

// Forgets the last acceptance and removes all of its marks, so that the next can take the same
// steps. This has to come before that summary is moved to accepting/.
pub fn Progress.start_over(edit self, files: Workspace) {
  @outcomes.clear()
  for name in files.files_in(:begun) { files.remove(:begun, name) }
  files.sync(:begun)
}
