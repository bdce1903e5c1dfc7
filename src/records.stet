// What each summary described. A record is found by the digest of its summary's text, so a summary
// can be renamed or copied, but one that has been edited matches nothing.
import io
import json { Json }
import ./digest { Digest }
import ./summary { Summary }
import ./workspace { Place, Workspace }

// The screen's approved image is to go from `before` to `after`. A new screen has no `before`.
pub data Approval { screen: Text, before: Digest?, after: Digest }

// Names the working files of this approval.
pub fn Approval.id(self) -> Text {
  id = digest.of("{@before else "new"} {@after} {@screen}")
  digest.short(id)
}

data Record { approvals: List<Approval> }

Record is Json { is_saved = true }

// One of the program's own files can't be understood.
pub data Damaged { path: Text, cause: json.Error }

Damaged is Shown {
  fn text(self) -> LogLine { "{@path} is damaged: {@cause}" }
}

pub fn name_for(summary_id: Str) -> Text { "{summary_id}.json" }

// It has each member's screen and two images, in order, and nothing else.
spec fn Record.matches(self, described: Summary) -> Bool {
  @approvals.size == described.members.size and every at, member in described.members {
    @approvals[at].screen == member.screen
      and @approvals[at].before == member.comparison.before
      and @approvals[at].after == member.comparison.after
  }
}

spec fn path_for(text: [u8]) -> [u8] { ".shotwatch/records/" + digest.of(text) + ".json" }

pub fn save(files: Workspace, described: Summary) {
  claim before io.Folder.save(path: path, data: saved) {
    path == path_for(described.text)
      and any record: Record { json.spells(saved, record) and record.matches(described) }
  }

  claim if succeeds { Workspace.keep returned _ }

  approvals = described.members.map(member => Approval {
    screen: member.screen,
    before: member.comparison.before,
    after: member.comparison.after,
  })

  files.keep(:records, name_for(described.id), json.encode(Record { approvals }))
}

// Returns none if no summary had this text.
pub fn find(files: Workspace, text: [u8]) -> List<Approval>? {
  // It returns what the record under this text's digest holds.
  claim if succeeds and result is some(approvals) {
    any io.Folder.read(path: path) returned saved {
      path == path_for(text) and every record: Record {
        if json.spells(saved, record) { record.approvals == approvals }
      }
    }
  }

  path = Place.records.path(name_for(digest.of(text)))
  saved = files.root.read(path) catch io.Error { reason: :missing, .. } { return none }
  record = json.decode_saved<Record>(saved) catch cause { fail Damaged { path, cause } }
  record.approvals
}
