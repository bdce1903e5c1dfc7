// Writes a summary's lines to approvals.log just once, however many tries its acceptance takes.
//
// The lines are saved as a draft first, so a later try can tell by the log's end whether they got
// there. Someone may rotate the log during a long holdup, so a mark then stands in for that.
import io
import ./progress { Mark }
import ./summary { printable }
import ./workspace { Place, Workspace }

const path = "approvals.log"

// `end` is where the summary goes once it has its lines.
pub fn add(files: Workspace, name: Str, end: Place, entries: [Text]) {
  prefix = "{Clock.now()} {printable(name)}"
  lines = entries.map(entry => "{prefix}: {entry}\n").join("")
  files.update(Mark.log_drafted(name, end).path(), lines)
  files.root.append_lines(path, lines)
}

fn ends_with(files: Workspace, lines: [u8]) -> Bool {
  log = files.root.open(path) catch io.Error { reason: :missing, .. } { return false }
  at = log.size() - lines.size
  at >= 0 and log.read_exact(at, lines.size) is some(last) and last == lines
}

// Whether an earlier try has added the lines of a summary that's bound for `end`.
fn has_lines(files: Workspace, name: Str, end: Place) -> Bool {
  if Mark.logged(name, end).is_made(files) { return true }
  draft = Mark.log_drafted(name, end).path()
  lines = files.root.read(draft) catch io.Error { reason: :missing, .. } { return false }
  if not ends_with(files, lines) { return false }
  files.root.sync(path)  // That try may have been killed before it synced.
  true
}

// Where the summary is bound, if an earlier try has logged it.
pub fn logged_end(files: Workspace, name: Str) -> Place? {
  if has_lines(files, name, :done) { return :done }
  if has_lines(files, name, :refused) { :refused } else { none }
}

pub fn mark_as_added(files: Workspace, name: Str, end: Place) { Mark.logged(name, end).make(files) }
