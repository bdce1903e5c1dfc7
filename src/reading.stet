// Reads an image, and keeps a trace of its file, which tells later whether to read it again.
import tasks
import ./finding { Sight }
import ./region { Regions }
import ./shot { Shot }
import ./stamp { Stamp }
import ./workspace { Workspace }

// What a file was like just before it was read, and what kept it from being read.
pub type Trace {
  pub readonly stamp: Stamp?,
  // Whether any later change gives the file another stamp.
  is_sure: Bool,
  // Whether the read found it open for writing.
  pub readonly is_unfinished: Bool = false,
  // Why it couldn't be read. That can go away without changing its stamp.
  unreadable: Text? = none,
}

// Traces a file that's about to be read. If it has only just changed, this waits a moment, so that
// a second change can't hide behind the same stamp.
pub fn Trace.before_reading(files: Workspace, path: Str) -> Trace {
  found = files.stamp(path) else return Trace { stamp: none, is_sure: true }
  pause = found.time_to_settle(Clock.now())
  if pause > 0s and tasks.sleep(pause) != :woke { fail files.root.error(path, :canceled) }
  Trace { stamp: found, is_sure: not found.is_too_coarse(Clock.now()) }
}

pub fn Trace.after_reading(self, seen: Sight) -> Trace {
  Trace {
    ..self,
    is_unfinished: seen is :unfinished,
    unreadable: if seen is :unreadable(reason) { reason } else { none },
  }
}

// Whether another read would find what the last one did.
pub fn Trace.still_holds(self, files: Workspace, path: Str) -> Bool {
  if not @is_sure or files.stamp(path) != @stamp { return false }
  why = @unreadable else return true
  files.read_finished(path) is :unreadable(reason) and "{reason}" == why
}

pub fn look(files: Workspace, path: Str, regions: Regions) -> Sight {
  claim if succeeds and result is :finished(found) {
    last Workspace.read_finished(_, path) returned :whole(contents) and contents == found.file
  }

  claim if succeeds and result is :finished(found) { found.ignores(regions) }

  // It only says that a file is missing or unfinished if the read did.
  claim if succeeds and result is :missing { Workspace.read_finished(_, path) returned :missing }
  claim if succeeds and result is :unfinished {
    Workspace.read_finished(_, path) returned :unfinished
  }

  match take files.read_finished(path) {
    :missing => :missing
    :unfinished => :unfinished
    :unreadable(reason) => :unreadable("{reason}")
    :whole(file) =>
      :finished(Shot.decode(file, regions) catch flaw { return :malformed(flaw.message) })
  }
}

// A look at a file whose last write no watch has seen. If it isn't a whole image, that may be
// because another user is still writing it.
pub fn look_unwatched(edit files: Workspace, path: Str, regions: Regions, file: Stamp) -> Sight {
  seen = look(files, path, regions)
  if seen is not :malformed(_) { return seen }
  files.note_unseen_write(path, file.modified.moment())
  look(files, path, regions)
}
