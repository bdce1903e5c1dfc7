// Reads ignore.txt, which someone may be in the middle of saving.
import tasks
import ./ignore_list { IgnoreList }
import ./workspace { Workspace }

pub const path = "ignore.txt"

// An editor may remove the file for half this time. Its new file is empty at first, and if that's
// another user's, nothing shows that it's open. So lines that vanish get this long to return.
const saving_time = 500ms

// Looks are frequent meanwhile, or the gaps in two saves could pass for one long one.
const saving_interval = 10ms

// A file can still count as open just after its close is reported.
const recheck_interval = 1s

pub type IgnoreFile {
  // It's none unless there may be an edit that hasn't been read.
  pub readonly next_read: MonotonicTime? = none,
  // While the file's lines are gone, when to stop expecting them back.
  saved_by: MonotonicTime? = none,
  is_first_read: Bool = true,
}

pub fn IgnoreFile.new() -> IgnoreFile { IgnoreFile {} }

pub fn IgnoreFile.note_change(edit self) {
  @next_read = Clock.monotonic()
  @saved_by = none
}

pub fn IgnoreFile.is_due(self) -> Bool { @next_read is some(due) and Clock.monotonic() >= due }

fn IgnoreFile.look(edit self, files: Workspace, last: IgnoreList) -> IgnoreList? {
  saved_by = @saved_by.take()
  @next_read = none
  found = match files.read_finished(path) {
    :whole(file) => ignore_list.parse(file)
    :missing => IgnoreList {}
    :unreadable(_) => IgnoreList { is_unreadable: true }
    :unfinished => {
      @next_read = Clock.monotonic() + recheck_interval
      return none
    }
  }

  if found == last { return none }
  now = Clock.monotonic()
  deadline = saved_by else (now + saving_time)
  if found != IgnoreList {} or now >= deadline { return found }
  @saved_by = deadline
  @next_read = min(now + saving_interval, deadline)
  none
}

// Returns none if the last reading stands. A run's first read waits out a save, since the last
// reading may be long out of date. Later ones hold nothing up.
pub fn IgnoreFile.read(edit self, files: Workspace, last: IgnoreList) -> IgnoreList? {
  may_wait = replace(edit @is_first_read, false)
  loop {
    found = @look(files, last)
    if not may_wait or @saved_by is none { return found }
    if tasks.sleep(saving_interval) != :woke { fail files.root.error(path, :canceled) }
  }
}
