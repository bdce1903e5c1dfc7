// Works through the summaries that wait in accepted/, one at a time. Each is first moved out of the
// reviewers' reach, so that another of the same name can't be mistaken for it.
import io
import ./acceptance
import ./digest { Digest }
import ./progress { Progress }
import ./screens { Screens }
import ./setbacks { retry_interval }
import ./workspace { Place, Workspace }

// Why the acceptances are waiting.
pub data Holdup { failure: io.Error, retry_at: MonotonicTime }

pub type Acceptor {
  // Whether accepted screenshots are cleared out of incoming/.
  clears: Bool,
  progress: Progress = Progress(),
  pub readonly holdup: Holdup? = none,
  // How many summaries were still being written at the last try, and so have to wait.
  pub readonly unfinished_count: Int = 0,
}

pub fn Acceptor.new(clears: Bool) -> Acceptor { Acceptor { clears } }

// A try that fails causes events of its own, which mustn't set off the next one.
pub fn Acceptor.is_due(self) -> Bool {
  holdup = @holdup else return true
  Clock.monotonic() >= holdup.retry_at
}

// The first summary of a screen wins, so one that fails holds up those after it.
pub fn Acceptor.accept_all(edit self, files: Workspace, edit all: Screens) {
  @holdup = none
  @work_through(files, edit all) catch io.Error(failure) {
    @holdup = Holdup { failure, retry_at: Clock.monotonic() + retry_interval }
    fail failure
  }
}

fn Acceptor.work_through(edit self, files: Workspace, edit all: Screens) {
  for name in files.files_in(:accepting) {
    acceptance.carry_out(files, name, @clears, edit @progress, edit all)
  }

  var unfinished = 0
  for name in files.files_in(:accepted) {
    match files.read_finished(Place.accepted.path(name)) {
      :unfinished => unfinished += 1
      :whole([]) => {}  // A summary that's being copied in is empty at first.
      else => {
        @progress.start_over(files)
        files.move(name, :accepted, :accepting)
        acceptance.carry_out(files, name, @clears, edit @progress, edit all)
      }
    }
  }

  @unfinished_count = unfinished
}

// The digests of the summaries that have been accepted, and aren't in done/ or refused/ yet.
// What can't be read is left out, for `accept_all` to report.
pub fn accepted_ids(files: Workspace) -> Set<Digest> {
  var ids = Set<Digest>()
  for place in [Place.accepted, Place.accepting] {
    names = files.names_in(place) catch _ { continue }
    for name in names {
      text = files.read_as_is(place.path(name)) catch _ { continue }
      if not text.is_empty() { ids.add(digest.of(text)) }
    }
  }

  ids
}

// What `accept_all` leaves in accepted/, with the reasons, unless it's still being written.
pub fn passed_over(files: Workspace) -> List<(Text, Text)> {
  files.entries_in(:accepted).filter_map(entry => {
    why = match entry.stat.kind {
      :file if entry.stat.size > 0 => return none
      :file if files.is_being_written(Place.accepted.path(entry.name)) => return none
      :file => "it's empty"
      :folder => "it's a folder"
      :link => "it's a symbolic link"
      else => "it isn't a regular file"
    }

    (entry.name, why)
  })
}
