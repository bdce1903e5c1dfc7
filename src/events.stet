// The changes that Linux announces in the watched folder.
import file_watch
import io
import tasks
import unix { Change }

pub type News =
  | changes(List<Change>)
  | failure(io.Error)  // The watch may work again later.
  | folder_gone

pub type Events {
  tree: file_watch.TreeWatch,
  // Setting a failed watch up again walks the whole tree, which is too slow to try at every poll.
  may_poll: Bool = true,
}

pub fn Events.watch(top: Path) -> Events {
  tree = file_watch.watch_tree(top, [
    "/.shotwatch", "/images", "/previews", "/outdated", "/done", "/refused", ".git",
  ])
  Events { tree }
}

// Returns the changes so far. It leaves a failed watch to the next `wait`, which either mends it
// and says that events were lost, or reports the failure.
pub fn Events.poll(edit self) -> List<Change> {
  if not @may_poll { return [] }
  @next(1ms) catch _ {
    @may_poll = false
    @tree.rescan()
    []
  }
}

// There are no changes if the time runs out first.
pub fn Events.wait(edit self, limit: Duration) -> News {
  @may_poll = true
  changes = @next(limit) catch e {
    // A watch is closed once it has ended, as it may have in a poll.
    return if e.reason is :closed { :folder_gone } else { :failure(e) }
  }

  if changes.any(change => change.kind is :watch_ended) { :folder_gone } else { :changes(changes) }
}

fn Events.next(edit self, limit: Duration) -> List<Change> {
  tasks.limit_waits(limit, () => @tree.next()) else []
}
