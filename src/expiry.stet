// Removes outdated summaries, and the files behind them, once they've been out of use for long
// enough. Each file has its own clock. An image is in use whenever a summary of it is, so it lasts
// at least as long as any summary that could approve it.
import ./acceptor
import ./digest
import ./records
import ./summary { Summary }
import ./workspace { Place, Workspace }

// The paths of the files that these summaries depend on.
pub fn files_used_by(summaries: [Summary]) -> Set<Text> {
  var used = Set<Text>()
  for one in summaries {
    used.add(Place.records.path(records.name_for(one.id)))
    used.add(Place.outdated.path(one.name))  // It may have been outdated once before.
    used.add(Place.previews.path(summary.preview_name(one.members[0].change())))
    for member in one.members {
      used.add(Place.images.path(summary.image_name(member.comparison.after)))
    }
  }

  used
}

// Those that the rest of review/ depends on, such as a summary that couldn't be withdrawn.
pub fn files_used_by_leftovers(files: Workspace, summaries: [Summary]) -> Set<Text> {
  current = Set.of(summaries.map(one => one.name))
  var used = Set<Text>()
  for name in files.files_in(:review) {
    if current.has(name) { continue }
    text = files.read_as_is(Place.review.path(name)) catch e {
      if e.reason is :missing or workspace.is_lasting(e.reason) { continue }
      fail e
    }

    used.add(Place.records.path(records.name_for(digest.of(text))))
    used.add(Place.outdated.path(name))
    for word in text.words() {
      if word.starts_with("images/") or word.starts_with("previews/") {
        used.add(word.utf8_lossy())
      }
    }
  }

  used
}

// The folder may have had an images/ of its own, whose files aren't ours to remove.
fn is_ours(place: Place, name: Str) -> Bool {
  match place {
    :outdated => summary.is_summary_name(name)
    :records => digest.is_name(name, digest.size, ".json")
    :images => digest.is_name(name, digest.size, ".ppm")
    :previews => digest.is_name(name, digest.short_size, ".png")
    else => false
  }
}

pub type Clocks {
  // For each file that no summary in review/ needs, when that was first so.
  pub readonly unused_since: Map<Text, Moment>,
  // The files that may have a clock in the saved memory, which lags behind while it can't be saved.
  saved: Set<Text>,
}

// An empty file of this name takes no room, and says that a saved clock no longer counts.
const note_prefix = "back-in-use-"

fn note_name(path: Str) -> Text { "{note_prefix}{digest.of(path)}" }

pub fn Clocks.load(files: Workspace, take remembered: Map<Text, Moment>) -> Clocks {
  saved = Set.of(remembered.keys())

  // Without the notes no clock can be trusted. The first report says what's wrong with the folder.
  names = Set.of(files.names_in(:records)) catch _ { return Clocks { unused_since: Map(), saved } }
  remembered.retain((path, _) => not names.has(note_name(path)))
  Clocks { unused_since: remembered, saved }
}

// A file that's back in use loses its old clock.
pub fn Clocks.stop(edit self, used: Set<Text>) {
  @unused_since.retain((path, _) => not used.has(path))
}

// The clocks couldn't be saved, so this keeps a later run from going by those of the used files.
pub fn Clocks.note_unsaved(edit self, files: Workspace, used: Set<Text>) {
  @saved.extend(@unused_since.keys())  // A save can fail after it has been made.
  for path in @saved.intersection(used) { files.keep(:records, note_name(path), "") }
}

pub fn Clocks.note_saved(edit self, files: Workspace) {
  @saved = Set.of(@unused_since.keys())
  for name in files.names_in(:records) {
    if name.starts_with(note_prefix) { files.remove(:records, name) }
  }
}

// Removes the files whose time is up, which takes no room, and starts the other unused ones'
// clocks.
pub fn Clocks.sweep(edit self, files: Workspace, used: Set<Text>, keep_for: Duration) {
  now = Clock.now()
  var remaining = Map<Text, Moment>()

  // Summaries go first, so each one is either gone or seen in accepted/ before its files go.
  for place in [Place.outdated, Place.records, Place.images, Place.previews] {
    var due = List<Text>()
    for name in files.files_in(place) {
      path = place.path(name)
      if used.has(path) or not is_ours(place, name) { continue }
      remaining[path] = @unused_since.get(path) else now
      if now - remaining[path] > keep_for { due.push(name) }
    }

    if due.is_empty() or not acceptor.waiting(files).is_empty() { continue }
    for name in due {
      files.remove(place, name)
      remaining.swap_remove(place.path(name))
    }
  }

  @unused_since = remaining
}
