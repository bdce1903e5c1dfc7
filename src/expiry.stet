// Removes outdated summaries, and the files behind them, once they've been out of use for long
// enough. Each file has its own clock. An image is in use whenever a summary of it is, so it lasts
// at least as long as any summary that could approve it.
//
// The work is done around each report, in this order:
// 1. `before_report` stops the clocks of the files that the report needs, and saves that. Otherwise
//    a run after a crash could go by an old clock, and remove a file that was just on offer.
// 2. The report is written, though that may fail.
// 3. `after_report` removes the files whose time is up, and starts the clocks of those that have
//    gone out of use. It saves last, since on a full disk it's the removals that make room.
import io
import ./acceptor
import ./digest
import ./records
import ./summary { Summary }
import ./workspace { Place, Workspace }

// For each file that no summary in review/ needs, when that was first so.
pub type Clocks = Map<Text, Moment>

pub type Expiry {
  keep_for: Duration,
  pub readonly clocks: Clocks,
  // The files that may have a clock in the saved memory, which lags behind while it can't be saved.
  saved: Set<Text>,
  // The files that have been found to be in use, since the latest report began.
  used: Set<Text> = Set(),
}

// While the clocks can't be saved, a note says that a file's saved clock no longer counts. It's
// empty, so that it fits on a full disk. It's in records/ because no new summary is offered unless
// that can be written, whereas .shotwatch/ itself may be why the save failed.
const note_prefix = "back-in-use-"

fn note_name(path: Str) -> Text { "{note_prefix}{digest.of(path)}" }

pub fn Expiry.load(files: Workspace, keep_for: Duration, take clocks: Clocks) -> Expiry {
  saved = Set.of(clocks.keys())

  // Without the notes no clock can be trusted. The first report says what's wrong with the folder.
  names = Set.of(files.names_in(:records)) catch _ {
    return Expiry { keep_for, clocks: Map(), saved }
  }

  clocks.retain((path, _) => not names.has(note_name(path)))
  Expiry { keep_for, clocks, saved }
}

pub fn Expiry.before_report(
  edit self,
  files: Workspace,
  summaries: [Summary],
  save: fn(Clocks) fails io.Error,
) {
  @used.clear()
  for one in summaries { @use_summary(one.name, one.id, one.paths()) }
  @save_clocks(files, save)
}

// This is safe even if `before_report` or the report failed.
pub fn Expiry.after_report(
  edit self,
  files: Workspace,
  summaries: [Summary],
  save: fn(Clocks) fails io.Error,
) {
  @use_leftovers(files, summaries)
  @sweep(files)
  @save_clocks(files, save)
}

// Counts all that a summary depends on as in use. `paths` are those that its text points to.
fn Expiry.use_summary(edit self, name: Str, id: Str, take paths: List<Text>) {
  @used.add(Place.records.path(records.name_for(id)))
  @used.add(Place.outdated.path(name))  // It may have been outdated once before.
  for path in take paths { @used.add(path) }
}

// review/ may hold more than the report's summaries, such as one that couldn't be withdrawn.
fn Expiry.use_leftovers(edit self, files: Workspace, summaries: [Summary]) {
  current = Set.of(summaries.map(one => one.name))
  for name in files.files_in(:review) {
    if current.has(name) { continue }
    text = files.read_as_is(Place.review.path(name)) catch e {
      if e.reason is :missing or workspace.is_lasting(e.reason) { continue }
      fail e
    }

    @use_summary(name, digest.of(text), summary.paths_in(text))
  }
}

// Stops the used files' clocks, and keeps any later run from going by them.
fn Expiry.save_clocks(edit self, files: Workspace, save: fn(Clocks) fails io.Error) {
  @clocks.retain((path, _) => not @used.has(path))
  save(@clocks) catch e {
    @saved.extend(@clocks.keys())  // A save can fail after it has been made.
    for path in @saved.intersection(@used) { files.keep(:records, note_name(path), "") }
    fail e
  }

  @saved = Set.of(@clocks.keys())
  for name in files.names_in(:records) {
    if name.starts_with(note_prefix) { files.remove(:records, name) }
  }
}

// The folder may have had an images/ of its own, whose files aren't ours to remove.
fn is_ours(place: Place, name: Str) -> Bool {
  match place {
    :outdated => summary.is_summary_name(name)
    :records => digest.is_name(name, digest.size, ".json")
    :images => digest.is_name(name, digest.size, ".ppm")
    :previews => digest.is_name(name, digest.short_size, ".png")
    else => false
  }
}

// Removes the files whose time is up, which takes no room, and starts the other unused ones'
// clocks.
fn Expiry.sweep(edit self, files: Workspace) {
  now = Clock.now()
  var remaining = Map<Text, Moment>()

  // Summaries go first, so each one is either gone or seen in accepted/ before its files go.
  for place in [Place.outdated, Place.records, Place.images, Place.previews] {
    var due = List<Text>()
    for name in files.files_in(place) {
      path = place.path(name)
      if @used.has(path) or not is_ours(place, name) { continue }
      remaining[path] = @clocks.get(path) else now
      if now - remaining[path] > @keep_for { due.push(name) }
    }

    if due.is_empty() or not acceptor.accepted_ids(files).is_empty() { continue }
    for name in due {
      files.remove(place, name)
      remaining.swap_remove(place.path(name))
    }
  }

  @clocks = remaining
}
