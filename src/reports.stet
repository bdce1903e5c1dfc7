// Brings review/, status.txt and unstable.txt up to date with the screens.
import system
import ./history { History }
import ./records
import ./screens { Standing }
import ./summary { Summary, printable }
import ./workspace { Place, Workspace }

fn section(title: Str, lines: [Text]) -> Text {
  if lines.is_empty() { return "" }
  "\n{title}\n" + lines.map(line => "  {line}\n").join("")
}

fn status(standing: Standing, summaries: [Summary]) -> Text {
  largest_first = summaries.sorted_by(one => -one.members.size)
  "{standing.changed.size} changed in {summaries.size.with_noun("group", "groups")}, "
    + "{standing.same_count} as approved, {standing.unstable.size} unstable\n"
    + section(
      "To review",
      largest_first.map(one => "review/{one.name}  {summary.headline(one.members)}"),
    )
    + section("Still being written", standing.waiting.map(screen => printable(screen)))
    + section(
      "Can't be compared",
      standing.problems.map(((name, why)) => "{printable(name)}: {why}"),
    )
}

fn unstable_line(screen: Str, past: History) -> Text {
  "{printable(screen)}: has switched between two appearances {past.flips} times\n"
}

// Returns how many screens are in the summaries that it had to write.
pub fn publish(files: Workspace, standing: Standing, summaries: [Summary]) -> Int {
  files.root.make_folders(Place.accepted.folder)

  // A file that's already there isn't saved again, but the run that saved it may have been killed
  // before it synced. A power cut mustn't take a summary away, or leave one without its images.
  for place in [Place.images, Place.previews, Place.records, Place.review] { files.sync(place) }

  var written = 0
  for one in summaries {
    // The record comes first, since the summary may be accepted as soon as it appears.
    records.save(files, one)
    if files.has(:review, one.name) { continue }
    files.keep(:review, one.name, one.text)
    written += one.members.size
    Log.line("{one.name}: {system.unquoted_line(summary.headline(one.members))}")
  }

  current = Set.of(summaries.map(one => one.name))
  for name in files.files_in(:review) {
    if summary.is_summary_name(name) and not current.has(name) {
      files.move(name, :review, :outdated)
    }
  }

  files.update(
    "unstable.txt",
    standing.unstable.map(((screen, past)) => unstable_line(screen, past)).join(""),
  )
  files.update("status.txt", status(standing, summaries))
  written
}
