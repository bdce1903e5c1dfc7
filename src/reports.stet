// Brings review/, status.txt and unstable.txt up to date with the screens.
import io
import system
import ./acceptance
import ./history { History }
import ./records
import ./screens { Standing }
import ./setbacks { Setbacks }
import ./summary { Summary, printable }
import ./workspace { Place, Workspace }

fn section(title: Str, lines: [Text]) -> Text {
  if lines.is_empty() { return "" }
  "\n{title}\n" + lines.map(line => "  {line}\n").join("")
}

fn with_reasons(listed: [(Text, Text)]) -> List<Text> {
  listed.map(((name, why)) => "{printable(name)}: {why}")
}

fn status(
  standing: Standing,
  summaries: [Summary],
  holdup: io.Error?,
  passed_over: [(Text, Text)],
) -> Text {
  largest_first = summaries.sorted_by(one => -one.members.size)
  "{standing.changed.size} changed in {summaries.size.with_noun("group", "groups")}, "
    + "{standing.same_count} as approved, {standing.unstable.size} unstable\n"
    + section(
      "To review",
      largest_first.map(one => "review/{one.name}  {summary.headline(one.members)}"),
    )
    + section("Still being written", standing.waiting.map(screen => printable(screen)))
    + section("Can't be compared", with_reasons(standing.problems))
    + section("Check ignore.txt", standing.ignore_warnings)
    + section(
      "Acceptances are held up",
      if holdup is some(failure) { [printable("{failure}")] } else { [] },
    )
    + section("Not accepted", with_reasons(passed_over))
}

fn unstable_line(screen: Str, past: History) -> Text {
  "{printable(screen)}: has switched between two appearances {past.flips} times\n"
}

// Returns false if the summary was already there.
fn offer(files: Workspace, one: Summary) -> Bool {
  // The record comes first, since the summary may be accepted as soon as it appears.
  claim before Workspace.keep(_, place, _, text) {
    if place == :review { text == one.text and records.save(_, one) returned _ }
  }

  records.save(files, one)
  if files.has(:review, one.name) { return false }
  files.keep(:review, one.name, one.text)
  Log.line("{one.name}: {system.unquoted_line(summary.headline(one.members))}")
  true
}

fn withdraw_all_but(files: Workspace, summaries: [Summary]) {
  current = Set.of(summaries.map(one => one.name))
  for name in files.files_in(:review) {
    if summary.is_summary_name(name) and not current.has(name) {
      files.move(name, :review, :outdated)
    }
  }
}

// Returns how many screens are in the summaries that it had to write.
fn offer_all(files: Workspace, summaries: [Summary]) -> Int {
  claim if succeeds {
    every one in summaries { offer(_, one) returned _ }
  }

  // A file that's already there isn't saved again, but the run that saved it may have been killed
  // before it synced. A power cut mustn't take a summary away, or leave one without its images.
  for place in [Place.images, Place.previews, Place.records, Place.review] { files.sync(place) }

  var setbacks = Setbacks(), written = 0
  for at, one in summaries {
    invariant if setbacks.failures.is_empty() {
      every done in 0..at { offer(_, summaries[done]) returned _ }
    }

    is_new = offer(files, one) catch e {
      setbacks.add(e)
      continue
    }

    if is_new { written += one.members.size }
  }

  setbacks.fail_if_any()
  written
}

// Returns how many screens are in the summaries that it had to write. If one file fails, it writes
// the others first. `holdup` is what the acceptances are waiting on.
pub fn publish(
  files: Workspace,
  standing: Standing,
  summaries: [Summary],
  holdup: io.Error?,
) -> Int {
  claim if succeeds {
    every one in summaries { offer(_, one) returned _ }
  }

  var setbacks = Setbacks()
  files.root.make_folders(Place.accepted.folder) catch e { setbacks.add(e) }
  written = offer_all(files, summaries) catch e {
    setbacks.add(e)
    0
  }

  withdraw_all_but(files, summaries) catch e { setbacks.add(e) }

  unstable = standing.unstable.map(((screen, past)) => unstable_line(screen, past)).join("")
  files.update("unstable.txt", unstable) catch e { setbacks.add(e) }

  passed_over = acceptance.passed_over(files) catch e {
    setbacks.add(e)
    []
  }

  files.update("status.txt", status(standing, summaries, holdup, passed_over)) catch e {
    setbacks.add(e)
  }

  setbacks.fail_if_any()
  written
}
