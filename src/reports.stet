// Brings review/, status.txt and unstable.txt up to date with the screens.
import io
import system
import ./acceptor
import ./digest { Digest }
import ./history { History }
import ./records
import ./setbacks { Setbacks }
import ./standing { Standing }
import ./summary { Summary, printable }
import ./workspace { Place, Workspace }

fn section(title: Str, lines: [Text]) -> Text {
  if lines.is_empty() { return "" }
  "\n{title}\n" + lines.map(line => "  {line}\n").join("")
}

fn with_reasons(listed: [(Text, Text)]) -> List<Text> {
  listed.map(((name, why)) => "{printable(name)}: {why}")
}

fn status(
  standing: Standing,
  summaries: [Summary],
  accepted: Set<Digest>,
  holdup: io.Error?,
  passed_over: [(Text, Text)],
) -> Text {
  var to_review = List<Text>(), to_approve = List<Text>()
  for one in summaries.sorted_by(one => -one.members.size) {
    line = "{one.name}  {summary.headline(one.members)}"
    if accepted.has(one.id) { to_approve.push(line) } else { to_review.push("review/{line}") }
  }

  "{standing.changed.size} changed in {summaries.size.with_noun("group", "groups")}, "
    + "{standing.same_count} as approved, {standing.unstable.size} unstable\n"
    + section("To review", to_review)
    + section("Waiting to be approved", to_approve)
    + section("Still being written", standing.being_written.map(screen => printable(screen)))
    + section("Can't be compared", with_reasons(standing.problems))
    + section("Check ignore.txt", standing.ignore_warnings)
    + section(
      "Acceptances are held up",
      if holdup is some(failure) { [printable("{failure}")] } else { [] },
    )
    + section("Not accepted", with_reasons(passed_over))
}

fn unstable_line(screen: Str, past: History) -> Text {
  "{printable(screen)}: has switched between two appearances {past.flips} times\n"
}

// The digests of the summaries that aren't in review/. Some have been accepted, and the others are
// to be written.
data Absences { accepted: Set<Digest> = Set(), unwritten: Set<Digest> = Set() }

// A summary may be moved at any time, so this looks in the order that it travels.
fn absences(files: Workspace, summaries: [Summary]) -> Absences {
  present = Set.of(files.names_in(:review))
  absent = Set.of(summaries.filter(one => not present.has(one.name)).map(one => one.id))
  if absent.is_empty() { return Absences {} }
  accepted = acceptor.accepted_ids(files)
  Absences { accepted: absent.intersection(accepted), unwritten: absent.difference(accepted) }
}

// Returns whether it had to write the summary.
fn offer(files: Workspace, one: Summary, absent: Absences) -> Bool {
  // The record comes first, since the summary may be accepted as soon as it appears.
  claim before Workspace.keep(_, place, _, text) {
    if place == :review { text == one.text and records.save(_, one) returned _ }
  }

  records.save(files, one)
  if not absent.unwritten.has(one.id) { return false }
  files.keep(:review, one.name, one.text)
  Log.line("{one.name}: {system.unquoted_line(summary.headline(one.members))}")
  true
}

fn withdraw_all_but(files: Workspace, summaries: [Summary]) {
  current = Set.of(summaries.map(one => one.name))
  for name in files.files_in(:review) {
    if summary.is_summary_name(name) and not current.has(name) {
      files.move(name, :review, :outdated)
    }
  }
}

// Returns how many screens are in the summaries that it had to write.
fn offer_all(files: Workspace, summaries: [Summary], absent: Absences) -> Int {
  claim if succeeds {
    every one in summaries { offer(_, one, _) returned _ }
  }

  // A file that's already there isn't saved again, but the run that saved it may have been killed
  // before it synced. A power cut mustn't take a summary away, or leave one without its images.
  for place in [Place.images, Place.previews, Place.records, Place.review] { files.sync(place) }

  var setbacks = Setbacks(), written = 0
  for at, one in summaries {
    invariant if setbacks.failures.is_empty() {
      every done in 0..at { offer(_, summaries[done], _) returned _ }
    }

    is_new = offer(files, one, absent) catch e {
      setbacks.add(e)
      continue
    }

    if is_new { written += one.members.size }
  }

  setbacks.fail_if_any()
  written
}

// Returns how many screens are in the summaries that it had to write. If one file fails, it writes
// the others first. `holdup` is what the acceptances are waiting on.
pub fn publish(
  files: Workspace,
  standing: Standing,
  summaries: [Summary],
  holdup: io.Error?,
) -> Int {
  claim if succeeds {
    every one in summaries { offer(_, one, _) returned _ }
  }

  var setbacks = Setbacks()
  files.root.make_folders(Place.accepted.folder) catch e { setbacks.add(e) }
  absent = absences(files, summaries) catch e {
    setbacks.add(e)
    Absences {}
  }

  written = offer_all(files, summaries, absent) catch e {
    setbacks.add(e)
    0
  }

  withdraw_all_but(files, summaries) catch e { setbacks.add(e) }

  unstable = standing.unstable.map(((screen, past)) => unstable_line(screen, past)).join("")
  files.update("unstable.txt", unstable) catch e { setbacks.add(e) }

  passed_over = acceptor.passed_over(files) catch e {
    setbacks.add(e)
    []
  }

  text = status(standing, summaries, absent.accepted, holdup, passed_over)
  files.update("status.txt", text) catch e { setbacks.add(e) }

  setbacks.fail_if_any()
  written
}
