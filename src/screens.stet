// The latest finding for each screen. A screen is a path below incoming/, and its approved image
// has the same path below approved/.
import io
import tasks
import ./backlog { Backlog }
import ./copies
import ./finding { Comparison, Finding, Sight }
import ./history { History }
import ./ignore_list { IgnoreList }
import ./reading { Trace, look, look_unwatched }
import ./setbacks { Setbacks }
import ./stamp { Stamp }
import ./summary { Member }
import ./survey { Survey, Traces }
import ./workspace { Place, Workspace }

pub type Screens {
  pub readonly ignoring: IgnoreList,
  // These outlast their files, since a test run may begin by emptying incoming/.
  pub readonly histories: Map<Text, History>,
  pub readonly findings: Map<Text, Finding> = Map(),
  // The comparisons in the last report. A screenshot that's removed and written again loses its
  // finding at once, but may be back before it leaves review.
  in_review: Map<Text, Comparison> = Map(),
  // The screens whose findings were loaded at the start, and haven't had a look since.
  from_last_run: Set<Text> = Set(),
  pub readonly backlog: Backlog = Backlog(),
  pub readonly survey: Survey = Survey(),
}
  // No comparison, and no count of alternation, outlasts the regions that it used.
  claim every method {
    every screen: Text {
      if @ignoring.regions_of(screen) != (old @ignoring).regions_of(screen) {
        @knows_nothing_of(screen)
      }
    }
  }

spec fn Screens.knows_nothing_of(self, screen: Text) -> Bool {
  not (@findings.has(screen) or @in_review.has(screen) or @histories.has(screen))
}

// Carries on from an earlier run's comparisons.
pub fn Screens.new(
  take ignoring: IgnoreList,
  take histories: Map<Text, History>,
  comparisons: Map<Text, Comparison>,
) -> Screens {
  // The files may have changed since, so each one only stands until the screen's first look.
  claim every screen, comparison in comparisons {
    result.findings.get(screen) == :differs(comparison) and result.backlog.pending.has(screen)
  }

  var all = Screens { ignoring, histories }
  for screen, comparison in comparisons {
    all.findings[screen] = :differs(comparison)
    all.from_last_run.add(screen)
    all.backlog.add(screen)
    if not all.is_unstable(screen) { all.in_review[screen] = comparison }
  }

  all
}

pub fn Screens.comparisons(self) -> Map<Text, Comparison> {
  claim every screen, found in @findings {
    if found is :differs(comparison) { result.get(screen) == comparison }
  }

  var comparisons = Map<Text, Comparison>()
  for screen, found in @findings {
    if found is :differs(comparison) { comparisons[screen] = comparison }
  }

  comparisons
}

pub fn Screens.note_report(edit self, changed: [Member]) {
  @in_review = Map.of(changed, member => (copy member.screen, copy member.comparison))
}

// Has a screen compared again. Any other path is ignored.
pub fn Screens.mark(edit self, path: Str) {
  if workspace.is_screen(path) { @backlog.add(path) }
}

// Has a screen compared again, after any try at approving or clearing it.
pub fn Screens.mark_accepted(edit self, screen: Str, has_progressed: Bool) {
  @backlog.add_accepted(screen, has_progressed)
}

pub fn Screens.begin_batch(edit self, files: Workspace) {
  claim every screen in old @backlog.pending { @backlog.pending.has(screen) }
  claim every screen in @backlog.pending { @backlog.batch.has(screen) }

  @survey.mark_newly_finished(files, edit @backlog)
  @backlog.begin_batch()
}

pub fn Screens.check_for_link(edit self, files: Workspace, path: Str) -> Bool {
  @survey.check_for_link(files, path)
}

pub fn Screens.take_survey(edit self, files: Workspace) {
  @survey.mark_changed(files, @findings, edit @backlog)
}

fn Screens.forget(edit self, screen: Str) {
  @findings.swap_remove(screen)
  @from_last_run.swap_remove(screen)
  @survey.forget(screen)
}

// Goes by a new reading of ignore.txt. Each screen whose regions change starts over.
pub fn Screens.follow(edit self, take ignoring: IgnoreList) {
  claim @ignoring == ignoring
  claim every screen: Text {
    if ignoring.regions_of(screen) == (old @ignoring).regions_of(screen) {
      @findings.get(screen) == (old @findings).get(screen)
        and @in_review.get(screen) == (old @in_review).get(screen)
        and @histories.get(screen) == (old @histories).get(screen)
    } else if (old @findings).has(screen) {
      @backlog.pending.has(screen)
    }
  }

  for screen in Set.of(@findings.keys() + @histories.keys() + @in_review.keys()) {
    if ignoring.regions_of(screen) == @ignoring.regions_of(screen) { continue }
    @forget(screen)
    @histories.swap_remove(screen)
    @in_review.swap_remove(screen)
    @backlog.add(screen)
  }

  @ignoring = ignoring
}

fn Screens.note_arrival(edit self, screen: Str, appearance: Str, arrival: Str) {
  claim if (old @histories).get(screen) is some(past) {
    @histories.get(screen) == past.after(appearance, arrival)
  }

  claim @histories.get(screen)?.latest == appearance

  @histories[screen] =
    @histories.get(screen)?.after(appearance, arrival) else History.new(appearance, arrival)
}

// Counts a screenshot that has just been read toward alternation. `file` is its stamp from before
// the read. One that has come since would count twice, so it's left for the next look.
fn Screens.count_sight(edit self, files: Workspace, screen: Str, file: Stamp, incoming: Sight) {
  if incoming is :finished(arrived) and files.stamp(Place.incoming.path(screen)) == file {
    @note_arrival(screen, arrived.appearance(), history.arrival_of(file))
  }
}

// Counts a screenshot toward alternation, for when it may be cleared before its first look. `id` is
// the digest that it has just been found to have.
pub fn Screens.count_before_clearing(edit self, files: Workspace, screen: Str, id: Str) {
  claim before Screens.note_arrival(_, noted, appearance, _) {
    noted == screen
      and last look(_, from, regions) returned :finished(arrived)
      and from == "incoming/{screen}"
      and regions == (old @ignoring).regions_of(screen)
      and appearance == arrived.appearance()
  }

  path = Place.incoming.path(screen)
  file = files.stamp(path) else return
  was_compared = @findings.get(screen) is some(:differs(last)) and last.after == id
  if was_compared
      and @histories.get(screen) is some(past)
      and past.has_counted(history.arrival_of(file)) {
    return
  }

  @count_sight(files, screen, file, look(files, path, @ignoring.regions_of(screen)))
}

fn Screens.examine(edit self, edit files: Workspace, screen: Str) {
  // The finding comes from this screen's own two files, the right way round, and replaces the last.
  // Only if it has regions can a copy of the same appearance stand in for its screenshot.
  claim before finding.assess(_, approved, incoming) {
    (any look(_, path, _) returned seen { path == "approved/{screen}" and seen == approved })
      and any look(_, path, regions) returned seen {
        path == "incoming/{screen}"
          and (seen == incoming
            or (not regions.is_empty()
              and copies.look_alike(incoming, seen)
              and look returned incoming))
      }
  }

  // Its own regions apply to every file, and so to the appearance that's counted.
  claim before look(_, _, regions) { regions == (old @ignoring).regions_of(screen) }
  claim before Screens.note_arrival(_, noted, appearance, _) {
    noted == screen
      and last look(_, path, _) returned :finished(arrived)
      and path == "incoming/{screen}"
      and appearance == arrived.appearance()
  }

  claim if succeeds {
    if @findings.get(screen) is some(found) {
      last finding.assess returned assessed and assessed == found
    } else {
      last Workspace.stamp(_, path) returned there
        and path == "incoming/{screen}"
        and (there is none or there?.kind == :folder)
    }
  }

  // A new comparison has its screenshot kept.
  claim if succeeds {
    after finding.assess(_, _, incoming) returned assessed {
      if incoming is :finished(arrived) and assessed is :differs(_) {
        copies.keep_for_review(arrived: arrived) returned _
      }
    }
  }

  claim every other: Text {
    other == screen or @findings.get(other) == (old @findings).get(other)
  }

  (incoming_path, approved_path) = (Place.incoming.path(screen), Place.approved.path(screen))
  incoming_trace = Trace.before_reading(files, incoming_path)
  file = incoming_trace.stamp else return @forget(screen)
  if file.kind == :folder { return @forget(screen) }

  regions = @ignoring.regions_of(screen)
  var incoming = if @from_last_run.has(screen) {
    look_unwatched(edit files, incoming_path, regions, file)
  } else {
    look(files, incoming_path, regions)
  }

  @from_last_run.swap_remove(screen)
  @count_sight(files, screen, file, incoming)

  approved_trace = Trace.before_reading(files, approved_path)
  approved = look(files, approved_path, regions)
  if take copies.stand_in(files, @in_review.get(screen), regions, approved, incoming)
      is some(kept) {
    incoming = kept
  }

  found = finding.assess(@findings.get(screen) else :absent, approved, incoming)
  if incoming is :finished(arrived) and found is :differs(comparison) {
    copies.keep_for_review(files, approved, arrived, comparison.difference)
  }

  @findings[screen] = found
  @survey.note_look(screen, Traces {
    incoming: incoming_trace.after_reading(incoming),
    approved: approved_trace.after_reading(approved),
  })
}

spec fn Screens.is_dealt_with(self, screen: Text) -> Bool {
  Screens.examine(screen: screen) returned _
    or (Screens.examine(screen: screen) failed _ and @findings.get(screen) is some(:problem(_)))
}

// Goes on with the batch, until it's over or a look ends after `pause_at`. A screen whose look
// fails has that as its finding, until the next survey marks it again. This then fails too, but
// only at the end.
pub fn Screens.examine_batch(edit self, edit files: Workspace, pause_at: MonotonicTime) {
  // No screen stops waiting, or leaves the batch while it waits, without its look.
  claim every screen in old @backlog.pending {
    @backlog.pending.has(screen) or @is_dealt_with(screen)
  }

  claim every screen in old @backlog.batch {
    @backlog.batch.has(screen) or not @backlog.pending.has(screen)
  }

  claim @backlog.batch.size < old @backlog.batch.size
    or @backlog.batch.is_empty()
    or fails io.Error { reason: :canceled, .. }

  var setbacks = Setbacks()
  while copy @backlog.batch.last() is some(screen) {
    invariant every other in old @backlog.pending {
      @backlog.pending.has(other) or @is_dealt_with(other)
    }

    invariant every other in old @backlog.batch {
      @backlog.batch.has(other) or not @backlog.pending.has(other)
    }

    if not tasks.yield_now() { fail files.root.error("", :canceled) }
    if @backlog.pending.has(screen) {
      @examine(edit files, screen) catch e {
        setbacks.add(e)
        @forget(screen)
        @findings[screen] = :problem(summary.printable("{e}"))
      }
    }

    @backlog.end_turn()
    if Clock.monotonic() >= pause_at { break }
  }

  setbacks.fail_if_any()
}

pub fn Screens.is_unstable(self, screen: Str) -> Bool {
  @histories.get(screen) is some(past) and past.is_unstable()
}
