// The event loop. An event only says where to look, and every decision goes by the files
// themselves.
import io
import system
import tasks
import unix
import ./acceptor { Acceptor }
import ./clearing
import ./events { Events }
import ./expiry { Clocks, Expiry }
import ./ignore_file { IgnoreFile }
import ./ignore_list { IgnoreList }
import ./memory { Memory }
import ./reports
import ./screens { Screens }
import ./setbacks { Setbacks, retry_interval }
import ./standing { Standing }
import ./summary { Summary }
import ./workspace { Place, Workspace }

// Screenshots that arrive within this time of each other are reported together.
const gathering_time = 500ms

// A group gets a whole new summary whenever it grows. So that a long test run doesn't leave
// thousands of long ones, the next report waits this long for each screen in those that were just
// written.
const pause_per_screen = 10ms

// A batch stops for acceptances this often. That's after each screen of a phone's size, and since a
// stop takes a millisecond, it's seldom enough not to slow a batch of tiny ones.
const stretch_time = 20ms

const recheck_interval = 1s
const survey_interval = 1m

pub type Watcher {
  files: Workspace,
  all: Screens,
  acceptor: Acceptor,
  expiry: Expiry,
  next_survey: MonotonicTime,
  // When to bring the reports up to date. It's none if they are.
  next_report: MonotonicTime?,
  paused_until: MonotonicTime,
  ignore_file: IgnoreFile = IgnoreFile(),
}

pub fn Watcher.open(top: Path, keep_for: Duration, clears: Bool) -> Watcher {
  files = Workspace.open(top)
  remembered = Memory.load(files)
  expiry = Expiry.load(files, keep_for, remembered.unused_since)
  now = Clock.monotonic()
  Watcher {
    files,
    all: Screens.new(remembered.ignoring, remembered.histories, remembered.comparisons),
    acceptor: Acceptor(clears),
    expiry,
    next_survey: now,
    next_report: now,
    paused_until: now,
  }
}

fn save_memory(files: Workspace, all: Screens, clocks: Clocks) {
  Memory {
    histories: all.histories,
    unused_since: clocks,
    comparisons: all.comparisons(),
    ignoring: all.ignoring,
  }.save(files)
}

pub fn Watcher.remember(self) { save_memory(@files, @all, @expiry.clocks) }

fn Watcher.plan_report(edit self) {
  if @next_report is none {
    @next_report = max(Clock.monotonic() + gathering_time, @paused_until)
  }
}

fn Watcher.survey_again_soon(edit self) {
  @next_survey = min(@next_survey, Clock.monotonic() + retry_interval)
}

// A test run may write any number of other files, so one doesn't cause a survey or a report.
fn Watcher.check_for_link(edit self, path: Str) {
  is_news = @all.check_for_link(@files, path) catch _ {
    @next_survey = Clock.monotonic()  // The survey reports the failure, if it lasts.
    return
  }

  if is_news { @plan_report() }
}

fn Watcher.notice(edit self, change: unix.Change) {
  path = system.decode_file_name(change.name)
  @files.note_change(path, change.kind)
  if change.kind is :events_lost { @next_survey = Clock.monotonic() }

  // A write is followed by a close, and there's nothing to compare until then.
  if change.kind is :written or workspace.is_hidden(path) { return }

  if path == ignore_file.path { @ignore_file.note_change() }
  (folder, below) = path.cut('/')
  if folder == Place.review.folder or folder == Place.accepted.folder { @plan_report() }
  if folder == Place.incoming.folder or folder == Place.approved.folder {
    // What's listed in a folder that has arrived may have been compared already, after a survey.
    if below is some(name) and not change.is_folder and not change.was_listed {
      @all.mark(name)
      if folder == Place.incoming.folder { @check_for_link(name) }
    } else {
      @next_survey = Clock.monotonic()
    }
  }
}

fn Watcher.report(edit self) {
  // A batch is always finished first.
  proved require @all.backlog.batch.is_empty()

  claim before reports.publish(_, standing, _, _) {
    last Standing.of returned found and found == standing
  }

  claim before reports.publish(_, standing, summaries, _) {
    every member in standing.changed {
      any one in summaries { one.members.has(member) }
    }
  }

  // The summaries are of those screens' groups, one each.
  claim before reports.publish(_, standing, summaries, _) {
    last summary.group(changed) returned groups
      and changed == standing.changed
      and summaries.size == groups.size
      and every at, one in summaries { one.members == groups[at] }
  }

  standing = Standing.of(@all)
  summaries = summary.group(standing.changed).map(members => Summary.of(members))
  @all.note_report(standing.changed)

  var setbacks = Setbacks()
  @expiry.before_report(@files, summaries, clocks => save_memory(@files, @all, clocks)) catch e {
    setbacks.add(e)
  }

  written = reports.publish(@files, standing, summaries, @acceptor.holdup?.failure) catch e {
    setbacks.add(e)
    0
  }

  @paused_until = Clock.monotonic() + pause_per_screen * written

  // An acceptance that's held up still needs its record and its images.
  if @acceptor.holdup is none {
    @expiry.after_report(@files, summaries, clocks => save_memory(@files, @all, clocks)) catch e {
      setbacks.add(e)
    }
  }

  setbacks.fail_if_any()
  @next_report = none
}

// status.txt has to follow a holdup's beginning and its end.
fn Watcher.accept(edit self) {
  if not @acceptor.is_due() { return }
  if @acceptor.holdup is not none { @plan_report() }

  were_unfinished = @acceptor.unfinished_count
  @acceptor.accept_all(@files, edit @all) catch io.Error(failure) {
    @plan_report()
    fail failure
  }

  // An empty file is only listed while it's closed, and `notice` doesn't see every change in that.
  if @acceptor.unfinished_count != were_unfinished { @plan_report() }
}

fn Watcher.read_ignore_file(edit self) {
  edited = @ignore_file.read(@files, @all.ignoring) else return

  // Lines that are gone have been waited for already, so their report needn't wait too.
  if edited == IgnoreList {} { @next_report = @paused_until } else { @plan_report() }
  @all.follow(edited)
}

// Finds the screens that have to be compared.
fn Watcher.begin_batch(edit self, edit setbacks: Setbacks) {
  is_survey_due = Clock.monotonic() >= @next_survey
  if is_survey_due or @ignore_file.is_due() {
    @read_ignore_file() catch e { setbacks.add(e) }
  }

  if is_survey_due {
    clearing.recover(@files) catch e { setbacks.add(e) }
    @all.take_survey(@files) catch e { setbacks.add(e) }
    @next_survey = Clock.monotonic() + survey_interval
    @plan_report()
  }

  @all.begin_batch(@files)
  if not @all.backlog.is_empty() { @plan_report() }
}

// Compares one batch, and stops for acceptances along the way, whose failures go into `setbacks`.
// Its own come at the end, and just the first, since a bad disk may fail on every screen at every
// try. status.txt lists each of those screens.
fn Watcher.compare_batch(
  edit self,
  changes_so_far: fn() -> List<unix.Change>,
  edit setbacks: Setbacks,
) {
  var own = Setbacks()
  @begin_batch(edit own)
  while not @all.backlog.batch.is_empty() {
    @all.examine_batch(edit @files, Clock.monotonic() + stretch_time) catch e { own.add(e) }

    // Only the events can say that another user is writing a summary or an approved image.
    for change in changes_so_far() { @notice(change) }
    @accept() catch io.Error(e) { setbacks.add(e) }
  }

  own.fail_if_any()
}

// Does all the work that's due. What fails is due again after `retry_interval`.
fn Watcher.catch_up(edit self, changes_so_far: fn() -> List<unix.Change>) -> Setbacks {
  var setbacks = Setbacks()
  @accept() catch io.Error(e) { setbacks.add(e) }
  @compare_batch(changes_so_far, edit setbacks) catch io.Error(e) {
    setbacks.add(e)
    @survey_again_soon()
  }

  if @next_report is some(due) and Clock.monotonic() >= due {
    @report() catch e {
      setbacks.add(e)
      @next_report = max(Clock.monotonic() + retry_interval, @paused_until)
    }
  }

  setbacks
}

// When to catch up again, if no event comes first.
fn Watcher.next_wake(self) -> MonotonicTime {
  if not @all.backlog.is_empty() { return Clock.monotonic() }
  var wake = min(@next_survey, @next_report else @next_survey)
  if @acceptor.holdup is some(holdup) { wake = min(wake, holdup.retry_at) }
  if @ignore_file.next_read is some(due) { wake = min(wake, due) }
  is_waiting = @acceptor.unfinished_count > 0 or @all.survey.has_unfinished()
  if is_waiting { min(wake, Clock.monotonic() + recheck_interval) } else { wake }
}

pub fn Watcher.run_once(edit self) { @catch_up(() => []).fail_if_any() }

// While the watch fails, as it does when the system has none left for a new folder, frequent
// surveys stand in for it.
fn Watcher.wait_without_watch(edit self, failure: io.Error) {
  Log.line("can't watch {failure}, so looking for changes every {retry_interval}")
  @survey_again_soon()
  _ = tasks.sleep(@next_wake() - Clock.monotonic())
}

// Runs until the task is canceled. A full or failing disk is waited out.
pub fn Watcher.watch(edit self, top: Path) {
  // The watch begins before the first survey, so that nothing can arrive unseen between the two.
  var events = Events.watch(top)
  while not tasks.is_canceled() {
    failures = (@catch_up(() => events.poll()).failures) catch io.Error(canceled) { [canceled] }
    if tasks.is_canceled() { return }
    for failure in failures { Log.line("{failure}, so trying again in {retry_interval}") }

    // The watch doesn't always say so. If the disk fails, the next round asks again.
    has_left = @files.has_left() catch e { e.reason is :missing | :not_folder }
    if has_left { fail io.error(top, :missing) }

    match events.wait(max(@next_wake() - Clock.monotonic(), 1ms)) {
      :changes(changes) => for change in changes { @notice(change) }
      :failure(failure) => @wait_without_watch(failure)
      :folder_gone => fail io.error(top, :missing)
    }
  }
}
