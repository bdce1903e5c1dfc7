// The latest finding for each screen. A screen is a path below incoming/, and its approved image
// has the same path below approved/.
import io
import tasks
import ./finding { Finding, Sight }
import ./history { History }
import ./png
import ./preview
import ./shot { Difference, Shot }
import ./summary { Member }
import ./workspace { Place, Workspace }

fn is_screen(path: Str) -> Bool {
  path.lower_ascii().ends_with(".ppm") and not workspace.is_hidden(path)
}

// The Stats of a screen's incoming and approved files.
type Stamps = (io.Stat?, io.Stat?)

fn stamps_of(files: Workspace, screen: Str) -> Stamps {
  (files.stat(Place.incoming.path(screen)), files.stat(Place.approved.path(screen)))
}

pub type Screens {
  // These outlast their files, since a test run may begin by emptying incoming/.
  pub readonly histories: Map<Text, History>,
  findings: Map<Text, Finding> = Map(),
  // What each screen's files were like just before they were last read.
  stamps: Map<Text, Stamps> = Map(),
  // The screens that had a file open for writing then.
  unfinished: Set<Text> = Set(),
  // The screens that have to be compared again.
  pending: Set<Text> = Set(),
  // The folders below incoming/ that couldn't be listed, with the reasons.
  closed_folders: List<(Text, Text)> = [],
}

pub fn Screens.new(take histories: Map<Text, History>) -> Screens { Screens { histories } }

// Has a screen compared again. Any other path is ignored.
pub fn Screens.mark(edit self, path: Str) {
  if is_screen(path) { @pending.add(path) }
}

pub fn Screens.mark_all(edit self) { @pending.extend(@findings.keys()) }

pub fn Screens.has_pending(self) -> Bool { not @pending.is_empty() }

pub fn Screens.has_unfinished(self) -> Bool { not @unfinished.is_empty() }

// A file can still count as open just after its close is reported, so one look isn't enough.
pub fn Screens.mark_newly_finished(edit self, files: Workspace) {
  for screen in @unfinished {
    paths = [Place.incoming.path(screen), Place.approved.path(screen)]
    if not paths.any(path => files.is_being_written(path)) { @pending.add(screen) }
  }
}

// Lists incoming/, and marks the screens that are new, gone or different. This finds what no event
// names, such as the files of a folder that was moved, or a write through another hard link.
pub fn Screens.survey(edit self, files: Workspace) {
  var closed = List<(Text, Text)>()
  entries = files.root.walk(
    Place.incoming.folder,
    below => not workspace.is_hidden(below),
    on_failure: (below, e) => {
      if workspace.is_lasting(e.reason) {
        closed.push(("{below}/", "the folder can't be listed: {e.reason}"))
      } else if e.reason is not :missing {
        fail e
      }
    },
  ) catch io.Error { reason: :missing, .. } {
    []
  }

  @closed_folders = closed
  for entry in entries {
    if entry.stat.kind != :folder and not @stamps.has(entry.name) { @mark(entry.name) }
  }

  for screen, stamps in @stamps {
    if stamps_of(files, screen) != stamps { @pending.add(screen) }
  }
}

fn look(files: Workspace, path: Str) -> Sight {
  match take files.read_finished(path) {
    :missing => :missing
    :unfinished => :unfinished
    :unreadable(reason) => :unreadable("{reason}")
    :whole(file) => :finished(Shot.decode(file) catch flaw { return :unreadable(flaw.message) })
  }
}

fn keep_for_review(files: Workspace, approved: Sight, arrived: Shot, difference: Difference) {
  // The screenshot may be overwritten at any time, so what a summary describes is a copy.
  files.keep(:images, summary.image_name(arrived.id), arrived.file)

  name = summary.preview_name(difference.change)
  if files.has(:previews, name) { return }
  picture = if approved is :finished(before) {
    preview.draw(before.image, arrived.image, difference)
  } else {
    arrived.image
  }

  files.keep(:previews, name, png.encode(picture))
}

fn Screens.forget(edit self, screen: Str) {
  @findings.swap_remove(screen)
  @stamps.swap_remove(screen)
  @unfinished.swap_remove(screen)
}

fn Screens.note_arrival(edit self, screen: Str, appearance: Str, stamp: Str) {
  @histories[screen] =
    @histories.get(screen)?.after(appearance, stamp) else History.new(appearance, stamp)
}

fn Screens.examine(edit self, files: Workspace, screen: Str) {
  stamps = stamps_of(files, screen)
  stat = stamps.0 else return @forget(screen)

  incoming = look(files, Place.incoming.path(screen))
  approved = look(files, Place.approved.path(screen))
  found = finding.assess(@findings.get(screen) else :absent, approved, incoming)

  if incoming is :finished(arrived) {
    if found is :differs(comparison) {
      keep_for_review(files, approved, arrived, comparison.difference)
    }

    @note_arrival(screen, arrived.appearance(), "{stat.inode} {stat.modified}")
  }

  @findings[screen] = found
  @stamps[screen] = stamps
  if incoming is :unfinished or approved is :unfinished {
    @unfinished.add(screen)
  } else {
    @unfinished.swap_remove(screen)
  }
}

// If this fails or is canceled, the screens that it didn't finish stay pending.
pub fn Screens.examine_pending(edit self, files: Workspace) {
  for screen in @pending.keys().sorted() {
    if not tasks.yield_now() { fail files.root.error("", :canceled) }
    @examine(files, screen)
    @pending.swap_remove(screen)
  }
}

// Where every screen stands. Each list is sorted by name, so it's the same after a restart.
pub data Standing {
  changed: List<Member> = [],
  unstable: List<(Text, History)> = [],
  waiting: List<Text> = [],
  problems: List<(Text, Text)> = [],
  same_count: Int = 0,
}

fn Screens.is_unstable(self, screen: Str) -> Bool {
  @histories.get(screen) is some(past) and past.is_unstable()
}

// A changed screen goes to review, unless it's unstable, and then it's listed as that.
spec fn Screens.is_placed(self, screen: Text, standing: Standing) -> Bool {
  if @findings.get(screen) is some(:differs(comparison)) {
    if @is_unstable(screen) {
      any listed in standing.unstable { listed.0 == screen }
    } else {
      any member in standing.changed { member.screen == screen and member.comparison == comparison }
    }
  } else {
    true
  }
}

pub fn Screens.standing(self) -> Standing {
  claim every screen, _ in @findings { @is_placed(screen, result) }
  claim every member in result.changed {
    not @is_unstable(member.screen) and @findings.get(member.screen) == :differs(member.comparison)
  }

  var standing = Standing { problems: @closed_folders }
  names = @findings.keys().sorted()
  for at, screen in names {
    invariant every done in 0..at { @is_placed(names[done], standing) }

    is_unstable = @is_unstable(screen)
    if is_unstable { standing.unstable.push((screen, @histories[screen])) }

    match @findings[screen] {
      :problem(problem) => standing.problems.push((screen, problem))
      _ if is_unstable => {}
      :differs(comparison) => standing.changed.push(Member { screen, comparison })
      :same => standing.same_count += 1
      :waiting => standing.waiting.push(screen)
      :absent => {}
    }
  }

  standing
}
