// The latest finding for each screen. A screen is a path below incoming/, and its approved image
// has the same path below approved/.
import io
import ./finding { Finding, Sight }
import ./shot { Shot }
import ./summary { Member }
import ./workspace { Place, Workspace }

pub fn is_screen(path: Str) -> Bool {
  path.lower_ascii().ends_with(".ppm") and not workspace.is_hidden(path)
}

pub type Screens {
  findings: Map<Text, Finding> = Map(),
  // The screens that have to be compared again.
  pending: Set<Text> = Set(),
  // The folders below incoming/ that couldn't be listed, with the reasons.
  closed_folders: List<(Text, Text)> = [],
}

pub fn Screens.new() -> Screens { Screens {} }

// Lists incoming/, and marks the screens in it.
pub fn Screens.survey(edit self, files: Workspace) {
  var closed = List<(Text, Text)>()
  entries = files.root.walk(
    Place.incoming.folder,
    below => not workspace.is_hidden(below),
    on_failure: (below, e) => {
      if workspace.is_lasting(e.reason) {
        closed.push(("{below}/", "the folder can't be listed: {e.reason}"))
      } else if e.reason is not :missing {
        fail e
      }
    },
  ) catch io.Error { reason: :missing, .. } {
    []
  }

  @closed_folders = closed
  for entry in entries {
    if is_screen(entry.name) and entry.stat.kind != :folder { @pending.add(entry.name) }
  }
}

fn look(files: Workspace, path: Str) -> Sight {
  match take files.read_finished(path) {
    :missing => :missing
    :unfinished => :unfinished
    :unreadable(reason) => :unreadable("{reason}")
    :whole(file) => :finished(Shot.decode(file) catch flaw { return :unreadable(flaw.message) })
  }
}

fn Screens.examine(edit self, files: Workspace, screen: Str) {
  incoming = look(files, Place.incoming.path(screen))
  approved = look(files, Place.approved.path(screen))
  found = finding.assess(@findings.get(screen) else :absent, approved, incoming)

  // The screenshot may be overwritten at any time, so what a summary describes is a copy.
  if found is :differs(_) and incoming is :finished(arrived) {
    files.keep(:images, workspace.image_name(arrived.id), arrived.file)
  }

  if found is :absent { @findings.swap_remove(screen) } else { @findings[screen] = found }
}

// If this fails, the screens that it didn't finish stay pending.
pub fn Screens.examine_pending(edit self, files: Workspace) {
  for screen in @pending.keys().sorted() {
    @examine(files, screen)
    @pending.swap_remove(screen)
  }
}

// Where every screen stands. Each list is sorted by name, so it's the same after a restart.
pub data Standing {
  changed: List<Member> = [],
  waiting: List<Text> = [],
  problems: List<(Text, Text)> = [],
  same_count: Int = 0,
}

pub fn Screens.standing(self) -> Standing {
  var standing = Standing { problems: @closed_folders }
  for screen in @findings.keys().sorted() {
    match @findings[screen] {
      :differs(comparison) => standing.changed.push(Member { screen, comparison })
      :same => standing.same_count += 1
      :waiting => standing.waiting.push(screen)
      :problem(problem) => standing.problems.push((screen, problem))
      :absent => {}
    }
  }

  standing
}
