// Finds what no event names, such as the files of a folder that was moved, a write through another
// hard link, or whatever came while events were lost.
import ./backlog { Backlog }
import ./copies
import ./finding { Finding }
import ./reading { Trace }
import ./workspace { Place, Workspace, is_screen }

pub data Traces { incoming: Trace, approved: Trace }

fn Traces.still_hold(self, files: Workspace, screen: Str) -> Bool {
  @incoming.still_holds(files, Place.incoming.path(screen))
    and @approved.still_holds(files, Place.approved.path(screen))
}

pub type Survey {
  // Those of each screen's last look, unless that failed.
  traces: Map<Text, Traces> = Map(),
  // The screens that had a file open for writing then.
  unfinished: Set<Text> = Set(),
  // What the last survey couldn't see into, with the reasons.
  pub readonly unlisted: List<(Text, Text)> = [],
  // The links that aren't named like screens. There may be screenshots behind them.
  pub readonly links: Set<Text> = Set(),
}

pub fn Survey.new() -> Survey { Survey {} }

pub fn Survey.note_look(edit self, screen: Str, take traces: Traces) {
  if traces.incoming.is_unfinished or traces.approved.is_unfinished {
    @unfinished.add(screen)
  } else {
    @unfinished.swap_remove(screen)
  }

  @traces[screen] = traces
}

pub fn Survey.forget(edit self, screen: Str) {
  @traces.swap_remove(screen)
  @unfinished.swap_remove(screen)
}

// Notes whether there's now a link at a path that isn't hidden. Returns true if that's news.
pub fn Survey.check_for_link(edit self, files: Workspace, path: Str) -> Bool {
  if is_screen(path) { return false }
  was_link = @links.has(path)
  is_link = files.stat(Place.incoming.path(path))?.kind == :link
  if is_link { @links.add(path) } else { @links.swap_remove(path) }
  is_link != was_link
}

pub fn Survey.has_unfinished(self) -> Bool { not @unfinished.is_empty() }

// A file can still count as open just after its close is reported, so one look isn't enough.
pub fn Survey.mark_newly_finished(self, files: Workspace, edit backlog: Backlog) {
  for screen in @unfinished {
    paths = [Place.incoming.path(screen), Place.approved.path(screen)]

    // If this fails, so will the look, which reports it.
    is_open = paths.any(path => files.is_being_written(path)) catch _ { false }
    if not is_open { backlog.add(screen) }
  }
}

// Lists incoming/, and marks the screens that are new, gone or different, whose last look
// failed, or whose files for review have been removed. It does all that it can before it fails.
pub fn Survey.mark_changed(
  edit self,
  files: Workspace,
  findings: Map<Text, Finding>,
  edit backlog: Backlog,
) {
  listing = files.files_below(:incoming)
  for path in listing.files {
    if not findings.has(path) and is_screen(path) { backlog.add(path) }
  }

  for screen, found in findings {
    is_unchanged = (@traces.get(screen) is some(last)
        and last.still_hold(files, screen)
        and copies.is_still_kept(files, found)) catch _ {
      false
    }

    if not is_unchanged { backlog.add(screen) }
  }

  @links = Set.of(listing.links.filter(path => not is_screen(path)))
  @unlisted = listing.failures.map(((path, e)) => {
    (path, "{if path.ends_with("/") { "the folder" } else { "it" }} can't be listed: {e.reason}")
  })

  for (_, e) in listing.failures {
    if not workspace.is_lasting(e.reason) { fail e }
  }
}
