// The watched folder and its parts. Other programs fill it, so no link in it is followed, and any
// name may appear or vanish between two calls.
import file_changes
import file_details
import io
import system
import unix { FileInfo }
import ./stamp { Stamp }

pub table Place | folder: Str {
  incoming      | "incoming"
  approved      | "approved"
  review        | "review"
  outdated      | "outdated"
  accepted      | "accepted"
  done          | "done"
  refused       | "refused"
  images        | "images"
  previews      | "previews"
  records       | ".shotwatch/records"
  accepting     | ".shotwatch/accepting"
  begun         | ".shotwatch/begun"
  clearing      | ".shotwatch/clearing"
}

pub fn Place.path(self, name: Str) -> Text { "{@folder}/{name}" }

// A Folder follows no link and takes no `..`, so there's no other way to spell such a path.
pub spec fn is_in_approved(path: Str) -> Bool {
  path == "approved" or path.starts_with("approved/")
}

pub spec fn is_in_incoming(path: Str) -> Bool {
  path == "incoming" or path.starts_with("incoming/")
}

// Programs often give a file a hidden name until it's complete.
pub fn is_hidden(path: Str) -> Bool { path.split('/').any(name => name.starts_with(".")) }

// Whether a path below incoming/ names a screen.
pub fn is_screen(path: Str) -> Bool { path.lower_ascii().ends_with(".ppm") and not is_hidden(path) }

// Whether the failure is about this one name, so that trying again won't help.
pub fn is_lasting(reason: system.FsError) -> Bool {
  reason is :denied | :link | :not_file | :is_folder | :not_folder | :invalid | :too_large
}

// Files are read whole, so one without a limit could end the watcher at every start. This is
// nineteen times the size of a 1440x3200 screenshot.
const max_file_bytes = 256 * 1024 * 1024

// Linux reports setting a file's time as a write, and no close follows. So where only the watch
// can tell, a file counts as closed this long after its last write.
const longest_pause = 5m

const max_name_bytes = 255

pub type Contents = missing | unfinished | unreadable(system.FsError) | whole(List<u8>)

pub data InUse {}

pub type Workspace {
  pub readonly root: io.Folder,
  top: Path,
  lock: io.Lock,
  // The files that the watch has seen written to, and hasn't seen closed, with when it last did.
  unclosed: Map<Text, MonotonicTime> = Map(),
}

// A save that was killed leaves a hidden file behind.
fn remove_temps(top: Path, place: Place) {
  claim never uses files except [file_changes.remove_temps]

  _ = file_changes.remove_temps("{top}/{place.folder}")
}

pub fn Workspace.open(top: Path) -> Workspace {
  claim never uses files except [
    io.Folder.open_or_create,
    io.Folder.lock,
    io.Folder.make_folders,
    remove_temps,
  ]

  root = io.Folder.open_or_create(top)

  // The system releases the lock however this process ends, so it's never left stale.
  lock = root.lock(0s) catch io.Error { reason: :busy, .. } { fail InUse {} }
  for place in Place.all { root.make_folders(place.folder) }
  for place in [Place.review, Place.images, Place.previews] { remove_temps(top, place) }

  Workspace { root, top, lock }
}

// Whether the path has stopped leading to this folder, as it does when one above it is moved.
pub fn Workspace.has_left(self) -> Bool {
  (some(there), some(ours)) = (io.stat(@top), @root.stat()) else return true
  not there.is_same_file(ours)
}

// Says what's at a path, or none if there's no such file or no way to it. Use this to ask what kind
// of file it is, or to recognize one after a rename, which keeps its Stat but not its Stamp.
pub fn Workspace.stat(self, path: Str) -> io.Stat? {
  @root.stat(path) catch e {
    if is_lasting(e.reason) { none } else { fail e }
  }
}

fn Workspace.look_up(self, path: Str) -> Stamp? {
  file_details.metadata_in(@root, path).map(found => Stamp.of(found))
}

// Use this in place of `stat` to ask whether a file has changed, since a write can keep its Stat.
// It's none in the same cases.
pub fn Workspace.stamp(self, path: Str) -> Stamp? {
  @look_up(path) catch e {
    if is_lasting(e.reason) { none } else { fail e }
  }
}

pub fn Workspace.note_change(edit self, path: Str, kind: unix.ChangeKind) {
  match kind {
    :written => @unclosed[path] = Clock.monotonic()
    :closed_after_write | :created | :removed | :moved_away | :moved_here =>
      @unclosed.swap_remove(path)
    :events_lost => @unclosed.clear()
    :metadata_changed | :unreadable | :watch_ended => {}
  }
}

// Stands in for the watch, for a write that came before it began.
pub fn Workspace.note_unseen_write(edit self, path: Str, written: Moment) {
  age = Clock.now() - written
  if 0s <= age < longest_pause { @unclosed[path] = Clock.monotonic() - age }
}

// Linux only says whether a file is open to its owner, so for the rest this goes by the watch.
pub fn Workspace.is_being_written(self, path: Str) -> Bool {
  is_open = @root.is_open_for_writing(path) catch e {
    if is_lasting(e.reason) or e.reason is :missing { none } else { fail e }
  }

  is_open
    else (@unclosed.get(path) is some(written) and Clock.monotonic() - written < longest_pause)
}

// Reads what a file holds so far, even if somebody has it open for writing.
pub fn Workspace.read_as_is(self, path: Str) -> List<u8> { @root.read(path, max_file_bytes) }

fn Workspace.read_between_writes(self, path: Str) -> Contents {
  before = @look_up(path) else return :missing
  if @is_being_written(path) { return :unfinished }
  contents = @read_as_is(path)

  // A writer that came during the read either still has the file open, or has changed its stamp.
  if @is_being_written(path) or @look_up(path) != before { return :unfinished }
  :whole(contents)
}

// Reads a file, unless somebody is still writing it.
pub fn Workspace.read_finished(self, path: Str) -> Contents {
  // A whole file is what was read from this path, which had no writer before the read or after it,
  // and the same stamp at both times.
  claim before io.Folder.read(_, from, _) {
    from == path
      and Workspace.is_being_written(_, path) returned false
      and file_details.metadata_in(_, path) returned _
  }

  claim if succeeds and result is :whole(contents) {
    io.Folder.read returned contents and after io.Folder.read returned _ {
      Workspace.is_being_written(_, path) returned false
        and file_details.metadata_in(_, path) returned _
    }
  }

  claim if succeeds and result is :whole(_) {
    file_details.metadata_in.calls.size == 2 and every file_details.metadata_in returned first {
      every file_details.metadata_in returned second {
        first is some(one) and second is some(other) and stamp.are_alike(one, other)
      }
    }
  }

  @read_between_writes(path) catch e {
    match e.reason {
      :missing => :missing
      :changed => :unfinished
      else => if is_lasting(e.reason) { :unreadable(e.reason) } else { fail e }
    }
  }
}

// All that's directly in a place and isn't hidden, in order of name.
pub fn Workspace.entries_in(self, place: Place) -> List<io.Entry> {
  entries = @root.list(place.folder) catch io.Error { reason: :missing, .. } { [] }
  entries.filter(entry => not is_hidden(entry.name))
}

// Their names alone, which can be listed even if one of them can't be looked up.
pub fn Workspace.names_in(self, place: Place) -> List<Text> {
  names = @root.list_names(place.folder) catch io.Error { reason: :missing, .. } { [] }
  names.filter(name => not is_hidden(name))
}

// The names of the regular files among those.
pub fn Workspace.files_in(self, place: Place) -> List<Text> {
  @entries_in(place).filter(entry => entry.stat.kind == :file).map(entry => entry.name)
}

// Paths are below the place that was listed. That of a folder ends in a slash.
pub data Listing {
  files: List<Text> = [],
  links: List<Text> = [],  // These are among the files too.
  failures: List<(Text, io.Error)> = [],
}

// Finds all that isn't a folder or hidden. Each name is looked up by itself, since in a walk, one
// that can't be would hide its whole folder.
pub fn Workspace.files_below(self, place: Place) -> Listing {
  var listing = Listing {}, folders: List<Text> = [""]
  while folders.pop() is some(folder) {
    names = @root.list_names(place.path(folder).trim_suffix("/")) catch e {
      if e.reason is not :missing {
        listing.failures.push((if folder == "" { "./" } else { folder }, e))
      }

      continue
    }

    for path in names.filter(name => not is_hidden(name)).map(name => folder + name) {
      stat = @root.stat(place.path(path)) catch e {
        listing.failures.push((path, e))
        continue
      }

      if stat?.kind == :link { listing.links.push(path) }
      if stat?.kind == :folder { folders.push("{path}/") } else { listing.files.push(path) }
    }
  }

  listing
}

pub fn Workspace.has(self, place: Place, name: Str) -> Bool { @root.exists(place.path(name)) }

// Saves a file whose name stands for its contents, unless it's already there.
pub fn Workspace.keep(self, place: Place, name: Str, contents: [u8]) {
  claim if succeeds {
    Workspace.has(_, place, name) returned true or io.Folder.save(data: contents) returned _
  }

  claim before io.Folder.save(path: saved) { place == :approved or not is_in_approved(saved) }
  claim before io.Folder.save(path: saved) { place == :incoming or not is_in_incoming(saved) }
  claim never uses files except [files.read, io.Folder.make_folders, io.Folder.save]

  if @has(place, name) { return }
  @root.make_folders(place.folder)
  @root.save(place.path(name), contents)
}

// Makes the place if it's missing, and makes the names in it durable.
pub fn Workspace.sync(self, place: Place) {
  @root.make_folders(place.folder)
  @root.sync(place.folder)
}

// The name itself if it's free in that place, and otherwise 2-NAME, 3-NAME and so on.
fn Workspace.free_name(self, place: Place, name: Str) -> Text {
  var free: Text = name, number = 1
  while @stat(place.path(free)) is not none {
    number += 1
    numbered = "{number}-{name}"
    free = numbered.first_bytes(max_name_bytes)
  }

  free
}

fn Workspace.is_read_only(self, place: Place) -> Bool {
  folder = @top.inside(place.folder) else panic("every place is inside the folder")
  FileInfo.check_access(folder, :write) is :failed(:denied | :read_only)
}

// A rename's failure names the file, even if the trouble is where it's going. Nobody else has any
// business in accepting/, so a file that has got there is seldom the cause.
fn Workspace.is_target_at_fault(self, from: Place, to: Place) -> Bool {
  @is_read_only(to) or (from == :accepting and not @is_read_only(from))
}

// Does nothing if the file is gone, since a reviewer may have moved it first.
pub fn Workspace.move(self, name: Str, from: Place, to: Place) {
  claim before io.Folder.rename(_, source, target, _, _) {
    (from == :approved or not is_in_approved(source))
      and (to == :approved or not is_in_approved(target))
      and (from == :incoming or not is_in_incoming(source))
      and (to == :incoming or not is_in_incoming(target))
  }

  claim never uses files except [files.read, io.Folder.make_folders, io.Folder.rename]

  @root.make_folders(to.folder)

  // In outdated/ a name stands for its text, and only one summary is ever being accepted.
  new_name: Text = if to is :outdated | :accepting { name } else { @free_name(to, name) }
  @root.rename(from.path(name), to.path(new_name)) catch e {
    if e.reason is :missing { return }
    fail if @is_target_at_fault(from, to) { @root.error(to.path(""), e.reason) } else { e }
  }
}

// Leaves the file alone if it wouldn't change, so that its time says when it last did.
pub fn Workspace.update(self, path: Str, contents: [u8]) {
  claim before io.Folder.save(path: saved) { saved == path }
  claim never uses files except [files.read, io.Folder.save]

  found = @read_finished(path) catch e { Contents.unreadable(e.reason) }  // Saving may mend it.
  if found is :whole(current) and current == contents { return }
  @root.save(path, contents)
}

// A power cut may bring the file back.
pub fn Workspace.remove(self, place: Place, name: Str) {
  claim before io.Folder.remove(_, gone, _) { place == :approved or not is_in_approved(gone) }
  claim before io.Folder.remove(_, gone, _) { place == :incoming or not is_in_incoming(gone) }
  claim never uses files except [io.Folder.remove]

  @root.remove(place.path(name), durable: false)
}
