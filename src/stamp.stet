// Tells whether a file has changed, without reading it.
import system { FileKind, FileTime }
import unix { Metadata }

// A program can put a file's size and its modification time back, as `cp -p` does. But Linux itself
// sets `changed` at every change, through any of the file's names.
pub data Stamp {
  kind: FileKind,
  size: Int,
  modified: FileTime,
  changed: FileTime,
  device: Int,
  inode: Int,
}

pub fn Stamp.of(found: Metadata) -> Stamp {
  Metadata { kind, size, modified, changed, device, inode, .. } = found
  Stamp { kind, size, modified, changed, device, inode }
}

pub spec fn are_alike(one: Metadata, other: Metadata) -> Bool {
  (one.kind, one.size, one.device, one.inode) == (other.kind, other.size, other.device, other.inode)
    and (one.modified, one.changed) == (other.modified, other.changed)
}

// Linux's clock for files moves in ticks of up to 10 ms, and two changes in one tick can leave the
// same stamp. This allows for a tick that comes late, and for a disk that rounds its times too.
const tick = 30ms

// That of a disk that doesn't keep fractions of a second.
const coarse_tick = 2s

// How long to wait before reading the file, so that any change after that gives it another stamp.
pub fn Stamp.time_to_settle(self, now: Moment) -> Duration {
  age = now - @changed.moment()
  if -tick < age < tick { tick - age } else { 0s }
}

// Whether a change may keep this stamp even after that wait.
pub fn Stamp.is_too_coarse(self, now: Moment) -> Bool {
  @changed.subsecond_nanos == 0 and -tick < now - @changed.moment() < coarse_tick + tick
}
