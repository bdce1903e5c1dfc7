// What the watcher remembers from one run to the next. All else is worked out again from the files.
import io
import json { Json }
import ./finding { Comparison }
import ./history { History }
import ./ignore_list { IgnoreList }
import ./records { Damaged }
import ./workspace { Workspace }

const path = ".shotwatch/memory.json"

pub data Memory {
  histories: Map<Text, History> = Map(),
  // For each file that no current summary needs, when that was first so.
  unused_since: Map<Text, Moment> = Map(),
  // Each changed screen's, which can't be worked out again while its screenshot is being rewritten.
  comparisons: Map<Text, Comparison> = Map(),
  // The last reading of ignore.txt, which the histories and the comparisons went by.
  ignoring: IgnoreList = IgnoreList {},
}

Memory is Json { is_saved = true }

pub fn Memory.load(files: Workspace) -> Memory {
  saved = files.root.read(path) catch io.Error { reason: :missing, .. } { return Memory {} }
  json.decode_saved<Memory>(saved) catch cause { fail Damaged { path, cause } }
}

pub fn Memory.save(self, files: Workspace) {
  files.root.make_folders(".shotwatch")
  files.update(path, json.encode(self))
}
