// Reads ignore.txt, which someone may be in the middle of saving.
import ./ignore_list { IgnoreList }
import ./workspace { Workspace }

pub const path = "ignore.txt"

// Returns none if the last reading stands.
pub fn read(files: Workspace) -> IgnoreList? {
  match files.read_finished(path) {
    :unfinished => none
    :missing => IgnoreList {}
    :unreadable(_) => IgnoreList { is_unreadable: true }
    :whole(file) => ignore_list.parse(file)
  }
}
