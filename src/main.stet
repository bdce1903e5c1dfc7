// shotwatch FOLDER [--once] [--clear] [--keep-for DURATION]
//
// Compares the screenshots in FOLDER/incoming with those in FOLDER/approved, and writes a summary
// of each group of identical changes to FOLDER/review. Moving one to FOLDER/accepted approves its
// images.
import cli
import io
import sockets
import ./acceptance
import ./approving
import ./clearing
import ./records
import ./watcher { Watcher }
import ./workspace { Workspace }

// Nothing is approved or cleared except by a summary that was accepted.
claim never uses approving.approve except [acceptance.carry_out]
claim never uses clearing.clear except [acceptance.carry_out]

claim before Workspace.move(_, _, from, to) {
  (from, to) is (:review, :outdated)
    | (:accepted, :accepting)
    | (:accepting, :accepted | :done | :refused)
}

// Nor is there another way to save or remove a file in approved/, and only clearing does so in
// incoming/. Workspace's own claims say that these calls only reach those if they're told to.
claim before Workspace.keep(_, place, _, _) { place is not :approved | :incoming }

claim before Workspace.update(_, path, _) {
  not workspace.is_in_approved(path) and not workspace.is_in_incoming(path)
}

claim before Workspace.remove(_, place, _) { place is not :approved | :incoming }
claim before workspace.remove_temps(_, place) { place is not :approved | :incoming }
claim before io.Folder.append_lines(_, path, _, _) { path == "approvals.log" }

claim never uses files except [
  files.read,
  approving.approve,
  clearing.clear,
  clearing.dispose_of_aside,
  Workspace.open,
  Workspace.keep,
  Workspace.move,
  Workspace.update,
  Workspace.remove,
  io.Folder.append_lines,
  io.Folder.make_folders,
  io.Folder.sync,
]

// Every path begins at the watched folder, so approved/ has no other name.
claim never uses Workspace.open except [Watcher.open]
claim never uses io.Folder.subfolder
claim never uses io.Folder.open_to_read

// Compares arriving screenshots with approved ones, and groups identical changes for review.
data Options {
  folder: cli.File,          // where to keep incoming/, approved/ and the other folders
  once: Bool,                // deal with what's there now, and exit
  clear: Bool,               // remove screenshots from incoming/ as they're accepted
  keep_for: KeepFor = 168h,  // how long an outdated summary can still be accepted
}

Options is cli.Cli { folder as "FOLDER", keep_for as "--keep-for DURATION" }

type KeepFor = Duration where it > 0s

fn run(options: Options) {
  claim before clearing.clear(_, _, _) { options.clear }

  top = options.folder.path()
  var watching = Watcher.open(top, options.keep_for, options.clear)
  if options.once { return watching.run_once() }
  watching.watch(top)
  as_cleanup(() => watching.remember())
}

fn run_and_report(options: Options) -> u8 {
  run(options) catch e {
    return match e {
      workspace.InUse(_) => io.report(1, "shotwatch: another shotwatch is using {options.folder}")
      records.Damaged(damaged) => io.report(1, "shotwatch: {damaged}")
      io.Error(failure) => io.report(1, "shotwatch: {failure}")
    }
  }

  0
}

fn main() -> u8 {
  options = cli.read<Options>("shotwatch") catch e { return cli.report(e) }
  (exit_code, received) =
    sockets.until_signal([:int, :term, :hup], 10s, () => run_and_report(options))
  if received is some(signal) { Signals.exit_with_signal(signal) }
  exit_code
}
