// shotwatch FOLDER
//
// Compares the screenshots in FOLDER/incoming with those in FOLDER/approved, and writes a summary
// of each group of identical changes to FOLDER/review. Moving one to FOLDER/accepted approves its
// images.
import cli
import io
import ./acceptance
import ./records
import ./reports
import ./screens { Screens }
import ./workspace { Workspace }

// Compares arriving screenshots with approved ones, and groups identical changes for review.
data Options {
  folder: cli.File,  // where to keep incoming/, approved/ and the other folders
}

Options is cli.Cli { folder as "FOLDER" }

fn run(options: Options) {
  files = Workspace.open(options.folder.path())
  acceptance.accept_waiting(files)
  var all = Screens.new()
  all.survey(files)
  all.examine_pending(files)
  reports.publish(files, all.standing())
}

fn main() -> u8 {
  options = cli.read<Options>("shotwatch") catch e { return cli.report(e) }
  run(options) catch e {
    return match e {
      workspace.InUse(_) => io.report(1, "shotwatch: another shotwatch is using {options.folder}")
      records.Damaged(damaged) => io.report(1, "shotwatch: {damaged}")
      io.Error(failure) => io.report(1, "shotwatch: {failure}")
    }
  }

  0
}
