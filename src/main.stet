// shortcuts DRIVE WANTED
import cli
import io
import system
import ./plans
import ./report
import ./routes { Prices }
import ./scans
import ./script
import ./search
import ./wanted

// Prices browsing through DRIVE to each file in WANTED, a CSV file with the columns file and
// frequency, and proposes the shortcuts that would save the most. It changes nothing. A FOLDER is
// named from the top of DRIVE, or by its absolute path.
data Options {
  drive: cli.File,
  wanted: cli.FileOrDash,
  limit: Size = 5,         // the most shortcuts to propose
  folder_cost: u16 = 10,   // the effort of opening a folder
  name_cost: u16 = 1,      // the effort of scanning a name
  starts: List<Text>,      // a folder that staff can open directly
  well_known: List<Text>,  // put shortcuts only in such folders, and below them
  ruled_out: List<Text>,   // put no shortcut in this folder, or below it
  hidden: Bool,            // people see the names that start with a dot
  script: Bool,            // print a shell script that makes the shortcuts, in place of the report
}

Options is cli.Cli {
  drive as "DRIVE",
  wanted as "WANTED",
  limit as "-n --limit",
  starts as "--start FOLDER",
  well_known as "--in FOLDER",
  ruled_out as "--not-in FOLDER"
}

data Failure { exit_code: u8, message: Text }

const some_left_out: u8 = 1
const bad_input: u8 = 2
const output_lost: u8 = 3

fn read_wanted(file: cli.FileOrDash) -> List<wanted.Row> {
  contents = io.reader_or_stdin(file.path()).read_all() catch e {
    fail Failure { exit_code: bad_input, message: "can't read the wanted list: {e}" }
  }

  wanted.parse(contents) catch e {
    fail Failure { exit_code: bad_input, message: "in the wanted list, {e.message}" }
  }
}

fn run(options: Options) -> u8 {
  rows = read_wanted(options.wanted)
  folders = scans.Folders {
    starts: options.starts,
    well_known: options.well_known,
    ruled_out: options.ruled_out,
  }

  scan = scans.scan(options.drive.path(), rows, options.hidden, folders) catch e {
    message = match e {
      io.Error(failure) => "can't read the drive: {failure}"
      scans.BadFolder(folder) => folder.message
    }

    fail Failure { exit_code: bad_input, message }
  }

  prices = Prices { folder: options.folder_cost, name: options.name_cost }
  shortcuts = search.choose(scan.drive, prices, scan.wants, options.limit)
  plan = plans.plan(scan.drive, prices, scan.wants, shortcuts, scan.broken.targets, options.hidden)
  output = if options.script {
    script.bytes(scan.root, plan)
  } else {
    report.text(options.drive.text(), scan, prices, plan).into_bytes()
  }

  io.with_stdout(add => add(output)) catch e {
    fail Failure { exit_code: output_lost, message: "the output is incomplete: {e}" }
  }

  if scan.left_out.is_empty() { return 0 }
  count = scan.left_out.size.with_noun("wanted file", "wanted files")
  fail Failure { exit_code: some_left_out, message: "{count} couldn't be priced" }
}

fn main() -> u8 {
  // The survey changes nothing.
  claim never uses files except [files.read]
  claim never uses programs

  options = cli.read<Options>("shortcuts") catch e { return cli.report(e) }
  run(options) catch failure {
    io.report(failure.exit_code, "shortcuts: {system.unquoted_line(failure.message)}")
  }
}
