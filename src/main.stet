// desk FOLDER
//
// Records contrary instructions for the expiration day whose files are in FOLDER.
import cli
import io
import system
import ./session

// Records do-not-exercise and exercise-anyway instructions on expiration day.
data Options {
  folder: cli.File,  // holds day.csv, prices.csv and positions.csv
}

Options is cli.Cli { folder as "FOLDER" }

fn main() -> u8 {
  options = cli.read<Options>("desk") catch e { return cli.report(e) }
  all_done = session.run(options.folder.path()) catch e {
    return io.report(2, "desk: {system.unquoted_line("{e}")}")
  }

  if all_done { 0 } else { 1 }
}
