// desk FOLDER [--summary]
//
// Records contrary instructions for the expiration day whose files are in FOLDER.

// No file or typed line can overflow a figure or break a type, such as that of names in capitals.
must only panic explicitly

import cli
import io
import system
import ./book { Book }
import ./clearing_saves
import ./clerk
import ./folder { Folder }
import ./memory { Memory }
import ./reading
import ./saver
import ./session

// Records do-not-exercise and exercise-anyway instructions on expiration day.
data Options {
  folder: cli.File,  // holds day.csv, prices.csv and positions.csv
  summary: Bool,     // print each account's instructions, and exit
}

Options is cli.Cli { folder as "FOLDER" }

// Every save goes through the book's rules, and every entry through the clerk's confirmation.
claim never uses io.save except [Folder.enter]
claim never uses saver.Saver.save except [Folder.enter]
claim never uses Folder.enter except [session.Session.enter]
claim never uses session.Session.enter except [session.Session.carry_out]

// The clearing file is only replaced through the clerk's confirmation too.
claim never uses clearing_saves.replace_as_agreed except [session.Session.replace_clearing]

// Every book is the desk's memory's, and only opening the folder starts a memory afresh.
claim never uses Book.new except [Memory.new, Memory.update_day]
claim never uses Memory.new except [Folder.open]

// Every figure comes through a function that refuses a file whose last line is unfinished.
claim never uses io.read_text except [reading.read_day_files, reading.read_journal]

// Nothing is read or printed under the folder's lock, other than for an entry or for `clearing`.
claim never uses io.lock except [Folder.enter, clearing_saves.lock_and_work_out]

// Nothing else changes a file, apart from writing the clearing file and adding to the history.
claim never uses files except [
  files.read,
  io.lock,
  folder.wait_for_saves,
  Folder.enter,
  clearing_saves.write_if_missing,
  clearing_saves.replace_as_agreed,
  clerk.Clerk.remember,
]

// Returns true if everything that was asked for was done.
fn run(options: Options) -> Bool {
  var folder = Folder.open(options.folder.path())
  if not options.summary { return session.run(folder) }

  session.print_report(edit folder, :summary, none)
  true
}

fn main() -> u8 {
  options = cli.read<Options>("desk") catch e { return cli.report(e) }
  all_done = run(options) catch e { return io.report(2, "desk: {system.unquoted_line("{e}")}") }

  if all_done { 0 } else { 1 }
}
