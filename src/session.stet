// A clerk's session: reads each command, carries it out and says what happened.
import io
import ./book { Instruction, Refusal }
import ./clerk { Clerk, tell }
import ./commands { Command, Mistyped, parse_command }
import ./day { BadFile, Position }
import ./folder { Folder, Unsaved }
import ./reports

type Session { folder: Folder, clerk: Clerk }

// Runs commands until the clerk leaves. Returns true if every one was carried out.
pub fn run(path: Path) -> Bool {
  var session = Session { folder: Folder.open(path), clerk: Clerk() }
  tell(reports.heading(session.folder.day.terms, Clock.now()))

  var all_done = true
  while session.clerk.next_line() is some(line) {
    {
      command = parse_command(line)
      if command is :quit { break }
      session.carry_out(command)
    } catch e {
      all_done = false
      tell(match e {
        Mistyped(mistyped) => "Not understood: {mistyped.hint}."
        Refusal(refusal) => "Refused: {reports.refusal_text(refusal)}."
        Unsaved(unsaved) => "Failed: {unsaved.cause}. This may not be saved, so enter it again."
        BadFile(bad) => "Failed: {bad}."
        io.Error(failure) => "Failed: {failure}."
      })
    }
  }

  all_done
}

fn Session.carry_out(edit self, command: Command) {
  match command {
    :show(account) => @show(account)
    :instruct(position, instruction) => @instruct(position, instruction)
    :help => tell(commands.help)
    :blank | :quit => {}
  }
}

fn Session.show(edit self, account: Str) {
  book = @folder.read_book()
  listed = book.day.expiring_series(account)
  if listed.is_empty() {
    tell("{account} holds nothing long that expires on {book.day.terms.expiry}.")
  } else {
    tell(reports.positions_table(book, account, listed))
  }
}

fn Session.instruct(edit self, position: Position, instruction: Instruction) {
  book = @folder.read_book()
  tell(reports.position_status(book.day.value, position))
  @folder.enter(position, instruction, none)
  tell("Accepted: {reports.instruction_text(instruction)}.")
}
