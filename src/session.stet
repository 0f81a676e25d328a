// A clerk's session: reads each command, carries it out and says what happened.
import io
import ./book { Entry, Instruction, Origin, Refusal }
import ./clearing { Clearing, ClearingRefusal, Replacement, clearing_file }
import ./clearing_saves { replace_as_agreed, write_if_missing }
import ./clerk { Clerk, tell }
import ./commands { Command, Mistyped, parse_command }
import ./day { BadFile, Position }
import ./folder { Folder, Unsaved }
import ./journal { LostEntry }
import ./outcomes { TooLarge }
import ./reports { Report }
import ./search { matching_series }
import ./series { Capitals }
import ./undo { undoes }

type Session { folder: Folder, clerk: Clerk }

// The clerk didn't agree to replace or withdraw something, so it's kept.
data Declined { kept: Text }

// Runs commands until the clerk leaves. Returns true if every one was carried out.
pub fn run(take folder: Folder) -> Bool {
  // Opening the folder again would forget the entries that the desk has seen.
  claim never uses Folder.open
  claim before Session.carry_out(_, command) {
    last Clerk.next_line returned some(line)
      and last parse_command(line) returned parsed
      and parsed == command
  }

  tell(reports.heading(folder.memory.book.day.terms, Clock.now()))
  var session = Session { clerk: Clerk(folder.path), folder }

  var all_done = true
  while session.clerk.next_line(session.folder.memory.book.day.value) is some(line) {
    {
      command = parse_command(line)
      if command is :quit { break }
      session.carry_out(command)
    } catch e {
      all_done = false
      tell(match e {
        Mistyped(mistyped) => "Not understood: {mistyped.hint}."
        Refusal(refusal) => "Refused: {reports.refusal_text(refusal)}."
        ClearingRefusal(refusal) => "Refused: {reports.clearing_refusal_text(refusal)}."
        Declined(declined) => "The earlier {declined.kept} stands."
        Unsaved(unsaved) => "Failed: {unsaved.cause}. This may not be saved, so enter it again."
        LostEntry(lost) => "Failed: {lost}."
        TooLarge(large) => "Failed: {large}."
        BadFile(bad) => "Failed: {bad}."
        io.Error(failure) => "Failed: {failure}."
        else => fail e  // A signal has arrived, or the terminal has gone.
      })
    }
  }

  all_done
}

fn Session.carry_out(edit self, command: Command) {
  claim Session.enter.calls.size <= 1
  claim before Session.enter(_, position, instruction, origin) {
    match (origin, instruction) {
      (:typed, some(given)) => command == :instruct(position, given)
      (:typed, none) => command == :withdraw(position)
      (:undo, _) => command is :undo
    }
  }

  // Only an entry or an undo that's carried out changes what can be undone.
  claim @folder.memory.undoable == old @folder.memory.undoable
    or (succeeds and command is :instruct(_, _) | :withdraw(_) | :undo)

  // A command that doesn't fail has been carried out.
  claim if succeeds {
    match command {
      :show(account, search) => Session.show(_, account, search) returned _
      :instruct(_, _) | :withdraw(_) | :undo => Session.enter returned _
      :summary(account) => last print_report(_, :summary, printed) returned _ and printed == account
      :outcome(account) => last print_report(_, :outcome, printed) returned _ and printed == account
      :clearing => Session.save_clearing returned _
      :help | :blank | :quit => true
    }
  }

  match command {
    :show(account, search) => @show(account, search)
    :instruct(position, instruction) => @enter(position, instruction, :typed)
    :withdraw(position) => @enter(position, none, :typed)
    :undo => @undo()
    :summary(account) => print_report(edit @folder, :summary, account)
    :outcome(account) => print_report(edit @folder, :outcome, account)
    :clearing => @save_clearing()
    :help => tell(commands.help)
    :blank | :quit => {}
  }
}

pub fn print_report(edit folder: Folder, report: Report, account: Str?) {
  claim before Clock.now() { Folder.refresh never called }
  claim before Report.text_for(printed, book, only_account, at) {
    last Clock.now returned now
      and at == now
      and last Folder.refresh(fresh, at) returned _
      and identical(book, fresh.memory.book)
      and (printed, only_account) == (report, account)
  }

  claim if succeeds { last Report.text_for returned text and tell(text) called }

  // A report that says "closed" has to have been read after the cutoff, so the clock comes first.
  now = Clock.now()
  folder.refresh(now)
  tell(report.text_for(folder.memory.book, account, now))
}

fn Session.show(edit self, account: Capitals, search: Str) {
  // It prints just what the search finds, by the latest figures, unless that's nothing.
  claim if succeeds {
    last Folder.refresh(fresh, _) returned _
      and last matching_series(searched, account, search) returned found
      and identical(searched, fresh.memory.book.day.value)
      and (found.is_empty()
        or last reports.positions_table(shown, account, found) returned text
          and identical(shown, fresh.memory.book)
          and tell(text) called)
  }

  @folder.refresh(Clock.now())
  book = @folder.memory.book
  listed = matching_series(book.day.value, account, search)
  if listed.is_empty() {
    tell(reports.nothing_held(account, book.day.terms, search))
  } else {
    tell(reports.positions_table(book, account, listed))
  }
}

fn Session.undo(edit self) {
  undoable = @folder.memory.undoable else fail Refusal.nothing_to_undo
  @enter(undoable.position, undoable.replaced, :undo)
}

// Gives the position this instruction, or withdraws the one that it has.
fn Session.enter(edit self, position: Position, instruction: Instruction?, origin: Origin) {
  proved require if origin is :undo { undoes(@folder.memory.undoable, position, instruction) }

  claim before Folder.enter(_, _, _, _, entered_as) { entered_as == origin }
  claim before Folder.enter(_, _, _, replaced) {
    replaced is none or last Clerk.confirm returned true
  }

  // That yes was to a question about the very instructions that are swapped.
  claim before Folder.enter(_, target, entered, replaced) {
    (target, entered) == (position, instruction)
      and if replaced is some(earlier) {
        last Clerk.confirm(_, question) returned true
          and question == reports.replacement_question(earlier, entered)
      }
  }

  // The clerk reads the position's status, by the latest figures, before anything is entered.
  claim before Folder.enter(_, _, _, _) {
    last Folder.refresh(fresh, _) returned _
      and tell(reports.position_status(fresh.memory.book.day.value, position)) called
  }

  claim before reports.acceptance(accepted) { Folder.enter(_, position, accepted, _) returned _ }
  claim before reports.undone(restored) {
    origin is :undo and Folder.enter(_, position, restored, _) returned _
  }

  claim if succeeds { Folder.enter returned _ }

  @folder.refresh(Clock.now())
  book = @folder.memory.book
  tell(reports.position_status(book.day.value, position))

  // This only spares the clerk a pointless question. The folder decides, after the answer.
  replacing = book.instruction(position)
  @folder.memory.check(Entry { at: Clock.now(), position, instruction }, replacing, origin)

  if replacing is some(earlier) {
    if not @clerk.confirm(reports.replacement_question(earlier, instruction)) {
      fail Declined { kept: "instruction" }
    }
  }

  @folder.enter(position, instruction, replacing, origin)
  tell(match origin {
    :typed => reports.acceptance(instruction)
    :undo => reports.undone(instruction)
  })
}

fn Session.save_clearing(edit self) {
  claim before reports.written(clearing) {
    last write_if_missing returned :written(clearing)
      or last replace_as_agreed returned replaced and replaced == clearing
  }

  claim if succeeds {
    last write_if_missing returned :written(_) | :up_to_date or replace_as_agreed returned _
  }

  match write_if_missing(edit @folder) {
    :written(clearing) => tell(reports.written(clearing))
    :up_to_date => tell("{clearing_file} is up to date.")
    :differs(replacement) => tell(reports.written(@replace_clearing(replacement)))
  }
}

// The folder isn't locked while the question waits, so it decides again after the answer.
fn Session.replace_clearing(edit self, replacement: Replacement) -> Clearing {
  // The clerk reads these very changes, and then says yes to them.
  claim before Clerk.confirm(_, _) {
    last reports.changes(replacement) returned text and tell(text) called
  }

  claim before replace_as_agreed(_, agreed) {
    agreed == replacement and last Clerk.confirm returned true
  }

  tell(reports.changes(replacement))
  if not @clerk.confirm("Replace {clearing_file}?") { fail Declined { kept: clearing_file } }
  replace_as_agreed(edit @folder, replacement)
}
