// The clerk's side of the conversation: a line editor on a terminal, and plain lines without one.
import file_details
import io
import printf
import screen_io { Interrupted, ScreenIo }
import terminal { NoTerminal }
import extra/prompt
import ./completion { complete }
import ./day { Day }

const history_file = "history"

// `has_terminal` is true until the editor finds that there is none.
// `unread` is a plain line that came where an answer was expected, and is the next command.
pub type Clerk {
  history_path: Path,
  editor: prompt.Input,
  has_terminal: Bool = true,
  input: io.Reader,
  unread: Text? = none,
}
  // So a line from before a question can never be the yes to it.
  claim if @unread is some(line) { not is_yes(line) }

spec fn is_yes(line: Str) -> Bool {
  answer = line.trim().lower_ascii()
  answer == "y" or answer == "yes"
}

// History is only a convenience, so trouble with it is reported and doesn't stop the desk.
fn read_history(path: Path) -> List<Text> {
  contents = io.read(path) catch e {
    if e.reason is not :missing { tell("The history can't be read: {e}.") }
    return []
  }

  prompt.parse_history(contents, contents.size)
}

fn Clerk.remember(self, line: Str) {
  file_details.append(@history_path, prompt.encode_history_entry(line), 0o666) catch e {
    tell("The history can't be saved: {e}.")
  }
}

pub fn Clerk.new(folder: Path) -> Clerk {
  history_path: Path = "{folder}/{history_file}"
  editor = prompt.Input.new("desk> ", read_history(history_path))
  Clerk { history_path, editor, input: io.stdin() }
}

// Returns the next command line, or none when the input has ended. Tab completes from `day`.
pub fn Clerk.next_line(edit self, day: Day) -> Text? {
  // The line is the one that was read, unless Ctrl-C has left it blank.
  claim if succeeds and result is some(line) and not line.is_empty() {
    last prompt.Input.read returned :text(line) or last Clerk.plain_line returned some(line)
  }

  if not @has_terminal { return @plain_line() }

  typed = terminal.prompt(screen => with ScreenIo = screen {
    @editor.read(complete: line => complete(day, line))
  }) catch NoTerminal(_) {
    @has_terminal = false
    return @plain_line()
  }

  match typed {
    :text(line) => {
      @remember(line)
      line
    }
    :interrupted => ""  // Ctrl-C only discards the line.
    :eof => none
  }
}

fn Clerk.plain_line(edit self) -> Text? {
  // A line that was put back comes first, and only once.
  claim @unread is none
  claim if succeeds {
    if old @unread is some(line) {
      result == line and io.Reader.read_line never called
    } else {
      last io.Reader.read_line returned line and result == line?.utf8_lossy()
    }
  }

  @unread.take() else @input.read_line()?.utf8_lossy()
}

// Returns true only if the clerk says yes.
pub fn Clerk.confirm(edit self, question: Str) -> Bool {
  // On a terminal, Enter by itself is a no.
  claim before prompt.confirm(asked, default) { asked == question and default == false }
  claim before Clerk.confirm_plainly(_, asked) { asked == question }
  claim if succeeds {
    result == (last prompt.confirm returned true or last Clerk.confirm_plainly returned true)
  }

  if not @has_terminal { return @confirm_plainly(question) }

  terminal.prompt(screen => with ScreenIo = screen {
    prompt.confirm(question, false) catch Interrupted(_) { false }  // Ctrl-C is a no.
  })
}

fn Clerk.confirm_plainly(edit self, question: Str) -> Bool {
  claim before io.Reader.read_line(_, _) { tell("{question} [y/N]") called }
  claim if succeeds {
    result == (last io.Reader.read_line returned some(line) and is_yes(line.utf8_lossy()))
  }

  tell("{question} [y/N]")
  line = @plain_line() else return false
  match line.trim().lower_ascii() {
    "y" | "yes" => true
    "n" | "no" => false
    else => {
      // A piped list may not have foreseen the question, and mustn't lose a command to it.
      @unread = line
      false
    }
  }
}

// Prints whole lines. They may quote what was typed, so control characters are made harmless.
pub fn tell(message: Str) {
  for line in message.lines() { Console.print(printf.replace_control_chars(line)) }
}
