// The clerk's side of the conversation.
import io
import printf

// `unread` is a line that came where an answer was expected, and is the next command.
pub type Clerk { input: io.Reader, unread: Text? = none }

pub fn Clerk.new() -> Clerk { Clerk { input: io.stdin() } }

// Returns none when the input has ended.
pub fn Clerk.next_line(edit self) -> Text? { @unread.take() else @input.read_line()?.utf8_lossy() }

// Returns true only if the clerk says yes.
pub fn Clerk.confirm(edit self, question: Str) -> Bool {
  tell("{question} [y/N]")
  line = @next_line() else return false
  match line.trim().lower_ascii() {
    "y" | "yes" => true
    "n" | "no" => false
    else => {
      // A piped list may not have foreseen the question, and mustn't lose a command to it.
      @unread = line
      false
    }
  }
}

// Prints whole lines. They may quote what was typed, so control characters are made harmless.
pub fn tell(message: Str) {
  for line in message.lines() { Console.print(printf.replace_control_chars(line)) }
}
