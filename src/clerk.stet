// The clerk's side of the conversation.
import io
import printf

pub type Clerk { input: io.Reader }

pub fn Clerk.new() -> Clerk { Clerk { input: io.stdin() } }

// Returns none when the input has ended.
pub fn Clerk.next_line(edit self) -> Text? { @input.read_line()?.utf8_lossy() }

// Prints whole lines. They may quote what was typed, so control characters are made harmless.
pub fn tell(message: Str) {
  for line in message.lines() { Console.print(printf.replace_control_chars(line)) }
}
