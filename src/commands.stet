// The lines that a clerk can type.

pub type Command = blank | show(account: Text) | help | quit

// A line that isn't a command, and what to type in its place.
pub data Mistyped { hint: Text }

pub const help = """
  show ACCOUNT  list the account's expiring series, and which are in the money
  help          print this list
  quit          leave the desk
  """

pub fn parse_command(line: Str) -> Command {
  words = line.words().list()
  verb = words.first() else return :blank
  rest = words[1..]
  match verb.lower_ascii() {
    "show" => {
      [account] = rest else fail Mistyped { hint: "type show ACCOUNT" }
      :show(account.upper_ascii())
    }
    "help" if rest.is_empty() => :help
    "quit" if rest.is_empty() => :quit
    else => fail Mistyped { hint: "that isn't a command, so type help for a list" }
  }
}
