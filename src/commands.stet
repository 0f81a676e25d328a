// The lines that a clerk can type.
import ./book { Advice, Contracts, Instruction }
import ./day { Position }
import ./series { Capitals, is_in_capitals, parse_name, parse_series }

pub type Command =
  | blank
  | show(account: Capitals, search: Text)
  | instruct(Position, Instruction)
  | withdraw(Position)
  | undo
  | summary(account: Capitals?)
  | outcome(account: Capitals?)
  | clearing
  | help
  | quit

// A line that isn't a command, and what to type in its place.
pub data Mistyped { hint: Text }

pub const help = """
  show ACCOUNT [SEARCH]              list the account's expiring series
  dne ACCOUNT SERIES CONTRACTS       do not exercise contracts that are in the money
  exercise ACCOUNT SERIES CONTRACTS  exercise contracts that aren't
  withdraw ACCOUNT SERIES            take an instruction back
  undo                               take back this desk's last dne, exercise or withdraw
  summary [ACCOUNT]                  print each account's instructions, or one's
  outcome [ACCOUNT]                  say what will be exercised, and the shares and cash
  clearing                           write clearing.csv, once the cutoff has passed
  help                               print this list
  quit                               leave the desk
  A SERIES is an underlying, expiry, strike and call or put: ACME 2030-01-18 150 call
  """

fn parse_account(word: Str) -> Capitals {
  parse_name(word) else fail Mistyped { hint: "an account must be one word in ASCII" }
}

// Returns none for a command that's about every account.
fn parse_only_account(verb: Str, words: [Str]) -> Capitals? {
  if words.size > 1 { fail Mistyped { hint: "type {verb}, or {verb} ACCOUNT" } }
  parse_account(try words.first())
}

fn parse_position(account: Str, words: [Str]) -> Position {
  series = parse_series(words) else fail Mistyped {
    hint: "a series is an underlying, expiry, strike and call or put: ACME 2030-01-18 150 call",
  }

  Position { account: parse_account(account), series }
}

fn parse_contracts(word: Str) -> Contracts? { Contracts.of(try word.to_int()) }

fn parse_instruction(verb: Str, advice: Advice, words: [Str]) -> Command {
  [account, _, _, _, _, count] = words
    else fail Mistyped { hint: "type {verb} ACCOUNT UNDERLYING EXPIRY STRIKE call|put CONTRACTS" }

  position = parse_position(account, words[1..5])
  contracts = parse_contracts(count)
    else fail Mistyped { hint: "the contracts must be a whole number, 1 or more" }

  :instruct(position, Instruction { advice, contracts })
}

spec fn names(words: [Str], position: Position) -> Bool {
  words.size == 5
    and is_in_capitals(words[0], position.account)
    and parse_series(words[1..]) == position.series
}

pub fn parse_command(line: Str) -> Command {
  // No part of an instruction or a withdrawal is guessed, and no word is left over.
  claim if succeeds and result is :instruct(position, instruction) {
    typed = line.words().list()
    typed.size == 7
      and typed[0].lower_ascii()
        == (if instruction.advice is :do_not_exercise { "dne" } else { "exercise" })
      and names(typed[1..6], position)
      and typed[6].to_int() == instruction.contracts
  }

  claim if succeeds and result is :withdraw(position) {
    typed = line.words().list()
    typed.size == 6 and typed[0].lower_ascii() == "withdraw" and names(typed[1..], position)
  }

  claim if succeeds and result is :undo {
    line.words().list() is [typed] and typed.lower_ascii() == "undo"
  }

  // A question is about the account that was typed, and about every account only if none was.
  claim if succeeds and result is :summary(only_account) | :outcome(only_account) {
    typed = line.words().list()
    match only_account {
      some(account) => typed.size == 2 and is_in_capitals(typed[1], account)
      none => typed.size == 1
    }
  }

  claim if succeeds and result is :show(account, _) {
    line.words().list().get(1) is some(typed) and is_in_capitals(typed, account)
  }

  // No line with a word on it is passed over in silence.
  claim if succeeds and result is :blank { line.words().list().is_empty() }

  // The words of two lines are never run together into one command.
  claim if succeeds {
    every byte in line.trim().bytes { byte != '\n' and byte != '\r' }
  }

  // The line editor hands over a paste whole, however many lines it has.
  if line.trim().has('\n') or line.trim().has('\r') {
    fail Mistyped { hint: "enter one line at a time" }
  }

  words = line.words().list()
  verb = words.first() else return :blank
  rest = words[1..]
  match verb.lower_ascii() {
    "show" => {
      account = rest.first() else fail Mistyped { hint: "type show ACCOUNT" }
      :show(parse_account(account), rest[1..].join(" "))
    }
    "dne" => parse_instruction("dne", :do_not_exercise, rest)
    "exercise" => parse_instruction("exercise", :exercise_anyway, rest)
    "withdraw" => {
      [account, _, _, _, _] = rest
        else fail Mistyped { hint: "type withdraw ACCOUNT UNDERLYING EXPIRY STRIKE call|put" }

      :withdraw(parse_position(account, rest[1..]))
    }
    "undo" if rest.is_empty() => :undo
    "summary" => :summary(parse_only_account("summary", rest))
    "outcome" => :outcome(parse_only_account("outcome", rest))
    "clearing" if rest.is_empty() => :clearing
    "help" if rest.is_empty() => :help
    "quit" if rest.is_empty() => :quit
    else => fail Mistyped { hint: "that isn't a command, so type help for a list" }
  }
}
