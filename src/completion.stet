// What Tab offers: a command, then an account, then one of that account's series.
import extra/term_ui { Completions }
import ./day { Day }
import ./search { matching_series }
import ./series { parse_name, parse_series }

table Verb | takes_account: Bool | takes_series: Bool {
  show     | true                | true
  dne      | true                | true
  exercise | true                | true
  withdraw | true                | true
  undo     | false               | false
  summary  | true                | false
  outcome  | true                | false
  clearing | false               | false
  help     | false               | false
  quit     | false               | false
}

fn verbs_starting(typed: Str) -> List<Text> {
  Verb.all.filter(verb => verb.name.starts_with(typed.lower_ascii())).map(verb => "{verb.name} ")
}

fn accounts_starting(day: Day, typed: Str) -> List<Text> {
  prefix = typed.upper_ascii()
  day.expiring_accounts()
    .filter(account => account.starts_with(prefix))
    .map(account => "{account} ")
}

// Once the series is whole, what follows is the contracts, and Tab must leave both alone.
fn is_past_series(typed: Str) -> Bool {
  words = typed.words().list()
  is_whole = parse_series(words.first_items(4)) is not none
  is_whole and (words.size > 4 or typed.ends_with(" "))
}

fn series_matching(day: Day, account: Str, typed: Str) -> List<Text> {
  if is_past_series(typed) { return [] }

  name = parse_name(account) else return []
  matching_series(day, name, typed).map(series => "{series.name()} ")
}

// `line` is the text before the cursor. Each candidate ends in a space, ready for the next word.
pub fn complete(day: Day, line: Str) -> Completions {
  // After a command and an account, Tab swaps what was typed for just what the search finds.
  claim if line.trim_start().cut(' ') is (verb, some(operands))
      and operands.trim_start().cut(' ') is (account, some(typed)) {
    if verb.lower_ascii() is "show" | "dne" | "exercise" | "withdraw"
        and parse_name(account) is some(name)
        and not is_past_series(typed) {
      found = matching_series(day, name, typed)
      result.start == line.size - typed.size
        and result.candidates == found.map(series => "{series.name()} ")
    } else {
      result.candidates.is_empty()
    }
  }

  // `typed` is the end of the line, which a candidate would replace.
  (typed, candidates) = candidates_for(day, line.trim_start())
  Completions { start: line.size - typed.size, candidates }
}

fn candidates_for(day: Day, line: Str) -> (Str, List<Text>) {
  claim result.0.size <= line.size

  (first, some(after_verb)) = line.cut(' ') else return (line, verbs_starting(line))
  verb = Verb.from_name(first.lower_ascii()) else return ("", [])
  if not verb.takes_account { return ("", []) }

  operands = after_verb.trim_start()
  (account, some(after_account)) =
    operands.cut(' ') else return (operands, accounts_starting(day, operands))
  if not verb.takes_series { return ("", []) }

  (after_account, series_matching(day, account, after_account))
}
