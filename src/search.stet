// Finds an account's series from a few typed letters or digits.
import time
import extra/fuzzy
import ./day { Day, holds_expiring }
import ./series { Capitals, Right, Series, Usd, is_in_capitals, parse_right, parse_series }

// The right that the word is, or is the beginning of.
spec fn right_begun(word: Str) -> Right? {
  match word.lower_ascii() {
    "c" | "ca" | "cal" | "call" => :call
    "p" | "pu" | "put" => :put
    else => none
  }
}

// Wherever the words read as a strike and a right, or as a whole series, this series is what they
// say. That includes all that a command would read so.
spec fn agrees_with(series: Series, words: [Str]) -> Bool {
  (every at in 0..words.size - 1 {
    if Usd.read(words[at]) is some(strike) and right_begun(words[at + 1]) is some(right) {
      series.strike == strike and series.right == right
    }
  })
    and (every at in 0..words.size - 3 {
      if time.Date.parse(words[at + 1]) is some(expiry)
          and Usd.read(words[at + 2]) is not none
          and right_begun(words[at + 3]) is not none {
        is_in_capitals(words[at], series.underlying) and series.expiry == expiry
      }
    })
    and every at in 0..words.size - 3 {
      if parse_series(words[at..at + 4]) is some(named) { series == named }
    }
}

// What a word says exactly, where a fuzzy match would let in other series with the same characters.
type Condition =
  | underlying_and_expiry(Text, time.Date)  // These begin a whole series.
  | strike_and_right(Usd?, Right)           // The strike is none if no series could have it.
  | begins_with(Text)
  | anything

fn Condition.is_met_by(self, series: Series) -> Bool {
  match self {
    :underlying_and_expiry(underlying, expiry) =>
      series.underlying == underlying and series.expiry == expiry
    :strike_and_right(strike, right) => strike == series.strike and right == series.right
    :begins_with(number) =>
      "{series.strike}".starts_with(number) or series.underlying.starts_with(number)
    :anything => true
  }
}

// A number needn't be a possible strike: 1.005 is one too.
fn is_number(word: Str) -> Bool { Usd.read(word) is not none or word.to_float() is not none }

fn right_starting(word: Str) -> Right? {
  claim if parse_right(word) is some(right) { result == right }
  claim if not word.is_empty() { result == right_begun(word) }

  Right.all.first_where(right => right.name.starts_with(word.lower_ascii()))
}

// If words[at] is a number and the next word is the start of a right, returns that right.
fn right_after_number(words: [Str], at: Size) -> Right? {
  claim if result is not none { at <= words.size }

  next = try words.get(at + 1)
  if is_number(words[at]) { right_starting(next) } else { none }
}

fn condition_at(words: [Str], at: Size) -> Condition {
  require at < words.size

  word = words[at]
  if right_after_number(words, at + 2) is not none
      and time.Date.parse(words[at + 1]) is some(expiry) {
    return :underlying_and_expiry(word.upper_ascii(), expiry)
  }

  if right_after_number(words, at) is some(right) {
    return :strike_and_right(Usd.read(word), right)
  }

  if is_number(word) { :begins_with(word.upper_ascii()) } else { :anything }
}

// Returns those of the series that match the words fuzzily, with the best first.
fn ranked(held: [Series], words: [Str], expiry: Str) -> List<Series> {
  claim every series in result { held.has(series) }

  // They all have the same expiry, and its digits would match almost any strike, so it's left out
  // of both sides. A whole strike is left out too, since it needn't be spelled as it's printed.
  var terms = List<Str>()
  for at, word in words {
    is_expiry = word.has('-') and expiry.starts_with(word)
    if not is_expiry and right_after_number(words, at) is none { terms.push(word) }
  }

  names = held.map(series => "{series.underlying} {series.strike} {series.right.name}")

  // A query with a capital letter would be case-sensitive.
  query = fuzzy.query(terms.join(" ").lower_ascii())
  query.best_match_indexes(names, names.size)
    .map(index => held.get(index) else panic("a match is one of the names"))
}

fn meeting_conditions(held: [Series], words: [Str]) -> List<Series> {
  claim every series in result { held.has(series) and agrees_with(series, words) }

  conditions = List.filled_by(words.size, at => condition_at(words, at))
  held.filter(series => conditions.all(condition => condition.is_met_by(series)))
}

// Returns the account's expiring series that match what was typed, with the best first.
pub fn matching_series(day: Day, account: Capitals, typed: Str) -> List<Series> {
  claim every series in result { agrees_with(series, typed.words().list()) }
  claim every series in result { holds_expiring(day, account, series) }

  words = typed.words().list()
  ranked(meeting_conditions(day.expiring_series(account), words), words, "{day.terms.expiry}")
}
