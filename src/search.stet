// Finds an account's series from a few typed letters or digits. The spec functions that its claims
// name are in search_spec.stet.
part search_spec

import time
import extra/fuzzy
import ./day { Day, holds_expiring }
import ./series { Capitals, Right, Series, Usd, is_in_capitals, parse_right, parse_series }

// Returns the account's expiring series that match what was typed, with the best first.
pub fn matching_series(day: Day, account: Capitals, typed: Str) -> List<Series> {
  claim every series in result { agrees_with(series, typed.words().list()) }
  claim every series in result { keeps_rights(series, typed.words().list()) }
  claim every series in result { holds_expiring(day, account, series) }
  claim every series: Series {
    if holds_expiring(day, account, series) and asks_for(series, typed.words().list()) {
      result.has(series)
    }
  }

  words = typed.words().list()
  held = meeting_conditions(day.expiring_series(account), words)
  ranked(held, fuzzy_matches(held, words, day.terms.expiry))
}

fn meeting_conditions(held: [Series], words: [Str]) -> List<Series> {
  claim every series in result { held.has(series) and agrees_with(series, words) }
  claim every series in result { keeps_rights(series, words) }
  claim every series in held {
    if asks_for(series, words) { result.has(series) }
  }

  conditions = List.filled_by(words.size, at => condition_at(words, at))
  held.filter(series => conditions.all(condition => condition.is_met_by(series)))
}

// What one word of a search asks of a series. A strike is none if no series could have it, and
// `start` is a word that may be the start of the underlying instead.
type Condition =
  | underlying(Text)
  | expiry(time.Date)
  | strike_and_right(Usd?, Right)
  | strike_and_right_or_underlying(Usd?, Right, start: Text)
  | right(Right)
  | right_or_underlying(Right, start: Text)
  | right_and_either(Right, Usd?, start: Text)  // The right, with the strike or the underlying.
  | number(Text)  // The start of the strike or the underlying.
  | loose(Text)  // The start of the expiry, or some of the underlying's characters.

fn Condition.is_met_by(self, series: Series) -> Bool {
  match self {
    :underlying(underlying) => underlying == series.underlying
    :expiry(expiry) => expiry == series.expiry
    :strike_and_right(strike, right) => strike == series.strike and right == series.right
    :strike_and_right_or_underlying(strike, right, start) =>
      (strike == series.strike and right == series.right) or series.underlying.starts_with(start)
    :right(right) => right == series.right
    :right_or_underlying(right, start) =>
      right == series.right or series.underlying.starts_with(start)
    :right_and_either(right, strike, start) =>
      right == series.right and (strike == series.strike or series.underlying.starts_with(start))
    :number(number) =>
      "{series.strike}".starts_with(number) or series.underlying.starts_with(number)
    :loose(word) => begins_expiry(word, series.expiry) or has_in_order(series.underlying, word)
  }
}

// A word can often be read in several ways, and the most exact one wins. A whole series comes
// first, since its underlying may look like anything else, as C, 3P and 7203 do.
fn condition_at(words: [Str], at: Size) -> Condition {
  require at < words.size
  claim every series: Series {
    if asks_for(series, words) { result.is_met_by(series) }
  }

  claim every series: Series {
    if result.is_met_by(series) { agrees_with_word(series, words, at) }
  }

  claim if Usd.read(words[at]) is some(strike)
      and words.get(at + 1) is some(next)
      and spec_partial_right(next) is some(right) {
    result == :strike_and_right(strike, right)
  }

  proof if words is [_, _, strike, _] { right_is_no_strike(strike) }

  if as_part_of_whole_series(words, at) is some(condition) { return condition }
  if as_giving_right(words, at) is some(condition) { return condition }

  word = words[at]
  if is_number(word) { :number(word.upper_ascii()) } else { :loose(word.upper_ascii()) }
}

// Reads a whole series' underlying, its expiry, or a strike and a right in one word that end it.
// A strike and a right in two words mean the same here as anywhere.
fn as_part_of_whole_series(words: [Str], at: Size) -> Condition? {
  require at < words.size

  word = words[at]
  if starts_whole_series(words, at) { return :underlying(word.upper_ascii()) }
  if at >= 1 and starts_whole_series(words, at - 1) { return :expiry(try time.Date.parse(word)) }
  if at >= 2 and starts_whole_series(words, at - 2) {
    (strike, right) = try joined_strike_and_right(word)
    return :strike_and_right(strike, right)
  }

  none
}

// Reads "c", "40c", or the "40" of "40 c". No word is two of these, so their order doesn't matter.
// Only a first word may be the start of an underlying in place of its right.
fn as_giving_right(words: [Str], at: Size) -> Condition? {
  require at < words.size

  word = words[at]
  if parse_partial_right(word) is some(right) {
    return if at == 0 { :right_or_underlying(right, word.upper_ascii()) } else { :right(right) }
  }

  if joined_strike_and_right(word) is some((strike, right)) {
    if at == 0 {
      return :strike_and_right_or_underlying(strike, right, word.upper_ascii())
    }

    return :right_and_either(right, strike, word.upper_ascii())
  }

  :strike_and_right(Usd.read(word), try right_after_number(words, at))
}

// A number needn't be a possible strike: 1.005 is one too.
fn is_number(word: Str) -> Bool { Usd.read(word) is not none or word.to_float() is not none }

fn parse_partial_right(word: Str) -> Right? {
  claim if parse_right(word) is some(right) { result == right }
  claim result == spec_partial_right(word)

  if word.is_empty() { return none }
  Right.all.first_where(right => right.name.starts_with(word.lower_ascii()))
}

// If words[at] is a number and the next word is the start of a right, returns that right.
fn right_after_number(words: [Str], at: Size) -> Right? {
  claim if result is not none { at <= words.size }

  next = try words.get(at + 1)
  if is_number(words[at]) { parse_partial_right(next) } else { none }
}

// Reads a number and the start of a right that have no space between them, as in "40c".
fn joined_strike_and_right(word: Str) -> (Usd?, Right)? {
  claim Usd.read(word) is not none or every ending in spec_right_beginnings() {
    if word.lower_ascii().strip_suffix(ending) is some(number) and Usd.read(number) is not none {
      result is some((strike, right))
        and strike == Usd.read(number)
        and right == spec_partial_right(ending)
    }
  }

  claim if result is some((_, right)) { joins_right(word, right) }
  claim if Usd.read(word) is not none { result is none }
  claim if time.Date.parse(word) is not none { result is none }
  claim if spec_partial_right(word) is not none { result is none }

  if Usd.read(word) is not none { return none }

  lower = word.lower_ascii()
  for ending in ["c", "ca", "cal", "call", "p", "pu", "put"] {
    number = lower.strip_suffix(ending) else continue
    if number.is_empty() or not is_number(number) { return none }
    return (Usd.read(number), try parse_partial_right(ending))
  }

  none
}

// Whether a whole strike and a right begin at words[at], in two words or in one.
fn is_whole_strike(words: [Str], at: Size) -> Bool {
  word = words.get(at) else return false
  right_after_number(words, at) is not none or joined_strike_and_right(word) is not none
}

// Whether an expiry, a whole strike and a right follow words[at].
fn starts_whole_series(words: [Str], at: Size) -> Bool {
  require at < words.size

  is_whole_strike(words, at + 2) and time.Date.parse(words[at + 1]) is not none
}

fn begins_expiry(word: Str, expiry: time.Date) -> Bool {
  word.has('-') and "{expiry}".starts_with(word)
}

fn has_in_order(underlying: Str, characters: Str) -> Bool {
  var matched = 0
  for byte in underlying.bytes {
    if characters.get(matched) == byte { matched += 1 }
  }

  matched == characters.size
}

// Returns the indexes of the series that match the words fuzzily, with the best first.
fn fuzzy_matches(held: [Series], words: [Str], expiry: time.Date) -> List<Size> {
  // They all have the same expiry, and its digits would match almost any strike, so it's left out
  // of both sides. A whole strike is left out too, since it needn't be spelled as it's printed.
  var terms = List<Str>()
  for at, word in words {
    if not begins_expiry(word, expiry) and not is_whole_strike(words, at) { terms.push(word) }
  }

  names = held.map(series => "{series.underlying} {series.strike} {series.right.name}")

  // A query with a capital letter would be case-sensitive.
  query = fuzzy.query(terms.join(" ").lower_ascii())
  query.best_match_indexes(names, names.size)
}

// Puts the series in the order of their fuzzy matches, which never decide what's found.
fn ranked(held: [Series], matches: [Size]) -> List<Series> {
  claim every series in result { held.has(series) }
  claim every series in held { result.has(series) }

  var places = held.map(series => (Int.max_value(), series))
  for place, index in matches {
    edit matched = places.get(index) else panic("a match is one of the series")
    matched.0 = place
  }

  places.sort_by_int(((place, _)) => place)
  places.map(((_, series)) => series)
}
