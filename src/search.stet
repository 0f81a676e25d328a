// Finds an account's series from a few typed letters or digits. The spec functions that its claims
// name are in search_spec.stet.
part search_spec

import time
import extra/fuzzy
import ./day { Day, holds_expiring }
import ./series { Capitals, Right, Series, Usd, is_in_capitals, parse_right, parse_series }

// Returns the account's expiring series that match what was typed, with the best first.
pub fn matching_series(day: Day, account: Capitals, typed: Str) -> List<Series> {
  claim every series in result { agrees_with(series, typed.words().list()) }
  claim every series in result { keeps_rights(series, typed.words().list()) }
  claim every series in result { holds_expiring(day, account, series) }
  claim every series: Series {
    if holds_expiring(day, account, series) and asks_for(series, typed.words().list()) {
      result.has(series)
    }
  }

  words = typed.words().list()
  held = meeting_conditions(day.expiring_series(account), words)
  ranked(held, fuzzy_matches(held, words, day.terms.expiry))
}

fn meeting_conditions(held: [Series], words: [Str]) -> List<Series> {
  claim every series in result { held.has(series) and agrees_with(series, words) }
  claim every series in result { keeps_rights(series, words) }
  claim every series in held {
    if asks_for(series, words) { result.has(series) }
  }

  conditions = List.filled_by(words.size, at => condition_at(words, at))
  held.filter(series => conditions.all(condition => condition.is_met_by(series)))
}

// What one word of a search asks of a series.
type Condition =
  | underlying_and_expiry(Text, time.Date)  // These begin a whole series.
  | strike_and_right(Usd?, Right)  // The strike is none if no series could have it.
  | joined(Text, Usd?, Right)  // Both in a first word, which may begin an underlying instead.
  | joined_later(Text, Usd?, Right)  // The same in a later word, whose right holds either way.
  | right(Right)
  | right_or_underlying(Right, Text)  // A first word may be the start of either.
  | begins_with(Text)
  | already_said  // The word before's condition covers this one.
  | loose(Text)   // The start of the expiry, or some of the underlying's characters.

fn begins_expiry(word: Str, expiry: time.Date) -> Bool {
  word.has('-') and "{expiry}".starts_with(word)
}

fn has_in_order(underlying: Str, characters: Str) -> Bool {
  var matched = 0
  for byte in underlying.bytes {
    if characters.get(matched) == byte { matched += 1 }
  }

  matched == characters.size
}

fn Condition.is_met_by(self, series: Series) -> Bool {
  match self {
    :underlying_and_expiry(underlying, expiry) =>
      series.underlying == underlying and series.expiry == expiry
    :strike_and_right(strike, right) => strike == series.strike and right == series.right
    :joined(word, strike, right) =>
      (strike == series.strike and right == series.right) or series.underlying.starts_with(word)
    :joined_later(word, strike, right) =>
      right == series.right and (strike == series.strike or series.underlying.starts_with(word))
    :right(right) => right == series.right
    :right_or_underlying(right, word) =>
      right == series.right or series.underlying.starts_with(word)
    :begins_with(number) =>
      "{series.strike}".starts_with(number) or series.underlying.starts_with(number)
    :already_said => true
    :loose(word) => begins_expiry(word, series.expiry) or has_in_order(series.underlying, word)
  }
}

// A number needn't be a possible strike: 1.005 is one too.
fn is_number(word: Str) -> Bool { Usd.read(word) is not none or word.to_float() is not none }

fn parse_partial_right(word: Str) -> Right? {
  claim if parse_right(word) is some(right) { result == right }
  claim result == spec_partial_right(word)

  if word.is_empty() { return none }
  Right.all.first_where(right => right.name.starts_with(word.lower_ascii()))
}

// If words[at] is a number and the next word is the start of a right, returns that right.
fn right_after_number(words: [Str], at: Size) -> Right? {
  claim if result is not none { at <= words.size }

  next = try words.get(at + 1)
  if is_number(words[at]) { parse_partial_right(next) } else { none }
}

// Reads a number and the start of a right that have no space between them, as in "40c".
fn joined_strike_and_right(word: Str) -> (Usd?, Right)? {
  claim Usd.read(word) is not none or every ending in spec_right_beginnings() {
    if word.lower_ascii().strip_suffix(ending) is some(number) and Usd.read(number) is not none {
      result is some((strike, right))
        and strike == Usd.read(number)
        and right == spec_partial_right(ending)
    }
  }

  claim if result is some((_, right)) { joins_right(word, right) }
  claim if Usd.read(word) is not none { result is none }
  claim if time.Date.parse(word) is not none { result is none }
  claim if spec_partial_right(word) is not none { result is none }

  if Usd.read(word) is not none { return none }

  lower = word.lower_ascii()
  for ending in ["c", "ca", "cal", "call", "p", "pu", "put"] {
    number = lower.strip_suffix(ending) else continue
    if number.is_empty() or not is_number(number) { return none }
    return (Usd.read(number), try parse_partial_right(ending))
  }

  none
}

// Whether a whole strike and a right begin at words[at], in two words or in one.
fn is_whole_strike(words: [Str], at: Size) -> Bool {
  word = words.get(at) else return false
  right_after_number(words, at) is not none or joined_strike_and_right(word) is not none
}

// If a whole series begins at words[at], returns its expiry.
fn expiry_after_underlying(words: [Str], at: Size) -> time.Date? {
  require at < words.size

  if is_whole_strike(words, at + 2) { time.Date.parse(words[at + 1]) } else { none }
}

fn condition_at(words: [Str], at: Size) -> Condition {
  require at < words.size
  claim every series: Series {
    if asks_for(series, words) { result.is_met_by(series) }
  }

  claim every series: Series {
    if result.is_met_by(series) { agrees_with_word(series, words, at) }
  }

  claim if Usd.read(words[at]) is some(strike)
      and words.get(at + 1) is some(next)
      and spec_partial_right(next) is some(right) {
    result == :strike_and_right(strike, right)
  }

  proof if words is [_, _, strike, _] { right_is_no_strike(strike) }

  word = words[at]
  if expiry_after_underlying(words, at) is some(expiry) {
    return :underlying_and_expiry(word.upper_ascii(), expiry)
  }

  if parse_partial_right(word) is some(right) {
    return if at == 0 { :right_or_underlying(right, word.upper_ascii()) } else { :right(right) }
  }

  if joined_strike_and_right(word) is some((strike, right)) {
    if at == 0 { return :joined(word.upper_ascii(), strike, right) }
    if at >= 2 and expiry_after_underlying(words, at - 2) is not none {
      return :strike_and_right(strike, right)
    }

    return :joined_later(word.upper_ascii(), strike, right)
  }

  if right_after_number(words, at) is some(right) {
    return :strike_and_right(Usd.read(word), right)
  }

  if at > 0 and expiry_after_underlying(words, at - 1) is not none { return :already_said }

  if is_number(word) { :begins_with(word.upper_ascii()) } else { :loose(word.upper_ascii()) }
}

// Returns the indexes of the series that match the words fuzzily, with the best first.
fn fuzzy_matches(held: [Series], words: [Str], expiry: time.Date) -> List<Size> {
  // They all have the same expiry, and its digits would match almost any strike, so it's left out
  // of both sides. A whole strike is left out too, since it needn't be spelled as it's printed.
  var terms = List<Str>()
  for at, word in words {
    if not begins_expiry(word, expiry) and not is_whole_strike(words, at) { terms.push(word) }
  }

  names = held.map(series => "{series.underlying} {series.strike} {series.right.name}")

  // A query with a capital letter would be case-sensitive.
  query = fuzzy.query(terms.join(" ").lower_ascii())
  query.best_match_indexes(names, names.size)
}

// Puts the series in the order of their fuzzy matches, which never decide what's found.
fn ranked(held: [Series], matches: [Size]) -> List<Series> {
  claim every series in result { held.has(series) }
  claim every series in held { result.has(series) }

  var places = held.map(series => (Int.max_value(), series))
  for place, index in matches {
    edit matched = places.get(index) else panic("a match is one of the series")
    matched.0 = place
  }

  places.sort_by_int(((place, _)) => place)
  places.map(((_, series)) => series)
}
