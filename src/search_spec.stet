// What a search may find and what it has to find, stated apart from the code that does it.
part of search

spec fn spec_right_beginnings() -> [Str] { ["c", "ca", "cal", "call", "p", "pu", "put"] }

// The right that the word is, or is the beginning of.
spec fn spec_partial_right(word: Str) -> Right? {
  lower = word.lower_ascii()
  if not spec_right_beginnings().has(lower) { return none }
  if lower.starts_with("c") { :call } else { :put }
}

// Wherever the words read as a strike and a right, or as a whole series, this series is what they
// say. That includes all that a command would read so.
spec fn agrees_with(series: Series, words: [Str]) -> Bool {
  (every at in 0..words.size - 1 {
    if Usd.read(words[at]) is some(strike) and spec_partial_right(words[at + 1]) is some(right) {
      series.strike == strike and series.right == right
    }
  })
    and (every at in 0..words.size - 3 {
      if time.Date.parse(words[at + 1]) is some(expiry)
          and Usd.read(words[at + 2]) is not none
          and spec_partial_right(words[at + 3]) is not none {
        is_in_capitals(words[at], series.underlying) and series.expiry == expiry
      }
    })
    and (every at in 0..words.size - 3 {
      if parse_series(words[at..at + 4]) is some(named) { series == named }
    })
    and every at in 0..words.size { agrees_with_word(series, words, at) }
}

// A word such as "40c" is the series' strike and right, unless it begins the underlying. It can't
// do that at the end of a whole series, and after the first word it still gives the right.
spec fn agrees_with_word(series: Series, words: [Str], at: Size) -> Bool {
  require at < words.size

  word = words[at]
  ends_whole_series = at >= 2 and time.Date.parse(words[at - 1]) is not none
  if Usd.read(word) is not none { return true }  // It's a strike alone.
  every ending in spec_right_beginnings() {
    if word.lower_ascii().strip_suffix(ending) is some(number)
        and Usd.read(number) is some(strike) {
      has_right = series.right == spec_partial_right(ending)
      (series.strike == strike and has_right)
        or (series.underlying.starts_with(word.upper_ascii())
          and (at == 0
            or spec_starts_whole_series(words, at)
            or (has_right and not ends_whole_series)))
    }
  }
}

// The word is a number and then this right, or its beginning, as "40c" is.
spec fn joins_right(word: Str, right: Right) -> Bool {
  any ending in spec_right_beginnings() {
    word.lower_ascii().strip_suffix(ending) is some(number)
      and is_number(number)
      and spec_partial_right(ending) == right
  }
}

// An expiry, a strike and a right follow words[at], which makes it a whole series' underlying.
spec fn spec_starts_whole_series(words: [Str], at: Size) -> Bool {
  if at >= words.size - 2 or time.Date.parse(words[at + 1]) is none { return false }

  strike = words[at + 2]
  joins_right(strike, :call)
    or joins_right(strike, :put)
    or (is_number(strike)
      and words.get(at + 3) is some(right)
      and spec_partial_right(right) is not none)
}

// Every right that was typed is the series' own, unless the word could be its underlying: as the
// first word, or in a whole series.
spec fn keeps_rights(series: Series, words: [Str]) -> Bool {
  every at, word in words {
    if spec_partial_right(word) is some(right) {
      series.right == right
        or (at == 0 and series.underlying.starts_with(word.upper_ascii()))
        or (spec_starts_whole_series(words, at) and series.underlying == word.upper_ascii())
    }
  }
}

// The words ask for the series in full, by its strike with or without its right, or by being empty.
spec fn asks_for(series: Series, words: [Str]) -> Bool {
  match words {
    [] => true
    [number] => Usd.read(number) is not none and "{series.strike}".starts_with(number)
    [strike, right] =>
      Usd.read(strike) == series.strike and spec_partial_right(right) == series.right
    [underlying, expiry, strike, right] => is_in_capitals(underlying, series.underlying)
      and time.Date.parse(expiry) == series.expiry
      and Usd.read(strike) == series.strike
      and spec_partial_right(right) == series.right
    else => false
  }
}

proof fn right_is_no_strike(word: Str) {
  claim if spec_partial_right(word) is not none { Usd.read(word) is none }
}

spec fn is_word(text: [u8]) -> Bool {
  text.size > 0 and every byte in text { byte > ' ' }
}

proof fn first_word(word: [u8], rest: [u8]) {
  require is_word(word)
  claim word.word_list() == [word]
  claim (word + " " + rest).word_list() == [word] + rest.word_list()
}

// A held series' own name finds that series, and no other.
pub proof fn found_by_own_name(day: Day, account: Capitals, series: Series, name: Str) {
  require holds_expiring(day, account, series)
  require series.name() returns _, name == series.name()
  claim if matching_series(day, account, name) returns found {
    found.has(series) and every other in found { other == series }
  }

  expiry = "{series.expiry}"
  strike = "{series.strike}"
  right = series.right.name
  prove is_word(expiry)
  prove is_word(strike)
  prove is_word(right)
  first_word(right, [])
  first_word(strike, right)
  first_word(expiry, strike + " " + right)
  first_word(series.underlying, expiry + " " + strike + " " + right)
  prove name.word_list() == [series.underlying, expiry, strike, right]
  prove time.Date.parse(expiry) == series.expiry
  prove Usd.read(strike) == series.strike
  prove asks_for(series, name.words().list())
}
