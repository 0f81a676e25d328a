// Finds an account's series from a few typed letters or digits.
import extra/fuzzy
import ./day { Day }
import ./series { Series, Usd, parse_right, parse_series }

// Wherever a command would read the words as a strike and a right, or as a whole series, this
// series is what they say.
spec fn agrees_with(series: Series, words: [Str]) -> Bool {
  (every at in 0..words.size - 1 {
    if Usd.read(words[at]) is some(strike) and parse_right(words[at + 1]) is some(right) {
      series.strike == strike and series.right == right
    }
  })
    and every at in 0..words.size - 3 {
      if parse_series(words[at..at + 4]) is some(named) { series == named }
    }
}

// Returns the account's expiring series that match what was typed, with the best first.
pub fn matching_series(day: Day, account: Str, typed: Str) -> List<Series> {
  claim every series in result { agrees_with(series, typed.words().list()) }

  held = day.expiring_series(account)

  // They all have the same expiry, and its digits would match almost any strike, so it's left out
  // of both sides.
  expiry = "{day.terms.expiry}"
  terms = typed.words().filter(word => not (word.has('-') and expiry.starts_with(word)))
  names = held.map(series => "{series.underlying} {series.strike} {series.right.name}")

  // A query with a capital letter would be case-sensitive.
  query = fuzzy.query(terms.join(" ").lower_ascii())
  query.best_match_indexes(names, names.size).map(index => held[index])
}
