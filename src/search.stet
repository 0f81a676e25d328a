// Finds an account's series from a few typed letters or digits.
import extra/fuzzy
import ./day { Day }
import ./series { Series }

// Returns the account's expiring series that match what was typed, with the best first.
pub fn matching_series(day: Day, account: Str, typed: Str) -> List<Series> {
  held = day.expiring_series(account)

  // They all have the same expiry, and its digits would match almost any strike, so it's left out
  // of both sides.
  expiry = "{day.terms.expiry}"
  terms = typed.words().filter(word => not (word.has('-') and expiry.starts_with(word)))
  names = held.map(series => "{series.underlying} {series.strike} {series.right.name}")

  // A query with a capital letter would be case-sensitive.
  query = fuzzy.query(terms.join(" ").lower_ascii())
  query.best_match_indexes(names, names.size).map(index => held[index])
}
