// The words and tables that the desk prints.
import time
import unicode
import ./book { Book }
import ./day { Day, Position, Terms }
import ./series { Series }

fn cutoff_status(terms: Terms, now: Moment) -> Text {
  cutoff = time.Timestamp.of(terms.cutoff)
  if now > terms.cutoff { return "The cutoff, {cutoff}, has passed." }

  seconds = (terms.cutoff - now).seconds()
  "The cutoff is {cutoff}, in {seconds / 3600}h {seconds / 60 % 60}m {seconds % 60}s."
}

pub fn heading(terms: Terms, now: Moment) -> Text {
  "Expiry {terms.expiry}, in the money from {terms.threshold}. {cutoff_status(terms, now)}"
}

fn money_status(day: Day, series: Series) -> Str {
  match day.is_in_the_money(series) {
    some(true) => "in the money"
    some(false) => "not in the money"
    none => "no price"
  }
}

// Returns a table of these series of the account's, in the order given.
pub fn positions_table(book: Book, account: Str, listed: [Series]) -> Text {
  day = book.day.value
  var rows: List<List<Text>> = [["Series", "Long", "Close", "Intrinsic", "Status"]]
  for series in listed {
    close = day.closes.get(series.underlying)
    rows.push([
      series.name(),
      "{day.long(Position { account, series })}",
      close.map(price => "{price}") else "-",
      close.map(price => "{series.intrinsic_value(price)}") else "-",
      money_status(day, series),
    ])
  }

  unicode.format_table(rows, [:left, :right, :right, :right]).trim_end()
}
