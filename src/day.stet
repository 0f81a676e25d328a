// The facts of one expiration day, which the desk reads from three CSV files and never changes.
import csv
import time
import unicode
import ./series { Capitals, Name, Price, Series, Threshold, is_in_capitals, parse_right }

pub const terms_file = "day.csv"
pub const prices_file = "prices.csv"
pub const positions_file = "positions.csv"

const multiplier_column = "multiplier"
const byte_order_mark = "\u{feff}"

pub type Held = Int where it >= 0, "can't be negative"
pub data Position { account: Capitals, series: Series }

// How many shares one contract is for.
pub type Multiplier = Int where it >= 1, "must be 1 or more"
const usual_multiplier = 100

pub data Holding { long: Held, multiplier: Multiplier }

// `cutoff_text` is the cutoff as the file gives it, in the desk's own time zone.
pub data Terms { expiry: time.Date, cutoff: Moment, cutoff_text: Text, threshold: Threshold }
pub data Day { terms: Terms, closes: Map<Capitals, Price>, holdings: Map<Position, Holding> }

pub fn Position.name(self) -> Text { "{@account} {@series.name()}" }

pub fn Day.long(self, position: Position) -> Held { @holdings.get(position)?.long else 0 }

// Returns none if the underlying has no closing price.
pub fn Day.is_in_the_money(self, series: Series) -> Bool? {
  close = try @closes.get(series.underlying)
  series.is_in_the_money(close, @terms.threshold)
}

// Orders series by underlying, then strike, with calls before puts.
pub fn listing_order(series: Series) -> (Str, Int, Int) {
  (series.underlying[..], series.strike.units, Int(series.right))
}

fn Day.is_expiring(self, position: Position, holding: Holding) -> Bool {
  holding.long > 0 and position.series.expiry == @terms.expiry
}

// Returns the accounts that are long in a series that expires on the day, in order.
pub fn Day.expiring_accounts(self) -> List<Text> {
  var accounts = Set<Text>()
  for position, holding in @holdings {
    if @is_expiring(position, holding) { accounts.add(position.account) }
  }

  accounts.keys().sorted()
}

// Returns the positions that are held long and expire on the day, in the file's order.
pub fn Day.expiring_positions(self) -> List<Position> {
  claim every position: Position {
    result.count_of(position)
      == if holds_expiring(self, position.account, position.series) { 1 } else { 0 }
  }

  var found = List<Position>()
  for position, holding in @holdings {
    if @is_expiring(position, holding) { found.push(position) }
  }

  found
}

// The account is long in the series, and it expires on the day.
pub spec fn holds_expiring(day: Day, account: Capitals, series: Series) -> Bool {
  (day.holdings.get(Position { account, series })?.long else 0) > 0
    and series.expiry == day.terms.expiry
}

// Returns the series that expire on the day and that the account holds long, in listing order.
pub fn Day.expiring_series(self, account: Capitals) -> List<Series> {
  claim every series: Series { result.has(series) == holds_expiring(self, account, series) }

  var found = List<Series>()
  for position, holding in @holdings {
    invariant every series: Series {
      found.has(series)
        == (holds_expiring(self, account, series) and not _rest.has(Position { account, series }))
    }

    if position.account == account and @is_expiring(position, holding) {
      found.push(position.series)
    }
  }

  found.sort_by(series => listing_order(series))
  found
}

// Text that doesn't stop in the middle of a line.
pub type WholeLines = Text where it.is_empty() or it.ends_with("\n")

// A file that the desk can't rely on, and why.
pub data BadFile { name: Text, reason: Text }

pub BadFile is Shown {
  fn text(self) -> Text { "{@name}: {@reason}" }
}

// The cutoff is read as text, so that a time with no offset is refused and not taken for UTC.
data TermsRow { expiry: time.Date, cutoff: Text, threshold: Threshold }
data PriceRow { underlying: Name, close: Price }

data PositionRow {
  account: Name,
  underlying: Name,
  expiry: time.Date,
  strike: Price,
  right: Text,
  long: Held,
  multiplier: Multiplier?,
}

TermsRow is csv.Csv
PriceRow is csv.Csv
PositionRow is csv.Csv

pub fn decode_rows<T: csv.Csv + Owned>(name: Str, text: Str, allow_missing: [Str] = []) -> List<T> {
  csv.decode<T>(text, ',', csv.RecordOptions { trim_cells: true, allow_missing }) catch e {
    fail BadFile { name, reason: "{e}" }
  }
}

fn parse_terms(text: Str) -> Terms {
  claim if succeeds {
    decode_rows<TermsRow>(terms_file, text) is [row]
      and (result.expiry, result.threshold) == (row.expiry, row.threshold)
      and time.parse(row.cutoff) == result.cutoff
      and result.cutoff_text == row.cutoff
  }

  rows = decode_rows<TermsRow>(terms_file, text)
  [row] = rows else fail BadFile { name: terms_file, reason: "must have one row below its header" }
  cutoff = time.parse(row.cutoff) else fail BadFile {
    name: terms_file,
    reason: "the cutoff must be a time with an offset, such as 2030-01-18T17:30:00-05:00",
  }

  Terms { expiry: row.expiry, cutoff, cutoff_text: row.cutoff, threshold: row.threshold }
}

fn parse_closes(text: Str) -> Map<Capitals, Price> {
  // There's one close for each row, and it's that row's.
  claim if succeeds {
    rows = decode_rows<PriceRow>(prices_file, text)
    result.size == rows.size and every at, close in result.entry_list() {
      is_in_capitals(rows[at].underlying, close.key) and close.value == rows[at].close
    }
  }

  var closes = Map<Capitals, Price>()
  for row in decode_rows<PriceRow>(prices_file, text) {
    underlying = row.underlying.upper_ascii()
    if closes.has(underlying) {
      fail BadFile { name: prices_file, reason: "{underlying} is listed twice" }
    }

    closes[underlying] = row.close
  }

  closes
}

// The column is optional, so one whose heading was spelled another way would be ignored. This
// returns the file with each such heading spelled plainly, and with its rows on the same lines.
fn with_plain_multiplier(text: Str) -> Text {
  header = csv.named_reader(text, ',')
  var changes = List<csv.Change>(), lost_breaks = ""
  for column, heading in header.names {
    if heading != multiplier_column and unicode.trim(heading).lower_ascii() == multiplier_column {
      changes.push(:set(header.row_number, column, multiplier_column))
      lost_breaks.add("\n".repeat(heading.count("\n")))
    }
  }

  if changes.is_empty() { return text }
  respelled = csv.with_changes(text, csv.Writer.for_programs(','), changes)
  lost_breaks + respelled.trim_prefix(byte_order_mark)
}

fn position_rows(text: Str) -> List<PositionRow> {
  plain = with_plain_multiplier(text) catch e {
    fail BadFile { name: positions_file, reason: "{e}" }
  }

  decode_rows<PositionRow>(positions_file, plain, allow_missing: [multiplier_column])
}

spec fn is_listed_in(position: Position, row: PositionRow) -> Bool {
  series = position.series
  is_in_capitals(row.account, position.account)
    and is_in_capitals(row.underlying, series.underlying)
    and (series.expiry, series.strike) == (row.expiry, row.strike)
    and parse_right(row.right) == series.right
}

fn parse_holdings(text: Str) -> Map<Position, Holding> {
  // There's one position for each row, with just that row's long position and multiplier.
  claim if succeeds {
    rows = position_rows(text)
    result.size == rows.size and every at, held in result.entry_list() {
      is_listed_in(held.key, rows[at])
        and held.value.long == rows[at].long
        and held.value.multiplier == (rows[at].multiplier else 100)
    }
  }

  var holdings = Map<Position, Holding>()
  for row in position_rows(text) {
    account = row.account.upper_ascii()
    underlying = row.underlying.upper_ascii()
    right = parse_right(row.right) else fail BadFile {
      name: positions_file,
      reason: "{account} {underlying} {row.expiry} {row.strike}: the right must be call or put",
    }

    series = Series { underlying, expiry: row.expiry, strike: row.strike, right }
    position = Position { account, series }

    // Adding up a repeated row could let the account instruct contracts that it doesn't hold.
    if holdings.has(position) {
      fail BadFile { name: positions_file, reason: "{position.name()} is listed twice" }
    }

    holdings[position] = Holding {
      long: row.long,
      multiplier: row.multiplier else usual_multiplier,
    }
  }

  holdings
}

// The contents of a day's files.
pub data DayFiles { terms: Text, prices: Text, positions: Text }

pub fn DayFiles.parse(self) -> Day {
  claim if succeeds {
    result.terms == parse_terms(@terms)
      and identical(result.closes, parse_closes(@prices))
      and identical(result.holdings, parse_holdings(@positions))
  }

  Day {
    terms: parse_terms(@terms),
    closes: parse_closes(@prices),
    holdings: parse_holdings(@positions),
  }
}
