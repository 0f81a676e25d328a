// What the clearing house is told: how many contracts of each series are exercised.
import csv
import time
import ./book { Book, long_in }
import ./day { Day, Position, holds_expiring, listing_order }
import ./outcomes { exercised_in, is_automatic, split_of }
import ./series { Price, Right, Series }

pub const clearing_file = "clearing.csv"

pub type ClearingRefusal = before_cutoff | no_price(underlyings: List<Text>) | changed

// The totals are wide enough for any number of accounts.
data Row {
  underlying: Text,
  expiry: time.Date,
  strike: Price,
  right: Right,
  long: i128,
  automatic: i128,
  exercised: i128,
}

Row is csv.Csv

// The file's text, with the number of its series and of the contracts that are exercised.
pub data Clearing { text: Text, series: Int, exercised: i128 }

// What the clerk is asked about: the bytes that the file holds, and the text to take their place.
pub data Replacement { earlier: List<u8>, text: Text }

fn unpriced_underlyings(day: Day, positions: [Position]) -> List<Text> {
  claim result.is_empty() == positions.all(each => day.closes.has(each.series.underlying))

  var unpriced = Set<Text>()
  for done, position in positions {
    invariant unpriced.is_empty()
      == positions[..done].all(each => day.closes.has(each.series.underlying))

    underlying = position.series.underlying
    if not day.closes.has(underlying) { unpriced.add(underlying) }
  }

  unpriced.keys().sorted()
}

fn total_exercised(book: Book, positions: [Position]) -> i128 {
  claim result == positions.sum(each => exercised_in(book, each))

  var total: i128 = 0
  for position in positions { total += split_of(book, position).exercised }
  total
}

spec fn is_for(row: Row, series: Series) -> Bool {
  row.underlying == series.underlying
    and (row.expiry, row.strike, row.right) == (series.expiry, series.strike, series.right)
}

spec fn adds_up(row: Row, book: Book, series: Series, positions: [Position]) -> Bool {
  is_for(row, series)
    and row.long == positions.sum(each => long_in(book.day.value, each))
    and row.automatic == (if is_automatic(book.day.value, series) { row.long } else { 0 })
    and row.exercised == positions.sum(each => exercised_in(book, each))
}

fn row_of(book: Book, series: Series, positions: [Position]) -> Row {
  claim adds_up(result, book, series, positions)

  // The clearing house is never told to exercise more contracts than are held.
  claim 0 <= result.exercised <= result.long

  var long: i128 = 0
  for position in positions { long += book.day.long(position) }

  Row {
    underlying: series.underlying,
    expiry: series.expiry,
    strike: series.strike,
    right: series.right,
    long,
    automatic: if book.day.is_in_the_money(series) == true { long } else { 0 },
    exercised: total_exercised(book, positions),
  }
}

fn by_series(day: Day) -> Map<Series, List<Position>> {
  // Each expiring position is counted once, under its own series, and nothing else is counted.
  claim every series, positions in result {
    every position: Position {
      belongs = position.series == series and holds_expiring(day, position.account, series)
      positions.count_of(position) == if belongs { 1 } else { 0 }
    }
  }

  claim every position: Position {
    if holds_expiring(day, position.account, position.series) { result.has(position.series) }
  }

  claim every _, positions in result { not positions.is_empty() }

  var positions = day.expiring_positions()
  positions.sort_by(position => listing_order(position.series))
  positions.group_by(position => position.series)
}

fn encode(rows: [Row]) -> Text {
  var writer = csv.Writer.for_programs(',', line_ending: :lf)
  writer.write_header<Row>()
  for row in rows {
    writer.write_record(row) catch _ { panic("a row fits its own header") }
  }

  writer.take_text()
}

// Fails with a ClearingRefusal while the book can't give final figures.
pub fn Clearing.new(book: Book, now: Moment) -> Clearing {
  claim succeeds
    == (now > book.day.terms.cutoff and every position: Position {
      if holds_expiring(book.day.value, position.account, position.series) {
        book.day.closes.has(position.series.underlying)
      }
    })

  // The text has one row for each series, which adds up its positions, and no other rows.
  claim if succeeds {
    last by_series(book.day.value) returned held
      and last encode(rows) returned text
      and result.text == text
      and result.series == rows.size
      and rows.size == held.size
      and every at, each in held.entry_list() { adds_up(rows[at], book, each.key, each.value) }
  }

  claim if succeeds {
    result.exercised == book.day.expiring_positions().sum(each => exercised_in(book, each))
  }

  if now <= book.day.terms.cutoff { fail ClearingRefusal.before_cutoff }

  positions = book.day.expiring_positions()
  unpriced = unpriced_underlyings(book.day.value, positions)
  if not unpriced.is_empty() { fail ClearingRefusal.no_price(unpriced) }

  rows = by_series(book.day.value).map((series, held) => row_of(book, series, held))
  Clearing { text: encode(rows), series: rows.size, exercised: total_exercised(book, positions) }
}
