// What the clearing house is told: how many contracts of each series are exercised.
import csv
import time
import ./book { Book }
import ./day { Day, Position, listing_order }
import ./outcomes { split_of }
import ./series { Price, Right, Series }

pub const clearing_file = "clearing.csv"

pub type ClearingRefusal = before_cutoff | no_price(underlyings: List<Text>) | changed

// The totals are wide enough for any number of accounts.
data Row {
  underlying: Text,
  expiry: time.Date,
  strike: Price,
  right: Right,
  long: i128,
  automatic: i128,
  exercised: i128,
}

Row is csv.Csv

// The file's text, with the number of its series and of the contracts that are exercised.
pub data Clearing { text: Text, series: Int, exercised: i128 }

// What the clerk is asked about: the bytes that the file holds, and the text to take their place.
pub data Replacement { earlier: List<u8>, text: Text }

fn unpriced_underlyings(day: Day, positions: [Position]) -> List<Text> {
  var unpriced = Set<Text>()
  for position in positions {
    underlying = position.series.underlying
    if not day.closes.has(underlying) { unpriced.add(underlying) }
  }

  unpriced.keys().sorted()
}

fn total_exercised(book: Book, positions: [Position]) -> i128 {
  var total: i128 = 0
  for position in positions { total += split_of(book, position).exercised }
  total
}

fn row_of(book: Book, series: Series, positions: [Position]) -> Row {
  var long: i128 = 0
  for position in positions { long += book.day.long(position) }

  Row {
    underlying: series.underlying,
    expiry: series.expiry,
    strike: series.strike,
    right: series.right,
    long,
    automatic: if book.day.is_in_the_money(series) == true { long } else { 0 },
    exercised: total_exercised(book, positions),
  }
}

fn encode(rows: [Row]) -> Text {
  var writer = csv.Writer.for_programs(',', line_ending: :lf)
  writer.write_header<Row>()
  for row in rows {
    writer.write_record(row) catch _ { panic("a row fits its own header") }
  }

  writer.take_text()
}

// Fails with a ClearingRefusal while the book can't give final figures.
pub fn Clearing.new(book: Book, now: Moment) -> Clearing {
  if now <= book.day.terms.cutoff { fail ClearingRefusal.before_cutoff }

  var positions = book.day.expiring_positions()
  unpriced = unpriced_underlyings(book.day.value, positions)
  if not unpriced.is_empty() { fail ClearingRefusal.no_price(unpriced) }

  positions.sort_by(position => listing_order(position.series))
  rows = positions
    .group_by(position => position.series)
    .map((series, held) => row_of(book, series, held))

  Clearing { text: encode(rows), series: rows.size, exercised: total_exercised(book, positions) }
}
