// The record of every entry that was accepted, oldest first, as CSV.
import csv
import time
import ./book { Contracts, Entry, Instruction }
import ./day { BadFile, Position, decode_rows }
import ./series { Price, Right, Series, is_in_capitals, parse_name }

pub const journal_file = "instructions.csv"

type Action = do_not_exercise | exercise_anyway | withdraw

data Row {
  accepted_at: Moment,
  account: Text,
  underlying: Text,
  expiry: time.Date,
  strike: Price,
  right: Right,
  action: Action,
  contracts: Contracts?,
}

Row is csv.Csv { is_saved = true }

// The row and the entry say the same, apart from the case of the row's names.
spec fn records(row: Row, entry: Entry) -> Bool {
  series = entry.position.series
  row.accepted_at == entry.at
    and is_in_capitals(row.account, entry.position.account)
    and is_in_capitals(row.underlying, series.underlying)
    and (row.expiry, row.strike, row.right) == (series.expiry, series.strike, series.right)
    and row.contracts == entry.instruction?.contracts
    and row.action.name == (entry.instruction?.advice.name else "withdraw")
}

fn row_of(entry: Entry) -> Row {
  claim records(result, entry)

  series = entry.position.series
  Row {
    accepted_at: entry.at,
    account: entry.position.account,
    underlying: series.underlying,
    expiry: series.expiry,
    strike: series.strike,
    right: series.right,
    action: match entry.instruction?.advice {
      some(:do_not_exercise) => :do_not_exercise
      some(:exercise_anyway) => :exercise_anyway
      none => :withdraw
    },
    contracts: entry.instruction?.contracts,
  }
}

fn entry_of(row: Row) -> Entry {
  claim if succeeds { records(row, result) }

  // The file may have been edited by hand, so its names are read as those in the day's files are.
  (some(account), some(underlying)) = (parse_name(row.account), parse_name(row.underlying))
    else fail BadFile {
      name: journal_file,
      reason: "\"{row.account}\" and \"{row.underlying}\" must each be one word in ASCII",
    }

  series = Series { underlying, expiry: row.expiry, strike: row.strike, right: row.right }
  position = Position { account, series }
  instruction: Instruction? = match (row.action, row.contracts) {
    (:do_not_exercise, some(contracts)) => Instruction { advice: :do_not_exercise, contracts }
    (:exercise_anyway, some(contracts)) => Instruction { advice: :exercise_anyway, contracts }
    (:withdraw, none) => none
    else => fail BadFile {
      name: journal_file,
      reason: "{position.name()}: an instruction needs its contracts, and a withdrawal has none",
    }
  }

  Entry { at: row.accepted_at, position, instruction }
}

// The text of a journal with no entries.
pub fn empty() -> Text { csv.column_names<Row>().join(",") + "\n" }

// Returns the names in the journal's header. Someone may have reordered them, or added others.
fn columns_of(text: Str) -> List<Text> {
  reader = csv.named_reader(text, ',') catch e {
    fail BadFile { name: journal_file, reason: "{e}" }
  }

  reader.names
}

fn header_line(columns: [Text]) -> Text {
  var line = ""
  csv.add_exact_row(edit line, columns, ',')
  line
}

fn unusable_header() -> BadFile {
  BadFile { name: journal_file, reason: "needs the columns {empty().trim_end()}" }
}

// Returns the journal's text with one more row, which leaves any columns of other people's empty.
pub fn with_entry(text: Str, entry: Entry) -> Text {
  claim before csv.Writer.write_record<Row>(_, row) { records(row, entry) }
  claim if succeeds {
    csv.Writer.write_record<Row>.calls.size == 1
      and csv.Writer.write_record<Row> never failed
      and last csv.Writer.take_text returned row
      and (result == text + row or result == text + "\n" + row)
      and result[..result.size - row.size].ends_with("\n")
  }

  // Under the journal's header, the row is read as just that entry.
  claim if succeeds {
    last csv.Writer.take_text returned row
      and decode(header_line(columns_of(text)) + row) == [entry]
  }

  columns = columns_of(text)
  var writer = csv.Writer.for_programs(',', line_ending: :lf)
  writer.use_header(columns.map(name => copy name.trim_chars(ascii_set(" \t"))))
  writer.write_record(row_of(entry)) catch _ { fail unusable_header() }
  row = writer.take_text()

  // Some faults in a header only show once it has a row.
  read_back = decode(header_line(columns) + row) catch _ { fail unusable_header() }
  if read_back != [entry] { fail unusable_header() }

  if text.ends_with("\n") { text + row } else { text + "\n" + row }
}

pub fn decode(text: Str) -> List<Entry> {
  // No row is skipped, and the entries keep the rows' order.
  claim if succeeds {
    rows = decode_rows<Row>(journal_file, text)
    result.size == rows.size and every at, row in rows { records(row, result[at]) }
  }

  decode_rows<Row>(journal_file, text).map(row => entry_of(row))
}
