// The record of every entry that was accepted, oldest first, as CSV.
import csv
import time
import ./book { Contracts, Entry, Instruction }
import ./day { BadFile, Position, WholeLines, decode_rows }
import ./series { Price, Right, Series, is_in_capitals, parse_name }

pub const journal_file = "instructions.csv"

type Action = do_not_exercise | exercise_anyway | withdraw

data Row {
  accepted_at: Moment,
  account: Text,
  underlying: Text,
  expiry: time.Date,
  strike: Price,
  right: Right,
  action: Action,
  contracts: Contracts?,
}

Row is csv.Csv { is_saved = true }

// The row and the entry say the same, apart from the case of the row's names.
spec fn records(row: Row, entry: Entry) -> Bool {
  series = entry.position.series
  row.accepted_at == entry.at
    and is_in_capitals(row.account, entry.position.account)
    and is_in_capitals(row.underlying, series.underlying)
    and (row.expiry, row.strike, row.right) == (series.expiry, series.strike, series.right)
    and row.contracts == entry.instruction?.contracts
    and row.action.name == (entry.instruction?.advice.name else "withdraw")
}

fn row_of(entry: Entry) -> Row {
  claim records(result, entry)

  series = entry.position.series
  Row {
    accepted_at: entry.at,
    account: entry.position.account,
    underlying: series.underlying,
    expiry: series.expiry,
    strike: series.strike,
    right: series.right,
    action: match entry.instruction?.advice {
      some(:do_not_exercise) => :do_not_exercise
      some(:exercise_anyway) => :exercise_anyway
      none => :withdraw
    },
    contracts: entry.instruction?.contracts,
  }
}

fn entry_of(row: Row) -> Entry {
  claim if succeeds { records(row, result) }

  // The file may have been edited by hand, so its names are read as those in the day's files are.
  (some(account), some(underlying)) = (parse_name(row.account), parse_name(row.underlying))
    else fail BadFile {
      name: journal_file,
      reason: "\"{row.account}\" and \"{row.underlying}\" must each be one word in ASCII",
    }

  series = Series { underlying, expiry: row.expiry, strike: row.strike, right: row.right }
  position = Position { account, series }
  instruction: Instruction? = match (row.action, row.contracts) {
    (:do_not_exercise, some(contracts)) => Instruction { advice: :do_not_exercise, contracts }
    (:exercise_anyway, some(contracts)) => Instruction { advice: :exercise_anyway, contracts }
    (:withdraw, none) => none
    else => fail BadFile {
      name: journal_file,
      reason: "{position.name()}: an instruction needs its contracts, and a withdrawal has none",
    }
  }

  Entry { at: row.accepted_at, position, instruction }
}

// The text of a journal with no entries.
pub fn empty() -> WholeLines { csv.column_names<Row>().join(",") + "\n" }

// Returns the names in the journal's header. Someone may have reordered them, or added others.
fn columns_of(text: Str) -> List<Text> {
  reader = csv.named_reader(text, ',') catch e {
    fail BadFile { name: journal_file, reason: "{e}" }
  }

  reader.names
}

// Reads rows that are to come after the journal's text, without parsing those that it has.
fn decode_below(text: WholeLines, rows: Str) -> List<Entry> {
  var header = ""
  csv.add_exact_row(edit header, columns_of(text), ',')
  decode(header + rows)
}

fn unusable_header() -> BadFile {
  BadFile { name: journal_file, reason: "needs the columns {empty().trim_end()}" }
}

// `longer` is the text and then a row, which is read as just that entry under the text's header.
pub spec fn adds_entry(text: WholeLines, entry: Entry, longer: Str) -> Bool {
  longer.strip_prefix(text) is some(row)
    and decode_below(text, row) returns added
    and added == [entry]
}

// Returns the journal's text with one more row, which leaves any columns of other people's empty.
pub fn with_entry(text: WholeLines, entry: Entry) -> WholeLines {
  claim before csv.Writer.write_record<Row>(_, row) { records(row, entry) }
  claim if succeeds {
    csv.Writer.write_record<Row>.calls.size == 1
      and csv.Writer.write_record<Row> never failed
      and last csv.Writer.take_text returned row
      and result == text + row
  }

  claim if succeeds { adds_entry(text, entry, result) }

  var writer = csv.Writer.for_programs(',', line_ending: :lf)
  writer.use_header(columns_of(text).map(name => copy name.trim_chars(ascii_set(" \t"))))
  writer.write_record(row_of(entry)) catch _ { fail unusable_header() }
  row = writer.take_text()

  // Some faults in a header only show once it has a row.
  read_back = decode_below(text, row) catch _ { fail unusable_header() }
  if read_back != [entry] { fail unusable_header() }

  // The text may be long, and `text + row` would copy it and then move it to make room for the row.
  var longer = ""
  longer.reserve(text.size + row.size)
  longer.add(text)
  longer.add(row)
  WholeLines.of(longer) else panic("the writer ends its row with a line ending")
}

pub fn decode(text: Str) -> List<Entry> {
  // No row is skipped, and the entries keep the rows' order.
  claim if succeeds {
    rows = decode_rows<Row>(journal_file, text)
    result.size == rows.size and every at, row in rows { records(row, result[at]) }
  }

  decode_rows<Row>(journal_file, text).map(row => entry_of(row))
}

// The journal as a desk has seen it: the text that it last read or saved, and that text's entries.
pub type Journal { pub readonly text: WholeLines, pub readonly entries: List<Entry> }

pub fn Journal.new(take text: WholeLines) -> Journal {
  claim if succeeds {
    result.text == old text and result.entries == decode(old text)
  }

  Journal { entries: decode(text), text }
}

// Takes in an entry that this desk has saved.
pub fn Journal.push(edit self, entry: Entry, take text: WholeLines) {
  proved require adds_entry(@text, entry, text)
  claim @text == old text and @entries == old @entries + [entry]

  @entries.push(entry)
  @text = text
}

// The journal no longer has an entry for this position where the desk saw it.
pub data LostEntry { position: Position }

pub LostEntry is Shown {
  fn text(self) -> Text {
    "{journal_file} has lost or changed an entry for {@position.name()}. "
      + "Put it back, or restart the desk to go on without it"
  }
}

// Moves on to the journal's latest text, unless that's damaged or has lost an entry.
pub fn Journal.catch_up(edit self, take text: WholeLines) {
  claim if succeeds { @text == old text and @entries.starts_with(old @entries) }
  claim if fails { identical(self, old self) }

  // The entries are the whole text's, or the earlier text's and then those of the rows after it.
  // That the two come to the same is only tested, since csv's claims don't say what a row decodes
  // to.
  claim if succeeds {
    if old text == old @text {
      @entries == old @entries
    } else if last decode_below(earlier, rows) returned added {
      earlier == old @text and @text == earlier + rows and @entries == old @entries + added
    } else {
      @entries == decode(@text)
    }
  }

  if text == @text { return }
  if text.strip_prefix(@text) is some(rows) {
    // A fault is reported from the whole text, which gives its true line.
    added = decode_below(@text, rows) catch _ { return @read_whole(text) }
    @entries.append(added)
    @text = text
  } else {
    @read_whole(text)
  }
}

fn Journal.read_whole(edit self, take text: WholeLines) {
  claim if succeeds { @text == old text and @entries == decode(@text) }
  claim if last decode returned entries { succeeds == entries.starts_with(old @entries) }

  entries = decode(text)
  for at, entry in @entries {
    if entries.get(at) != entry { fail LostEntry { position: entry.position } }
  }

  self = Journal { text, entries }
}
