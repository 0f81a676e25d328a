// The record of every entry that was accepted, oldest first, as CSV.
import csv
import time
import ./book { Contracts, Entry, Instruction }
import ./day { BadFile, Name, Position, decode_rows }
import ./series { Price, Right, Series }

pub const journal_file = "instructions.csv"

type Action = do_not_exercise | exercise_anyway | withdraw

data Row {
  accepted_at: Moment,
  account: Text,
  underlying: Text,
  expiry: time.Date,
  strike: Price,
  right: Right,
  action: Action,
  contracts: Contracts?,
}

Row is csv.Csv { is_saved = true }

fn row_of(entry: Entry) -> Row {
  series = entry.position.series
  Row {
    accepted_at: entry.at,
    account: entry.position.account,
    underlying: series.underlying,
    expiry: series.expiry,
    strike: series.strike,
    right: series.right,
    action: match entry.instruction?.advice {
      some(:do_not_exercise) => :do_not_exercise
      some(:exercise_anyway) => :exercise_anyway
      none => :withdraw
    },
    contracts: entry.instruction?.contracts,
  }
}

fn entry_of(row: Row) -> Entry {
  // The file may have been edited by hand, so its names are read as those in the day's files are.
  if Name.of(row.account) is none or Name.of(row.underlying) is none {
    fail BadFile {
      name: journal_file,
      reason: "\"{row.account}\" and \"{row.underlying}\" must each be one word in ASCII",
    }
  }

  series = Series {
    underlying: row.underlying.upper_ascii(),
    expiry: row.expiry,
    strike: row.strike,
    right: row.right,
  }

  position = Position { account: row.account.upper_ascii(), series }
  instruction: Instruction? = match (row.action, row.contracts) {
    (:do_not_exercise, some(contracts)) => Instruction { advice: :do_not_exercise, contracts }
    (:exercise_anyway, some(contracts)) => Instruction { advice: :exercise_anyway, contracts }
    (:withdraw, none) => none
    else => fail BadFile {
      name: journal_file,
      reason: "{position.name()}: an instruction needs its contracts, and a withdrawal has none",
    }
  }

  Entry { at: row.accepted_at, position, instruction }
}

pub fn encode(entries: [Entry]) -> Text {
  var writer = csv.Writer.for_programs(',', line_ending: :lf)
  writer.write_header<Row>()
  for entry in entries {
    writer.write_record(row_of(entry)) catch e {
      fail BadFile { name: journal_file, reason: "{e}" }
    }
  }

  writer.take_text()
}

pub fn decode(text: Str) -> List<Entry> {
  decode_rows<Row>(journal_file, text).map(row => entry_of(row))
}
