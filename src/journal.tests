import sim
import ./fixtures { HeadingSpelling, position_named }

const header = "accepted_at,account,underlying,expiry,strike,right,action,contracts\n"

fn encode(entries: [Entry]) -> Text {
  var text = empty()
  for entry in entries { text = with_entry(text, entry) }
  text
}

test "the journal has a row for each entry" {
  position = position_named("A100 ACME 2030-01-18 150 call")
  at = time.parse("2030-01-18T21:30:00Z") else panic("that's a time")
  entries = [
    Entry { at, position, instruction: Instruction { advice: :do_not_exercise, contracts: 4 } },
    Entry { at: at + 1500ms, position, instruction: none },
  ]

  expect encode(entries) == header + """
    2030-01-18T21:30:00.000Z,A100,ACME,2030-01-18,150.00,call,do_not_exercise,4
    2030-01-18T21:30:01.500Z,A100,ACME,2030-01-18,150.00,call,withdraw,

    """
}

test "entries read back as they were written" (
  parts: List<(u32, time.Date, Price, Right, Instruction?)>,
) {
  name = each("A100", `A,"B'`, "007")
  entries = parts.map(((micros, expiry, strike, right, instruction)) => Entry {
    at: Moment.epoch() + 1us * micros,
    position: Position {
      account: name,
      series: Series { underlying: name, expiry, strike, right },
    },
    instruction,
  })

  expect decode(encode(entries)) == entries
}

test "adding a row to a long journal copies it only once" {
  row = "2020-01-01T00:00:00Z,B1,ACME,2999-01-18,150,call,do_not_exercise,3\n"
  text: WholeLines = header + row.repeat(100_000)
  position = position_named("A1 ACME 2999-01-18 150 call")
  entry = Entry { at: Moment.epoch(), position, instruction: none }

  allocated = sim.bytes_allocated(() => { _ = with_entry(text, entry) })
  expect allocated < text.size + text.size / 10
}

// How a person or a spreadsheet may have left the journal.
data Layout {
  first_column: u8,
  note: Text?,
  has_spaces: Bool,
  has_byte_order_mark: Bool,
  is_crlf: Bool,
  last_line_endings: Endings,
}

type Endings = Int where 1 <= it <= 2

fn Layout.line(self, cells: Str, last_cell: Str) -> Text {
  var all = cells.split(',').map(cell => if @has_spaces { " {cell}\t" } else { copy cell })
  if @note is not none { all.push("\"{last_cell.replace("\"", "\"\"")}\"") }
  first = Int(@first_column) % all.size
  (all[first..] + all[..first]).join(",")
}

test "an entry is added to a journal in any layout" (layout: Layout, instruction: Instruction?) {
  row = "2030-01-18T16:30:00-05:00,a100,Acme,2030-01-18,150,call,do_not_exercise,4"
  ending = if layout.is_crlf { "\r\n" } else { "\n" }
  text = (if layout.has_byte_order_mark { "\u{feff}" } else { "" })
    + layout.line(header.trim_end(), "note")
    + ending
    + layout.line(row, layout.note else "")
    + ending.repeat(layout.last_line_endings)

  position = position_named("B200 BOLT 2030-01-18 42 put")
  entry = Entry { at: Moment.epoch(), position, instruction }
  added = with_entry(text, entry)
  expect added.starts_with(text)
  expect decode(added) == decode(header + row) + [entry]
}

// Respells one of the columns' headings, or adds another column with that spelling.
data HeadingEdit { column: u8, spelling: HeadingSpelling, is_added: Bool }

test "a journal that can be read can still be read after any entry that's added" (
  edits: List<HeadingEdit>,
  instruction: Instruction?,
) {
  // Most edits to the other headings leave a journal that can't be read in the first place.
  is_all_contracts = each(true, false)
  names = csv.column_names<Row>()
  var headings = copy names
  for change in edits.first_items(3) {
    column = if is_all_contracts { 7 } else { Int(change.column) % 8 }
    heading = HeadingSpelling { ..change.spelling, capitals: 0 }.cell(names[column])
    if change.is_added { headings.push(heading) } else { headings[column] = heading }
  }

  text = headings.join(",") + "\n"
  _ = decode(text) catch _ { return }

  position = position_named("A100 ACME 2030-01-18 150 call")
  entry = Entry { at: Moment.epoch(), position, instruction }
  added = with_entry(text, entry) catch BadFile(_) {
    expect not edits.is_empty()
    return
  }

  expect decode(added) == [entry]
}

// What may be added to the end of a journal, by a desk or by hand.
type Addition = entry(Instruction?) | row(note: Text) | blank_line | empty_cells | other(Text)

test "a journal that's read as it grows is read as it would be afresh" (
  layout: Layout,
  additions: List<List<Addition>>,
) {
  ending = if layout.is_crlf { "\r\n" } else { "\n" }
  row = "2030-01-18T16:30:00-05:00,a100,Acme,2030-01-18,150,call,do_not_exercise,4"
  position = position_named("B200 BOLT 2030-01-18 42 put")
  start = each("", "\u{feff}", "\n") + layout.line(header.trim_end(), "a\nnote") + ending
  var journal = Journal(start)

  for batch in additions {
    var text = copy journal.text
    for addition in batch {
      text = match addition {
        :entry(instruction) => with_entry(text, Entry { at: Moment.epoch(), position, instruction })
        :row(note) => text + layout.line(row, note) + ending
        :blank_line => text + ending
        :empty_cells => text + layout.line(",,,,,,,", "") + ending
        :other(other) => text + other + ending
      }
    }

    afresh = decode(text) catch bad {
      expect journal.catch_up(text) fails BadFile { name: bad.name, reason: bad.reason }
      continue
    }

    journal.catch_up(text)
    expect (journal.text, journal.entries) == (text, afresh)
  }
}

test "no entry is added to a journal that has no column for its contracts" {
  position = position_named("A100 ACME 2030-01-18 150 call")
  instruction = Instruction { advice: :do_not_exercise, contracts: 4 }
  expect with_entry(header.replace(",contracts", ""), Entry {
    at: Moment.epoch(),
    position,
    instruction,
  }) fails BadFile { .. }
}

test "a damaged journal is refused, and not taken for an empty one" {
  start = "{header}2030-01-18T21:30:00Z,A100,ACME,2030-01-18,150.00,call"
  damage = each("", ",do_not_exercise,", ",do_not_exercise,0", ",withdraw,1", ",other,1")
  expect decode(start + damage) fails BadFile { .. }
  expect decode("") fails BadFile { .. }
}

test "a saved entry's account and underlying are read in any case" {
  entries = decode("{header}2030-01-18T21:30:00Z, a100 ,Acme,2030-01-18,150,call,withdraw,")
  expect entries.map(entry => entry.position) == [position_named("A100 ACME 2030-01-18 150 call")]
}

// No command could replace or withdraw such an entry, but the summary would pass it on.
test "a saved name that the clerk couldn't type is damage" {
  name = each("", "A 100", "A100\u{a0}", "\u{410}100")
  names = each("{name},ACME", "A100,{name}")
  expect decode(
    "{header}2030-01-18T21:30:00Z,{names},2030-01-18,150,call,do_not_exercise,1"
  ) fails BadFile { .. }
}
