// What the scenes share: the sample day, the states that they put it in, and answers that recur.
import server/scenarios { HostProcess, read_file, write_file }
import ../fixtures { sample_files }
import ../main { with_desk }
import ./talking { answers, expect_answer }

pub const cutoff = "2030-01-18T17:30:00-05:00"

pub const call = "A100 ACME 2030-01-18 150.00 call"        // Long 10, and in the money.
pub const put = "A100 ACME 2030-01-18 150.00 put"          // Long 5, and not in the money.
pub const other_call = "B200 ACME 2030-01-18 150.00 call"  // Long 2.

pub const nothing_to_undo = "Refused: there is nothing to undo."

pub const later_entry = "Refused: this instruction has been changed at another desk "
  + "or by a failed save, so check the summary."

// Each command that always reads the journal. A yes that isn't asked for is just not understood.
pub table JournalCommand | lines: Str {
  show                   | "show A100"
  summary                | "summary"
  outcome                | "outcome"
  clearing               | "clearing"
  dne                    | "dne A100 ACME 2030-01-18 150 call 4\ny"
  exercise               | "exercise A100 ACME 2030-01-18 150 put 2\ny"
  withdraw               | "withdraw A100 ACME 2030-01-18 150 call\ny"
}

// Each kind of entry that is saved, while the call already has an instruction.
pub table EntryKind | lines: Str {
  new_one           | "exercise A100 ACME 2030-01-18 150 put 2"
  another           | "exercise A100 ACME 2030-01-18 155 call 3"
  replacement       | "dne A100 ACME 2030-01-18 150 call 9\ny"
  withdrawal        | "withdraw A100 ACME 2030-01-18 150 call\ny"
}

pub fn read_journal() -> Text { read_file("day/instructions.csv") else panic("it was saved") }

pub fn lost(position: Str) -> Text {
  "Failed: instructions.csv has lost or changed an entry for {position}. "
    + "Put it back, or restart the desk to go on without it."
}

// Expects the desk's whole answer to be that the position's entry is lost, with nothing saved.
pub fn expect_loss(desk: HostProcess, line: Str, position: Str) {
  journal = read_file("day/instructions.csv")
  expect_answer(desk, line, lost(position))
  expect read_file("day/instructions.csv") == journal
}

pub fn close_day() {
  write_file("day/day.csv", sample_files().terms.replace(",2030", ",2020"))
}

pub fn price_coil(close: Str) {
  write_file("day/prices.csv", "{sample_files().prices}COIL,{close}\n")
}

pub fn read_clearing() -> Text? { read_file("day/clearing.csv") }

pub const cleared = """
  underlying,expiry,strike,right,long,automatic,exercised
  ACME,2030-01-18,150.00,call,12,12,6
  ACME,2030-01-18,150.00,put,5,0,2
  ACME,2030-01-18,155.00,call,3,0,0
  BOLT,2030-01-18,42.00,call,8,0,5
  BOLT,2030-01-18,42.50,put,20,20,20
  COIL,2030-01-18,10.00,put,1,1,1

  """

// Runs a scene on a closed day whose clearing file would be `cleared`.
pub fn with_closed_desk(scene: fn()) {
  with_desk(() => {
    _ = answers("""
      dne {call} 4
      exercise {put} 2
      dne {other_call} 2
      exercise B200 BOLT 2030-01-18 42 call 5
      """)
    price_coil("9.50")
    close_day()
    scene()
  })
}

// What the clearing file would be once COIL's close has been corrected.
pub fn corrected() -> Text { cleared.replace("put,1,1,1", "put,1,0,0") }

// Runs a scene in which the clearing file was written, and COIL's close was then corrected.
pub fn with_correction(scene: fn()) {
  with_closed_desk(() => {
    _ = answers("clearing")
    price_coil("10.00")
    scene()
  })
}
