// What instructions.csv keeps, and what a desk does when it has been edited by hand.
import server/scenarios {
  HostProcess, move_clock, read_file, remove_file, run_command, start_command, write_file,
}
import ../hand_edits { EditedJournal, HandEdit }
import ../main { with_desk }
import ./staging { JournalCommand, call, cutoff, expect_loss, lost, other_call, put, read_journal }
import ./talking { answer_at, answers, converse }

test "the journal keeps every accepted entry in order, with other days' too" with scenarios {
  with_desk(() => {
    header = "accepted_at,account,underlying,expiry,strike,right,action,contracts"
    old_row = "2029-12-21T20:00:00.000Z,A100,ACME,2029-12-21,150.00,call,do_not_exercise,1"
    write_file("day/instructions.csv", "{header}\n{old_row}\n")
    _ = answers("dne {call} 7\ndne {call} 11\ndne {call} 5\nn\ndne {call} 6\ny\nwithdraw {call}\ny")

    rows = (read_file("day/instructions.csv") else "").lines().map(row => copy row)
    expect rows[..2] == [header, old_row]
    expect rows[2..].all(row => row.starts_with("2030-01-18T21:"))
    expect rows[2..].map(row => row.cut(',').1 else "") == [
      "A100,ACME,2030-01-18,150.00,call,do_not_exercise,7",
      "A100,ACME,2030-01-18,150.00,call,do_not_exercise,6",
      "A100,ACME,2030-01-18,150.00,call,withdraw,",
    ]
  })
}

test "a save keeps a column that was added to the journal by hand" with scenarios {
  with_desk(() => {
    earlier = """
      accepted_at,account,underlying,expiry,strike,right,action,contracts,note
      2030-01-18T20:00:00.000Z,A100,ACME,2030-01-18,150.00,call,do_not_exercise,4,by phone

      """
    write_file("day/instructions.csv", earlier)
    expect answers("exercise {put} 2").ends_with("Accepted: exercise anyway 2.")

    saved = read_journal()
    expect saved.starts_with(earlier)
    expect saved.ends_with("Z,A100,ACME,2030-01-18,150.00,put,exercise_anyway,2,\n")
  })
}

test "no entry is accepted under a heading that no desk would read" with scenarios {
  heading = each("contracts\n", "\ncontracts", "contracts\u{c}")
  with_desk(() => {
    header = "accepted_at,account,underlying,expiry,strike,right,action,\"{heading}\"\n"
    write_file("day/instructions.csv", header)
    output = answers("dne {call} 4\nsummary")
    expect output.contains("\nFailed: instructions.csv: needs the columns ")
    expect output.ends_with("The desk has no instructions.")
    expect read_journal() == header
  })
}

test "an instruction whose case was edited in the journal is still the same one" with scenarios {
  (saved, edited) = each(("A100", "a100"), ("ACME", "Acme"))
  with_desk(() => {
    _ = answers("dne {call} 7")
    write_file("day/instructions.csv", read_journal().replace(saved, edited))
    expect answers("dne {call} 6\ny\nsummary") == """
      {call}: long 10, in the money (intrinsic value 0.01).
      Replace "do not exercise 7" with "do not exercise 6"? [y/N]
      Accepted: do not exercise 6.
      Instructions for 2030-01-18, open until {cutoff}

      Account A100
      Series                       Long  Status        Instruction
      ACME 2030-01-18 150.00 call    10  in the money  do not exercise 6
      Total: do not exercise 6, exercise anyway 0
      """
  })
}

test "a damaged journal is never written over" with scenarios {
  with_desk(() => {
    desk = start_command("day")
    converse(desk, "dne {call} 1", "Accepted")
    write_file("day/instructions.csv", "damaged\n")
    converse(desk, "exercise {put} 1", "Failed: instructions.csv: ")
    desk.close_input()
    expect run_command("day").exit_code == 2
    expect read_file("day/instructions.csv") == "damaged\n"
  })
}

test "an open desk notices an older copy of the journal, and a new one doesn't" with scenarios {
  is_late = each(false, true)
  with_desk(() => {
    desk = start_command("day")
    converse(desk, "dne {call} 4", "Accepted")
    older = read_journal()
    converse(desk, "dne {other_call} 2", "Accepted")
    write_file("day/instructions.csv", older)
    if is_late { move_clock(2h) }

    for line in ["summary", "show A100", "exercise {put} 2", "dne {call} 5", "withdraw {call}"] {
      expect_loss(desk, line, other_call)
    }

    desk.close_input()
    expect desk.wait_for_exit(1s) == 1

    restarted = run_command("day", input: "summary")
    expect restarted.exit_code == 0
    expect restarted.stdout.contains("do not exercise 4") and not restarted.stdout.contains("B200")
  })
}

test "a desk fails while its journal is away, and works again when it's back" with scenarios {
  with_desk(() => {
    desk = start_command("day")
    converse(desk, "dne {call} 4", "Accepted")
    journal = read_journal()
    remove_file("day/instructions.csv")
    expect_loss(desk, "summary", call)
    expect_loss(desk, "dne {other_call} 2", call)

    write_file("day/instructions.csv", journal)
    converse(desk, "dne {other_call} 2", "Accepted")
    converse(desk, "summary", "Total: do not exercise 2,")
    expect desk.stdout().contains("Total: do not exercise 4,")
    desk.close_input()
  })
}

test "a changed entry is noticed by every desk that has read it" with scenarios {
  with_desk(() => {
    (entering, showing) = (start_command("day"), start_command("day"))
    converse(showing, "help", "leave the desk")
    converse(entering, "dne {call} 4", "Accepted")
    converse(showing, "show B200", "COIL")
    only_opened = start_command("day")
    converse(only_opened, "help", "leave the desk")

    write_file("day/instructions.csv", read_journal().replace(",4\n", ",5\n"))
    for desk in [entering, showing, only_opened] {
      expect_loss(desk, "summary", call)
      desk.close_input()
    }
  })
}

test "a note or another spelling in the journal loses nothing" with scenarios {
  with_desk(() => {
    desk = start_command("day")
    converse(desk, "dne {call} 4", "Accepted")
    edited = read_journal()
      .replace("contracts\n", "contracts,note\n")
      .replace(",4\n", ",4,phoned\n")
      .replace("A100", "a100")
      .replace("150.00", "150")
    write_file("day/instructions.csv", edited)

    converse(desk, "dne {other_call} 2", "Accepted")
    converse(desk, "summary", "Total: do not exercise 2,")
    expect desk.stdout().contains("Total: do not exercise 4,")
    expect read_journal().starts_with(edited)
    desk.close_input()
  })
}

test "a yes saves nothing if the journal went while the question waited" with scenarios {
  with_desk(() => {
    (desk, unaware) = (start_command("day"), start_command("day"))
    converse(unaware, "summary", "no instructions")
    converse(desk, "dne {call} 4", "Accepted")
    converse(desk, "dne {call} 6", "[y/N]")
    remove_file("day/instructions.csv")
    expect_loss(desk, "y", call)
    desk.close_input()

    converse(unaware, "dne {call} 4", "Accepted")
    unaware.close_input()
  })
}

// `seen` is the rows that the desk has read or called accepted.
data WatchedDesk { process: HostProcess, seen: List<Text> }

fn WatchedDesk.new(journal: EditedJournal) -> WatchedDesk {
  process = start_command("day")
  converse(process, "help", "leave the desk")
  WatchedDesk { process, seen: journal.rows else [] }
}

fn WatchedDesk.check(edit self, command: JournalCommand, edit journal: EditedJournal) {
  before = read_file("day/instructions.csv")
  answer = answer_at(@process, command.lines)
  if journal.first_lost(@seen) is some(position) {
    expect answer.starts_with("{lost(position)}\n")
    expect read_file("day/instructions.csv") == before
    return
  }

  expect not answer.contains("Failed")
  if command is :dne | :exercise { expect answer.contains("Accepted") }
  if answer.contains("Accepted") { journal.add(read_journal().lines().last() else "") }
  @seen = journal.rows else []
}

data Turn { hand_edit: HandEdit?, at_second_desk: Bool, restarts: Bool, command: JournalCommand }

test "a desk fails exactly while an entry that it has seen is out of place" (turns: List<Turn>)
    with scenarios {
  with_desk(() => {
    var journal = EditedJournal {}
    var desks = [WatchedDesk(journal), WatchedDesk(journal)]
    desks[0].check(:dne, edit journal)
    desks[1].check(:exercise, edit journal)

    for turn in turns {
      if turn.hand_edit is some(hand_edit) {
        journal.apply(hand_edit)
        match journal.text() {
          some(text) => write_file("day/instructions.csv", text)
          none => remove_file("day/instructions.csv")
        }
      }

      edit desk = desks[if turn.at_second_desk { 1 } else { 0 }]
      desk.check(turn.command, edit journal)
      if turn.restarts {
        desk.process.close_input()
        desk = WatchedDesk(journal)
      }
    }

    for desk in desks { desk.process.close_input() }
  })
}
