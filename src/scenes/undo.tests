// Taking back the last entry.
import server/scenarios { move_clock, remove_file, set_disk_fault, start_command, write_file }
import ../fixtures { sample_files }
import ../main { with_desk }
import ./staging {
  EntryKind, call, close_day, cutoff, expect_loss, later_entry, nothing_to_undo, other_call, put,
  read_journal,
}
import ./talking { answer_at, answers, call_instruction, converse, expect_answer, verdict }

const call_status = "{call}: long 10, in the money (intrinsic value 0.01)."

test "undoing a first instruction asks to withdraw it" with scenarios {
  with_desk(() => {
    expect verdict("dne {call} 4\nundo\ny\nsummary")
      == (
        """
          {call_status}
          Accepted: do not exercise 4.
          {call_status}
          Withdraw "do not exercise 4"? [y/N]
          Undone: no instruction stands.
          Instructions for 2030-01-18, open until {cutoff}

          The desk has no instructions.
          """,
        0,
      )
  })
}

test "undoing a replacement asks to put the earlier instruction back, for every desk"
    with scenarios {
  with_desk(() => {
    net = "Net: ACME 600, BOLT -2000, cash -5000.00"
    output = answers("dne {call} 4\ndne {call} 6\ny\nundo\ny\noutcome A100")
    expect output.contains("""
      Accepted: do not exercise 6.
      {call_status}
      Replace "do not exercise 6" with "do not exercise 4"? [y/N]
      Undone: "do not exercise 4" stands again.
      """)
    expect output.ends_with(net)

    scenarios.power_loss()
    expect answers("outcome A100").ends_with(net)
    expect read_journal().lines()[1..].map(row => row.cut_last(',').1 else "") == ["4", "6", "4"]
  })
}

test "undoing a withdrawal asks nothing" with scenarios {
  with_desk(() => {
    expect answers("exercise {put} 2\nwithdraw {put}\ny\nundo").ends_with("""
      Accepted: the instruction is withdrawn.
      {put}: long 5, not in the money (intrinsic value 0.00).
      Undone: "exercise anyway 2" stands again.
      """)
    expect answers("summary").ends_with("Total: do not exercise 0, exercise anyway 2")
  })
}

test "undo goes back one entry only, and only at the desk that accepted it" with scenarios {
  with_desk(() => {
    (output, exit_code) = verdict("dne {call} 4\nexercise {put} 2\nundo\ny\nundo")
    expect output.ends_with("Undone: no instruction stands.\n{nothing_to_undo}") and exit_code == 1
    expect answers("summary").ends_with("Total: do not exercise 4, exercise anyway 0")
    expect verdict("undo") == (nothing_to_undo, 1)

    expect answers("exercise {put} 2\nundo\ny\nexercise {put} 1\nundo\ny")
      .ends_with("Withdraw \"exercise anyway 1\"? [y/N]\nUndone: no instruction stands.")
  })
}

test "only an accepted entry counts as the last, and a no changes nothing" with scenarios {
  with_desk(() => {
    desk = start_command("day")
    converse(desk, "dne {call} 4", "Accepted")
    journal = read_journal()
    converse(desk, "exercise {put} 9\ndne {call} 6\nn\nundo A100\nsummary", "Total: ")
    expect desk.stdout().contains("stands.\nNot understood: ")

    asked = "{call_status}\nWithdraw \"do not exercise 4\"? [y/N]"
    expect_answer(desk, "undo\nn", "{asked}\nThe earlier instruction stands.")
    expect read_journal() == journal
    expect_answer(desk, "undo\ny", "{asked}\nUndone: no instruction stands.")
    desk.close_input()

    expect call_instruction() == "-"
    expect verdict("dne {call} 4\nundo\nn\nundo\ny").1 == 1
  })
}

test "undo leaves another desk's entry for another position alone" with scenarios {
  with_desk(() => {
    (first, second) = (start_command("day"), start_command("day"))
    converse(first, "dne {call} 4", "Accepted")
    converse(second, "dne {other_call} 2", "Accepted")
    converse(first, "undo\ny", "Undone: no instruction stands.")
    for desk in [first, second] {
      expect_answer(
        desk,
        "summary",
        """
          Instructions for 2030-01-18, open until {cutoff}

          Account B200
          Series                       Long  Status        Instruction
          ACME 2030-01-18 150.00 call     2  in the money  do not exercise 2
          Total: do not exercise 2, exercise anyway 0
          """,
      )
      desk.close_input()
    }
  })
}

test "an undo that fails can be tried again" with scenarios {
  with_desk(() => {
    desk = start_command("day")
    converse(desk, "dne {call} 4", "Accepted")
    remove_file("day/prices.csv")
    expect_answer(desk, "undo", "Failed: \"day/prices.csv\": no such file or folder.")
    write_file("day/prices.csv", sample_files().prices)

    journal = read_journal()
    remove_file("day/instructions.csv")
    expect_loss(desk, "undo", call)
    write_file("day/instructions.csv", journal)

    set_disk_fault(:full)
    converse(desk, "exercise {put} 2", "This may not be saved")
    converse(desk, "undo\ny", "This may not be saved")
    set_disk_fault(:ok)

    converse(desk, "undo\ny", "Undone: no instruction stands.")
    desk.close_input()
    expect desk.wait_for_exit(1s) == 1
    expect call_instruction() == "-"
  })
}

test "nothing is undone after the cutoff" with scenarios {
  kind = each(EntryKind.new_one, EntryKind.replacement, EntryKind.withdrawal)
  with_desk(() => {
    desk = start_command("day")
    _ = answer_at(desk, "dne {call} 7\n{kind.lines}")
    journal = read_journal()
    if kind is not :withdrawal { converse(desk, "undo", "[y/N]") }

    move_clock(1h + 1s)
    if kind is not :withdrawal { expect_answer(desk, "y", "Refused: the cutoff has passed.") }
    converse(desk, "undo", ").\nRefused: the cutoff has passed.")
    expect read_journal() == journal
    desk.close_input()
  })
}

test "an instruction is only brought back while it's contrary" with scenarios {
  with_desk(() => {
    desk = start_command("day")
    converse(desk, "dne {call} 4\nwithdraw {call}\ny", "withdrawn")
    write_file("day/prices.csv", "underlying,close\nACME,150\n")
    converse(desk, "undo", "Refused: the series won't be exercised automatically.")
    write_file("day/prices.csv", "underlying,close\n")
    converse(desk, "undo", "Refused: the underlying has no closing price.")

    write_file("day/prices.csv", sample_files().prices)
    converse(desk, "undo", "Undone: \"do not exercise 4\" stands again.")
    desk.close_input()
  })
}

test "an instruction comes back as it was given, and covers only what is held" with scenarios {
  slip = each("dne {call} 5\ny", "withdraw {call}\ny")
  with_desk(() => {
    _ = answers("dne {call} 8")
    write_file("day/positions.csv", sample_files().positions.replace("call,10", "call,6"))
    expect answers("{slip}\nundo\ny").contains("Undone: \"do not exercise 8\" stands again.")
    expect call_instruction() == "do not exercise 6 (reduced from 8)"

    write_file("day/positions.csv", sample_files().positions)
    expect call_instruction() == "do not exercise 8"
  })
}

test "undo never takes back another desk's later entry, even a like one" with scenarios {
  other =
    each("dne {call} 6\ny", "withdraw {call}\ny", "dne {call} 4\ny", "dne {call} 6\ny\nundo\ny")
  is_asked = each(false, true)
  with_desk(() => {
    desk = start_command("day")
    converse(desk, "dne {call} 4", "Accepted")
    if is_asked { converse(desk, "undo", "[y/N]") }
    expect verdict(other).1 == 0
    journal = read_journal()

    if is_asked { expect_answer(desk, "y", later_entry) }
    expect_answer(desk, "undo", "{call_status}\n{later_entry}")
    expect read_journal() == journal
    desk.close_input()
  })
}

test "undo doesn't bring back an instruction over another desk's later withdrawal" with scenarios {
  with_desk(() => {
    desk = start_command("day")
    converse(desk, "dne {call} 4\nwithdraw {call}\ny", "withdrawn")
    _ = answers("dne {call} 6\nwithdraw {call}\ny")
    expect_answer(desk, "undo", "{call_status}\n{later_entry}")
    desk.close_input()
  })
}

test "an undo is refused while the day has another expiry" with scenarios {
  with_desk(() => {
    desk = start_command("day")
    converse(desk, "dne {call} 4\ndne {call} 6\ny", "Accepted: do not exercise 6.")
    write_file("day/day.csv", sample_files().terms.replace("\n2030-01-18,", "\n2030-02-15,"))
    expect_answer(
      desk,
      "undo",
      "{call_status}\nRefused: the series doesn't expire on this desk's day.",
    )
    converse(desk, "summary", "\nThe desk has no instructions.\n")

    write_file("day/day.csv", sample_files().terms)
    converse(desk, "undo\ny", "\nUndone: \"do not exercise 4\" stands again.\n")
    desk.close_input()
  })
}

test "with nothing to undo, neither the files nor the cutoff matter" with scenarios {
  with_desk(() => {
    desk = start_command("day")
    converse(desk, "help", "leave the desk")
    close_day()
    remove_file("day/prices.csv")
    expect_answer(desk, "undo", nothing_to_undo)
    desk.close_input()
  })
}
