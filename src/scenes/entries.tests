// Giving, replacing and withdrawing an instruction.
import server/scenarios { move_clock, read_file, run_command, start_command, write_file }
import ../fixtures { sample_files }
import ../main { with_desk }
import ./staging { call, put }
import ./talking { answers, call_instruction, converse }

test "contrary instructions are accepted, and are there for the next desk" with scenarios {
  with_desk(() => {
    expect answers("dne {call} 10\nexercise {put} 2") == """
      {call}: long 10, in the money (intrinsic value 0.01).
      Accepted: do not exercise 10.
      {put}: long 5, not in the money (intrinsic value 0.00).
      Accepted: exercise anyway 2.
      """

    scenarios.power_loss()
    expect answers("show a100") == """
      Series                       Long   Close  Intrinsic  Status            Instruction
      ACME 2030-01-18 150.00 call    10  150.01       0.01  in the money      do not exercise 10
      ACME 2030-01-18 150.00 put      5  150.01       0.00  not in the money  exercise anyway 2
      ACME 2030-01-18 155.00 call     3  150.01       0.00  not in the money  -
      BOLT 2030-01-18 42.50 put      20   42.00       0.50  in the money      -
      """
  })
}

test "a refusal says why, and saves nothing" with scenarios {
  with_desk(() => {
    for (line, reason) in [
      ("dne {call} 11", "the account holds only 10 long"),
      ("dne Z9 ACME 2030-01-18 150 c 1", "the account holds none of this series long"),
      ("dne A100 ACME 2030-02-15 150 c 1", "the series doesn't expire on this desk's day"),
      ("dne B200 COIL 2030-01-18 10 p 1", "the underlying has no closing price"),
      ("dne {put} 1", "the series won't be exercised automatically"),
      ("exercise {call} 1", "the series will be exercised automatically"),
    ] {
      ran = run_command("day", input: line)
      expect ran.exit_code == 1
      expect ran.stdout.ends_with("\nRefused: {reason}.\n")
    }

    expect read_file("day/instructions.csv") is none
  })
}

test "a desk that was opened in time accepts nothing after the cutoff" with scenarios {
  with_desk(() => {
    desk = start_command("day")
    converse(desk, "dne {call} 1", "Accepted")
    move_clock(1h + 1s)
    converse(desk, "exercise {put} 1", "Refused: the cutoff has passed.")
    desk.close_input()
  })
}

test "a replacement takes a yes, and doesn't add to the earlier instruction" with scenarios {
  with_desk(() => {
    _ = answers("dne {call} 7")
    expect answers("dne {call} 6\nYes") == """
      {call}: long 10, in the money (intrinsic value 0.01).
      Replace "do not exercise 7" with "do not exercise 6"? [y/N]
      Accepted: do not exercise 6.
      """
    expect call_instruction() == "do not exercise 6"

    for reply in ["n\n", "\n", ""] {
      expect answers("dne {call} 5\n{reply}").ends_with("[y/N]\nThe earlier instruction stands.")
    }

    expect answers("dne {call} 11").ends_with("0.01).\nRefused: the account holds only 10 long.")
    expect call_instruction() == "do not exercise 6"
  })
}

test "a line that only looks like a yes replaces nothing" with scenarios {
  with_desk(() => {
    _ = answers("dne {call} 7")
    for reply in ["ye", "yes no", "yy", "y.", "no", "nyes", "ok", "1", "true"] {
      expect answers("dne {call} 5\n{reply}").contains("[y/N]\nThe earlier instruction stands.")
    }

    // Nor does a yes from before the question, or one that was used for another.
    expect answers("y\ndne {call} 5").ends_with("The earlier instruction stands.")
    expect answers("dne {call} 6\n Y \ndne {call} 5").ends_with("The earlier instruction stands.")
    expect call_instruction() == "do not exercise 6"
  })
}

test "a command in place of an answer is a no, and is then carried out" with scenarios {
  with_desk(() => {
    output = answers("dne {call} 7\ndne {call} 6\nexercise {put} 1")
    expect output.ends_with("Accepted: exercise anyway 1.")
    expect call_instruction() == "do not exercise 7"
  })
}

test "a withdrawal takes a yes" with scenarios {
  with_desk(() => {
    _ = answers("dne {call} 7\nwithdraw {call}\nn")
    expect answers("withdraw {call}\ny")
      .ends_with("Withdraw \"do not exercise 7\"? [y/N]\nAccepted: the instruction is withdrawn.")
    expect call_instruction() == "-"
    expect answers("withdraw {call}").ends_with("Refused: there is no instruction to withdraw.")
  })
}

test "what changes while a question is open counts against the answer" with scenarios {
  with_desk(() => {
    desk = start_command("day")
    converse(desk, "dne {call} 1", "Accepted")

    converse(desk, "dne {call} 2", "[y/N]")
    _ = answers("dne {call} 3\ny")
    converse(desk, "y", "Refused: this instruction has been changed at another desk")

    converse(desk, "dne {call} 10", "[y/N]")
    write_file("day/positions.csv", sample_files().positions.replace("call,10", "call,9"))
    converse(desk, "y", "Refused: the account holds only 9 long.")

    converse(desk, "dne {call} 4", "[y/N]")
    move_clock(1h + 1s)
    converse(desk, "y", "Refused: the cutoff has passed.")

    desk.close_input()
    expect call_instruction() == "do not exercise 3"
  })
}

test "after a change of threshold, the opposite advice can replace an instruction" with scenarios {
  with_desk(() => {
    _ = answers("dne {call} 4")
    write_file("day/day.csv", sample_files().terms.replace("0.01", "0.02"))
    expect answers("summary")
      .contains("\n{call[5..]}    10  not in the money  do not exercise 4 (no longer contrary)\n")

    expect answers("exercise {call} 3\ny").ends_with("""
      Replace "do not exercise 4" with "exercise anyway 3"? [y/N]
      Accepted: exercise anyway 3.
      """)
    expect answers("outcome A100").ends_with("Net: ACME 300, BOLT -2000, cash 40000.00")
  })
}
