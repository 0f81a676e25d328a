// What will be exercised, and the shares and cash that follow.
import server/scenarios { HostProcess, read_file, start_command, write_file }
import ../fixtures { positions_with_multiplier, sample_files }
import ../main { with_desk }
import ./staging { call, close_day, cutoff, put }
import ./talking { answer_up_to, answers, converse }

// Returns an open desk's lines about A100's outcome, from its first row, with single spaces.
fn outcome_at(desk: HostProcess) -> List<Text> {
  answer = answer_up_to(desk, "outcome A100", "Net: ")
  answer.lines()[4..].map(line => line.words().list().join(" "))
}

test "outcome says what becomes of each of an account's positions" with scenarios {
  with_desk(() => {
    _ = answers("dne {call} 4\nexercise {put} 2")
    section = """
      Account A100
      Series                       Long  Exercised  Lapsed  Undecided  Shares       Cash  Instruction
      ACME 2030-01-18 150.00 call    10          6       4          0     600  -90000.00  do not exercise 4
      ACME 2030-01-18 150.00 put      5          2       3          0    -200   30000.00  exercise anyway 2
      ACME 2030-01-18 155.00 call     3          0       3          0       0       0.00  -
      BOLT 2030-01-18 42.50 put      20         20       0          0   -2000   85000.00  -
      Net: ACME 400, BOLT -2000, cash 25000.00
      """
    expect answers("outcome a100") == "Outcome for 2030-01-18, open until {cutoff}\n\n{section}"

    close_day()
    expect answers("outcome a100")
      == "Outcome for 2030-01-18, closed at 2020-01-18T17:30:00-05:00\n\n{section}"
  })
}

test "outcome lists what's held long and expires, in order, instructed or not" with scenarios {
  with_desk(() => {
    rows = sample_files().positions.lines().map(row => copy row)
    write_file("day/positions.csv", ([rows[0]] + rows[1..].reversed()).join("\n") + "\n")

    title = "Outcome for 2030-01-18, open until {cutoff}"
    expect answers("outcome") == """
      {title}

      Account A100
      Series                       Long  Exercised  Lapsed  Undecided  Shares        Cash  Instruction
      ACME 2030-01-18 150.00 call    10         10       0          0    1000  -150000.00  -
      ACME 2030-01-18 150.00 put      5          0       5          0       0        0.00  -
      ACME 2030-01-18 155.00 call     3          0       3          0       0        0.00  -
      BOLT 2030-01-18 42.50 put      20         20       0          0   -2000    85000.00  -
      Net: ACME 1000, BOLT -2000, cash -65000.00

      Account B200
      Series                       Long  Exercised  Lapsed  Undecided  Shares       Cash  Instruction
      ACME 2030-01-18 150.00 call     2          2       0          0     200  -30000.00  -
      BOLT 2030-01-18 42.00 call      8          0       8          0       0       0.00  -
      COIL 2030-01-18 10.00 put       1          0       0          1       0       0.00  -
      Net: ACME 200, cash -30000.00, undecided 1
      """
    expect answers("outcome Z9") == "{title}\n\nZ9 holds nothing long that expires on 2030-01-18."
    expect read_file("day/instructions.csv") is none

    write_file("day/positions.csv", "{rows[0]}\n")
    expect answers("outcome")
      == "{title}\n\nThe desk holds nothing long that expires on 2030-01-18."
  })
}

test "outcome follows later changes to positions and prices" with scenarios {
  with_desk(() => {
    desk = start_command("day")
    converse(desk, "dne {call} 4\nexercise {put} 2", "Accepted: exercise")

    write_file("day/positions.csv", sample_files().positions.replace("call,10", "call,3"))
    cut = outcome_at(desk)
    expect cut[0] == "{call[5..]} 3 0 3 0 0 0.00 do not exercise 3 (reduced from 4)"
    expect cut.last() == "Net: ACME -200, BOLT -2000, cash 115000.00"

    write_file("day/positions.csv", sample_files().positions)
    write_file("day/prices.csv", "underlying,close\nACME,149.00\nBOLT,42.00\n")
    fallen = outcome_at(desk)
    expect fallen[0] == "{call[5..]} 10 0 10 0 0 0.00 do not exercise 4 (no longer contrary)"
    expect fallen[1] == "{put[5..]} 5 5 0 0 -500 75000.00 exercise anyway 2 (no longer contrary)"
    expect fallen.last() == "Net: ACME -500, BOLT -2000, cash 160000.00"

    write_file("day/prices.csv", "underlying,close\nBOLT,42.00\n")
    unpriced = outcome_at(desk)
    expect unpriced[0] == "{call[5..]} 10 0 4 6 0 0.00 do not exercise 4"
    expect unpriced[1] == "{put[5..]} 5 2 0 3 -200 30000.00 exercise anyway 2"
    expect unpriced.last() == "Net: ACME -200, BOLT -2000, cash 115000.00, undecided 12"
    desk.close_input()
  })
}

test "outcome uses a row's multiplier, and is exact or fails" with scenarios {
  with_desk(() => {
    positions = positions_with_multiplier("10")
    write_file("day/positions.csv", positions)
    desk = start_command("day")
    converse(desk, "dne {call} 8\nexercise {put} 2", "Accepted: exercise")
    expect outcome_at(desk).last() == "Net: BOLT -200, cash 8500.00"

    write_file("day/positions.csv", positions.replace("put,20,", "put,{Int.max_value()},"))
    converse(desk, "outcome", "Failed: a figure for A100 is too large to give exactly.\n")
    converse(desk, "outcome B200", "Net: ACME 200,")

    for cell in ["0", "1.5"] {
      write_file("day/positions.csv", positions_with_multiplier(cell))
      converse(desk, "outcome A100", "Failed: positions.csv: multiplier: ")
    }

    write_file("day/positions.csv", positions.replace("put,20,", "put,1000000000,"))
    expect outcome_at(desk).last() == "Net: BOLT -10000000000, cash 425000000000.00"
    desk.close_input()
    expect desk.wait_for_exit(1s) == 1
  })
}
