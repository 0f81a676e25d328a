// The summary of standing instructions.
import server/scenarios { CommandResult, move_clock, run_command, write_file }
import ../fixtures { sample_files }
import ../main { with_desk }
import ./staging { call, cutoff, put }
import ./talking { answers }

test "the summary is by account, in order, with totals" with scenarios {
  with_desk(() => {
    title = "Instructions for 2030-01-18, open until {cutoff}"
    expect answers("summary") == "{title}\n\nThe desk has no instructions."

    _ = answers("""
      exercise B200 BOLT 2030-01-18 42 c 8
      dne A100 BOLT 2030-01-18 42.5 p 15
      exercise {put} 2
      dne {call} 4
      """)
    first = """
      Account A100
      Series                       Long  Status            Instruction
      ACME 2030-01-18 150.00 call    10  in the money      do not exercise 4
      ACME 2030-01-18 150.00 put      5  not in the money  exercise anyway 2
      BOLT 2030-01-18 42.50 put      20  in the money      do not exercise 15
      Total: do not exercise 19, exercise anyway 2
      """
    second = """
      Account B200
      Series                      Long  Status            Instruction
      BOLT 2030-01-18 42.00 call     8  not in the money  exercise anyway 8
      Total: do not exercise 0, exercise anyway 8
      """
    expect answers("summary") == "{title}\n\n{first}\n\n{second}"
    expect answers("summary b200") == "{title}\n\n{second}"
    expect answers("summary z9") == "{title}\n\nZ9 has no instructions."

    move_clock(2h)
    closed = "Instructions for 2030-01-18, closed at {cutoff}"
    expect run_command("day --summary")
      == CommandResult { stdout: "{closed}\n\n{first}\n\n{second}\n" }
  })
}

test "the summary marks instructions that later figures have overtaken" with scenarios {
  with_desk(() => {
    _ = answers("dne {call} 8\nexercise {put} 2")
    positions = sample_files().positions.replace("call,10", "call,6").replace("150,put", "151,put")
    write_file("day/positions.csv", positions)
    write_file("day/prices.csv", "underlying,close\nACME,150\n")
    expect answers("summary").ends_with("""
      {call[5..]}     6  not in the money  do not exercise 6 (reduced from 8) (no longer contrary)
      {put[5..]}      0  not in the money  exercise anyway 0 (reduced from 2)
      Total: do not exercise 6, exercise anyway 0
      """)
  })
}

test "the largest positions add up exactly" with scenarios {
  with_desk(() => {
    most = Int.max_value()
    write_file(
      "day/positions.csv",
      """
        account,underlying,expiry,strike,right,long
        A100,ACME,2030-01-18,149,call,{most}
        A100,ACME,2030-01-18,150,call,{most}

        """,
    )
    expect answers("dne {call} {most}\ndne A100 ACME 2030-01-18 149 c {most}\nsummary")
      .ends_with("Total: do not exercise 18446744073709551614, exercise anyway 0")
  })
}
