// These tests run the real main on a simulated machine.
import time
import server/scenarios {
  CommandResult, HostProcess, becomes_true, checkpoint, move_clock, run_command, start_command,
  write_file,
}
import ./fixtures { sample_files }

// Runs a scene with the sample day in the folder "day", an hour before its cutoff.
fn with_desk(scene: fn()) {
  files = sample_files()
  scenarios.run(main, autostart: false, () => {
    write_file("day/day.csv", files.terms)
    write_file("day/prices.csv", files.prices)
    write_file("day/positions.csv", files.positions)

    // The extra half second is for the desk to start in.
    start = time.parse("2030-01-18T21:29:59.5Z") else panic("that's a time")
    move_clock(start - Moment.from_ms(checkpoint().at))
    scene()
  })
}

fn after_heading(output: Str) -> Text { (output.cut('\n').1 else "").trim_end() }

// Pipes the lines to a new desk, and returns what it answers.
fn answers(lines: Str) -> Text { after_heading(run_command("day", input: lines).stdout) }

// Types a line at a desk that stays open, and waits for the end of its answer.
fn converse(desk: HostProcess, line: Str, expected: Str) {
  seen = desk.stdout().size
  desk.type_text("{line}\n")
  _ = becomes_true(1s, () => desk.stdout()[seen..].contains(expected))
  expect desk.stdout()[seen..].contains(expected)
}

test "the desk opens with the day's terms, and stops at quit" with scenarios {
  with_desk(() => {
    terms = "Expiry 2030-01-18, in the money from 0.01."
    expect run_command("day", input: "\nquit\nhelp\n")
      == CommandResult { stdout: "{terms} The cutoff is 2030-01-18T22:30:00Z, in 1h 0m 0s.\n" }

    move_clock(61m)
    expect run_command("day").stdout == "{terms} The cutoff, 2030-01-18T22:30:00Z, has passed.\n"
  })
}

test "show says which of an account's series are in the money" with scenarios {
  with_desk(() => {
    expect answers("show b200\nshow z\u{1b}9") == """
      Series                       Long   Close  Intrinsic  Status
      ACME 2030-01-18 150.00 call     2  150.01       0.01  in the money
      BOLT 2030-01-18 42.00 call      8   42.00       0.00  not in the money
      COIL 2030-01-18 10.00 put       1       -          -  no price
      Z\u{fffd}9 holds nothing long that expires on 2030-01-18.
      """
  })
}

test "a mistyped line doesn't stop the desk, but shows in its exit code" with scenarios {
  with_desk(() => {
    ran = run_command("day", input: "shw\nhelp")
    expect ran.exit_code == 1
    expect after_heading(ran.stdout).starts_with("Not understood: that isn't a command")
    expect ran.stdout.contains("leave the desk")
  })
}

test "the desk doesn't open on missing or bad files" with scenarios {
  with_desk(() => {
    expect run_command("none")
      == CommandResult { exit_code: 2, stderr: "desk: \"none/day.csv\": no such file or folder\n" }

    write_file("day/prices.csv", "underlying,close\nX,1\nX,2\n")
    expect run_command("day")
      == CommandResult { exit_code: 2, stderr: "desk: prices.csv: X is listed twice\n" }
  })
}

test "an open desk follows its files, and never falls back on old figures" with scenarios {
  with_desk(() => {
    desk = start_command("day")
    converse(desk, "show b200", "150.01")
    write_file("day/prices.csv", "underlying,close\nX,1\nX,2\n")
    for _ in 0..2 {
      converse(desk, "show b200", "Failed: prices.csv: X is listed twice.")
    }

    write_file("day/prices.csv", "underlying,close\nACME,149.99\n")
    converse(desk, "show b200", "149.99")
    desk.close_input()
    expect desk.wait_for_exit(1s) == 1
  })
}

test "a reader that goes away ends the desk with 141" with scenarios {
  with_desk(() => {
    desk = start_command("day", piped_input: "help\n".bytes)
    desk.close_output()
    expect desk.wait_for_exit(1m) == 141
  })
}
