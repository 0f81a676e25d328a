// These tests run the real main on a simulated machine. Those in scenes/ do too, by subject.
import time
import server/scenarios {
  CommandResult, checkpoint, move_clock, run_command, start_command, write_file,
}
import ./fixtures { sample_files }
import ./scenes/staging { call, cutoff }
import ./scenes/talking { answers, verdict }

// Runs a scene with the sample day in the folder "day", an hour before its cutoff.
pub fn with_desk(scene: fn()) {
  files = sample_files()
  scenarios.run(main, autostart: false, () => {
    write_file("day/day.csv", files.terms)
    write_file("day/prices.csv", files.prices)
    write_file("day/positions.csv", files.positions)

    // The extra half second is for the desk to start in.
    start = time.parse("2030-01-18T21:29:59.5Z") else panic("that's a time")
    move_clock(start - Moment.from_ms(checkpoint().at))
    scene()
  })
}

test "the desk opens with the day's terms, and stops at quit" with scenarios {
  with_desk(() => {
    terms = "Expiry 2030-01-18, in the money from 0.01."
    expect run_command("day", input: "\nquit\nhelp\n")
      == CommandResult { stdout: "{terms} The cutoff is {cutoff}, in 1h 0m 0s.\n" }

    move_clock(61m)
    expect run_command("day").stdout == "{terms} The cutoff, {cutoff}, has passed.\n"
  })
}

test "a mistyped line doesn't stop the desk, but shows in its exit code" with scenarios {
  with_desk(() => {
    (answer, exit_code) = verdict("shw\nhelp")
    expect exit_code == 1
    expect answer.starts_with("Not understood: that isn't a command")
    expect answer.contains("leave the desk")
  })
}

// Text that's pasted from a mail often brings such a character along.
test "a name that only looks like an account's isn't said to have nothing" with scenarios {
  line = each(
    "summary A100\u{a0}",
    "outcome A100\u{a0}",
    "show A100\u{200b}",
    "withdraw \u{410}100 ACME 2030-01-18 150 call",
    "withdraw A100 ACME\u{200b} 2030-01-18 150 call",
  )
  with_desk(() => {
    _ = answers("dne {call} 7")
    (answer, exit_code) = verdict(line)
    expect answer.starts_with("Not understood: ") and exit_code == 1
  })
}

test "a reader that goes away ends the desk with 141" with scenarios {
  with_desk(() => {
    desk = start_command("day", piped_input: "help\n".bytes)
    desk.close_output()
    expect desk.wait_for_exit(1m) == 141
  })
}
