// The files that the desk is given, and any file that is cut short.
import server/scenarios {
  CommandResult, read_file, read_file_bytes, run_command, start_command, write_file,
}
import ../fixtures { sample_files }
import ../main { with_desk }
import ./staging { JournalCommand, call, close_day, read_clearing, read_journal, with_closed_desk }
import ./talking { answer_at, answers, converse, expect_answer, verdict }

const cut_short = "the last line has no line ending, so the file may be cut short"

fn write_bolt_put(headings: Str, cells: Str) {
  header = "account,underlying,expiry,strike,right,long,{headings}"
  write_file("day/positions.csv", "{header}\nA100,BOLT,2030-01-18,42.50,put,20,{cells}\n")
}

test "the desk doesn't open on missing or bad files" with scenarios {
  with_desk(() => {
    expect run_command("none")
      == CommandResult { exit_code: 2, stderr: "desk: \"none/day.csv\": no such file or folder\n" }

    write_file("day/prices.csv", "underlying,close\nX,1\nX,2\n")
    expect run_command("day")
      == CommandResult { exit_code: 2, stderr: "desk: prices.csv: X is listed twice\n" }
  })
}

test "an open desk follows its files, and never falls back on old figures" with scenarios {
  with_desk(() => {
    desk = start_command("day")
    converse(desk, "show b200", "150.01")
    write_file("day/prices.csv", "underlying,close\nX,1\nX,2\n")
    for _ in 0..2 {
      converse(desk, "show b200", "Failed: prices.csv: X is listed twice.")
    }

    write_file("day/prices.csv", "underlying,close\nACME,149.99\n")
    converse(desk, "show b200", "149.99")
    desk.close_input()
    expect desk.wait_for_exit(1s) == 1
  })
}

test "a file's lines may end in CR LF" with scenarios {
  with_desk(() => {
    for file in ["day/day.csv", "day/prices.csv", "day/positions.csv"] {
      write_file(file, (read_file(file) else panic("it's there")).replace("\n", "\r\n"))
    }

    expect answers("outcome A100").ends_with("Net: ACME 1000, BOLT -2000, cash -65000.00")
  })
}

test "the multiplier's heading may be in any case, or have a line break" with scenarios {
  with_desk(() => {
    for heading in ["Multiplier", "MULTIPLIER", "\"multiplier\n\""] {
      write_bolt_put(heading, "10")
      expect answers("outcome").ends_with("Net: BOLT -200, cash 8500.00")
    }

    write_bolt_put("lot", "10")
    expect answers("outcome").ends_with("Net: BOLT -2000, cash 85000.00")

    write_bolt_put("Multiplier,multiplier", "10,10")
    refused = run_command("day", input: "outcome")
    expect refused.exit_code == 2 and refused.stderr.starts_with("desk: positions.csv: ")
  })
}

test "clearing takes no price from a line that's cut short" with scenarios {
  with_desk(() => {
    close_day()
    prices = "underlying,close\nBOLT,42.00\nCOIL,9.00\nACME,15"
    write_file("day/prices.csv", prices)
    expect run_command("day", input: "clearing")
      == CommandResult { exit_code: 2, stderr: "desk: prices.csv: {cut_short}\n" }
    expect read_clearing() is none

    write_file("day/prices.csv", "{prices}0.01\n")
    expect verdict("clearing") == ("Wrote clearing.csv: series 6, exercised 33.", 0)
  })
}

test "a journal that's cut short is refused, and left as it is" with scenarios {
  with_desk(() => {
    _ = answers("dne {call} 10")
    cut = read_journal().replace(",10\n", ",1")
    write_file("day/instructions.csv", cut)
    expect run_command("day --summary")
      == CommandResult { exit_code: 2, stderr: "desk: instructions.csv: {cut_short}\n" }
    expect read_journal() == cut
  })
}

test "an open desk fails for as long as a file is cut short" with scenarios {
  with_desk(() => {
    desk = start_command("day")
    converse(desk, "help", "leave the desk")
    write_file("day/positions.csv", sample_files().positions.trim_end())
    for line in ["show A100", "dne {call} 4"] {
      expect_answer(desk, line, "Failed: positions.csv: {cut_short}.")
    }

    write_file("day/positions.csv", sample_files().positions)
    converse(desk, "dne {call} 4", "Accepted")
    desk.close_input()
  })
}

test "no command gives a figure from a file that's cut short in a line" (
  size: u16,
  is_crlf: Bool,
  command: JournalCommand,
) with scenarios {
  name = each("day.csv", "prices.csv", "positions.csv", "instructions.csv")
  with_closed_desk(() => {
    desk = start_command("day")
    converse(desk, "summary", "Total: ")

    // The added column lets the cut fall inside a character, or between CR and LF.
    ending = if is_crlf { ",€\r\n" } else { ",€\n" }
    whole = (read_file("day/{name}") else panic("it's there")).replace("\n", ending).into_bytes()
    start = whole[..=Int(size) % whole.size]
    cut = start.strip_suffix("\n") else start
    write_file("day/{name}", cut)

    expect answer_at(desk, command.lines).starts_with("Failed: {name}: {cut_short}.\n")
    desk.close_input()
    expect run_command("day", input: command.lines)
      == CommandResult { exit_code: 2, stderr: "desk: {name}: {cut_short}\n" }
    expect read_file_bytes("day/{name}") == cut and read_clearing() is none
  })
}
