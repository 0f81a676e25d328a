// The files that the desk is given, and any file that is cut short.
import file_details
import io
import server/scenarios {
  CommandResult, main_host, read_file, read_file_bytes, run_command, start_command, write_file,
}
import ../fixtures { sample_files }
import ../main { with_desk }
import ./staging {
  JournalCommand, call, close_day, put, read_clearing, read_journal, with_closed_desk,
}
import ./talking { answer_at, answers, converse, expect_answer, verdict }

const cut_short = "the last line has no line ending, so the file may be cut short"

fn write_bolt_put(headings: Str, cells: Str) {
  header = "account,underlying,expiry,strike,right,long,{headings}"
  write_file("day/positions.csv", "{header}\nA100,BOLT,2030-01-18,42.50,put,20,{cells}\n")
}

test "the desk doesn't open on missing or bad files" with scenarios {
  with_desk(() => {
    expect run_command("none")
      == CommandResult { exit_code: 2, stderr: "desk: \"none/day.csv\": no such file or folder\n" }

    write_file("day/prices.csv", "underlying,close\nX,1\nX,2\n")
    expect run_command("day")
      == CommandResult { exit_code: 2, stderr: "desk: prices.csv: X is listed twice\n" }
  })
}

test "an open desk follows its files, and never falls back on old figures" with scenarios {
  with_desk(() => {
    desk = start_command("day")
    converse(desk, "show b200", "150.01")
    write_file("day/prices.csv", "underlying,close\nX,1\nX,2\n")
    for _ in 0..2 {
      converse(desk, "show b200", "Failed: prices.csv: X is listed twice.")
    }

    write_file("day/prices.csv", "underlying,close\nACME,149.99\n")
    converse(desk, "show b200", "149.99")
    desk.close_input()
    expect desk.wait_for_exit(1s) == 1
  })
}

test "a file's lines may end in CR LF" with scenarios {
  with_desk(() => {
    for file in ["day/day.csv", "day/prices.csv", "day/positions.csv"] {
      write_file(file, (read_file(file) else panic("it's there")).replace("\n", "\r\n"))
    }

    expect answers("outcome A100").ends_with("Net: ACME 1000, BOLT -2000, cash -65000.00")
  })
}

test "the multiplier's heading may be in any case, or have a line break" with scenarios {
  with_desk(() => {
    for heading in ["Multiplier", "MULTIPLIER", "\"multiplier\n\""] {
      write_bolt_put(heading, "10")
      expect answers("outcome").ends_with("Net: BOLT -200, cash 8500.00")
    }

    write_bolt_put("lot", "10")
    expect answers("outcome").ends_with("Net: BOLT -2000, cash 85000.00")

    write_bolt_put("Multiplier,multiplier", "10,10")
    refused = run_command("day", input: "outcome")
    expect refused.exit_code == 2 and refused.stderr.starts_with("desk: positions.csv: ")
  })
}

test "clearing takes no price from a line that's cut short" with scenarios {
  with_desk(() => {
    close_day()
    prices = "underlying,close\nBOLT,42.00\nCOIL,9.00\nACME,15"
    write_file("day/prices.csv", prices)
    expect run_command("day", input: "clearing")
      == CommandResult { exit_code: 2, stderr: "desk: prices.csv: {cut_short}\n" }
    expect read_clearing() is none

    write_file("day/prices.csv", "{prices}0.01\n")
    expect verdict("clearing") == ("Wrote clearing.csv: series 6, exercised 33.", 0)
  })
}

test "a journal that's cut short is refused, and left as it is" with scenarios {
  with_desk(() => {
    _ = answers("dne {call} 10")
    cut = read_journal().replace(",10\n", ",1")
    write_file("day/instructions.csv", cut)
    expect run_command("day --summary")
      == CommandResult { exit_code: 2, stderr: "desk: instructions.csv: {cut_short}\n" }
    expect read_journal() == cut
  })
}

test "an open desk fails for as long as a file is cut short" with scenarios {
  with_desk(() => {
    desk = start_command("day")
    converse(desk, "help", "leave the desk")
    write_file("day/positions.csv", sample_files().positions.trim_end())
    for line in ["show A100", "dne {call} 4"] {
      expect_answer(desk, line, "Failed: positions.csv: {cut_short}.")
    }

    write_file("day/positions.csv", sample_files().positions)
    converse(desk, "dne {call} 4", "Accepted")
    desk.close_input()
  })
}

test "no command gives a figure from a file that's cut short in a line" (
  size: u16,
  is_crlf: Bool,
  command: JournalCommand,
) with scenarios {
  name = each("day.csv", "prices.csv", "positions.csv", "instructions.csv")
  with_closed_desk(() => {
    desk = start_command("day")
    converse(desk, "summary", "Total: ")

    // The added column lets the cut fall inside a character, or between CR and LF.
    ending = if is_crlf { ",€\r\n" } else { ",€\n" }
    whole = (read_file("day/{name}") else panic("it's there")).replace("\n", ending).into_bytes()
    start = whole[..=Int(size) % whole.size]
    cut = start.strip_suffix("\n") else start
    write_file("day/{name}", cut)

    expect answer_at(desk, command.lines).starts_with("Failed: {name}: {cut_short}.\n")
    desk.close_input()
    expect run_command("day", input: command.lines)
      == CommandResult { exit_code: 2, stderr: "desk: {name}: {cut_short}\n" }
    expect read_file_bytes("day/{name}") == cut and read_clearing() is none
  })
}

test "a count may end in .0, but a required column has to be there in lower case" with scenarios {
  with_desk(() => {
    positions = "account,underlying,expiry,strike,right,long,multiplier\n"
      + "A100,BOLT,2030-01-18,42.50,put,20.0,10.0\n"
    write_file("day/positions.csv", positions)
    expect answers("outcome").ends_with("Net: BOLT -200, cash 8500.00")

    write_file("day/positions.csv", positions.replace("long", "Long"))
    refused = run_command("day")
    expect refused.exit_code == 2
    expect refused.stderr.starts_with("desk: positions.csv: long: there's no column with this name")

    write_file("day/positions.csv", "")
    expect run_command("day") == CommandResult {
      exit_code: 2,
      stderr: "desk: positions.csv: account: there's no column with this name, on line 1\n",
    }
  })
}

// Renames one of the folder's files, and leaves a symbolic link to it in its place.
fn move_behind_link(name: Str, new_name: Str) {
  main_host().run_function(() => {
    io.rename("day/{name}", "day/{new_name}")
    file_details.make_symlink_below(io.Folder.open_to_edit("day"), at: name, to: new_name)
  })
}

test "a file may be read through a link, but the journal isn't saved through one" with scenarios {
  with_desk(() => {
    move_behind_link("prices.csv", "final.csv")
    expect answers("dne {call} 4").ends_with("Accepted: do not exercise 4.")
    expect answers("outcome A100").ends_with("Net: ACME 600, BOLT -2000, cash -5000.00")

    journal = read_journal()
    move_behind_link("instructions.csv", "kept.csv")
    expect answers("exercise {put} 2").ends_with("This may not be saved, so enter it again.")
    expect main_host().run_function(() => file_details.link_target("day/instructions.csv"))
      == "kept.csv"
    expect read_file("day/kept.csv") == journal
    expect answers("summary").ends_with("Total: do not exercise 4, exercise anyway 0")
  })
}
