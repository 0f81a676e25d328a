// The desk on a terminal: Tab, history, and the keys that answer a question.
import extra/tui
import server/scenarios { HostProcess, becomes_true, read_file, start_command, write_file }
import ../fixtures { sample_files }
import ../main { with_desk }
import ./staging { call, cleared, put, read_clearing, with_correction }
import ./talking { answers, call_instruction }

fn screen(desk: HostProcess) -> Text {
  var pane = tui.Pane.new(80, 24, 0)
  _ = pane.push(desk.terminal_output().bytes)
  pane.frame(0).text().trim_end()
}

// Presses the keys, and waits for the screen to end with the text.
fn press(desk: HostProcess, keys: Str, expected: Str) {
  desk.type_text(keys)
  _ = becomes_true(1s, () => screen(desk).ends_with(expected))
  expect screen(desk).last_bytes(expected.size) == expected
}

fn open_on_terminal() -> HostProcess {
  desk = start_command("day", has_terminal: true)
  press(desk, "", "desk>")
  desk
}

test "Tab completes a command, an account and a series" with scenarios {
  with_desk(() => {
    desk = open_on_terminal()
    press(desk, "dn\ta\t42\t", "desk> dne A100 BOLT 2030-01-18 42.50 put")
    press(desk, "15\r", "Accepted: do not exercise 15.\ndesk>")
    desk.type_text("\u{4}")
    expect desk.wait_for_exit(1s) == 0
  })
}

test "on a terminal, Tab completes undo, and y carries it out" with scenarios {
  with_desk(() => {
    desk = open_on_terminal()
    press(desk, "dne {call} 4\r", "Accepted: do not exercise 4.\ndesk>")
    press(desk, "un\t", "desk> undo")
    press(desk, "\r", "Withdraw \"do not exercise 4\"? [y/N]")
    press(desk, "y\r", "Undone: no instruction stands.\ndesk>")
    desk.signal(:kill)
  })
}

test "Tab leaves a series that isn't held as it was typed, so it's refused" with scenarios {
  with_desk(() => {
    desk = open_on_terminal()
    press(desk, "exercise B200 BOLT 2030-01-18 40 c\t 8", "exercise B200 BOLT 2030-01-18 40 c 8")
    press(desk, "\r", "Refused: the account holds none of this series long.\ndesk>")
    desk.signal(:kill)
    expect read_file("day/instructions.csv") is none
  })
}

test "Tab completes an underlying and a right only if both are held" with scenarios {
  with_desk(() => {
    desk = open_on_terminal()
    press(desk, "exercise B200 coil c\t!", "desk> exercise B200 coil c!")
    press(desk, "\u{7f}\u{7f}p\t", "desk> exercise B200 COIL 2030-01-18 10.00 put")
    desk.signal(:kill)
  })
}

// If the editor put in the start that the two share, "GOOG", a second Tab could offer any strike.
test "Tab keeps a typed strike and right while several series have them" with scenarios {
  with_desk(() => {
    more = "C300,GOOG,2030-01-18,5,call,1\nC300,GOOGL,2030-01-18,5,call,1\n"
    write_file("day/positions.csv", sample_files().positions + more)
    desk = open_on_terminal()
    desk.type_text("dne C300 5 c\t")
    expect becomes_true(1s, () => screen(desk).contains("GOOGL 2030-01-18 5.00 call"))
    expect screen(desk).contains("desk> dne C300 5 c\n")
    desk.signal(:kill)
  })
}

test "Tab keeps a typed right while several strikes have it" with scenarios {
  with_desk(() => {
    desk = open_on_terminal()
    desk.type_text("dne A100 acme c\t")
    expect becomes_true(1s, () => screen(desk).contains("ACME 2030-01-18 155.00 call"))
    expect screen(desk).contains("desk> dne A100 acme c\n") and not screen(desk).contains("put")
    desk.signal(:kill)
  })
}

test "Up recalls a line of an earlier session" with scenarios {
  with_desk(() => {
    first = open_on_terminal()
    press(first, "dne {call} 4\r", "Accepted: do not exercise 4.\ndesk>")
    first.signal(:kill)

    second = open_on_terminal()
    press(second, "\u{1b}[A", "desk> dne {call} 4")
    press(second, "\u{7f}6\r", "with \"do not exercise 6\"? [y/N]")
    press(second, "y\r", "Accepted: do not exercise 6.\ndesk>")
    second.type_text("quit\r")
    expect second.wait_for_exit(1s) == 0
  })
}

test "a pasted instruction isn't taken for the search of the line before" with scenarios {
  with_desk(() => {
    desk = open_on_terminal()
    press(desk, "\u{1b}[200~show A100\ndne {call} 4\u{1b}[201~", "dne {call} 4")
    press(desk, "\r", "Not understood: enter one line at a time.\ndesk>")
    desk.type_text("quit\r")
    expect desk.wait_for_exit(1s) == 1
  })
}

test "Enter, n and Ctrl-C all keep the earlier instruction" with scenarios {
  with_desk(() => {
    _ = answers("dne {call} 4")
    desk = open_on_terminal()
    for keys in ["\r", "n\r", "\u{3}"] {
      press(desk, "withdraw {call}\r", "[y/N]")
      press(desk, keys, "The earlier instruction stands.\ndesk>")
    }

    // At the prompt, Ctrl-C discards the line.
    press(desk, "exercise {put} 1\u{3}", "\ndesk>")
    press(desk, "summary\r", "Total: do not exercise 4, exercise anyway 0\ndesk>")
    desk.signal(:kill)
  })
}

test "on a terminal, a word that isn't yes or no answers nothing" with scenarios {
  with_desk(() => {
    _ = answers("dne {call} 4")
    desk = open_on_terminal()
    press(desk, "withdraw {call}\r", "[y/N]")
    desk.type_text(each("ye", "yes no", "ok") + "\r")
    expect not becomes_true(1s, () => screen(desk).ends_with("desk>"))
    press(desk, "\u{3}", "The earlier instruction stands.\ndesk>")
    desk.signal(:kill)
    expect call_instruction() == "do not exercise 4"
  })
}

test "on a terminal, Enter keeps the clearing file, and y replaces it" with scenarios {
  with_correction(() => {
    desk = open_on_terminal()
    press(desk, "clea\t\r", "[y/N]")
    expect screen(desk).contains("\n+ COIL,2030-01-18,10.00,put,1,0,0\n")
    press(desk, "\r", "The earlier clearing.csv stands.\ndesk>")
    expect read_clearing() == cleared

    press(desk, "clearing\r", "[y/N]")
    press(desk, "y\r", "Wrote clearing.csv: series 6, exercised 33.\ndesk>")
    desk.signal(:kill)
  })
}

test "a signal during a question ends the desk and changes nothing" with scenarios {
  with_desk(() => {
    _ = answers("dne {call} 4")
    desk = open_on_terminal()
    press(desk, "withdraw {call}\r", "[y/N]")
    desk.signal(:term)
    expect desk.wait_for_exit(1s) == 143
    expect call_instruction() == "do not exercise 4"
  })
}

test "a history that can't be used doesn't stop an instruction" with scenarios {
  with_desk(() => {
    write_file("day/history/in-the-way", "")
    desk = open_on_terminal()
    press(desk, "dne {call} 4\r", "Accepted: do not exercise 4.\ndesk>")
    expect screen(desk).contains("The history can't be saved")
    desk.signal(:kill)
  })
}

test "Enter completes nothing, and only typed lines go into the history" with scenarios {
  with_desk(() => {
    _ = answers("dne {call} 4")
    expect read_file("day/history") is none

    desk = open_on_terminal()
    hint = "type dne ACCOUNT UNDERLYING EXPIRY STRIKE call|put CONTRACTS"
    press(desk, "dne A100 42\r", "Not understood: {hint}.\ndesk>")
    history = read_file("day/history") else panic("a line was typed")
    expect history.contains("dne A100 42") and not history.contains("ACME")
    desk.signal(:kill)
  })
}
