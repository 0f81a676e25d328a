// These tests run the real main on a simulated machine. Those in scenes/ do too, by subject.
import sim
import tasks
import time
import extra/tui
import server/scenarios {
  CommandResult, HostProcess, becomes_true, check_all_or_nothing, check_concurrent, checkpoint,
  move_clock, read_file, remove_file, run_command, set_disk_fault, start_command, write_file,
}
import ./fixtures { sample_files }
import ./model { Desk, Model, Step }
import ./saver { shortest_with_spare }
import ./scenes/staging {
  EntryKind, call, cleared, close_day, corrected, cutoff, expect_loss, later_entry, lost,
  nothing_to_undo, other_call, price_coil, put, read_clearing, read_journal, with_closed_desk,
  with_correction,
}
import ./scenes/talking { answer_at, answers, call_instruction, converse, expect_answer, verdict }

// Runs a scene with the sample day in the folder "day", an hour before its cutoff.
pub fn with_desk(scene: fn()) {
  files = sample_files()
  scenarios.run(main, autostart: false, () => {
    write_file("day/day.csv", files.terms)
    write_file("day/prices.csv", files.prices)
    write_file("day/positions.csv", files.positions)

    // The extra half second is for the desk to start in.
    start = time.parse("2030-01-18T21:29:59.5Z") else panic("that's a time")
    move_clock(start - Moment.from_ms(checkpoint().at))
    scene()
  })
}

test "the desk opens with the day's terms, and stops at quit" with scenarios {
  with_desk(() => {
    terms = "Expiry 2030-01-18, in the money from 0.01."
    expect run_command("day", input: "\nquit\nhelp\n")
      == CommandResult { stdout: "{terms} The cutoff is {cutoff}, in 1h 0m 0s.\n" }

    move_clock(61m)
    expect run_command("day").stdout == "{terms} The cutoff, {cutoff}, has passed.\n"
  })
}

test "a mistyped line doesn't stop the desk, but shows in its exit code" with scenarios {
  with_desk(() => {
    (answer, exit_code) = verdict("shw\nhelp")
    expect exit_code == 1
    expect answer.starts_with("Not understood: that isn't a command")
    expect answer.contains("leave the desk")
  })
}

// Text that's pasted from a mail often brings such a character along.
test "a name that only looks like an account's isn't said to have nothing" with scenarios {
  line = each(
    "summary A100\u{a0}",
    "outcome A100\u{a0}",
    "show A100\u{200b}",
    "withdraw \u{410}100 ACME 2030-01-18 150 call",
    "withdraw A100 ACME\u{200b} 2030-01-18 150 call",
  )
  with_desk(() => {
    _ = answers("dne {call} 7")
    (answer, exit_code) = verdict(line)
    expect answer.starts_with("Not understood: ") and exit_code == 1
  })
}

test "a reader that goes away ends the desk with 141" with scenarios {
  with_desk(() => {
    desk = start_command("day", piped_input: "help\n".bytes)
    desk.close_output()
    expect desk.wait_for_exit(1m) == 141
  })
}

test "an entry that failed to save isn't missed afterwards" with scenarios {
  with_desk(() => {
    desk = start_command("day")
    set_disk_fault(:full)
    converse(desk, "dne {call} 4", "This may not be saved")
    set_disk_fault(:ok)
    converse(desk, "dne {call} 4", "Accepted")
    desk.close_input()
  })
}

test "an instruction that can't be saved isn't called accepted" with scenarios {
  with_desk(() => {
    set_disk_fault(:full)
    expect answers("dne {call} 1").ends_with("This may not be saved, so enter it again.")
  })
}

test "of several clerks who instruct one position at once, one is accepted" with scenarios {
  with_desk(() => {
    outputs = tasks.map([6, 7, 8, 9], 4, contracts => answers("dne {call} {contracts}"))
    accepted = outputs.filter(output => output.contains("Accepted"))
    expect accepted.size == 1
    expect accepted[0].ends_with("Accepted: {call_instruction()}.")
  })
}

test "clearing is refused until the cutoff has passed, and then without every price"
    with scenarios {
  with_desk(() => {
    expect verdict("clearing") == ("Refused: the cutoff hasn't passed.", 1)
    close_day()
    expect verdict("clearing") == ("Refused: there is no closing price for COIL.", 1)
    write_file("day/prices.csv", "underlying,close\nACME,150.01\n")
    expect verdict("clearing") == ("Refused: there is no closing price for BOLT, COIL.", 1)
    expect read_clearing() is none
  })
}

test "clearing writes each series' totals, and then says that they're up to date" with scenarios {
  with_closed_desk(() => {
    journal = read_journal()
    expect verdict("clearing") == ("Wrote clearing.csv: series 6, exercised 34.", 0)
    scenarios.power_loss()
    expect read_clearing() == cleared

    expect verdict("clearing") == ("clearing.csv is up to date.", 0)
    expect read_clearing() == cleared
    expect read_journal() == journal
  })
}

test "outcome and clearing fail while an entry is lost or a file is bad" with scenarios {
  with_desk(() => {
    desk = start_command("day")
    converse(desk, "dne {call} 4", "Accepted")
    price_coil("9.50")
    close_day()
    journal = read_journal()
    remove_file("day/instructions.csv")
    for line in ["outcome", "clearing"] { expect_loss(desk, line, call) }

    write_file("day/instructions.csv", journal)
    price_coil("-1")
    for line in ["outcome", "clearing"] { converse(desk, line, "Failed: prices.csv: close: ") }
    expect read_clearing() is none

    price_coil("9.50")
    converse(desk, "clearing", "Wrote clearing.csv: series 6, exercised 29.\n")
    desk.close_input()
  })
}

test "a clearing file that can't be saved isn't called written" with scenarios {
  with_closed_desk(() => {
    set_disk_fault(:full)
    (answer, exit_code) = verdict("clearing")
    expect answer.starts_with("Failed: ") and exit_code == 1
    expect read_clearing() is none
  })
}

test "a clearing file that can't be read is left alone" with scenarios {
  with_closed_desk(() => {
    write_file("day/clearing.csv/in-the-way", "kept")
    expect answers("clearing\ny").starts_with("Failed: \"day/clearing.csv\": ")
    expect read_file("day/clearing.csv/in-the-way") == "kept"
  })
}

const question = "Replace clearing.csv? [y/N]"
const changed = "Refused: the figures or clearing.csv changed while you were asked."

test "replacing the clearing file takes a yes to its changes" with scenarios {
  with_correction(() => {
    asked = "- COIL,2030-01-18,10.00,put,1,1,1\n+ COIL,2030-01-18,10.00,put,1,0,0\n{question}"
    for reply in ["n\n", "\n", ""] {
      expect verdict("clearing\n{reply}") == ("{asked}\nThe earlier clearing.csv stands.", 1)
      expect read_clearing() == cleared
    }

    expect verdict("clearing\ny") == ("{asked}\nWrote clearing.csv: series 6, exercised 33.", 0)
    scenarios.power_loss()
    expect read_clearing() == corrected()
  })
}

test "whatever else the clearing file holds, all that would go comes first" with scenarios {
  with_closed_desk(() => {
    rows = cleared.lines()
    (gone, come) = (rows.map(row => "- {row}"), rows.map(row => "+ {row}"))
    edited = cleared.replace(rows[1], "sent").replace(rows[5], "")
    cases: List<(List<u8>, List<Text>)> = [
      ([], come),
      (edited.into_bytes(), ["- sent", "- ", come[1], come[5]]),
      (concat([cleared, rows[6], "\n"]), [gone[6]]),
      (concat([cleared.trim_end()]), [gone[6], come[6]]),
      (concat([cleared.replace("\n", "\r\n")]), gone + come),
      (concat([rows[0], "\n", rows[2..].join("\n"), "\n", rows[1], "\n"]), [gone[1], come[1]]),
      (concat([cleared, [0xff, 0x1b]]), ["- \u{fffd}\u{fffd}"]),
    ]

    for (earlier, listed) in cases {
      write_file("day/clearing.csv", earlier)
      expect answers("clearing\ny")
        == "{listed.join("\n")}\n{question}\nWrote clearing.csv: series 6, exercised 34."
      expect read_clearing() == cleared
    }
  })
}

// What may happen while the question waits.
type Meanwhile =
  | new_price
  | old_price
  | edited
  | deleted
  | other_clerk
  | no_price
  | reopened
  | lost_entry

// Returns the desk's answer to a yes after this has happened.
fn Meanwhile.happen(self) -> Text {
  match self {
    :new_price => write_file("day/prices.csv", "underlying,close\nACME,149\nBOLT,42\nCOIL,10\n")
    :old_price => price_coil("9.50")
    :edited => write_file("day/clearing.csv", cleared + "sent\n")
    :deleted => remove_file("day/clearing.csv")
    :other_clerk => expect verdict("clearing\ny").1 == 0
    :no_price => {
      write_file("day/prices.csv", sample_files().prices)
      return "Refused: there is no closing price for COIL."
    }
    :reopened => {
      write_file("day/day.csv", sample_files().terms)
      return "Refused: the cutoff hasn't passed."
    }
    :lost_entry => {
      remove_file("day/instructions.csv")
      return lost(call)
    }
  }

  changed
}

test "a yes replaces nothing if anything has changed since the question" with scenarios {
  meanwhile = each(Meanwhile.all)
  with_correction(() => {
    desk = start_command("day")
    converse(desk, "clearing", question)
    answer = meanwhile.happen()
    kept = read_clearing()

    expect_answer(desk, "y", answer)
    expect read_clearing() == kept
    desk.close_input()
    expect desk.wait_for_exit(1s) == 1
  })
}

test "a yes stands if what has changed makes no difference to the file" with scenarios {
  with_correction(() => {
    desk = start_command("day")
    converse(desk, "clearing", question)
    price_coil("11.00")
    converse(desk, "y", "Wrote clearing.csv: series 6, exercised 33.\n")
    expect read_clearing() == corrected()
    desk.close_input()
  })
}

// The journal's times differ from run to run, so it's compared through the summary.
test "whatever fails, an entry is saved whole or not at all" with scenarios {
  set_time_limit(120s)
  kind = each(EntryKind.new_one, EntryKind.replacement, EntryKind.withdrawal)
  with_desk(() => {
    _ = answers("dne {call} 7")
    check_all_or_nothing("day", input: kind.lines, reads: ["day --summary"], ignored_files: [
      "day/instructions.csv",
    ])
  })
}

// Makes the journal long enough to be saved by way of its spare, with an entry for another day.
fn lengthen_journal() {
  write_file(
    "day/instructions.csv",
    "accepted_at,account,underlying,expiry,strike,right,action,contracts,note\n"
      + "2029-12-21T20:00:00Z,A100,ACME,2029-12-21,150,call,withdraw,,"
      + "{"x".repeat(shortest_with_spare)}\n",
  )
}

// The first of these saves the whole journal, the second makes the spare, and the rest use it.
fn call_entries(first: Int, last: Int) -> Text {
  List.filled_by(last - first + 1, at => "dne {call} {first + at}\ny\n").join("")
}

fn saved_contracts() -> List<Text> {
  read_journal().lines()[2..].map(row => row.split(',').get(7) else "")
}

test "whatever fails during a list, a long journal keeps every accepted entry" with scenarios {
  set_time_limit(120s)
  with_desk(() => {
    lengthen_journal()
    output = simulate(() => run_command("day", input: call_entries(1, 4)).stdout)
    expect run_command("day --summary").exit_code == 0
    later = answers(call_entries(5, 8))

    scenarios.power_loss()
    expect run_command("day --summary").exit_code == 0
    saved = saved_contracts()
    expect saved.is_sorted() and saved.last_items(4) == ["5", "6", "7", "8"]
    for contracts in 1..=8 {
      is_accepted = (output + later).contains("Accepted: do not exercise {contracts}.")
      if is_accepted { expect saved.count(each => each == "{contracts}") == 1 }
    }
  })
}

test "whichever sync fails, a long journal's entries are on disk when they're accepted"
    with scenarios {
  syncs = each(0..=2)
  with_desk(() => {
    lengthen_journal()
    desk = start_command("day")
    _ = answer_at(desk, call_entries(1, 3))
    set_disk_fault(:error_after(syncs), optional: true)
    expect answer_at(desk, call_entries(4, 4)).contains("Accepted") == (syncs == 2)
    set_disk_fault(:ok)

    expect answer_at(desk, call_entries(5, 8)).count("Accepted") == 4
    scenarios.power_loss()
    expect saved_contracts().join("") == if syncs == 0 { "1235678" } else { "12345678" }
  })
}

test "two clerks at once lose none of each other's entries" with scenarios {
  kind = each(EntryKind.new_one, EntryKind.replacement, EntryKind.withdrawal)
  with_desk(() => {
    _ = answers("dne {call} 7")
    check_concurrent(
      "day",
      "day",
      reads: ["day --summary"],
      first_input: kind.lines,
      second_input: EntryKind.another.lines,
    )
  })
}

// Enough to pause any command at each of its file operations.
const most_operations = 40

// Each way to use the desk that saves nothing, while the call has an instruction.
table ReadOnlyUse | arguments: Str  | lines: Str {
  show            | "day"           | "show a100"
  summary         | "day"           | "summary"
  outcome         | "day"           | "outcome"
  clearing        | "day"           | "clearing"
  report          | "day --summary" | ""
  refused         | "day"           | "dne A100 ACME 2030-01-18 150 call 11"
  declined        | "day"           | "withdraw A100 ACME 2030-01-18 150 call\nn"
}

test "a desk that saves nothing never makes another's entry miss the cutoff" with scenarios {
  set_time_limit(120s)
  (use, operation) = (each(ReadOnlyUse.all), each(1..=most_operations))
  with_desk(() => {
    _ = answers("dne {call} 7")
    move_clock(59m + 30s)
    (_, entered) = sim.pause_at_file_operation(
      operation,
      1m,
      () => run_command(use.arguments, input: use.lines),
      _ => answers("exercise {put} 2"),
    )

    if operation == most_operations { expect entered is none }
    if entered is some(output) { expect output.ends_with("Accepted: exercise anyway 2.") }
  })
}

// Returns whether `clearing`, and an entry under a later cutoff, are both done at once.
fn is_folder_free() -> Bool {
  clearing = start_command("day", piped_input: "clearing\ny\n".bytes)
  is_cleared = clearing.wait_for_exit(1s) is not none and clearing.stdout().contains("Wrote")

  write_file("day/day.csv", sample_files().terms)
  entering = start_command("day", piped_input: "dne {other_call} 1\ny\n".bytes)
  is_entered = entering.wait_for_exit(1s) == 0
  for desk in [clearing, entering] { desk.signal(:kill) }
  is_cleared and is_entered
}

// That one is the unlock, which comes directly after the lock.
test "after the cutoff, a suspended reader holds others up at one file operation only"
    with scenarios {
  set_time_limit(120s)
  use = each(ReadOnlyUse.all.filter(use => use is not :clearing))
  with_closed_desk(() => {
    var hold_ups = 0
    for operation in 1..=most_operations {
      close_day()
      write_file("day/clearing.csv", "")
      (_, was_free) = sim.pause_at_file_operation(
        operation,
        1m,
        () => run_command(use.arguments, input: use.lines),
        _ => is_folder_free(),
      )

      if operation == most_operations { expect was_free is none }
      if was_free == false { hold_ups += 1 }
    }

    expect hold_ups <= 1
  })
}

test "a summary that says closed has every entry, however slow its save" with scenarios {
  operation = each(1..=most_operations)
  with_desk(() => {
    (entered, summarized) = sim.pause_at_file_operation(
      operation,
      1m,
      () => answers("dne {call} 7"),
      _ => {
        move_clock(2h)
        run_command("day --summary").stdout
      },
    )

    if operation == most_operations { expect summarized is none }
    if summarized is some(summary) {
      expect summary.contains("closed at")
      expect summary.contains("do not exercise 7") == entered.contains("Accepted")
    }
  })
}

test "of an undo and another clerk's entry at once, the entry is never lost" with scenarios {
  set_time_limit(120s)
  operation = each(1..=most_operations)
  with_desk(() => {
    (undoing, entering) = (start_command("day"), start_command("day"))
    converse(undoing, "dne {call} 7\ndne {call} 4\ny", "Accepted: do not exercise 4.")
    converse(entering, "dne {call} 4", "[y/N]")
    (undone, entered) = sim.pause_at_file_operation(
      operation,
      2s,
      () => answer_at(undoing, "undo\ny", patience: 2m),
      _ => answer_at(entering, "y", patience: 2m),
    )

    if operation == most_operations { expect entered is none }
    is_accepted = (entered else "").contains("Accepted")
    expect undone.contains("Undone") == not is_accepted
    expect call_instruction() == "do not exercise {if is_accepted { 4 } else { 7 }}"
    for desk in [undoing, entering] { desk.close_input() }
  })
}

test "whichever sync fails, an undo is only called done once it's on disk" with scenarios {
  syncs = each(0..=2)
  with_desk(() => {
    desk = start_command("day")
    converse(desk, "dne {call} 7\nwithdraw {call}\ny", "withdrawn")
    set_disk_fault(:error_after(syncs), optional: true)
    first = answer_at(desk, "undo")
    set_disk_fault(:ok)
    expect first.contains(if syncs == 2 { "Undone" } else { "This may not be saved" })

    // The second sync is the folder's, by when the journal has been replaced.
    second = answer_at(desk, "undo")
    expect second.contains(["Undone", later_entry, nothing_to_undo][syncs])
    if syncs != 1 { scenarios.power_loss() }
    desk.signal(:kill)
    expect call_instruction() == "do not exercise 7"
  })
}

// Enough to pause `clearing` at each of its file operations, when it replaces the file too.
const most_clearing_operations = 100

test "the clearing file has every accepted entry, however slow its save" with scenarios {
  operation = each(1..=most_operations)
  with_desk(() => {
    price_coil("9.50")
    (entered, written) = sim.pause_at_file_operation(
      operation,
      1m,
      () => answers("dne {call} 7"),
      _ => {
        move_clock(2h)
        answers("clearing")
      },
    )

    if operation == most_operations { expect written is none }
    if written is some(answer) {
      exercised = if entered.contains("Accepted") { 26 } else { 33 }
      expect answer == "Wrote clearing.csv: series 6, exercised {exercised}."
    }
  })
}

test "whatever fails, the clearing file is written whole or not at all" with scenarios {
  set_time_limit(120s)
  with_closed_desk(() => check_all_or_nothing("day", input: "clearing"))
}

test "whatever fails, the clearing file is replaced whole or not at all" with scenarios {
  set_time_limit(120s)
  with_correction(() => check_all_or_nothing("day", input: "clearing\ny"))
}

test "of two clerks who write the clearing file at once, one finds it up to date" with scenarios {
  with_closed_desk(() => {
    check_concurrent("day", "day", first_input: "clearing", second_input: "clearing")
  })
}

test "of two clerks who replace the clearing file at once, one does" with scenarios {
  set_time_limit(120s)
  operation = each(1..=most_clearing_operations)
  with_correction(() => {
    // A read that's paused for much longer would time out.
    (first, second) = sim.pause_at_file_operation(
      operation,
      2s,
      () => answers("clearing\ny"),
      _ => answers("clearing\ny"),
    )

    if operation == most_clearing_operations { expect second is none }
    expect [first, second else ""].count(answer => answer.contains("Wrote")) == 1
    expect not [first, second else ""].any(answer => answer.contains("Failed"))
    expect read_clearing() == corrected()
  })
}

test "a clearing file that another program makes meanwhile is never replaced" with scenarios {
  set_time_limit(120s)
  operation = each(1..=most_clearing_operations)
  with_closed_desk(() => {
    (answer, was_first) = sim.pause_at_file_operation(
      operation,
      1m,
      () => answers("clearing"),
      _ => {
        is_first = read_clearing() is none
        if is_first { write_file("day/clearing.csv", "sent") }
        is_first
      },
    )

    if operation == most_clearing_operations { expect was_first is none }
    expect answer.starts_with("Wrote") == (was_first != true)
    expect read_clearing() == if was_first == true { "sent" } else { cleared }
  })
}

test "the desk agrees with a plain model" (early: List<Step>, late: List<Step>) with scenarios {
  with_desk(() => {
    var model = Model {}
    for step in early { check_step(edit model, step) }
    move_clock(2h)
    model.is_late = true
    for step in late.first_items(3) { check_step(edit model, step) }
  })
}

fn check_step(edit model: Model, step: Step) {
  is_accepted = model.apply(step)
  for (name, contents) in model.files() { write_file("day/{name}", contents) }

  output = answers("{step.typing()}\nsummary")
  expect output.contains("Accepted") == is_accepted
  expect modeled_lines(output) == model.summary()
  expect modeled_lines(answers("outcome")) == model.outcome()

  earlier = read_clearing()
  is_refused = answers("clearing\ny").starts_with("Refused: ")
  expect is_refused == (model.clearing() is none)
  expect read_clearing() == (model.clearing() else earlier)
}

type DeskTurn = step(Desk, Step) | undo(Desk, agrees: Bool)

fn check_turn(edit model: Model, desks: [HostProcess], turn: DeskTurn) {
  match turn {
    :step(desk, step) => {
      is_accepted = model.apply_at(desk, step)
      for (name, contents) in model.files() { write_file("day/{name}", contents) }
      expect answer_at(desks[Int(desk)], step.typing()).contains("Accepted") == is_accepted
    }
    :undo(desk, agrees) => {
      output = answer_at(desks[Int(desk)], "undo\n{if agrees { "y" } else { "n" }}")
      expect output.lines().first_where(line => line.starts_with("Undone"))
        == model.undo(desk, agrees)
    }
  }

  for desk in desks {
    expect modeled_lines(answer_at(desk, "summary")) == model.summary()
  }
}

test "two open desks that undo agree with the plain model" (early: List<DeskTurn>, late: DeskTurn)
    with scenarios {
  set_time_limit(120s)
  with_desk(() => {
    var model = Model {}
    desks = Desk.all.map(_ => start_command("day"))

    // Drawn entries seldom meet, so each desk starts with an earlier instruction to go back to.
    start: List<DeskTurn> = [
      :step(:left, :instruct(:first, :low_call, false, 4, true)),
      :step(:left, :instruct(:first, :low_call, false, 2, true)),
      :step(:right, :instruct(:first, :high_put, true, 3, true)),
      :step(:right, :withdraw(:first, :high_put, true)),
    ]

    for turn in start + early { check_turn(edit model, desks, turn) }
    check_turn(edit model, desks, :undo(:left, true))
    move_clock(2h)
    model.is_late = true
    check_turn(edit model, desks, late)
    for desk in desks { desk.close_input() }
  })
}

fn modeled_lines(output: Str) -> List<Text> {
  lines = output.lines().filter(line => line.cut(' ').0 is "Account" | "X" | "Total:" | "Net:")
  lines.map(line => line.words().list().join(" "))
}

fn screen(desk: HostProcess) -> Text {
  var pane = tui.Pane.new(80, 24, 0)
  _ = pane.push(desk.terminal_output().bytes)
  pane.frame(0).text().trim_end()
}

// Presses the keys, and waits for the screen to end with the text.
fn press(desk: HostProcess, keys: Str, expected: Str) {
  desk.type_text(keys)
  _ = becomes_true(1s, () => screen(desk).ends_with(expected))
  expect screen(desk).last_bytes(expected.size) == expected
}

fn open_on_terminal() -> HostProcess {
  desk = start_command("day", has_terminal: true)
  press(desk, "", "desk>")
  desk
}

test "Tab completes a command, an account and a series" with scenarios {
  with_desk(() => {
    desk = open_on_terminal()
    press(desk, "dn\ta\t42\t", "desk> dne A100 BOLT 2030-01-18 42.50 put")
    press(desk, "15\r", "Accepted: do not exercise 15.\ndesk>")
    desk.type_text("\u{4}")
    expect desk.wait_for_exit(1s) == 0
  })
}

test "on a terminal, Tab completes undo, and y carries it out" with scenarios {
  with_desk(() => {
    desk = open_on_terminal()
    press(desk, "dne {call} 4\r", "Accepted: do not exercise 4.\ndesk>")
    press(desk, "un\t", "desk> undo")
    press(desk, "\r", "Withdraw \"do not exercise 4\"? [y/N]")
    press(desk, "y\r", "Undone: no instruction stands.\ndesk>")
    desk.signal(:kill)
  })
}

test "Tab leaves a series that isn't held as it was typed, so it's refused" with scenarios {
  with_desk(() => {
    desk = open_on_terminal()
    press(desk, "exercise B200 BOLT 2030-01-18 40 c\t 8", "exercise B200 BOLT 2030-01-18 40 c 8")
    press(desk, "\r", "Refused: the account holds none of this series long.\ndesk>")
    desk.signal(:kill)
    expect read_file("day/instructions.csv") is none
  })
}

test "Tab completes an underlying and a right only if both are held" with scenarios {
  with_desk(() => {
    desk = open_on_terminal()
    press(desk, "exercise B200 coil c\t!", "desk> exercise B200 coil c!")
    press(desk, "\u{7f}\u{7f}p\t", "desk> exercise B200 COIL 2030-01-18 10.00 put")
    desk.signal(:kill)
  })
}

// If the editor put in the start that the two share, "GOOG", a second Tab could offer any strike.
test "Tab keeps a typed strike and right while several series have them" with scenarios {
  with_desk(() => {
    more = "C300,GOOG,2030-01-18,5,call,1\nC300,GOOGL,2030-01-18,5,call,1\n"
    write_file("day/positions.csv", sample_files().positions + more)
    desk = open_on_terminal()
    desk.type_text("dne C300 5 c\t")
    expect becomes_true(1s, () => screen(desk).contains("GOOGL 2030-01-18 5.00 call"))
    expect screen(desk).contains("desk> dne C300 5 c\n")
    desk.signal(:kill)
  })
}

test "Tab keeps a typed right while several strikes have it" with scenarios {
  with_desk(() => {
    desk = open_on_terminal()
    desk.type_text("dne A100 acme c\t")
    expect becomes_true(1s, () => screen(desk).contains("ACME 2030-01-18 155.00 call"))
    expect screen(desk).contains("desk> dne A100 acme c\n") and not screen(desk).contains("put")
    desk.signal(:kill)
  })
}

test "Up recalls a line of an earlier session" with scenarios {
  with_desk(() => {
    first = open_on_terminal()
    press(first, "dne {call} 4\r", "Accepted: do not exercise 4.\ndesk>")
    first.signal(:kill)

    second = open_on_terminal()
    press(second, "\u{1b}[A", "desk> dne {call} 4")
    press(second, "\u{7f}6\r", "with \"do not exercise 6\"? [y/N]")
    press(second, "y\r", "Accepted: do not exercise 6.\ndesk>")
    second.type_text("quit\r")
    expect second.wait_for_exit(1s) == 0
  })
}

test "a pasted instruction isn't taken for the search of the line before" with scenarios {
  with_desk(() => {
    desk = open_on_terminal()
    press(desk, "\u{1b}[200~show A100\ndne {call} 4\u{1b}[201~", "dne {call} 4")
    press(desk, "\r", "Not understood: enter one line at a time.\ndesk>")
    desk.type_text("quit\r")
    expect desk.wait_for_exit(1s) == 1
  })
}

test "Enter, n and Ctrl-C all keep the earlier instruction" with scenarios {
  with_desk(() => {
    _ = answers("dne {call} 4")
    desk = open_on_terminal()
    for keys in ["\r", "n\r", "\u{3}"] {
      press(desk, "withdraw {call}\r", "[y/N]")
      press(desk, keys, "The earlier instruction stands.\ndesk>")
    }

    // At the prompt, Ctrl-C discards the line.
    press(desk, "exercise {put} 1\u{3}", "\ndesk>")
    press(desk, "summary\r", "Total: do not exercise 4, exercise anyway 0\ndesk>")
    desk.signal(:kill)
  })
}

test "on a terminal, a word that isn't yes or no answers nothing" with scenarios {
  with_desk(() => {
    _ = answers("dne {call} 4")
    desk = open_on_terminal()
    press(desk, "withdraw {call}\r", "[y/N]")
    desk.type_text(each("ye", "yes no", "ok") + "\r")
    expect not becomes_true(1s, () => screen(desk).ends_with("desk>"))
    press(desk, "\u{3}", "The earlier instruction stands.\ndesk>")
    desk.signal(:kill)
    expect call_instruction() == "do not exercise 4"
  })
}

test "on a terminal, Enter keeps the clearing file, and y replaces it" with scenarios {
  with_correction(() => {
    desk = open_on_terminal()
    press(desk, "clea\t\r", "[y/N]")
    expect screen(desk).contains("\n+ COIL,2030-01-18,10.00,put,1,0,0\n")
    press(desk, "\r", "The earlier clearing.csv stands.\ndesk>")
    expect read_clearing() == cleared

    press(desk, "clearing\r", "[y/N]")
    press(desk, "y\r", "Wrote clearing.csv: series 6, exercised 33.\ndesk>")
    desk.signal(:kill)
  })
}

test "a signal during a question ends the desk and changes nothing" with scenarios {
  with_desk(() => {
    _ = answers("dne {call} 4")
    desk = open_on_terminal()
    press(desk, "withdraw {call}\r", "[y/N]")
    desk.signal(:term)
    expect desk.wait_for_exit(1s) == 143
    expect call_instruction() == "do not exercise 4"
  })
}

test "a history that can't be used doesn't stop an instruction" with scenarios {
  with_desk(() => {
    write_file("day/history/in-the-way", "")
    desk = open_on_terminal()
    press(desk, "dne {call} 4\r", "Accepted: do not exercise 4.\ndesk>")
    expect screen(desk).contains("The history can't be saved")
    desk.signal(:kill)
  })
}
