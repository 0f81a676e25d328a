// These tests run the real main on a simulated machine. Those in scenes/ do too, by subject.
import sim
import tasks
import time
import server/scenarios {
  CommandResult, HostProcess, check_all_or_nothing, check_concurrent, checkpoint, move_clock,
  run_command, set_disk_fault, start_command, write_file,
}
import ./fixtures { sample_files }
import ./model { Desk, Model, Step }
import ./saver { shortest_with_spare }
import ./scenes/staging {
  EntryKind, call, cleared, close_day, corrected, cutoff, later_entry, nothing_to_undo, other_call,
  price_coil, put, read_clearing, read_journal, with_closed_desk, with_correction,
}
import ./scenes/talking { answer_at, answers, call_instruction, converse, verdict }

// Runs a scene with the sample day in the folder "day", an hour before its cutoff.
pub fn with_desk(scene: fn()) {
  files = sample_files()
  scenarios.run(main, autostart: false, () => {
    write_file("day/day.csv", files.terms)
    write_file("day/prices.csv", files.prices)
    write_file("day/positions.csv", files.positions)

    // The extra half second is for the desk to start in.
    start = time.parse("2030-01-18T21:29:59.5Z") else panic("that's a time")
    move_clock(start - Moment.from_ms(checkpoint().at))
    scene()
  })
}

test "the desk opens with the day's terms, and stops at quit" with scenarios {
  with_desk(() => {
    terms = "Expiry 2030-01-18, in the money from 0.01."
    expect run_command("day", input: "\nquit\nhelp\n")
      == CommandResult { stdout: "{terms} The cutoff is {cutoff}, in 1h 0m 0s.\n" }

    move_clock(61m)
    expect run_command("day").stdout == "{terms} The cutoff, {cutoff}, has passed.\n"
  })
}

test "a mistyped line doesn't stop the desk, but shows in its exit code" with scenarios {
  with_desk(() => {
    (answer, exit_code) = verdict("shw\nhelp")
    expect exit_code == 1
    expect answer.starts_with("Not understood: that isn't a command")
    expect answer.contains("leave the desk")
  })
}

// Text that's pasted from a mail often brings such a character along.
test "a name that only looks like an account's isn't said to have nothing" with scenarios {
  line = each(
    "summary A100\u{a0}",
    "outcome A100\u{a0}",
    "show A100\u{200b}",
    "withdraw \u{410}100 ACME 2030-01-18 150 call",
    "withdraw A100 ACME\u{200b} 2030-01-18 150 call",
  )
  with_desk(() => {
    _ = answers("dne {call} 7")
    (answer, exit_code) = verdict(line)
    expect answer.starts_with("Not understood: ") and exit_code == 1
  })
}

test "a reader that goes away ends the desk with 141" with scenarios {
  with_desk(() => {
    desk = start_command("day", piped_input: "help\n".bytes)
    desk.close_output()
    expect desk.wait_for_exit(1m) == 141
  })
}

test "an entry that failed to save isn't missed afterwards" with scenarios {
  with_desk(() => {
    desk = start_command("day")
    set_disk_fault(:full)
    converse(desk, "dne {call} 4", "This may not be saved")
    set_disk_fault(:ok)
    converse(desk, "dne {call} 4", "Accepted")
    desk.close_input()
  })
}

test "an instruction that can't be saved isn't called accepted" with scenarios {
  with_desk(() => {
    set_disk_fault(:full)
    expect answers("dne {call} 1").ends_with("This may not be saved, so enter it again.")
  })
}

test "of several clerks who instruct one position at once, one is accepted" with scenarios {
  with_desk(() => {
    outputs = tasks.map([6, 7, 8, 9], 4, contracts => answers("dne {call} {contracts}"))
    accepted = outputs.filter(output => output.contains("Accepted"))
    expect accepted.size == 1
    expect accepted[0].ends_with("Accepted: {call_instruction()}.")
  })
}

test "a clearing file that can't be saved isn't called written" with scenarios {
  with_closed_desk(() => {
    set_disk_fault(:full)
    (answer, exit_code) = verdict("clearing")
    expect answer.starts_with("Failed: ") and exit_code == 1
    expect read_clearing() is none
  })
}

// The journal's times differ from run to run, so it's compared through the summary.
test "whatever fails, an entry is saved whole or not at all" with scenarios {
  set_time_limit(120s)
  kind = each(EntryKind.new_one, EntryKind.replacement, EntryKind.withdrawal)
  with_desk(() => {
    _ = answers("dne {call} 7")
    check_all_or_nothing("day", input: kind.lines, reads: ["day --summary"], ignored_files: [
      "day/instructions.csv",
    ])
  })
}

// Makes the journal long enough to be saved by way of its spare, with an entry for another day.
fn lengthen_journal() {
  write_file(
    "day/instructions.csv",
    "accepted_at,account,underlying,expiry,strike,right,action,contracts,note\n"
      + "2029-12-21T20:00:00Z,A100,ACME,2029-12-21,150,call,withdraw,,"
      + "{"x".repeat(shortest_with_spare)}\n",
  )
}

// The first of these saves the whole journal, the second makes the spare, and the rest use it.
fn call_entries(first: Int, last: Int) -> Text {
  List.filled_by(last - first + 1, at => "dne {call} {first + at}\ny\n").join("")
}

fn saved_contracts() -> List<Text> {
  read_journal().lines()[2..].map(row => row.split(',').get(7) else "")
}

test "whatever fails during a list, a long journal keeps every accepted entry" with scenarios {
  set_time_limit(120s)
  with_desk(() => {
    lengthen_journal()
    output = simulate(() => run_command("day", input: call_entries(1, 4)).stdout)
    expect run_command("day --summary").exit_code == 0
    later = answers(call_entries(5, 8))

    scenarios.power_loss()
    expect run_command("day --summary").exit_code == 0
    saved = saved_contracts()
    expect saved.is_sorted() and saved.last_items(4) == ["5", "6", "7", "8"]
    for contracts in 1..=8 {
      is_accepted = (output + later).contains("Accepted: do not exercise {contracts}.")
      if is_accepted { expect saved.count(each => each == "{contracts}") == 1 }
    }
  })
}

test "whichever sync fails, a long journal's entries are on disk when they're accepted"
    with scenarios {
  syncs = each(0..=2)
  with_desk(() => {
    lengthen_journal()
    desk = start_command("day")
    _ = answer_at(desk, call_entries(1, 3))
    set_disk_fault(:error_after(syncs), optional: true)
    expect answer_at(desk, call_entries(4, 4)).contains("Accepted") == (syncs == 2)
    set_disk_fault(:ok)

    expect answer_at(desk, call_entries(5, 8)).count("Accepted") == 4
    scenarios.power_loss()
    expect saved_contracts().join("") == if syncs == 0 { "1235678" } else { "12345678" }
  })
}

test "two clerks at once lose none of each other's entries" with scenarios {
  kind = each(EntryKind.new_one, EntryKind.replacement, EntryKind.withdrawal)
  with_desk(() => {
    _ = answers("dne {call} 7")
    check_concurrent(
      "day",
      "day",
      reads: ["day --summary"],
      first_input: kind.lines,
      second_input: EntryKind.another.lines,
    )
  })
}

// Enough to pause any command at each of its file operations.
const most_operations = 40

// Each way to use the desk that saves nothing, while the call has an instruction.
table ReadOnlyUse | arguments: Str  | lines: Str {
  show            | "day"           | "show a100"
  summary         | "day"           | "summary"
  outcome         | "day"           | "outcome"
  clearing        | "day"           | "clearing"
  report          | "day --summary" | ""
  refused         | "day"           | "dne A100 ACME 2030-01-18 150 call 11"
  declined        | "day"           | "withdraw A100 ACME 2030-01-18 150 call\nn"
}

test "a desk that saves nothing never makes another's entry miss the cutoff" with scenarios {
  set_time_limit(120s)
  (use, operation) = (each(ReadOnlyUse.all), each(1..=most_operations))
  with_desk(() => {
    _ = answers("dne {call} 7")
    move_clock(59m + 30s)
    (_, entered) = sim.pause_at_file_operation(
      operation,
      1m,
      () => run_command(use.arguments, input: use.lines),
      _ => answers("exercise {put} 2"),
    )

    if operation == most_operations { expect entered is none }
    if entered is some(output) { expect output.ends_with("Accepted: exercise anyway 2.") }
  })
}

// Returns whether `clearing`, and an entry under a later cutoff, are both done at once.
fn is_folder_free() -> Bool {
  clearing = start_command("day", piped_input: "clearing\ny\n".bytes)
  is_cleared = clearing.wait_for_exit(1s) is not none and clearing.stdout().contains("Wrote")

  write_file("day/day.csv", sample_files().terms)
  entering = start_command("day", piped_input: "dne {other_call} 1\ny\n".bytes)
  is_entered = entering.wait_for_exit(1s) == 0
  for desk in [clearing, entering] { desk.signal(:kill) }
  is_cleared and is_entered
}

// That one is the unlock, which comes directly after the lock.
test "after the cutoff, a suspended reader holds others up at one file operation only"
    with scenarios {
  set_time_limit(120s)
  use = each(ReadOnlyUse.all.filter(use => use is not :clearing))
  with_closed_desk(() => {
    var hold_ups = 0
    for operation in 1..=most_operations {
      close_day()
      write_file("day/clearing.csv", "")
      (_, was_free) = sim.pause_at_file_operation(
        operation,
        1m,
        () => run_command(use.arguments, input: use.lines),
        _ => is_folder_free(),
      )

      if operation == most_operations { expect was_free is none }
      if was_free == false { hold_ups += 1 }
    }

    expect hold_ups <= 1
  })
}

test "a summary that says closed has every entry, however slow its save" with scenarios {
  operation = each(1..=most_operations)
  with_desk(() => {
    (entered, summarized) = sim.pause_at_file_operation(
      operation,
      1m,
      () => answers("dne {call} 7"),
      _ => {
        move_clock(2h)
        run_command("day --summary").stdout
      },
    )

    if operation == most_operations { expect summarized is none }
    if summarized is some(summary) {
      expect summary.contains("closed at")
      expect summary.contains("do not exercise 7") == entered.contains("Accepted")
    }
  })
}

test "of an undo and another clerk's entry at once, the entry is never lost" with scenarios {
  set_time_limit(120s)
  operation = each(1..=most_operations)
  with_desk(() => {
    (undoing, entering) = (start_command("day"), start_command("day"))
    converse(undoing, "dne {call} 7\ndne {call} 4\ny", "Accepted: do not exercise 4.")
    converse(entering, "dne {call} 4", "[y/N]")
    (undone, entered) = sim.pause_at_file_operation(
      operation,
      2s,
      () => answer_at(undoing, "undo\ny", patience: 2m),
      _ => answer_at(entering, "y", patience: 2m),
    )

    if operation == most_operations { expect entered is none }
    is_accepted = (entered else "").contains("Accepted")
    expect undone.contains("Undone") == not is_accepted
    expect call_instruction() == "do not exercise {if is_accepted { 4 } else { 7 }}"
    for desk in [undoing, entering] { desk.close_input() }
  })
}

test "whichever sync fails, an undo is only called done once it's on disk" with scenarios {
  syncs = each(0..=2)
  with_desk(() => {
    desk = start_command("day")
    converse(desk, "dne {call} 7\nwithdraw {call}\ny", "withdrawn")
    set_disk_fault(:error_after(syncs), optional: true)
    first = answer_at(desk, "undo")
    set_disk_fault(:ok)
    expect first.contains(if syncs == 2 { "Undone" } else { "This may not be saved" })

    // The second sync is the folder's, by when the journal has been replaced.
    second = answer_at(desk, "undo")
    expect second.contains(["Undone", later_entry, nothing_to_undo][syncs])
    if syncs != 1 { scenarios.power_loss() }
    desk.signal(:kill)
    expect call_instruction() == "do not exercise 7"
  })
}

// Enough to pause `clearing` at each of its file operations, when it replaces the file too.
const most_clearing_operations = 100

test "the clearing file has every accepted entry, however slow its save" with scenarios {
  operation = each(1..=most_operations)
  with_desk(() => {
    price_coil("9.50")
    (entered, written) = sim.pause_at_file_operation(
      operation,
      1m,
      () => answers("dne {call} 7"),
      _ => {
        move_clock(2h)
        answers("clearing")
      },
    )

    if operation == most_operations { expect written is none }
    if written is some(answer) {
      exercised = if entered.contains("Accepted") { 26 } else { 33 }
      expect answer == "Wrote clearing.csv: series 6, exercised {exercised}."
    }
  })
}

test "whatever fails, the clearing file is written whole or not at all" with scenarios {
  set_time_limit(120s)
  with_closed_desk(() => check_all_or_nothing("day", input: "clearing"))
}

test "whatever fails, the clearing file is replaced whole or not at all" with scenarios {
  set_time_limit(120s)
  with_correction(() => check_all_or_nothing("day", input: "clearing\ny"))
}

test "of two clerks who write the clearing file at once, one finds it up to date" with scenarios {
  with_closed_desk(() => {
    check_concurrent("day", "day", first_input: "clearing", second_input: "clearing")
  })
}

test "of two clerks who replace the clearing file at once, one does" with scenarios {
  set_time_limit(120s)
  operation = each(1..=most_clearing_operations)
  with_correction(() => {
    // A read that's paused for much longer would time out.
    (first, second) = sim.pause_at_file_operation(
      operation,
      2s,
      () => answers("clearing\ny"),
      _ => answers("clearing\ny"),
    )

    if operation == most_clearing_operations { expect second is none }
    expect [first, second else ""].count(answer => answer.contains("Wrote")) == 1
    expect not [first, second else ""].any(answer => answer.contains("Failed"))
    expect read_clearing() == corrected()
  })
}

test "a clearing file that another program makes meanwhile is never replaced" with scenarios {
  set_time_limit(120s)
  operation = each(1..=most_clearing_operations)
  with_closed_desk(() => {
    (answer, was_first) = sim.pause_at_file_operation(
      operation,
      1m,
      () => answers("clearing"),
      _ => {
        is_first = read_clearing() is none
        if is_first { write_file("day/clearing.csv", "sent") }
        is_first
      },
    )

    if operation == most_clearing_operations { expect was_first is none }
    expect answer.starts_with("Wrote") == (was_first != true)
    expect read_clearing() == if was_first == true { "sent" } else { cleared }
  })
}

test "the desk agrees with a plain model" (early: List<Step>, late: List<Step>) with scenarios {
  with_desk(() => {
    var model = Model {}
    for step in early { check_step(edit model, step) }
    move_clock(2h)
    model.is_late = true
    for step in late.first_items(3) { check_step(edit model, step) }
  })
}

fn check_step(edit model: Model, step: Step) {
  is_accepted = model.apply(step)
  for (name, contents) in model.files() { write_file("day/{name}", contents) }

  output = answers("{step.typing()}\nsummary")
  expect output.contains("Accepted") == is_accepted
  expect modeled_lines(output) == model.summary()
  expect modeled_lines(answers("outcome")) == model.outcome()

  earlier = read_clearing()
  is_refused = answers("clearing\ny").starts_with("Refused: ")
  expect is_refused == (model.clearing() is none)
  expect read_clearing() == (model.clearing() else earlier)
}

type DeskTurn = step(Desk, Step) | undo(Desk, agrees: Bool)

fn check_turn(edit model: Model, desks: [HostProcess], turn: DeskTurn) {
  match turn {
    :step(desk, step) => {
      is_accepted = model.apply_at(desk, step)
      for (name, contents) in model.files() { write_file("day/{name}", contents) }
      expect answer_at(desks[Int(desk)], step.typing()).contains("Accepted") == is_accepted
    }
    :undo(desk, agrees) => {
      output = answer_at(desks[Int(desk)], "undo\n{if agrees { "y" } else { "n" }}")
      expect output.lines().first_where(line => line.starts_with("Undone"))
        == model.undo(desk, agrees)
    }
  }

  for desk in desks {
    expect modeled_lines(answer_at(desk, "summary")) == model.summary()
  }
}

test "two open desks that undo agree with the plain model" (early: List<DeskTurn>, late: DeskTurn)
    with scenarios {
  set_time_limit(120s)
  with_desk(() => {
    var model = Model {}
    desks = Desk.all.map(_ => start_command("day"))

    // Drawn entries seldom meet, so each desk starts with an earlier instruction to go back to.
    start: List<DeskTurn> = [
      :step(:left, :instruct(:first, :low_call, false, 4, true)),
      :step(:left, :instruct(:first, :low_call, false, 2, true)),
      :step(:right, :instruct(:first, :high_put, true, 3, true)),
      :step(:right, :withdraw(:first, :high_put, true)),
    ]

    for turn in start + early { check_turn(edit model, desks, turn) }
    check_turn(edit model, desks, :undo(:left, true))
    move_clock(2h)
    model.is_late = true
    check_turn(edit model, desks, late)
    for desk in desks { desk.close_input() }
  })
}

fn modeled_lines(output: Str) -> List<Text> {
  lines = output.lines().filter(line => line.cut(' ').0 is "Account" | "X" | "Total:" | "Net:")
  lines.map(line => line.words().list().join(" "))
}
