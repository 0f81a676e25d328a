// Several desks, or a desk and another program, in one folder at once.
import sim
import tasks
import server/scenarios { check_concurrent, move_clock, run_command, start_command, write_file }
import ../fixtures { sample_files }
import ../main { with_desk }
import ./staging {
  EntryKind, call, cleared, close_day, corrected, other_call, price_coil, put, read_clearing,
  with_closed_desk, with_correction,
}
import ./talking { answer_at, answers, call_instruction, converse }

// Enough to pause any command at each of its file operations.
const most_operations = 40

// Enough to pause `clearing` at each of its file operations, when it replaces the file too.
const most_clearing_operations = 100

// Each way to use the desk that saves nothing, while the call has an instruction.
table ReadOnlyUse | arguments: Str  | lines: Str {
  show            | "day"           | "show a100"
  summary         | "day"           | "summary"
  outcome         | "day"           | "outcome"
  clearing        | "day"           | "clearing"
  report          | "day --summary" | ""
  refused         | "day"           | "dne A100 ACME 2030-01-18 150 call 11"
  declined        | "day"           | "withdraw A100 ACME 2030-01-18 150 call\nn"
}

// Returns whether `clearing`, and an entry under a later cutoff, are both done at once.
fn is_folder_free() -> Bool {
  clearing = start_command("day", piped_input: "clearing\ny\n".bytes)
  is_cleared = clearing.wait_for_exit(1s) is not none and clearing.stdout().contains("Wrote")

  write_file("day/day.csv", sample_files().terms)
  entering = start_command("day", piped_input: "dne {other_call} 1\ny\n".bytes)
  is_entered = entering.wait_for_exit(1s) == 0
  for desk in [clearing, entering] { desk.signal(:kill) }
  is_cleared and is_entered
}

test "of several clerks who instruct one position at once, one is accepted" with scenarios {
  with_desk(() => {
    outputs = tasks.map([6, 7, 8, 9], 4, contracts => answers("dne {call} {contracts}"))
    accepted = outputs.filter(output => output.contains("Accepted"))
    expect accepted.size == 1
    expect accepted[0].ends_with("Accepted: {call_instruction()}.")
  })
}

test "two clerks at once lose none of each other's entries" with scenarios {
  kind = each(EntryKind.new_one, EntryKind.replacement, EntryKind.withdrawal)
  with_desk(() => {
    _ = answers("dne {call} 7")
    check_concurrent(
      "day",
      "day",
      reads: ["day --summary"],
      first_input: kind.lines,
      second_input: EntryKind.another.lines,
    )
  })
}

test "of an undo and another clerk's entry at once, the entry is never lost" with scenarios {
  set_time_limit(120s)
  operation = each(1..=most_operations)
  with_desk(() => {
    (undoing, entering) = (start_command("day"), start_command("day"))
    converse(undoing, "dne {call} 7\ndne {call} 4\ny", "Accepted: do not exercise 4.")
    converse(entering, "dne {call} 4", "[y/N]")
    (undone, entered) = sim.pause_at_file_operation(
      operation,
      2s,
      () => answer_at(undoing, "undo\ny", patience: 2m),
      _ => answer_at(entering, "y", patience: 2m),
    )

    if operation == most_operations { expect entered is none }
    is_accepted = (entered else "").contains("Accepted")
    expect undone.contains("Undone") == not is_accepted
    expect call_instruction() == "do not exercise {if is_accepted { 4 } else { 7 }}"
    for desk in [undoing, entering] { desk.close_input() }
  })
}

test "a desk that saves nothing never makes another's entry miss the cutoff" with scenarios {
  set_time_limit(120s)
  (use, operation) = (each(ReadOnlyUse.all), each(1..=most_operations))
  with_desk(() => {
    _ = answers("dne {call} 7")
    move_clock(59m + 30s)
    (_, entered) = sim.pause_at_file_operation(
      operation,
      1m,
      () => run_command(use.arguments, input: use.lines),
      _ => answers("exercise {put} 2"),
    )

    if operation == most_operations { expect entered is none }
    if entered is some(output) { expect output.ends_with("Accepted: exercise anyway 2.") }
  })
}

// That one is the unlock, which comes directly after the lock.
test "after the cutoff, a suspended reader holds others up at one file operation only"
    with scenarios {
  set_time_limit(120s)
  use = each(ReadOnlyUse.all.filter(use => use is not :clearing))
  with_closed_desk(() => {
    var hold_ups = 0
    for operation in 1..=most_operations {
      close_day()
      write_file("day/clearing.csv", "")
      (_, was_free) = sim.pause_at_file_operation(
        operation,
        1m,
        () => run_command(use.arguments, input: use.lines),
        _ => is_folder_free(),
      )

      if operation == most_operations { expect was_free is none }
      if was_free == false { hold_ups += 1 }
    }

    expect hold_ups <= 1
  })
}

test "a summary that says closed has every entry, however slow its save" with scenarios {
  operation = each(1..=most_operations)
  with_desk(() => {
    (entered, summarized) = sim.pause_at_file_operation(
      operation,
      1m,
      () => answers("dne {call} 7"),
      _ => {
        move_clock(2h)
        run_command("day --summary").stdout
      },
    )

    if operation == most_operations { expect summarized is none }
    if summarized is some(summary) {
      expect summary.contains("closed at")
      expect summary.contains("do not exercise 7") == entered.contains("Accepted")
    }
  })
}

test "the clearing file has every accepted entry, however slow its save" with scenarios {
  operation = each(1..=most_operations)
  with_desk(() => {
    price_coil("9.50")
    (entered, written) = sim.pause_at_file_operation(
      operation,
      1m,
      () => answers("dne {call} 7"),
      _ => {
        move_clock(2h)
        answers("clearing")
      },
    )

    if operation == most_operations { expect written is none }
    if written is some(answer) {
      exercised = if entered.contains("Accepted") { 26 } else { 33 }
      expect answer == "Wrote clearing.csv: series 6, exercised {exercised}."
    }
  })
}

test "of two clerks who write the clearing file at once, one finds it up to date" with scenarios {
  with_closed_desk(() => {
    check_concurrent("day", "day", first_input: "clearing", second_input: "clearing")
  })
}

test "of two clerks who replace the clearing file at once, one does" with scenarios {
  set_time_limit(120s)
  operation = each(1..=most_clearing_operations)
  with_correction(() => {
    // A read that's paused for much longer would time out.
    (first, second) = sim.pause_at_file_operation(
      operation,
      2s,
      () => answers("clearing\ny"),
      _ => answers("clearing\ny"),
    )

    if operation == most_clearing_operations { expect second is none }
    expect [first, second else ""].count(answer => answer.contains("Wrote")) == 1
    expect not [first, second else ""].any(answer => answer.contains("Failed"))
    expect read_clearing() == corrected()
  })
}

test "a clearing file that another program makes meanwhile is never replaced" with scenarios {
  set_time_limit(120s)
  operation = each(1..=most_clearing_operations)
  with_closed_desk(() => {
    (answer, was_first) = sim.pause_at_file_operation(
      operation,
      1m,
      () => answers("clearing"),
      _ => {
        is_first = read_clearing() is none
        if is_first { write_file("day/clearing.csv", "sent") }
        is_first
      },
    )

    if operation == most_clearing_operations { expect was_first is none }
    expect answer.starts_with("Wrote") == (was_first != true)
    expect read_clearing() == if was_first == true { "sent" } else { cleared }
  })
}
