// Saving while the disk fails, the desk crashes or the power is cut.
import server/scenarios {
  check_all_or_nothing, run_command, set_disk_fault, start_command, write_file,
}
import ../main { with_desk }
import ../saver { shortest_with_spare }
import ./staging {
  EntryKind, call, later_entry, nothing_to_undo, read_clearing, read_journal, with_closed_desk,
  with_correction,
}
import ./talking { answer_at, answers, call_instruction, converse, verdict }

// Makes the journal long enough to be saved by way of its spare, with an entry for another day.
fn lengthen_journal() {
  write_file(
    "day/instructions.csv",
    "accepted_at,account,underlying,expiry,strike,right,action,contracts,note\n"
      + "2029-12-21T20:00:00Z,A100,ACME,2029-12-21,150,call,withdraw,,"
      + "{"x".repeat(shortest_with_spare)}\n",
  )
}

// The first of these saves the whole journal, the second makes the spare, and the rest use it.
fn call_entries(first: Int, last: Int) -> Text {
  List.filled_by(last - first + 1, at => "dne {call} {first + at}\ny\n").join("")
}

fn saved_contracts() -> List<Text> {
  read_journal().lines()[2..].map(row => row.split(',').get(7) else "")
}

test "an entry that failed to save isn't missed afterwards" with scenarios {
  with_desk(() => {
    desk = start_command("day")
    set_disk_fault(:full)
    converse(desk, "dne {call} 4", "This may not be saved")
    set_disk_fault(:ok)
    converse(desk, "dne {call} 4", "Accepted")
    desk.close_input()
  })
}

test "an instruction that can't be saved isn't called accepted" with scenarios {
  with_desk(() => {
    set_disk_fault(:full)
    expect answers("dne {call} 1").ends_with("This may not be saved, so enter it again.")
  })
}

// The journal's times differ from run to run, so it's compared through the summary.
test "whatever fails, an entry is saved whole or not at all" with scenarios {
  set_time_limit(120s)
  kind = each(EntryKind.new_one, EntryKind.replacement, EntryKind.withdrawal)
  with_desk(() => {
    _ = answers("dne {call} 7")
    check_all_or_nothing("day", input: kind.lines, reads: ["day --summary"], ignored_files: [
      "day/instructions.csv",
    ])
  })
}

test "whatever fails during a list, a long journal keeps every accepted entry" with scenarios {
  set_time_limit(120s)
  with_desk(() => {
    lengthen_journal()
    output = simulate(() => run_command("day", input: call_entries(1, 4)).stdout)
    expect run_command("day --summary").exit_code == 0
    later = answers(call_entries(5, 8))

    scenarios.power_loss()
    expect run_command("day --summary").exit_code == 0
    saved = saved_contracts()
    expect saved.is_sorted() and saved.last_items(4) == ["5", "6", "7", "8"]
    for contracts in 1..=8 {
      is_accepted = (output + later).contains("Accepted: do not exercise {contracts}.")
      if is_accepted { expect saved.count(each => each == "{contracts}") == 1 }
    }
  })
}

test "whichever sync fails, a long journal's entries are on disk when they're accepted"
    with scenarios {
  syncs = each(0..=2)
  with_desk(() => {
    lengthen_journal()
    desk = start_command("day")
    _ = answer_at(desk, call_entries(1, 3))
    set_disk_fault(:error_after(syncs), optional: true)
    expect answer_at(desk, call_entries(4, 4)).contains("Accepted") == (syncs == 2)
    set_disk_fault(:ok)

    expect answer_at(desk, call_entries(5, 8)).count("Accepted") == 4
    scenarios.power_loss()
    expect saved_contracts().join("") == if syncs == 0 { "1235678" } else { "12345678" }
  })
}

test "whichever sync fails, an undo is only called done once it's on disk" with scenarios {
  syncs = each(0..=2)
  with_desk(() => {
    desk = start_command("day")
    converse(desk, "dne {call} 7\nwithdraw {call}\ny", "withdrawn")
    set_disk_fault(:error_after(syncs), optional: true)
    first = answer_at(desk, "undo")
    set_disk_fault(:ok)
    expect first.contains(if syncs == 2 { "Undone" } else { "This may not be saved" })

    // The second sync is the folder's, by when the journal has been replaced.
    second = answer_at(desk, "undo")
    expect second.contains(["Undone", later_entry, nothing_to_undo][syncs])
    if syncs != 1 { scenarios.power_loss() }
    desk.signal(:kill)
    expect call_instruction() == "do not exercise 7"
  })
}

test "a clearing file that can't be saved isn't called written" with scenarios {
  with_closed_desk(() => {
    set_disk_fault(:full)
    (answer, exit_code) = verdict("clearing")
    expect answer.starts_with("Failed: ") and exit_code == 1
    expect read_clearing() is none
  })
}

test "whatever fails, the clearing file is written whole or not at all" with scenarios {
  set_time_limit(120s)
  with_closed_desk(() => check_all_or_nothing("day", input: "clearing"))
}

test "whatever fails, the clearing file is replaced whole or not at all" with scenarios {
  set_time_limit(120s)
  with_correction(() => check_all_or_nothing("day", input: "clearing\ny"))
}
