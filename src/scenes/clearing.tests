// Writing and replacing clearing.csv.
import server/scenarios { read_file, remove_file, start_command, write_file }
import ../fixtures { sample_files }
import ../main { with_desk }
import ./staging {
  call, cleared, close_day, corrected, expect_loss, lost, price_coil, read_clearing, read_journal,
  with_closed_desk, with_correction,
}
import ./talking { answers, converse, expect_answer, verdict }

const question = "Replace clearing.csv? [y/N]"
const changed = "Refused: the figures or clearing.csv changed while you were asked."

test "clearing is refused until the cutoff has passed, and then without every price"
    with scenarios {
  with_desk(() => {
    expect verdict("clearing") == ("Refused: the cutoff hasn't passed.", 1)
    close_day()
    expect verdict("clearing") == ("Refused: there is no closing price for COIL.", 1)
    write_file("day/prices.csv", "underlying,close\nACME,150.01\n")
    expect verdict("clearing") == ("Refused: there is no closing price for BOLT, COIL.", 1)
    expect read_clearing() is none
  })
}

test "clearing writes each series' totals, and then says that they're up to date" with scenarios {
  with_closed_desk(() => {
    journal = read_journal()
    expect verdict("clearing") == ("Wrote clearing.csv: series 6, exercised 34.", 0)
    scenarios.power_loss()
    expect read_clearing() == cleared

    expect verdict("clearing") == ("clearing.csv is up to date.", 0)
    expect read_clearing() == cleared
    expect read_journal() == journal
  })
}

test "outcome and clearing fail while an entry is lost or a file is bad" with scenarios {
  with_desk(() => {
    desk = start_command("day")
    converse(desk, "dne {call} 4", "Accepted")
    price_coil("9.50")
    close_day()
    journal = read_journal()
    remove_file("day/instructions.csv")
    for line in ["outcome", "clearing"] { expect_loss(desk, line, call) }

    write_file("day/instructions.csv", journal)
    price_coil("-1")
    for line in ["outcome", "clearing"] { converse(desk, line, "Failed: prices.csv: close: ") }
    expect read_clearing() is none

    price_coil("9.50")
    converse(desk, "clearing", "Wrote clearing.csv: series 6, exercised 29.\n")
    desk.close_input()
  })
}

test "a clearing file that can't be read is left alone" with scenarios {
  with_closed_desk(() => {
    write_file("day/clearing.csv/in-the-way", "kept")
    expect answers("clearing\ny").starts_with("Failed: \"day/clearing.csv\": ")
    expect read_file("day/clearing.csv/in-the-way") == "kept"
  })
}

test "replacing the clearing file takes a yes to its changes" with scenarios {
  with_correction(() => {
    asked = "- COIL,2030-01-18,10.00,put,1,1,1\n+ COIL,2030-01-18,10.00,put,1,0,0\n{question}"
    for reply in ["n\n", "\n", ""] {
      expect verdict("clearing\n{reply}") == ("{asked}\nThe earlier clearing.csv stands.", 1)
      expect read_clearing() == cleared
    }

    expect verdict("clearing\ny") == ("{asked}\nWrote clearing.csv: series 6, exercised 33.", 0)
    scenarios.power_loss()
    expect read_clearing() == corrected()
  })
}

test "whatever else the clearing file holds, all that would go comes first" with scenarios {
  with_closed_desk(() => {
    rows = cleared.lines()
    (gone, come) = (rows.map(row => "- {row}"), rows.map(row => "+ {row}"))
    edited = cleared.replace(rows[1], "sent").replace(rows[5], "")
    cases: List<(List<u8>, List<Text>)> = [
      ([], come),
      (edited.into_bytes(), ["- sent", "- ", come[1], come[5]]),
      (concat([cleared, rows[6], "\n"]), [gone[6]]),
      (concat([cleared.trim_end()]), [gone[6], come[6]]),
      (concat([cleared.replace("\n", "\r\n")]), gone + come),
      (concat([rows[0], "\n", rows[2..].join("\n"), "\n", rows[1], "\n"]), [gone[1], come[1]]),
      (concat([cleared, [0xff, 0x1b]]), ["- \u{fffd}\u{fffd}"]),
    ]

    for (earlier, listed) in cases {
      write_file("day/clearing.csv", earlier)
      expect answers("clearing\ny")
        == "{listed.join("\n")}\n{question}\nWrote clearing.csv: series 6, exercised 34."
      expect read_clearing() == cleared
    }
  })
}

// What may happen while the question waits.
type Meanwhile =
  | new_price
  | old_price
  | edited
  | deleted
  | other_clerk
  | no_price
  | reopened
  | lost_entry

// Returns the desk's answer to a yes after this has happened.
fn Meanwhile.happen(self) -> Text {
  match self {
    :new_price => write_file("day/prices.csv", "underlying,close\nACME,149\nBOLT,42\nCOIL,10\n")
    :old_price => price_coil("9.50")
    :edited => write_file("day/clearing.csv", cleared + "sent\n")
    :deleted => remove_file("day/clearing.csv")
    :other_clerk => expect verdict("clearing\ny").1 == 0
    :no_price => {
      write_file("day/prices.csv", sample_files().prices)
      return "Refused: there is no closing price for COIL."
    }
    :reopened => {
      write_file("day/day.csv", sample_files().terms)
      return "Refused: the cutoff hasn't passed."
    }
    :lost_entry => {
      remove_file("day/instructions.csv")
      return lost(call)
    }
  }

  changed
}

test "a yes replaces nothing if anything has changed since the question" with scenarios {
  meanwhile = each(Meanwhile.all)
  with_correction(() => {
    desk = start_command("day")
    converse(desk, "clearing", question)
    answer = meanwhile.happen()
    kept = read_clearing()

    expect_answer(desk, "y", answer)
    expect read_clearing() == kept
    desk.close_input()
    expect desk.wait_for_exit(1s) == 1
  })
}

test "a yes stands if what has changed makes no difference to the file" with scenarios {
  with_correction(() => {
    desk = start_command("day")
    converse(desk, "clearing", question)
    price_coil("11.00")
    converse(desk, "y", "Wrote clearing.csv: series 6, exercised 33.\n")
    expect read_clearing() == corrected()
    desk.close_input()
  })
}

test "a figure that's too large for outcome doesn't stop clearing" with scenarios {
  with_desk(() => {
    close_day()
    header = "account,underlying,expiry,strike,right,long"
    write_file(
      "day/positions.csv",
      "{header}\nA100,BOLT,2030-01-18,42.50,put,9000000000000000000\n",
    )
    expected = """
      Failed: a figure for A100 is too large to give exactly.
      Wrote clearing.csv: series 1, exercised 9000000000000000000.
      """
    expect verdict("outcome\nclearing") == (expected, 1)
  })
}
