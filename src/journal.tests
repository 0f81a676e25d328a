import ./fixtures { position_named }

const header = "accepted_at,account,underlying,expiry,strike,right,action,contracts\n"

test "the journal has a row for each entry" {
  position = position_named("A100 ACME 2030-01-18 150 call")
  at = time.parse("2030-01-18T21:30:00Z") else panic("that's a time")
  entries = [
    Entry { at, position, instruction: Instruction { advice: :do_not_exercise, contracts: 4 } },
    Entry { at: at + 1500ms, position, instruction: none },
  ]

  expect encode(entries) == header + """
    2030-01-18T21:30:00.000Z,A100,ACME,2030-01-18,150.00,call,do_not_exercise,4
    2030-01-18T21:30:01.500Z,A100,ACME,2030-01-18,150.00,call,withdraw,

    """
}

test "entries read back as they were written" (
  parts: List<(u32, time.Date, Price, Right, Instruction?)>,
) {
  name = each("A100", `A,"B'`, "007")
  entries = parts.map(((micros, expiry, strike, right, instruction)) => Entry {
    at: Moment.epoch() + 1us * micros,
    position: Position {
      account: name,
      series: Series { underlying: name, expiry, strike, right },
    },
    instruction,
  })

  expect decode(encode(entries)) == entries
}

test "a damaged journal is refused, and not taken for an empty one" {
  start = "{header}2030-01-18T21:30:00Z,A100,ACME,2030-01-18,150.00,call"
  damage = each("", ",do_not_exercise,", ",do_not_exercise,0", ",withdraw,1", ",other,1")
  expect decode(start + damage) fails BadFile { .. }
  expect decode("") fails BadFile { .. }
}

test "a saved entry's account and underlying are read in any case" {
  entries = decode("{header}2030-01-18T21:30:00Z, a100 ,Acme,2030-01-18,150,call,withdraw,")
  expect entries.map(entry => entry.position) == [position_named("A100 ACME 2030-01-18 150 call")]
}

// No command could replace or withdraw such an entry, but the summary would pass it on.
test "a saved name that the clerk couldn't type is damage" {
  name = each("", "A 100", "A100\u{a0}", "\u{410}100")
  names = each("{name},ACME", "A100,{name}")
  expect decode(
    "{header}2030-01-18T21:30:00Z,{names},2030-01-18,150,call,do_not_exercise,1"
  ) fails BadFile { .. }
}
