import ./commands
import ./fixtures { sample_files }

// Returns the line as each candidate would leave it.
fn completed(line: Str) -> List<Text> {
  offered = complete(sample_files().parse(), line)
  offered.candidates.map(candidate => line[..offered.start] + candidate)
}

test "the first word completes to a command" {
  expect completed(" S") == [" show ", " summary "]
  expect completed("ex") == ["exercise "]
  expect completed("un") == ["undo "]
  expect completed("outc") == ["outcome "]
  expect completed("clea") == ["clearing "]
}

test "the help has the commands that Tab offers" {
  listed = commands.help.lines().map(line => line.cut(' ').0)
  expect listed[..listed.size - 1] == Verb.all.map(verb => verb.name)
}

test "the second word completes to an account" {
  expect completed("dne ") == ["dne A100 ", "dne B200 "]
  expect completed("summary  b") == ["summary  B200 "]
  expect completed("outcome B") == ["outcome B200 "]
}

test "the rest completes to one of that account's series" {
  expect completed("dne a100 42") == ["dne a100 BOLT 2030-01-18 42.50 put "]
  expect completed("withdraw B200 42") == ["withdraw B200 BOLT 2030-01-18 42.00 call "]
  expect completed("dne A100 ACME 2030-01-18 150.00 pu") == ["dne A100 ACME 2030-01-18 150.00 put "]
  expect completed("dne A100 ").size == 4
}

test "a strike and a right complete to the series that has both" {
  expect completed("dne A100 150 c") == ["dne A100 ACME 2030-01-18 150.00 call "]
  expect completed("exercise A100 150 PU") == ["exercise A100 ACME 2030-01-18 150.00 put "]
  expect completed("dne A100 " + each("42.5 p", "42", "blt"))
    == ["dne A100 BOLT 2030-01-18 42.50 put "]
}

test "a series that isn't held is never swapped for one that is" {
  line = each(
    "exercise B200 BOLT 2030-01-18 40 c",
    "exercise B200 COIL 2030-01-18 10 c",
    "dne B200 ACME 15 call",
    "dne A100 42 p",
    "dne A100 BLT 2030-01-18 42.50 put",
  )
  expect completed(line).is_empty()
}

test "a strike and a right need no space between them" {
  expect completed("exercise B200 " + each("40c", "BOLT 2030-01-18 40c", "2call")).is_empty()
  expect completed("dne A100 150c") == ["dne A100 ACME 2030-01-18 150.00 call "]
}

test "a loose word never changes the strike or the right" {
  expect completed("exercise B200 " + each("coil c", "bolt40", "bolt42", "bolt40c")).is_empty()
  expect completed("dne A100 T 150 p").is_empty()
  expect completed("exercise B200 coil p") == ["exercise B200 COIL 2030-01-18 10.00 put "]
  expect completed("exercise B200 bolt 42c") == ["exercise B200 BOLT 2030-01-18 42.00 call "]
}

test "nothing is offered where no account or series belongs" {
  expect completed(each("quit ", "clearing ", "what ", "summary A100 ", "outcome A100 ", "dne Z9 "))
    .is_empty()
  expect completed("undo ").is_empty()
  expect completed("dne A100 ACME 2030-01-18 150 put " + each("", "1")).is_empty()
}

test "any text can be completed" (start: Verb?, rest: Text) {
  _ = completed("{start?.name else ""} A100 {rest}")
  _ = completed(rest)
}
