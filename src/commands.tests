import ./fixtures { position_named }

test "commands and accounts may be typed in any case" {
  expect parse_command("  SHOW  a100 ") == :show("A100", "")
  expect parse_command("show a100 acme  15") == :show("A100", "acme 15")
  expect parse_command("Outcome a100") == :outcome("A100")
  expect parse_command("UNDO") == :undo
  expect parse_command("Quit") == :quit
  expect parse_command(" \t") == :blank
}

test "other lines are mistyped" {
  expect parse_command(
    each("show", "summary a b", "outcome a b", "clearing A100", "undo 2", "quit now", "A100")
  ) fails Mistyped { .. }
}

test "a command is one line, though it may have blank ones around it" {
  ending = each("\n", "\r", "\r\n")
  expect parse_command("summary{ending}quit") fails Mistyped { .. }
  expect parse_command("{ending}summary{ending}") == :summary(none)
}

test "an instruction has an account, a series and its contracts" {
  position = position_named("A100 ACME 2030-01-18 150 put")
  expect parse_command("dne a100 acme 2030-01-18 150 p 4")
    == :instruct(position, Instruction { advice: :do_not_exercise, contracts: 4 })
  expect parse_command("exercise A100 ACME 2030-01-18 150.00 put 1")
    == :instruct(position, Instruction { advice: :exercise_anyway, contracts: 1 })
}

test "no part of an instruction is guessed" {
  rest =
    each("put", "4", "put 0", "put -1", "put 1.5", "put 4 4", "put 99999999999999999999", "x 4")
  expect parse_command("dne A100 ACME 2030-01-18 150 {rest}") fails Mistyped { .. }
}

test "a withdrawal is of the whole instruction" {
  position = position_named("A100 ACME 2030-01-18 150 put")
  expect parse_command("withdraw a100 acme 2030-01-18 150 p") == :withdraw(position)
  expect parse_command("withdraw a100 acme 2030-01-18 150 p 2") fails Mistyped { .. }
}
