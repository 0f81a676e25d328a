test "commands and accounts may be typed in any case" {
  expect parse_command("  SHOW  a100 ") == :show("A100")
  expect parse_command("Quit") == :quit
  expect parse_command(" \t") == :blank
}

test "other lines are mistyped" {
  expect parse_command(each("show", "quit now", "A100")) fails Mistyped { .. }
}
