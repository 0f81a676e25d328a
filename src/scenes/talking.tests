// How a scene talks to a desk: by piping lines to a new one, or typing at one that stays open.
import server/scenarios { HostProcess, becomes_true, run_command }

// Pipes the lines to a new desk. Returns what it answers below its opening line, and its exit code.
pub fn verdict(lines: Str) -> (Text, Int) {
  ran = run_command("day", input: lines)
  ((ran.stdout.cut('\n').1 else "").trim_end(), ran.exit_code)
}

pub fn answers(lines: Str) -> Text { verdict(lines).0 }

// Returns the instruction that a new desk's `show` gives for A100's first series, the 150 call.
pub fn call_instruction() -> Text {
  shown = answers("show a100")
  rows = shown.lines()
  column = rows[0].find_bytes("Instruction") else panic("that's the last heading")
  rows[1][column..]
}

// Types the lines at an open desk, waits for it to print `awaited`, and returns all that's new.
pub fn answer_up_to(desk: HostProcess, lines: Str, awaited: Str, patience: Duration = 1s) -> Text {
  seen = desk.stdout().size
  desk.type_text("{lines}\n")
  _ = becomes_true(patience, () => desk.stdout()[seen..].contains(awaited))
  answer = desk.stdout()[seen..]
  expect answer.contains(awaited)
  answer
}

// Expects an open desk's answer to include the text.
pub fn converse(desk: HostProcess, lines: Str, expected: Str) {
  _ = answer_up_to(desk, lines, expected)
}

// Expects an open desk's answer to be just the text.
pub fn expect_answer(desk: HostProcess, lines: Str, expected: Str) {
  expect answer_up_to(desk, lines, "{expected}\n") == "{expected}\n"
}

// Returns an open desk's answer, whatever it is. The help comes after it, to show that it has
// ended.
pub fn answer_at(desk: HostProcess, lines: Str, patience: Duration = 1s) -> Text {
  answer_up_to(desk, "{lines}\nhelp", "leave the desk", patience)
}
