// The whole desk, compared with the plain model on drawn steps.
import server/scenarios { HostProcess, move_clock, start_command, write_file }
import ../main { with_desk }
import ../model { Desk, Model, Step }
import ./staging { read_clearing }
import ./talking { answer_at, answers }

fn modeled_lines(output: Str) -> List<Text> {
  lines = output.lines().filter(line => line.cut(' ').0 is "Account" | "X" | "Total:" | "Net:")
  lines.map(line => line.words().list().join(" "))
}

fn check_step(edit model: Model, step: Step) {
  is_accepted = model.apply(step)
  for (name, contents) in model.files() { write_file("day/{name}", contents) }

  output = answers("{step.typing()}\nsummary")
  expect output.contains("Accepted") == is_accepted
  expect modeled_lines(output) == model.summary()
  expect modeled_lines(answers("outcome")) == model.outcome()

  earlier = read_clearing()
  is_refused = answers("clearing\ny").starts_with("Refused: ")
  expect is_refused == (model.clearing() is none)
  expect read_clearing() == (model.clearing() else earlier)
}

test "the desk agrees with a plain model" (early: List<Step>, late: List<Step>) with scenarios {
  with_desk(() => {
    var model = Model {}
    for step in early { check_step(edit model, step) }
    move_clock(2h)
    model.is_late = true
    for step in late.first_items(3) { check_step(edit model, step) }
  })
}

type DeskTurn = step(Desk, Step) | undo(Desk, agrees: Bool)

fn check_turn(edit model: Model, desks: [HostProcess], turn: DeskTurn) {
  match turn {
    :step(desk, step) => {
      is_accepted = model.apply_at(desk, step)
      for (name, contents) in model.files() { write_file("day/{name}", contents) }
      expect answer_at(desks[Int(desk)], step.typing()).contains("Accepted") == is_accepted
    }
    :undo(desk, agrees) => {
      output = answer_at(desks[Int(desk)], "undo\n{if agrees { "y" } else { "n" }}")
      expect output.lines().first_where(line => line.starts_with("Undone"))
        == model.undo(desk, agrees)
    }
  }

  for desk in desks {
    expect modeled_lines(answer_at(desk, "summary")) == model.summary()
  }
}

test "two open desks that undo agree with the plain model" (early: List<DeskTurn>, late: DeskTurn)
    with scenarios {
  set_time_limit(120s)
  with_desk(() => {
    var model = Model {}
    desks = Desk.all.map(_ => start_command("day"))

    // Drawn entries seldom meet, so each desk starts with an earlier instruction to go back to.
    start: List<DeskTurn> = [
      :step(:left, :instruct(:first, :low_call, false, 4, true)),
      :step(:left, :instruct(:first, :low_call, false, 2, true)),
      :step(:right, :instruct(:first, :high_put, true, 3, true)),
      :step(:right, :withdraw(:first, :high_put, true)),
    ]

    for turn in start + early { check_turn(edit model, desks, turn) }
    check_turn(edit model, desks, :undo(:left, true))
    move_clock(2h)
    model.is_late = true
    check_turn(edit model, desks, late)
    for desk in desks { desk.close_input() }
  })
}
