import ./book { Advice, Contracts, Entry, Instruction }
import ./day { DayFiles }
import ./fixtures { position_named, sample_files }

const most = Int.max_value()

// A day on which account A holds these rows of underlying X, which closes at `close`.
fn day_with(close: Str, rows: [Str]) -> DayFiles {
  DayFiles {
    ..sample_files(),
    prices: "underlying,close\n" + if close.is_empty() { "" } else { "X,{close}\n" },
    positions: "account,underlying,expiry,strike,right,long,multiplier\n"
      + rows.map(row => "A,X,2030-01-18,{row}\n").join(""),
  }
}

// What becomes of ten calls at 5.00 that have this instruction.
fn split(close: Str, advice: Advice, contracts: Contracts) -> (Int, Int, Int) {
  position = position_named("A X 2030-01-18 5 call")
  entry = Entry { at: Moment.epoch(), position, instruction: Instruction { advice, contracts } }
  found = split_of(Book(Frozen.of(day_with(close, ["5,call,10,"]).parse()), [entry]), position)
  (found.exercised, found.lapsed, found.undecided)
}

test "covered contracts follow their instruction, and the rest follow the price" {
  expect split("5.01", :do_not_exercise, 4) == (6, 4, 0)
  expect split("5.00", :do_not_exercise, 4) == (0, 10, 0)
  expect split("", :do_not_exercise, 4) == (0, 4, 6)
  expect split("5.01", :exercise_anyway, 4) == (10, 0, 0)
  expect split("5.00", :exercise_anyway, 4) == (4, 6, 0)
  expect split("", :exercise_anyway, 4) == (4, 0, 6)
}

test "a reduced instruction covers only what's still held" {
  close = each("5.01", "5.00", "")
  expect split(close, :do_not_exercise, 11) == (0, 10, 0)
  expect split(close, :exercise_anyway, most) == (10, 0, 0)
}

// The net shares and cash of these rows, when X closes at 5.00.
fn net(rows: [Str]) -> Text {
  book = Book(Frozen.of(day_with("5", rows).parse()), [])
  found = net_of("A", book.day.expiring_positions().map(position => outcome_of(book, position)))
  "{found.shares.get("X") else panic("X is held")} {found.cash}"
}

test "a call buys shares at the strike, and a put sells them" {
  expect net(["4.25,call,3,"]) == "300 -1275.00"
  expect net(["6.01,put,3,7"]) == "-21 126.21"
  expect net(["4,call,1,", "6,put,10,10", "6,call,9,", "4,put,9,"]) == "0 200.00"
}

test "the largest figures are exact" {
  expect net(["0.01,call,{most},1"]) == "{most} -92233720368547758.07"
  expect net(["0,call,1,{most}", "0.01,call,{most},1"])
    == "18446744073709551614 -92233720368547758.07"
}

test "the net cash has to fit, but not the sums on the way to it" {
  many = most / 1000
  puts = ["7,put,{many},1", "6,put,{many},1"]
  expect net([puts[0], puts[1]]) fails TooLarge { account: "A" }
  expect net([puts[0], puts[1], "4,call,{many},1"]) == "-{many} {9 * many}.00"
}

test "a figure that's too large is a failure" {
  row = each(
    "0,call,{most},2",
    "6,put,{most},{most}",
    "0.02,call,{most},1",
    "92233720368547758,put,1,",
  )
  expect net([row]) fails TooLarge { account: "A" }
}
