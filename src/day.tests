import ./fixtures { HeadingSpelling, position_named, positions_with_multiplier, sample_files }

fn problem(files: DayFiles) -> Text {
  _ = files.parse() catch e { return "{e}" }
  "no problem"
}

fn with_terms(rows: Str) -> DayFiles {
  DayFiles { ..sample_files(), terms: "expiry,cutoff,threshold\n{rows}" }
}

fn with_price(row: Str) -> DayFiles {
  DayFiles { ..sample_files(), prices: sample_files().prices + row }
}

fn with_position(row: Str) -> DayFiles {
  DayFiles { ..sample_files(), positions: sample_files().positions + row }
}

test "the sample day is read" {
  day = sample_files().parse()
  expect "{day.terms.expiry} {day.terms.threshold}" == "2030-01-18 0.01"
  expect day.terms.cutoff == time.parse("2030-01-18T22:30:00Z")

  call = position_named("A100 ACME 2030-01-18 150 call")
  expect day.long(call) == 10
  expect day.long(Position { ..call, account: "Z9" }) == 0
  expect day.is_in_the_money(call.series) == true
  expect day.is_in_the_money(Series { ..call.series, right: :put }) == false
  expect day.is_in_the_money(Series { ..call.series, underlying: "COIL" }) is none
}

test "columns may be in any order, beside others, with spaces around their cells" {
  positions =
    "short,long,right,strike,expiry,underlying,account\r\n3, 4, P,1.5,2030-01-18, x ,c3\r\n"
  day = DayFiles { ..sample_files(), positions }.parse()
  expect day.long(position_named("C3 X 2030-01-18 1.50 put")) == 4
}

test "an account's expiring series leave out later expiries and empty positions" {
  day = with_position("B200,ACME,2030-02-15,1,put,1\nB200,ACME,2030-01-18,99,put,1").parse()
  expect day.expiring_series("B200").map(series => series.name()) == [
    "ACME 2030-01-18 99.00 put",
    "ACME 2030-01-18 150.00 call",
    "BOLT 2030-01-18 42.00 call",
    "COIL 2030-01-18 10.00 put",
  ]
}

test "bad terms are refused" {
  expect problem(with_terms("")) == "day.csv: must have one row below its header"
  expect problem(with_terms("2030-01-18,2030-01-18T17:30:00,0.01"))
    == "day.csv: the cutoff must be a time with an offset, such as 2030-01-18T17:30:00-05:00"
  expect problem(with_terms("2030-01-18,2030-01-18T17:30:00Z,0"))
    == "day.csv: threshold: must be at least 0.01, on line 2"
}

test "bad prices are refused" {
  expect problem(with_price("acme,3")) == "prices.csv: ACME is listed twice"
  expect problem(with_price("COIL,-3")) == "prices.csv: close: can't be negative, on line 4"
  expect problem(with_price("COIL,3.005"))
    == "prices.csv: close: must be a number with at most 2 decimal places, on line 4"
}

test "bad positions are refused" {
  expect problem(with_position("a100,acme,2030-01-18,150.00,C,1"))
    == "positions.csv: A100 ACME 2030-01-18 150.00 call is listed twice"
  expect problem(with_position("C3,ACME,2030-01-18,150,x,1"))
    == "positions.csv: C3 ACME 2030-01-18 150.00: the right must be call or put"
  expect problem(with_position("C3,ACME,2030-01-18,150,call,-1"))
    == "positions.csv: long: can't be negative, on line 11"
  expect problem(with_position("C 3,ACME,2030-01-18,150,call,1"))
    == "positions.csv: account: must be one word in ASCII, on line 11"
}

fn with_multiplier(cell: Str) -> DayFiles {
  DayFiles { ..sample_files(), positions: positions_with_multiplier(cell) }
}

fn multiplier_of(files: DayFiles, name: Str) -> Int? {
  files.parse().holdings.get(position_named(name))?.multiplier
}

test "a contract is for 100 shares, unless its row has a multiplier" {
  bolt = "A100 BOLT 2030-01-18 42.50 put"
  expect multiplier_of(sample_files(), bolt) == 100
  expect multiplier_of(with_multiplier(each("", "  ")), bolt) == 100
  expect multiplier_of(with_multiplier("1"), bolt) == 1
  expect multiplier_of(with_multiplier(" 10 "), bolt) == 10
  expect multiplier_of(with_multiplier("10"), "B200 BOLT 2030-01-18 42 call") == 100
}

test "a multiplier has to be a whole number, 1 or more" {
  expect problem(with_multiplier(each("0", "-1")))
    == "positions.csv: multiplier: must be 1 or more, on line 5"

  cell = each("1.5", "0.5", "ten", "-", "null", "NaN", "true", "\"1,000\"", "9223372036854775808")
  expect problem(with_multiplier(cell)).starts_with("positions.csv: multiplier: ")
}

// One position, with these headings and cells put in before one of its columns, or at the end.
fn with_columns(start: Str, place: u8, headings: Str, cells: Str) -> DayFiles {
  var header = "account,underlying,expiry,strike,right,long".split(',').list()
  var row = "A100,BOLT,2030-01-18,42.50,put,20".split(',').list()
  header.insert(Int(place) % 7, headings)
  row.insert(Int(place) % 7, cells)
  DayFiles { ..sample_files(), positions: "{start}{header.join(",")}\n{row.join(",")}\n" }
}

test "a multiplier is read under any spelling of its heading, and under no other name" (
  spelling: HeadingSpelling,
  place: u8,
) {
  start = each("", "\u{feff}", "\n\r\n")
  name = each("multiplier", "lot", "multipliers", "multi plier")
  files = with_columns(start, place, spelling.cell(name), "10")
  expect multiplier_of(files, "A100 BOLT 2030-01-18 42.50 put")
    == if name == "multiplier" { 10 } else { 100 }
}

test "a bad multiplier's line is given under any spelling" (spelling: HeadingSpelling, place: u8) {
  files = with_columns(each("", "\u{feff}", "\n"), place, spelling.cell("multiplier"), "0")
  expect problem(files)
    == "positions.csv: multiplier: must be 1 or more, on line {files.positions.count("\n")}"
}

test "two multiplier columns are refused, even with no rows" (
  first: HeadingSpelling,
  second: HeadingSpelling,
) {
  files = with_columns("", 6, "{first.cell("multiplier")},{second.cell("multiplier")}", "10,10")
  positions = each(files.positions[..], files.positions.cut_text("A100").0)
  expect problem(DayFiles { ..files, positions })
    .starts_with("positions.csv: two columns have the same name")
}

test "a damaged file is read or refused, and never panics" (at: u16, byte: u8) {
  var damaged = sample_files().positions.into_bytes()
  damaged[Int(at) % damaged.size] = byte
  _ = problem(DayFiles { ..sample_files(), positions: damaged.utf8_lossy() })
}
