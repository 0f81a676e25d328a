import ./fixtures { sample_files }

// The sample day, with more accounts whose series are easily taken for one another.
fn searched_day() -> Day {
  var files = sample_files()
  files.positions.add("""
    C300,CSCO,2030-01-18,53,call,1
    C300,CSCO,2030-01-18,53,put,1
    C300,C,2030-01-18,53,call,1
    D400,7203,2030-01-18,25,put,1
    E500,3PL,2030-01-18,1,call,1
    E500,3P,2030-01-18,1,call,1
    E500,X,2030-01-18,3,put,1
    E500,X,2030-01-18,30,put,1
    F600,WAXXXB,2030-01-18,1,call,1
    F600,XXXXXAB,2030-01-18,1,call,1
    G700,3PL,2030-01-18,1,put,1
    """)
  files.parse()
}

fn found_on(day: Day, account: Str, typed: Str) -> List<Text> {
  matching_series(day, account, typed).map(series => series.name().replace(" 2030-01-18", ""))
}

fn found(account: Str, typed: Str) -> List<Text> { found_on(searched_day(), account, typed) }

test "with nothing typed, every series is listed in order" {
  expect found("A100", " ")
    == ["ACME 150.00 call", "ACME 150.00 put", "ACME 155.00 call", "BOLT 42.50 put"]
}

test "part of a strike or an underlying finds the series" {
  expect found("A100", "155") == ["ACME 155.00 call"]
  expect found("A100", "42") == ["BOLT 42.50 put"]
  expect found("A100", "blt") == ["BOLT 42.50 put"]
  expect found("A100", "PUT Acme") == ["ACME 150.00 put"]
}

test "the closest match comes first" {
  expect found("A100", "15 ac c") == ["ACME 150.00 call", "ACME 155.00 call"]
  expect found("F600", "ab") == ["XXXXXAB 1.00 call", "WAXXXB 1.00 call"]
}

test "a right finds only series with that right" {
  expect found("A100", each("acme c", "c")) == ["ACME 150.00 call", "ACME 155.00 call"]
}

test "a right may begin an underlying only as the first word, or in a whole series" {
  var files = sample_files()
  files.positions.add("""
    C300,AAPL,2030-01-18,185,call,1
    C300,CSCO,2030-01-18,53,put,1
    C300,C,2030-01-18,53,call,1
    C300,BOLT1,2030-01-18,40,put,1
    """)
  day = files.parse()

  for typed in ["aapl p", "p aapl", "csco c"] { expect found_on(day, "C300", typed).is_empty() }
  expect found_on(day, "C300", "c").sorted()
    == ["AAPL 185.00 call", "C 53.00 call", "CSCO 53.00 put"]
  for typed in ["c p", "c 53 p"] { expect found_on(day, "C300", typed) == ["CSCO 53.00 put"] }
  expect found_on(day, "C300", "call C 2030-01-18 53 c") == ["C 53.00 call"]
  expect found_on(day, "C300", "bolt1") == ["BOLT1 40.00 put"]
}

test "any other word is looked for in the underlying alone" {
  expect found("A100", each("all", "cl")).is_empty()
  expect found("A100", "2030-01 blt") == ["BOLT 42.50 put"]
}

test "a whole series finds itself or nothing" {
  expect found("C300", "C 2030-01-18 53 c") == ["C 53.00 call"]
  expect found("C300", "C 2030-01-18 53 " + each("p", "pu", "p csco")).is_empty()
  expect found("D400", "7203 2030-01-18 25.00 put") == ["7203 25.00 put"]
}

test "a number before a right is the whole strike" {
  expect found("A100", each("150", "150.", "0150", "150.000") + " c") == ["ACME 150.00 call"]
  expect found("A100", each("15", "150.005", "-150", "99999999999999999999") + " c").is_empty()
  expect found("C300", "csco 53 c") == ["CSCO 53.00 call"]
  expect found("C300", "c 53 p") == ["CSCO 53.00 put"]
  expect found("D400", "7203 25 p") == ["7203 25.00 put"]
  expect found("D400", "7203 p").is_empty()
}

test "a strike and a right in one word may also begin an underlying" {
  expect found("E500", "3p") == ["3P 1.00 call", "3PL 1.00 call", "X 3.00 put"]
  expect found("E500", "x 3P") == ["X 3.00 put"]
  expect found("E500", "3p 2030-01-18 " + each("1c", "1 c")) == ["3P 1.00 call"]
  expect found("E500", each("3c", "3.005p")).is_empty()
}

test "an underlying that begins like a strike and a right doesn't undo them" {
  expect found("E500", each("3pl 3p", "3PL 2030-01-18 3p")).is_empty()
  expect found("G700", "3PL 2030-01-18 3p").is_empty()
  expect found("G700", "put 3p") == ["3PL 1.00 put"]
}

test "any other number begins the strike or the underlying" {
  expect found("A100", "150") == ["ACME 150.00 put", "ACME 150.00 call"]
  expect found("A100", "15") == ["ACME 150.00 put", "ACME 150.00 call", "ACME 155.00 call"]
  expect found("A100", each("45", "50", ".5")).is_empty()
  expect found("D400", "72") == ["7203 25.00 put"]
  expect found("D400", "73").is_empty()
}

test "the expiry may be typed, but its digits don't match a strike" {
  expect found("A100", "acme 2030-01 155") == ["ACME 155.00 call"]
  expect found("A100", "18").is_empty()
  expect found("A100", "acme 2030-02-15").is_empty()
}

test "only the account's own long positions are found" {
  expect found("B200", "bolt") == ["BOLT 42.00 call"]
  expect found("Z9", "").is_empty()
}
