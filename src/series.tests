fn parse(text: Str) -> Series? { parse_series(text.words().list()) }

fn acme(rest: Str) -> Series {
  parse("ACME 2030-01-18 {rest}") else panic("that's a series")
}

test "a series may be typed in any case, and with a short right" {
  expect parse("acme 2030-01-18 150 c")?.name() == "ACME 2030-01-18 150.00 call"
  expect parse("Brk.b 2030-01-18 12.5 PUT")?.name() == "BRK.B 2030-01-18 12.50 put"
}

test "anything else isn't a series" {
  rest = each("150", "150 c 1", "150 x", "-1 c", "150.005 c", "99999999999999999999 c")
  expect parse("ACME 2030-01-18 {rest}") is none
  expect parse("ACME 2030-02-30 150 c") is none
}

test "a series reads back from its name" (expiry: time.Date, strike: Price, right: Right) {
  series = Series { underlying: "ACME", expiry, strike, right }
  expect parse(series.name()) == series
}

test "a series is in the money from exactly the threshold" {
  expect acme("150 call").is_in_the_money(150.05, 0.05)
  expect not acme("150 call").is_in_the_money(150.04, 0.05)
  expect acme("150 put").is_in_the_money(149.95, 0.05)
  expect not acme("150 put").is_in_the_money(149.96, 0.05)
}

test "a series at the money is worth nothing" {
  series = acme(each("150 call", "150 put"))
  expect series.intrinsic_value(150) == 0
  expect not series.is_in_the_money(150, 0.01)
}

test "a put on a worthless stock is worth its strike" {
  expect acme("150 put").intrinsic_value(0) == 150
  expect acme("150 call").intrinsic_value(0) == 0
}
