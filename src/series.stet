// Option series, and whether one is exercised automatically.
import time

// An exact amount in dollars, which is held as a whole number of cents.
pub type Usd = Decimal(2)
pub type Price = Usd where it >= 0, "can't be negative"

// At zero, every worthless contract would count as in the money.
pub type Threshold = Usd where it > 0, "must be at least 0.01"

// The clerk has to be able to type a name as one word, and to tell it from another by sight.
pub type Name = Text
  where not it.is_empty() and it.bytes.all(byte => byte is '!'..='~'), "must be one word in ASCII"

// Case is ignored in accounts and underlyings, so each is kept in just one spelling.
pub type Capitals = Name where it.bytes.all(byte => byte is not 'a'..='z')

pub spec fn is_in_capitals(name: Str, capitals: Str) -> Bool {
  capitals.size == name.size and every at in 0..name.size { capitals[at] == name[at].upper_ascii() }
}

// Reads an account or an underlying, in any case.
pub fn parse_name(word: Str) -> Capitals? {
  claim (result is none) == (Name.of(word) is none)
  claim if result is some(name) { is_in_capitals(word, name) }

  name = try Name.of(word)
  name.upper_ascii()
}

pub type Right = call | put
pub data Series { underlying: Capitals, expiry: time.Date, strike: Price, right: Right }

// Reads "call", "put", "c" or "p", in any case.
pub fn parse_right(word: Str) -> Right? {
  claim (result == :call) == (word.lower_ascii() is "call" | "c")
  claim (result == :put) == (word.lower_ascii() is "put" | "p")

  match word.lower_ascii() {
    "call" | "c" => :call
    "put" | "p" => :put
    else => none
  }
}

// Reads the four words of a series, as in "acme 2030-01-18 150 c".
pub fn parse_series(words: [Str]) -> Series? {
  claim if result is some(series) {
    words is [underlying, expiry, strike, right]
      and is_in_capitals(underlying, series.underlying)
      and time.Date.parse(expiry) == series.expiry
      and Usd.read(strike) == series.strike
      and parse_right(right) == series.right
  }

  [underlying, expiry, strike, right] = words else return none
  Series {
    underlying: try parse_name(underlying),
    expiry: try time.Date.parse(expiry),
    strike: try Price.of(try Usd.read(strike)),
    right: try parse_right(right),
  }
}

// Returns the series as the clerk would type it.
pub fn Series.name(self) -> Text { "{@underlying} {@expiry} {@strike} {@right.name}" }

// What exercising gains for each share, in cents. It's negative if exercising would lose money.
pub spec fn gain_in_cents(series: Series, close: Price) -> Int {
  match series.right {
    :call => close.units - series.strike.units
    :put => series.strike.units - close.units
  }
}

// Returns the value for each share, given the underlying's closing price.
pub fn Series.intrinsic_value(self, close: Price) -> Usd {
  claim result.units == max(gain_in_cents(self, close), 0)

  match @right {
    :call if close > @strike => close - @strike
    :put if close < @strike => @strike - close
    else => 0
  }
}

pub fn Series.is_in_the_money(self, close: Price, threshold: Threshold) -> Bool {
  claim result == (max(gain_in_cents(self, close), 0) >= threshold.units)

  // No holder is made to buy above the market or to sell below it.
  claim if result and @right is :call { @strike < close }
  claim if result and @right is :put { @strike > close }

  @intrinsic_value(close) >= threshold
}
