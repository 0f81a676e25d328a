// What becomes of a position's contracts at expiration, and the shares and cash that follow.
import ./book { Book, advised, long_in }
import ./day { Day, Held, Position }
import ./series { Capitals, Series, Usd, gain_in_cents }

// Contracts are undecided while no instruction covers them and there's no closing price.
pub data Split { exercised: Held, lapsed: Held, undecided: Held }

// Whether the series is exercised without an instruction, worked out from the day's figures.
pub spec fn is_automatic(day: Day, series: Series) -> Bool {
  day.closes.get(series.underlying) is some(close)
    and gain_in_cents(series, close) >= day.terms.threshold.units
}

spec fn uncovered(book: Book, position: Position) -> Int {
  long_in(book.day.value, position)
    - advised(book, position, :exercise_anyway)
    - advised(book, position, :do_not_exercise)
}

pub spec fn exercised_in(book: Book, position: Position) -> Int {
  advised(book, position, :exercise_anyway)
    + if is_automatic(book.day.value, position.series) { uncovered(book, position) } else { 0 }
}

spec fn is_split(split: Split, book: Book, position: Position) -> Bool {
  is_priced = book.day.closes.has(position.series.underlying)
  split.exercised == exercised_in(book, position)
    and split.undecided == (if is_priced { 0 } else { uncovered(book, position) })
    and split.exercised + split.lapsed + split.undecided == long_in(book.day.value, position)
}

pub fn split_of(book: Book, position: Position) -> Split {
  claim is_split(result, book, position)

  // No contract goes against its holder's word, whatever the price is, or if there's none.
  claim result.exercised >= advised(book, position, :exercise_anyway)
  claim result.lapsed >= advised(book, position, :do_not_exercise)

  (exercised, lapsed) = match book.standing.get(position) {
    some(standing) => match standing.asked.advice {
      :exercise_anyway => (standing.contracts, 0)
      :do_not_exercise => (0, standing.contracts)
    }
    none => (0, 0)
  }

  rest = book.day.long(position) - exercised - lapsed
  match book.day.is_in_the_money(position.series) {
    some(true) => Split { exercised: exercised + rest, lapsed, undecided: 0 }
    some(false) => Split { exercised, lapsed: lapsed + rest, undecided: 0 }
    none => Split { exercised, lapsed, undecided: rest }
  }
}

// Shares and cash are positive if the account receives them, and negative if it gives them.
pub data Outcome { position: Position, split: Split, shares: Int, cash: Usd }

// One of this account's figures can't be given exactly.
pub data TooLarge { account: Text }

pub TooLarge is Shown {
  fn text(self) -> Text { "a figure for {@account} is too large to give exactly" }
}

fn exact(figure: i128, account: Str) -> Int { Int.of(figure) else fail TooLarge { account } }

spec fn shares_in(book: Book, position: Position) -> Int {
  holding = book.day.holdings.get(position) else return 0
  traded = exercised_in(book, position) * holding.multiplier
  match position.series.right {
    :call => traded
    :put => -traded
  }
}

spec fn cents_in(book: Book, position: Position) -> Int {
  -shares_in(book, position) * position.series.strike.units
}

spec fn fits(figure: Int) -> Bool { Int.min_value() <= figure <= Int.max_value() }

pub spec fn is_outcome(outcome: Outcome, book: Book, position: Position) -> Bool {
  outcome.position == position
    and is_split(outcome.split, book, position)
    and outcome.shares == shares_in(book, position)
    and outcome.cash.units == cents_in(book, position)
}

pub fn outcome_of(book: Book, position: Position) -> Outcome {
  claim succeeds == (fits(shares_in(book, position)) and fits(cents_in(book, position)))
  claim if succeeds { is_outcome(result, book, position) }

  // The holder of a call never gives shares or gets cash, and the holder of a put never the
  // reverse.
  claim if succeeds and position.series.right is :call { result.shares >= 0 and result.cash <= 0 }
  claim if succeeds and position.series.right is :put { result.shares <= 0 and result.cash >= 0 }

  holding = book.day.holdings.get(position) else panic("only held positions have outcomes")
  split = split_of(book, position)

  delivered = i128(split.exercised) * holding.multiplier
  received = if position.series.right is :call { delivered } else { -delivered }
  shares = exact(received, position.account)
  cents = exact(-i128(shares) * position.series.strike.units, position.account)
  Outcome { position, split, shares, cash: Usd.units(cents) }
}

// `shares` has each underlying, even where they cancel out, in the order of the outcomes.
pub data Net { shares: Map<Capitals, i128>, cash: Usd, undecided: i128 }

spec fn shares_of(underlying: Capitals, outcomes: [Outcome]) -> Int {
  outcomes.sum(each => if each.position.series.underlying == underlying { each.shares } else { 0 })
}

// The sums are wide, so that only the net cash has to fit, whatever order it's added up in.
pub fn net_of(account: Str, outcomes: [Outcome]) -> Net {
  claim succeeds == fits(outcomes.sum(each => each.cash.units))
  claim if succeeds {
    result.cash.units == outcomes.sum(each => each.cash.units)
      and result.undecided == outcomes.sum(each => each.split.undecided)
      and every underlying: Capitals {
        (result.shares.get(underlying) else 0) == shares_of(underlying, outcomes)
      }
  }

  var shares = Map<Capitals, i128>(), cents: i128 = 0, undecided: i128 = 0
  for outcome in outcomes {
    shares.get_or_insert(outcome.position.series.underlying, 0) += outcome.shares
    cents += outcome.cash.units
    undecided += outcome.split.undecided
  }

  Net { shares, cash: Usd.units(exact(cents, account)), undecided }
}
