// What becomes of a position's contracts at expiration, and the shares and cash that follow.
import ./book { Book }
import ./day { Held, Position }
import ./series { Capitals, Usd }

// Contracts are undecided while no instruction covers them and there's no closing price.
pub data Split { exercised: Held, lapsed: Held, undecided: Held }

pub fn split_of(book: Book, position: Position) -> Split {
  (exercised, lapsed) = match book.standing.get(position) {
    some(standing) => match standing.asked.advice {
      :exercise_anyway => (standing.contracts, 0)
      :do_not_exercise => (0, standing.contracts)
    }
    none => (0, 0)
  }

  rest = book.day.long(position) - exercised - lapsed
  match book.day.is_in_the_money(position.series) {
    some(true) => Split { exercised: exercised + rest, lapsed, undecided: 0 }
    some(false) => Split { exercised, lapsed: lapsed + rest, undecided: 0 }
    none => Split { exercised, lapsed, undecided: rest }
  }
}

// Shares and cash are positive if the account receives them, and negative if it gives them.
pub data Outcome { position: Position, split: Split, shares: Int, cash: Usd }

// One of this account's figures can't be given exactly.
pub data TooLarge { account: Text }

pub TooLarge is Shown {
  fn text(self) -> Text { "a figure for {@account} is too large to give exactly" }
}

fn exact(figure: i128, account: Str) -> Int { Int.of(figure) else fail TooLarge { account } }

pub fn outcome_of(book: Book, position: Position) -> Outcome {
  holding = book.day.holdings.get(position) else panic("only held positions have outcomes")
  split = split_of(book, position)

  delivered = i128(split.exercised) * holding.multiplier
  received = if position.series.right is :call { delivered } else { -delivered }
  shares = exact(received, position.account)
  cents = exact(-i128(shares) * position.series.strike.units, position.account)
  Outcome { position, split, shares, cash: Usd.units(cents) }
}

// `shares` has each underlying, even where they cancel out, in the order of the outcomes.
pub data Net { shares: Map<Capitals, i128>, cash: Usd, undecided: i128 }

// The sums are wide, so that only the net cash has to fit, whatever order it's added up in.
pub fn net_of(account: Str, outcomes: [Outcome]) -> Net {
  var shares = Map<Capitals, i128>(), cents: i128 = 0, undecided: i128 = 0
  for outcome in outcomes {
    shares.get_or_insert(outcome.position.series.underlying, 0) += outcome.shares
    cents += outcome.cash.units
    undecided += outcome.split.undecided
  }

  Net { shares, cash: Usd.units(exact(cents, account)), undecided }
}
