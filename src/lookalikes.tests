// Tries Tab and the search on drawn accounts, whose series are easily taken for one another.
import ./completion { complete }
import ./day { Day, Holding, Position }
import ./fixtures { sample_files }
import ./search { matching_series }
import ./series { Price, Right, Series }

// Some of these also read as a right, a strike or the start of the expiry.
const underlyings: List<Text> = ["C", "CSCO", "PUT", "15", "1E2", "2030-"]
const strikes: List<Text> = ["0.50", "1.50", "15.00", "105.00", "150.00"]
const expiry = "2030-01-18"
const later_expiry = "2030-02-15"

type Stake = absent | long | closed | long_later

// A stake in the call and the put of each underlying and strike.
type Stakes = [Stake; 60]

data Listed { underlying: Text, strike: Text, right: Text }

fn Listed.name(self) -> Text { "{@underlying} {expiry} {@strike} {@right}" }

fn every_series() -> List<Listed> {
  underlyings.flat_map(underlying => strikes.flat_map(strike => {
    ["call", "put"].map(right => Listed { underlying, strike, right })
  }))
}

// `held` is what the account holds long that expires on the day.
data Account { day: Day, held: List<Listed> }

fn Account.new(stakes: Stakes) -> Account {
  var files = sample_files(), held = List<Listed>()
  for index, series in every_series() {
    stake = stakes[index]
    if stake is :absent { continue }
    if stake is :long { held.push(series) }
    date = if stake is :long_later { later_expiry } else { expiry }
    long = if stake is :closed { 0 } else { 1 }
    files.positions.add("Z9,{series.underlying},{date},{series.strike},{series.right},{long}\n")
  }

  Account { day: files.parse(), held }
}

// Expects the search and Tab to offer all the held series that are wanted, and no others. But
// once a series is finished, what follows is the contracts, and Tab offers nothing.
fn Account.expect_offers(self, typed: Str, is_wanted: fn(Listed) -> Bool) {
  wanted = @held.filter(series => is_wanted(series)).map(series => series.name()).sorted()
  found = matching_series(@day, "Z9", typed).map(series => series.name())
  expect (typed, found.sorted()) == (typed, wanted)

  is_finished = typed.words().list() is [_, date, strike, right, _, ..]
    and date == expiry
    and strike.to_float() is not none
    and right.lower_ascii() is "c" | "call" | "p" | "put"
  offered = complete(@day, "dne Z9 {typed}").candidates
  expect offered == if is_finished { [] } else { found.map(name => "{name} ") }
}

// How the clerk types a strike and a right.
data StrikeSpelling { drops_zeros: Bool, has_space: Bool, right_letters: Letters, is_upper: Bool }
type Letters = Int where 1 <= it <= 4

fn StrikeSpelling.strike_and_right(self, series: Listed) -> Text {
  strike = if @drops_zeros { series.strike.without_trailing_zeros() } else { series.strike }
  right = series.right.first_bytes(@right_letters)
  space = if @has_space { " " } else { "" }
  "{strike}{space}{if @is_upper { right.upper_ascii() } else { right }}"
}

test "a whole series finds itself if it's held, and no other" (
  stakes: Stakes,
  spelling: StrikeSpelling,
) {
  account = Account(stakes)
  for typed in every_series() {
    account.expect_offers(typed.name(), series => series == typed)

    underlying = typed.underlying.lower_ascii()
    rest = spelling.strike_and_right(typed)
    account.expect_offers("{underlying} {expiry} {rest}", series => series == typed)
    account.expect_offers("{underlying} {later_expiry} {rest}", _ => false)
  }
}

test "a strike and a right find the series with both" (stakes: Stakes, spelling: StrikeSpelling) {
  account = Account(stakes)
  for typed in every_series().filter(series => series.underlying == "CSCO") {
    both = spelling.strike_and_right(typed)
    for search in [both, "2030-01 {both}", "{expiry} {both}"] {
      account.expect_offers(
        search,
        series => (series.strike, series.right) == (typed.strike, typed.right),
      )
    }

    for search in ["cso {both}", "{both} cso"] {
      account.expect_offers(search, series => series == typed)
    }
  }
}

test "any other number finds the strikes and underlyings that it begins" (stakes: Stakes) {
  account = Account(stakes)
  for number in ["0", "1", "1.", "1.5", ".5", "5", "10", "15", "15.0", "150", "1E2", "20", "50"] {
    account.expect_offers(number.lower_ascii(), series => {
      series.strike.starts_with(number) or series.underlying.starts_with(number)
    })

    // The expiry comes between them, so this number isn't a whole strike.
    account.expect_offers("{number} {expiry} call", series => {
      series.right == "call"
        and (series.strike.starts_with(number) or series.underlying.starts_with(number))
    })
  }
}

// Words that are neither numbers nor rights. Most have their letters in some strike or right.
const loose_words: List<Text> = [
  "cso", "SC", "oc", "cc", "ccc", "t", "ut", "all", "cl", "e2", "csco15", "csco15c", "put5", "o.",
]

// One thing that a clerk may ask of a series.
type Term = right(Text) | loose(Text) | expiry_start | strike_and_right(Listed) | whole(Listed)

fn every_term() -> List<Term> {
  var terms: List<Term> = [:expiry_start]
  for word in ["c", "CA", "cal", "call", "P", "pu", "put"] { terms.push(:right(copy word)) }
  for word in loose_words { terms.push(:loose(word)) }
  for series in every_series().filter(series => series.strike == "15.00") {
    terms.push(
      if series.underlying is "C" | "PUT" { :whole(series) } else { :strike_and_right(series) }
    )
  }

  terms
}

fn Term.typed(self, spelling: StrikeSpelling) -> Text {
  match self {
    :right(word) | :loose(word) => word
    :expiry_start => "2030-01"
    :strike_and_right(series) => spelling.strike_and_right(series)
    :whole(series) => "{series.underlying} {expiry} {spelling.strike_and_right(series)}"
  }
}

fn can_spell(word: Str, name: Str) -> Bool {
  word.is_empty()
    or (not name.is_empty()
      and can_spell(if word[0] == name[0] { word[1..] } else { word }, name[1..]))
}

fn Term.allows(self, series: Listed, is_first: Bool) -> Bool {
  match self {
    :right(word) => series.right.starts_with(word.lower_ascii())
      or (is_first and series.underlying.starts_with(word.upper_ascii()))
    :loose(word) => can_spell(word.upper_ascii(), series.underlying)
    :expiry_start => true
    :strike_and_right(typed) => (series.strike, series.right) == (typed.strike, typed.right)
    :whole(typed) => series == typed
  }
}

test "any mix of words finds just the series that each of them allows" (
  stakes: Stakes,
  spelling: StrikeSpelling,
  picks: [u8; 2],
) {
  (account, terms) = (Account(stakes), every_term())
  (one, two) = (terms[Int(picks[0]) % terms.size], terms[Int(picks[1]) % terms.size])
  for term in terms {
    searches: List<List<Term>> = [[term], [one, term], [term, one], [one, term, two]]
    for search in searches {
      account.expect_offers(search.map(part => part.typed(spelling)).join(" "), series => {
        search[0].allows(series, true) and search[1..].all(part => part.allows(series, false))
      })
    }
  }
}

type Printable = u8 where '!' <= it <= '~'
type Name = List<Printable> where it.size > 0

test "any held series is found by its own name" (name: Name, strike: Price, right: Right) {
  var day = sample_files().parse()
  underlying = name.map(byte => "{Char(byte)}").join("").upper_ascii()
  series = Series { underlying, expiry: day.terms.expiry, strike, right }
  day.holdings[Position { account: "A100", series }] = Holding { long: 1, multiplier: 100 }
  expect matching_series(day, "A100", series.name()) == [series]
  expect complete(day, "dne A100 {series.name()}").candidates == ["{series.name()} "]
}
