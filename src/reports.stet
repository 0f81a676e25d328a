// The words and tables that the desk prints.
import unicode
import ./book { Advice, Book, Instruction, Refusal, Standing, contrary_advice }
import ./day { Day, Position, Terms, listing_order }
import ./series { Capitals, Series }

fn cutoff_status(terms: Terms, now: Moment) -> Text {
  cutoff = terms.cutoff_text
  if now > terms.cutoff { return "The cutoff, {cutoff}, has passed." }

  seconds = (terms.cutoff - now).seconds()
  "The cutoff is {cutoff}, in {seconds / 3600}h {seconds / 60 % 60}m {seconds % 60}s."
}

pub fn heading(terms: Terms, now: Moment) -> Text {
  "Expiry {terms.expiry}, in the money from {terms.threshold}. {cutoff_status(terms, now)}"
}

fn money_status(day: Day, series: Series) -> Str {
  match day.is_in_the_money(series) {
    some(true) => "in the money"
    some(false) => "not in the money"
    none => "no price"
  }
}

pub fn position_status(day: Day, position: Position) -> Text {
  series = position.series
  value = day.closes.get(series.underlying).map(close => series.intrinsic_value(close))
  detail = value.map(amount => " (intrinsic value {amount})") else ""
  "{position.name()}: long {day.long(position)}, {money_status(day, series)}{detail}."
}

fn instruction_text(instruction: Instruction) -> Text {
  "{instruction.advice.title} {instruction.contracts}"
}

pub fn replacement_question(earlier: Instruction, next: Instruction?) -> Text {
  match next {
    some(instruction) =>
      "Replace \"{instruction_text(earlier)}\" with \"{instruction_text(instruction)}\"?"
    none => "Withdraw \"{instruction_text(earlier)}\"?"
  }
}

pub fn acceptance(instruction: Instruction?) -> Text {
  match instruction {
    some(accepted) => "Accepted: {instruction_text(accepted)}."
    none => "Accepted: the instruction is withdrawn."
  }
}

// Says so if the instruction has been overtaken by a change to the day's files.
fn standing_text(day: Day, series: Series, standing: Standing) -> Text {
  asked = standing.asked
  var text = "{asked.advice.title} {standing.contracts}"
  if standing.contracts < asked.contracts { text.add(" (reduced from {asked.contracts})") }
  if day.is_in_the_money(series) is some(is_in) and asked.advice != contrary_advice(is_in) {
    text.add(" (no longer contrary)")
  }

  text
}

pub fn refusal_text(refusal: Refusal) -> Text {
  match refusal {
    :after_cutoff => "the cutoff has passed"
    :nothing_to_withdraw => "there is no instruction to withdraw"
    :other_expiry => "the series doesn't expire on this desk's day"
    :exceeds_long(0) => "the account holds none of this series long"
    :exceeds_long(long) => "the account holds only {long} long"
    :no_price => "the underlying has no closing price"
    :not_contrary(:do_not_exercise) => "the series won't be exercised automatically"
    :not_contrary(:exercise_anyway) => "the series will be exercised automatically"
    :earlier_changed => "this instruction has been changed at another desk, so enter it again"
  }
}

// Returns a table of these series of the account's, in the order given.
pub fn positions_table(book: Book, account: Capitals, listed: [Series]) -> Text {
  day = book.day.value
  var rows: List<List<Text>> = [["Series", "Long", "Close", "Intrinsic", "Status", "Instruction"]]
  for series in listed {
    position = Position { account, series }
    close = day.closes.get(series.underlying)
    rows.push([
      series.name(),
      "{day.long(position)}",
      close.map(price => "{price}") else "-",
      close.map(price => "{series.intrinsic_value(price)}") else "-",
      money_status(day, series),
      book.standing.get(position).map(standing => standing_text(day, series, standing)) else "-",
    ])
  }

  unicode.format_table(rows, [:left, :right, :right, :right]).trim_end()
}

fn account_summary(book: Book, account: Str, positions: [Position]) -> Text {
  day = book.day.value
  var rows: List<List<Text>> = [["Series", "Long", "Status", "Instruction"]]
  var totals: [i128; Advice.all.size] = [0; Advice.all.size]
  for position in positions {
    series = position.series
    standing = book.standing.get(position) else panic("only instructed positions are summarized")
    totals[Int(standing.asked.advice)] += standing.contracts
    rows.push([
      series.name(),
      "{day.long(position)}",
      money_status(day, series),
      standing_text(day, series, standing),
    ])
  }

  total = Advice.all.map(advice => "{advice.title} {totals[Int(advice)]}").join(", ")
  "Account {account}\n{unicode.format_table(rows, [:left, :right])}Total: {total}"
}

// Lists the instructions of one account, or of every account that has any.
pub fn summary(book: Book, only_account: Str?, now: Moment) -> Text {
  terms = book.day.terms
  state = if now > terms.cutoff { "closed at" } else { "open until" }
  var sections: List<Text> = ["Instructions for {terms.expiry}, {state} {terms.cutoff_text}"]

  var positions = book.standing.keys()
  if only_account is some(account) { positions.retain(position => position.account == account) }
  positions.sort_by(position => (position.account[..], listing_order(position.series)))
  for account, held in positions.group_by(position => position.account) {
    sections.push(account_summary(book, account, held))
  }

  if positions.is_empty() {
    sections.push("{only_account else "The desk"} has no instructions.")
  }

  sections.join("\n\n")
}
