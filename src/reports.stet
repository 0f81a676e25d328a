// The words and tables that the desk prints.
import diff
import unicode
import ./book { Advice, Book, Instruction, Refusal, Standing, advised, contrary_advice, long_in }
import ./clearing { Clearing, ClearingRefusal, Replacement, clearing_file }
import ./day { Day, Position, Terms, holds_expiring, listing_order }
import ./outcomes { Net, Outcome, is_outcome, net_of, outcome_of }
import ./series { Capitals, Series, gain_in_cents }

fn cutoff_status(terms: Terms, now: Moment) -> Text {
  cutoff = terms.cutoff_text
  if now > terms.cutoff { return "The cutoff, {cutoff}, has passed." }

  seconds = (terms.cutoff - now).seconds()
  "The cutoff is {cutoff}, in {seconds / 3600}h {seconds / 60 % 60}m {seconds % 60}s."
}

pub fn heading(terms: Terms, now: Moment) -> Text {
  "Expiry {terms.expiry}, in the money from {terms.threshold}. {cutoff_status(terms, now)}"
}

// What the clerk has to read about the series, worked out from the day's figures.
spec fn true_status(day: Day, series: Series) -> Str {
  close = day.closes.get(series.underlying) else return "no price"
  is_reached = max(gain_in_cents(series, close), 0) >= day.terms.threshold.units
  if is_reached { "in the money" } else { "not in the money" }
}

fn money_status(day: Day, series: Series) -> Str {
  claim result == true_status(day, series)

  match day.is_in_the_money(series) {
    some(true) => "in the money"
    some(false) => "not in the money"
    none => "no price"
  }
}

pub fn position_status(day: Day, position: Position) -> Text {
  claim result.starts_with(
    "{position.name()}: long {long_in(day, position)}, {true_status(day, position.series)}"
  )

  series = position.series
  value = day.closes.get(series.underlying).map(close => series.intrinsic_value(close))
  detail = value.map(amount => " (intrinsic value {amount})") else ""
  "{position.name()}: long {day.long(position)}, {money_status(day, series)}{detail}."
}

fn instruction_text(instruction: Instruction) -> Text {
  "{instruction.advice.title} {instruction.contracts}"
}

pub fn replacement_question(earlier: Instruction, next: Instruction?) -> Text {
  claim result == match next {
    some(new) => "Replace \"{earlier.advice.title} {earlier.contracts}\" "
      + "with \"{new.advice.title} {new.contracts}\"?"
    none => "Withdraw \"{earlier.advice.title} {earlier.contracts}\"?"
  }

  match next {
    some(instruction) =>
      "Replace \"{instruction_text(earlier)}\" with \"{instruction_text(instruction)}\"?"
    none => "Withdraw \"{instruction_text(earlier)}\"?"
  }
}

pub fn acceptance(instruction: Instruction?) -> Text {
  match instruction {
    some(accepted) => "Accepted: {instruction_text(accepted)}."
    none => "Accepted: the instruction is withdrawn."
  }
}

pub fn undone(restored: Instruction?) -> Text {
  claim result == match restored {
    some(back) => "Undone: \"{back.advice.title} {back.contracts}\" stands again."
    none => "Undone: no instruction stands."
  }

  match restored {
    some(instruction) => "Undone: \"{instruction_text(instruction)}\" stands again."
    none => "Undone: no instruction stands."
  }
}

// Whether the advice now says to do what would happen without it.
spec fn is_redundant(day: Day, series: Series, advice: Advice) -> Bool {
  true_status(day, series)
    == if advice is :exercise_anyway { "in the money" } else { "not in the money" }
}

// The text gives the holder's advice and this many contracts, with any marks that apply.
spec fn describes(text: Str, day: Day, series: Series, asked: Instruction, count: Int) -> Bool {
  reduced = if count < asked.contracts { " (reduced from {asked.contracts})" } else { "" }
  redundant = if is_redundant(day, series, asked.advice) { " (no longer contrary)" } else { "" }
  text == "{asked.advice.title} {count}" + reduced + redundant
}

// The text gives the position's instruction, for as many contracts as were asked for and are held.
spec fn gives_instruction(text: Str, book: Book, position: Position) -> Bool {
  asked = book.standing.get(position)?.asked else return text == "-"
  day = book.day.value
  describes(text, day, position.series, asked, min(asked.contracts, long_in(day, position)))
}

// Says so if the instruction has been overtaken by a change to the day's files.
fn standing_text(day: Day, series: Series, standing: Standing) -> Text {
  claim describes(result, day, series, standing.asked, standing.contracts)

  asked = standing.asked
  var text = "{asked.advice.title} {standing.contracts}"
  if standing.contracts < asked.contracts { text.add(" (reduced from {asked.contracts})") }
  if day.is_in_the_money(series) is some(is_in) and asked.advice != contrary_advice(is_in) {
    text.add(" (no longer contrary)")
  }

  text
}

fn instruction_cell(book: Book, position: Position) -> Text {
  claim gives_instruction(result, book, position)

  standing = book.standing.get(position) else return "-"
  standing_text(book.day.value, position.series, standing)
}

pub fn refusal_text(refusal: Refusal) -> Text {
  match refusal {
    :after_cutoff => "the cutoff has passed"
    :nothing_to_withdraw => "there is no instruction to withdraw"
    :other_expiry => "the series doesn't expire on this desk's day"
    :exceeds_long(0) => "the account holds none of this series long"
    :exceeds_long(long) => "the account holds only {long} long"
    :no_price => "the underlying has no closing price"
    :not_contrary(:do_not_exercise) => "the series won't be exercised automatically"
    :not_contrary(:exercise_anyway) => "the series will be exercised automatically"
    :earlier_changed => "this instruction has been changed at another desk, so enter it again"
    :nothing_to_undo => "there is nothing to undo"
    :later_entry =>
      "this instruction has been changed at another desk or by a failed save, so check the summary"
  }
}

spec fn is_position_row(row: [Text], book: Book, position: Position) -> Bool {
  row is [name, long, _, _, status, instruction]
    and name == position.series.name()
    and long == "{long_in(book.day.value, position)}"
    and status == true_status(book.day.value, position.series)
    and gives_instruction(instruction, book, position)
}

fn position_row(book: Book, position: Position) -> List<Text> {
  claim is_position_row(result, book, position)

  day = book.day.value
  series = position.series
  close = day.closes.get(series.underlying)
  [
    series.name(),
    "{day.long(position)}",
    close.map(price => "{price}") else "-",
    close.map(price => "{series.intrinsic_value(price)}") else "-",
    money_status(day, series),
    instruction_cell(book, position),
  ]
}

// Returns a table of these series of the account's, in the order given.
pub fn positions_table(book: Book, account: Capitals, listed: [Series]) -> Text {
  claim before unicode.format_table(rows, _) {
    rows.size == listed.size + 1 and every at, series in listed {
      is_position_row(rows[at + 1], book, Position { account, series })
    }
  }

  claim last unicode.format_table returned laid_out and result == laid_out.trim_end()

  var rows: List<List<Text>> = [["Series", "Long", "Close", "Intrinsic", "Status", "Instruction"]]
  for series in listed { rows.push(position_row(book, Position { account, series })) }

  unicode.format_table(rows, [:left, :right, :right, :right]).trim_end()
}

spec fn is_summary_row(row: [Text], book: Book, position: Position) -> Bool {
  row is [name, long, status, instruction]
    and name == position.series.name()
    and long == "{long_in(book.day.value, position)}"
    and status == true_status(book.day.value, position.series)
    and gives_instruction(instruction, book, position)
}

fn summary_row(book: Book, position: Position) -> List<Text> {
  claim is_summary_row(result, book, position)

  day = book.day.value
  [
    position.series.name(),
    "{day.long(position)}",
    money_status(day, position.series),
    instruction_cell(book, position),
  ]
}

data Totals { do_not_exercise: i128 = 0, exercise_anyway: i128 = 0 }

fn totals_of(book: Book, positions: [Position]) -> Totals {
  claim result.do_not_exercise == positions.sum(each => advised(book, each, :do_not_exercise))
  claim result.exercise_anyway == positions.sum(each => advised(book, each, :exercise_anyway))

  // No more contracts are passed on than are held.
  claim result.do_not_exercise + result.exercise_anyway
    <= positions.sum(each => long_in(book.day.value, each))

  var totals = Totals {}
  for position in positions {
    standing = book.standing.get(position) else panic("only instructed positions are summarized")
    match standing.asked.advice {
      :do_not_exercise => totals.do_not_exercise += standing.contracts
      :exercise_anyway => totals.exercise_anyway += standing.contracts
    }
  }

  totals
}

fn account_summary(book: Book, account: Str, positions: [Position]) -> Text {
  claim before unicode.format_table(rows, _) {
    rows.size == positions.size + 1
      and every at, position in positions { is_summary_row(rows[at + 1], book, position) }
  }

  claim last unicode.format_table returned laid_out
    and last totals_of(book, positions) returned totals
    and result
      == "Account {account}\n{laid_out}Total: "
        + "do not exercise {totals.do_not_exercise}, exercise anyway {totals.exercise_anyway}"

  var rows: List<List<Text>> = [["Series", "Long", "Status", "Instruction"]]
  for position in positions { rows.push(summary_row(book, position)) }

  totals = totals_of(book, positions)
  total = "do not exercise {totals.do_not_exercise}, exercise anyway {totals.exercise_anyway}"
  "Account {account}\n{unicode.format_table(rows, [:left, :right])}Total: {total}"
}

spec fn is_outcome_row(row: [Text], book: Book, outcome: Outcome) -> Bool {
  row is [name, long, exercised, lapsed, undecided, shares, cash, instruction]
    and name == outcome.position.series.name()
    and long == "{long_in(book.day.value, outcome.position)}"
    and exercised == "{outcome.split.exercised}"
    and lapsed == "{outcome.split.lapsed}"
    and undecided == "{outcome.split.undecided}"
    and shares == "{outcome.shares}"
    and cash == "{outcome.cash}"
    and gives_instruction(instruction, book, outcome.position)
}

fn outcome_row(book: Book, outcome: Outcome) -> List<Text> {
  claim is_outcome_row(result, book, outcome)

  [
    outcome.position.series.name(),
    "{book.day.long(outcome.position)}",
    "{outcome.split.exercised}",
    "{outcome.split.lapsed}",
    "{outcome.split.undecided}",
    "{outcome.shares}",
    "{outcome.cash}",
    instruction_cell(book, outcome.position),
  ]
}

fn net_line(net: Net) -> Text {
  var line = "Net: "
  for underlying, shares in net.shares {
    if shares != 0 { line.add("{underlying} {shares}, ") }
  }

  line.add("cash {net.cash}")
  if net.undecided > 0 { line.add(", undecided {net.undecided}") }
  line
}

fn account_outcome(book: Book, account: Str, positions: [Position]) -> Text {
  // The table and the net are of the same outcomes, which are those of these positions.
  claim if succeeds {
    last unicode.format_table(rows, _) returned laid_out
      and last net_of(_, netted) returned net
      and result == "Account {account}\n{laid_out}{net_line(net)}"
      and netted.size == positions.size
      and rows.size == positions.size + 1
      and every at, position in positions {
        is_outcome(netted[at], book, position) and is_outcome_row(rows[at + 1], book, netted[at])
      }
  }

  listed = positions.map(position => outcome_of(book, position))
  var rows: List<List<Text>> = [
    ["Series", "Long", "Exercised", "Lapsed", "Undecided", "Shares", "Cash", "Instruction"],
  ]
  for each in listed { rows.push(outcome_row(book, each)) }

  laid_out = unicode.format_table(rows, [:left, :right, :right, :right, :right, :right, :right])
  "Account {account}\n{laid_out}{net_line(net_of(account, listed))}"
}

// The reports that have a section for each account.
pub table Report | subject: Str {
  summary        | "Instructions"
  outcome        | "Outcome"
}

// The summary covers the instructed positions, and the outcome those that are held and expire.
spec fn covers(report: Report, book: Book, position: Position) -> Bool {
  match report {
    :summary => book.standing.has(position)
    :outcome => holds_expiring(book.day.value, position.account, position.series)
  }
}

fn Report.positions(self, book: Book) -> List<Position> {
  claim every position: Position {
    result.count_of(position) == if covers(self, book, position) { 1 } else { 0 }
  }

  match self {
    :summary => book.standing.keys()
    :outcome => book.day.expiring_positions()
  }
}

spec fn lists(report: Report, book: Book, only_account: Str?, position: Position) -> Bool {
  covers(report, book, position) and (only_account is none or only_account == position.account)
}

fn account_order(position: Position) -> (Str, (Str, Int, Int)) {
  (position.account[..], listing_order(position.series))
}

fn Report.by_account(self, book: Book, only_account: Str?) -> Map<Capitals, List<Position>> {
  // Each position is listed once, under its own account, and nothing else is listed.
  claim every account, positions in result {
    every position: Position {
      belongs = position.account == account and lists(self, book, only_account, position)
      positions.count_of(position) == if belongs { 1 } else { 0 }
    }
  }

  claim every position: Position {
    if lists(self, book, only_account, position) { result.has(position.account) }
  }

  claim every _, positions in result { not positions.is_empty() }

  var positions = @positions(book)
  if only_account is some(account) { positions.retain(position => position.account == account) }

  positions.sort_by(position => account_order(position))
  positions.group_by(position => position.account)
}

// The desk is open for just as long as it would accept an entry.
spec fn true_title(report: Report, terms: Terms, now: Moment) -> Text {
  subject = if report is :summary { "Instructions" } else { "Outcome" }
  if now <= terms.cutoff {
    "{subject} for {terms.expiry}, open until {terms.cutoff_text}"
  } else {
    "{subject} for {terms.expiry}, closed at {terms.cutoff_text}"
  }
}

fn Report.title(self, terms: Terms, now: Moment) -> Text {
  claim result == true_title(self, terms, now)

  state = if now > terms.cutoff { "closed at" } else { "open until" }
  "{@subject} for {terms.expiry}, {state} {terms.cutoff_text}"
}

fn Report.section(self, book: Book, account: Str, positions: [Position]) -> Text {
  claim match self {
    :summary => succeeds and result == account_summary(book, account, positions)
    :outcome => if succeeds { result == account_outcome(book, account, positions) }
  }

  match self {
    :summary => account_summary(book, account, positions)
    :outcome => account_outcome(book, account, positions)
  }
}

// Says that the holder has no expiring series, or none that the search finds if there is one.
pub fn nothing_held(holder: Str, terms: Terms, search: Str = "") -> Text {
  and_matches = if search.is_empty() { "" } else { " and matches \"{search}\"" }
  "{holder} holds nothing long that expires on {terms.expiry}{and_matches}."
}

fn Report.nothing_listed(self, holder: Str, terms: Terms) -> Text {
  claim result == match self {
    :summary => "{holder} has no instructions."
    :outcome => "{holder} holds nothing long that expires on {terms.expiry}."
  }

  match self {
    :summary => "{holder} has no instructions."
    :outcome => nothing_held(holder, terms)
  }
}

// Returns the report for one account, or for every account that has anything in it.
pub fn Report.text_for(self, book: Book, only_account: Str?, now: Moment) -> Text {
  claim if self is :summary { succeeds }

  // It has a title, and then every account's section, whole and once, and nothing else.
  claim if succeeds {
    last Report.by_account(self, book, only_account) returned accounts
      and result
        == true_title(self, book.day.terms, now)
          + "\n\n"
          + if accounts.is_empty() {
            @nothing_listed(only_account else "The desk", book.day.terms)
          } else {
            accounts.entry_list().map(each => @section(book, each.key, each.value)).join("\n\n")
          }
  }

  terms = book.day.terms
  accounts = @by_account(book, only_account)
  body = if accounts.is_empty() {
    @nothing_listed(only_account else "The desk", terms)
  } else {
    accounts.map((account, positions) => @section(book, account, positions)).join("\n\n")
  }

  "{@title(terms, now)}\n\n{body}"
}

pub fn clearing_refusal_text(refusal: ClearingRefusal) -> Text {
  match refusal {
    :before_cutoff => "the cutoff hasn't passed"
    :no_price(underlyings) => "there is no closing price for {underlyings.join(", ")}"
    :changed => "the figures or {clearing_file} changed while you were asked"
  }
}

// The earlier file may hold anything, and needn't be UTF-8.
fn marked_lines(rows: [diff.Row], kind: diff.ChangeKind) -> List<Text> {
  rows
    .filter(row => row.kind == kind)
    .map(row => "{kind.mark()} {row.text.utf8_lossy().trim_suffix("\n")}\n")
}

// Lists each line that would go, and then each that would come.
pub fn changes(replacement: Replacement) -> Text {
  rows = diff.lines(replacement.earlier, replacement.text, 0)
  (marked_lines(rows, :removed) + marked_lines(rows, :added)).join("")
}

pub fn written(clearing: Clearing) -> Text {
  "Wrote {clearing_file}: series {clearing.series}, exercised {clearing.exercised}."
}
