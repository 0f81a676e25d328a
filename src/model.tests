// A slow, plain desk, written from the spec's words. It shares no code with the real one.

pub table Account | name_typed: Str {
  first           | "A1"
  second          | "B2"
}

pub table Contract | typed: Str               | strike_cents: Int | is_call: Bool {
  low_call         | "X 2030-01-18 1.00 call" | 100               | true
  high_call        | "X 2030-01-18 1.03 call" | 103               | true
  high_put         | "X 2030-01-18 1.03 put"  | 103               | false
}

pub type Desk = left | right
pub type Few = Int where 0 <= it <= 5

pub type Step =
  | instruct(Account, Contract, is_exercise: Bool, count: Few, agrees: Bool)
  | withdraw(Account, Contract, agrees: Bool)
  | hold(Account, Contract, Few)
  | move_price(Few)
  | remove_price
  | set_multiplier(Account, Contract, Few)

// The position that a desk last changed, and what it had before.
data Change { position: (Account, Contract), before: (Bool, Int)? }

const threshold_cents = 2

pub data Model {
  close_cents: Int? = 102,
  is_late: Bool = false,
  held: Map<(Account, Contract), Int> = Map(),
  multipliers: Map<(Account, Contract), Int> = Map(),
  given: Map<(Account, Contract), (Bool, Int)> = Map(),
  last_changes: Map<Desk, Change> = Map(),
}

fn Model.long(self, account: Account, contract: Contract) -> Int {
  @held.get((account, contract)) else 4
}

// Returns none if there's no closing price.
fn Model.is_automatic(self, contract: Contract) -> Bool? {
  above = (try @close_cents) - contract.strike_cents
  max(if contract.is_call { above } else { -above }, 0) >= threshold_cents
}

// Returns true if the step is an entry that the desk should accept.
pub fn Model.apply(edit self, step: Step) -> Bool {
  match step {
    :instruct(account, contract, is_exercise, count, agrees) => {
      if @is_late or count < 1 or count > @long(account, contract) { return false }
      if @close_cents is none or is_exercise == @is_automatic(contract) { return false }
      if @given.has((account, contract)) and not agrees { return false }
      @given[(account, contract)] = (is_exercise, count)
      return true
    }
    :withdraw(account, contract, agrees) => {
      return not @is_late and agrees and @given.swap_remove((account, contract)) is not none
    }
    :hold(account, contract, count) => @held[(account, contract)] = count
    :move_price(cents) => @close_cents = 100 + cents
    :remove_price => @close_cents = none
    :set_multiplier(account, contract, few) => @multipliers[(account, contract)] = few + 1
  }

  false
}

// The same, at a desk that stays open, and so may undo it.
pub fn Model.apply_at(edit self, desk: Desk, step: Step) -> Bool {
  earlier = copy @given
  if not @apply(step) { return false }

  position = match step {
    :instruct(account, contract, _, _, _) | :withdraw(account, contract, _) => (account, contract)
    else => panic("only entries are accepted")
  }

  // Another desk can't go back past this entry.
  @last_changes.retain((_, change) => change.position != position)
  @last_changes[desk] = Change { position, before: earlier.get(position) }
  true
}

// Returns the desk's last line about an undo, or none if it isn't carried out.
pub fn Model.undo(edit self, desk: Desk, agrees: Bool) -> Text? {
  Change { position, before } = try @last_changes.get(desk)
  if @is_late or (@given.has(position) and not agrees) { return none }

  (is_exercise, count) = before else {
    _ = @given.swap_remove(position)
    _ = @last_changes.swap_remove(desk)
    return "Undone: no instruction stands."
  }

  if @close_cents is none or is_exercise == @is_automatic(position.1) { return none }
  @given[position] = (is_exercise, count)
  _ = @last_changes.swap_remove(desk)
  advice = if is_exercise { "exercise anyway" } else { "do not exercise" }
  "Undone: \"{advice} {count}\" stands again."
}

// What the clerk types for the step, if anything.
pub fn Step.typing(self) -> Text {
  match self {
    :instruct(account, contract, is_exercise, count, agrees) => {
      verb = if is_exercise { "exercise" } else { "dne" }
      "{verb} {account.name_typed} {contract.typed} {count}\n{if agrees { "y" } else { "n" }}"
    }
    :withdraw(account, contract, agrees) =>
      "withdraw {account.name_typed} {contract.typed}\n{if agrees { "y" } else { "n" }}"
    else => ""
  }
}

fn dollars(cents: Int) -> Text {
  "{if cents < 0 { "-" } else { "" }}{cents.abs() / 100}.{(cents.abs() % 100).zero_pad(2)}"
}

// The name and contents of each of the day's files.
pub fn Model.files(self) -> List<(Text, Text)> {
  var positions = "account,underlying,expiry,strike,right,long,multiplier\n"
  for account in Account.all {
    for contract in Contract.all {
      series = contract.typed.replace(" ", ",")
      multiplier = @multipliers.get((account, contract)).map(shares => "{shares}") else ""
      positions.add("{account.name_typed},{series},{@long(account, contract)},{multiplier}\n")
    }
  }

  price = @close_cents.map(cents => "X,{dollars(cents)}\n") else ""
  [
    ("day.csv", "expiry,cutoff,threshold\n2030-01-18,2030-01-18T22:30:00Z,0.0{threshold_cents}\n"),
    ("prices.csv", "underlying,close\n{price}"),
    ("positions.csv", positions),
  ]
}

fn Model.instruction(self, account: Account, contract: Contract) -> Text {
  (is_exercise, count) = @given.get((account, contract)) else return "-"
  long = @long(account, contract)
  var text = "{if is_exercise { "exercise anyway" } else { "do not exercise" }} {min(count, long)}"
  if count > long { text.add(" (reduced from {count})") }
  if is_exercise == @is_automatic(contract) { text.add(" (no longer contrary)") }
  text
}

// The summary's lines about accounts, series and totals, with one space between words.
pub fn Model.summary(self) -> List<Text> {
  var lines = List<Text>()
  for account in Account.all {
    if not @given.any((key, _) => key.0 == account) { continue }

    lines.push("Account {account.name_typed}")
    var exercised = 0, not_exercised = 0
    for contract in Contract.all {
      (is_exercise, count) = @given.get((account, contract)) else continue
      long = @long(account, contract)
      status = match @is_automatic(contract) {
        some(true) => "in the money"
        some(false) => "not in the money"
        none => "no price"
      }

      lines.push("{contract.typed} {long} {status} {@instruction(account, contract)}")
      if is_exercise { exercised += min(count, long) } else { not_exercised += min(count, long) }
    }

    lines.push("Total: do not exercise {not_exercised}, exercise anyway {exercised}")
  }

  lines
}

// Decides each contract by itself: true if it's exercised, false if it lapses, or else none.
fn Model.fates(self, account: Account, contract: Contract) -> List<Bool?> {
  (is_exercise, count) = @given.get((account, contract)) else (false, 0)
  var fates = List<Bool?>()
  for number in 0..@long(account, contract) {
    fates.push(if number < count { is_exercise } else { @is_automatic(contract) })
  }

  fates
}

// The outcome's lines about accounts, series and nets, with one space between words.
pub fn Model.outcome(self) -> List<Text> {
  var lines = List<Text>()
  for account in Account.all {
    held = Contract.all.filter(contract => @long(account, contract) > 0)
    if held.is_empty() { continue }

    lines.push("Account {account.name_typed}")
    var net_shares = 0, net_cents = 0, all_undecided = 0
    for contract in held {
      fates = @fates(account, contract)
      exercised = fates.count(fate => fate == true)
      undecided = fates.count(fate => fate is none)
      counts = "{fates.size} {exercised} {fates.count(fate => fate == false)} {undecided}"

      traded = exercised * (@multipliers.get((account, contract)) else 100)
      price = traded * contract.strike_cents
      (shares, cents) = if contract.is_call { (traded, -price) } else { (-traded, price) }
      instruction = @instruction(account, contract)
      lines.push("{contract.typed} {counts} {shares} {dollars(cents)} {instruction}")
      net_shares += shares
      net_cents += cents
      all_undecided += undecided
    }

    shares = if net_shares == 0 { "" } else { "X {net_shares}, " }
    undecided = if all_undecided == 0 { "" } else { ", undecided {all_undecided}" }
    lines.push("Net: {shares}cash {dollars(net_cents)}{undecided}")
  }

  lines
}

// The clearing file's text, or none if `clearing` is refused.
pub fn Model.clearing(self) -> Text? {
  if not @is_late { return none }

  var text = "underlying,expiry,strike,right,long,automatic,exercised\n"
  uninstructed = Model { ..self, given: Map() }
  for contract in Contract.all {
    fates = Account.all.flat_map(account => @fates(account, contract))
    if fates.is_empty() { continue }
    if @close_cents is none { return none }

    automatic = Account.all.flat_map(account => uninstructed.fates(account, contract))
    counts = "{automatic.count(fate => fate == true)},{fates.count(fate => fate == true)}"
    text.add("{contract.typed.replace(" ", ",")},{fates.size},{counts}\n")
  }

  text
}
