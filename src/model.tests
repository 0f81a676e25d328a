// A slow, plain desk, written from the spec's words. It shares no code with the real one.

pub table Account | name_typed: Str {
  first           | "A1"
  second          | "B2"
}

pub table Contract | typed: Str               | strike_cents: Int | is_call: Bool {
  low_call         | "X 2030-01-18 1.00 call" | 100               | true
  high_call        | "X 2030-01-18 1.03 call" | 103               | true
  high_put         | "X 2030-01-18 1.03 put"  | 103               | false
}

pub type Few = Int where 0 <= it <= 5

pub type Step =
  | instruct(Account, Contract, is_exercise: Bool, count: Few, agrees: Bool)
  | withdraw(Account, Contract, agrees: Bool)
  | hold(Account, Contract, Few)
  | move_price(Few)

const threshold_cents = 2

pub data Model {
  close_cents: Int = 102,
  is_late: Bool = false,
  held: Map<(Account, Contract), Int> = Map(),
  given: Map<(Account, Contract), (Bool, Int)> = Map(),
}

fn Model.long(self, account: Account, contract: Contract) -> Int {
  @held.get((account, contract)) else 4
}

fn Model.is_automatic(self, contract: Contract) -> Bool {
  above = @close_cents - contract.strike_cents
  max(if contract.is_call { above } else { -above }, 0) >= threshold_cents
}

// Returns true if the step is an entry that the desk should accept.
pub fn Model.apply(edit self, step: Step) -> Bool {
  match step {
    :instruct(account, contract, is_exercise, count, agrees) => {
      if @is_late or count < 1 or count > @long(account, contract) { return false }
      if is_exercise == @is_automatic(contract) { return false }
      if @given.has((account, contract)) and not agrees { return false }
      @given[(account, contract)] = (is_exercise, count)
      return true
    }
    :withdraw(account, contract, agrees) => {
      return not @is_late and agrees and @given.swap_remove((account, contract)) is not none
    }
    :hold(account, contract, count) => @held[(account, contract)] = count
    :move_price(cents) => @close_cents = 100 + cents
  }

  false
}

// What the clerk types for the step, if anything.
pub fn Step.typing(self) -> Text {
  match self {
    :instruct(account, contract, is_exercise, count, agrees) => {
      verb = if is_exercise { "exercise" } else { "dne" }
      "{verb} {account.name_typed} {contract.typed} {count}\n{if agrees { "y" } else { "n" }}"
    }
    :withdraw(account, contract, agrees) =>
      "withdraw {account.name_typed} {contract.typed}\n{if agrees { "y" } else { "n" }}"
    else => ""
  }
}

// The name and contents of each of the day's files.
pub fn Model.files(self) -> List<(Text, Text)> {
  var positions = "account,underlying,expiry,strike,right,long\n"
  for account in Account.all {
    for contract in Contract.all {
      positions.add(
        "{account.name_typed},{contract.typed.replace(" ", ",")},{@long(account, contract)}\n"
      )
    }
  }

  [
    ("day.csv", "expiry,cutoff,threshold\n2030-01-18,2030-01-18T22:30:00Z,0.0{threshold_cents}\n"),
    ("prices.csv", "underlying,close\nX,1.0{@close_cents - 100}\n"),
    ("positions.csv", positions),
  ]
}

// The summary's lines about accounts, series and totals, with one space between words.
pub fn Model.summary(self) -> List<Text> {
  var lines = List<Text>()
  for account in Account.all {
    if not @given.any((key, _) => key.0 == account) { continue }

    lines.push("Account {account.name_typed}")
    var exercised = 0, not_exercised = 0
    for contract in Contract.all {
      (is_exercise, count) = @given.get((account, contract)) else continue
      long = @long(account, contract)
      status = if @is_automatic(contract) { "in the money" } else { "not in the money" }
      advice = if is_exercise { "exercise anyway" } else { "do not exercise" }
      var line = "{contract.typed} {long} {status} {advice} {min(count, long)}"
      if count > long { line.add(" (reduced from {count})") }
      if is_exercise == @is_automatic(contract) { line.add(" (no longer contrary)") }
      lines.push(line)
      if is_exercise { exercised += min(count, long) } else { not_exercised += min(count, long) }
    }

    lines.push("Total: do not exercise {not_exercised}, exercise anyway {exercised}")
  }

  lines
}
