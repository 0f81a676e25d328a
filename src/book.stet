// The instructions that stand for a day, and the rules for changing them.
import ./day { Day, Held, Position }
import ./series { gain_in_cents }

pub table Advice  | title: Str {
  do_not_exercise | "do not exercise"
  exercise_anyway | "exercise anyway"
}

pub type Contracts = Int where it >= 1
pub data Instruction { advice: Advice, contracts: Contracts }

// A change to one position's instruction. An entry with no instruction withdraws the earlier one.
pub data Entry { at: Moment, position: Position, instruction: Instruction? }

// An entry was either typed, or puts back what stood before the desk's last one.
pub type Origin = typed | undo

// `contracts` is how many are instructed. That's fewer than were asked for only if the position
// has shrunk since the instruction was accepted.
pub data Standing { asked: Instruction, contracts: Held }

pub type Refusal =
  | after_cutoff
  | nothing_to_withdraw
  | other_expiry
  | exceeds_long(Held)
  | no_price
  | not_contrary(Advice)
  | earlier_changed
  | nothing_to_undo
  | later_entry

pub type Book { pub readonly day: Frozen<Day>, pub readonly standing: Map<Position, Standing> }
  // No account's instructed contracts in a series exceed its long position in that series.
  claim every position, held in @standing { held.contracts <= long_in(@day.value, position) }
  // The holder gets all that was asked for, as far as the position goes, and never more.
  claim every position, held in @standing {
    held.contracts == min(held.asked.contracts, long_in(@day.value, position))
  }

pub spec fn long_in(day: Day, position: Position) -> Int { day.holdings.get(position)?.long else 0 }

// How many of the position's contracts have this advice: those that were asked for and are held.
pub spec fn advised(book: Book, position: Position, advice: Advice) -> Int {
  asked = book.standing.get(position)?.asked else return 0
  if asked.advice == advice { min(asked.contracts, long_in(book.day.value, position)) } else { 0 }
}

// The terms on which an entry is accepted, worked out from the day's figures.
spec fn is_allowed(book: Book, entry: Entry, origin: Origin) -> Bool {
  series = entry.position.series
  terms = book.day.terms
  entry.at <= terms.cutoff and match entry.instruction {
    none => book.standing.has(entry.position)
    some(instruction) => series.expiry == terms.expiry
      and (instruction.contracts <= long_in(book.day.value, entry.position) or origin is :undo)
      and book.day.closes.get(series.underlying) is some(close)
      and (gain_in_cents(series, close) >= terms.threshold.units)
        == (instruction.advice is :do_not_exercise)
  }
}

// What the position's last entry asked for, if anything.
pub spec fn last_instruction(entries: [Entry], position: Position) -> Instruction? {
  entry = entries.last() else return none
  if entry.position == position { return entry.instruction }
  last_instruction(entries[..entries.size - 1], position)
}

// Each position that expires on the day has its last instruction, and no other position has one.
pub spec fn follows(book: Book, entries: [Entry]) -> Bool {
  every position: Position {
    book.standing.get(position)?.asked
      == if position.series.expiry == book.day.terms.expiry {
        last_instruction(entries, position)
      } else {
        none
      }
  }
}

// Rebuilds a book from the entries that were accepted, oldest first. The day's files may have
// changed since then.
pub fn Book.new(take day: Frozen<Day>, accepted: [Entry]) -> Book {
  claim identical(result.day, old day) and follows(result, accepted)

  var book = Book { day, standing: Map() }
  book.replay(accepted, 0)
  book
}

// Takes in the accepted entries that come after the `known` ones, which it already has.
pub fn Book.replay(edit self, accepted: [Entry], known: Size) {
  proved require known <= accepted.size and follows(self, accepted[..known])
  claim identical(@day, old @day) and follows(self, accepted)

  for done in known..accepted.size {
    // After each entry, the book follows those that it has taken in so far.
    invariant identical(@day, old @day) and follows(self, accepted[..done])

    entry = accepted[done]
    if entry.position.series.expiry == @day.terms.expiry { @record(entry) }
  }
}

// Takes in one entry that was accepted.
pub fn Book.record(edit self, entry: Entry) {
  claim identical(@day, old @day)

  // The new instruction stands alone, whatever was there before.
  claim @standing.get(entry.position)?.asked == entry.instruction

  // Nobody else's instruction changes, and nor does the account's in another series.
  claim every other: Position {
    other == entry.position or @standing.get(other) == (old @standing).get(other)
  }

  if entry.instruction is some(asked) {
    contracts = min(asked.contracts, @day.long(entry.position))
    @standing[entry.position] = Standing { asked, contracts }
  } else {
    _ = @standing.swap_remove(entry.position)
  }
}

// Returns the position's instruction as the holder gave it.
pub fn Book.instruction(self, position: Position) -> Instruction? { @standing.get(position)?.asked }

// The only advice that changes what happens to a contract.
pub fn contrary_advice(is_in_the_money: Bool) -> Advice {
  if is_in_the_money { :do_not_exercise } else { :exercise_anyway }
}

// Returns why the entry can't be accepted, or none if it can.
fn Book.refusal(self, entry: Entry, origin: Origin = :typed) -> Refusal? {
  claim (result is none) == is_allowed(self, entry, origin)

  if entry.at > @day.terms.cutoff { return :after_cutoff }
  instruction = entry.instruction else {
    return if @standing.has(entry.position) { none } else { :nothing_to_withdraw }
  }

  if entry.position.series.expiry != @day.terms.expiry { return :other_expiry }

  // An instruction comes back as the holder gave it, and is reduced if the position has shrunk.
  long = @day.long(entry.position)
  if origin is :typed and instruction.contracts > long { return :exceeds_long(long) }

  is_in_the_money = @day.is_in_the_money(entry.position.series) else return :no_price
  if instruction.advice != contrary_advice(is_in_the_money) {
    return :not_contrary(instruction.advice)
  }

  none
}

// The entry meets the terms, and takes the place of just the instruction that the clerk agreed to.
pub spec fn may_enter(book: Book, entry: Entry, replacing: Instruction?, origin: Origin) -> Bool {
  is_allowed(book, entry, origin) and book.standing.get(entry.position)?.asked == replacing
}

// Fails with a Refusal unless the entry can be accepted. `replacing` is the instruction that the
// clerk has agreed to replace, and none if the clerk knows of none.
pub fn Book.check(self, entry: Entry, replacing: Instruction?, origin: Origin) {
  claim succeeds == may_enter(self, entry, replacing, origin)
  claim if entry.at > @day.terms.cutoff { fails }

  if @refusal(entry, origin) is some(reason) { fail reason }
  if @instruction(entry.position) != replacing { fail Refusal.earlier_changed }
}
