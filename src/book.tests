import ./day { DayFiles }
import ./fixtures { position_named, sample_files }

const call = "A100 ACME 2030-01-18 150 call"  // The account is long 10, and it's in the money.
const put = "A100 ACME 2030-01-18 150 put"    // The account is long 5, and it isn't.

fn sample_book() -> Book { Book(Frozen.of(sample_files().parse()), []) }

fn entry(name: Str, advice: Advice, contracts: Contracts) -> Entry {
  instruction = Instruction { advice, contracts }
  Entry { at: Moment.epoch(), position: position_named(name), instruction }
}

// What the folder does with an entry, apart from saving it between the two steps.
fn Book.enter(edit self, entered: Entry, replacing: Instruction?, origin: Origin = :typed) {
  @check(entered, replacing, origin)
  @record(entered)
}

fn Book.instructed(self, name: Str) -> Int? { @standing.get(position_named(name))?.contracts }

test "an account may instruct all that it holds long, and no more" {
  book = sample_book()
  expect book.refusal(entry(call, :do_not_exercise, 10)) is none
  expect book.refusal(entry(call, :do_not_exercise, 11)) == :exceeds_long(10)
  expect book.refusal(entry("B200 ACME 2030-01-18 150 put", :exercise_anyway, 1))
    == :exceeds_long(0)
}

test "only contrary advice on a priced series that expires on the day is accepted" {
  book = sample_book()
  expect book.refusal(entry(put, :exercise_anyway, 1)) is none
  expect book.refusal(entry(put, :do_not_exercise, 1)) == :not_contrary(:do_not_exercise)
  expect book.refusal(entry(call, :exercise_anyway, 1)) == :not_contrary(:exercise_anyway)
  expect book.refusal(entry("B200 COIL 2030-01-18 10 put", :exercise_anyway, 1)) == :no_price
  expect book.refusal(entry("A100 ACME 2030-02-15 150 call", :do_not_exercise, 1)) == :other_expiry
}

test "the cutoff's own instant is in time, and the next isn't" {
  var book = sample_book()
  last = Entry { ..entry(call, :do_not_exercise, 1), at: book.day.terms.cutoff }
  late = Entry { ..last, at: last.at + 1us }
  expect book.enter(late, none) fails :after_cutoff
  book.enter(last, none)
  expect book.enter(Entry { ..late, instruction: none }, last.instruction) fails :after_cutoff
}

test "a new instruction replaces the one that the clerk agreed to, and no other" {
  var book = sample_book()
  first = entry(call, :do_not_exercise, 7)
  second = entry(call, :do_not_exercise, 6)
  book.enter(first, none)
  expect book.enter(second, none) fails :earlier_changed
  book.enter(second, first.instruction)
  expect book.instructed(call) == 6
  expect book.enter(first, first.instruction) fails :earlier_changed
}

test "an instruction can be withdrawn once" {
  var book = sample_book()
  first = entry(call, :do_not_exercise, 7)
  withdrawal = Entry { ..first, instruction: none }
  book.enter(first, none)
  book.enter(withdrawal, first.instruction)
  expect book.instructed(call) is none
  expect book.enter(withdrawal, none) fails :nothing_to_withdraw
}

test "an undo may ask for more than is held, but never gets it" {
  var book = sample_book()
  book.enter(entry(call, :do_not_exercise, 11), none, :undo)
  expect book.instructed(call) == 10
}

test "a rebuilt book has each position's last entry, up to what is held now" {
  long = each(0..12)
  files = sample_files()
  changed = DayFiles { ..files, positions: files.positions.replace("call,10", "call,{long}") }
  book = Book(Frozen.of(changed.parse()), [
    entry(call, :do_not_exercise, 9),
    entry(put, :exercise_anyway, 5),
    entry(call, :do_not_exercise, 7),
    Entry { ..entry(put, :exercise_anyway, 5), instruction: none },
    entry("A100 ACME 2029-12-21 150 call", :do_not_exercise, 1),
  ])

  expect book.instructed(call) == min(long, 7)
  expect book.standing.size == 1
}
