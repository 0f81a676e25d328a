import ./book { Entry, Instruction }
import ./day { DayFiles }
import ./fixtures { position_named, sample_files }

const header = "underlying,expiry,strike,right,long,automatic,exercised\n"

fn book_of(prices: Str, positions: [Str], entries: [Entry] = []) -> Book {
  files = DayFiles {
    ..sample_files(),
    prices: "underlying,close\n{prices}",
    positions: "account,underlying,expiry,strike,right,long\n{positions.join("\n")}",
  }

  Book(Frozen.of(files.parse()), entries)
}

fn after_cutoff(book: Book) -> Clearing { Clearing(book, book.day.terms.cutoff + 1us) }

fn dne(name: Str) -> Entry {
  instruction = Instruction { advice: :do_not_exercise, contracts: 1 }
  Entry { at: Moment.epoch(), position: position_named(name), instruction }
}

test "the cutoff's own instant is too early" {
  book = book_of("", [])
  expect Clearing(book, book.day.terms.cutoff) fails :before_cutoff
}

test "with nothing held long that expires, there's only the header, and no price is needed" {
  book = book_of("", ["A,X,2030-01-18,5,call,0", "A,X,2030-02-15,5,call,1"])
  expect after_cutoff(book) == Clearing { text: header, series: 0, exercised: 0 }
}

test "each series is summed over its accounts, in listing order" {
  positions = [
    "A,Y,2030-01-18,1,put,1",
    "A,X,2030-01-18,10,put,2",
    "B,X,2030-01-18,9,call,3",
    "B,X,2030-01-18,10,call,4",
    "C,X,2030-01-18,10,put,5",
  ]
  cleared = after_cutoff(book_of("X,9.50\nY,1", positions, [dne("C X 2030-01-18 10 put")]))
  expect (cleared.series, cleared.exercised) == (4, 9)
  expect cleared.text == header + """
    X,2030-01-18,9.00,call,3,3,3
    X,2030-01-18,10.00,call,4,0,0
    X,2030-01-18,10.00,put,7,7,6
    Y,2030-01-18,1.00,put,1,0,0

    """
}

test "each underlying with no price is named once, even if instructions cover it" {
  positions = [
    "A,Z,2030-01-18,1,put,1", "A,Y,2030-01-18,1,put,1", "A,X,2030-01-18,1,put,1",
    "B,Z,2030-01-18,1,put,1",
  ]
  expect after_cutoff(book_of("Y,1", positions, [dne("A X 2030-01-18 1 put")])) fails :no_price([
    "X", "Z",
  ])
}

test "the largest positions add up exactly" {
  positions = ["A,X,2030-01-18,5,call,{Int.max_value()}", "B,X,2030-01-18,5,call,{Int.max_value()}"]
  total = "18446744073709551614"
  cleared = after_cutoff(book_of("X,6", [positions[0], positions[1]]))
  expect cleared.text == "{header}X,2030-01-18,5.00,call,{total},{total},{total}\n"
  expect "{cleared.exercised}" == total
}

test "an underlying with a comma or a quote stays in its cell" {
  expect after_cutoff(book_of(`"X,""Y",6`, [`A,"X,""Y",2030-01-18,5,call,1`])).text
    == header + `"X,""Y",2030-01-18,5.00,call,1,1,1` + "\n"
}
