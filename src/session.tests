// Every command goes over the long files, so one more copy of either slows every list down. The
// clock hardly shows that, but the bytes that a command asks the heap for do, on any machine.
import sim
import system { FakeDisk, FakeEnv, FakeStdin, FakeStdout }
import unix { FakeTerminal }
import ./fixtures { sample_files }

const rows = 5000
const record = "day/instructions.csv"
const positions = "day/positions.csv"

with Fs, Disk, FileInfo, FileControl = FakeDisk.new(),
  Stdin = FakeStdin.new("y\n".repeat(100).bytes),
  Stdout = FakeStdout.new(),
  Terminal = FakeTerminal { attached: false },
  Env = FakeEnv.new()

table Typed | line: Str {
  dne       | "dne A100 ACME 2030-01-18 150 call 4"
  exercise  | "exercise A100 ACME 2030-01-18 150 put 2"
  too_many  | "dne A100 ACME 2030-01-18 150 call 11"
  withdraw  | "withdraw A100 ACME 2030-01-18 150 call"
  undo      | "undo"
  show      | "show A100"
}

type TypedList = List<Typed> where it.size <= 12

fn saved_row(account: Str) -> Text {
  "2020-01-01T00:00:00Z,{account},ACME,2030-01-18,150,call,do_not_exercise,3\n"
}

// Opens a desk on a long day, part way through a piped list.
fn busy_session() -> Session {
  files = sample_files()
  held = List.filled_by(rows, n => "C{n},ACME,2030-01-18,150,call,10\n").join("")
  saved = List.filled_by(rows, n => saved_row("C{n}")).join("")
  Fs.files["day/day.csv"] = copy files.terms.bytes
  Fs.files["day/prices.csv"] = copy files.prices.bytes
  Fs.files[positions] = concat([files.positions, held])
  Fs.files[record] = concat([journal.empty(), saved])

  var session = Session { clerk: Clerk("day"), folder: Folder.open("day") }
  _ = session.clerk.next_line(session.folder.memory.book.day.value)  // It finds no terminal.

  // The first saves make the spare, and the fake disk's own room for it would be counted.
  for n in 0..4 {
    session.carry_out(parse_command("dne C{n} ACME 2030-01-18 150 call 5"))
  }

  session
}

fn size_of(file: Str) -> Int { Fs.files.get(file)?.size else panic("the day has that file") }

fn Session.expect_no_needless_copy(edit self, typed: Typed) {
  (record_size, positions_size) = (size_of(record), size_of(positions))
  command = parse_command(typed.line)
  allocated = sim.bytes_allocated(() => {
    @carry_out(command) catch Refusal(_) {}
  })

  // A command reads the files. A save reads them again under the lock, makes the new text, and
  // reads the spare. All the rest is far less than a copy of the shorter file.
  reading = record_size + positions_size
  saving = if size_of(record) > record_size { reading + 2 * record_size } else { 0 }
  expect allocated < reading + saving + positions_size * 3 / 4
}

test "no entry copies a long file more often than it has to" (list: TypedList) {
  var session = busy_session()
  for typed in list { session.expect_no_needless_copy(typed) }

  // Nor does taking in another desk's entry.
  Fs.files[record] = concat([io.read(record), saved_row("C0")])
  session.expect_no_needless_copy(:too_many)
}
