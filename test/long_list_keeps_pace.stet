// Pipes long lists of first instructions to the built desk, $PROGRAM, and fails if it has become
// several times slower.
//
// No time limit would suit every machine. So a pacer does just the reading and syncing that the
// list needs, and the desk is allowed a multiple of the pacer's time. They take short turns, so
// that whatever slows the machine slows them both, and neither slows the other.
import error
import exec { Exec }
import io
import tasks
import unix { Process, ProcessControl }

// The desk needs about one and a half times the pacer's time, so this lets it be twice as slow.
const allowed_multiple = 3
const turns = 50

const record_header = "accepted_at,account,underlying,expiry,strike,right,action,contracts\n"

fn record_row(account: Str) -> Text {
  "2020-01-01T00:00:00Z,{account},ACME,2999-01-18,150,call,do_not_exercise,3\n"
}

fn numbered(count: Size, line: fn(Int) -> Text) -> Text {
  List.filled_by(count, at => line(at + 1)).join("")
}

// Starts the desk on a new day with these files, and a list that has a line for each position.
fn start_desk(positions: Str, record: Str, lines: Size) -> exec.Child {
  io.remove_tree("day")
  io.make_folders("day")
  io.save("day/day.csv", "expiry,cutoff,threshold\n2999-01-18,2999-01-18T17:30:00-05:00,0.01\n")
  io.save("day/prices.csv", "underlying,close\nACME,150.01\n")
  io.save("day/positions.csv", positions)
  io.save("day/instructions.csv", record)
  io.save("list", numbered(lines, n => "dne A{n} ACME 2999-01-18 150 call 3\n"))

  program = Env.get("PROGRAM") else fail error.other("PROGRAM isn't set")
  streams = exec.Start {
    input: :file("list", :read),
    output: :file("out", :truncate),
    error: :inherit,
    input_permit: exec.any_input(),
  }

  :started(desk) =
    exec.start("{program} day", streams) else fail error.other("the desk didn't start")
  desk
}

// Lets the desk run for this long, and then pauses it.
fn give_turn(desk: exec.Child, time: Duration) {
  _ = Exec.signal(desk, :cont, false)
  _ = tasks.sleep(time)
  _ = Exec.signal(desk, :stop, false)
}

// It shares no code with the desk, so that no change can slow them both.
type Pacer { positions: Text, record: Text, entered: Int = 0 }

fn Pacer.new(take positions: Text, take record: Text) -> Pacer {
  io.remove_tree("pacer")
  io.make_folders("pacer")
  io.save("pacer/positions", positions)
  io.save("pacer/record-0", record)
  Pacer { positions, record }
}

fn Pacer.enter(edit self) {
  // An entry compares the files before it takes the folder's lock, and again after.
  file: Path = "pacer/record-{@entered}"
  for _ in 0..2 {
    is_same = io.read_text("pacer/positions") == @positions and io.read_text(file) == @record
    error.check(is_same, "the pacer's files have changed")
  }

  // A save syncs a row, and then a name in the folder.
  @entered += 1
  row = record_row("A{@entered}")
  @record.add(row)
  io.append_lines(file, row)
  io.rename(file, "pacer/record-{@entered}")
}

fn check_list(lines: Size, recorded: Size) {
  positions = "account,underlying,expiry,strike,right,long\n"
    + numbered(lines, n => "A{n},ACME,2999-01-18,150,call,10\n")
  record = record_header + numbered(recorded, n => record_row("B{n}"))

  var pacer = Pacer(positions, record)
  desk = start_desk(positions, record, lines)
  give_turn(desk, 0s)
  while pacer.entered < lines and not Exec.has_ended(desk) {
    start = Clock.monotonic()
    for _ in 0..lines / turns { pacer.enter() }
    give_turn(desk, (Clock.monotonic() - start) * allowed_multiple)
  }

  error.check(Exec.has_ended(desk), "{lines} entries on a record of {recorded} are too slow")
  error.check(exec.wait_for_end(desk) is :exited(0), "the desk's exit code isn't 0")
  accepted = io.read_text("out").count("Accepted: do not exercise 3.\n")
  error.check(accepted == lines, "only {accepted} of {lines} entries were accepted")
}

fn main() {
  // On a busy machine, one core can give nearly twice as much time as another. So the two use the
  // same one, on any system that allows it.
  _ = ProcessControl.set_affinity(Process.cpus().last_items(1))

  check_list(12_000, recorded: 0)
  check_list(500, recorded: 100_000)
}
