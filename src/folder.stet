// The folder that holds a day's files.
import io
import ./book { Book, Entry, Instruction }
import ./day { Day, DayFiles, Position, positions_file, prices_file, terms_file }
import ./journal { journal_file }

// `day` is what `files` held at the last look, so that unchanged files aren't parsed again.
pub type Folder { pub readonly path: Path, files: DayFiles, pub readonly day: Frozen<Day> }

fn read_day_files(path: Path) -> DayFiles {
  DayFiles {
    terms: io.read_text("{path}/{terms_file}"),
    prices: io.read_text("{path}/{prices_file}"),
    positions: io.read_text("{path}/{positions_file}"),
  }
}

fn read_entries(path: Path) -> List<Entry> {
  text = io.read_text("{path}/{journal_file}") catch io.Error { reason: :missing, .. } { return [] }
  journal.decode(text)
}

pub fn Folder.open(path: Path) -> Folder {
  files = read_day_files(path)
  day = Frozen.of(files.parse())
  _ = read_entries(path)  // The clerk should hear of a damaged journal at once.
  Folder { path, files, day }
}

// Any of the files may have changed since the last command.
fn Folder.refresh(edit self) {
  files = read_day_files(@path)
  if files != @files {
    @day = Frozen.of(files.parse())
    @files = files
  }
}

pub fn Folder.read_book(edit self) -> Book {
  // Waiting here lets an entry that beat the cutoff reach the disk before a summary is read.
  _lock = io.lock("{@path}/", shared: true)
  @refresh()
  Book(@day, read_entries(@path))
}

// A save that fails late may still have replaced the journal.
pub data Unsaved { cause: io.Error }

// Decides on an entry and saves it, while other clerks wait. It returns once the entry is on disk.
pub fn Folder.enter(
  edit self,
  position: Position,
  instruction: Instruction?,
  replacing: Instruction?,
) {
  claim if succeeds { io.save returned _ }
  claim before read_entries(_) { io.lock returned _ }
  claim before Clock.now() { read_entries returned _ }
  claim before io.save(_, _, _) {
    last Book.enter(_, entered, replaced) returned _
      and last Clock.now returned now
      and entered == Entry { at: now, position, instruction }
      and replaced == replacing
  }

  _lock = io.lock("{@path}/")
  @refresh()
  var entries = read_entries(@path)
  var book = Book(copy @day, entries)

  // The clock is read last, since the cutoff may pass during any of the waits above.
  entry = Entry { at: Clock.now(), position, instruction }
  book.enter(entry, replacing)

  entries.push(entry)
  text = journal.encode(entries)
  io.save("{@path}/{journal_file}", text) catch cause { fail Unsaved { cause } }
}
