// An open desk's folder: keeps the desk up to date with its files, and saves entries there.
import io
import ./book { Entry, Instruction, Origin }
import ./day { Position }
import ./journal { Journal, journal_file }
import ./memory { Memory, accepts }
import ./reading { file_in, read_day_files, read_journal }
import ./saver { Saver }
import ./undo { undoes }

pub type Folder { pub readonly path: Path, pub readonly memory: Memory, saver: Saver }
  claim @saver.file == file_in(@path, journal_file)
  claim every method { @path == old @path }
  // The desk never forgets an entry, even when a command fails.
  claim every method {
    @memory.journal.entries.starts_with(old @memory.journal.entries)
  }
  claim every method except [enter, save] { @memory.undoable == old @memory.undoable }

// With the slash, it's the folder itself that's locked.
fn lock_path(folder: Path) -> Path { "{folder}/" }

// The desk has the day's files and the journal as this call last read them.
pub spec fn is_up_to_date(folder: Folder) -> Bool {
  last read_day_files(folder.path) returned files
    and last read_journal(folder.path) returned text
    and folder.memory.files == files
    and folder.memory.journal.text == text
}

spec fn is_past_cutoff(folder: Path, now: Moment) -> Bool {
  last read_day_files(folder) returned files
    and files.parse() returns day
    and now > day.terms.cutoff
}

pub fn Folder.open(path: Path) -> Folder {
  claim if succeeds {
    result.path == path
      and last read_journal(path) returned text
      and result.memory.journal.entries == journal.decode(text)
  }

  claim if succeeds { result.memory.undoable is none }

  files = read_day_files(path)
  day = files.parse()
  memory = Memory(files, day, Journal(read_journal(path)))
  Folder { path, memory, saver: Saver(path, journal_file) }
}

// Reads all the files again, since any may have changed. `now` is a time from before the call. If
// that's after the cutoff, the book is final. It's none for the holder of the lock, who has no save
// to wait for.
pub fn Folder.refresh(edit self, now: Moment?) {
  claim if succeeds { is_up_to_date(self) }
  claim if last Memory.update_journal(updated, _) returned _ { identical(@memory, updated) }
  claim after read_journal(_) returned _ { Memory.update_journal called }

  // While an entry could be accepted, a reader takes no lock that would keep it waiting.
  claim never uses files except [files.read, wait_for_saves]
  claim before wait_for_saves(_) { now is some(at) and is_past_cutoff(old @path, at) }

  // After that it waits for any entry that beat the cutoff, and is still on its way to the disk.
  claim before read_journal(_) { read_day_files returned _ }
  claim before read_journal(_) {
    if now is some(at) {
      not is_past_cutoff(old @path, at) or wait_for_saves(old @path) returned _
    }
  }

  @memory.update_day(read_day_files(@path))
  if now is some(at) and at > @memory.book.day.terms.cutoff { wait_for_saves(@path) }
  @memory.update_journal(read_journal(@path))
}

// Returns once any save that's under way has ended. The lock is let go at once, since an entry that
// takes it later reads the cutoff and the clock for itself.
fn wait_for_saves(path: Path) {
  claim never uses files except [io.open, io.File.lock]
  claim before io.open(opened) { opened == lock_path(path) }
  claim if succeeds { io.File.lock returned _ }

  // `io.lock` would keep it for longer, while it looked the folder up again.
  io.open(lock_path(path)).lock(shared: true)
}

// Waits for this desk's turn, and then reads the files. Other clerks wait for as long as the caller
// keeps the lock.
pub fn Folder.lock(edit self) -> io.Lock {
  claim never uses files except [io.lock, Folder.refresh]
  claim wait_for_saves never called
  claim before io.lock(file, _, shared) { file == lock_path(old @path) and not shared }
  claim before io.read_text(_, _) { io.lock returned _ }
  claim if succeeds { is_up_to_date(self) }

  lock = io.lock(lock_path(@path))
  @refresh(none)
  lock
}

// A save that fails late may still have replaced the file.
pub data Unsaved { cause: io.Error }

// Decides on an entry and saves it, while other clerks wait. It returns once the entry is on disk.
pub fn Folder.enter(
  edit self,
  position: Position,
  instruction: Instruction?,
  replacing: Instruction?,
  origin: Origin,
) {
  proved require if origin is :undo { undoes(@memory.undoable, position, instruction) }
  claim never uses files except [Folder.lock, Folder.save]

  // It's decided by the files and the clock as they are after any wait.
  claim before Clock.now() { Folder.lock returned _ }
  claim before Folder.save(deciding, entry, saved_as) {
    is_up_to_date(deciding)
      and last Clock.now returned now
      and (entry, saved_as) == (Entry { at: now, position, instruction }, origin)
      and accepts(deciding.memory, entry, replacing, origin)
  }

  // No byte that the journal held is lost, whatever the desk made of it.
  claim before Saver.save(saver, contents) {
    (last io.read_text(saver.file) returned text and contents.starts_with(text))
      or io.read_text(saver.file) failed io.Error { reason: :missing, .. }
  }

  // The desk keeps what it has saved, or else what it has read.
  claim if succeeds {
    last Folder.save(saved, _, _) returned _ and identical(@memory, saved.memory)
  }

  claim if fails and last Folder.refresh(read, _) returned _ { identical(@memory, read.memory) }
  claim if fails { @memory.undoable == old @memory.undoable }

  _lock = @lock()
  entry = Entry { at: Clock.now(), position, instruction }
  @memory.check(entry, replacing, origin)
  @save(entry, origin)
}

// Adds the entry to the journal. The desk takes it in only once it's on disk.
fn Folder.save(edit self, entry: Entry, origin: Origin) {
  proved require accepts(@memory, entry, @memory.book.instruction(entry.position), origin)
  proved require if origin is :undo { undoes(@memory.undoable, entry.position, entry.instruction) }
  claim never uses files except [Saver.save]

  // The journal gets the text that it had and then the entry's row, and nothing else.
  claim before Saver.save(saver, contents) {
    saver.file == file_in(old @path, journal_file)
      and last journal.with_entry(old @memory.journal.text, entry) returned text
      and contents == text
  }

  claim if fails { identical(@memory, old @memory) }
  claim if succeeds {
    last Saver.save(_, contents) returned _
      and last Memory.add(added, entry, origin, contents) returned _
      and identical(@memory, added)
  }

  text = journal.with_entry(@memory.journal.text, entry)
  @saver.save(text) catch cause { fail Unsaved { cause } }
  @memory.add(entry, origin, text)
}
