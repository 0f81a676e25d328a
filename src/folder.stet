// The folder that holds a day's files.
import file_changes
import io
import ./book { Book, Entry, Instruction, Origin, Refusal, follows, last_instruction }
import ./clearing { Clearing, ClearingRefusal, Replacement, clearing_file }
import ./day { DayFiles, Position, WholeLines }
import ./journal { Journal, journal_file }
import ./reading { file_in, read_day_files, read_journal }
import ./saver { Saver }

// The last typed entry that this desk accepted. `index` is its place among the journal's entries.
pub data Undoable { index: Size, position: Position, replaced: Instruction? }

// `seen` is what this desk has read in the journal or saved there. `book` is what that and `files`
// came to at the last look, so that only what has changed is parsed again.
pub type Folder {
  pub readonly path: Path,
  files: DayFiles,
  seen: Journal,
  saver: Saver,
  pub readonly book: Book,
  pub readonly undoable: Undoable? = none,
}
  claim identical(@book.day.value, @files.parse())
  claim follows(@book, @seen.entries)
  claim @saver.file == file_in(@path, journal_file)
  // The desk never forgets an entry, even when a command fails.
  claim every method { @seen.entries.starts_with(old @seen.entries) }
  // What an undo would put back is what the position had before that entry.
  claim if @undoable is some(undoable) {
    undoable.index < @seen.entries.size
      and @seen.entries[undoable.index].position == undoable.position
      and undoable.replaced == last_instruction(@seen.entries[..undoable.index], undoable.position)
  }

// With the slash, it's the folder itself that's locked.
fn lock_path(folder: Path) -> Path { "{folder}/" }

// The book is what the day's files and the journal held when this call last read them.
spec fn is_up_to_date(book: Book, folder: Path) -> Bool {
  last read_day_files(folder) returned files
    and last read_journal(folder) returned text
    and last Journal.catch_up(saved, _) returned _
    and saved.text == text
    and files.parse() returns day
    and identical(book.day.value, day)
    and follows(book, saved.entries)
}

spec fn is_past_cutoff(folder: Path, now: Moment) -> Bool {
  last read_day_files(folder) returned files
    and files.parse() returns day
    and now > day.terms.cutoff
}

pub fn Folder.open(path: Path) -> Folder {
  claim if succeeds {
    result.path == path
      and last read_journal(path) returned text
      and result.seen.entries == journal.decode(text)
  }

  claim if succeeds { result.undoable is none }

  files = read_day_files(path)
  day = Frozen.of(files.parse())
  seen = Journal(read_journal(path))
  Folder { path, files, book: Book(day, seen.entries), seen, saver: Saver(path, journal_file) }
}

// Any of the files may have changed since the last command.
fn Folder.refresh(edit self) {
  claim @path == old @path
  claim if succeeds {
    last read_day_files(@path) returned files and identical(@book.day.value, files.parse())
  }

  files = read_day_files(@path)
  if files != @files {
    @book = Book(Frozen.of(files.parse()), @seen.entries)
    @files = files
  }
}

// Moves on to the journal's latest text, unless it has lost an entry that the desk has seen.
fn Folder.catch_up(edit self, take text: WholeLines) {
  known = @seen.entries.size
  @seen.catch_up(text)
  @book.catch_up(@seen.entries, known)
}

// Returns once any save that's under way has ended. The lock is let go at once, since an entry that
// takes it later reads the cutoff and the clock for itself.
fn wait_for_saves(path: Path) {
  claim never uses files except [io.open, io.File.lock]
  claim before io.open(opened) { opened == lock_path(path) }
  claim if succeeds { io.File.lock returned _ }

  // `io.lock` would keep it for longer, while it looked the folder up again.
  io.open(lock_path(path)).lock(shared: true)
}

// Brings `book` up to date. `now` is a time from before the call. If that's after the cutoff, the
// book is final.
pub fn Folder.read_book(edit self, now: Moment) {
  claim @undoable == old @undoable
  claim if succeeds { is_up_to_date(@book, old @path) }

  // The journal had every entry that the desk had seen, and any later ones now count as seen too.
  claim if succeeds {
    last Journal.catch_up(saved, _) returned _
      and saved.entries.starts_with(old @seen.entries)
      and @seen.entries == saved.entries
  }

  // While an entry could be accepted, a reader takes no lock that would keep it waiting.
  claim never uses files except [files.read, wait_for_saves]
  claim before wait_for_saves(_) { is_past_cutoff(old @path, now) }

  // After that it waits for any entry that beat the cutoff, and is still on its way to the disk.
  claim before read_journal(_) { read_day_files returned _ }
  claim before read_journal(_) {
    not is_past_cutoff(old @path, now) or wait_for_saves(old @path) returned _
  }

  @refresh()
  if now > @book.day.terms.cutoff { wait_for_saves(@path) }
  @catch_up(read_journal(@path))
}

// Fails unless the entry to undo is the last that the desk has seen for its position. Undoing it
// after a later one would take back what another clerk has been told is accepted.
pub fn Folder.check_undo(self) {
  undoable = @undoable else fail Refusal.nothing_to_undo
  if @seen.entries[undoable.index + 1..].any(entry => entry.position == undoable.position) {
    fail Refusal.later_entry
  }
}

// A save that fails late may still have replaced the file.
pub data Unsaved { cause: io.Error }

// Decides on an entry and saves it, while other clerks wait. It returns once the entry is on disk.
pub fn Folder.enter(
  edit self,
  position: Position,
  instruction: Instruction?,
  replacing: Instruction?,
  origin: Origin,
) {
  proved require if origin is :undo {
    @undoable is some(undoable)
      and (position, instruction) == (undoable.position, undoable.replaced)
  }

  claim never uses files except [files.read, io.lock, Saver.save]
  claim if succeeds { Saver.save returned _ }
  claim before io.read_text(_, _) { io.lock(lock_path(old @path), shared: false) returned _ }
  claim before read_journal(_) { io.lock returned _ }
  claim before Clock.now() { read_journal returned _ }
  claim before Book.enter(deciding, _, _) { is_up_to_date(deciding, old @path) }
  claim before Saver.save(_, _) {
    last Book.enter(_, entered, replaced, decided_as) returned _
      and last Clock.now returned now
      and entered == Entry { at: now, position, instruction }
      and (replaced, decided_as) == (replacing, origin)
  }

  // The journal gets the entries that it had and then the accepted one, and nothing else.
  claim before Saver.save(saver, contents) {
    saver.file == file_in(old @path, journal_file)
      and last Journal.catch_up(earlier, _) returned _
      and last Book.enter(_, entered, _) returned _
      and last journal.with_entry(earlier.text, entered) returned text
      and contents == text
  }

  // No byte that the journal held is lost, whatever the desk made of it.
  claim before Saver.save(saver, contents) {
    (last io.read_text(saver.file) returned text and contents.starts_with(text))
      or io.read_text(saver.file) failed io.Error { reason: :missing, .. }
  }

  // Nothing is added to a journal that has lost an entry, and an accepted entry counts as seen.
  claim before Saver.save(_, _) {
    last Journal.catch_up(earlier, _) returned _ and earlier.entries.starts_with(old @seen.entries)
  }

  claim if succeeds {
    last Journal.catch_up(earlier, _) returned _
      and last Book.enter(_, entered, _) returned _
      and @seen.entries == earlier.entries + [entered]
  }

  claim if succeeds {
    last Saver.save(_, contents) returned _ and @seen.text == contents
  }

  // So do the entries that were read, even if this one is refused or can't be saved.
  claim after read_journal(_) returned _ { Journal.catch_up called }
  claim if last Journal.catch_up(earlier, _) returned _ {
    @seen.entries.starts_with(earlier.entries)
  }

  // Only a typed entry that was saved can be undone, and only once.
  claim if fails { @undoable == old @undoable }
  claim if succeeds {
    match origin {
      :typed => @undoable?.index == @seen.entries.size - 1
      :undo => @undoable is none
    }
  }

  // After an undo, the position has what it had before that entry, and no other has changed.
  claim if succeeds and origin is :undo and old @undoable is some(undone) {
    every other: Position {
      since = if other == position { undone.index } else { @seen.entries.size - 1 }
      last_instruction(@seen.entries, other) == last_instruction(@seen.entries[..since], other)
    }
  }

  // No other clerk's entry is taken back with it.
  claim before Saver.save(_, _) {
    if origin is :undo and old @undoable is some(undone) {
      last Journal.catch_up(earlier, _) returned _
        and every at, entry in earlier.entries { at <= undone.index or entry.position != position }
    }
  }

  _lock = io.lock(lock_path(@path))
  @refresh()
  @catch_up(read_journal(@path))
  if origin is :undo { @check_undo() }

  // The clock is read last, since the cutoff may pass during any of the waits above.
  entry = Entry { at: Clock.now(), position, instruction }
  @book.enter(entry, replacing, origin)
  {
    text = journal.with_entry(@seen.text, entry)
    @saver.save(text) catch cause { fail Unsaved { cause } }
    @seen.push(entry, text)
  } catch e {
    @book = Book(copy @book.day, @seen.entries)  // The entry doesn't count unless it's read.
    fail e
  }

  @undoable = match origin {
    :typed => Undoable { index: @seen.entries.size - 1, position, replaced: replacing }
    :undo => none
  }
}

// Works out the clearing file. Other clerks wait for as long as the caller keeps the lock.
fn Folder.lock_for_clearing(edit self) -> (io.Lock, Clearing) {
  claim @path == old @path
  claim before io.lock(_, _, _) {
    last Folder.read_book(fresh, at) returned _ and at > fresh.book.day.terms.cutoff
  }

  claim if succeeds {
    last io.lock(file, _, shared) returned _ and file == lock_path(@path) and not shared
  }

  // The figures are from files that were read after the lock was taken, and lost no entry.
  claim after io.lock(_, _, _) returned _ {
    fails or (read_day_files returned _ and read_journal returned _)
  }

  claim if succeeds {
    last Clearing.new(counted, at) returned clearing
      and result.1 == clearing
      and last Clock.now returned now
      and at == now
      and is_up_to_date(counted, old @path)
      and last Journal.catch_up(saved, _) returned _
      and saved.entries.starts_with(old @seen.entries)
      and @seen.entries == saved.entries
  }

  // Before the cutoff, taking the lock could keep an entry waiting.
  asked_at = Clock.now()
  @read_book(asked_at)
  if asked_at <= @book.day.terms.cutoff { fail ClearingRefusal.before_cutoff }

  // Any of the files may change during the wait, so they're read again.
  lock = io.lock(lock_path(@path))
  @refresh()
  @catch_up(read_journal(@path))
  (lock, Clearing(@book, Clock.now()))
}

pub type ClearingSave = written(Clearing) | up_to_date | differs(Replacement)

// Writes the clearing file if there is none. It never replaces one.
pub fn Folder.write_clearing(edit self) -> ClearingSave {
  claim never uses files except [
    files.read,
    wait_for_saves,
    io.lock,
    io.save_new,
    io.sync,
    io.sync_parent,
  ]
  claim before file_changes.snapshot(file, _) {
    file == file_in(old @path, clearing_file) and Folder.lock_for_clearing returned _
  }

  claim before io.save_new(file, contents, _) {
    file == file_in(old @path, clearing_file)
      and last Clearing.new returned clearing
      and contents == clearing.text
  }

  claim if succeeds {
    last Clearing.new returned clearing
      and last file_changes.snapshot returned found
      and match result {
        :written(written) => written == clearing and io.save_new returned _
        :up_to_date => found.bytes is some(held)
          and held == clearing.text.bytes
          and io.sync(file_in(old @path, clearing_file)) returned _
          and io.sync_parent(file_in(old @path, clearing_file)) returned _
        :differs(replacement) => found.bytes == replacement.earlier
          and replacement.text == clearing.text
          and replacement.earlier != clearing.text.bytes
      }
  }

  (_lock, clearing) = @lock_for_clearing()
  file = file_in(@path, clearing_file)
  earlier = file_changes.snapshot(file).bytes else {
    io.save_new(file, clearing.text) catch cause { fail Unsaved { cause } }
    return :written(clearing)
  }

  if earlier != clearing.text.bytes {
    return :differs(Replacement { earlier, text: clearing.text })
  }

  // Whoever wrote it may have been stopped before it was on disk.
  io.sync(file)
  io.sync_parent(file)
  :up_to_date
}

// Makes the replacement that the clerk agreed to, unless either side of it has changed since.
pub fn Folder.replace_clearing(edit self, agreed: Replacement) -> Clearing {
  claim never uses files except [
    files.read,
    wait_for_saves,
    io.lock,
    file_changes.Snapshot.replace_if_unchanged,
  ]
  claim before file_changes.Snapshot.replace_if_unchanged(expected, file, contents, _) {
    file == file_in(old @path, clearing_file)
      and expected.bytes == agreed.earlier
      and contents == agreed.text
      and last Clearing.new returned clearing
      and contents == clearing.text
  }

  claim if succeeds {
    file_changes.Snapshot.replace_if_unchanged returned _
      and last Clearing.new returned clearing
      and result == clearing
  }

  (_lock, clearing) = @lock_for_clearing()
  if clearing.text != agreed.text { fail ClearingRefusal.changed }

  earlier = file_changes.Snapshot { bytes: agreed.earlier }
  earlier.replace_if_unchanged(file_in(@path, clearing_file), clearing.text) catch cause {
    if cause.reason is :changed { fail ClearingRefusal.changed }
    fail Unsaved { cause }
  }

  clearing
}
