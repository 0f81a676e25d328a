// What an open desk keeps between commands, so that only what has changed is parsed again.
import ./book { Book, Entry, Instruction, Origin, Refusal, follows, last_instruction, may_enter }
import ./day { Day, DayFiles, Position, WholeLines }
import ./journal { Journal, adds_entry }
import ./undo { Undoable, is_among, is_latest, undoes }

// `files` and `journal` are as the desk last read or saved them, and `book` is what they come to.
pub type Memory {
  pub readonly files: DayFiles,
  pub readonly journal: Journal,
  pub readonly book: Book,
  pub readonly undoable: Undoable? = none,
}
  claim identical(@book.day.value, @files.parse())
  claim follows(@book, @journal.entries)
  claim if @undoable is some(undoable) { is_among(undoable, @journal.entries) }
  // The desk never forgets an entry, even when a command fails.
  claim every method { @journal.entries.starts_with(old @journal.entries) }
  claim every method except [add] { @undoable == old @undoable }

pub fn Memory.new(take files: DayFiles, take day: Day, take journal: Journal) -> Memory {
  proved require files.parse() returns parsed and identical(day, parsed)

  Memory { files, book: Book(Frozen.of(day), journal.entries), journal }
}

// Moves on to the day's latest files, unless one of them is bad.
pub fn Memory.update_day(edit self, take files: DayFiles) {
  claim if succeeds { @files == old files }
  claim identical(@journal, old @journal)

  if files != @files {
    @book = Book(Frozen.of(files.parse()), @journal.entries)
    @files = files
  }
}

// Moves on to the journal's latest text, unless that's damaged or has lost an entry.
pub fn Memory.update_journal(edit self, take text: WholeLines) {
  claim if succeeds { @journal.text == old text }
  claim @files == old @files

  known = @journal.entries.size
  @journal.catch_up(text)
  @book.replay(@journal.entries, known)
}

// The book's rules allow the entry, and an undo takes no other clerk's entry back with it.
pub spec fn accepts(memory: Memory, entry: Entry, replacing: Instruction?, origin: Origin) -> Bool {
  may_enter(memory.book, entry, replacing, origin)
    and if origin is :undo {
      memory.undoable is some(undoable) and is_latest(undoable, memory.journal.entries)
    }
}

// Fails with a Refusal unless the entry can be accepted, as far as the desk knows.
pub fn Memory.check(self, entry: Entry, replacing: Instruction?, origin: Origin) {
  claim succeeds == accepts(self, entry, replacing, origin)

  if origin is :undo {
    undoable = @undoable else fail Refusal.nothing_to_undo
    if undoable.has_later_entry(@journal.entries) { fail Refusal.later_entry }
  }

  @book.check(entry, replacing, origin)
}

// Takes in an entry that this desk has accepted and saved. `text` is the journal with its row.
pub fn Memory.add(edit self, entry: Entry, origin: Origin, take text: WholeLines) {
  proved require accepts(self, entry, @book.instruction(entry.position), origin)
  proved require if origin is :undo { undoes(@undoable, entry.position, entry.instruction) }
  proved require adds_entry(@journal.text, entry, text)
  claim @journal.text == old text and @journal.entries == old @journal.entries + [entry]

  // A typed instruction stands in full.
  claim if origin is :typed and entry.instruction is some(asked) {
    @book.standing.get(entry.position)?.contracts == asked.contracts
  }

  // Only a typed entry can be undone, and only once.
  claim match origin {
    :typed => @undoable?.index == @journal.entries.size - 1
    :undo => @undoable is none
  }

  // After an undo, the position has what it had before that entry, and no other has changed.
  claim if origin is :undo and old @undoable is some(undone) {
    entries = @journal.entries
    every other: Position {
      since = if other == entry.position { undone.index } else { entries.size - 1 }
      last_instruction(entries, other) == last_instruction(entries[..since], other)
    }
  }

  position = entry.position
  @undoable = match origin {
    :typed => Undoable {
      index: @journal.entries.size,
      position,
      replaced: @book.instruction(position),
    }
    :undo => none
  }

  @journal.push(entry, text)
  @book.record(entry)
}
