// What a desk remembers of its last entry, so that it can be taken back.
import ./book { Entry, Instruction, last_instruction }
import ./day { Position }

// The last typed entry that this desk accepted. `index` is its place among the journal's entries.
pub data Undoable { index: Size, position: Position, replaced: Instruction? }

// That entry is the position's, and `replaced` is what the position had before it.
pub spec fn is_among(undoable: Undoable, entries: [Entry]) -> Bool {
  undoable.index < entries.size
    and entries[undoable.index].position == undoable.position
    and undoable.replaced == last_instruction(entries[..undoable.index], undoable.position)
}

// No entry that comes after that one is for its position.
pub spec fn is_latest(undoable: Undoable, entries: [Entry]) -> Bool {
  every at, entry in entries { at <= undoable.index or entry.position != undoable.position }
}

// There's something to undo, and giving the position this instruction is what undoes it.
pub spec fn undoes(undoable: Undoable?, position: Position, instruction: Instruction?) -> Bool {
  undoable is some(last) and (position, instruction) == (last.position, last.replaced)
}

// An undo after a later entry would take back what another clerk has been told is accepted.
pub fn Undoable.has_later_entry(self, entries: [Entry]) -> Bool {
  require @index < entries.size
  claim result == not is_latest(self, entries)

  entries[@index + 1..].any(entry => entry.position == @position)
}
