// Replaces a file that only grows, without writing all of it each time.
//
// Adding to the file itself would let a crash leave half a row. So a long one has a hidden spare,
// which is the file as it was one save ago. What that lacks is added to it, and then the two change
// places in one step. Callers have to take turns.
import file_details
import io
import unix

// A shorter file is as quick to write whole.
pub const shortest_with_spare = 65_536

// `left` is the file as the last save left it, if that succeeded, and `has_spare` is whether that
// save left a spare too. No other spare is used, since it may not be on disk as it reads.
pub type Saver {
  pub readonly file: Path,
  spare: Path,
  left: unix.Metadata? = none,
  has_spare: Bool = false,
}

pub fn Saver.new(folder: Path, name: Str) -> Saver {
  Saver { file: "{folder}/{name}", spare: "{folder}/.{name}.spare" }
}

// Returns what changes when a file is written, replaced, linked or given other permissions. It's
// none if that can't be told, which only means that the next save writes the whole file.
fn state_of(file: Path) -> unix.Metadata? {
  found = try (file_details.metadata(file, follow: false) catch _ { none })
  unix.Metadata { ..found, accessed: found.modified }
}

fn access_to(file: unix.Metadata) -> (Int, Int, Int, Int) {
  (file.mode, file.user, file.group, file.links)
}

spec fn has_spare_with(text: Str) -> Bool {
  io.stage returned _ or Saver.complete_spare(_, text) returned true
}

// Gives the file this text, as `io.save` does: whole or not at all, and on disk when it returns.
pub fn Saver.save(edit self, text: Str) {
  claim @file == old @file

  // The file itself is never written in place, cut or removed.
  claim never uses files except [
    files.read,
    io.save,
    io.remove,
    io.stage,
    Saver.complete_spare,
    io.swap,
    io.rename,
    io.sync_parent,
  ]

  claim before io.remove(removed, _) { removed == old @spare }
  claim before io.save(saved, contents, durable) {
    saved == old @file and contents == text and durable
  }

  // The spare takes its place only once it has the text, on disk.
  claim before io.stage(_, contents, at, durable) {
    at == old @spare and contents == text and durable
  }

  claim before io.swap(from, to, _) {
    from == old @spare and to == old @file and has_spare_with(text)
  }

  claim before io.rename(from, to, _) {
    from == old @spare and to == old @file and has_spare_with(text)
  }

  claim before io.sync_parent(synced) {
    synced == old @file and (io.swap returned true or io.rename returned _)
  }

  claim if succeeds { io.save returned _ or io.sync_parent returned _ }

  (left, has_spare) = (@left.take(), replace(edit @has_spare, false))
  if left is some(state) and state_of(@file) == state {
    if not (has_spare and @complete_spare(text, state)) {
      io.remove(@spare, durable: false)
      io.stage(@file, text, at: @spare)
    }

    // A program that has the file open for writing mustn't be left writing to the spare.
    @has_spare = io.swap(@spare, @file, durable: false) catch io.Error { reason: :busy, .. } {
      false
    }

    if not @has_spare { io.rename(@spare, @file, durable: false) }
    io.sync_parent(@file)
  } else {
    io.save(@file, text)
  }

  if text.size >= shortest_with_spare { @left = state_of(@file) }
}

// Adds the rest of the text to the spare. Returns false if the spare can't stand in for the file.
fn Saver.complete_spare(self, text: Str, file: unix.Metadata) -> Bool {
  claim before io.open_to_write(opened, _, _) { opened == @spare }
  claim before io.File.write_at(_, at, rest) {
    last io.read(@spare) returned held and at == held.size and held + rest == text.bytes
  }

  claim before io.File.sync(_) { io.File.write_at returned _ }
  claim if succeeds and result { io.File.sync returned _ }

  spare = state_of(@spare) else return false
  if access_to(spare) != access_to(file) { return false }

  held = io.read(@spare)
  rest = text.bytes.strip_prefix(held) else return false
  opened = io.open_to_write(@spare, create: false)
  opened.write_at(held.size, rest)
  opened.sync()
  true
}
