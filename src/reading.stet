// Reads the files in a day's folder.
import io
import ./day { BadFile, DayFiles, WholeLines, positions_file, prices_file, terms_file }
import ./journal { journal_file }

pub fn file_in(folder: Path, name: Str) -> Path { "{folder}/{name}" }

// The text doesn't stop in the middle of a line.
spec fn is_finished(text: Str) -> Bool { text.is_empty() or text.ends_with("\n") }

spec fn was_read(folder: Path, name: Str, contents: Str) -> Bool {
  any io.read_text(file, _) returned text { file == file_in(folder, name) and text == contents }
}

pub fn read_day_files(folder: Path) -> DayFiles {
  claim if succeeds {
    was_read(folder, terms_file, result.terms)
      and was_read(folder, prices_file, result.prices)
      and was_read(folder, positions_file, result.positions)
  }

  claim if succeeds {
    is_finished(result.terms) and is_finished(result.prices) and is_finished(result.positions)
  }

  DayFiles {
    terms: read_day_file(folder, terms_file),
    prices: read_day_file(folder, prices_file),
    positions: read_day_file(folder, positions_file),
  }
}

fn read_day_file(folder: Path, name: Str) -> WholeLines {
  claim if succeeds { was_read(folder, name, result) and is_finished(result) }

  whole_lines(name, read_text(folder, name))
}

// Returns the journal as a save left it, even while another save is under way.
pub fn read_journal(folder: Path) -> WholeLines {
  claim before io.read_text(file, _) { file == file_in(folder, journal_file) }
  claim if succeeds { is_finished(result) }

  // Only a missing journal counts as empty, so one that can't be read is never written over.
  claim if succeeds {
    (last io.read_text(file_in(folder, journal_file)) returned text and result == text)
      or (io.read_text(file_in(folder, journal_file)) failed io.Error { reason: :missing, .. }
        and result == journal.empty())
  }

  text = read_journal_not_spare(folder) catch io.Error { reason: :missing, .. } {
    return journal.empty()
  }

  whole_lines(journal_file, text)
}

// A save swaps the journal with its spare, and the next one adds to that spare. So during a slow
// read, the file may get a row that isn't saved yet. It has then grown, and is read again.
fn read_journal_not_spare(folder: Path) -> Text {
  loop {
    size = io.stat(file_in(folder, journal_file))?.size
    text = read_text(folder, journal_file)
    if text.size == size { return text }
  }
}

// A file that stops inside a character is called cut short, which says more than "not UTF-8".
fn read_text(folder: Path, name: Str) -> Text {
  file = file_in(folder, name)
  io.read_text(file) catch e {
    if e.reason is :not_utf8 and ends_in_mid_character(file) { fail cut_short(name) }
    fail e
  }
}

// This only chooses the reason for refusing a file, so it never fails with one of its own.
fn ends_in_mid_character(file: Path) -> Bool {
  contents = io.read(file) catch _ { return false }
  whole = contents.trim_partial_char()
  whole.size < contents.size and whole.utf8() is not none
}

// The desk can't know what an unfinished last line has lost.
fn whole_lines(name: Str, take text: Text) -> WholeLines {
  WholeLines.of(text) else fail cut_short(name)
}

fn cut_short(name: Str) -> BadFile {
  BadFile { name, reason: "the last line has no line ending, so the file may be cut short" }
}
