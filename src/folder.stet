// The folder that holds a day's files.
import io
import ./book { Book }
import ./day { Day, DayFiles, positions_file, prices_file, terms_file }

// `day` is what `files` held at the last look, so that unchanged files aren't parsed again.
pub type Folder { pub readonly path: Path, files: DayFiles, pub readonly day: Frozen<Day> }

fn read_day_files(path: Path) -> DayFiles {
  DayFiles {
    terms: io.read_text("{path}/{terms_file}"),
    prices: io.read_text("{path}/{prices_file}"),
    positions: io.read_text("{path}/{positions_file}"),
  }
}

pub fn Folder.open(path: Path) -> Folder {
  files = read_day_files(path)
  day = Frozen.of(files.parse())
  Folder { path, files, day }
}

// Reads the book as it is now. Any of the files may have changed since the last command.
pub fn Folder.read_book(edit self) -> Book {
  files = read_day_files(@path)
  if files != @files {
    @day = Frozen.of(files.parse())
    @files = files
  }

  Book(@day, [])
}
