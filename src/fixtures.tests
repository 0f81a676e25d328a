// The sample day, which most tests start from.
import ./day { DayFiles, Position }
import ./series { parse_series }

const sample_terms: [u8] = embed "../sample/day.csv"
const sample_prices: [u8] = embed "../sample/prices.csv"
const sample_positions: [u8] = embed "../sample/positions.csv"

pub fn sample_files() -> DayFiles {
  DayFiles {
    terms: sample_terms.utf8_lossy(),
    prices: sample_prices.utf8_lossy(),
    positions: sample_positions.utf8_lossy(),
  }
}

// Reads a position such as "A100 ACME 2030-01-18 150 call".
pub fn position_named(name: Str) -> Position {
  words = name.words().list()
  Position { account: words[0], series: parse_series(words[1..]) else panic("that's a series") }
}

// The sample positions with a `multiplier` column, which is empty except for A100's BOLT put.
pub fn positions_with_multiplier(cell: Str) -> Text {
  sample_files().positions
    .replace("\n", ",\n")
    .replace("long,", "long,multiplier")
    .replace("put,20,", "put,20,{cell}")
}

pub table Blank | text: Str {
  space         | " "
  tab           | "\t"
  lf            | "\n"
  crlf          | "\r\n"
  cr            | "\r"
  form_feed     | "\u{c}"
  no_break      | "\u{a0}"
}

// A heading as a spreadsheet may hold it. Each bit of `capitals` is a letter's case.
pub data HeadingSpelling { before: List<Blank>, capitals: u16, after: List<Blank> }

pub fn HeadingSpelling.cell(self, name: Str) -> Text {
  var cell = "\"" + @before.map(blank => blank.text).join("")
  for at in 0..name.size {
    letter = name[at..=at]
    cell.add(if (@capitals >> (at % 16)) & 1 == 1 { letter.upper_ascii() } else { letter })
  }

  cell + @after.map(blank => blank.text).join("") + "\""
}
