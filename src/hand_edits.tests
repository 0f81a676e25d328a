// A plain model of a journal that people edit while desks are open. It shares no code with the
// real desk, and holds each entry as a row in the desk's own spelling.

const header = "accepted_at,account,underlying,expiry,strike,right,action,contracts"

// A change to each thing that an entry says.
pub table Change | from: Str         | to: Str {
  time           | "T21:"            | "T20:"
  account        | "A100"            | "B200"
  underlying     | "ACME"            | "BOLT"
  expiry         | ",2030-01-18,"    | ",2030-02-15,"
  strike         | "150.00"          | "155.00"
  right          | "call"            | "put"
  action         | "do_not_exercise" | "exercise_anyway"
  contracts      | ",4"              | ",5"
}

// A number picks a row or an earlier version, by its remainder.
pub type HandEdit =
  | drop_row(u8)
  | move_to_end(u8)
  | repeat_at_end(u8)
  | change(u8, Change)
  | put_back(u8)
  | delete_file
  | respell

// `rows` is none while there's no file. A respelled file has its columns reversed, with notes.
pub data EditedJournal {
  rows: List<Text>? = none,
  is_respelled: Bool = false,
  versions: List<List<Text>> = [[]],
}

pub fn EditedJournal.apply(edit self, hand_edit: HandEdit) {
  var rows = copy @rows else []
  match hand_edit {
    :delete_file => {
      (@rows, @is_respelled) = (none, false)
      return
    }
    :respell => @is_respelled = not @is_respelled
    :put_back(pick) => rows = @versions[Int(pick) % @versions.size]
    _ if rows.is_empty() => {}
    :drop_row(pick) => _ = rows.remove(Int(pick) % rows.size)
    :move_to_end(pick) => {
      row = rows.remove(Int(pick) % rows.size)
      rows.push(row)
    }
    :repeat_at_end(pick) => rows.push(rows[Int(pick) % rows.size])
    :change(pick, change) => {
      at = Int(pick) % rows.size
      rows[at] = rows[at].replace(change.from, change.to)
    }
  }

  @rows = rows
}

fn reversed(line: Str) -> Text { line.split(',').list().reversed().join(",") }

pub fn EditedJournal.text(self) -> Text? {
  rows = try @rows
  if not @is_respelled { return ([copy header] + rows).join("\n") + "\n" }

  respelled =
    rows.map(row => row.replace("A100", "a100").replace(".00,", ",").replace("Z", "+00:00"))
  ([reversed(header) + ",note"] + respelled.map(row => reversed(row) + ",phoned")).join("\n") + "\n"
}

// Takes in the line that a desk has added to the file.
pub fn EditedJournal.add(edit self, line: Str) {
  row = if @is_respelled { reversed(line)[1..] } else { line }
  rows = (@rows else []) + [copy row]
  @versions.push(rows)
  @rows = rows
}

// Returns the account and series of the first of these rows that's no longer in its place.
pub fn EditedJournal.first_lost(self, seen: [Text]) -> Text? {
  for at, row in seen {
    if @rows?.get(at) != row { return row.split(',').list()[1..6].join(" ") }
  }

  none
}
