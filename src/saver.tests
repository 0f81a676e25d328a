import system { FakeDisk }

with Fs, Disk, FileInfo, FileControl = FakeDisk.new()

const file: Path = "day/record"
const spare: Path = "day/.record.spare"

// Saves the file with one more row.
fn Saver.add_row(edit self, row: Str) {
  text = io.read_text(file) + row
  @save(text)
  expect io.read_text(file) == text
}

fn saver_with(size: Size) -> Saver {
  io.make_folders("day")
  io.save(file, "x".repeat(size))
  Saver("day", "record")
}

test "a short file gets no spare" {
  var saver = saver_with(100)
  for _ in 0..4 { saver.add_row("row\n") }
  expect io.list_names("day") == ["record"]
}

test "a long file is saved without room for another copy" {
  var saver = saver_with(shortest_with_spare)
  for _ in 0..2 { saver.add_row("row\n") }
  Fs.free_bytes = 20_000
  for _ in 0..4 { saver.add_row("row\n") }
}

// What may happen between two saves.
type Meddling =
  | nothing
  | other_saver
  | edit_in_place
  | change_mode
  | link
  | open_to_write
  | remove_spare
  | edit_spare
  | open_up_spare
  | link_spare

test "whatever happens between saves, the file keeps its mode, and no copy of it changes" (
  meddlings: List<Meddling>,
) {
  Fs.supports_swaps = each(true, false)
  var saver = saver_with(shortest_with_spare), other = Saver("day", "record")
  var mode = 0o640, copies = List<(Text, List<u8>)>(), writers = List<(io.File, Int)>()
  file_details.chmod(file, mode)

  for at, meddling in meddlings.first_items(8) {
    for _ in 0..2 { saver.add_row("row {at}\n") }

    target = if meddling.name.ends_with("_spare") { spare } else { file }
    if not io.exists(target) { continue }
    match meddling {
      :nothing => {}
      :other_saver => for _ in 0..=at % 3 { other.add_row("other\n") }
      :edit_in_place | :edit_spare => io.open_to_write(target).write_at(at, "!")
      :change_mode => {
        mode ^= 0o020
        file_details.chmod(file, mode)
      }
      :link | :link_spare => {
        name = "copy{at}"
        file_details.make_hard_link(target, "./{name}")
        copies.push((name, io.read(target)))
      }
      :open_to_write => writers.push((io.open_to_write(file), io.read(file).size))
      :remove_spare => io.remove(spare)
      :open_up_spare => file_details.chmod(spare, 0o666)
    }

    for _ in 0..2 {
      saver.add_row("after {at}\n")
      expect file_details.metadata(file, follow: false)?.mode == mode
    }
  }

  for (name, contents) in copies { expect io.read("./{name}") == contents }
  for (writer, size) in writers { expect writer.size() == size }
}
