import system { FakeDisk }

with Fs, Disk, FileInfo, FileControl = FakeDisk.new()

// A simulated read takes no time, so this one is given what a slow read of a real file may get.
test "a journal that became the spare while it was being read is read again" {
  saved = journal.empty()
  Fs.files["day/instructions.csv"] = copy saved.bytes
  unsaved = "2030-01-18T21:30:00Z,A100,ACME,2030-01-18,150.00,call,do_not_exercise,4\n"
  Fs.read.answer_next(:ok(concat([saved, each(unsaved[..], unsaved[..30])])))
  expect read_journal("day") == saved
}
