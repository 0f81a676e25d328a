// Writes and replaces the clearing file, while other clerks wait.
import file_changes
import io
import ./clearing { Clearing, ClearingRefusal, Replacement, clearing_file }
import ./folder { Folder, Unsaved, is_up_to_date }
import ./reading { file_in }

// Works out the clearing file. Other clerks wait for as long as the caller keeps the lock.
fn lock_and_work_out(edit folder: Folder) -> (io.Lock, Clearing) {
  claim before io.lock(_, _, _) {
    last Folder.refresh(fresh, now) returned _
      and now is some(at)
      and at > fresh.memory.book.day.terms.cutoff
  }

  // The figures are from files that were read after the lock was taken.
  claim if succeeds {
    last Folder.lock(locked) returned _
      and is_up_to_date(locked)
      and last Clock.now returned now
      and last Clearing.new(counted, now) returned clearing
      and identical(counted, locked.memory.book)
      and result.1 == clearing
  }

  // Before the cutoff, taking the lock could keep an entry waiting.
  asked_at = Clock.now()
  folder.refresh(asked_at)
  if asked_at <= folder.memory.book.day.terms.cutoff { fail ClearingRefusal.before_cutoff }

  lock = folder.lock()
  (lock, Clearing(folder.memory.book, Clock.now()))
}

pub type ClearingSave = written(Clearing) | up_to_date | differs(Replacement)

// Writes the clearing file if there is none. It never replaces one.
pub fn write_if_missing(edit folder: Folder) -> ClearingSave {
  claim never uses files except [
    files.read,
    Folder.refresh,
    Folder.lock,
    io.save_new,
    io.sync,
    io.sync_parent,
  ]
  claim before file_changes.snapshot(file, _) {
    file == file_in(old folder.path, clearing_file) and lock_and_work_out returned _
  }

  claim before io.save_new(file, contents, _) {
    file == file_in(old folder.path, clearing_file)
      and last Clearing.new returned clearing
      and contents == clearing.text
  }

  claim if succeeds {
    last Clearing.new returned clearing
      and last file_changes.snapshot returned found
      and match result {
        :written(written) => written == clearing and io.save_new returned _
        :up_to_date => found.bytes is some(held)
          and held == clearing.text.bytes
          and io.sync(file_in(old folder.path, clearing_file)) returned _
          and io.sync_parent(file_in(old folder.path, clearing_file)) returned _
        :differs(replacement) => found.bytes == replacement.earlier
          and replacement.text == clearing.text
          and replacement.earlier != clearing.text.bytes
      }
  }

  (_lock, clearing) = lock_and_work_out(edit folder)
  file = file_in(folder.path, clearing_file)
  earlier = file_changes.snapshot(file).bytes else {
    io.save_new(file, clearing.text) catch cause { fail Unsaved { cause } }
    return :written(clearing)
  }

  if earlier != clearing.text.bytes {
    return :differs(Replacement { earlier, text: clearing.text })
  }

  // Whoever wrote it may have been stopped before it was on disk.
  io.sync(file)
  io.sync_parent(file)
  :up_to_date
}

// Makes the replacement that the clerk agreed to, unless either side of it has changed since.
pub fn replace_as_agreed(edit folder: Folder, agreed: Replacement) -> Clearing {
  claim never uses files except [
    files.read,
    Folder.refresh,
    Folder.lock,
    file_changes.Snapshot.replace_if_unchanged,
  ]
  claim before file_changes.Snapshot.replace_if_unchanged(expected, file, contents, _) {
    file == file_in(old folder.path, clearing_file)
      and expected.bytes == agreed.earlier
      and contents == agreed.text
      and last Clearing.new returned clearing
      and contents == clearing.text
  }

  claim if succeeds {
    file_changes.Snapshot.replace_if_unchanged returned _
      and last Clearing.new returned clearing
      and result == clearing
  }

  (_lock, clearing) = lock_and_work_out(edit folder)
  if clearing.text != agreed.text { fail ClearingRefusal.changed }

  earlier = file_changes.Snapshot { bytes: agreed.earlier }
  earlier.replace_if_unchanged(file_in(folder.path, clearing_file), clearing.text) catch cause {
    if cause.reason is :changed { fail ClearingRefusal.changed }
    fail Unsaved { cause }
  }

  clearing
}
