import system { FakeDisk }

with Fs, Disk, FileInfo, FileControl = FakeDisk.new()

// Commits this many pages, which all start with `mark`.
fn commit_marks(count: Size, mark: u8) -> io.Error? {
  var pages = Pager.open_to_write("db", create: true)
  while pages.count < count { _ = pages.append() }
  for number in 0..count { pages.write(number, 0, [mark]) }
  pages.commit()
}

fn marks() -> List<u8> {
  pages = Pager.open_to_read("db")
  List.filled_by(pages.count, number => pages.read(number)[0])
}

// Leaves a commit in the journal, and nowhere else.
fn commit_to_journal_only(count: Size, mark: u8) {
  var pages = Pager.open_to_write("db")
  while pages.count < count { _ = pages.append() }
  for number in 0..count { pages.write(number, 0, [mark]) }
  io.save("db/journal", sealed(bytes.encode(pages.journal), 0))
}

test "changes are seen at once by their writer, and by others only after a commit" {
  expect commit_marks(2, 7) is none
  var pages = Pager.open_to_write("db")
  pages.write(1, 0, [8])
  expect pages.read(1)[0] == 8
  _ = take pages
  expect marks() == [7, 7] and not Fs.files.has("db/journal")
}

test "a write that changes nothing stays out of the journal" {
  _ = commit_marks(1, 7)
  var pages = Pager.open_to_write("db")
  pages.write(0, 0, [7])
  expect pages.journal.changed.size == 0
}

test "a reader sees a commit that's still in the journal, and a writer finishes it" {
  _ = commit_marks(1, 7)
  commit_to_journal_only(3, 8)
  expect marks() == [8, 8, 8] and Fs.files.has("db/journal")
  _ = Pager.open_to_write("db")
  expect marks() == [8, 8, 8] and not Fs.files.has("db/journal")
}

test "a power cut leaves the old pages or the new, and the new if the commit returned" {
  _ = commit_marks(2, 7)
  Disk.power_loss_after = each(0..16)
  is_done = {
    _ = commit_marks(3, 8)
    true
  } catch _ {
    false
  }

  Disk.restart(each(0..10))
  seen = marks()
  expect seen == [8, 8, 8] or (seen == [7, 7] and not is_done)
  _ = Pager.open_to_write("db")
  expect marks() == seen
}

test "a commit counts exactly if it returns, whichever one change to the disk fails" {
  _ = commit_marks(2, 7)
  Fs.failing_changes = [each(0..16)]
  is_done = {
    _ = commit_marks(3, 8)
    true
  } catch io.Error(_) {
    false
  }

  Fs.failing_changes = []
  expected: List<u8> = if is_done { [8, 8, 8] } else { [7, 7] }
  expect marks() == expected
  _ = Pager.open_to_write("db")
  Disk.restart(each(0..3))
  expect marks() == expected
}

test "a commit says so if it can neither save its journal nor take it back" {
  _ = commit_marks(1, 7)
  var pages = Pager.open_to_write("db")
  pages.write(0, 0, [8])
  Disk.syncs_before_failure = 1
  expect pages.commit() fails InDoubt { .. }
}

test "a commit counts once its journal is saved, even if its pages can't be" {
  _ = commit_marks(1, 7)
  var pages = Pager.open_to_write("db")
  pages.write(0, 0, [8])
  Disk.syncs_before_failure = 2
  expect pages.commit() is not none
  Disk.syncs_before_failure = none
  Disk.restart(each(0..3))
  expect marks() == [8]
}

test "a changed byte is noticed" {
  _ = commit_marks(2, 7)
  var saved = io.read("db/pages")
  saved[page_size + each(0, 100, page_size - 1)] ^= 1
  io.save("db/pages", saved)
  expect marks() fails Damaged { detail: "page 1 has the wrong checksum" }
}

test "a page in the wrong place is noticed, and so is a page of zeros" {
  _ = commit_marks(2, 7)
  saved = io.read("db/pages")
  io.save("db/pages", concat([saved[page_size..], saved[..page_size]]))
  expect marks() fails Damaged { .. }
  io.save("db/pages", List.filled(page_size, u8(0)))
  expect marks() fails Damaged { .. }
}

test "a damaged journal is reported, and is neither used nor dropped" {
  _ = commit_marks(1, 7)
  commit_to_journal_only(1, 8)
  io.save("db/journal", io.read("db/journal")[..each(0, 3, 100)])
  expect marks() fails Damaged { .. }
  expect Pager.open_to_write("db") fails Damaged { .. }
  expect Fs.files.has("db/journal")
}
