import system { FakeDisk }

with Fs, Disk, FileInfo, FileControl = FakeDisk.new()

fn open(to_write: Bool) -> Pages { Pages.open("db", to_write) else panic("it was created") }

// Every block has two pages. A mark fills this many words at the end of each.
const span = 2
const block_size = span * page_size

table Extent | words: Size {
  small      | 1
  large      | 600
}

// Commits this many blocks, which all end with `mark`.
fn commit_marks(count: Size, mark: u64, extent: Extent = :large) -> io.Error? {
  io.make_folders("db")
  var pages = Pages.open("db", to_write: true) else Pages.new("db")
  while pages.count < count * span { _ = pages.append(span) }
  for block in 0..count {
    end = pages.locate(block * block_size) + block_size
    for word in 1..=extent.words { pages.set_word(end - 8 * word, mark) }
  }

  pages.commit()
}

// Reads as a command does.
fn marks() -> List<u64> {
  _lock = lock_to_settle("db")
  var pages = open(to_write: false)
  List.filled_by(pages.count / span, block => {
    offset = pages.locate(block * block_size)
    pages.word(offset + block_size - 8)
  })
}

test "changes are seen at once by their writer, and by others only after a commit" {
  expect commit_marks(2, 7) is none
  var pages = open(to_write: true)
  offset = pages.locate(block_size) + block_size - 8
  pages.set_word(offset, 8)
  expect pages.word(offset) == 8 and marks() == [7, 7]
  expect pages.commit() is none and marks() == [7, 8]
}

test "small commits stay in the journal, and a write that changes nothing is left out" {
  _ = commit_marks(2, 7)
  file = io.read("db/pages")
  _ = commit_marks(2, 8, :small)
  _ = commit_marks(1, 9, :small)
  expect marks() == [9, 8] and io.read("db/pages") == file
  log = io.read("db/pages.journal")
  _ = commit_marks(1, 9, :small)
  expect io.read("db/pages.journal") == log
}

test "a large commit takes the patches of the blocks that it doesn't change" {
  _ = commit_marks(3, 7)
  _ = commit_marks(3, 8, :small)
  _ = commit_marks(1, 9)
  expect marks() == [9, 8, 8] and open(to_write: false).log().head().patches.is_empty()
}

test "a commit counts once its head is synced, even if its blocks can't be copied" {
  _ = commit_marks(1, 7)
  Disk.syncs_before_failure = 4
  expect commit_marks(3, 8) is not none
  Disk.syncs_before_failure = none
  if each(true, false) { Disk.restart(each(0..3)) }
  expect marks() == [8, 8, 8] and open(to_write: false).log().head().body.size > 0
  _ = open(to_write: true)
  Disk.restart(each(0..3))
  expect marks() == [8, 8, 8] and open(to_write: false).log().head().body.size == 0
}

test "the first block is at offset 0, even if the journal's body has only others" {
  _ = commit_marks(2, 7)
  var pages = open(to_write: true)
  pages.write(pages.locate(block_size) + 8, List.filled(page_size, u8(1)))
  Disk.syncs_before_failure = 2
  expect pages.commit() is not none
  Disk.syncs_before_failure = none
  var again = open(each(true, false))
  expect again.locate(0) == 0
}

test "a power cut leaves the old pages or the new, and the new if the commit returned" {
  set_time_limit(120s)
  _ = commit_marks(2, 6)
  _ = commit_marks(2, 7, :small)
  Disk.garbles_torn_writes = true
  Disk.power_loss_after = each(0..20)
  count = each(2, 3)
  is_done = {
    _ = commit_marks(count, 8, each(Extent.all))
    true
  } catch _ {
    false
  }

  Disk.restart(each(0..10))
  seen = marks()
  expect seen == List.filled(count, u64(8)) or (seen == [7, 7] and not is_done)
  _ = open(to_write: true)
  expect marks() == seen
}

test "a commit counts exactly if it returns, whichever one change to the disk fails" {
  _ = commit_marks(2, 7)
  Fs.failing_changes = [each(0..20)]
  count = each(2, 3)
  expected: List<u64> = {
    _ = commit_marks(count, 8, each(Extent.all))
    List.filled(count, u64(8))
  } catch io.Error(_) {
    [7, 7]
  }

  Fs.failing_changes = []
  expect marks() == expected

  // A block whose sync failed mustn't spoil the next commit either.
  if each(true, false) {
    _ = commit_marks(4, 9)
    Disk.restart(each(0..3))
    expect marks() == [9, 9, 9, 9]
  } else {
    Disk.restart(each(0..3))
    expect marks() == expected
  }
}

test "a changed byte is noticed, even under a patch" {
  _ = commit_marks(2, 7)
  if each(true, false) { _ = commit_marks(2, 8, :small) }
  var saved = io.read("db/pages")
  saved[block_size + each(0, 4, 7, 100, page_size, block_size - 1)] ^= 1
  io.save("db/pages", saved)
  expect marks() fails Damaged { detail: "page 2 has the wrong checksum" }
}

test "a block in the wrong place is noticed, and so are zeros and a file that's cut short" {
  _ = commit_marks(2, 7)
  saved = io.read("db/pages")
  io.save(
    "db/pages",
    each(
      concat([saved[block_size..], saved[..block_size]]),
      List.filled(saved.size, u8(0)),
      copy saved[..saved.size - 1],
    ),
  )

  expect marks() fails Damaged { .. }
}

test "patches aren't applied to an older copy of their block" {
  _ = commit_marks(1, 6)
  older = io.read("db/pages")
  _ = commit_marks(1, 7)
  _ = commit_marks(1, 8, :small)
  io.save("db/pages", older)
  expect marks() fails Damaged { detail: "page 0 doesn't match the journal" }
}

test "blocks that were spilled read back, and count only after a commit" {
  _ = commit_marks(2, 7)
  var pages = open(to_write: true)
  for block in 1..spill_pages {
    if block >= 2 { _ = pages.append(span) }
    pages.set_word(pages.locate(block * block_size) + block_size - 8, u64(block))
    pages.spill()
  }

  expect pages.frames.size < pages.count - spill_pages + 2 * span + 1 and marks() == [7, 7]
  pages.set_word(pages.locate(2 * block_size) + block_size - 8, 99)
  expect pages.commit() is none
  expect marks() == List.filled_by(spill_pages, block => u64(match block {
    0 => 7
    2 => 99
    else => block
  }))
}

test "a commit whose sync failed, and that couldn't be taken back, lasts once it has been read" {
  _ = commit_marks(1, 7)
  var pages = open(to_write: true)
  pages.set_word(block_size - 8, 8)
  Disk.syncs_before_failure = 0
  expect pages.commit() fails InDoubt { .. }
  Disk.syncs_before_failure = none
  expect marks() == [8]
  Disk.restart(each(0..6))
  expect marks() == [8]
}

test "a reader goes on if there's no room to save a commit that's in doubt" {
  _ = commit_marks(1, 7)
  var saved = io.read("db/pages.journal")
  saved[each(0, journal.slot_size)] ^= 1
  io.save("db/pages.journal", saved)
  Fs.free_bytes = 0
  expect journal.is_in_doubt("db") and marks() == [7]
}
