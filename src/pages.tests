import file_details
import random
import sim
import system { FakeDisk }
import ./locks

with Fs, Disk, FileInfo, FileControl = FakeDisk.new()

fn open_if_created(to_write: Bool) -> Pages? {
  var pages = try Pages.open("db", to_write)
  if to_write and pages.is_unfinished { pages.recover() }
  pages
}

fn open(to_write: Bool) -> Pages { open_if_created(to_write) else panic("it was created") }

// Every block has two pages. A mark fills this many words at the end of each.
const span = 2
const block_size = span * page_size

table Extent | words: Size {
  small      | 1
  large      | 600
}

// Returns each block's address. The ledger's pages lie among them.
fn blocks(edit pages: Pages) -> List<Address> {
  ledger_pages = pages.ledger_pages()
  var addresses = List<Address>(), number = 0
  while number < pages.count {
    if not ledger_pages.has(number) { addresses.push(number * page_size) }
    number += if ledger_pages.has(number) { 1 } else { span }
  }

  addresses
}

// Commits this many blocks, which all end with `mark`.
fn commit_marks(count: Size, mark: u64, extent: Extent = :large) -> io.Error? {
  io.make_folders("db")
  var pages = open_if_created(to_write: true) else Pages.new("db")
  for _ in blocks(edit pages).size..count { _ = pages.append(span) }
  for address in blocks(edit pages).first_items(count) {
    end = pages.locate(address) + block_size
    for word in 1..=extent.words { pages.set_word(end - 8 * word, mark) }
  }

  pages.commit()
}

// Reads as a command does.
fn marks() -> List<u64> {
  _lock = locks.to_settle("db")
  var pages = open(to_write: false)
  blocks(edit pages).map(address => {
    offset = pages.locate(address)
    pages.word(offset + block_size - 8)
  })
}

test "changes are seen at once by their writer, and by others only after a commit" {
  expect commit_marks(2, 7) is none
  var pages = open(to_write: true)
  offset = pages.locate(block_size) + block_size - 8
  pages.set_word(offset, 8)
  expect pages.word(offset) == 8 and marks() == [7, 7]
  expect pages.commit() is none and marks() == [7, 8]
}

test "small commits stay in the journal, and a write that changes nothing is left out" {
  _ = commit_marks(2, 7)
  file = io.read("db/pages")
  _ = commit_marks(2, 8, :small)
  _ = commit_marks(1, 9, :small)
  expect marks() == [9, 8] and io.read("db/pages") == file
  log = io.read("db/pages.journal")
  _ = commit_marks(1, 9, :small)
  expect io.read("db/pages.journal") == log
}

test "a large commit takes the patches of the blocks that it doesn't change" {
  _ = commit_marks(3, 7)
  _ = commit_marks(3, 8, :small)
  _ = commit_marks(1, 9)
  expect marks() == [9, 8, 8] and open(to_write: false).log().head().patches.is_empty()
}

test "a commit counts once its head is synced, even if its blocks can't be copied" {
  _ = commit_marks(1, 7)
  Disk.syncs_before_failure = 4
  expect commit_marks(3, 8) is not none
  Disk.syncs_before_failure = none
  if each(true, false) { Disk.restart(each(0..3)) }
  expect marks() == [8, 8, 8] and open(to_write: false).log().head().body.size > 0
  _ = open(to_write: true)
  Disk.restart(each(0..3))
  expect marks() == [8, 8, 8] and open(to_write: false).log().head().body.size == 0
}

test "the first block is at offset 0, even if the journal's body has only others" {
  _ = commit_marks(2, 7)
  var pages = open(to_write: true)
  pages.write(pages.locate(block_size) + 8, List.filled(page_size, u8(1)))
  Disk.syncs_before_failure = 2
  expect pages.commit() is not none
  Disk.syncs_before_failure = none
  var again = open(each(true, false))
  expect again.locate(0) == 0
}

test "a power cut leaves the old pages or the new, and the new if the commit returned" {
  set_time_limit(120s)
  _ = commit_marks(2, 6)
  _ = commit_marks(2, 7, :small)
  Disk.garbles_torn_writes = true
  Disk.power_loss_after = each(0..20)
  count = each(2, 3)
  is_done = {
    _ = commit_marks(count, 8, each(Extent.all))
    true
  } catch _ {
    false
  }

  Disk.restart(each(0..10))
  seen = marks()
  expect seen == List.filled(count, u64(8)) or (seen == [7, 7] and not is_done)
  _ = open(to_write: true)
  expect marks() == seen
}

test "a commit counts exactly if it returns, whichever one change to the disk fails" {
  _ = commit_marks(2, 7)
  Fs.failing_changes = [each(0..20)]
  count = each(2, 3)
  expected: List<u64> = {
    _ = commit_marks(count, 8, each(Extent.all))
    List.filled(count, u64(8))
  } catch io.Error(_) {
    [7, 7]
  }

  Fs.failing_changes = []
  expect marks() == expected

  // A block whose sync failed mustn't spoil the next commit either.
  if each(true, false) {
    _ = commit_marks(4, 9)
    Disk.restart(each(0..3))
    expect marks() == [9, 9, 9, 9]
  } else {
    Disk.restart(each(0..3))
    expect marks() == expected
  }
}

test "a changed byte is noticed, even under a patch" {
  _ = commit_marks(2, 7)
  if each(true, false) { _ = commit_marks(2, 8, :small) }
  var saved = io.read("db/pages")
  saved[block_size + each(0, 4, 7, 100, page_size, block_size - 1)] ^= 1
  io.save("db/pages", saved)
  expect marks() fails Damaged { detail: "page 2 has the wrong checksum" }
}

test "a block in the wrong place is noticed, and so are zeros and a file that's cut short" {
  _ = commit_marks(2, 7)
  saved = io.read("db/pages")
  io.save(
    "db/pages",
    each(
      concat([saved[block_size..], saved[..block_size]]),
      List.filled(saved.size, u8(0)),
      copy saved[..saved.size - 1],
    ),
  )

  expect marks() fails Damaged { .. }
}

// Replaces some pages with their copies in an older file.
fn put_back(older: [u8], first: Size, count: Size) {
  file = io.open_to_write("db/pages")
  file.write_at(first * page_size, older[first * page_size..][..count * page_size])
}

fn log_head() -> Head {
  (Journal.open("db", to_write: false) else panic("it was created")).head()
}

test "patches aren't applied to an older copy of their block" {
  _ = commit_marks(1, 6)
  older = io.read("db/pages")
  _ = commit_marks(1, 7)
  _ = commit_marks(1, 8, :small)
  put_back(older, 0, span)
  expect marks() fails Damaged { detail: "page 0 isn't the copy that was last saved" }

  // The patches notice that by themselves too, as they have to in the second format.
  var block = copy older[..block_size]
  expect patching.apply(edit block, 0, log_head().patches) fails Damaged {
    detail: "page 0 doesn't match the journal",
  }
}

test "an older copy of a block is noticed, even with the ledger's page that matches it" {
  _ = commit_marks(2, 6)
  older = io.read("db/pages")
  _ = commit_marks(2, 7)
  put_back(older, span, span)
  expect marks() fails Damaged { detail: "page 2 isn't the copy that was last saved" }
  if each(true, false) { put_back(older, 2 * span, 1) } else { io.save("db/pages", older) }
  expect marks() fails Damaged { detail: "page 4 isn't the copy that was last saved" }
}

test "an older copy of the journal is noticed after a large commit, and changes nothing" {
  _ = commit_marks(2, 6)
  older = io.read("db/pages.journal")
  _ = commit_marks(3, 7)
  io.save("db/pages.journal", older)
  saved = io.read("db/pages")
  expect open(each(true, false)) fails Damaged { .. }
  expect io.read("db/pages") == saved
}

test "the ledger keeps each block's latest seal as it gains levels" (first: u8, second: u8) {
  io.make_folders("db")
  var pages = Pages.new("db"), latest = Map<Size, u32>(), recorded: Ledger? = none
  _ = pages.append(1)
  numbers = [0, 1, 510, 511, 512, 511 * 511 - 1, 511 * 511, 511 * 511 * 511, max_pages - 1]
  for count in [1 + first % 9, 1 + second % 9] {
    seals = List.filled_by(6, _ => Seal {
      number: numbers[Sim.below(count)],
      checksum: u32(Sim.below(3)),
    })

    current = ledger.record_all(edit pages, recorded, seals)
    recorded = current
    for seal in seals { latest[seal.number] = seal.checksum }
    for number, sum in latest {
      found = current.find(number, (page, index, _) => {
        offset = pages.locate_ledger_page(page)
        expect blocks.is_sealed(pages.block_at(offset), page.number)
        blocks.check_version(pages.block_at(offset), page)
        pages.word(ledger.seal_offset(offset, index))
      })

      expect found == Seal { number, checksum: sum }
    }
  }
}

test "blocks that were spilled read back, and count only after a commit" {
  _ = commit_marks(2, 7)
  var pages = open(to_write: true)
  var addresses = blocks(edit pages)
  for block in 1..spill_pages {
    if block >= 2 { addresses.push(pages.append(span) - block_header_size) }
    pages.set_word(pages.locate(addresses[block]) + block_size - 8, u64(block))
    pages.spill()
  }

  expect pages.frames.size < pages.count - spill_pages + 2 * span + 1 and marks() == [7, 7]
  pages.set_word(pages.locate(addresses[2]) + block_size - 8, 99)
  expect pages.commit() is none
  expect marks() == List.filled_by(spill_pages, block => u64(match block {
    0 => 7
    2 => 99
    else => block
  }))
}

test "a commit whose sync failed, and that couldn't be taken back, lasts once it has been read" {
  _ = commit_marks(1, 7)
  var pages = open(to_write: true)
  pages.set_word(block_size - 8, 8)
  Disk.syncs_before_failure = 0
  expect pages.commit() fails InDoubt { .. }
  Disk.syncs_before_failure = none
  expect marks() == [8]
  Disk.restart(each(0..6))
  expect marks() == [8]
}

test "a reader goes on if there's no room to save a commit that's in doubt" {
  _ = commit_marks(1, 7)
  var saved = io.read("db/pages.journal")
  saved[each(0, journal.slot_size)] ^= 1
  io.save("db/pages.journal", saved)
  Fs.free_bytes = 0
  expect journal.is_in_doubt("db") and marks() == [7]
}

type Trouble = failing_changes | failing_call | failing_syncs | full_disk | power_cut

fn Trouble.start(self, edit rng: random.Rng) {
  match self {
    :failing_changes => Fs.failing_changes = [rng.below(20), rng.below(12)]
    :failing_call => Fs.failing_calls = [rng.below(60)]
    :failing_syncs => Disk.syncs_before_failure = rng.below(8)
    :full_disk => Fs.free_bytes = rng.below(2) * block_size
    :power_cut => Disk.power_loss_after = rng.below(25)
  }
}

// A full disk stays full.
fn end_troubles() {
  Fs.failing_changes = []
  Fs.failing_calls = []
  Disk.syncs_before_failure = none
  Disk.power_loss_after = -1
}

// Each commit meets what the faults before it left behind.
test "after any run of faults, whoever could commit can read what counts, and commit again" (
  seed: u64,
) {
  set_time_limit(120s)
  var rng = random.new(seed), count = 2, possible: List<List<u64>> = [[1, 1]]
  _ = commit_marks(count, 1)
  file_details.chmod("db", each(0o755, 0o555))
  Disk.garbles_torn_writes = true
  plenty = copy Fs.free_bytes
  for mark in u64(2)..12 {
    if rng.below(4) == 0 { count += 1 }
    troubles = List.filled_by(rng.below(3), _ => Trouble.all[rng.below(Trouble.all.size)])
    for trouble in troubles { trouble.start(edit rng) }
    wanted = List.filled(count, mark)
    {
      _ = commit_marks(count, mark, Extent.all[rng.below(Extent.all.size)])
      possible = [wanted]
    } catch failure {
      expect failure is InDoubt(_) | io.Error(_)
      if failure is InDoubt(_) { possible.push(wanted) }
    }

    if troubles.has(:power_cut) or rng.below(4) == 0 {
      Disk.restart(rng.below(100))
    } else if rng.below(3) == 0 {
      Disk.drop_cache()
    }

    end_troubles()
    if rng.below(2) == 0 { Fs.free_bytes = plenty }
    if rng.below(3) == 0 {
      seen = marks()
      expect possible.has(seen)
      possible = [seen]
    }
  }

  expect possible.has(marks())
  Fs.free_bytes = plenty
  expect commit_marks(count, 99) is none
  Disk.restart(rng.below(100))
  expect marks() == List.filled(count, u64(99))
}
