import system { FakeDisk }

with Fs, Disk, FileInfo, FileControl = FakeDisk.new()

fn open(to_write: Bool) -> Journal { Journal.open("db", to_write) else panic("it was created") }

// As in a command, a reader settles a head that's in doubt before it looks.
fn shown() -> Size {
  if is_in_doubt("db") { _ = open(to_write: true) }
  open(to_write: false).head().page_count
}

// A commit is known by its page count. Its patches fill the slot, so that a write of it can tear.
fn head_of(mark: u8) -> Head {
  Head { page_count: mark, settled_count: 0, patches: List.filled(max_patch_bytes, mark) }
}

fn commit(mark: u8) {
  var journal = open(to_write: true)
  journal.commit(head_of(mark))
}

fn create(page_count: Size, body: [u8]) {
  io.make_folders("db")
  io.save("db/pages", "")
  _ = Journal.create("db", page_count, none, body)
}

// Leaves `last` as the latest commit. Whether it's even decides which pair has it.
fn commit_up_to(last: u8) {
  create(0, [])
  for mark in 1..=last { commit(mark) }
}

fn flip(at: Size) {
  var saved = io.read("db/pages.journal")
  saved[at] ^= 1
  io.save("db/pages.journal", saved)
}

test "a head and its body read back" {
  expect Journal.open("db", each(true, false)) is none
  commit_up_to(1)
  var journal = open(to_write: true)
  body = journal.write_body(add => for piece in ["one ", "two"] { add(piece) })
  head = Head {
    ..head_of(2),
    ledger: Ledger { top: Seal { number: 7, checksum: 9 }, levels: 2 },
    body,
  }

  journal.commit(head)
  again = open(to_write: false)
  expect again.head() == head and again.read_body() == "one two".bytes
}

// A patch is 16 bytes. A head in the second format is converted with all that it has.
expect max_patch_bytes / 16 == (slot_size - second_format_patches_start) / 16

test "a commit takes one sync, and a reader takes none" {
  commit_up_to(1)
  Disk.syncs_before_failure = 1
  commit(2)
  expect shown() == 2
}

test "power cuts that garble what they tear never lose a commit that returned or was seen" {
  set_time_limit(120s)
  commit_up_to(each(1, 2))
  Disk.garbles_torn_writes = true
  var kept = shown()
  for mark in [u8(3), 4] {
    Disk.power_loss_after = each(0..10)
    {
      commit(mark)
      kept = mark
    } catch _ {}

    Disk.restart(each(0..6))
    expect shown() == kept or shown() == mark
    kept = shown()
  }
}

test "a commit counts exactly if it returns, whichever one change to the disk fails" {
  commit_up_to(2)
  Fs.failing_changes = [each(0..6)]
  expected = {
    commit(3)
    3
  } catch io.Error(_) {
    2
  }

  Fs.failing_changes = []
  expect shown() == expected
  Disk.restart(each(0..3))
  expect shown() == expected
}

test "a commit says so if it can neither sync its head nor take it back" {
  commit_up_to(1)
  Disk.syncs_before_failure = 0
  expect commit(2) fails InDoubt { .. }
}

test "a damaged slot gives way to its copies, and if all are damaged that's reported" {
  commit_up_to(each(1, 2))
  (kept, first, at) = (shown(), each(0..slot_count), each(0, 4, 8, 24, slot_size - 1))
  flip(first * slot_size + at)
  expect open(to_write: false).head().page_count == kept and shown() == kept
  for index in 0..slot_count { flip(index * slot_size + at) }
  expect shown() fails Damaged { .. }
}

// Leaves a commit as a power cut does that comes after its sync, and before it's confirmed.
fn commit_unconfirmed(mark: u8) {
  before = io.read("db/pages.journal")
  commit(mark)
  var saved = io.read("db/pages.journal")
  start = (2 - open(to_write: false).slot.pair()) * slot_size
  saved[start..][..2 * slot_size].copy_from(before[start..][..2 * slot_size])
  io.save("db/pages.journal", saved)
}

test "a commit that returned survives a power cut and then damage to any one slot" {
  commit_up_to(each(1, 2))
  if each(true, false) { commit(3) } else { commit_unconfirmed(3) }
  Disk.restart(each(0..6))
  flip(each(0..slot_count) * slot_size + each(0, 8, slot_size - 1))
  expect shown() == 3
}

test "a commit that returned survives a power cut and then an old copy of any one slot" {
  commit_up_to(each(1, 2))
  before = io.read("db/pages.journal")
  commit_unconfirmed(3)
  var saved = io.read("db/pages.journal")
  start = each(0..slot_count) * slot_size
  saved[start..][..slot_size].copy_from(before[start..][..slot_size])
  io.save("db/pages.journal", saved)
  expect shown() == 3
}

test "a reader that can't write refuses a commit that a power cut could take back" {
  commit_up_to(each(1, 2))
  Disk.syncs_before_failure = 0
  expect commit(3) fails InDoubt { .. }
  Disk.syncs_before_failure = none
  expect open(to_write: false) fails Problem.unsettled
}

test "on a full disk, a commit whose sync failed is settled where it is, and then lasts" {
  commit_up_to(each(1, 2))
  Disk.syncs_before_failure = 0
  expect commit(3) fails InDoubt { .. }
  Disk.syncs_before_failure = none
  Fs.free_bytes = 0
  expect shown() == 3
  Disk.restart(each(0..6))
  expect shown() == 3
}

test "a power cut while a commit is settled on a full disk doesn't tear its last copy" {
  commit_up_to(each(1, 2))
  commit_unconfirmed(3)
  flip(each(0..slot_count) * slot_size)
  Fs.free_bytes = 0
  Disk.garbles_torn_writes = true
  Disk.power_loss_after = each(0..12)
  _ = open(to_write: true) catch _ {}
  Disk.restart(each(0..4))
  expect shown() == 3
}

test "a damaged body is reported" {
  create(1, "pages")
  flip(body_start)
  expect open(to_write: false).read_body() fails Damaged { .. }

  // It isn't copied into a new journal either.
  flip(0)
  expect open(to_write: true) fails Damaged { .. }
}
