import system { FakeDisk }

with Fs, Disk, FileInfo, FileControl = FakeDisk.new()

fn open(to_write: Bool) -> Journal { Journal.open("db", to_write) else panic("it was created") }
fn latest() -> Size { open(to_write: false).head().page_count }

// A commit is known by its page count. Its patches fill the slot, so that a write of it can tear.
fn head_of(mark: u8) -> Head {
  Head { page_count: mark, settled_count: 0, patches: List.filled(max_patch_bytes, mark) }
}

fn commit(mark: u8) {
  var journal = open(to_write: true)
  journal.commit(head_of(mark))
}

// Leaves `last` as the latest commit. Whether it's even decides which slot has it.
fn commit_up_to(last: u8) {
  io.make_folders("db")
  _ = Journal.create("db", 0, [])
  for mark in 1..=last { commit(mark) }
}

fn flip(at: Size) {
  var saved = io.read("db/pages.journal")
  saved[at] ^= 1
  io.save("db/pages.journal", saved)
}

test "a head and its body read back" {
  expect Journal.open("db", each(true, false)) is none
  commit_up_to(1)
  var journal = open(to_write: true)
  body = journal.write_body(add => for piece in ["one ", "two"] { add(piece) })
  journal.commit(Head { ..head_of(2), body })
  again = open(to_write: false)
  expect again.head() == Head { ..head_of(2), body } and again.read_body() == "one two".bytes
}

test "a commit takes one sync, and a reader takes none" {
  commit_up_to(1)
  Disk.syncs_before_failure = 1
  commit(2)
  expect latest() == 2
}

test "power cuts that garble what they tear never lose a commit that returned or was seen" {
  set_time_limit(120s)
  commit_up_to(each(1, 2))
  Disk.garbles_torn_writes = true
  var kept = latest()
  for mark in [u8(3), 4] {
    Disk.power_loss_after = each(0..8)
    {
      commit(mark)
      kept = mark
    } catch _ {}

    Disk.restart(each(0..6))
    expect latest() == kept or latest() == mark
    kept = latest()
  }
}

test "a commit counts exactly if it returns, whichever one change to the disk fails" {
  commit_up_to(2)
  Fs.failing_changes = [each(0..4)]
  expected = {
    commit(3)
    3
  } catch io.Error(_) {
    2
  }

  Fs.failing_changes = []
  expect latest() == expected
  Disk.restart(each(0..3))
  expect latest() == expected
}

test "a commit says so if it can neither sync its head nor take it back" {
  commit_up_to(1)
  Disk.syncs_before_failure = 0
  expect commit(2) fails InDoubt { .. }
}

test "a damaged slot gives way to its copy, and two are reported" {
  commit_up_to(each(1, 2))
  kept = latest()
  (first, at) = (each(0, slot_size), each(0, 4, 8, 24, slot_size - 1))
  flip(first + at)
  expect latest() == kept
  flip(slot_size - first + at)
  expect latest() fails Damaged { .. }
}

test "a damaged body is reported" {
  io.make_folders("db")
  _ = Journal.create("db", 1, "pages")
  flip(body_start)
  expect open(to_write: false).read_body() fails Damaged { .. }
  expect open(to_write: true) fails Damaged { .. }
}
