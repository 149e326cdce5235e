// The file `pages.journal`, through which every commit goes. It's kept from one commit to the next,
// since writing over a file is many times quicker than making one.
//
//   four slots   each has a copy of the head, which says what the latest commit is
//   body         whole pages, while a large commit is being copied into the file `pages`
//
// A commit counts once its head has been synced to a pair of slots, so that damage to one can't
// lose it. The two pairs take turns at that, so a torn write never spoils the commit before. The
// head is then *confirmed*, by copying it to the other pair with no sync. So if both pairs have the
// head, it's known to be on the disk, and a reader needn't sync it.
//
// The second format had one slot in place of each pair. A writer converts it when it's opened.
import crc
import io
import ./access
import ./blocks { Seal }
import ./ledger { Ledger, Levels }
import ./problems { Damaged, InDoubt, Problem }

pub const slot_size = 4096
const slot_count = 4
const body_start = slot_count * slot_size
const second_format_body_start = 2 * slot_size

//   slot   checksum (4 bytes), size (4), then 8 each for the sequence number, `room`, the two page
//          counts and the body's size, the body's checksum (4), the format (2), the ledger's
//          levels (2) and top seal (8), and the patches. The second format had no top seal.
const todays_format = 3
const second_format = 0
const stamp_size = 16
const second_format_patches_start = 56
const patches_start = 64
pub const max_patch_bytes = slot_size - patches_start

// Of the catalog's `page_count` pages, the first `settled_count` are on the disk, apart from what's
// in the body and the patches. `ledger` is none until a catalog in the second format is changed.
pub data Head {
  page_count: Size,
  settled_count: Size,
  ledger: Ledger? = none,
  body: Body = Body {},
  patches: List<u8> = [],
}

pub data Body { size: Size = 0, checksum: u32 = 0 }

// `room` is how much of the file is known to have been synced. A block that's new to a file when
// its sync fails may never be saved, unless it's cut off and written again.
data Slot { sequence: Size, room: Size, head: Head, is_second_format: Bool = false }

pub type Journal {
  folder: Path,
  file: io.File,
  slot: Slot,
  pub readonly was_in_doubt: Bool = false,  // its slots differed when it was opened
}

// Returns none if there's no such file. It only writes if `to_write` is set, and without that it
// refuses a head that isn't confirmed.
pub fn Journal.open(folder: Path, to_write: Bool) -> Journal? {
  claim if not to_write { Journal.settle never called }
  claim if succeeds and result is none { open_file failed io.Error { reason: :missing, .. } }

  // Nobody gets a head that isn't known to be on the disk.
  claim if succeeds and result is some(journal) {
    Journal.settle returned _
      or (last read_slots returned copies and is_confirmed(journal.slot, copies))
  }

  file = open_file(folder, to_write) catch io.Error { reason: :missing, .. } { return none }
  copies = read_slots(file)
  var journal = Journal { folder, file, slot: latest(copies), was_in_doubt: not all_agree(copies) }

  // If the slots differ, a commit was cut short, or one of them is damaged. Nobody may act on the
  // head or show it while a power cut could still take it back. A reader's sync wouldn't do, since
  // what a failed sync lost still reads back, and no later sync saves it.
  if to_write {
    if journal.slot.is_second_format or journal.was_in_doubt { journal.settle(copies) }
  } else if not is_confirmed(journal.slot, copies) {
    fail Problem.unsettled
  }

  journal
}

// Returns true if there's a journal, and one of its slots doesn't have the latest commit.
pub fn is_in_doubt(folder: Path) -> Bool {
  file = io.open(path_in(folder)) catch io.Error { reason: :missing, .. } { return false }
  not all_agree(read_slots(file))
}

// Makes a first commit, whose pages are all in `body`. Whoever may use `pages` may use the journal.
pub fn Journal.create(folder: Path, page_count: Size, ledger: Ledger?, body: [u8]) -> Journal {
  claim if succeeds { io.rename(durable: true) returned _ }

  described = Body { size: body.size, checksum: crc.crc32c(0, body) }
  head = Head { page_count, settled_count: 0, ledger, body: described }
  slot = Slot { sequence: 0, room: body_start, head }
  file = save(folder, like: "{folder}/pages", slot, body) catch io.Error(cause) {
    // A save can fail after the file has its name.
    io.remove(path_in(folder)) catch _ { fail InDoubt { cause } }
    fail cause
  }

  journal = Journal { folder, file, slot }
  _ = journal.confirm()
  journal
}

pub fn Journal.head(self) -> read Head { @slot.head }

pub fn Journal.read_body(self) -> List<u8> {
  described = @slot.head.body
  start = if @slot.is_second_format { second_format_body_start } else { body_start }
  if @file.read_exact(start, described.size) is some(body)
      and crc.crc32c(0, body) == described.checksum {
    return body
  }

  fail Damaged { detail: "the journal has the wrong checksum" }
}

// Saves the pieces that `fill` adds, for the next commit to name as its body.
pub fn Journal.write_body<E>(
  edit self,
  fill: fn(fn([u8]) fails io.Error) fails E | io.Error,
) -> Body {
  require @head().body.size == 0
  claim if succeeds { last io.File.sync returned _ }

  if @file.size() > @slot.room { @file.resize(@slot.room) }
  var body = Body {}
  fill(piece => {
    @file.write_at(body_start + body.size, piece)
    body = Body { size: body.size + piece.size, checksum: crc.crc32c(body.checksum, piece) }
  })

  @file.sync()
  body
}

// Each write has been followed by a sync of its file.
pub spec fn are_writes_synced() -> Bool {
  after io.File.write_at(written, _, _) returned _ {
    any io.File.sync(synced) returned _ { synced.name == written.name }
  }
}

// Makes this the latest commit. If it fails with anything but InDoubt, the commit doesn't count.
pub fn Journal.commit(edit self, take head: Head) {
  require head.patches.size <= max_patch_bytes

  // It returns only once this head has been written to a pair of slots, and synced after that.
  claim if succeeds { last io.File.sync returned _ and @head() == head }
  claim before io.File.sync(_) {
    any write_pair(_, written, first) returned _ {
      written.head == head
        and written.sequence > (old @slot).sequence
        and first != (old @slot).pair()
    }
  }

  // The pair that has the commit before is left alone until then.
  claim before Journal.confirm(_) {
    last io.File.sync returned _ or Journal.save_again returned _
  }

  room = max(@slot.room, body_start + head.body.size)
  slot = Slot { sequence: @slot.sequence + 1, room, head }
  {
    write_pair(@file, slot, slot.pair())
    @file.sync()
  } catch cause {
    // The head may read back, or reach the disk later.
    @save_again() catch _ { fail InDoubt { cause } }
    _ = @confirm()
    fail cause
  }

  @slot = slot
  _ = @confirm()
}

// Copies a head that's on the disk to the other pair. If that fails, the next run has to settle it.
fn Journal.confirm(self) -> io.Error? {
  write_pair(@file, @slot, 2 - @slot.pair()) catch cause { return cause }
  none
}

fn write_pair(file: io.File, slot: Slot, first: Size) {
  claim if succeeds {
    every index in first..first + 2 {
      any io.File.write_at(_, at, saved) returned _ {
        at == index * slot_size and saved == slot.encoded()
      }
    }
  }

  encoded = slot.encoded()
  file.write_at(first * slot_size, encoded)
  file.write_at((first + 1) * slot_size, encoded)
}

// Makes sure that the head is on the disk twice, and confirms it. `copies` is what the slots have.
fn Journal.settle(edit self, copies: [Slot?]) {
  claim if succeeds {
    Journal.save_again returned _ or Journal.rewrite_pair returned _
  }

  claim before Journal.confirm(_) {
    Journal.save_again returned _ or Journal.rewrite_pair returned _
  }

  is_second_format = copy @slot.is_second_format
  @save_again() catch failure {
    needs_no_copy = failure is io.Error { reason: :full | :denied, .. } | Problem(:cant_keep_access)
    if not needs_no_copy or is_second_format { fail failure }
    @rewrite_pair(copies)
  }

  _ = @confirm()
}

// This needs no room on the disk and no right to write the folder, and keeps the owner. It writes
// one slot at a time, and a sound one last, so that a torn write always leaves a copy.
fn Journal.rewrite_pair(edit self, copies: [Slot?]) {
  claim before io.File.write_at(_, _, _) { are_writes_synced() }
  claim if succeeds { io.File.write_at called and are_writes_synced() }

  @file = open_file(@folder, to_write: true)
  first = @slot.pair()
  for index in if copies[first] == @slot { [first + 1, first] } else { [first, first + 1] } {
    @file.write_at(index * slot_size, @slot.encoded())
    @file.sync()
  }

  io.sync_parent(path_in(@folder))
}

// After a sync that failed, or that may have, only a new copy of the file is known to be saved.
fn Journal.save_again(edit self) {
  claim if succeeds { io.rename(durable: true) returned _ }

  body = @read_body()
  slot = Slot { ..@slot, room: body_start, is_second_format: false }
  @file = save(@folder, like: path_in(@folder), slot, body)
  @slot = slot
}

// It leaves the other pair empty, as the file's new name may not be on the disk until it returns.
fn save(folder: Path, like: Path, slot: Slot, body: [u8]) -> io.File {
  claim if succeeds { io.rename(durable: true) returned _ }

  var slots = List.filled(body_start, u8(0))
  encoded = slot.encoded()
  for index in [slot.pair(), slot.pair() + 1] {
    slots[index * slot_size..][..encoded.size].copy_from(encoded)
  }

  access.save_like(like, path_in(folder), draft: "{folder}/.pages.journal.draft", [slots, body])
  open_file(folder, to_write: true)
}

fn path_in(folder: Path) -> Path { "{folder}/pages.journal" }

fn open_file(folder: Path, to_write: Bool) -> io.File {
  path = path_in(folder)
  if to_write { io.open_to_write(path, create: false) } else { io.open(path) }
}

// Reads the first slot and returns its size, if all the others start as it does.
fn read_agreed_slot(file: io.File, edit saved: [u8]) -> Size? {
  require saved.size == slot_size

  var stamp = [u8(0); stamp_size]
  if file.read_at(slot_size, edit stamp) < stamp_size { return none }
  size = Int(stamp.load_le32(4))
  if size > slot_size or file.read_at(0, edit saved[..size]) < size { return none }
  if not saved.starts_with(stamp) { return none }
  for index in 2..slot_count {
    if file.read_at(index * slot_size, edit stamp) < stamp_size or not saved.starts_with(stamp) {
      return none
    }
  }

  size
}

// Reads the head without allocating, if it's known to be on the disk and has no body. Returns it
// without its patches, and the part of `saved` that has those.
pub fn peek(file: io.File, edit saved: [u8]) -> (Head, Size, Size)? {
  require saved.size == slot_size

  size = try read_agreed_slot(file, edit saved)
  (slot, start, end) = try decoded_numbers(saved[..size])
  if slot.head.body.size > 0 { none } else { (slot.head, start, end) }
}

// Returns what each slot has, or none for one that's spoiled. Each of the second format's two
// slots counts twice.
fn read_slots(file: io.File) -> List<Slot?> {
  var copies = List<Slot?>()
  for index in 0..slot_count {
    saved = file.read_exact(index * slot_size, slot_size)
      else fail Damaged { detail: "the journal is cut short" }

    copies.push(decoded(saved))
    if copies is [even, odd] and copies.any(held => held?.is_second_format == true) {
      return [even, even, odd, odd]
    }
  }

  copies
}

fn latest(copies: [Slot?]) -> Slot {
  copies.filter_map(held => held).max_by(slot => slot.sequence)
    else fail Damaged { detail: "the journal has the wrong checksum" }
}

fn all_agree(copies: [Slot?]) -> Bool { copies.all(held => held is not none and held == copies[0]) }

fn is_confirmed(slot: Slot, copies: [Slot?]) -> Bool { copies[2 - slot.pair()..][..2].has(slot) }

// The first of the two slots that it's synced to.
fn Slot.pair(self) -> Size { @sequence % 2 * 2 }

fn Slot.encoded(self) -> List<u8> {
  Head { page_count, settled_count, ledger: held, body, patches } = @head
  var saved = List<u8>()
  saved.reserve_exact(patches_start + patches.size)
  saved.put_le32(0)
  saved.put_le32(u32(patches_start + patches.size))
  for number in [@sequence, @room, page_count, settled_count, body.size] {
    saved.put_le_i64(number)
  }

  saved.put_le32(body.checksum)
  saved.put_le16(todays_format)
  saved.put_le16(u16(held?.levels else 0))
  saved.put_le64(held?.top.word() else 0)
  saved.extend(patches)
  saved.store_le32(0, crc.crc32c(0, saved[4..]))
  saved
}

fn decoded(saved: [u8]) -> Slot? {
  (slot, start, end) = try decoded_numbers(saved)
  Slot { ..slot, head: Head { ..slot.head, patches: saved[start..end] } }
}

// Checks the whole slot, and returns it without its patches, and where those start and end.
fn decoded_numbers(saved: [u8]) -> (Slot, Size, Size)? {
  (size, version) = (Int(try saved.le32(4)), try saved.le16(52))
  is_second_format = version == second_format
  start = if is_second_format { second_format_patches_start } else { patches_start }
  if not (is_second_format or version == todays_format) or not (start <= size <= saved.size) {
    return none
  }

  if saved.load_le32(0) != crc.crc32c(0, saved[4..size]) { return none }
  var numbers = [Size(0); 5]
  for index in 0..5 { numbers[index] = try Size.of(saved.load_le64(8 + 8 * index)) }
  [sequence, room, page_count, settled_count, body_size] = numbers
  body = Body { size: body_size, checksum: saved.load_le32(48) }
  var head = Head { page_count, settled_count, body }
  if not is_second_format and Levels.of(saved.load_le16(54)) is some(levels) {
    head.ledger = Ledger { top: Seal.of_word(saved.load_le64(56)), levels }
  }

  (Slot { sequence, room, head, is_second_format }, start, size)
}
