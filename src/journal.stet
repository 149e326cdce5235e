// The file `pages.journal`, through which every commit goes. It's kept from one commit to the next,
// since writing over a file is many times quicker than making one.
//
//   two slots   each has a copy of the head, which says what the latest commit is
//   body        whole pages, while a large commit is being copied into the file `pages`
//
// A commit counts once its head has been synced to one slot, and the slots take turns at that, so a
// torn write never spoils the commit before. The head is then copied to the other slot, with no
// sync. So if the slots agree, the head is known to be on the disk, and a reader needn't sync it.
import crc
import io
import ./problems { Damaged, InDoubt }

pub const slot_size = 4096
const body_start = 2 * slot_size

//   slot   checksum (4 bytes), size (4), then 8 each for the sequence number, `room` and the
//          head's numbers, and then its patches
const stamp_size = 16
const patches_start = 56
pub const max_patch_bytes = slot_size - patches_start

// Of the catalog's `page_count` pages, the first `settled_count` are on the disk, apart from what's
// in the body and the patches.
pub data Head {
  page_count: Size,
  settled_count: Size,
  body: Body = Body {},
  patches: List<u8> = [],
}

pub data Body { size: Size = 0, checksum: u32 = 0 }

// `room` is how much of the file is known to have been synced. A block that's new to a file when
// its sync fails may never be saved, unless it's cut off and written again.
data Slot { sequence: Size, room: Size, head: Head }

pub type Journal { path: Path, file: io.File, slot: Slot }

// Returns none if there's no such file. It only writes if `to_write` is set.
pub fn Journal.open(folder: Path, to_write: Bool) -> Journal? {
  path: Path = "{folder}/pages.journal"
  file = open_file(path, to_write) catch io.Error { reason: :missing, .. } { return none }
  var saved = [u8(0); slot_size]
  if read_agreed_slot(file, edit saved) is some(size) and decoded(saved[..size]) is some(slot) {
    return Journal { path, file, slot }
  }

  // A commit was cut short, or a slot is damaged. Nobody may act on the head or show it while a
  // power cut could still take it back.
  slot = read_latest_slot(file)
  var journal = Journal { path, file, slot }
  if to_write {
    journal.save_again()
    _ = journal.confirm()
  } else {
    // That's all that a reader can do, but it's not enough if the writer's own sync failed.
    journal.file.sync()
    io.sync_parent(journal.path)
  }

  journal
}

// Returns true if there's a journal, and its latest commit isn't known to be on the disk.
pub fn is_in_doubt(folder: Path) -> Bool {
  file = io.open("{folder}/pages.journal") catch io.Error { reason: :missing, .. } { return false }
  var saved = [u8(0); slot_size]
  size = read_agreed_slot(file, edit saved) else return true
  decoded_numbers(saved[..size]) is none
}

// Makes a first commit, whose pages are all in `body`.
pub fn Journal.create(folder: Path, page_count: Size, body: [u8]) -> Journal {
  claim if succeeds { io.save_with returned _ }

  path: Path = "{folder}/pages.journal"
  described = Body { size: body.size, checksum: crc.crc32c(0, body) }
  head = Head { page_count, settled_count: 0, body: described }
  slot = Slot { sequence: 0, room: body_start, head }
  file = save(path, slot, body) catch cause {
    // A save can fail after the file has its name.
    io.remove(path) catch _ { fail InDoubt { cause } }
    fail cause
  }

  Journal { path, file, slot }
}

pub fn Journal.head(self) -> read Head { @slot.head }

pub fn Journal.read_body(self) -> List<u8> {
  described = @slot.head.body
  if @file.read_exact(body_start, described.size) is some(body)
      and crc.crc32c(0, body) == described.checksum {
    return body
  }

  fail Damaged { detail: "the journal has the wrong checksum" }
}

// Saves the pieces that `fill` adds, for the next commit to name as its body.
pub fn Journal.write_body<E>(
  edit self,
  fill: fn(fn([u8]) fails io.Error) fails E | io.Error,
) -> Body {
  require @head().body.size == 0
  claim if succeeds { last io.File.sync returned _ }

  if @file.size() > @slot.room { @file.resize(@slot.room) }
  var body = Body {}
  fill(piece => {
    @file.write_at(body_start + body.size, piece)
    body = Body { size: body.size + piece.size, checksum: crc.crc32c(body.checksum, piece) }
  })

  @file.sync()
  body
}

// Makes this the latest commit. If it fails with anything but InDoubt, the commit doesn't count.
pub fn Journal.commit(edit self, take head: Head) {
  require head.patches.size <= max_patch_bytes
  claim if succeeds { last io.File.sync returned _ }

  room = max(@slot.room, body_start + head.body.size)
  slot = Slot { sequence: @slot.sequence + 1, room, head }
  {
    @file.write_at(slot.offset(), slot.encoded())
    @file.sync()
  } catch cause {
    // The head may read back, or reach the disk later.
    @save_again() catch _ { fail InDoubt { cause } }
    fail cause
  }

  @slot = slot
  _ = @confirm()
}

// Copies a head that's on the disk to the other slot. If that fails, the next run just has to sync.
fn Journal.confirm(self) -> io.Error? {
  @file.write_at(slot_size - @slot.offset(), @slot.encoded()) catch cause { return cause }
  none
}

// After a sync that failed, or that may have, only a new copy of the file is known to be saved.
fn Journal.save_again(edit self) {
  body = @read_body()
  @slot.room = body_start
  @file = save(@path, @slot, body)
}

// It leaves the other slot empty, as the file's new name may not be on the disk until it returns.
fn save(path: Path, slot: Slot, body: [u8]) -> io.File {
  claim if succeeds { io.save_with returned _ }

  var slots = List.filled(body_start, u8(0))
  encoded = slot.encoded()
  slots[slot.offset()..][..encoded.size].copy_from(encoded)
  io.save_with(path, add => {
    add(slots)
    add(body)
  })

  open_file(path, to_write: true)
}

fn open_file(path: Path, to_write: Bool) -> io.File {
  if to_write { io.open_to_write(path, create: false) } else { io.open(path) }
}

// Reads the first slot and returns its size, if it starts as the second does.
fn read_agreed_slot(file: io.File, edit saved: [u8]) -> Size? {
  require saved.size == slot_size

  var stamp = [u8(0); stamp_size]
  if file.read_at(slot_size, edit stamp) < stamp_size { return none }
  size = Int(stamp.load_le32(4))
  if size > slot_size or file.read_at(0, edit saved[..size]) < size { return none }
  if saved.starts_with(stamp) { size } else { none }
}

// Reads the head without allocating, if it's known to be on the disk and has no body. Returns its
// page count, and where its patches start and end in `saved`.
pub fn peek(file: io.File, edit saved: [u8]) -> (Size, Size, Size)? {
  require saved.size == slot_size

  size = try read_agreed_slot(file, edit saved)
  (slot, _) = try decoded_numbers(saved[..size])
  if slot.head.body.size > 0 { none } else { (slot.head.page_count, patches_start, size) }
}

fn read_latest_slot(file: io.File) -> Slot {
  slots = file.read_exact(0, body_start) else fail Damaged { detail: "the journal is cut short" }
  valid = slots.chunks(slot_size).filter_map(saved => decoded(saved))
  valid.max_by(slot => slot.sequence)
    else fail Damaged { detail: "the journal has the wrong checksum" }
}

// Where it's synced.
fn Slot.offset(self) -> Size { @sequence % 2 * slot_size }

fn Slot.encoded(self) -> List<u8> {
  Head { page_count, settled_count, body, patches } = @head
  var saved = List<u8>()
  saved.reserve_exact(patches_start + patches.size)
  saved.put_le32(0)
  saved.put_le32(u32(patches_start + patches.size))
  for number in [@sequence, @room, page_count, settled_count, body.size, Size(body.checksum)] {
    saved.put_le_i64(number)
  }

  saved.extend(patches)
  saved.store_le32(0, crc.crc32c(0, saved[4..]))
  saved
}

fn decoded(saved: [u8]) -> Slot? {
  (slot, size) = try decoded_numbers(saved)
  Slot { ..slot, head: Head { ..slot.head, patches: saved[patches_start..size] } }
}

// Checks the whole slot, and returns it without its patches, and its size.
fn decoded_numbers(saved: [u8]) -> (Slot, Size)? {
  size = Int(try saved.le32(4))
  if not (patches_start <= size <= saved.size) { return none }
  if saved.load_le32(0) != crc.crc32c(0, saved[4..size]) { return none }
  var numbers = [Size(0); 6]
  for index in 0..6 { numbers[index] = try Size.of(saved.load_le64(8 + 8 * index)) }
  [sequence, room, page_count, settled_count, body_size, body_checksum] = numbers
  body = Body { size: body_size, checksum: try u32.of(body_checksum) }
  (Slot { sequence, room, head: Head { page_count, settled_count, body } }, size)
}
