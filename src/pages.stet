// The file `pages`, as memory that's read in on demand. Changes stay in that memory until
// pages/commit.stet saves them all at once.
//
// An *address* is a position in the file. `locate` turns it into an *offset* in `bytes`, where each
// block that was read stays put. The first block is always there, at offset 0.
//
// A block is only used if the ledger has its checksum, and it then has its patches laid over it.
part pages/commit

import io
import ./blocks { Seal, block_header_size, page_size }
import ./journal { Head, Journal }
import ./ledger { Ledger }
import ./page_table { PageTable }
import ./patching
import ./problems { Damaged, InDoubt, Problem }

pub const address_bits = 40
const max_pages = (1 << address_bits) / page_size

// A multiple of 8.
pub type Address = Int where 0 <= it < 1 << address_bits

pub type Offset = Int where 0 <= it < 1 << 44

const max_reserved_pages = 16_384

// What's in one page of `bytes`.
data Frame { number: Size, is_first: Bool, is_changed: Bool }

// The caller has to hold the folder's lock for as long as it has this.
pub type Pages {
  folder: Path,
  file: io.File,
  journal: Journal?,  // none until the first commit
  pub readonly count: Size,
  written_count: Size,  // the file has this many, which may include some that aren't committed
  pub readonly is_unfinished: Bool = false,  // a commit was cut short, and `recover` hasn't run
  pub readonly bytes: List<u8> = [],
  frames: List<Frame> = [],
  unrecorded: List<Seal> = [],         // what the ledger has yet to be told, oldest first
  table: PageTable = PageTable.new(),  // the frame of each block's first page
}

// Starts with no pages. Its first commit replaces whatever the file has.
pub fn Pages.new(folder: Path) -> Pages {
  file = io.open_to_write("{folder}/pages")
  Pages { folder, file, journal: none, count: 0, written_count: 0 }
}

// Returns none if nothing was committed in this format. A writer has to `recover` from any commit
// that was cut short. A reader writes nothing, so it also works on a full disk, and beside other
// readers.
pub fn Pages.open(folder: Path, to_write: Bool) -> Pages? {
  // The first block is checked like any other, unless the journal's body has it.
  claim if succeeds {
    Pages.fetch never called or Pages.admit(number: 0, offset: 0) returned _
  }

  // Nothing has shown yet that the journal belongs with these pages, so they're left as they are.
  claim never uses files except [files.read, io.open_to_write, Journal.open]

  log = try Journal.open(folder, to_write)
  path: Path = "{folder}/pages"
  file = (if to_write {
    io.open_to_write(path, create: false)
  } else {
    io.open(path)
  }) catch io.Error { reason: :missing, .. } {
    fail Damaged { detail: "the file of pages is missing" }
  }

  (count, settled_count) = (log.head().page_count, log.head().settled_count)
  size = file.size()
  if size < settled_count * page_size {
    fail Damaged { detail: "the file has {size / page_size} pages, and should have {count}" }
  }

  body = if log.head().body.size > 0 { log.read_body() } else { List<u8>() }
  is_unfinished = log.was_in_doubt or not body.is_empty() or size > settled_count * page_size
  var pages = Pages { folder, file, journal: log, count, written_count: count, is_unfinished }

  // The first block has to be read before the body is adopted, and the body may have the ledger.
  is_first_in_file = body.le64(0) != 0
  if is_first_in_file { _ = pages.fetch(0) }
  pages.adopt(body)
  if is_first_in_file { pages.admit(0, 0) }
  pages
}

pub inline fn Pages.locate(edit self, address: Address) -> Offset {
  // What has been read stays where it is, and as it is.
  claim if succeeds { (old @bytes).is_prefix_of(@bytes) }

  number = address / page_size
  (@table.get(number) else @load(number)) * page_size + address % page_size
}

// Returns true for a catalog in the second format. Its next commit vouches for every block as it
// is.
pub fn Pages.lacks_ledger(self) -> Bool { @journal is not none and @ledger() is none }

// Returns the number of each of the ledger's pages.
pub fn Pages.ledger_pages(edit self) -> List<Size> {
  current = @ledger() else return []
  current.page_numbers(edit self)
}

// Makes room for the pages that this many changes may read, so that `bytes` needn't move as it
// grows.
pub fn Pages.reserve_for(edit self, changes: Size) {
  @bytes.reserve_exact((min(min(@count, max_reserved_pages), 3 * changes) + 24) * page_size)
  if @count <= 64 * changes { @table.expect_keys_below(@count) }
}

// Returns true if that many bytes from this offset are all in one block.
pub inline fn Pages.has_room(self, offset: Size, size: Size) -> Bool {
  within = offset % page_size
  within + size <= page_size or within + size <= @block_at(offset - within).size
}

pub inline fn Pages.word(self, offset: Size) -> u64 { @bytes.load_le64(offset) }

pub inline fn Pages.set_word(edit self, offset: Size, word: u64) {
  @frames[offset / page_size].is_changed = true
  @bytes.store_le64(offset, word)
}

// The bytes have to be in one block, here and in `move`.
pub inline fn Pages.write(edit self, offset: Size, part: [u8]) {
  if part.is_empty() { return }  // Its offset may be just past the block.
  @frames[offset / page_size].is_changed = true
  @bytes[offset..offset + part.size].copy_from(part)
}

pub fn Pages.move(edit self, from: Size, to: Size, size: Size) {
  if size == 0 or from == to { return }
  @frames[to / page_size].is_changed = true
  @bytes.copy_items(from, to, size)
}

// Adds a block of zeros with this many pages, and returns the address after its header.
pub fn Pages.append(edit self, span: Size) -> Address {
  number = @count
  if number + span > max_pages { fail Problem.too_large }
  offset = @bytes.size
  @bytes.grow_by(span * page_size, 0)
  @bytes.store_le32(offset + 4, u32(span))
  @add_block(number, span)
  @count += span
  number * page_size + block_header_size
}

fn Pages.log(self) -> edit Journal { @journal else panic("there has been a commit") }

fn Pages.ledger(self) -> Ledger? { (try @journal).head().ledger }

fn Pages.block_at(self, offset: Size) -> [u8] {
  @bytes[offset..][..Int(@bytes.load_le32(offset + 4)) * page_size]
}

fn Pages.add_frames(edit self, number: Size, span: Size, is_changed: Bool) {
  for index in 0..span {
    @frames.push(Frame { number, is_first: index == 0, is_changed })
  }
}

// Keeps track of a block that the file doesn't have as it is.
fn Pages.add_block(edit self, number: Size, span: Size) {
  @table.put(number, @frames.size)
  @add_frames(number, span, is_changed: true)
}

// Returns the index of the block's first frame.
fn Pages.load(edit self, number: Size) -> page_table.FrameIndex {
  claim if succeeds { (old @bytes).is_prefix_of(@bytes) }
  claim if succeeds {
    any Pages.fetch(number: fetched) returned offset {
      fetched == number
        and result == offset / page_size
        and Pages.admit(number: number, offset: offset) returned _
    }
  }

  offset = @fetch(number)
  @admit(number, offset)
  offset / page_size
}

// Reads a block that nothing can find until it's in the table, and returns its offset.
fn Pages.fetch(edit self, number: Size) -> Size {
  claim if succeeds {
    (old @bytes).is_prefix_of(@bytes) and result == old @bytes.size
  }

  claim if succeeds { blocks.is_sealed(@bytes[result..], number) }

  offset = @bytes.size
  blocks.read(@file, number, @written_count, edit @bytes) catch failure {
    @bytes.truncate(offset)
    fail failure
  }

  @add_frames(number, (@bytes.size - offset) / page_size, is_changed: false)
  offset
}

// Checks a fetched block against the ledger, unless this run wrote it, and lays its patches over
// it.
fn Pages.admit(edit self, number: Size, offset: Size) {
  require offset + block_header_size <= @bytes.size
  claim if succeeds { (old @bytes)[..offset].is_prefix_of(@bytes) }

  // An old copy of a committed block is never let in.
  claim if succeeds
      and old @journal is some(log)
      and log.head().ledger is not none
      and number < log.head().page_count {
    last Pages.recorded returned some(seal)
      and seal.number == number
      and seal.checksum == (old @bytes).load_le32(offset)
  }

  if number < @log().head().page_count and @recorded(number) is some(seal) {
    blocks.check_version(@bytes[offset..], seal)
  }

  size = @block_at(offset).size
  patching.apply(edit @bytes[offset..][..size], number, @log().head().patches)
  @table.put(number, offset / page_size)
}

// Returns none if there's no ledger.
fn Pages.recorded(edit self, number: Size) -> Seal? {
  claim if succeeds { (result is none) == ((old self).ledger() is none) }
  claim if succeeds and result is some(seal) { seal.number == number }
  claim if succeeds { (old @bytes).is_prefix_of(@bytes) }

  current = try @ledger()
  current.find(number, (page, index, _) => {
    offset = @locate_ledger_page(page)
    @word(ledger.seal_offset(offset, index))
  })
}

fn Pages.locate_ledger_page(edit self, seal: Seal) -> Size {
  // An old copy of one of the ledger's own pages is never let in either.
  claim if succeeds and (old @table).get(seal.number) is none {
    blocks.is_sealed(@bytes[result..], seal.number) and @bytes.load_le32(result) == seal.checksum
  }

  if @table.get(seal.number) is some(frame) { return frame * page_size }
  offset = @fetch(seal.number)
  blocks.check_version(@bytes[offset..], seal)
  @table.put(seal.number, offset / page_size)
  offset
}

// The ledger's own pages are blocks like any other.
Pages is ledger.Store {
  fn locate_page(edit self, seal: Seal) -> Size { @locate_ledger_page(seal) }

  fn add_page(edit self) -> (Size, Size) {
    place = (copy @count, copy @bytes.size)
    _ = @append(1)
    place
  }

  fn get_seal(self, offset: Size) -> Seal { Seal.of_word(@word(offset)) }
  fn set_seal(edit self, offset: Size, seal: Seal) { @set_word(offset, seal.word()) }
  fn seal_page(edit self, number: Size, offset: Size) -> Seal { @seal(number, offset) }
}

fn Pages.seal(edit self, number: Size, offset: Size) -> Seal {
  seal = Seal { number, checksum: blocks.checksum(@block_at(offset), number) }
  @bytes.store_le32(offset, seal.checksum)
  seal
}
