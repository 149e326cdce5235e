// The file `pages`, as memory that's read in on demand, and changed all at once through the
// journal.
//
// An *address* is a position in the file. `locate` turns it into an *offset* in `bytes`, where each
// block that was read stays put. The first block is always there, at offset 0.
//
// A small commit is only a list of patches in the journal's head, each an address and the word that
// belongs there. They add up until the head is full. A large commit first syncs its new blocks past
// the end of the file, and its other blocks in the journal's body. Once its head is synced too, it
// copies those into their places.
//
// A block is only used if the ledger has its checksum. The ledger describes the blocks without
// their patches, so only a large commit changes it. Its own pages are blocks too.
import io
import ./blocks { Seal, block_header_size, page_size }
import ./journal { Head, Journal }
import ./ledger { Ledger }
import ./page_table { PageTable }
import ./patching
import ./problems { Damaged, InDoubt, Problem }

pub const address_bits = 40
const max_pages = (1 << address_bits) / page_size

// A multiple of 8.
pub type Address = Int where 0 <= it < 1 << address_bits

pub type Offset = Int where 0 <= it < 1 << 44

const max_write_size = 64 * page_size
const spill_pages = 256
const max_reserved_pages = 16_384

// What's in one page of `bytes`.
data Frame { number: Size, is_first: Bool, is_changed: Bool }

// The caller has to hold the folder's lock for as long as it has this.
pub type Pages {
  folder: Path,
  file: io.File,
  journal: Journal?,  // none until the first commit
  pub readonly count: Size,
  written_count: Size,  // the file has this many, which may include some that aren't committed
  pub readonly is_unfinished: Bool = false,  // a commit was cut short, and `recover` hasn't run
  pub readonly bytes: List<u8> = [],
  frames: List<Frame> = [],
  unrecorded: List<Seal> = [],         // what the ledger has yet to be told, oldest first
  table: PageTable = PageTable.new(),  // the frame of each block's first page
}

// Starts with no pages. Its first commit replaces whatever the file has.
pub fn Pages.new(folder: Path) -> Pages {
  file = io.open_to_write("{folder}/pages")
  Pages { folder, file, journal: none, count: 0, written_count: 0 }
}

// Returns none if nothing was committed in this format. A writer has to `recover` from any commit
// that was cut short. A reader writes nothing, so it also works on a full disk, and beside other
// readers.
pub fn Pages.open(folder: Path, to_write: Bool) -> Pages? {
  // The first block is checked like any other, unless the journal's body has it.
  claim if succeeds {
    Pages.fetch never called or Pages.admit(number: 0, offset: 0) returned _
  }

  // Nothing has shown yet that the journal belongs with these pages, so they're left as they are.
  claim never uses files except [files.read, io.open_to_write, Journal.open]

  log = try Journal.open(folder, to_write)
  path: Path = "{folder}/pages"
  file = (if to_write {
    io.open_to_write(path, create: false)
  } else {
    io.open(path)
  }) catch io.Error { reason: :missing, .. } {
    fail Damaged { detail: "the file of pages is missing" }
  }

  (count, settled_count) = (log.head().page_count, log.head().settled_count)
  size = file.size()
  if size < settled_count * page_size {
    fail Damaged { detail: "the file has {size / page_size} pages, and should have {count}" }
  }

  body = if log.head().body.size > 0 { log.read_body() } else { List<u8>() }
  is_unfinished = log.was_in_doubt or not body.is_empty() or size > settled_count * page_size
  var pages = Pages { folder, file, journal: log, count, written_count: count, is_unfinished }

  // The first block has to be read before the body is adopted, and the body may have the ledger.
  is_first_in_file = body.le64(0) != 0
  if is_first_in_file { _ = pages.fetch(0) }
  pages.adopt(body)
  if is_first_in_file { pages.admit(0, 0) }
  pages
}

// Finishes a commit that was cut short, or clears it away if it never counted. With a journal
// that's older than the pages, this destroys what's newer, so the whole catalog has to be checked
// first.
pub fn Pages.recover(edit self) {
  // A commit that never counted may have left blocks here, which a failed sync may have spoiled.
  settled_size = @log().head().settled_count * page_size
  if @file.size() > settled_size { @file.resize(settled_size) }
  if @log().head().body.size > 0 { @checkpoint() }
  @is_unfinished = false
}

pub inline fn Pages.locate(edit self, address: Address) -> Offset {
  // What has been read stays where it is, and as it is.
  claim if succeeds { (old @bytes).is_prefix_of(@bytes) }

  number = address / page_size
  (@table.get(number) else @load(number)) * page_size + address % page_size
}

// Returns true for a catalog in the second format. Its next commit vouches for every block as it
// is.
pub fn Pages.lacks_ledger(self) -> Bool { @journal is not none and @ledger() is none }

// Returns the number of each of the ledger's pages.
pub fn Pages.ledger_pages(edit self) -> List<Size> {
  current = @ledger() else return []
  current.page_numbers(edit self)
}

// Makes room for the pages that this many changes may read, so that `bytes` needn't move as it
// grows.
pub fn Pages.reserve_for(edit self, changes: Size) {
  @bytes.reserve_exact((min(min(@count, max_reserved_pages), 3 * changes) + 24) * page_size)
  if @count <= 64 * changes { @table.expect_keys_below(@count) }
}

// Returns true if that many bytes from this offset are all in one block.
pub inline fn Pages.has_room(self, offset: Size, size: Size) -> Bool {
  within = offset % page_size
  within + size <= page_size or within + size <= @block_at(offset - within).size
}

pub inline fn Pages.word(self, offset: Size) -> u64 { @bytes.load_le64(offset) }

pub inline fn Pages.set_word(edit self, offset: Size, word: u64) {
  @frames[offset / page_size].is_changed = true
  @bytes.store_le64(offset, word)
}

// The bytes have to be in one block, here and in `move`.
pub inline fn Pages.write(edit self, offset: Size, part: [u8]) {
  if part.is_empty() { return }  // Its offset may be just past the block.
  @frames[offset / page_size].is_changed = true
  @bytes[offset..offset + part.size].copy_from(part)
}

pub fn Pages.move(edit self, from: Size, to: Size, size: Size) {
  if size == 0 or from == to { return }
  @frames[to / page_size].is_changed = true
  @bytes.copy_items(from, to, size)
}

// Adds a block of zeros with this many pages, and returns the address after its header.
pub fn Pages.append(edit self, span: Size) -> Address {
  number = @count
  if number + span > max_pages { fail Problem.too_large }
  offset = @bytes.size
  @bytes.grow_by(span * page_size, 0)
  @bytes.store_le32(offset + 4, u32(span))
  @add_block(number, span)
  @count += span
  number * page_size + block_header_size
}

// Keeps a long run of appends from filling memory. Now and then it writes the new blocks, which
// don't count until the commit, and forgets all that it can. After that, only the first block is
// where it was.
pub fn Pages.spill(edit self) {
  if @journal is none or @count - @written_count < spill_pages { return }
  @frames[0].is_changed = true
  @seal_changed_blocks()
  @write_new_blocks()
  var kept = @changed_blocks()
  kept.sort_by_int(((_, offset)) => offset)
  @frames.clear()
  @table = PageTable.new()
  for (number, offset) in kept {
    size = @block_at(offset).size
    @bytes.copy_items(offset, @frames.size * page_size, size)
    @add_block(number, size / page_size)
  }

  @bytes.truncate(@frames.size * page_size)
}

// Makes the changes durable. If they couldn't then be copied out of the journal, this returns why.
// That isn't a failure, since the commit counts, and a caller who tried again would repeat it.
pub fn Pages.commit(take self) -> io.Error? {
  require not @is_unfinished

  // No change is reported as done until the journal has it, and one that it has isn't a failure.
  claim if succeeds {
    is_journaled()
      or (last Pages.patches returned some(found) and found == @journal?.head().patches)
  }

  claim if fails { not is_journaled() }

  // What the journal takes is the patches that were found, or the large commit that was prepared.
  claim before Journal.commit(_, head) {
    is_journaled()
      or (last Pages.patches returned some(found) and found == head.patches)
      or (last Pages.prepare_large_commit returned prepared and prepared == head)
  }

  // No committed page is overwritten or cut off until the journal has what will take its place.
  claim never uses files except [
    files.read,
    io.File.sync,
    Pages.write_blocks,
    Pages.discard_file,
    Journal.create,
    Journal.write_body,
    Journal.commit,
  ]

  claim before Pages.discard_file(_) { is_journaled() }
  claim before Pages.write_blocks(_, first) {
    is_journaled() or (@journal is some(log) and first >= log.head().page_count)
  }

  var pages = self
  if pages.journal is none {
    recorded = pages.update_ledger()
    var body = List<u8>()
    pages.each_piece_of_body(piece => body.extend(piece))
    pages.journal = Journal.create(pages.folder, pages.count, recorded, body)
    pages.discard_file() catch cause { return cause }
  } else if pages.patches() is some(patches) {
    head = Head { ..pages.settled_head(), patches }
    if head != pages.log().head() { pages.log().commit(head) }
    return none
  } else {
    head = pages.prepare_large_commit()
    pages.log().commit(head)
  }

  pages.checkpoint() catch cause { return cause }
  none
}

spec fn is_journaled() -> Bool { Journal.commit returned _ or Journal.create returned _ }

// A first commit replaces whatever the file has.
fn Pages.discard_file(self) { @file.resize(0) }

fn Pages.log(self) -> edit Journal { @journal else panic("there has been a commit") }

fn Pages.ledger(self) -> Ledger? { (try @journal).head().ledger }

// The head for these pages, with no body or patches.
fn Pages.settled_head(self) -> Head {
  Head { page_count: @count, settled_count: @count, ledger: @ledger() }
}

fn Pages.block_at(self, offset: Size) -> [u8] {
  @bytes[offset..][..Int(@bytes.load_le32(offset + 4)) * page_size]
}

fn Pages.add_frames(edit self, number: Size, span: Size, is_changed: Bool) {
  for index in 0..span {
    @frames.push(Frame { number, is_first: index == 0, is_changed })
  }
}

// Keeps track of a block that the file doesn't have as it is.
fn Pages.add_block(edit self, number: Size, span: Size) {
  @table.put(number, @frames.size)
  @add_frames(number, span, is_changed: true)
}

// Returns the index of the block's first frame.
fn Pages.load(edit self, number: Size) -> page_table.FrameIndex {
  claim if succeeds { (old @bytes).is_prefix_of(@bytes) }
  claim if succeeds {
    any Pages.fetch(number: fetched) returned offset {
      fetched == number
        and result == offset / page_size
        and Pages.admit(number: number, offset: offset) returned _
    }
  }

  offset = @fetch(number)
  @admit(number, offset)
  offset / page_size
}

// Reads a block that nothing can find until it's in the table, and returns its offset.
fn Pages.fetch(edit self, number: Size) -> Size {
  claim if succeeds {
    (old @bytes).is_prefix_of(@bytes) and result == old @bytes.size
  }

  claim if succeeds { blocks.is_sealed(@bytes[result..], number) }

  offset = @bytes.size
  blocks.read(@file, number, @written_count, edit @bytes) catch failure {
    @bytes.truncate(offset)
    fail failure
  }

  @add_frames(number, (@bytes.size - offset) / page_size, is_changed: false)
  offset
}

// Checks a fetched block against the ledger, unless this run wrote it, and lays its patches over
// it.
fn Pages.admit(edit self, number: Size, offset: Size) {
  require offset + block_header_size <= @bytes.size
  claim if succeeds { (old @bytes)[..offset].is_prefix_of(@bytes) }

  // An old copy of a committed block is never let in.
  claim if succeeds
      and old @journal is some(log)
      and log.head().ledger is not none
      and number < log.head().page_count {
    last Pages.recorded returned some(seal)
      and seal.number == number
      and seal.checksum == (old @bytes).load_le32(offset)
  }

  if number < @log().head().page_count and @recorded(number) is some(seal) {
    blocks.check_version(@bytes[offset..], seal)
  }

  size = @block_at(offset).size
  patching.apply(edit @bytes[offset..][..size], number, @log().head().patches)
  @table.put(number, offset / page_size)
}

// Returns none if there's no ledger.
fn Pages.recorded(edit self, number: Size) -> Seal? {
  claim if succeeds { (result is none) == ((old self).ledger() is none) }
  claim if succeeds and result is some(seal) { seal.number == number }
  claim if succeeds { (old @bytes).is_prefix_of(@bytes) }

  current = try @ledger()
  current.find(number, (page, index, _) => {
    offset = @locate_ledger_page(page)
    @word(ledger.seal_offset(offset, index))
  })
}

fn Pages.locate_ledger_page(edit self, seal: Seal) -> Size {
  // An old copy of one of the ledger's own pages is never let in either.
  claim if succeeds and (old @table).get(seal.number) is none {
    blocks.is_sealed(@bytes[result..], seal.number) and @bytes.load_le32(result) == seal.checksum
  }

  if @table.get(seal.number) is some(frame) { return frame * page_size }
  offset = @fetch(seal.number)
  blocks.check_version(@bytes[offset..], seal)
  @table.put(seal.number, offset / page_size)
  offset
}

// The ledger's own pages are blocks like any other.
Pages is ledger.Store {
  fn locate_page(edit self, seal: Seal) -> Size { @locate_ledger_page(seal) }

  fn add_page(edit self) -> (Size, Size) {
    place = (copy @count, copy @bytes.size)
    _ = @append(1)
    place
  }

  fn get_seal(self, offset: Size) -> Seal { Seal.of_word(@word(offset)) }
  fn set_seal(edit self, offset: Size, seal: Seal) { @set_word(offset, seal.word()) }
  fn seal_page(edit self, number: Size, offset: Size) -> Seal { @seal(number, offset) }
}

// Returns each changed block's number and offset, in the order of their numbers.
fn Pages.changed_blocks(self) -> List<(Size, Size)> {
  var changed = List<(Size, Size)>(), offset: Size = 0
  for index, frame in @frames {
    if frame.is_first { offset = index * page_size }
    if frame.is_changed and changed.last()?.1 != offset { changed.push((frame.number, offset)) }
  }

  changed.sort_by_int(((number, _)) => number)
  changed
}

fn Pages.seal(edit self, number: Size, offset: Size) -> Seal {
  seal = Seal { number, checksum: blocks.checksum(@block_at(offset), number) }
  @bytes.store_le32(offset, seal.checksum)
  seal
}

fn Pages.seal_changed_blocks(edit self) {
  for (number, offset) in @changed_blocks() {
    seal = @seal(number, offset)
    @unrecorded.push(seal)
  }
}

// Seals the changed blocks, and returns the ledger that has them all.
fn Pages.update_ledger(edit self) -> Ledger {
  if @lacks_ledger() { @list_every_block() }
  @seal_changed_blocks()
  (earlier, seals) = (@ledger(), @unrecorded.take())
  ledger.record_all(edit self, earlier, seals)
}

fn Pages.list_every_block(edit self) {
  var number: Size = 0
  while number < @log().head().page_count {
    block = @block_at(@locate(number * page_size))
    (sum, span) = (block.load_le32(0), block.size / page_size)
    @unrecorded.push(Seal { number, checksum: sum })
    number += span
  }
}

// Returns how the pages differ from the file, or none if this takes a large commit.
fn Pages.patches(edit self) -> List<u8>? {
  if @count != @log().head().page_count or @lacks_ledger() { return none }
  changed = @changed_blocks()
  if changed.size * 2 * patching.patch_size > journal.max_patch_bytes { return none }
  earlier = copy @log().head().patches
  var patches = List<u8>(), saved = List<u8>(), next_earlier: Size = 0
  for (number, offset) in changed {
    _ = @seal(number, offset)
    (start, block) = (number * page_size, @block_at(offset))
    patches.extend(earlier[next_earlier..patching.first_from(earlier, start)])
    next_earlier = patching.first_from(earlier, start + block.size)
    saved.clear()
    blocks.read(@file, number, @written_count, edit saved)
    if not patching.add_differences(edit patches, start, saved, block, journal.max_patch_bytes) {
      return none
    }
  }

  patches.extend(earlier[next_earlier..])
  if patches.size > journal.max_patch_bytes { none } else { patches }
}

// Syncs all that a large commit needs, and returns the head that will make it count.
fn Pages.prepare_large_commit(edit self) -> Head {
  claim if succeeds {
    last Journal.write_body returned written and written == result.body
  }

  claim if succeeds { journal.are_writes_synced() }
  claim before Journal.write_body(_, _) {
    not Pages.write_blocks called or last io.File.sync returned _
  }

  // The new head has no patches, so the blocks that have some are written too.
  patches = copy @log().head().patches
  var next: Size = 0
  while next < patches.size {
    start = Address(patches.load_le64(next))
    offset = @locate(start)
    @frames[offset / page_size].is_changed = true
    next = patching.first_from(patches, start + @block_at(offset).size)
  }

  recorded = @update_ledger()
  if @count > @log().head().page_count {
    @write_new_blocks()
    @file.sync()
  }

  var log = @journal.take() else panic("there has been a commit")
  body = log.write_body(add => @each_piece_of_body(add))
  @journal = log
  Head { ..@settled_head(), ledger: recorded, body }
}

// The body has the changed blocks in order, each after its number.
fn Pages.each_piece_of_body<E>(self, add: fn([u8]) fails E) {
  var piece = List<u8>()
  piece.reserve_exact(max_write_size + 2 * page_size)
  for (number, offset) in @changed_blocks() {
    piece.put_le_i64(number)
    piece.extend(@block_at(offset))
    if piece.size >= max_write_size {
      add(piece)
      piece.clear()
    }
  }

  if not piece.is_empty() { add(piece) }
}

// Takes a body's blocks in place of the file's.
fn Pages.adopt(edit self, body: [u8]) {
  var at: Size = 0
  while at < body.size {
    span = Size(body.load_le32(at + 8 + 4))
    @add_block(Size(body.load_le64(at)), span)
    @bytes.extend(body[at + 8..][..span * page_size])
    at += 8 + span * page_size
  }
}

// Nothing that's committed is past the old end of the file, so these needn't be in the journal.
// They have to be sealed already.
fn Pages.write_new_blocks(edit self) {
  committed_count = @log().head().page_count
  @write_blocks(committed_count)
  for edit frame in @frames {
    if frame.number >= committed_count { frame.is_changed = false }
  }

  @written_count = @count
}

// Writes the changed blocks from this page on, with neighbors in one write.
fn Pages.write_blocks(self, first: Size) {
  claim never uses files except [io.File.write_at]
  claim before io.File.write_at(_, at, _) { at >= first * page_size }

  var run = List<u8>(), run_start: Size = first * page_size
  run.reserve_exact(max_write_size)
  for (number, offset) in @changed_blocks() {
    if number < first { continue }
    if run_start + run.size != number * page_size or run.size >= max_write_size {
      if not run.is_empty() { @file.write_at(run_start, run) }
      run.clear()
      run_start = number * page_size
    }

    run.extend(@block_at(offset))
  }

  if not run.is_empty() { @file.write_at(run_start, run) }
}

// Copies the blocks of the journal's body into the file. It's safe to repeat this.
fn Pages.checkpoint(edit self) {
  claim before Journal.commit(_, _) {
    Pages.write_blocks(first: 0) returned _ and journal.are_writes_synced()
  }

  @write_blocks(0)
  @file.sync()

  // The catalog is the same whether or not this counts.
  head = @settled_head()
  @log().commit(head) catch InDoubt(doubt) { fail doubt.cause }
  for edit frame in @frames { frame.is_changed = false }
}
