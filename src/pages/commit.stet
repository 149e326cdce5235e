// Saves the changed pages through the journal, and finishes a commit that was cut short.
//
// A small commit is only a list of patches in the journal's head. They add up until the head is
// full. A large commit first syncs its new blocks past the end of the file, and its other blocks in
// the journal's body. Once its head is synced too, it copies those into their places.
//
// The ledger describes the blocks without their patches, so only a large commit changes it.
part of pages

const max_write_size = 64 * page_size
const spill_pages = 256

// Makes the changes durable. If they couldn't then be copied out of the journal, this returns why.
// That isn't a failure, since the commit counts, and a caller who tried again would repeat it.
pub fn Pages.commit(take self) -> io.Error? {
  require not @is_unfinished

  // No change is reported as done until the journal has it, and one that it has isn't a failure.
  claim if succeeds {
    is_journaled()
      or (last Pages.patches returned some(found) and found == @journal?.head().patches)
  }

  claim if fails { not is_journaled() }

  // What the journal takes is the patches that were found, or the large commit that was prepared.
  claim before Journal.commit(_, head) {
    is_journaled()
      or (last Pages.patches returned some(found) and found == head.patches)
      or (last Pages.prepare_large_commit returned prepared and prepared == head)
  }

  // No committed page is overwritten or cut off until the journal has what will take its place.
  claim never uses files except [
    files.read,
    io.File.sync,
    Pages.write_blocks,
    Pages.discard_file,
    Journal.create,
    Journal.write_body,
    Journal.commit,
  ]

  claim before Pages.discard_file(_) { is_journaled() }
  claim before Pages.write_blocks(_, first) {
    is_journaled() or (@journal is some(log) and first >= log.head().page_count)
  }

  var pages = self
  if pages.journal is none {
    recorded = pages.update_ledger()
    var body = List<u8>()
    pages.each_piece_of_body(piece => body.extend(piece))
    pages.journal = Journal.create(pages.folder, pages.count, recorded, body)
    pages.discard_file() catch cause { return cause }
  } else if pages.patches() is some(patches) {
    head = Head { ..pages.settled_head(), patches }
    if head != pages.log().head() { pages.log().commit(head) }
    return none
  } else {
    head = pages.prepare_large_commit()
    pages.log().commit(head)
  }

  pages.checkpoint() catch cause { return cause }
  none
}

spec fn is_journaled() -> Bool { Journal.commit returned _ or Journal.create returned _ }

// A first commit replaces whatever the file has.
fn Pages.discard_file(self) { @file.resize(0) }

// Finishes a commit that was cut short, or clears it away if it never counted. With a journal
// that's older than the pages, this destroys what's newer, so the whole catalog has to be checked
// first.
pub fn Pages.recover(edit self) {
  // A commit that never counted may have left blocks here, which a failed sync may have spoiled.
  settled_size = @log().head().settled_count * page_size
  if @file.size() > settled_size { @file.resize(settled_size) }
  if @log().head().body.size > 0 { @checkpoint() }
  @is_unfinished = false
}

// Keeps a long run of appends from filling memory. Now and then it writes the new blocks, which
// don't count until the commit, and forgets all that it can. After that, only the first block is
// where it was.
pub fn Pages.spill(edit self) {
  if @journal is none or @count - @written_count < spill_pages { return }
  @frames[0].is_changed = true
  @seal_changed_blocks()
  @write_new_blocks()
  var kept = @changed_blocks()
  kept.sort_by_int(((_, offset)) => offset)
  @frames.clear()
  @table = PageTable.new()
  for (number, offset) in kept {
    size = @block_at(offset).size
    @bytes.copy_items(offset, @frames.size * page_size, size)
    @add_block(number, size / page_size)
  }

  @bytes.truncate(@frames.size * page_size)
}

// The head for these pages, with no body or patches.
fn Pages.settled_head(self) -> Head {
  Head { page_count: @count, settled_count: @count, ledger: @ledger() }
}

// Returns each changed block's number and offset, in the order of their numbers.
fn Pages.changed_blocks(self) -> List<(Size, Size)> {
  var changed = List<(Size, Size)>(), offset: Size = 0
  for index, frame in @frames {
    if frame.is_first { offset = index * page_size }
    if frame.is_changed and changed.last()?.1 != offset { changed.push((frame.number, offset)) }
  }

  changed.sort_by_int(((number, _)) => number)
  changed
}

fn Pages.seal_changed_blocks(edit self) {
  for (number, offset) in @changed_blocks() {
    seal = @seal(number, offset)
    @unrecorded.push(seal)
  }
}

// Seals the changed blocks, and returns the ledger that has them all.
fn Pages.update_ledger(edit self) -> Ledger {
  if @lacks_ledger() { @list_every_block() }
  @seal_changed_blocks()
  (earlier, seals) = (@ledger(), @unrecorded.take())
  ledger.record_all(edit self, earlier, seals)
}

fn Pages.list_every_block(edit self) {
  var number: Size = 0
  while number < @log().head().page_count {
    block = @block_at(@locate(number * page_size))
    (sum, span) = (block.load_le32(0), block.size / page_size)
    @unrecorded.push(Seal { number, checksum: sum })
    number += span
  }
}

// Returns how the pages differ from the file, or none if this takes a large commit.
fn Pages.patches(edit self) -> List<u8>? {
  if @count != @log().head().page_count or @lacks_ledger() { return none }
  changed = @changed_blocks()
  if changed.size * 2 * patching.patch_size > journal.max_patch_bytes { return none }
  earlier = copy @log().head().patches
  var patches = List<u8>(), saved = List<u8>(), next_earlier: Size = 0
  for (number, offset) in changed {
    _ = @seal(number, offset)
    (start, block) = (number * page_size, @block_at(offset))
    patches.extend(earlier[next_earlier..patching.first_from(earlier, start)])
    next_earlier = patching.first_from(earlier, start + block.size)
    saved.clear()
    blocks.read(@file, number, @written_count, edit saved)
    if not patching.add_differences(edit patches, start, saved, block, journal.max_patch_bytes) {
      return none
    }
  }

  patches.extend(earlier[next_earlier..])
  if patches.size > journal.max_patch_bytes { none } else { patches }
}

// Syncs all that a large commit needs, and returns the head that will make it count.
fn Pages.prepare_large_commit(edit self) -> Head {
  claim if succeeds {
    last Journal.write_body returned written and written == result.body
  }

  claim if succeeds { journal.are_writes_synced() }
  claim before Journal.write_body(_, _) {
    not Pages.write_blocks called or last io.File.sync returned _
  }

  // The new head has no patches, so the blocks that have some are written too.
  patches = copy @log().head().patches
  var next: Size = 0
  while next < patches.size {
    start = Address(patches.load_le64(next))
    offset = @locate(start)
    @frames[offset / page_size].is_changed = true
    next = patching.first_from(patches, start + @block_at(offset).size)
  }

  recorded = @update_ledger()
  if @count > @log().head().page_count {
    @write_new_blocks()
    @file.sync()
  }

  var log = @journal.take() else panic("there has been a commit")
  body = log.write_body(add => @each_piece_of_body(add))
  @journal = log
  Head { ..@settled_head(), ledger: recorded, body }
}

// The body has the changed blocks in order, each after its number.
fn Pages.each_piece_of_body<E>(self, add: fn([u8]) fails E) {
  var piece = List<u8>()
  piece.reserve_exact(max_write_size + 2 * page_size)
  for (number, offset) in @changed_blocks() {
    piece.put_le_i64(number)
    piece.extend(@block_at(offset))
    if piece.size >= max_write_size {
      add(piece)
      piece.clear()
    }
  }

  if not piece.is_empty() { add(piece) }
}

// Takes a body's blocks in place of the file's.
fn Pages.adopt(edit self, body: [u8]) {
  var at: Size = 0
  while at < body.size {
    span = Size(body.load_le32(at + 8 + 4))
    @add_block(Size(body.load_le64(at)), span)
    @bytes.extend(body[at + 8..][..span * page_size])
    at += 8 + span * page_size
  }
}

// Nothing that's committed is past the old end of the file, so these needn't be in the journal.
// They have to be sealed already.
fn Pages.write_new_blocks(edit self) {
  committed_count = @log().head().page_count
  @write_blocks(committed_count)
  for edit frame in @frames {
    if frame.number >= committed_count { frame.is_changed = false }
  }

  @written_count = @count
}

// Writes the changed blocks from this page on, with neighbors in one write.
fn Pages.write_blocks(self, first: Size) {
  claim never uses files except [io.File.write_at]
  claim before io.File.write_at(_, at, _) { at >= first * page_size }

  var run = List<u8>(), run_start: Size = first * page_size
  run.reserve_exact(max_write_size)
  for (number, offset) in @changed_blocks() {
    if number < first { continue }
    if run_start + run.size != number * page_size or run.size >= max_write_size {
      if not run.is_empty() { @file.write_at(run_start, run) }
      run.clear()
      run_start = number * page_size
    }

    run.extend(@block_at(offset))
  }

  if not run.is_empty() { @file.write_at(run_start, run) }
}

// Copies the blocks of the journal's body into the file. It's safe to repeat this.
fn Pages.checkpoint(edit self) {
  claim before Journal.commit(_, _) {
    Pages.write_blocks(first: 0) returned _ and journal.are_writes_synced()
  }

  @write_blocks(0)
  @file.sync()

  // The catalog is the same whether or not this counts.
  head = @settled_head()
  @log().commit(head) catch InDoubt(doubt) { fail doubt.cause }
  for edit frame in @frames { frame.is_changed = false }
}
