// The ledger says which checksum each block in the file should have. An old copy of a block has a
// good checksum of its own, so only this can tell it from the latest.
//
// It's a tree of pages, each a row of seals. The lowest pages have a seal for each block, the
// others have one for each page below them, and the journal's head has the top one's.
import io
import ./blocks { Seal, block_header_size }
import ./problems { Damaged, Problem }

// As many words as a page has after its header.
const seals_per_page = 511

// Four levels have room for more blocks than a file can have.
pub type Levels = Int where 1 <= it <= 4

pub data Ledger { top: Seal, levels: Levels }

// How many page numbers that many levels have room for.
fn reach(levels: Size) -> Size { seals_per_page.pow(levels) }

// Returns the index of the seal that leads to a block, in a page with `below` levels under it.
fn index_of(number: Size, below: Size) -> Size { number / reach(below) % seals_per_page }

// Where a seal is, in the ledger's page that starts at this offset.
pub fn seal_offset(page: Size, index: Size) -> Size { page + block_header_size + 8 * index }

// Returns the seal that the block should have. `read` checks one of the ledger's pages against its
// seal, and returns the word that's at an index in it. It's also told how many levels are below.
pub inline fn Ledger.find<E>(
  self,
  number: Size,
  read: fn(Seal, Size, Size) -> u64 fails E | Damaged,
) -> Seal {
  claim if succeeds { result.number == number }

  var seal = @top
  for below in reverse 0..@levels {
    if seal.is_blank() { fail blocks.missing(number) }
    seal = Seal.of_word(read(seal, index_of(number, below), below))
  }

  if seal.number != number { fail blocks.missing(number) }
  seal
}

// The memory in which the ledger's pages are read and changed.
pub trait Store {
  // Reads in one of the ledger's pages, checks it against its seal, and returns its offset.
  locate_page(edit self, seal: Seal) -> Size fails Damaged | io.Error

  // Adds a page of blank seals, and returns its number and its offset.
  add_page(edit self) -> (Size, Size) fails Problem

  get_seal(self, offset: Size) -> Seal
  set_seal(edit self, offset: Size, seal: Seal)

  // Gives a page that was changed its new checksum.
  seal_page(edit self, number: Size, offset: Size) -> Seal
}

// Returns the number of each of the ledger's own pages.
pub fn Ledger.page_numbers(self, edit store: any Store) -> List<Size> {
  var numbers = List<Size>(), waiting: List<(Seal, Size)> = [(@top, @levels - 1)]
  while waiting.pop() is some((page, below)) {
    numbers.push(page.number)
    offset = store.locate_page(page)
    if below == 0 { continue }
    for index in 0..seals_per_page {
      lower = store.get_seal(seal_offset(offset, index))
      if not lower.is_blank() { waiting.push((lower, below - 1)) }
    }
  }

  numbers
}

// Returns the ledger with these seals added, which is a new one if there was none. Of two seals for
// one block, the later one counts.
pub fn record_all(edit store: any Store, earlier: Ledger?, take seals: List<Seal>) -> Ledger {
  seals.sort_by_int(seal => seal.number)
  var top = earlier?.top else Seal.of_word(0), levels: Levels = earlier?.levels else 1
  while seals.last() is some(last) and last.number >= reach(levels) {
    // The top becomes the first page below a new one.
    if not top.is_blank() {
      (number, offset) = store.add_page()
      store.set_seal(seal_offset(offset, 0), top)
      top = store.seal_page(number, offset)
    }

    levels += 1
  }

  Ledger { top: record(edit store, top, levels - 1, seals), levels }
}

// Records sorted seals under one of the ledger's pages, and returns that page's new seal.
fn record(edit store: any Store, page: Seal, below: Size, seals: [Seal]) -> Seal {
  (number, offset) = if page.is_blank() {
    store.add_page()
  } else {
    (page.number, store.locate_page(page))
  }

  for run in seals.chunks_by(seal => index_of(seal.number, below)) {
    at = seal_offset(offset, index_of(run[0].number, below))
    seal = if below == 0 {
      run[run.size - 1]
    } else {
      lower = store.get_seal(at)
      record(edit store, lower, below - 1, run)
    }

    store.set_seal(at, seal)
  }

  store.seal_page(number, offset)
}
