// The ledger says which checksum each block in the file should have. An old copy of a block has a
// good checksum of its own, so only this can tell it from the latest.
//
// It's a tree of pages, each a row of seals. The lowest pages have a seal for each block, the
// others have one for each page below them, and the journal's head has the top one's.
import ./blocks { Seal }
import ./problems { Damaged }

// As many words as a page has after its header.
pub const seals_per_page = 511

// Four levels have room for more blocks than a file can have.
pub type Levels = Int where 1 <= it <= 4

pub data Ledger { top: Seal, levels: Levels }

// How many page numbers that many levels have room for.
pub fn reach(levels: Size) -> Size { seals_per_page.pow(levels) }

// Returns the index of the seal that leads to a block, in a page with `below` levels under it.
pub fn index_of(number: Size, below: Size) -> Size { number / reach(below) % seals_per_page }

// Returns the seal that the block should have. `read` checks one of the ledger's pages against its
// seal, and returns the word that's at an index in it. It's also told how many levels are below.
pub inline fn Ledger.find<E>(
  self,
  number: Size,
  read: fn(Seal, Size, Size) -> u64 fails E | Damaged,
) -> Seal {
  claim if succeeds { result.number == number }

  var seal = @top
  for below in reverse 0..@levels {
    if seal.is_blank() { fail blocks.missing(number) }
    seal = Seal.of_word(read(seal, index_of(number, below), below))
  }

  if seal.number != number { fail blocks.missing(number) }
  seal
}
