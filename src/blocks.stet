// The file `pages` is a row of blocks. A block is one page, or several if something larger has to
// fit, and is numbered by its first page.
//
//   block   checksum (4 bytes), number of pages (4), contents
import crc
import io
import ./problems { Damaged }

pub const page_size = 4096
pub const block_header_size = 8

// A block's number and its checksum, which together name one version of it.
pub data Seal { number: Size, checksum: u32 }

pub fn Seal.word(self) -> u64 { (u64(@number) << 32) | u64(@checksum) }

pub fn Seal.of_word(word: u64) -> Seal {
  Seal { number: Size(word >> 32), checksum: u32.wrap(word) }
}

// Page 0 is never one of the ledger's, so its number stands for a page that isn't there yet.
pub fn Seal.is_blank(self) -> Bool { @number == 0 }

// The checksum starts from the page's number, to catch a page that was written in the wrong place.
pub fn checksum(block: [u8], number: Size) -> u32 { crc.crc32c(u32(number), block[4..]) }

pub fn is_sealed(block: [u8], number: Size) -> Bool {
  block.load_le32(0) == checksum(block, number)
}

pub fn check_version(block: [u8], seal: Seal) {
  if block.load_le32(0) != seal.checksum {
    fail Damaged { detail: "page {seal.number} isn't the copy that was last saved" }
  }
}

// Appends a block as the file has it.
pub fn read(file: io.File, number: Size, count: Size, edit into: List<u8>) {
  claim (old into).is_prefix_of(into)
  claim if succeeds { is_sealed(into[old into.size..], number) }

  offset = into.size
  if number >= count or not read_pages(file, number, 1, edit into) { fail missing(number) }

  span = Int(into.load_le32(offset + 4))
  is_whole =
    span == 1 or (1 < span <= count - number and read_pages(file, number + 1, span - 1, edit into))

  if not is_whole or not is_sealed(into[offset..], number) {
    fail Damaged { detail: "page {number} has the wrong checksum" }
  }
}

fn read_pages(file: io.File, first: Size, count: Size, edit into: List<u8>) -> Bool {
  offset = into.size
  into.grow_by(count * page_size, 0)
  file.read_at(first * page_size, edit into[offset..]) == count * page_size
}

pub fn missing(number: Size) -> Damaged { Damaged { detail: "page {number} is missing" } }
