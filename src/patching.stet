// Patches, which are all that a small commit saves. Readers lay them over the blocks.
//
//   patch   an address (8 bytes), and the word that belongs there (8)
//
// They're in the order of their addresses. A block's first patch is always for its first word,
// which is how the block is found. That word has its new checksum, so patches that were meant for
// another version of it are noticed.
import ./blocks { page_size }
import ./problems { Damaged }

pub const patch_size = 16

pub fn apply(edit block: [u8], number: Size, patches: [u8]) {
  start = number * page_size
  mine = patches[first_from(patches, start)..first_from(patches, start + block.size)]
  for patch in mine.chunks(patch_size) {
    block.store_le64(Int(patch.load_le64(0)) - start, patch.load_le64(8))
  }

  if not mine.is_empty() and not blocks.is_sealed(block, number) {
    fail Damaged { detail: "page {number} doesn't match the journal" }
  }
}

// Returns the position of the first patch that's at this address or after it.
pub fn first_from(patches: [u8], address: Size) -> Size {
  count = patches.size / patch_size
  count.partition_point(index => patches.load_le64(index * patch_size) < address) * patch_size
}

// Adds the patches that turn `saved` into `block`, whose address is `start`. Gives up and returns
// false once they take more than `max_size` bytes.
pub fn add_differences(
  edit patches: List<u8>,
  start: Size,
  saved: [u8],
  block: [u8],
  max_size: Size,
) -> Bool {
  if block == saved { return true }
  for at in 0..block.size by 8 {
    if at > 0 and block.load_le64(at) == saved.load_le64(at) { continue }
    patches.put_le_i64(start + at)
    patches.put_le64(block.load_le64(at))
    if patches.size > max_size { return false }
  }

  true
}
