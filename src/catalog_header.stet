// What page 0 says about the whole catalog: its settings, and where its two trees start.
//
//   page 0   the block's header, magic (16 bytes), a word each for the places, the reserves, the
//            threshold and the title tree's root, and then space.stet's chains. Its last word is
//            the word tree's root, or 0 if the catalog isn't indexed.
//
// Page 0 is always at offset 0 in the pages' bytes.
import ./blocks { block_header_size, page_size }
import ./catalog_settings { Places, Reserves, Settings, Threshold }
import ./packing
import ./pages { Address, Pages }
import ./problems { Damaged }

const magic = "best-titles v2\r\n"

// A version that came before the index wouldn't keep it up, so this makes one refuse the file.
const indexed_magic = "best-titles v2w\n"

const places_at = block_header_size + magic.size
const reserves_at = places_at + 8
const threshold_at = reserves_at + 8
const title_root_at = threshold_at + 8
const word_root_at = page_size - 8

// The part of page 0 that's left for space.stet.
pub const chains_start = title_root_at + 8
pub const chains_end = word_root_at

// Writes the header of a new catalog, which has no roots yet.
pub fn start(edit pages: Pages, settings: Settings) {
  pages.write(block_header_size, magic)
  pages.set_word(places_at, u64(settings.places))
  pages.set_word(reserves_at, u64(settings.reserves))
  pages.set_word(threshold_at, u64(settings.threshold))
}

// Fails unless the page has a catalog's header.
pub fn read_settings(first_page: [u8]) -> Settings {
  expected = if word_root(first_page) is none { magic } else { indexed_magic }
  if not first_page[block_header_size..].starts_with(expected) {
    fail Damaged { detail: "the file has another format" }
  }

  parse_settings(first_page) else fail Damaged { detail: "the settings can't be read" }
}

fn parse_settings(first_page: [u8]) -> Settings? {
  Settings {
    places: try Places.of(first_page.load_le64(places_at)),
    reserves: try Reserves.of(first_page.load_le64(reserves_at)),
    threshold: try Threshold.of(first_page.load_le64(threshold_at)),
  }
}

pub inline fn title_root(first_page: [u8]) -> Address {
  packing.address_of(first_page.load_le64(title_root_at))
}

// Returns none unless the catalog is indexed.
pub inline fn word_root(first_page: [u8]) -> Address? {
  word = first_page.load_le64(word_root_at)
  if word == 0 { none } else { packing.address_of(word) }
}

pub fn set_title_root(edit pages: Pages, root: Address) {
  pages.set_word(title_root_at, u64(root / 8))
}

pub fn set_word_root(edit pages: Pages, root: Address) {
  require root / 8 != 0

  pages.write(block_header_size, indexed_magic)
  pages.set_word(word_root_at, u64(root / 8))
}
