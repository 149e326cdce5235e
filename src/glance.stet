// Answers `suggest` or `find` with five pages of memory, on the stack. The program has just
// started, and each new page that it touches costs more than reading several from the file.
//
// It checks what it reads as the full reader does, but only handles the usual case. For any other,
// including any damage, it gives up, and leaves the answer or the report to the full reader.
import io
import ./blocks { Seal, page_size }
import ./catalog_header
import ./catalog_settings { Settings }
import ./journal
import ./ledger { Ledger }
import ./listing { Listing }
import ./nodes { Node, Reader }
import ./pages { Address }
import ./patching
import ./problems { Damaged }
import ./search

type Glance {
  source: Source,
  settings: Settings = Settings { places: 1, reserves: 0, threshold: 2 },  // until page 0 is read
  root: Address = 0,
  word_root: Address? = none,
  node_page: Page = Page {},
  card_page: Page = Page {},
}

// The file, and what it takes to check a page of it.
type Source {
  file: read io.File,
  patches: [u8],
  count: Size,
  ledger: Ledger,
  lowest_page: Page = Page {},  // of the ledger
  upper_page: Page = Page {},
}

type Page { number: Size? = none, bytes: [u8; page_size] = [0; page_size] }

// The caller has to hold the folder's lock, here and in `find`.
pub fn suggest(folder: Path, wanted: Str) -> Listing? { answer(folder, wanted, by_words: false) }

pub fn find(folder: Path, wanted: Str) -> Listing? { answer(folder, wanted, by_words: true) }

fn answer(folder: Path, wanted: Str, by_words: Bool) -> Listing? {
  answer_from(
    io.open("{folder}/pages.journal"),
    io.open("{folder}/pages"),
    wanted,
    by_words,
  ) catch _ {
    none
  }
}

// `simd` keeps this from being inlined, so that opening the files doesn't touch the stack that's
// beyond these pages.
simd fn answer_from(log: io.File, file: io.File, wanted: Str, by_words: Bool) -> Listing? {
  var slot = [u8(0); journal.slot_size]
  (head, start, end) = try journal.peek(log, edit slot)
  count = head.page_count
  if file.size() < count * page_size { return none }
  var glance = Glance {
    source: Source { file, patches: slot[start..end], count, ledger: try head.ledger },
  }

  glance.node_page.turn_to(0, edit glance.source)
  glance.settings = catalog_header.read_settings(glance.node_page.bytes)
  glance.root = catalog_header.title_root(glance.node_page.bytes)
  glance.word_root = catalog_header.word_root(glance.node_page.bytes)
  if by_words { search.find(edit glance, wanted) } else { search.suggest(edit glance, wanted) }
}

fn Page.turn_to(edit self, address: Address, edit source: Source) {
  number = address / page_size
  if @number == number { return }
  if number >= source.count { fail blocks.missing(number) }
  seal = source.recorded(number)
  @read(source.file, seal, source.patches)
}

fn Page.read(edit self, file: io.File, seal: Seal, patches: [u8]) {
  if @number == seal.number { return }
  read_single_page(file, seal, patches, edit @bytes)
  @number = seal.number
}

// Reads a block as of the latest commit, for a caller that has no room for one of several pages.
fn read_single_page(file: io.File, seal: Seal, patches: [u8], edit page: [u8]) {
  require page.size == page_size
  claim before patching.apply(block, _, _) {
    blocks.is_sealed(block, seal.number) and block.load_le32(0) == seal.checksum
  }

  number = seal.number
  is_read = file.read_at(number * page_size, edit page) == page_size
  if not is_read or page.load_le32(4) != 1 or not blocks.is_sealed(page, number) {
    fail Damaged { detail: "page {number} isn't a sound block by itself" }
  }

  blocks.check_version(page, seal)
  patching.apply(edit page, number, patches)
}

fn Source.recorded(edit self, number: Size) -> Seal {
  current = copy @ledger
  current.find(number, (seal, index, below) => {
    edit page = if below == 0 { @lowest_page } else { @upper_page }
    page.read(@file, seal, [])
    page.bytes.load_le64(ledger.seal_offset(0, index))
  })
}

Glance is Reader {
  fn settings(self) -> Settings { @settings }
  fn root(self) -> Address { @root }
  fn word_root(self) -> Address? { @word_root }
  fn node_bytes(self) -> [u8] { @node_page.bytes }
  fn card_bytes(self) -> [u8] { @card_page.bytes }

  fn node(edit self, address: Address, depth: Size) -> Node {
    @node_page.turn_to(address, edit @source)
    offset = address % page_size
    nodes.checked_node(self, address, offset, depth, size => offset + size <= page_size)
  }

  fn card_offset(edit self, address: Address) -> Size {
    @card_page.turn_to(address, edit @source)
    address % page_size
  }
}
