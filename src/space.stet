// Hands out the room in the pages, a whole number of 8-byte words at a time, and takes it back.
//
// A size is rounded up to its class, and what's given back waits in a chain for the next request of
// that class. Cards and nodes are kept in different pages. A loan changes only nodes, so a batch of
// loans has a third of the file to write, in long runs.
//
// Page 0 has this for each kind, after what catalog_header.stet keeps there: the address of what's
// left of the page that's being filled, and the first address in each class's chain.
import io
import ./blocks { block_header_size, page_size }
import ./catalog_header
import ./pages { Address, Pages }
import ./problems { Damaged }

const no_address: Address = 0

// Anything larger has a block to itself, and is classed by its number of pages.
const max_shared_words = 448
const shared_classes = class_of(max_shared_words) + 1
const classes = shared_classes + class_of((1 << pages.address_bits) / page_size) + 1
const page_words = (page_size - block_header_size) / 8

// The pages for nodes are added up to this many at a time.
const max_run = 64

pub type Kind = card | node
pub data Extent { address: Address, words: Size }

pub type Space { pub pages: Pages }

// Starts with a blank page 0.
pub fn Space.create(take blank: Pages) -> Space {
  require blank.count == 0

  var space = Space { pages: blank }
  _ = space.pages.append(1)
  space
}

pub fn Space.open(take saved: Pages) -> Space { Space { pages: saved } }

// Returns how many words a request really gets.
pub fn room_for(words: Size) -> Size {
  require words > 0

  if words <= max_shared_words { return rounded(words) }
  rounded(span_for(words)) * page_size / 8 - 1
}

pub fn Space.allocate(edit self, kind: Kind, words: Size) -> Address {
  require words > 0

  if @unchain(kind, words) is some(address) { return address }
  if words > max_shared_words { return @pages.append(rounded(span_for(words))) }
  size = 8 * rounded(words)
  var address = @address_at(rest_at(kind))
  if size > size_left(address) { address = @start_page(kind) }
  @pages.set_word(
    rest_at(kind),
    u64(if size == size_left(address) { no_address } else { address + size }),
  )
  address
}

pub fn Space.free(edit self, kind: Kind, address: Address, words: Size) {
  require words > 0

  head = chain_at(kind, words)
  offset = @pages.locate(address)
  @pages.set_word(offset, @pages.word(head))
  @pages.set_word(head, u64(address))
}

// Fails unless each word is free, the ledger's or in one of these, and only once. That reads every
// page.
pub fn Space.check(edit self, take used: List<Extent>) {
  for number in @pages.ledger_pages() {
    used.push(Extent { address: number * page_size + block_header_size, words: page_words })
  }

  for kind in Kind.all {
    rest = @address_at(rest_at(kind))
    if rest != no_address {
      used.push(Extent { address: rest, words: size_left(rest) / 8 })
    }

    @add_free_extents(kind, edit used)
  }

  used.sort_by_int(extent => extent.address)
  var next: Size = page_size
  for Extent { address, words } in used {
    if next % page_size == 0 { next += block_header_size }
    offset = @pages.locate(address)
    if address != next or not @pages.has_room(offset, 8 * words) { fail lost() }
    next += 8 * words
  }

  if next != @pages.count * page_size { fail lost() }
}

fn lost() -> Damaged { Damaged { detail: "some space is lost, or is used twice" } }

fn Space.add_free_extents(edit self, kind: Kind, edit found: List<Extent>) {
  most = @pages.count * page_words
  var words = 1
  while words <= most {
    words = room_for(words)
    var address = @address_at(chain_at(kind, words))
    while address != no_address {
      if found.size > most { fail lost() }
      found.push(Extent { address, words })
      address = @address_at(@pages.locate(address))
    }

    words += 1
  }
}

// Sizes up to 16 are exact, and then there are four classes for each doubling.
fn step_bits(size: Size) -> Size {
  if size <= 16 { 0 } else { (size - 1).bit_width() - 3 }
}

fn rounded(size: Size) -> Size {
  bits = step_bits(size)
  (((size - 1) >> bits) + 1) << bits
}

fn class_of(size: Size) -> Size {
  bits = step_bits(size)
  if bits == 0 { size - 1 } else { 4 * bits + 4 + ((size - 1) >> bits) }
}

fn span_for(words: Size) -> Size { (8 * words + block_header_size).ceil_div(page_size) }

// Page 0's addresses are also its offsets.
fn rest_at(kind: Kind) -> Size { catalog_header.chains_start + Int(kind) * 8 * (classes + 1) }

fn chain_at(kind: Kind, words: Size) -> Size {
  class = if words <= max_shared_words {
    class_of(words)
  } else {
    shared_classes + class_of(span_for(words))
  }

  rest_at(kind) + 8 * (class + 1)
}

fn size_left(rest: Address) -> Size {
  if rest == no_address { 0 } else { page_size - rest % page_size }
}

fn Space.address_at(self, offset: Size) -> Address {
  address = Address.of(@pages.word(offset)) else fail lost()
  if address % 8 != 0 { fail lost() }
  address
}

inline fn Space.unchain(edit self, kind: Kind, words: Size) -> Address? {
  head = chain_at(kind, words)
  address = @address_at(head)
  if address == no_address { return none }
  offset = @pages.locate(address)
  @pages.set_word(head, @pages.word(offset))
  address
}

// Frees what's left of the page that was being filled, and returns an empty one.
fn Space.start_page(edit self, kind: Kind) -> Address {
  var rest = @address_at(rest_at(kind)), left = size_left(rest) / 8
  while left > 0 {
    words = left >> step_bits(left) << step_bits(left)
    @free(kind, rest, words)
    rest += 8 * words
    left -= words
  }

  if @unchain(kind, page_words) is some(address) { return address }
  run = if kind is :node { min(1 + @pages.count / 16, max_run) } else { 1 }
  first = @pages.append(1)
  for _ in 1..run { _ = @pages.append(1) }
  for index in reverse 1..run { @free(kind, first + index * page_size, page_words) }
  first
}
