// Reads nodes and cards, for `Nodes` and for glance.stet alike, and checks them as it does.
part of nodes

// What a search needs. A node can only be read until the next one is, and likewise a card, unless
// the reader is `Nodes`, which keeps all that it reads.
pub trait Reader {
  settings(self) -> Settings
  root(self) -> Address

  // Returns none unless the catalog is indexed.
  word_root(self) -> Address?

  // Fails unless the node's prefix has at least `depth` bytes, so that no walk can go in a circle.
  node(edit self, address: Address, depth: Size) -> Node fails Damaged | io.Error

  // What a node's offset is in.
  node_bytes(self) -> [u8]

  // Reads in a card's page for `find_card`, and returns the card's offset in `card_bytes`.
  card_offset(edit self, address: Address) -> Size fails Damaged | io.Error
  card_bytes(self) -> [u8]
}

// `has_room` says whether that many bytes from the offset are all in the node's block.
pub inline fn checked_node(
  reader: any Reader,
  address: Address,
  offset: Offset,
  depth: Size,
  has_room: fn(Size) -> Bool,
) -> Node {
  if not has_room(8 * header_words) { fail unreadable(address) }
  node = reader.node_at(address, offset)
  is_sound = node.prefix_size >= depth and has_room(8 * node.words())
  if not is_sound or not (reader.is_busy(node) or node.listed + node.links == 0) {
    fail unreadable(address)
  }

  if reader.fault_in(node) is some(fault) { fail reader.damaged(node, fault) }
  node
}

pub table Fault | message: Str {
  split_letter  | "isn't UTF-8"
  wrong_count   | "has the wrong count of titles"
  wrong_length  | "has a shortlist of the wrong length"
  wrong_books   | "has the wrong books listed"
}

// Tests the rules that a node's own words can show to be broken. Judging a tie takes its cards.
inline fn Reader.fault_in(self, node: Node) -> Fault? {
  prefix = @prefix(node)
  if not prefix.is_ascii() and prefix.utf8() is none { return :split_letter }

  settings = @settings()
  below = node.count - node.loose
  if (if node.links == 0 { below != 0 } else { below < settings.threshold }) { return :wrong_count }
  if not @is_busy(node) { return none }

  fewest = if node.is_whole { node.count } else { settings.places }
  if not (fewest <= node.listed <= min(settings.capacity(), node.count)) { return :wrong_length }
  if not has_falling_counts(@part(node, :listed)) { return :wrong_books }
  none
}

inline fn has_falling_counts(list: [u8]) -> Bool {
  var rises = 0
  for index in 1..list.size / 8 {
    rises |= capped_loans(list.load_le64(8 * index - 8)) - capped_loans(list.load_le64(8 * index))
  }

  rises >= 0
}

pub fn Reader.damaged(self, node: Node, fault: Fault) -> Damaged {
  Damaged { detail: "\"{@prefix(node).utf8_lossy()}\" {fault.message}" }
}

fn unreadable(address: Address) -> Damaged { Damaged { detail: "node {address} can't be read" } }

// Reads a node again that has been checked.
pub inline fn Reader.node_at(self, address: Address, offset: Offset) -> Node {
  spec bytes = @node_bytes()
  claim result.address == address and result.offset == offset
  claim if bytes[offset] <= 1 {
    result.has_header(
      bytes.load_le64(offset),
      bytes.load_le64(offset + 8),
      bytes.load_le64(offset + 16),
    )
  }

  header = @node_bytes()[offset..offset + 8 * header_words]
  (first, second, third) = (header.load_le64(0), header.load_le64(8), header.load_le64(16))
  Node {
    address,
    offset,
    count: Size(first >> 8),
    is_whole: u8.wrap(first) != 0,
    prefix_size: u32.wrap(second),
    links: Length(second >> 32),
    listed: u32.wrap(third),
    loose: Length(third >> 32),
  }
}

pub inline fn Reader.is_busy(self, node: Node) -> Bool { node.count >= @settings().threshold }

pub inline fn Reader.allows(self, node: Node) -> Bool {
  is_allowed(@settings(), node.count, node.listed, node.is_whole)
}

pub fn Reader.root_node(edit self) -> Node { @node(@root(), 0) }

pub fn Reader.child(edit self, parent: Node, index: Size) -> Node {
  claim if succeeds { @is_busy(result) and @allows(result) }

  node = @node(address_of(@get(parent, :links, index)), parent.prefix_size + 1)
  if not @is_busy(node) { fail @damaged(node, :wrong_count) }
  node
}

// Like `node`, but it may also be a leaf, which has no prefix and leads nowhere.
pub fn Reader.node_or_leaf(edit self, address: Address, depth: Size) -> Node {
  claim if succeeds { @allows(result) }

  node = @node(address, 0)
  is_sound = if @is_busy(node) { node.prefix_size >= depth } else { node.prefix_size == 0 }
  if not is_sound { fail unreadable(address) }
  node
}

pub fn Reader.child_or_leaf(edit self, parent: Node, index: Size) -> Node {
  @node_or_leaf(address_of(@get(parent, :links, index)), parent.prefix_size + 1)
}

pub inline fn Reader.prefix(self, node: Node) -> [u8] {
  from self

  @node_bytes()[node.offset + 8 * header_words..][..node.prefix_size]
}

// A part's words, as bytes.
pub inline fn Reader.part(self, node: Node, part: Part) -> [u8] {
  from self

  @node_bytes()[node.offset_of(part, 0)..][..8 * node.size_of(part)]
}

pub fn Reader.words(self, node: Node, part: Part) -> List<u64> {
  @part(node, part).load_le64s(word => word)
}

pub inline fn Reader.get(self, node: Node, part: Part, index: Size) -> u64 {
  require index < node.size_of(part)

  @node_bytes().load_le64(node.offset_of(part, index))
}

// The node's list, as it is in the pages.
pub spec fn Reader.list(self, node: Node) -> [Entry] {
  claim result.size == node.listed

  range_list(0, node.listed).map(index => @word_at(node.list_start() + 8 * index))
}

pub spec fn Reader.word_at(self, offset: Int) -> u64 {
  if 0 <= offset <= @node_bytes().size - 8 { @node_bytes().load_le64(offset) } else { 0 }
}

// A card that has been read in. It has the entry that led to it, so a claim can say whose it is.
pub type FoundCard { pub readonly entry: Entry, pub readonly offset: Size }

// Finding a card changes the reader and looking at one doesn't, so two can be looked at together.
pub inline fn Reader.find_card(edit self, entry: Entry) -> FoundCard {
  FoundCard { entry, offset: @card_offset(address_of(entry)) }
}

pub inline fn Reader.card_at(self, found: FoundCard) -> Card {
  from self

  cards.read(@card_bytes(), found.offset)
}

// The claims about lists learn a book's key from this call. See `Shelf.fits`.
pub inline fn Nodes.text_of(self, found: FoundCard) -> [u8] { @card_at(found).text }

pub inline fn Reader.loans(edit self, entry: Entry) -> Loans {
  claim every shelf: Shelf {
    if succeeds and shelf.fits() and shelf.has(entry) { result == shelf.loans(entry) }
  }

  if capped_loans(entry) < many_loans { capped_loans(entry) } else { @loans_on_card(entry) }
}

fn Reader.loans_on_card(edit self, entry: Entry) -> Loans {
  card = @find_card(entry)
  @card_at(card).loans
}
