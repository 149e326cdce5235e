// The title tree's nodes and cards, which are read and changed where they lie in the pages.
//
// A node is a busy prefix: the longest one that all its books share. It has a link to each busy
// prefix below it, and holds the rest of its books *loose*. While the whole catalog has too few
// titles to be busy, the root is a node with no prefix, links or list. So is a leaf of the word
// tree, which indexing.stet describes.
//
//   node    is_whole (1 byte), count of titles (7), size of the prefix (4), and the numbers of
//           links, listed books and loose books (4 each), the prefix, and a word for each of those
//
// The links are in the order of their letters, the listed books are best first, and the loose ones
// are in the order of their keys.
import io
import ./books { Loans }
import ./cards { Card }
import ./catalog_header
import ./catalog_settings { Settings }
import ./packing { Entry, Link, address_of, capped_loans, is_filed, many_loans, tag_of }
import ./pages { Address, Offset, Pages }
import ./problems { Damaged, Problem }
import ./shelf { Shelf }
import ./space { Extent, Space }

const header_words = 3

pub type Length = Int where 0 <= it < 1 << 32

// A copy of a node's header, and where the node is. `is_whole` is true if its list is known to
// leave out none of the books that it covers.
pub type Node {
  pub readonly address: Address,
  pub readonly offset: Offset,
  pub readonly count: Size,
  pub readonly prefix_size: Length,
  pub readonly links: Length,
  pub readonly listed: Length,
  pub readonly is_whole: Bool,
  pub readonly loose: Length,
}

pub type Part = links | listed | loose

inline fn Node.start_of(self, part: Part) -> Size {
  links_start = header_words + (@prefix_size + 7) / 8
  match part {
    :links => links_start
    :listed => links_start + @links
    :loose => links_start + @links + @listed
  }
}

inline fn Node.offset_of(self, part: Part, index: Size) -> Size {
  @offset + 8 * (@start_of(part) + index)
}

inline fn Node.words(self) -> Size { @start_of(:loose) + @loose }

pub inline fn Node.size_of(self, part: Part) -> Length {
  match part {
    :links => @links
    :listed => @listed
    :loose => @loose
  }
}

pub fn Node.extent(self) -> Extent {
  Extent { address: @address, words: space.room_for(@words()) }
}

// What a search needs. A node can only be read until the next one is, and likewise a card, unless
// the reader is `Nodes`, which keeps all that it reads.
pub trait Reader {
  settings(self) -> Settings
  root(self) -> Address

  // Returns none unless the catalog is indexed.
  word_root(self) -> Address?

  // Fails unless the node's prefix has at least `depth` bytes, so that no walk can go in a circle.
  node(edit self, address: Address, depth: Size) -> Node fails Damaged | io.Error

  // What a node's offset is in.
  node_bytes(self) -> [u8]

  // Reads in a card's page for `find_card`, and returns the card's offset in `card_bytes`.
  card_offset(edit self, address: Address) -> Size fails Damaged | io.Error
  card_bytes(self) -> [u8]
}

// A card that has been read in. It has the entry that led to it, so a claim can say whose it is.
pub type FoundCard { pub readonly entry: Entry, pub readonly offset: Size }

// Finding a card changes the reader and looking at one doesn't, so two can be looked at together.
pub inline fn Reader.find_card(edit self, entry: Entry) -> FoundCard {
  FoundCard { entry, offset: @card_offset(address_of(entry)) }
}

pub inline fn Reader.card_at(self, found: FoundCard) -> Card {
  from self

  cards.read(@card_bytes(), found.offset)
}

// `has_room` says whether that many bytes from the offset are all in the node's block.
pub inline fn checked_node(
  reader: any Reader,
  address: Address,
  offset: Offset,
  depth: Size,
  has_room: fn(Size) -> Bool,
) -> Node {
  if not has_room(8 * header_words) { fail unreadable(address) }
  node = reader.node_at(address, offset)
  is_sound = node.prefix_size >= depth and has_room(8 * node.words())
  if not is_sound or not (reader.is_busy(node) or node.listed + node.links == 0) {
    fail unreadable(address)
  }

  if reader.fault_in(node) is some(fault) { fail reader.damaged(node, fault) }
  node
}

pub table Fault | message: Str {
  split_letter  | "isn't UTF-8"
  wrong_count   | "has the wrong count of titles"
  wrong_length  | "has a shortlist of the wrong length"
  wrong_books   | "has the wrong books listed"
}

// Tests the rules that a node's own words can show to be broken. Judging a tie takes its cards.
inline fn Reader.fault_in(self, node: Node) -> Fault? {
  prefix = @prefix(node)
  if not prefix.is_ascii() and prefix.utf8() is none { return :split_letter }

  settings = @settings()
  below = node.count - node.loose
  if (if node.links == 0 { below != 0 } else { below < settings.threshold }) { return :wrong_count }
  if not @is_busy(node) { return none }

  fewest = if node.is_whole { node.count } else { settings.places }
  if not (fewest <= node.listed <= min(settings.capacity(), node.count)) { return :wrong_length }
  if not has_falling_counts(@part(node, :listed)) { return :wrong_books }
  none
}

inline fn has_falling_counts(list: [u8]) -> Bool {
  var rises = 0
  for index in 1..list.size / 8 {
    rises |= capped_loans(list.load_le64(8 * index - 8)) - capped_loans(list.load_le64(8 * index))
  }

  rises >= 0
}

pub fn Reader.damaged(self, node: Node, fault: Fault) -> Damaged {
  Damaged { detail: "\"{@prefix(node).utf8_lossy()}\" {fault.message}" }
}

fn unreadable(address: Address) -> Damaged { Damaged { detail: "node {address} can't be read" } }

// Reads a node again that has been checked.
pub inline fn Reader.node_at(self, address: Address, offset: Offset) -> Node {
  spec bytes = @node_bytes()
  claim result.address == address and result.offset == offset
  claim if bytes[offset] <= 1 {
    result.has_header(
      bytes.load_le64(offset),
      bytes.load_le64(offset + 8),
      bytes.load_le64(offset + 16),
    )
  }

  header = @node_bytes()[offset..offset + 8 * header_words]
  (first, second, third) = (header.load_le64(0), header.load_le64(8), header.load_le64(16))
  Node {
    address,
    offset,
    count: Size(first >> 8),
    is_whole: u8.wrap(first) != 0,
    prefix_size: u32.wrap(second),
    links: Length(second >> 32),
    listed: u32.wrap(third),
    loose: Length(third >> 32),
  }
}

pub inline fn Reader.is_busy(self, node: Node) -> Bool { node.count >= @settings().threshold }

// A node has a list only while it's busy, and then that list can fill its places.
pub inline fn Reader.allows(self, node: Node) -> Bool {
  is_allowed(@settings(), node.count, node.listed, node.is_whole)
}

pub inline fn is_allowed(settings: Settings, count: Size, listed: Size, is_whole: Bool) -> Bool {
  if count >= settings.threshold { is_whole or listed >= settings.places } else { listed == 0 }
}

pub fn Reader.root_node(edit self) -> Node { @node(@root(), 0) }

pub fn Reader.child(edit self, parent: Node, index: Size) -> Node {
  claim if succeeds { @is_busy(result) and @allows(result) }

  node = @node(address_of(@get(parent, :links, index)), parent.prefix_size + 1)
  if not @is_busy(node) { fail @damaged(node, :wrong_count) }
  node
}

// Like `node`, but it may also be a leaf, which has no prefix and leads nowhere.
pub fn Reader.node_or_leaf(edit self, address: Address, depth: Size) -> Node {
  claim if succeeds { @allows(result) }

  node = @node(address, 0)
  is_sound = if @is_busy(node) { node.prefix_size >= depth } else { node.prefix_size == 0 }
  if not is_sound { fail unreadable(address) }
  node
}

pub fn Reader.child_or_leaf(edit self, parent: Node, index: Size) -> Node {
  @node_or_leaf(address_of(@get(parent, :links, index)), parent.prefix_size + 1)
}

pub inline fn Reader.prefix(self, node: Node) -> [u8] {
  from self

  @node_bytes()[node.offset + 8 * header_words..][..node.prefix_size]
}

// A part's words, as bytes.
pub inline fn Reader.part(self, node: Node, part: Part) -> [u8] {
  from self

  @node_bytes()[node.offset_of(part, 0)..][..8 * node.size_of(part)]
}

pub fn Reader.words(self, node: Node, part: Part) -> List<u64> {
  @part(node, part).load_le64s(word => word)
}

// The node's header and its list are within what has been read, and the header is as the node says.
pub spec fn Nodes.holds(self, node: Node) -> Bool {
  node.list_start() + 8 * node.listed <= @space.pages.bytes.size
    and node.has_header(
      @word_at(node.offset),
      @word_at(node.offset + 8),
      @word_at(node.offset + 16),
    )
}

pub spec fn Node.has_header(self, first: u64, second: u64, third: u64) -> Bool {
  first == 256 * @count + Int(@is_whole)
    and second == (@links << 32) + @prefix_size
    and third == (@loose << 32) + @listed
}

// The node's list, as it is in the pages.
pub spec fn Reader.list(self, node: Node) -> [Entry] {
  claim result.size == node.listed

  range_list(0, node.listed).map(index => @word_at(node.list_start() + 8 * index))
}

pub spec fn Node.list_start(self) -> Int {
  @offset + 8 * (header_words + (@prefix_size + 7) / 8 + @links)
}

pub spec fn Reader.word_at(self, offset: Int) -> u64 {
  if 0 <= offset <= @node_bytes().size - 8 { @node_bytes().load_le64(offset) } else { 0 }
}

// More pages may have been read since `earlier`, but nothing has been changed.
pub spec fn Nodes.follows(self, earlier: Nodes) -> Bool {
  @settings == earlier.settings and earlier.space.pages.bytes.is_prefix_of(@space.pages.bytes)
}

pub proof fn reading_keeps_list(tree: Nodes, earlier: Nodes, node: Node) {
  about tree.follows(earlier), earlier.holds(node)
  claim if tree.follows(earlier) and earlier.holds(node) {
    tree.holds(node) and tree.list(node) == earlier.list(node)
  }
}

pub inline fn Reader.get(self, node: Node, part: Part, index: Size) -> u64 {
  require index < node.size_of(part)

  @node_bytes().load_le64(node.offset_of(part, index))
}

pub inline fn Reader.loans(edit self, entry: Entry) -> Loans {
  claim every shelf: Shelf {
    if succeeds and shelf.fits() and shelf.has(entry) { result == shelf.loans(entry) }
  }

  if capped_loans(entry) < many_loans { capped_loans(entry) } else { @loans_on_card(entry) }
}

fn Reader.loans_on_card(edit self, entry: Entry) -> Loans {
  card = @find_card(entry)
  @card_at(card).loans
}

pub type Nodes {
  pub space: Space,
  pub readonly settings: Settings,
  pub readonly reshapings: Size = 0,  // how many times a node has been added, moved or removed
  pub refill_work: Size = 0,          // about how many entries have been read to refill lists
  draft: List<u8> = [],               // only kept so that adding a book needn't allocate
}

pub Nodes is Reader {
  inline fn settings(self) -> Settings { @settings }
  inline fn root(self) -> Address { catalog_header.title_root(@space.pages.bytes) }
  inline fn word_root(self) -> Address? { catalog_header.word_root(@space.pages.bytes) }
  inline fn node_bytes(self) -> [u8] { @space.pages.bytes }
  inline fn card_offset(edit self, address: Address) -> Size { @space.pages.locate(address) }
  inline fn card_bytes(self) -> [u8] { @space.pages.bytes }

  fn node(edit self, address: Address, depth: Size) -> Node {
    @located_node(address, @space.pages.locate(address), depth)
  }
}

// The claims about lists learn a book's key from this call. See `Shelf.fits`.
pub inline fn Nodes.text_of(self, found: FoundCard) -> [u8] { @card_at(found).text }

// Reads a node again that was checked on the way down, in order to change it.
pub inline fn Nodes.node_to_change(self, address: Address, offset: Offset) -> Node {
  claim if succeeds { @allows(result) and result.address == address }

  node = @node_at(address, offset)
  if not @allows(node) { fail @damaged(node, :wrong_length) }
  node
}

pub inline fn Nodes.located_node(self, address: Address, offset: Offset, depth: Size) -> Node {
  checked_node(self, address, offset, depth, size => @space.pages.has_room(offset, size))
}

// Starts a tree that has no books.
pub fn Nodes.create(take blank: Pages, settings: Settings) -> Nodes {
  var tree = Nodes { space: Space.create(blank), settings }
  catalog_header.start(edit tree.space.pages, settings)
  tree.set_root(tree.add_node("", 0).address)
  tree
}

pub fn Nodes.open(take saved: Pages) -> Nodes {
  settings = catalog_header.read_settings(saved.bytes)
  Nodes { space: Space.open(saved), settings }
}

// See `Pages.commit`.
pub fn Nodes.commit(take self) -> io.Error? { (take @space.pages).commit() }

pub inline fn Nodes.set_root(edit self, address: Address) {
  if address != @root() { catalog_header.set_title_root(edit @space.pages, address) }
}

pub inline fn Nodes.is_indexed(self) -> Bool { @word_root() is not none }

pub fn Nodes.set_word_root(edit self, address: Address) {
  if address != @word_root() { catalog_header.set_word_root(edit @space.pages, address) }
}

pub inline fn Nodes.set(edit self, node: Node, part: Part, index: Size, word: u64) {
  require index < node.size_of(part)

  @space.pages.set_word(node.offset_of(part, index), word)
}

pub fn Nodes.add_node(
  edit self,
  prefix: Str,
  count: Size,
  links: [Link] = [],
  listed: [Entry] = [],
  is_whole: Bool = false,
  loose: [Entry] = [],
) -> Node {
  proved require is_allowed(@settings, count, listed.size, is_whole)
  claim if succeeds { result.count == count and result.is_whole == is_whole }
  claim if succeeds {
    result.links == links.size and result.listed == listed.size and result.loose == loose.size
  }

  var node = Node {
    address: 0,
    offset: 0,
    count,
    prefix_size: length_of(prefix.size),
    links: length_of(links.size),
    listed: length_of(listed.size),
    is_whole,
    loose: length_of(loose.size),
  }

  @place(edit node)
  @save_header(node)
  @space.pages.write(node.offset + 8 * header_words, prefix)
  @put_words(node.offset_of(:links, 0), links)
  @put_words(node.offset_of(:listed, 0), listed)
  @put_words(node.offset_of(:loose, 0), loose)
  node
}

pub fn Nodes.remove_node(edit self, node: Node) {
  @reshapings += 1
  @space.free(:node, node.address, node.words())
}

const line_size = 64

// Asks the processor for the bytes from one offset to another.
pub inline fn Nodes.prefetch(self, start: Size, end: Size) {
  for at in start / line_size..=(end - 1) / line_size {
    @space.pages.bytes.prefetch(at * line_size)
  }
}

pub inline fn Node.end(self) -> Size { @offset + 8 * @words() }

pub fn Nodes.set_count(edit self, edit node: Node, count: Size) {
  proved require is_allowed(@settings, count, node.listed, node.is_whole)
  claim node == Node { ..old node, count }

  node.count = count
  @save_header(node)
}

pub inline fn Nodes.set_whole(edit self, edit node: Node, is_whole: Bool) {
  proved require is_allowed(@settings, node.count, node.listed, is_whole)
  claim node == Node { ..old node, is_whole }
  claim if (old self).holds(old node) { @holds(node) and @list(node) == (old self).list(old node) }

  if node.is_whole == is_whole { return }
  node.is_whole = is_whole
  @save_header(node)
}

// Replaces a part's words from `start` to `end`. That may move the node, and then the caller has to
// mend the link to it.
pub fn Nodes.splice(edit self, edit node: Node, part: Part, start: Size, end: Size, words: [u64]) {
  require start <= end <= node.size_of(part)
  proved require is_allowed(
    @settings,
    node.count,
    if part is :listed { node.listed - (end - start) + words.size } else { node.listed },
    node.is_whole,
  )

  claim node.count == old node.count and node.is_whole == old node.is_whole
  claim if succeeds {
    every other in Part.all {
      node.size_of(other)
        == (old node).size_of(other) + if other == part { words.size - (end - start) } else { 0 }
    }
  }

  claim if succeeds
      and part is :listed
      and start == 0
      and end == old node.listed
      and words.size > 0 {
    @holds(node) and @list(node) == words
  }

  before = copy node
  size = length_of(node.size_of(part) - (end - start) + words.size)
  match part {
    :links => node.links = size
    :listed => node.listed = size
    :loose => node.loose = size
  }

  is_moving = space.room_for(node.words()) != space.room_for(before.words())
  if is_moving { @place(edit node) }

  (head_size, tail) = (before.offset_of(part, start) - before.offset, before.offset_of(part, end))
  @space.pages.move(before.offset, node.offset, head_size)
  @space.pages.move(
    tail,
    node.offset + head_size + 8 * words.size,
    before.offset + 8 * before.words() - tail,
  )
  if is_moving { @remove_node(before) }
  @put_words(node.offset + head_size, words)
  @save_header(node)
}

// Replaces the node's list. That may move it, as `splice` does.
pub fn Nodes.set_list(edit self, edit node: Node, entries: [Entry], is_whole: Bool) {
  require not entries.is_empty()
  proved require is_allowed(@settings, node.count, entries.size, is_whole)
  claim if succeeds {
    @holds(node) and @list(node) == entries and node.is_whole == is_whole
  }

  claim node.count == old node.count

  node.is_whole = is_whole
  @splice(edit node, :listed, 0, copy node.listed, entries)
}

fn Nodes.place(edit self, edit node: Node) {
  @reshapings += 1
  node.address = @space.allocate(:node, node.words())
  node.offset = @space.pages.locate(node.address)
}

fn Node.header(self) -> [u64; header_words] {
  claim @has_header(result[0], result[1], result[2])

  [
    (u64(@count) << 8) | u64(Int(@is_whole)),
    (u64(@links) << 32) | u64(@prefix_size),
    (u64(@loose) << 32) | u64(@listed),
  ]
}

// Every change to a node's count or to the length of its list ends here.
fn Nodes.save_header(edit self, node: Node) {
  proved require @allows(node)

  @put_words(node.offset, node.header())
}

// It would take 4 GB of prefix, or 32 GB of entries in one node, for this to fail.
fn length_of(size: Int) -> Length { Length.of(size) else fail Problem.too_large }

fn Nodes.put_words(edit self, offset: Size, words: [u64]) {
  claim @space.pages.bytes.size == old @space.pages.bytes.size
  claim words.is_empty() or offset + 8 * words.size <= @space.pages.bytes.size
  claim every index in 0..words.size { @word_at(offset + 8 * index) == words[index] }
  claim every at in 0..@space.pages.bytes.size {
    if at + 8 <= offset or at >= offset + 8 * words.size { @word_at(at) == (old self).word_at(at) }
  }

  for index, word in words { @space.pages.set_word(offset + 8 * index, word) }
}

pub fn Nodes.add_book(edit self, text: [u8], title: [u8], loans: Loans) -> Entry {
  claim if succeeds {
    capped_loans(result) == min(loans, many_loans) and not is_filed(result)
  }

  // What's written is a card for this book, with the count if the entry can't hold it.
  claim before Pages.write(_, _, written) {
    cards.read(written, 0) returns card
      and card.text == text
      and card.title == title
      and (loans < many_loans or card.loans == loans)
  }

  @draft.clear()
  cards.put(edit @draft, text, title, if loans < many_loans { 0 } else { loans })
  address = @space.allocate(:card, @draft.size.ceil_div(8))
  offset = @space.pages.locate(address)
  @space.pages.write(offset, @draft)
  packing.entry_for(address, cards.tag_of(text), loans)
}

// Returns the book's entry with another count. Its old entries are still in use, so a count that's
// kept on a card takes a new card, and then the caller has to remove the old one.
pub inline fn Nodes.recounted(edit self, entry: Entry, loans: Loans) -> Entry {
  claim if succeeds { capped_loans(result) == min(loans, many_loans) }

  // An entry is only filed while it has the card that it was filed with.
  claim if succeeds and is_filed(result) {
    is_filed(entry) and address_of(result) == address_of(entry)
  }

  claim if max(capped_loans(entry), loans) < many_loans {
    succeeds and address_of(result) == address_of(entry) and tag_of(result) == tag_of(entry)
  }

  if capped_loans(entry) < many_loans and loans < many_loans {
    packing.with_loans(entry, loans)
  } else {
    @copied_book(entry, loans)
  }
}

fn Nodes.copied_book(edit self, entry: Entry, loans: Loans) -> Entry {
  card = @card_at(@find_card(entry))

  // Two entries for one book mustn't tie, since a list couldn't put them in order.
  if card.loans == loans and min(capped_loans(entry), loans) >= many_loans { return entry }
  (text, title) = (copy card.text, copy card.title)
  @add_book(text, title, loans)
}

// Halves a count that's kept on a card, where that lies. Each of the book's entries then has to be
// replaced by `halved_entry`.
pub fn Nodes.halve_card(edit self, entry: Entry) {
  claim if succeeds {
    Pages.write.calls.size == Int(capped_loans(entry) == many_loans)
  }

  claim before Pages.write(_, at, written) {
    last Pages.locate(address: address) returned offset
      and address == address_of(entry)
      and at == offset
      and any cards.read(at: start) returned card { start == at and cards.is_halved(card, written) }
  }

  if capped_loans(entry) < many_loans { return }
  found = @find_card(entry)
  halved = cards.halved(@card_at(found))
  @space.pages.write(found.offset, halved)
}

// Returns the entry with half the count that it had before `halve_card`.
pub fn Nodes.halved_entry(edit self, entry: Entry) -> Entry {
  claim if succeeds { is_halved(entry, result) }

  capped = capped_loans(entry)
  packing.with_loans(entry, if capped < many_loans { capped / 2 } else { @loans_on_card(entry) })
}

// The entry is for the same card. It has half the count, or as much as it can hold of the card's.
pub spec fn is_halved(was: Entry, now: Entry) -> Bool {
  packing.is_same_book(now, was)
    and if capped_loans(was) < many_loans {
      capped_loans(now) == capped_loans(was) / 2
    } else {
      any Reader.loans_on_card(_, entry) returned loans {
        entry == was and capped_loans(now) == min(loans, many_loans)
      }
    }
}

pub fn Nodes.card_extent(edit self, entry: Entry) -> Extent {
  Extent {
    address: address_of(entry),
    words: space.room_for(@card_at(@find_card(entry)).size.ceil_div(8)),
  }
}

pub fn Nodes.remove_book(edit self, entry: Entry) {
  extent = @card_extent(entry)
  @space.free(:card, extent.address, extent.words)
}

// Takes out the listed entry at `from`, and puts this one in at `to`.
pub inline fn Nodes.relist(edit self, node: Node, from: Size, to: Size, entry: Entry) {
  require from < node.listed, to < node.listed
  spec rest = (old self).list(node).without(from)
  claim if (old self).holds(node) {
    @holds(node) and @list(node) == rest[..to] + [entry] + rest[to..]
  }

  var hole = from
  while hole != to {
    // Only the hole has moved.
    invariant min(from, to) <= hole <= max(from, to)
    invariant if (old self).holds(node) {
      @holds(node) and every index in 0..node.listed {
        if index != hole {
          @list(node)[index] == rest[if index < hole { index } else { index - 1 }]
        }
      }
    }

    next = if hole < to { hole + 1 } else { hole - 1 }
    @set_listed(node, hole, @get(node, :listed, next))
    hole = next
  }

  @set_listed(node, to, entry)
}

inline fn Nodes.set_listed(edit self, node: Node, index: Size, entry: Entry) {
  require index < node.listed
  claim if (old self).holds(node) {
    @holds(node) and @list(node) == (old self).list(node).with_item_at(index, entry)
  }

  @set(node, :listed, index, entry)
}
