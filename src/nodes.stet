// The nodes of both trees and their books' cards, which are read and changed where they lie in the
// pages. This file opens them, and changes nodes. Its parts are
//
//   layout       what a node is, and where each piece of it lies
//   reader       reads nodes and cards, and checks them as it does
//   card_store   stores a book's card, and changes its count
part nodes/layout, nodes/reader, nodes/card_store

import io
import ./books { Loans }
import ./cards { Card }
import ./catalog_header
import ./catalog_settings { Settings }
import ./packing { Entry, Link, address_of, capped_loans, is_filed, many_loans, tag_of }
import ./pages { Address, Offset, Pages }
import ./problems { Damaged, Problem }
import ./refill_cost { RefillCost }
import ./shelf { Shelf }
import ./space { Extent, Space }

pub type Nodes {
  pub space: Space,
  pub readonly settings: Settings,
  pub readonly reshapings: Size = 0,  // how many times a node has been added, moved or removed
  pub refill_cost: RefillCost = RefillCost.new(),
  draft: List<u8> = [],  // only kept so that adding a book needn't allocate
}

pub Nodes is Reader {
  inline fn settings(self) -> Settings { @settings }
  inline fn root(self) -> Address { catalog_header.title_root(@space.pages.bytes) }
  inline fn word_root(self) -> Address? { catalog_header.word_root(@space.pages.bytes) }
  inline fn node_bytes(self) -> [u8] { @space.pages.bytes }
  inline fn card_offset(edit self, address: Address) -> Size { @space.pages.locate(address) }
  inline fn card_bytes(self) -> [u8] { @space.pages.bytes }

  fn node(edit self, address: Address, depth: Size) -> Node {
    @located_node(address, @space.pages.locate(address), depth)
  }
}

// Reads a node again that was checked on the way down, in order to change it.
pub inline fn Nodes.node_to_change(self, address: Address, offset: Offset) -> Node {
  claim if succeeds { @allows(result) and result.address == address }

  node = @node_at(address, offset)
  if not @allows(node) { fail @damaged(node, :wrong_length) }
  node
}

pub inline fn Nodes.located_node(self, address: Address, offset: Offset, depth: Size) -> Node {
  checked_node(self, address, offset, depth, size => @space.pages.has_room(offset, size))
}

// Starts a tree that has no books.
pub fn Nodes.create(take blank: Pages, settings: Settings) -> Nodes {
  var tree = Nodes { space: Space.create(blank), settings }
  catalog_header.start(edit tree.space.pages, settings)
  tree.set_root(tree.add_node("", 0).address)
  tree
}

pub fn Nodes.open(take saved: Pages) -> Nodes {
  settings = catalog_header.read_settings(saved.bytes)
  Nodes { space: Space.open(saved), settings }
}

// See `Pages.commit`.
pub fn Nodes.commit(take self) -> io.Error? { (take @space.pages).commit() }

pub inline fn Nodes.set_root(edit self, address: Address) {
  if address != @root() { catalog_header.set_title_root(edit @space.pages, address) }
}

pub inline fn Nodes.is_indexed(self) -> Bool { @word_root() is not none }

pub fn Nodes.set_word_root(edit self, address: Address) {
  if address != @word_root() { catalog_header.set_word_root(edit @space.pages, address) }
}

pub inline fn Nodes.set(edit self, node: Node, part: Part, index: Size, word: u64) {
  require index < node.size_of(part)

  @space.pages.set_word(node.offset_of(part, index), word)
}

pub fn Nodes.add_node(
  edit self,
  prefix: Str,
  count: Size,
  links: [Link] = [],
  listed: [Entry] = [],
  is_whole: Bool = false,
  loose: [Entry] = [],
) -> Node {
  proved require is_allowed(@settings, count, listed.size, is_whole)
  claim if succeeds { result.count == count and result.is_whole == is_whole }
  claim if succeeds {
    result.links == links.size and result.listed == listed.size and result.loose == loose.size
  }

  var node = Node {
    address: 0,
    offset: 0,
    count,
    prefix_size: length_of(prefix.size),
    links: length_of(links.size),
    listed: length_of(listed.size),
    is_whole,
    loose: length_of(loose.size),
  }

  @place(edit node)
  @save_header(node)
  @space.pages.write(node.offset + 8 * header_words, prefix)
  @put_words(node.offset_of(:links, 0), links)
  @put_words(node.offset_of(:listed, 0), listed)
  @put_words(node.offset_of(:loose, 0), loose)
  node
}

// Returns a new parent for the node, at the character where the text leaves its prefix.
pub fn Nodes.fork(edit self, node: Node, text: [u8]) -> Node {
  proved require @allows(node)
  claim if succeeds { @allows(result) }

  // It covers just the node's books, so it has the same count and the same list.
  claim if succeeds {
    result.count == node.count and result.links == 1 and result.loose == 0
  }

  claim before Nodes.add_node(listed: listed, is_whole: is_whole) {
    listed == (old self).list(node) and is_whole == node.is_whole
  }

  size = cards.shared_characters_size(@prefix(node), text)
  (letter, _) = cards.letter_at(@prefix(node), size)
  @add_node(
    cards.prefix_of(text, size),
    node.count,
    links: [packing.link_to(letter, node.address)],
    listed: @words(node, :listed),
    is_whole: node.is_whole,
  )
}

pub fn Nodes.remove_node(edit self, node: Node) {
  @reshapings += 1
  @space.free(:node, node.address, node.words())
}

const line_size = 64

// Asks the processor for the bytes from one offset to another.
pub inline fn Nodes.prefetch(self, start: Size, end: Size) {
  for at in start / line_size..=(end - 1) / line_size {
    @space.pages.bytes.prefetch(at * line_size)
  }
}

pub fn Nodes.set_count(edit self, edit node: Node, count: Size) {
  proved require is_allowed(@settings, count, node.listed, node.is_whole)
  claim node == Node { ..old node, count }

  node.count = count
  @save_header(node)
}

pub inline fn Nodes.set_whole(edit self, edit node: Node, is_whole: Bool) {
  proved require is_allowed(@settings, node.count, node.listed, is_whole)
  claim node == Node { ..old node, is_whole }
  claim if (old self).holds(old node) { @holds(node) and @list(node) == (old self).list(old node) }

  if node.is_whole == is_whole { return }
  node.is_whole = is_whole
  @save_header(node)
}

// Replaces a part's words from `start` to `end`. That may move the node, and then the caller has to
// mend the link to it.
pub fn Nodes.splice(edit self, edit node: Node, part: Part, start: Size, end: Size, words: [u64]) {
  require start <= end <= node.size_of(part)
  proved require is_allowed(
    @settings,
    node.count,
    if part is :listed { node.listed - (end - start) + words.size } else { node.listed },
    node.is_whole,
  )

  claim node.count == old node.count and node.is_whole == old node.is_whole
  claim if succeeds {
    every other in Part.all {
      node.size_of(other)
        == (old node).size_of(other) + if other == part { words.size - (end - start) } else { 0 }
    }
  }

  claim if succeeds
      and part is :listed
      and start == 0
      and end == old node.listed
      and words.size > 0 {
    @holds(node) and @list(node) == words
  }

  before = copy node
  size = length_of(node.size_of(part) - (end - start) + words.size)
  match part {
    :links => node.links = size
    :listed => node.listed = size
    :loose => node.loose = size
  }

  is_moving = space.room_for(node.words()) != space.room_for(before.words())
  if is_moving { @place(edit node) }

  (head_size, tail) = (before.offset_of(part, start) - before.offset, before.offset_of(part, end))
  @space.pages.move(before.offset, node.offset, head_size)
  @space.pages.move(
    tail,
    node.offset + head_size + 8 * words.size,
    before.offset + 8 * before.words() - tail,
  )
  if is_moving { @remove_node(before) }
  @put_words(node.offset + head_size, words)
  @save_header(node)
}

// Replaces the node's list. That may move it, as `splice` does.
pub fn Nodes.set_list(edit self, edit node: Node, entries: [Entry], is_whole: Bool) {
  require not entries.is_empty()
  proved require is_allowed(@settings, node.count, entries.size, is_whole)
  claim if succeeds {
    @holds(node) and @list(node) == entries and node.is_whole == is_whole
  }

  claim node.count == old node.count

  node.is_whole = is_whole
  @splice(edit node, :listed, 0, copy node.listed, entries)
}

// Takes out the listed entry at `from`, and puts this one in at `to`.
pub inline fn Nodes.relist(edit self, node: Node, from: Size, to: Size, entry: Entry) {
  require from < node.listed, to < node.listed
  spec rest = (old self).list(node).without(from)
  claim if (old self).holds(node) {
    @holds(node) and @list(node) == rest[..to] + [entry] + rest[to..]
  }

  var hole = from
  while hole != to {
    // Only the hole has moved.
    invariant min(from, to) <= hole <= max(from, to)
    invariant if (old self).holds(node) {
      @holds(node) and every index in 0..node.listed {
        if index != hole {
          @list(node)[index] == rest[if index < hole { index } else { index - 1 }]
        }
      }
    }

    next = if hole < to { hole + 1 } else { hole - 1 }
    @set_listed(node, hole, @get(node, :listed, next))
    hole = next
  }

  @set_listed(node, to, entry)
}

inline fn Nodes.set_listed(edit self, node: Node, index: Size, entry: Entry) {
  require index < node.listed
  claim if (old self).holds(node) {
    @holds(node) and @list(node) == (old self).list(node).with_item_at(index, entry)
  }

  @set(node, :listed, index, entry)
}

fn Nodes.place(edit self, edit node: Node) {
  @reshapings += 1
  node.address = @space.allocate(:node, node.words())
  node.offset = @space.pages.locate(node.address)
}

// Every change to a node's count or to the length of its list ends here.
fn Nodes.save_header(edit self, node: Node) {
  proved require @allows(node)

  @put_words(node.offset, node.header())
}

fn Nodes.put_words(edit self, offset: Size, words: [u64]) {
  claim @space.pages.bytes.size == old @space.pages.bytes.size
  claim words.is_empty() or offset + 8 * words.size <= @space.pages.bytes.size
  claim every index in 0..words.size { @word_at(offset + 8 * index) == words[index] }
  claim every at in 0..@space.pages.bytes.size {
    if at + 8 <= offset or at >= offset + 8 * words.size { @word_at(at) == (old self).word_at(at) }
  }

  for index, word in words { @space.pages.set_word(offset + 8 * index, word) }
}

// The node's header and its list are within what has been read, and the header is as the node says.
pub spec fn Nodes.holds(self, node: Node) -> Bool {
  node.list_start() + 8 * node.listed <= @space.pages.bytes.size
    and node.has_header(
      @word_at(node.offset),
      @word_at(node.offset + 8),
      @word_at(node.offset + 16),
    )
}

// More pages may have been read since `earlier`, but nothing has been changed.
pub spec fn Nodes.follows(self, earlier: Nodes) -> Bool {
  @settings == earlier.settings and earlier.space.pages.bytes.is_prefix_of(@space.pages.bytes)
}

pub proof fn reading_keeps_list(tree: Nodes, earlier: Nodes, node: Node) {
  about tree.follows(earlier), earlier.holds(node)
  claim if tree.follows(earlier) and earlier.holds(node) {
    tree.holds(node) and tree.list(node) == earlier.list(node)
  }
}
