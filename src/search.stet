// Finds books in the tree.
import masks
import ./books { Loans }
import ./cards { Card }
import ./listing { Listing }
import ./nodes { Fault, Node, Nodes, Reader }
import ./packing { Entry }
import ./phrases
import ./problems { Damaged }
import ./rankings
import ./shelf { Shelf, right_list_starts_scan }
import ./words

// With more loose books than this, a binary search of their cards beats reading all their tags.
pub const max_tags_to_read = 1024

// Lists the most borrowed books whose keys start with `wanted`. It reads only the nodes on the way
// to that prefix, and fails if the books turn out not to match, or not to be in order.
pub fn suggest(edit tree: any Reader, wanted: Str) -> Listing {
  best = best_matches(edit tree, wanted)
  checked_listing(edit tree, best, wanted, text => cards.starts_with(text, wanted))
}

// The same, for the books whose wordings match. Returns none if the word tree can't tell.
pub fn find(edit tree: any Reader, wanted: Str) -> Listing? {
  best = try best_word_matches(edit tree, wanted)
  checked_listing(edit tree, best, wanted, text => has_words(text, wanted))
}

fn has_words(text: [u8], wanted: Str) -> Bool { words.matches(words.wording_of(text), wanted) }

inline fn checked_listing(
  edit tree: any Reader,
  best: [Entry],
  wanted: Str,
  is_match: fn([u8]) -> Bool fails Damaged,
) -> Listing {
  var found = Listing.new(), last_loans: Loans? = none, last_text = List<u8>()
  for entry in best {
    (loans, place) = (tree.loans(entry), tree.find_card(entry))
    card = tree.card_at(place)
    is_in_order = last_loans is not some(last)
      or last > loans
      or (last == loans and cards.is_before(last_text, card.text))

    if not is_in_order or not is_match(card.text) {
      fail Damaged { detail: "\"{wanted}\" {Fault.wrong_books.message}" }
    }

    found.add(loans, card.title)
    last_loans = loans
    last_text.clear()
    last_text.extend(card.text)
  }

  found
}

fn best_matches(edit tree: any Reader, wanted: Str) -> List<Entry> {
  var node = tree.root_node()
  loop {
    invariant tree.allows(node)

    shared = cards.shared_size(tree.prefix(node), wanted)
    if shared == wanted.size and tree.is_busy(node) { return best_listed(tree, node) }
    if shared < node.prefix_size { return [] }
    index = find_link(tree, node, wanted) else break
    node = tree.child(node, index)
  }

  (start, end) = loose_range(edit tree, node, wanted)
  matches = List.filled_by(end - start, index => tree.get(node, :loose, start + index))
  best_loose(edit tree, matches)
}

// Returns none if there's no word tree, or if `wanted` is longer than a phrase and its start is
// busy.
fn best_word_matches(edit tree: any Reader, wanted: Str) -> List<Entry>? {
  start = phrases.words_at(wanted, 0)
  var node = tree.node_or_leaf(try tree.word_root(), 0)
  while tree.is_busy(node) {
    shared = cards.shared_size(tree.prefix(node), start)
    if shared == wanted.size { return best_listed(tree, node) }
    if shared == start.size { return none }
    if shared < node.prefix_size { return List<Entry>() }
    index = find_link(tree, node, start) else return List<Entry>()
    node = tree.child_or_leaf(node, index)
  }

  matches = tree.words(node, :loose).filter(entry => {
    card = tree.find_card(entry)
    has_words(tree.card_at(card).text, wanted)
  })

  best_loose(edit tree, matches)
}

// If the node's list is right, these are the top of a full scan, with no place left empty.
fn best_listed(tree: any Reader, node: Node) -> List<Entry> {
  proved require tree.is_busy(node) and tree.allows(node)
  spec list = tree.list(node)
  claim every shelf: Shelf {
    every scan: List<Entry> {
      if shelf.is_ranked(scan) and shelf.is_right(list, node.is_whole, scan) {
        result == scan.first_items(tree.settings().places)
      }
    }
  }

  prove every shelf: Shelf {
    every scan: List<Entry> {
      if shelf.is_ranked(scan) and shelf.is_right(list, node.is_whole, scan) {
        list.is_prefix_of(scan) and (not node.is_whole or list == scan)
      }
    }
  } by {
    right_list_starts_scan(shelf, list, node.is_whole, scan)
  }

  List.filled_by(min(tree.settings().places, node.listed), index => tree.get(node, :listed, index))
}

// The same, for matches that are too few to have a list.
fn best_loose(edit tree: any Reader, matches: [Entry]) -> List<Entry> {
  spec places = (old tree).settings().places
  claim every shelf: Shelf {
    every scan: List<Entry> {
      if succeeds and shelf.fits() and is_scan_of(shelf, scan, matches) {
        result == scan.first_items(places)
      }
    }
  }

  best = rankings.best_of(edit tree, matches, tree.settings().places)
  prove every shelf: Shelf {
    every scan: List<Entry> {
      if shelf.fits() and is_scan_of(shelf, scan, matches) {
        best.entries.is_prefix_of(scan) and (not best.is_whole or best.entries == scan)
      }
    }
  } by {
    right_list_starts_scan(shelf, best.entries, best.is_whole, scan)
  }

  best.entries
}

// `scan` has just these books, best first.
spec fn is_scan_of(shelf: Shelf, scan: [Entry], books: [Entry]) -> Bool {
  shelf.is_in_key_order(books)
    and shelf.is_ranked(scan)
    and (every book in books { scan.has(book) })
    and every book in scan { books.has(book) }
}

// Lists every book whose key starts with `wanted`, best first. It reads the whole tree, and uses no
// shortlist.
pub fn scan(edit tree: Nodes, wanted: Str) -> Listing {
  found = all_matches(edit tree, text => cards.starts_with(text, wanted))
  listing_of(tree, found)
}

// The same, for the books whose wordings match.
pub fn scan_words(edit tree: Nodes, wanted: Str) -> Listing {
  found = word_matches(edit tree, wanted)
  listing_of(tree, found)
}

// Lists the first of those, for when `find` can't tell.
pub fn find_by_scan(edit tree: Nodes, wanted: Str) -> Listing {
  claim before listing_of(_, listed) {
    last word_matches returned found and listed == found.first_items((old tree).settings.places)
  }

  found = word_matches(edit tree, wanted)
  listing_of(tree, found.first_items(tree.settings.places))
}

// A scan may hold one of these for every book, so it has the card's offset and not a `FoundCard`.
data Match { loans: Loans, offset: Size }

inline fn Match.card(self, tree: Nodes) -> Card {
  from tree

  cards.read(tree.card_bytes(), @offset)
}

fn word_matches(edit tree: Nodes, wanted: Str) -> List<Match> {
  all_matches(edit tree, text => has_words(text, wanted))
}

// Returns each book whose text matches, best first.
fn all_matches(edit tree: Nodes, is_match: fn([u8]) -> Bool fails Damaged) -> List<Match> {
  var found = List<Match>(), waiting: List<Node> = [tree.root_node()]
  while waiting.pop() is some(node) {
    for index in 0..node.links { waiting.push(tree.child(node, index)) }
    for entry in tree.words(node, :loose) {
      place = tree.find_card(entry)
      if is_match(tree.card_at(place).text) {
        found.push(Match { loans: tree.loans(entry), offset: place.offset })
      }
    }
  }

  found.sort_with((first, second) => if first.loans != second.loans {
    first.loans > second.loans
  } else {
    cards.is_before(first.card(tree).text, second.card(tree).text)
  })

  found
}

fn listing_of(tree: Nodes, found: [Match]) -> Listing {
  var ranked = Listing.new()
  for book in found { ranked.add(book.loans, book.card(tree).title) }
  ranked
}

// Returns the index of the link that a text follows, given that it starts with the node's prefix.
pub inline fn find_link(tree: any Reader, node: Node, text: [u8]) -> Size? {
  if node.links == 0 or text.size == node.prefix_size { return none }
  (letter, _) = cards.letter_at(text, node.prefix_size)
  index = links_before(tree, node, letter)
  if index < node.links and packing.letter_of(tree.get(node, :links, index)) == letter {
    index
  } else {
    none
  }
}

pub inline fn links_before(tree: any Reader, node: Node, letter: Int) -> Size {
  links = tree.part(node, :links)
  node.links.partition_point(index => packing.letter_of(links.load_le64(8 * index)) < letter)
}

// Returns the index of the loose book that has this text's key. `guess` is tried first.
pub inline fn find_loose(edit tree: Nodes, node: Node, text: [u8], guess: Size) -> Size? {
  if guess < node.loose and has_key(edit tree, node, guess, text) { return guess }
  find_loose_again(edit tree, node, text)
}

fn find_loose_again(edit tree: Nodes, node: Node, text: [u8]) -> Size? {
  if node.loose > max_tags_to_read {
    index = loose_before(edit tree, node, text)
    return if index < node.loose and has_key(edit tree, node, index, text) { index } else { none }
  }

  tag = cards.tag_of(text)
  var index = find_tag(tree.part(node, :loose), tag, 0)
  while index < node.loose {
    if has_key(edit tree, node, index, text) { return index }
    index = find_tag(tree.part(node, :loose), tag, index + 1)
  }

  none
}

// Returns the index of the first entry from `start` on that has this tag, or the number of entries.
pub simd fn find_tag(entries: [u8], tag: u8, start: Size) -> Size {
  var index = start
  while 8 * index + 128 <= entries.size {
    row = entries[8 * index..][..128]
    matches = masks.bitmask_x16(lane => packing.tag_of(row.load_le64(8 * lane)) == tag)
    if matches != 0 { return index + matches.trailing_zeros() }
    index += 16
  }

  while index < entries.size / 8 and packing.tag_of(entries.load_le64(8 * index)) != tag {
    index += 1
  }

  index
}

inline fn has_key(edit tree: Nodes, node: Node, index: Size, text: [u8]) -> Bool {
  cards.is_same(tree.card_at(tree.find_card(tree.get(node, :loose, index))).text, text)
}

// Returns how many of the node's loose books come before this text.
pub fn loose_before(edit tree: any Reader, node: Node, text: [u8]) -> Size {
  node.loose.partition_point(index => {
    card = tree.find_card(tree.get(node, :loose, index))
    cards.is_before(tree.card_at(card).text, text)
  })
}

// Returns where the loose books that have this prefix start and end.
pub fn loose_range(edit tree: any Reader, node: Node, prefix: [u8]) -> (Size, Size) {
  start = loose_before(edit tree, node, prefix)

  // They're too few to be busy, apart from one that has just been added.
  most = min(node.loose - start, tree.settings().threshold)
  count = most.partition_point(index => has_prefix(edit tree, node, start + index, prefix))
  (start, start + count)
}

pub fn has_prefix(edit tree: any Reader, node: Node, index: Size, prefix: [u8]) -> Bool {
  card = tree.find_card(tree.get(node, :loose, index))
  cards.starts_with(tree.card_at(card).text, prefix)
}
