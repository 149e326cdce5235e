// Reads a whole catalog, and tests every rule about what's stored. It works out each shortlist
// again by sorting, and uses none of the code that keeps them up.
import ./books { Loans }
import ./cards
import ./nodes { Node, Nodes, Reader }
import ./packing { Entry }
import ./phrases { Phrase }
import ./plain/words { Words }
import ./problems { Damaged }
import ./reports { BusyPrefix, Report }
import ./space { Extent }

// `position` counts the books whose keys come before its own.
data Found { entry: Entry, loans: Loans, position: Size }

type Walk {
  extents: List<Extent> = [],
  shortlists: List<BusyPrefix> = [],
  word_lists: List<BusyPrefix> = [],
  entries: List<Entry> = [],  // in the order of their keys, if the catalog is indexed
  titles: Size = 0,
  last_key: Text? = none,
  last_filed: Size = 0,
}

// Fails with the first fault that it finds. The report's prefixes are in text order.
pub fn check(edit tree: Nodes) -> Report {
  var walk = Walk {}
  root = tree.root_node()
  _ = walk.visit(edit tree, root, "")
  if tree.word_root() is some(address) {
    word_root = tree.node_or_leaf(address, 0)
    wordings = walk.entries.map(entry => plain_wording(edit tree, entry))
    var all = List<Phrase>()
    for index, wording in wordings { all.append(phrases.all_of(wording, walk.entries[index])) }
    walk.visit_words(edit tree, word_root, "", all)
  }

  tree.space.check(walk.extents.take())
  Report {
    titles: walk.titles,
    shortlists: walk.shortlists.sorted_by(busy => busy.prefix[..]),
    word_lists: walk.word_lists.sorted_by(busy => busy.prefix[..]),
  }
}

fn ensure(holds: Bool, prefix: Str, fault: Str) {
  if not holds { fail Damaged { detail: "\"{prefix}\" {fault}" } }
}

fn as_text(saved: [u8]) -> Text {
  saved.utf8() else fail Damaged { detail: "\"{saved.utf8_lossy()}\" isn't UTF-8" }
}

// Visits a node's books in the order of their keys, and returns as many of the best as a list can
// hold. `path` is what leads to it.
fn Walk.visit(edit self, edit tree: Nodes, node: Node, path: Str) -> List<Found> {
  @extents.push(node.extent())
  (prefix, first) = (as_text(tree.prefix(node)), copy @titles)
  ensure(prefix.starts_with(path), prefix, "is in the wrong place")
  links = tree.words(node, :links)
  for i in 1..links.size {
    ensure(
      packing.letter_of(links[i - 1]) < packing.letter_of(links[i]),
      prefix,
      "has its letters out of order",
    )
  }

  var covered = List<Found>(), next_link: Size = 0, letters = Map<Int, Int>()
  for entry in tree.words(node, :loose) {
    key = @read_key(edit tree, entry)
    ensure(key.starts_with(prefix), key, "is in the wrong place")
    letter = if key.bytes.decode_char(prefix.size) is some((next, _)) { Int(next) } else { -1 }
    while next_link < links.size and packing.letter_of(links[next_link]) <= letter {
      ensure(packing.letter_of(links[next_link]) < letter, key, "is in the wrong place")
      covered.append(@visit_child(edit tree, node, prefix, next_link))
      next_link += 1
    }

    letters.increment(letter)
    ensure(@last_key is not some(last) or last < key, key, "is out of order")
    covered.push(Found { entry, loans: tree.loans(entry), position: @titles })
    if packing.is_filed(entry) {
      ensure(@last_filed < packing.address_of(entry), key, "is filed out of order")
      @last_filed = packing.address_of(entry)
    }

    if tree.is_indexed() { @entries.push(entry) }
    @titles += 1
    @last_key = key
  }

  for link in next_link..links.size { covered.append(@visit_child(edit tree, node, prefix, link)) }
  ensure(node.count == @titles - first, prefix, "has the wrong count of titles")
  if not tree.is_busy(node) {
    ensure(prefix.is_empty(), prefix, "has a shortlist for too few titles")
    return []
  }

  ensure(
    letters.all((_, count) => count < tree.settings.threshold),
    prefix,
    "is busy, but has no shortlist",
  )
  ensure(
    letters.has(-1) or letters.size + links.size > 1,
    prefix,
    "is shorter than its books share",
  )
  covered.sort_by(book => (-book.loans, book.position))
  covered.truncate(tree.settings.capacity())
  check_list(tree, node, prefix, covered.map(book => book.entry))
  @shortlists.push(BusyPrefix { prefix, covered: node.count, listed: node.listed })
  covered
}

fn Walk.visit_child(
  edit self,
  edit tree: Nodes,
  node: Node,
  prefix: Str,
  link: Size,
) -> List<Found> {
  letter = Char.of(u32(packing.letter_of(tree.get(node, :links, link))))
    else fail Damaged { detail: "\"{prefix}\" has a link that isn't for a letter" }

  child = tree.child(node, link)
  @visit(edit tree, child, "{prefix}{letter}")
}

fn Walk.read_key(edit self, edit tree: Nodes, entry: Entry) -> Text {
  @extents.push(tree.card_extent(entry))
  card = tree.card_at(tree.find_card(entry))
  key = as_text(card.text).lower_ascii()
  ensure(key == books.plain_key_of(as_text(card.title)), key, "is the wrong key")
  ensure(packing.tag_of(entry) == cards.tag_of(key), key, "has the wrong tag")
  key
}

fn check_list(tree: Nodes, node: Node, prefix: Str, best: [Entry]) {
  fewest = if node.is_whole { node.count } else { tree.settings.places }
  ensure(
    fewest <= node.listed <= tree.settings.capacity(),
    prefix,
    "has a shortlist of the wrong length",
  )
  ensure(
    tree.words(node, :listed) == best.first_items(node.listed),
    prefix,
    "has the wrong books listed",
  )
}

fn plain_wording(edit tree: Nodes, entry: Entry) -> Text {
  title = as_text(tree.card_at(tree.find_card(entry)).title)
  Words.of(title).list.map(word => "{word} ").join("")
}

// Compares a node of the word tree with all the phrases that start with `path`, which are in the
// order of their books' keys.
fn Walk.visit_words(edit self, edit tree: Nodes, node: Node, path: Str, take held: List<Phrase>) {
  @extents.push(node.extent())
  (shown, address_part) = path.cut(phrases.end_of_words)
  covered = phrases.books_of(held)
  ensure(node.count == covered.size, shown, "is a word prefix with the wrong count of titles")
  if not tree.is_busy(node) {
    return ensure(
      tree.words(node, :loose) == covered,
      shown,
      "is a word prefix with the wrong books",
    )
  }

  prefix = as_text(tree.prefix(node))
  is_in_place = prefix.starts_with(path) and held.all(phrase => phrase.starts_with(prefix))
  ensure(is_in_place and node.loose == 0, shown, "is a word prefix in the wrong place")

  var groups = held.group_by(phrase => phrase.letter_at(prefix.size).0)
  _ = take held
  letters = tree.words(node, :links).map(link => packing.letter_of(link))
  ensure(
    letters.size > 1 and letters == groups.keys().sorted(),
    shown,
    "is a word prefix with the wrong letters",
  )
  for link, letter in letters {
    child = tree.child_or_leaf(node, link)
    group = groups.swap_remove(letter) else panic("the letters are the groups' keys")
    next = Char.of(u32(letter)) else panic("it came from a phrase")
    @visit_words(edit tree, child, "{prefix}{next}", group)
  }

  // The sort is stable, so ties stay in the order of their keys.
  var ranked = covered.map(entry => (entry, tree.loans(entry)))
  ranked.sort_by_int(((_, loans)) => -loans)
  (words, _) = prefix.cut(phrases.end_of_words)
  check_list(tree, node, words, ranked.map(((entry, _)) => entry))

  // Past the end of the words, a list is only for a part of their books.
  if address_part is none {
    @word_lists.push(BusyPrefix { prefix: words, covered: node.count, listed: node.listed })
  }
}
