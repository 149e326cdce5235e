// Reads a whole catalog, and tests every rule about what's stored. It works out each shortlist
// again by sorting, and uses none of the code that keeps them up.
import ./books { Loans }
import ./cards
import ./nodes { Entry, Node, Nodes, Reader }
import ./problems { Damaged }
import ./reports { BusyPrefix, Report }
import ./space { Extent }

// `position` counts the books whose keys come before its own.
data Found { entry: Entry, loans: Loans, position: Size }

type Walk {
  extents: List<Extent> = [],
  shortlists: List<BusyPrefix> = [],
  titles: Size = 0,
  last_key: Text? = none,
  last_filed: Size = 0,
}

// Fails with the first fault that it finds. The report's prefixes are in text order.
pub fn check(edit tree: Nodes) -> Report {
  var walk = Walk {}
  root = tree.root_node()
  _ = walk.visit(edit tree, root, "")
  tree.space.check(walk.extents.take())
  Report { titles: walk.titles, shortlists: walk.shortlists.sorted_by(busy => busy.prefix[..]) }
}

fn ensure(holds: Bool, prefix: Str, fault: Str) {
  if not holds { fail Damaged { detail: "\"{prefix}\" {fault}" } }
}

fn as_text(saved: [u8]) -> Text {
  saved.utf8() else fail Damaged { detail: "\"{saved.utf8_lossy()}\" isn't UTF-8" }
}

// Visits a node's books in the order of their keys, and returns as many of the best as a list can
// hold. `path` is what leads to it.
fn Walk.visit(edit self, edit tree: Nodes, node: Node, path: Str) -> List<Found> {
  @extents.push(node.extent())
  (prefix, first) = (as_text(tree.prefix(node)), copy @titles)
  ensure(prefix.starts_with(path), prefix, "is in the wrong place")
  links = tree.words(node, :links)
  for i in 1..links.size {
    ensure(
      nodes.letter_of(links[i - 1]) < nodes.letter_of(links[i]),
      prefix,
      "has its letters out of order",
    )
  }

  var covered = List<Found>(), next_link: Size = 0, letters = Map<Int, Int>()
  for entry in tree.words(node, :loose) {
    key = @read_key(edit tree, entry)
    ensure(key.starts_with(prefix), key, "is in the wrong place")
    letter = if key.bytes.decode_char(prefix.size) is some((next, _)) { Int(next) } else { -1 }
    while next_link < links.size and nodes.letter_of(links[next_link]) <= letter {
      ensure(nodes.letter_of(links[next_link]) < letter, key, "is in the wrong place")
      covered.append(@visit_child(edit tree, node, prefix, next_link))
      next_link += 1
    }

    letters.increment(letter)
    ensure(@last_key is not some(last) or last < key, key, "is out of order")
    covered.push(Found { entry, loans: tree.loans(entry), position: @titles })
    if nodes.is_filed(entry) {
      ensure(@last_filed < nodes.address_of(entry), key, "is filed out of order")
      @last_filed = nodes.address_of(entry)
    }

    @titles += 1
    @last_key = key
  }

  for link in next_link..links.size { covered.append(@visit_child(edit tree, node, prefix, link)) }
  ensure(node.count == @titles - first, prefix, "has the wrong count of titles")
  if not tree.is_busy(node) {
    ensure(prefix.is_empty(), prefix, "has a shortlist for too few titles")
    return []
  }

  ensure(
    letters.all((_, count) => count < tree.settings.threshold),
    prefix,
    "is busy, but has no shortlist",
  )
  ensure(
    letters.has(-1) or letters.size + links.size > 1,
    prefix,
    "is shorter than its books share",
  )
  covered.sort_by(book => (-book.loans, book.position))
  covered.truncate(tree.settings.capacity())
  check_list(tree, node, prefix, covered)
  @shortlists.push(BusyPrefix { prefix, covered: node.count, listed: node.listed })
  covered
}

fn Walk.visit_child(
  edit self,
  edit tree: Nodes,
  node: Node,
  prefix: Str,
  link: Size,
) -> List<Found> {
  letter = Char.of(u32(nodes.letter_of(tree.get(node, :links, link))))
    else fail Damaged { detail: "\"{prefix}\" has a link that isn't for a letter" }

  child = tree.child(node, link)
  @visit(edit tree, child, "{prefix}{letter}")
}

fn Walk.read_key(edit self, edit tree: Nodes, entry: Entry) -> Text {
  @extents.push(tree.card_extent(entry))
  card = tree.card_at(tree.find_card(entry))
  key = as_text(card.text).lower_ascii()
  ensure(key == books.plain_key_of(as_text(card.title)), key, "is the wrong key")
  ensure(nodes.tag_of(entry) == cards.tag_of(key), key, "has the wrong tag")
  key
}

fn check_list(tree: Nodes, node: Node, prefix: Str, best: [Found]) {
  fewest = if node.is_whole { node.count } else { tree.settings.places }
  ensure(
    fewest <= node.listed <= tree.settings.capacity(),
    prefix,
    "has a shortlist of the wrong length",
  )
  expected = best.first_items(node.listed).map(book => book.entry)
  ensure(tree.words(node, :listed) == expected, prefix, "has the wrong books listed")
}
