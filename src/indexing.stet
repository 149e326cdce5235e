// Builds the word tree, or a part of it, from its books' phrases.
//
// It's a tree of phrases, as the title tree is one of keys, and its lists have the same entries.
// But a book can be under several of a node's links, so a node counts each book once, and has none
// loose. A link whose books are too few for a list leads to a *leaf*, which has just those books,
// in the order of their keys. A leaf doesn't say which of a book's phrases led to it.
import ./cards
import ./nodes { Node, Nodes, Reader }
import ./packing { Entry, Link }
import ./pages { Address }
import ./phrases { Phrase }
import ./rankings { Ranking }
import ./search
import ./shelf { Shelf }
import ./words

// Gives the catalog a word tree that has all its books.
pub fn index_all(edit tree: Nodes) {
  var held = List<Entry>(), wordings = "", ends = List<Size>()
  root = tree.root_node()
  add_in_key_order(edit tree, root, edit held)
  for book in held {
    wordings.add(words.wording_of(tree.text_of(tree.find_card(book))))
    ends.push(wordings.size)
  }

  var all = List<Phrase>(), start: Size = 0
  for index, book in held {
    all.append(phrases.all_of(wordings[start..ends[index]], book))
    start = ends[index]
  }

  (address, _) = build(edit tree, all, 0)
  tree.set_word_root(address)
}

// A first load goes past the word tree, which it found empty.
pub fn index_first_load(edit tree: Nodes) {
  empty = tree.node_or_leaf(tree.word_root() else panic("the catalog is indexed"), 0)
  if empty.count > 0 { fail tree.damaged(empty, :wrong_count) }
  tree.remove_node(empty)
  index_all(edit tree)
}

fn add_in_key_order(edit tree: Nodes, node: Node, edit found: List<Entry>) {
  loose = tree.words(node, :loose)
  var added: Size = 0
  for link in 0..node.links {
    child = tree.child(node, link)
    before = search.loose_before(edit tree, node, copy tree.prefix(child))
    found.extend(loose[added..before])
    added = before
    add_in_key_order(edit tree, child, edit found)
  }

  found.extend(loose[added..])
}

// Adds the node for phrases that share their first `depth` bytes, and all that's below it. They
// have to be in the order of their books' keys. Returns the list for those books too.
pub fn build(edit tree: Nodes, take held: List<Phrase>, depth: Size) -> (Address, Ranking) {
  claim tree.settings == old tree.settings

  // The list is right for just these books, and has none of them twice.
  claim if succeeds { result.1.can_fill(tree.settings.capacity()) }
  claim if succeeds {
    every entry in result.1.entries { phrases.has_book(old held, entry) }
  }

  claim every shelf: Shelf {
    if succeeds and shelf.fits() and phrases.are_in_key_order(shelf, old held) {
      stands_for(shelf, result.1, old held)
    }
  }

  // The node counts each book once. It's saved with that list if they're enough, or else with them
  // all.
  claim if succeeds {
    last Nodes.add_node(
      count: count,
      listed: listed,
      is_whole: is_whole,
      loose: loose,
    ) returned node
      and node.address == result.0
      and any phrases.books_of(given) returned covered {
        given == old held
          and count == covered.size
          and if count < tree.settings.threshold {
            loose == covered
          } else {
            listed == result.1.entries and is_whole == result.1.is_whole
          }
      }
  }

  covered = phrases.books_of(held)
  count = covered.size
  if count < tree.settings.threshold {
    leaf = tree.add_node("", count, loose: covered)
    return (leaf.address, rankings.best_of(edit tree, covered, tree.settings.capacity()))
  }

  size = shared_size(held, depth)
  prefix = cards.prefix_of(held[0].spelled(), size)
  var groups = grouped(held, size), links = List<Link>(), lists = List<Ranking>()
  spec all = groups
  for at, group in take groups {
    invariant tree.settings == old tree.settings and lists.size == at
    invariant every list in lists { list.can_fill(tree.settings.capacity()) }
    invariant every list in lists {
      every entry in list.entries { phrases.has_book(old held, entry) }
    }

    invariant every shelf: Shelf {
      if shelf.fits() and phrases.are_in_key_order(shelf, old held) {
        every index in 0..at { stands_for(shelf, lists[index], all[index]) }
      }
    }

    (letter, letter_size) = group[0].letter_at(size)
    (child, list) = build(edit tree, group, size + letter_size)
    links.push(packing.link_to(letter, child))
    lists.push(list)
  }

  links.sort_by_int(link => packing.letter_of(link))
  best = rankings.gather(edit tree, [], lists)
  (tree.add_node(prefix, count, links, best.entries, best.is_whole).address, best)
}

spec fn stands_for(shelf: Shelf, list: Ranking, held: [Phrase]) -> Bool {
  shelf.is_ranked(list.entries) and every phrase in held { list.accounts_for(shelf, phrase.book) }
}

// Parts the phrases by their letters at this offset.
fn grouped(take held: List<Phrase>, at: Size) -> List<List<Phrase>> {
  claim if succeeds { are_parts(result, old held) }
  claim every shelf: Shelf {
    if succeeds and phrases.are_in_key_order(shelf, old held) {
      every group in result { phrases.are_in_key_order(shelf, group) }
    }
  }

  var groups = List<List<Phrase>>(), positions = Map<Int, Size>()
  for phrase in held {
    position = copy positions.get_or_insert(phrase.letter_at(at).0, groups.size)
    if position == groups.size { groups.push([phrase]) } else { groups[position].push(phrase) }
  }

  groups
}

// No phrase is lost, and none is made up.
spec fn are_parts(groups: [List<Phrase>], held: [Phrase]) -> Bool {
  (every phrase in held {
    any group in groups { group.has(phrase) }
  })
    and every group in groups {
      every phrase in group { held.has(phrase) }
    }
}

// Two books' phrases always differ before either ends.
fn shared_size(held: [Phrase], known: Size) -> Size {
  var size = known
  loop {
    next = held[0].letter_at(size)
    if held.any(phrase => phrase.letter_at(size) != next) { return size }
    size += next.1
  }
}
