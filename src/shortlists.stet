// Keeps a node's ranked list right, where it lies in the pages. shelf.stet says what right means.
// A title is only read to settle a tie.
import ./books { Loans }
import ./cards
import ./nodes { Node, Nodes, Reader }
import ./packing { Entry, capped_loans }
import ./rankings { Ranking, gather }
import ./shelf { Shelf }

// A book that has just been added or recounted.
pub data Contender { entry: Entry, loans: Loans, text: [u8] }

// Returns 1 for an add, -1 for a withdrawal, and 0 for a new count.
pub fn growth(was: Entry?, now: Contender?) -> Int { Int(now is not none) - Int(was is not none) }

// Records that the book whose entry `was` that is `now` this, and refills the list if it runs
// short.
pub inline fn adjust(edit tree: Nodes, edit node: Node, was: Entry?, now: Contender?) {
  require node.listed > 0
  proved require tree.is_busy(node) and tree.allows(node)

  // However short the list has run, it can fill its places again.
  claim if succeeds { tree.allows(node) }

  spec before = (old tree).list(old node)
  claim node.count == old node.count
  claim if succeeds and (old tree).holds(old node) { tree.holds(node) }

  // Unless it's refilled, a list that was right is still right.
  claim every shelf: Shelf {
    if succeeds
        and shelf.fits()
        and (old tree).holds(old node)
        and not gather called
        and is_change(shelf, before, was, now) {
      is_adjusted(shelf, before, old node.is_whole, tree.list(node), node.is_whole, was, now)
    }
  }

  claim if succeeds { is_refilled(tree, node) }

  place = if was is some(entry) { find(tree, node, entry) } else { none }
  if now is some(book) and admits(edit tree, node, book) {
    hole = place else (make_room(edit tree, edit node, book) else return)
    put(edit tree, edit node, hole, book)
  } else if place is some(index) {
    drop(edit tree, edit node, index)
  }
}

pub spec fn Contender.is_on(self, shelf: Shelf) -> Bool {
  shelf.has(@entry) and shelf.loans(@entry) == @loans and shelf.key(@entry) == @text.lower_ascii()
}

// The list is ranked, and the book is on the shelf, with an entry that no other listed book has.
pub spec fn is_change(shelf: Shelf, list: [Entry], was: Entry?, now: Contender?) -> Bool {
  shelf.is_ranked(list)
    and if now is some(book) {
      book.is_on(shelf) and (book.entry == was or not list.has(book.entry))
    }
}

pub spec fn is_adjusted(
  shelf: Shelf,
  before: [Entry],
  was_whole: Bool,
  after: [Entry],
  is_whole: Bool,
  was: Entry?,
  now: Contender?,
) -> Bool {
  // Nothing is made up, and neither a withdrawn book nor an old count stays.
  (every entry in after { entry == now?.entry or (entry != was and before.has(entry)) })
    and shelf.is_ranked(after)
    and (if now is some(book) { shelf.accounts_for(after, is_whole, book.entry) })
    and every other: Entry {
      if other != was and shelf.accounts_for(before, was_whole, other) {
        shelf.accounts_for(after, is_whole, other)
      }
    }
}

// A list that was right is right after it's adjusted, for the books that are then covered.
pub proof fn adjusted_list_is_right(
  shelf: Shelf,
  before: Ranking,
  after: Ranking,
  was: Entry?,
  now: Contender?,
  covered_before: [Entry],
  covered_after: [Entry],
) {
  require shelf.is_right(before.entries, before.is_whole, covered_before)
  require is_adjusted(
    shelf, before.entries, before.is_whole, after.entries, after.is_whole, was, now,
  )
  require every book: Entry {
    covered_after.has(book) == (book == now?.entry or (book != was and covered_before.has(book)))
  }

  claim shelf.is_right(after.entries, after.is_whole, covered_after)
}

inline fn find(tree: Nodes, node: Node, entry: Entry) -> Size? {
  require node.listed > 0
  claim if result is some(index) { index < node.listed and tree.list(node)[index] == entry }
  claim every shelf: Shelf {
    if result is none and shelf.is_sound() and shelf.is_ranked(tree.list(node)) {
      not tree.list(node).has(entry)
    }
  }

  if capped_loans(entry) < capped_loans(last(tree, node)) { return none }
  list = tree.part(node, :listed)
  for index in 0..node.listed {
    if list.load_le64(8 * index) == entry { return index }
  }

  none
}

// A busy node's list always fills at least one place.
inline fn last(tree: Nodes, node: Node) -> Entry { listed_at(tree, node, node.listed - 1) }

inline fn listed_at(tree: Nodes, node: Node, index: Size) -> Entry {
  claim index < node.listed and result == tree.list(node)[index]

  tree.get(node, :listed, index)
}

// Returns true if no unlisted book can beat this one.
inline fn admits(edit tree: Nodes, node: Node, book: Contender) -> Bool {
  node.is_whole or not beats(edit tree, last(tree, node), book)
}

inline fn beats(edit tree: Nodes, listed: Entry, book: Contender) -> Bool {
  claim if succeeds { tree.follows(old tree) }
  claim every shelf: Shelf {
    if succeeds and shelf.fits() and shelf.has(listed) and book.is_on(shelf) {
      result == shelf.ranks_before(listed, book.entry)
    }
  }

  loans = tree.loans(listed)
  if loans != book.loans { return loans > book.loans }
  if packing.are_filed(listed, book.entry) {
    return packing.address_of(listed) < packing.address_of(book.entry)
  }

  wins_tie(edit tree, listed, book.text)
}

fn wins_tie(edit tree: Nodes, listed: Entry, text: [u8]) -> Bool {
  book = tree.find_card(listed)
  cards.is_before(tree.text_of(book), text)
}

// Returns the index of an entry that the book may take, which is past the end if the list has room.
// Returns none if it's full of better ones.
fn make_room(edit tree: Nodes, edit node: Node, book: Contender) -> Size? {
  require node.listed > 0
  proved require tree.is_busy(node) and tree.allows(node)
  spec list = (old tree).list(old node)
  claim node.count == old node.count and node.listed == old node.listed
  claim node.is_whole == (old node.is_whole and node.listed < tree.settings.capacity())
  claim if succeeds and (old tree).holds(old node) { tree.holds(node) and tree.list(node) == list }
  claim if succeeds and result is some(hole) {
    hole == node.listed or (hole == node.listed - 1 and not node.is_whole)
  }

  claim if succeeds and result is none { not node.is_whole }
  claim every shelf: Shelf {
    if succeeds
        and shelf.fits()
        and (old tree).holds(old node)
        and shelf.is_ranked(list)
        and book.is_on(shelf) {
      if old node.is_whole and not node.is_whole {
        (result is none) == shelf.ranks_before(list[list.size - 1], book.entry)
      } else {
        result is not none
      }
    }
  }

  if node.listed < tree.settings.capacity() { return node.listed }
  if node.is_whole {
    tree.set_whole(edit node, false)
    if not admits(edit tree, node, book) { return none }
  }

  node.listed - 1
}

// Lists the book in place of the entry at `hole`, or as one more if that's past the end.
inline fn put(edit tree: Nodes, edit node: Node, hole: Size, book: Contender) {
  require hole <= node.listed
  proved require tree.is_busy(node) and tree.allows(node)
  claim if succeeds { tree.allows(node) }
  spec before = (old tree).list(old node)
  claim node.count == old node.count and node.is_whole == old node.is_whole
  claim if succeeds and (old tree).holds(old node) { tree.holds(node) }
  claim every shelf: Shelf {
    if succeeds
        and shelf.fits()
        and (old tree).holds(old node)
        and can_put(shelf, before, hole, book) {
      shelf.is_ranked(tree.list(node)) and is_put(before, hole, book.entry, tree.list(node))
    }
  }

  to = rank(edit tree, node, hole, book)
  if hole < node.listed {
    tree.relist(node, hole, to, book.entry)
  } else {
    lengthen(edit tree, edit node, to, book.entry)
  }

  prove every shelf: Shelf {
    if shelf.fits() and (old tree).holds(old node) and can_put(shelf, before, hole, book) {
      shelf.is_ranked(tree.list(node)) and is_put(before, hole, book.entry, tree.list(node))
    }
  } by {
    putting_keeps_order(shelf, before, hole, to, book, tree.list(node))
  }
}

spec fn can_put(shelf: Shelf, list: [Entry], hole: Int, book: Contender) -> Bool {
  shelf.is_ranked(list)
    and book.is_on(shelf)
    and every index, listed in list { index == hole or listed != book.entry }
}

// The two lists have the same books, but for the one in the hole and the new one.
spec fn is_put(before: [Entry], hole: Int, entry: Entry, after: [Entry]) -> Bool {
  after.has(entry)
    and (every index, listed in before { index == hole or after.has(listed) })
    and every listed in after {
      listed == entry or (before.has(listed) and listed != before.get(hole))
    }
}

proof fn putting_keeps_order(
  shelf: Shelf,
  before: [Entry],
  hole: Int,
  to: Int,
  book: Contender,
  after: [Entry],
) {
  spec rest = if 0 <= hole < before.size { before.without(hole) } else { before }

  require 0 <= hole <= before.size, 0 <= to <= rest.size
  require shelf.is_sound(), can_put(shelf, before, hole, book)
  require after == rest[..to] + [book.entry] + rest[to..]
  require every index in 0..before.size {
    if index != hole {
      shelf.ranks_before(before[index], book.entry)
        == ((if index < hole { index } else { index - 1 }) < to)
    }
  }

  claim shelf.is_ranked(after) and is_put(before, hole, book.entry, after)

  prove shelf.is_ranked(rest)
  prove every index in 0..to { shelf.ranks_before(rest[index], book.entry) }
  prove every index in to..rest.size { shelf.ranks_before(book.entry, rest[index]) }
}

// Returns where the book belongs, once the entry at `hole` is gone. That's usually the hole itself.
inline fn rank(edit tree: Nodes, node: Node, hole: Size, book: Contender) -> Size {
  require hole <= node.listed
  spec list = (old tree).list(node)
  claim if succeeds {
    tree.follows(old tree) and (result == hole or result < node.listed)
  }

  claim every shelf: Shelf {
    if succeeds
        and shelf.fits()
        and (old tree).holds(node)
        and shelf.is_ranked(list)
        and book.is_on(shelf) {
      every index in 0..list.size {
        if index != hole {
          shelf.ranks_before(list[index], book.entry)
            == ((if index < hole { index } else { index - 1 }) < result)
        }
      }
    }
  }

  (start, end) = if hole > 0 and not beats(edit tree, listed_at(tree, node, hole - 1), book) {
    (0, hole - 1)
  } else if hole + 1 < node.listed and beats(edit tree, listed_at(tree, node, hole + 1), book) {
    (hole + 2, node.listed)
  } else {
    return hole
  }

  first = first_beaten(edit tree, node, start, end, book)
  if start == 0 { first } else { first - 1 }
}

// Returns the index of the first listed book in this range that doesn't beat this one, or else
// `end`.
inline fn first_beaten(
  edit tree: Nodes,
  node: Node,
  start: Size,
  end: Size,
  book: Contender,
) -> Size {
  require start <= end <= node.listed
  spec list = (old tree).list(node)
  claim if succeeds { tree.follows(old tree) and start <= result <= end }
  claim every shelf: Shelf {
    if succeeds
        and shelf.fits()
        and (old tree).holds(node)
        and shelf.is_ranked(list)
        and book.is_on(shelf) {
      (result == start or shelf.ranks_before(list[result - 1], book.entry))
        and (result == end or not shelf.ranks_before(list[result], book.entry))
    }
  }

  var low = start, high = end
  while low < high {
    invariant tree.follows(old tree) and start <= low <= high <= end
    invariant every shelf: Shelf {
      if shelf.fits() and (old tree).holds(node) and shelf.is_ranked(list) and book.is_on(shelf) {
        (low == start or shelf.ranks_before(list[low - 1], book.entry))
          and (high == end or not shelf.ranks_before(list[high], book.entry))
      }
    }

    middle = (low + high) / 2
    if beats(edit tree, listed_at(tree, node, middle), book) {
      low = middle + 1
    } else {
      high = middle
    }
  }

  low
}

fn ranking_of(tree: Nodes, node: Node) -> Ranking {
  claim result.entries == tree.list(node) and result.is_whole == node.is_whole

  Ranking { entries: tree.words(node, :listed), is_whole: node.is_whole }
}

fn lengthen(edit tree: Nodes, edit node: Node, index: Size, entry: Entry) {
  require index <= node.listed
  proved require tree.is_busy(node) and tree.allows(node)
  claim if succeeds { tree.allows(node) }
  spec list = (old tree).list(old node)
  claim node.count == old node.count
  claim if succeeds {
    tree.holds(node)
      and node.is_whole == old node.is_whole
      and tree.list(node) == list[..index] + [entry] + list[index..]
  }

  var ranking = ranking_of(tree, node)
  ranking.entries.insert(index, entry)
  tree.set_list(edit node, ranking.entries, ranking.is_whole)
}

fn drop(edit tree: Nodes, edit node: Node, index: Size) {
  require index < node.listed
  proved require tree.is_busy(node) and tree.allows(node)
  claim if succeeds { tree.allows(node) }
  claim node.count == old node.count
  claim if succeeds { tree.holds(node) }
  claim if succeeds and not gather called {
    node.is_whole == old node.is_whole
      and tree.list(node) == (old tree).list(old node).without(index)
  }

  claim if succeeds { is_refilled(tree, node) }

  var ranking = ranking_of(tree, node)
  _ = ranking.entries.remove(index)
  if not ranking.can_fill(tree.settings.places) { ranking = refilled(edit tree, node) }
  tree.set_list(edit node, ranking.entries, ranking.is_whole)
}

// If a list has been gathered, it's now the node's.
pub spec fn is_refilled(tree: Nodes, node: Node) -> Bool {
  every gather(_, _, _) returned fresh {
    tree.list(node) == fresh.entries and node.is_whole == fresh.is_whole
  }
}

// Builds a node's list again from its own books and its children's lists, which have been adjusted
// already.
fn refilled(edit tree: Nodes, node: Node) -> Ranking {
  claim if succeeds { result.can_fill(tree.settings.places) }
  claim if succeeds {
    gather called and every gather(_, _, _) returned gathered { gathered == result }
  }

  // No child is left out.
  claim before gather(_, loose, lists) {
    loose == (old tree).words(node, :loose)
      and lists.size == node.links
      and every index, list in lists {
        any child_ranking(_, parent, link) returned found {
          parent == node and link == index and found == list
        }
      }
  }

  loose = tree.words(node, :loose)
  var lists = List<Ranking>()
  for index in 0..node.links {
    invariant lists.size == index and every list in lists { list.can_fill(tree.settings.places) }
    invariant every done, list in lists {
      any child_ranking(_, parent, link) returned found {
        parent == node and link == done and found == list
      }
    }

    lists.push(child_ranking(edit tree, node, index))
  }

  fresh = gather(edit tree, loose, lists)
  tree.refill_cost.add_refill(loose.size, children: lists.size, listed: fresh.entries.size)
  fresh
}

fn child_ranking(edit tree: Nodes, parent: Node, link: Size) -> Ranking {
  claim if succeeds { result.can_fill(tree.settings.places) }
  claim if succeeds {
    last Reader.child_or_leaf(_, above, index) returned child
      and above == parent
      and index == link
      and if tree.is_busy(child) {
        result.entries == tree.list(child) and result.is_whole == child.is_whole
      } else {
        last leaf_ranking(leaf: child) returned best and best == result
      }
  }

  child = tree.child_or_leaf(parent, link)
  if tree.is_busy(child) { ranking_of(tree, child) } else { leaf_ranking(edit tree, child) }
}

// Only the word tree has leaves.
fn leaf_ranking(edit tree: Nodes, leaf: Node) -> Ranking {
  spec held = (old tree).words(leaf, :loose)
  claim if succeeds { result.can_fill(tree.settings.capacity()) }
  claim every shelf: Shelf {
    if succeeds and shelf.fits() and shelf.is_in_key_order(held) {
      shelf.is_right(result.entries, result.is_whole, held)
    }
  }

  best = rankings.best_of(edit tree, tree.words(leaf, :loose), tree.settings.capacity())
  tree.refill_cost.add_leaf(leaf.loose)
  best
}
