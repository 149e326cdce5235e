// Keeps a node's ranked list right. Each step gives the list that plain/shortlist's does, which is
// where the rules are stated and proved. Here a title is only read to settle a tie.
import ./books { Loans }
import ./cards
import ./nodes { Entry, Node, Nodes, Reader, capped_loans }

// A book that has just been added or recounted.
pub data Contender { entry: Entry, loans: Loans, text: [u8] }

pub data Ranking { entries: List<Entry>, is_whole: Bool }

// Lists the best of these books, which have to be in the order of their keys.
pub fn best_of(edit tree: any Reader, covered: [Entry], capacity: Size) -> Ranking {
  var best = List<Entry>()
  best.reserve_exact(min(covered.size, capacity))
  for entry in covered {
    loans = tree.loans(entry)
    if best.size == capacity {
      if loans <= tree.loans(best[capacity - 1]) { continue }
      _ = best.pop()
    }

    best.insert(best.partition_point(listed => tree.loans(listed) >= loans), entry)
  }

  Ranking { entries: best, is_whole: covered.size <= capacity }
}

// Records that the book whose entry `was` that is `now` this, and refills the list if it runs
// short.
pub inline fn adjust(edit tree: Nodes, edit node: Node, was: Entry?, now: Contender?) {
  place = if was is some(entry) { find(tree, node, entry) } else { none }
  if now is some(book) and admits(edit tree, node, book) {
    hole = place else (make_room(edit tree, edit node, book) else return)
    tree.relist(node, hole, rank(edit tree, node, hole, book), book.entry)
  } else if place is some(index) {
    drop(edit tree, edit node, index)
  }
}

inline fn find(tree: Nodes, node: Node, entry: Entry) -> Size? {
  if capped_loans(entry) < capped_loans(last(tree, node)) { return none }
  list = tree.part(node, :listed)
  for index in 0..node.listed {
    if list.load_le64(8 * index) == entry { return index }
  }

  none
}

// A busy node's list always fills at least one place.
inline fn last(tree: Nodes, node: Node) -> Entry { tree.get(node, :listed, node.listed - 1) }

// Returns true if no unlisted book can beat this one.
inline fn admits(edit tree: Nodes, node: Node, book: Contender) -> Bool {
  node.is_whole or not beats(edit tree, last(tree, node), book)
}

inline fn beats(edit tree: Nodes, listed: Entry, book: Contender) -> Bool {
  loans = tree.loans(listed)
  if loans != book.loans { return loans > book.loans }
  if nodes.are_filed(listed, book.entry) {
    return nodes.address_of(listed) < nodes.address_of(book.entry)
  }

  wins_tie(edit tree, listed, book.text)
}

fn wins_tie(edit tree: Nodes, listed: Entry, text: [u8]) -> Bool {
  cards.is_before(tree.card_at(tree.find_card(listed)).text, text)
}

// Returns the index of an entry that the book may take, or none if the list is full of better ones.
fn make_room(edit tree: Nodes, edit node: Node, book: Contender) -> Size? {
  end = copy node.listed
  if end < tree.settings.capacity() {
    tree.splice(edit node, :listed, end, end, [book.entry])
    return end
  }

  if node.is_whole {
    tree.set_whole(edit node, false)
    if not admits(edit tree, node, book) { return none }
  }

  end - 1
}

// Returns where the book belongs, once the entry at `hole` is gone. That's usually the hole itself.
inline fn rank(edit tree: Nodes, node: Node, hole: Size, book: Contender) -> Size {
  (start, end) = if hole > 0 and not beats(edit tree, tree.get(node, :listed, hole - 1), book) {
    (0, hole - 1)
  } else if hole + 1 < node.listed and beats(edit tree, tree.get(node, :listed, hole + 1), book) {
    (hole + 1, node.listed)
  } else {
    return hole
  }

  better = (end - start).partition_point(
    index => beats(edit tree, tree.get(node, :listed, start + index), book)
  )
  if start == 0 { better } else { hole + better }
}

fn drop(edit tree: Nodes, edit node: Node, index: Size) {
  tree.splice(edit node, :listed, index, index + 1, [])
  if node.is_whole or node.listed >= tree.settings.places { return }
  list = refilled(edit tree, node)
  tree.splice(edit node, :listed, 0, copy node.listed, list.entries)
  tree.set_whole(edit node, list.is_whole)
}

// Builds a node's list again from its own books and its children's lists, which have been adjusted
// already.
fn refilled(edit tree: Nodes, node: Node) -> Ranking {
  var list = best_of(edit tree, tree.words(node, :loose), tree.settings.capacity())
  for index in 0..node.links {
    child = tree.child(node, index)
    list = merge(edit tree, list, Ranking {
      entries: tree.words(child, :listed),
      is_whole: child.is_whole,
    })
  }

  list
}

// Returns the list for the books of two lists together. It stops where a list that isn't whole runs
// out, even if there's room, since that list's unlisted books may beat the rest of the other's.
pub fn merge(edit tree: Nodes, left: Ranking, right: Ranking) -> Ranking {
  var merged = List<Entry>(), from_left: Size = 0, from_right: Size = 0
  merged.reserve_exact(min(left.entries.size + right.entries.size, tree.settings.capacity()))
  loop {
    (has_left, has_right) = (from_left < left.entries.size, from_right < right.entries.size)
    if not (has_left or left.is_whole) or not (has_right or right.is_whole) { break }
    if not has_left and not has_right { return Ranking { entries: merged, is_whole: true } }
    if merged.size == tree.settings.capacity() { break }
    if not has_right
        or (has_left
          and ranks_before(edit tree, left.entries[from_left], right.entries[from_right])) {
      merged.push(left.entries[from_left])
      from_left += 1
    } else {
      merged.push(right.entries[from_right])
      from_right += 1
    }
  }

  Ranking { entries: merged, is_whole: false }
}

pub inline fn ranks_before(edit tree: Nodes, first: Entry, second: Entry) -> Bool {
  (first_loans, second_loans) = (tree.loans(first), tree.loans(second))
  if first_loans != second_loans { return first_loans > second_loans }
  if nodes.are_filed(first, second) { return nodes.address_of(first) < nodes.address_of(second) }
  (one, other) = (tree.find_card(first), tree.find_card(second))
  cards.is_before(tree.card_at(one).text, tree.card_at(other).text)
}
