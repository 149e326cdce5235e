// Makes one change to its book, and mends each node from there up to the title tree's root. In an
// indexed catalog it passes the change on to the word tree.
//
// The tree's shape depends only on the titles that it has. A prefix has a node while it covers
// enough of them, and otherwise its books are loose in the node above.
import ./batch { Item }
import ./books { Action }
import ./cards
import ./nodes { Node, Nodes, Reader }
import ./packing { Entry }
import ./pages { Address }
import ./rankings
import ./routes { Route, Step }
import ./search
import ./shelf { Shelf }
import ./shortlists { Contender }
import ./word_tree { LongTitles }

// `route` and `steps` have to have been found since a node last moved.
pub inline fn apply(
  edit tree: Nodes,
  edit long: LongTitles,
  change: Item,
  route: Route,
  steps: [Step],
) {
  // A change that's accepted is always taken up its route, with the count that its action gave.
  claim if succeeds { ascend_for_count returned _ or ascend_for_title returned _ }
  claim before ascend_for_count(_, _, bottom, _, now) { bottom == route.step and is_outcome(now) }
  claim before ascend_for_title(_, _, bottom, _, _, now) {
    bottom == route.step and is_outcome(now)
  }

  // What's taken off the lists is the entry that was found for the book.
  claim before ascend_for_count(was: was) { is_found(was) }
  claim before ascend_for_title(was: was) { is_found(was) }

  // In an indexed catalog the word tree is told the same, while the old card is still there.
  claim if succeeds {
    word_tree.follow returned _ or Nodes.is_indexed returned false
  }

  claim before word_tree.follow(was: was, now: now) {
    is_found(was) and is_outcome(now) and Nodes.remove_book never called
  }

  text = change.card.text
  var node = node_of(tree, steps[route.step])
  index = search.find_loose(edit tree, node, text, route.guess)
  was = loose_entry(tree, node, index)
  after = change.action.loans_after(if was is some(entry) { tree.loans(entry) } else { none })
  now: Contender? = match (index, after) {
    (some(at), some(loans)) => {
      entry = tree.recounted(tree.get(node, :loose, at), loans)
      tree.set(node, :loose, at, entry)
      Contender { entry, loans, text }
    }
    (none, some(loans)) => {
      if not cards.starts_with(text, tree.prefix(node)) { node = tree.fork(node, text) }
      entry = tree.add_book(text, change.card.title, loans)
      insert(edit tree, edit node, entry, text)
      Contender { entry, loans, text }
    }
    (some(at), none) => {
      tree.splice(edit node, :loose, at, at + 1, [])
      none
    }
    (none, none) => panic("a book that isn't there can only be added")
  }

  if tree.is_indexed() { word_tree.follow(edit tree, edit long, was, now) }
  if was is some(entry) and now is some(book) {
    ascend_for_count(edit tree, steps, route.step, entry, book)
    if packing.address_of(book.entry) != packing.address_of(entry) { tree.remove_book(entry) }
  } else {
    ascend_for_title(edit tree, steps, route.step, node, was, now)
    if was is some(entry) { tree.remove_book(entry) }
  }
}

inline fn loose_entry(tree: Nodes, node: Node, index: Size?) -> Entry? {
  tree.get(node, :loose, try index)
}

spec fn is_found(was: Entry?) -> Bool { last loose_entry returned found and found == was }

// The book has the count that its action gave, and its entry has been made a loose one.
spec fn is_outcome(now: Contender?) -> Bool {
  (last Action.loans_after returned after and after == now?.loans)
    and if now is some(book) {
      packing.capped_loans(book.entry) == min(book.loans, packing.many_loans)
        and (Nodes.set(part: :loose, word: book.entry) returned _
          or insert(entry: book.entry) returned _)
    }
}

inline fn node_of(tree: Nodes, step: Step) -> Node {
  tree.node_to_change(step.address, step.offset)
}

// The steps from this one up to the root.
spec fn way_up(steps: [Step], index: Int) -> [Int] {
  decreases index

  if not (0 <= index < steps.size) { return [] }
  if steps[index].parent is some(parent) and parent < index {
    [index] + way_up(steps, parent)
  } else {
    [index]
  }
}

// Mends the lists after a book's count has changed, from its own node up to the root.
inline fn ascend_for_count(
  edit tree: Nodes,
  steps: [Step],
  bottom: Size,
  was: Entry,
  now: Contender,
) {
  // No node on the way is skipped, whether or not the one below listed the book.
  claim before mend_list(_, _, _, entry, book) { entry == was and book == now }
  claim if succeeds {
    every index in way_up(steps, bottom) { mend_list(at: index) returned _ }
  }

  var at = bottom
  loop {
    invariant every index in way_up(steps, bottom) {
      way_up(steps, at).has(index) or mend_list(at: index) returned _
    }

    mend_list(edit tree, steps, at, was, now)
    at = steps[at].parent else return
  }
}

inline fn mend_list(edit tree: Nodes, steps: [Step], at: Size, was: Entry, now: Contender) {
  claim if succeeds {
    shortlists.adjust(was: was, now: now) returned _
      or (last node_of returned node and not tree.is_busy(node))
  }

  var node = node_of(tree, steps[at])
  if not tree.is_busy(node) { return }
  shortlists.adjust(edit tree, edit node, was, now)
  if node.address != steps[at].address { relink(edit tree, steps, steps[at], node.address) }
}

// Mends the counts, the lists and the shape after a book has come or gone, from its own node up.
fn ascend_for_title(
  edit tree: Nodes,
  steps: [Step],
  bottom: Size,
  changed: Node,
  was: Entry?,
  now: Contender?,
) {
  proved require tree.allows(changed)

  // Each node on the way is told of the change, and none is told twice.
  claim before mend_node(_, _, index, _, entry, book) {
    entry == was and book == now and every mend_node(at: done) returned _ { done != index }
  }

  claim if succeeds and tree.is_busy(changed) {
    every index in way_up(steps, bottom) { mend_node(at: index) returned _ }
  }

  if not tree.is_busy(changed) {
    return tree.set_root(
      recount_quiet_root(edit tree, changed, shortlists.growth(was, now)).address
    )
  }

  var node = copy changed, at = bottom
  loop {
    invariant every mend_node(at: done) returned _ { done > at }
    invariant every index in way_up(steps, bottom) {
      way_up(steps, at).has(index) or mend_node(at: index) returned _
    }

    above = mend_node(edit tree, steps, at, node, was, now)
    parent = steps[at].parent else return
    if parent >= at { panic("a step comes after its parent") }
    (node, at) = (above else node_of(tree, steps[parent]), parent)
  }
}

// Returns the node's parent if that has taken its books, since the parent may then have moved.
fn mend_node(
  edit tree: Nodes,
  steps: [Step],
  at: Size,
  changed: Node,
  was: Entry?,
  now: Contender?,
) -> Node? {
  proved require tree.allows(changed)
  spec count = changed.count + (if was is none { 1 } else { 0 }) - (if now is none { 1 } else { 0 })
  claim if succeeds and result is some(above) { tree.allows(above) }

  // Its count goes up by one for an add, and down by one for a withdrawal. It goes just if that's
  // too few, and otherwise its list is adjusted, unless its only child has taken its place.
  claim if succeeds and count < tree.settings.threshold {
    changed.links == 0 and changed.loose == count and dissolve(node: changed) returned _
  }

  claim if succeeds and count >= tree.settings.threshold {
    dissolve never called
      and Nodes.set_count(count: count) returned _
      and ((changed.loose == 0 and changed.links == 1)
        or shortlists.adjust(was: was, now: now) returned _)
  }

  var node = changed
  (step, titles) = (steps[at], node.count + shortlists.growth(was, now))
  if not tree.is_busy(node) or (node.links == 0 and node.loose != titles) {
    fail tree.damaged(node, :wrong_count)
  }

  if titles < tree.settings.threshold { return dissolve(edit tree, node, steps, step) }
  tree.set_count(edit node, titles)
  if node.loose == 0 and node.links == 1 {
    // All its books now share a longer prefix, so that one takes its place.
    only = tree.child(node, 0)
    if only.count != titles { fail tree.damaged(node, :wrong_count) }
    tree.remove_node(node)
    node = copy only
  } else {
    shortlists.adjust(edit tree, edit node, was, now)
  }

  if node.address != step.address { relink(edit tree, steps, step, node.address) }
  none
}

// Makes the link that led to a step lead to this address.
fn relink(edit tree: Nodes, steps: [Step], step: Step, address: Address) {
  above = steps[step.parent else return tree.set_root(address)]
  parent = tree.node_at(above.address, above.offset)
  letter = packing.letter_of(tree.get(parent, :links, step.link))
  tree.set(parent, :links, step.link, packing.link_to(letter, address))
}

// Adds a loose book. If that makes its next letter busy, those books move to a new child.
fn insert(edit tree: Nodes, edit node: Node, entry: Entry, text: [u8]) {
  proved require tree.allows(node)
  claim if succeeds { tree.allows(node) and node.count == old node.count }

  // The node has one more book, even if some are now its child's.
  claim if succeeds {
    (node.links == old node.links and node.loose == old node.loose + 1)
      or (node.links == old node.links + 1
        and last split returned child
        and node.loose + child.count == old node.loose + 1)
  }

  at = search.loose_before(edit tree, node, text)
  tree.splice(edit node, :loose, at, at, [entry])
  threshold = tree.settings.threshold
  if not tree.is_busy(node) or node.loose < threshold or text.size == node.prefix_size { return }

  (letter, size) = cards.letter_at(text, node.prefix_size)
  prefix = text[..node.prefix_size + size]

  // A run that's long enough has to reach halfway on one side or the other.
  half = threshold / 2
  reaches_back = at >= half and search.has_prefix(edit tree, node, at - half, prefix)
  if not reaches_back
      and not (at + half < node.loose and search.has_prefix(edit tree, node, at + half, prefix)) {
    return
  }

  (start, end) = search.loose_range(edit tree, node, prefix)
  if end - start < threshold { return }
  child = split(edit tree, tree.words(node, :loose)[start..end])
  tree.splice(edit node, :loose, start, end, [])
  link = search.links_before(tree, node, letter)
  tree.splice(edit node, :links, link, link, [packing.link_to(letter, child.address)])
}

// Makes the node for books that have just become busy. They don't all share its next letter, so it
// has no children.
fn split(edit tree: Nodes, held: [Entry]) -> Node {
  proved require held.size >= tree.settings.threshold
  claim if succeeds { result.count == held.size and result.links == 0 }
  claim before Nodes.add_node(listed: listed, is_whole: is_whole, loose: loose) {
    loose == held and every shelf: Shelf {
      if shelf.fits() and shelf.is_in_key_order(held) { shelf.is_right(listed, is_whole, held) }
    }
  }

  (first, last) = (tree.find_card(held[0]), tree.find_card(held[held.size - 1]))
  text = tree.card_at(first).text
  prefix = cards.prefix_of(text, cards.shared_characters_size(text, tree.card_at(last).text))
  best = rankings.best_of(edit tree, held, tree.settings.capacity())
  tree.add_node(prefix, held.size, listed: best.entries, is_whole: best.is_whole, loose: held)
}

// Returns the root after a change to a catalog that had too few titles for any shortlist.
fn recount_quiet_root(edit tree: Nodes, root: Node, added: Int) -> Node {
  proved require tree.allows(root) and not tree.is_busy(root)
  claim if succeeds { result.count == root.count + added }

  if root.loose != root.count + added { fail tree.damaged(root, :wrong_count) }
  var node = root
  if node.count + added < tree.settings.threshold {
    tree.set_count(edit node, node.count + added)
    return node
  }

  busy = split(edit tree, tree.words(node, :loose))
  tree.remove_node(node)
  busy
}

// Removes a node that's no longer busy, and so has no children. Returns its parent, which takes its
// books, or none if it was the root.
fn dissolve(edit tree: Nodes, node: Node, steps: [Step], step: Step) -> Node? {
  claim if succeeds { node.links == 0 }
  claim if succeeds and result is some(above) {
    tree.allows(above)
      and last node_of returned earlier
      and above.count == earlier.count
      and above.links == earlier.links - 1
      and above.loose == earlier.loose + node.loose
  }

  if node.links > 0 or node.loose >= tree.settings.threshold {
    fail tree.damaged(node, :wrong_count)
  }

  (held, prefix) = (tree.words(node, :loose), copy tree.prefix(node))
  tree.remove_node(node)
  parent = step.parent else {
    tree.set_root(tree.add_node("", held.size, loose: held).address)
    return none
  }

  var above = node_of(tree, steps[parent])
  at = search.loose_before(edit tree, above, prefix)
  tree.splice(edit above, :links, step.link, step.link + 1, [])
  tree.splice(edit above, :loose, at, at, held)
  above
}
