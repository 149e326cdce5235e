// How a change goes down the prefix tree to its book, and mends each node on the way back up.
//
// The tree's shape depends only on the titles that it has. A prefix has a node while it covers
// enough of them, and otherwise its books are loose in the node above.
import ./batch { Item }
import ./books { Refusal }
import ./cards
import ./nodes { Entry, Node, Nodes }
import ./problems { Damaged }
import ./search
import ./shortlists { Contender }

// A node on the way down, and the link that was followed out of it.
data Step { node: Node, link: Size }

// It's only kept between changes so that they needn't allocate.
pub type Trail { steps: List<Step> = [] }

pub fn Trail.new() -> Trail { Trail {} }

// If this fails, the tree may be half changed, and mustn't be committed.
pub inline fn apply(edit tree: Nodes, edit trail: Trail, change: Item) {
  text = change.card.text
  var node = descend(edit tree, edit trail, text, may_fork: change.action is :add(_))
  index = search.find_loose(edit tree, node, text)
  was: Entry? = if index is some(at) { tree.get(node, :loose, at) } else { none }
  after = change.action.loans_after(if was is some(entry) { tree.loans(entry) } else { none })
  now: Contender? = match (index, after) {
    (some(at), some(loans)) => {
      entry = tree.recounted(tree.get(node, :loose, at), loans)
      tree.set(node, :loose, at, entry)
      Contender { entry, loans, text }
    }
    (none, some(loans)) => {
      entry = tree.add_book(text, change.card.title, loans)
      insert(edit tree, edit node, entry, text)
      Contender { entry, loans, text }
    }
    (some(at), none) => {
      tree.splice(edit node, :loose, at, at + 1, [])
      none
    }
    (none, none) => panic("a book that isn't there can only be added")
  }

  ascend(edit tree, edit trail, node, was, now)
  if was is some(entry)
      and not (now is some(book) and nodes.address_of(book.entry) == nodes.address_of(entry)) {
    tree.remove_book(entry)
  }
}

// Returns the node in which this text's book is loose, or would be.
inline fn descend(edit tree: Nodes, edit trail: Trail, text: [u8], may_fork: Bool) -> Node {
  trail.steps.clear()
  var node = tree.node(tree.root()), known: Size = 0
  loop {
    if cards.shared_size(tree.prefix(node), text, known) < node.prefix_size {
      if not may_fork { fail Refusal.unknown_title }
      return fork(edit tree, node, text)
    }

    link = search.find_link(tree, node, text) else return node
    trail.steps.push(Step { node, link })
    known = node.prefix_size + 1
    node = tree.child(node, link)
  }
}

// Mends the counts, the lists and the links, from the book's own node up to the root.
inline fn ascend(edit tree: Nodes, edit trail: Trail, bottom: Node, was: Entry?, now: Contender?) {
  growth = Int(now is not none) - Int(was is not none)
  var node = bottom
  loop {
    parent = trail.steps.pop()
    if not tree.is_busy(node) {
      return tree.set_root(recount_quiet_root(edit tree, node, growth).address)
    }

    if node.count + growth < tree.settings.threshold {
      node = dissolve(edit tree, node, parent) else return
      continue
    }

    if growth != 0 { tree.set_count(edit node, node.count + growth) }
    if node.loose == 0 and node.links == 1 {
      // All its books now share a longer prefix, so that one takes its place.
      only = tree.child(node, 0)
      tree.remove_node(node)
      node = copy only
    } else {
      shortlists.adjust(edit tree, edit node, was, now)
    }

    step = parent else return tree.set_root(node.address)
    link = tree.get(step.node, :links, step.link)
    if nodes.address_of(link) != node.address {
      tree.set(step.node, :links, step.link, nodes.link_to(nodes.letter_of(link), node.address))
    }

    node = copy step.node
  }
}

// Returns a new parent for the node, at the character where the text leaves its prefix.
fn fork(edit tree: Nodes, node: Node, text: [u8]) -> Node {
  size = cards.shared_characters_size(tree.prefix(node), text)
  (letter, _) = cards.letter_at(tree.prefix(node), size)
  tree.add_node(
    prefix_of(text, size),
    node.count,
    links: [nodes.link_to(letter, node.address)],
    listed: tree.words(node, :listed),
    is_whole: node.is_whole,
  )
}

// Adds a loose book. If that makes its next letter busy, those books move to a new child.
fn insert(edit tree: Nodes, edit node: Node, entry: Entry, text: [u8]) {
  at = search.loose_before(edit tree, node, text)
  tree.splice(edit node, :loose, at, at, [entry])
  threshold = tree.settings.threshold
  if not tree.is_busy(node) or node.loose < threshold or text.size == node.prefix_size { return }

  (letter, size) = cards.letter_at(text, node.prefix_size)
  prefix = text[..node.prefix_size + size]

  // A run that's long enough has to reach halfway on one side or the other.
  half = threshold / 2
  reaches_back = at >= half and search.has_prefix(edit tree, node, at - half, prefix)
  if not reaches_back
      and not (at + half < node.loose and search.has_prefix(edit tree, node, at + half, prefix)) {
    return
  }

  (start, end) = search.loose_range(edit tree, node, prefix)
  if end - start < threshold { return }
  child = split(edit tree, tree.words(node, :loose)[start..end])
  tree.splice(edit node, :loose, start, end, [])
  link = search.links_before(tree, node, letter)
  tree.splice(edit node, :links, link, link, [nodes.link_to(letter, child.address)])
}

// Makes the node for books that have just become busy. They don't all share its next letter, so it
// has no children.
fn split(edit tree: Nodes, held: [Entry]) -> Node {
  (first, last) = (tree.find_card(held[0]), tree.find_card(held[held.size - 1]))
  text = tree.card_at(first).text
  prefix = prefix_of(text, cards.shared_characters_size(text, tree.card_at(last).text))
  best = shortlists.best_of(edit tree, held, tree.settings.capacity())
  tree.add_node(prefix, held.size, listed: best.entries, is_whole: best.is_whole, loose: held)
}

// Returns the root after a change to a catalog that had too few titles for any shortlist.
fn recount_quiet_root(edit tree: Nodes, root: Node, growth: Int) -> Node {
  var node = root
  if node.count + growth < tree.settings.threshold {
    tree.set_count(edit node, node.count + growth)
    return node
  }

  busy = split(edit tree, tree.words(node, :loose))
  tree.remove_node(node)
  busy
}

// Removes a node that's no longer busy, and so has no children. Returns its parent, which takes its
// books, or none if it was the root.
fn dissolve(edit tree: Nodes, node: Node, parent: Step?) -> Node? {
  (held, prefix) = (tree.words(node, :loose), copy tree.prefix(node))
  tree.remove_node(node)
  step = parent else {
    tree.set_root(tree.add_node("", held.size, loose: held).address)
    return none
  }

  var above = step.node
  at = search.loose_before(edit tree, above, prefix)
  tree.splice(edit above, :links, step.link, step.link + 1, [])
  tree.splice(edit above, :loose, at, at, held)
  above
}

// Returns the start of a text's key. It's a Text, so it can't end in the middle of a character.
pub fn prefix_of(text: [u8], size: Size) -> Text {
  text[..size].lower_ascii().into_text() else fail Damaged { detail: "a title isn't UTF-8" }
}
