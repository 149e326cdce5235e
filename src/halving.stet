// Halves every book's count, where it lies in the pages. No card or node moves or changes its size.
//
// Rounding down makes new ties, which a book that wasn't listed may win. So each list is worked out
// again from the bottom up, and saved at the length that it had.
import ./nodes { Entry, Node, Nodes, Reader }
import ./rankings { Ranking }

// If this fails, the tree may be half changed, and mustn't be committed.
pub fn halve_all(edit tree: Nodes) {
  root = tree.root_node()
  halve_cards(edit tree, root)
  halve_root(edit tree, root)
  if tree.word_root() is some(address) {
    word_root = tree.node_or_leaf(address, 0)
    halve_root(edit tree, word_root)
  }
}

// A book has many entries but one card, so the cards are reached only through the title tree, in
// which each book is loose once.
fn halve_cards(edit tree: Nodes, node: Node) {
  for entry in tree.words(node, :loose) { tree.halve_card(entry) }
  for link in 0..node.links {
    child = tree.child(node, link)
    halve_cards(edit tree, child)
  }
}

// A root that isn't busy has no list and no parent, so its books needn't be ranked.
fn halve_root(edit tree: Nodes, root: Node) {
  if tree.is_busy(root) {
    _ = halve_node(edit tree, root)
  } else {
    _ = halve_loose(edit tree, root)
  }
}

// Halves the entries in a node of either tree, and in all that's below it. Returns the best of
// their books, which may be more than the node lists.
fn halve_node(edit tree: Nodes, node: Node) -> Ranking {
  loose = halve_loose(edit tree, node)
  var lists = List<Ranking>()
  for link in 0..node.links {
    child = tree.child_or_leaf(node, link)
    lists.push(halve_node(edit tree, child))
  }

  best = rankings.gather(edit tree, loose, lists)
  if tree.is_busy(node) { relist(edit tree, node, best) }
  best
}

fn halve_loose(edit tree: Nodes, node: Node) -> List<Entry> {
  var halved = tree.words(node, :loose)
  for index in 0..node.loose {
    halved[index] = tree.halved_entry(halved[index])
    tree.set(node, :loose, index, halved[index])
  }

  halved
}

fn relist(edit tree: Nodes, found: Node, best: Ranking) {
  is_whole = best.is_whole and best.entries.size == found.listed
  if best.entries.size < found.listed
      or not nodes.is_allowed(tree.settings, found.count, found.listed, is_whole) {
    fail tree.damaged(found, :wrong_count)
  }

  var node = copy found
  tree.set_list(edit node, best.entries[..found.listed], is_whole)
}
