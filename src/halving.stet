// Halves every book's count, where it lies in the pages. No card or node moves or changes its size.
//
// Rounding down makes new ties, which a book that wasn't listed may win. So each list is worked out
// again from the bottom up, and saved at the length that it had.
import ./nodes { Node, Nodes, Reader }
import ./packing { Entry }
import ./rankings { Ranking }
import ./shelf { Shelf }
import ./space { Space }

// If this fails, the tree may be half changed, and mustn't be committed.
pub fn halve_all(edit tree: Nodes) {
  // No book or node is added or removed, so the pages don't grow.
  claim Space.allocate never called and Space.free never called

  // The cards come first, and then the title tree and any word tree.
  claim before halve_root(_, _) { halve_cards returned _ }
  claim if succeeds {
    halve_root.calls.size == 1 + Int(Nodes.word_root returned some(_))
  }

  root = tree.root_node()
  halve_cards(edit tree, root)
  halve_root(edit tree, root)
  if tree.word_root() is some(address) {
    word_root = tree.node_or_leaf(address, 0)
    halve_root(edit tree, word_root)
  }
}

// A book has many entries but one card, so the cards are reached only through the title tree, in
// which each book is loose once.
fn halve_cards(edit tree: Nodes, node: Node) {
  claim if succeeds {
    every entry in (old tree).words(node, :loose) { Nodes.halve_card(entry: entry) returned _ }
  }

  for entry in tree.words(node, :loose) { tree.halve_card(entry) }
  for link in 0..node.links {
    child = tree.child(node, link)
    halve_cards(edit tree, child)
  }
}

// A root that isn't busy has no list and no parent, so its books needn't be ranked.
fn halve_root(edit tree: Nodes, root: Node) {
  claim if succeeds { halve_loose(node: root) returned _ }

  if tree.is_busy(root) {
    _ = halve_node(edit tree, root)
  } else {
    _ = halve_loose(edit tree, root)
  }
}

// Halves the entries in a node of either tree, and in all that's below it. Returns the best of
// their books, which may be more than the node lists.
fn halve_node(edit tree: Nodes, node: Node) -> Ranking {
  claim tree.settings == old tree.settings
  claim Space.allocate never called and Space.free never called

  // The best are gathered from the node's halved books and from every child, and then listed.
  claim if succeeds {
    last rankings.gather(_, loose, lists) returned best
      and best == result
      and (any halve_loose(node: own) returned halved { own == node and halved == loose })
      and lists.size == node.links
      and every link, list in lists { is_from_child(node, link, list) }
  }

  claim if succeeds and tree.is_busy(node) { relist(found: node, best: result) returned _ }

  loose = halve_loose(edit tree, node)
  var lists = List<Ranking>()
  for link in 0..node.links {
    invariant lists.size == link and every done, list in lists { is_from_child(node, done, list) }

    child = tree.child_or_leaf(node, link)
    lists.push(halve_node(edit tree, child))
  }

  best = rankings.gather(edit tree, loose, lists)
  if tree.is_busy(node) { relist(edit tree, node, best) }
  best
}

spec fn is_from_child(node: Node, link: Int, list: Ranking) -> Bool {
  any Reader.child_or_leaf(_, parent, index) returned child {
    parent == node
      and index == link
      and any halve_node(node: below) returned best { below == child and best == list }
  }
}

fn halve_loose(edit tree: Nodes, node: Node) -> List<Entry> {
  // Each loose book is halved once, and put back in its own place.
  spec held = (old tree).words(node, :loose)
  claim if succeeds {
    result.size == held.size and Nodes.set.calls.size == held.size
  }

  claim if succeeds {
    every index, entry in result {
      nodes.is_halved(held[index], entry)
        and Nodes.set(node: node, part: :loose, index: index, word: entry) returned _
    }
  }

  var halved = tree.words(node, :loose)
  for index in 0..node.loose {
    invariant halved.size == held.size and Nodes.set.calls.size == index

    halved[index] = tree.halved_entry(halved[index])
    tree.set(node, :loose, index, halved[index])
  }

  halved
}

fn relist(edit tree: Nodes, found: Node, best: Ranking) {
  claim Space.allocate never called and Space.free never called

  // What's saved is as long as the old list, and is right if the longer one is.
  claim if succeeds { Nodes.set_list returned _ }
  claim before Nodes.set_list(_, saved, entries, is_whole) {
    saved == found and entries.size == found.listed and every shelf: Shelf {
      every covered: List<Entry> {
        if shelf.is_right(best.entries, best.is_whole, covered) {
          shelf.is_right(entries, is_whole, covered)
        }
      }
    }
  }

  is_whole = best.is_whole and best.entries.size == found.listed
  if best.entries.size < found.listed
      or not nodes.is_allowed(tree.settings, found.count, found.listed, is_whole) {
    fail tree.damaged(found, :wrong_count)
  }

  var node = copy found
  tree.set_list(edit node, best.entries[..found.listed], is_whole)
}
