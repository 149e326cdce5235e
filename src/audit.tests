import io
import system { FakeDisk }
import ./applying
import ./batch { Batch }
import ./books { Change }
import ./catalog_settings { Settings }
import ./indexing
import ./pages { Pages }
import ./nodes { Reader }

with Fs, Disk, FileInfo, FileControl = FakeDisk.new()

// The root has a and b loose, and links to c and d.
fn sound_tree() -> Nodes {
  io.make_folders("db")
  var tree = Nodes.create(Pages.new("db"), Settings { places: 2, reserves: 0, threshold: 2 })
  for title in ["a", "b", "c1", "c2", "d1", "d2"] {
    applying.apply(edit tree, Batch.of([Change { title, action: :add(1) }]))
  }

  tree
}

// Returns what a check says after the root has been spoiled.
fn fault_after(
  spoil: fn(edit Nodes, edit Node) fails Damaged | io.Error | problems.Problem,
) -> Text {
  var tree = sound_tree()
  var root = tree.root_node()
  spoil(edit tree, edit root)
  tree.set_root(root.address)
  _ = check(edit tree) catch Damaged(damage) { return damage.detail }
  "no fault"
}

// The same, after a part of the root has been replaced with what `spoil` makes of it.
fn fault_in(part: nodes.Part, spoil: fn(List<u64>) -> List<u64>) -> Text {
  fault_after((edit tree, edit root) => {
    words = tree.words(root, part)
    tree.splice(edit root, part, 0, words.size, spoil(words))
  })
}

test "a sound tree passes" {
  var tree = sound_tree()
  report = check(edit tree)
  expect report.titles == 6 and report.shortlists.map(busy => busy.prefix) == ["", "c", "d"]
  expect report.shortlists[0] == BusyPrefix { prefix: "", covered: 6, listed: 2 }
}

test "a wrong shortlist is found" {
  expect fault_in(:listed, list => list.reversed()) == `"" has the wrong books listed`
  expect fault_in(:listed, list => [list[0]]) == `"" has a shortlist of the wrong length`
  expect fault_after((edit tree, edit root) => tree.set_whole(edit root, true))
    == `"" has a shortlist of the wrong length`
}

test "a wrong shape is found" {
  expect fault_after((edit tree, edit root) => tree.set_count(edit root, 7))
    == `"" has the wrong count of titles`
  expect fault_in(:links, links => links.reversed()) == `"" has its letters out of order`
  expect fault_in(:links, links => [links[0], packing.link_to(0x65, packing.address_of(links[1]))])
    == `"d" is in the wrong place`
  expect fault_in(:loose, loose => loose.reversed()) == `"a" is out of order`
  expect fault_in(:loose, loose => [loose[0] ^ (1 << 40), loose[1]]) == `"a" has the wrong tag`
}

test "a node or a card that nothing leads to is found" {
  var tree = sound_tree()
  if each(true, false) { _ = tree.add_node("", 0) } else { _ = tree.add_book("e", "e", 0) }
  expect check(edit tree) fails Damaged { .. }
}

test "books that are said to be filed, but whose cards are out of order, are found" {
  expect fault_after((edit tree, edit root) => {
    later = tree.add_book("a", "a", 1)
    tree.set(root, :loose, 0, packing.filed(later))
    tree.set(root, :loose, 1, packing.filed(tree.get(root, :loose, 1)))
  }) == `"b" is filed out of order`
}

// The word tree's root links to a leaf for a, a leaf for b, and a node each for c and d.
fn word_fault_after(
  spoil: fn(edit Nodes, edit Node) fails Damaged | io.Error | problems.Problem,
) -> Text {
  var tree = sound_tree()
  indexing.index_all(edit tree)
  var root = tree.node_or_leaf(tree.word_root() else panic("it's indexed"), 0)
  spoil(edit tree, edit root)
  tree.set_word_root(root.address)
  _ = check(edit tree) catch Damaged(damage) { return damage.detail }
  "no fault"
}

test "a sound word tree passes, and only its word prefixes are reported" {
  var tree = sound_tree()
  for title in ["x a", "y a a", "z a", "?", "!"] {
    applying.apply(edit tree, Batch.of([Change { title, action: :add(1) }]))
  }

  indexing.index_all(edit tree)
  expect check(edit tree).word_lists.map(busy => (busy.prefix, busy.covered))
    == [("", 11), ("a ", 4), ("c", 2), ("d", 2)]
}

test "a wrong word list, count or link is found" {
  expect word_fault_after((edit _tree, edit _root) => {}) == "no fault"
  expect word_fault_after(
    (edit tree, edit root) => tree.relist(root, 1, 0, tree.get(root, :listed, 1))
  ) == `"" has the wrong books listed`
  expect word_fault_after((edit tree, edit root) => tree.set_count(edit root, 7))
    == `"" is a word prefix with the wrong count of titles`
  expect word_fault_after((edit tree, edit root) => tree.splice(edit root, :links, 0, 1, []))
    == `"" is a word prefix with the wrong letters`
  expect word_fault_after((edit tree, edit root) => {
    tree.set(root, :links, 2, packing.link_to('c', tree.child_or_leaf(root, 3).address))
  }) == `"c" is a word prefix in the wrong place`
}

test "an old count under a word is found" {
  expect word_fault_after((edit tree, edit root) => {
    leaf = tree.child_or_leaf(root, 1)
    tree.set(leaf, :loose, 0, tree.recounted(tree.get(leaf, :loose, 0), 0))
  }) == `"b" is a word prefix with the wrong books`
}
