import sim
import system { FakeDisk }
import ./blocks { page_size }

with Fs, Disk, FileInfo, FileControl = FakeDisk.new()

const small = Settings { places: 2, reserves: 1, threshold: 3 }

fn create() -> Nodes {
  io.make_folders("db")
  Nodes.create(Pages.new("db"), small)
}

fn reopen(take tree: Nodes) -> Nodes {
  expect tree.commit() is none
  Nodes.open(Pages.open("db", to_write: true) else panic("it was committed"))
}

test "the settings and a node read back after a commit" {
  var tree = create()
  added = tree.add_node(
    "émile",
    4,
    [packing.link_to(0x10ffff, 8000)],
    [5, 6],
    is_whole: false,
    loose: [7],
  )
  whole = tree.add_node("", 3, listed: [1, 2, 3], is_whole: true, loose: [1, 2, 3])
  tree = reopen(tree)
  node = tree.node(added.address, 0)
  expect tree.settings == small and tree.prefix(node) == "émile".bytes
  expect node.count == 4 and not node.is_whole and tree.node(whole.address, 0).is_whole
  expect tree.words(node, :listed) == [5, 6] and tree.words(node, :loose) == [7]
  link = tree.get(node, :links, 0)
  expect packing.letter_of(link) == 0x10ffff and address_of(link) == 8000
}

test "a node's parts act as lists do, however far they grow" (steps: u8) {
  set_time_limit(120s)
  var tree = create(), model = List.filled(3, List<u64>())
  root = tree.root_node()
  var node = tree.add_node("prefix", 3)
  for step in 0..steps {
    part = sim.one_of(Part.all)
    end = Sim.below(node.size_of(part) + 1)
    start = sim.one_of([end, Sim.below(end + 1)])
    words = List.filled_by(sim.one_of([0, 1, 2, 300]), index => u64(Int(step) * 1000 + index))
    tree.splice(edit node, part, start, end, words)
    model[Int(part)].replace_range(start, end, words)

    // These words make no sense as books, so this reads the header without judging them.
    expect tree.space.pages.has_room(node.offset, 8 * node.words())
    expect tree.node_at(node.address, tree.space.pages.locate(node.address)) == node
    expect tree.prefix(node) == "prefix".bytes
    expect Part.all.map(each => tree.words(node, each)) == model
  }

  tree.space.check([root.extent(), node.extent()])
}

test "a book keeps any count" {
  var tree = create()
  counts = [0, many_loans - 1, many_loans, Int.max_value()]
  (first, second) = (each(counts), each(counts))
  entry = tree.add_book("émile", "Émile", first)
  changed = tree.recounted(entry, second)
  expect tree.loans(entry) == first and tree.loans(changed) == second
  expect (changed == entry) == (first == second)
  expect tree.card_at(tree.find_card(changed)).title == "Émile".bytes
    and tag_of(changed) == cards.tag_of("émile")
}

test "a book's count is halved where it is, and can then be changed as ever" {
  var tree = create()
  counts = [0, 1, 9, many_loans - 1, many_loans, 2 * many_loans - 1, 2 * many_loans, 1 << 62]
  (first, second) = (each(counts), each(counts))
  entry = packing.filed(tree.add_book("emma", "emma", first))
  extent = tree.card_extent(entry)
  tree.halve_card(entry)
  halved = tree.halved_entry(entry)
  expect tree.loans(halved) == first / 2 and capped_loans(halved) == min(first / 2, many_loans)
  expect tree.card_extent(halved) == extent and is_filed(halved) and tag_of(halved) == tag_of(entry)
  changed = tree.recounted(halved, second)
  expect tree.loans(changed) == second
}

test "a node that's too large, too shallow, or has a list for too few titles is refused" {
  var tree = create()
  node = tree.add_node("em", 3, listed: [1, 2], loose: [1, 2, 3])
  expect tree.node(node.address, depth: 2) == node
  expect tree.node(node.address, depth: 3) fails Damaged { .. }
  tree.save_header(each(Node { ..node, count: 2 }, Node { ..node, loose: 600 }))
  expect tree.node(node.address, 0) fails Damaged { .. }
}

test "a prefix that ends in the middle of a character is refused when it's read" {
  var tree = create()
  node = tree.add_node("café", 3, listed: [1, 2], loose: [1, 2, 3])
  tree.save_header(Node { ..node, prefix_size: 4 })
  expect tree.node(node.address, 0) fails Damaged { detail: "\"caf\u{fffd}\" isn't UTF-8" }
}

test "an empty node may end where the last page does" {
  var tree = create()
  _ = tree.add_node("", 1, loose: [1])
  nodes = List.filled_by(200, _ => tree.add_node("", 0))
  expect nodes.any(node => node.end() % page_size == 0)
  expect nodes.all(node => tree.node(node.address, 0) == node)
}
