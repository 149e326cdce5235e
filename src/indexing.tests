import io
import system { FakeDisk }
import ./applying
import ./batch { Batch }
import ./books { Change }
import ./bulk
import ./catalog_settings { Settings }
import ./pages { Pages }
import ./problems

with Fs, Disk, FileInfo, FileControl = FakeDisk.new()

// Each title has a loan more than the one before.
fn indexed(titles: [Text], threshold: Int) -> Nodes {
  io.make_folders("db")
  var tree = Nodes.create(Pages.new("db"), Settings { places: 2, reserves: 1, threshold })
  var adds = Batch.new()
  for loans, title in titles { adds.add(Change { title, action: :add(loans) }) }
  start = bulk.load(edit tree, adds)
  applying.apply(edit tree, adds, start)
  index_all(edit tree)
  tree
}

fn word_root_of(edit tree: Nodes) -> Node {
  tree.node_or_leaf(tree.word_root() else panic("it's indexed"), 0)
}

fn found(edit tree: Nodes, typed: Str) -> Text? {
  (try search.find(edit tree, words.wanted(typed))).lines.utf8_lossy()
}

test "a book takes one place, however many of its words match" {
  var tree = indexed(["Howards End", "The Hobbit", "Shogun", "Ho Ho Hobbit", "???"], each(2, 3, 9))
  expect found(edit tree, each("h", "ho", "hobbit ")) == "3\tHo Ho Hobbit\n1\tThe Hobbit\n"
  expect found(edit tree, each("ho ", "ho hob")) == "3\tHo Ho Hobbit\n"
  expect found(edit tree, "") == "4\t???\n3\tHo Ho Hobbit\n"
  expect found(edit tree, each("og", "hobbit x", "hox", "hobbix")) == ""
}

test "the root counts each book once, and is a leaf if they're too few" {
  var tree = indexed(["Ho Ho Ho", "Ha Ho"], each(2, 3))
  root = word_root_of(edit tree)
  expect root.count == 2
  if tree.is_busy(root) { expect tree.prefix(root) == "h".bytes } else { expect root.loose == 2 }
}

test "many books that end in the same word are spread over small leaves" {
  var tree = indexed(List.filled_by(2000, number => "{number}: A Novel"), 8)
  expect found(edit tree, "novel ") == "1999\t1999: A Novel\n1998\t1998: A Novel\n"
  var waiting: List<Node> = [word_root_of(edit tree)]
  while waiting.pop() is some(node) {
    expect node.loose < 8 and node.links <= 13
    for link in 0..node.links { waiting.push(tree.child_or_leaf(node, link)) }
  }
}

test "text that's longer than a phrase is left to a scan if many books start to match it" {
  long = "本 ".repeat(100)
  var tree = indexed(["{long}a", "{long}b", "c {"木".repeat(200)}"], 2)
  expect found(edit tree, long.first_bytes(phrases.max_words_size)) == "1\t{long}b\n0\t{long}a\n"
  expect found(edit tree, "{long}a") is none
  expect found(edit tree, "木".repeat(200)) == "2\tc {"木".repeat(200)}\n"
  expect found(edit tree, "木".repeat(201)) == ""
}

test "a list that has a book which doesn't match is refused" {
  var tree = indexed(["a ho", "b ho"], 2)
  root = word_root_of(edit tree)
  busy = tree.child_or_leaf(root, 2)
  tree.set(busy, :listed, 1, tree.add_book("shogun", "shogun", 0))
  expect found(edit tree, "ho") fails problems.Damaged { detail: `"ho" has the wrong books listed` }
}
