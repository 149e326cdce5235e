import random
import system { FakeDisk }
import ./audit
import ./pager { Pager }
import ./records { Records }
import ../catalog_settings { Places, Reserves, Settings, Threshold }

with Fs, Disk, FileInfo, FileControl = FakeDisk.new()

fn create(places: Places, reserves: Reserves, threshold: Threshold) -> Nodes {
  store = Records.create(Pager.open_to_write("db", create: true))
  Nodes.create(store, Settings { places, reserves, threshold })
}

fn reopen(take tree: Nodes) -> Nodes {
  expect tree.commit() is none
  Nodes.open(Records.open(Pager.open_to_write("db")))
}

fn add_all(edit tree: Nodes, titles: [(Str, Int)]) {
  for (title, loans) in titles { apply(edit tree, Change { title, action: :add(loans) }) }
}

fn withdraw(edit tree: Nodes, title: Str) { apply(edit tree, Change { title, action: :withdraw }) }
fn titles(list: [Book]) -> Text { list.map(book => book.title).join(" ") }

fn root(tree: Nodes) -> Branch {
  :branch(branch) = tree.read(tree.root) else panic("the root should be busy")
  branch
}

test "a prefix gains its shortlist at the threshold, and loses it below" {
  var tree = create(2, 1, 3)
  add_all(edit tree, [("Emma", 1), ("Emil", 2)])
  expect tree.read(tree.root) is :leaf(_)
  add_all(edit tree, [("Em", 3)])
  expect root(tree).prefix == "em" and titles(root(tree).shortlist.books) == "Em Emil Emma"
  withdraw(edit tree, "emil")
  expect tree.read(tree.root) is :leaf(_) and titles(suggest(tree, "E")) == "Em Emma"
}

test "a reserve steps in for a favorite, and the list is refilled when none is left" {
  var tree = create(2, 1, 3)
  add_all(edit tree, [("a", 9), ("b", 8), ("c", 7), ("d", 6), ("e", 5), ("f", 4)])
  withdraw(edit tree, "a")
  expect titles(root(tree).shortlist.books) == "b c"
  apply(edit tree, Change { title: "b", action: :correct(0) })
  expect titles(root(tree).shortlist.books) == "c d e"
}

test "a refill takes no reserve that a child's unlisted book could beat" {
  var tree = create(1, 1, 3)
  add_all(edit tree, [("a1", 9), ("a2", 8), ("a3", 7), ("a4", 6), ("b", 20), ("c", 1)])
  withdraw(edit tree, "a1")
  withdraw(edit tree, "b")

  // The list for "a" is down to a2. If c became the reserve, it would be suggested ahead of a3.
  expect titles(root(tree).shortlist.books) == "a2"
  withdraw(edit tree, "a2")
  expect titles(suggest(tree, "")) == "a3"
}

test "a prefix splits between characters, even if they share their first bytes" {
  var tree = create(2, 0, 2)
  add_all(edit tree, [("caféa", 1), ("caféb", 2)])
  expect root(tree).prefix == "café"
  add_all(edit tree, [("cafè", 3)])
  expect root(tree).prefix == "caf"
  withdraw(edit tree, "cafè")
  expect root(tree).prefix == "café"
}

// The model is a map from each title to its loans. Its titles have no capitals, so they're their
// own keys.
fn model_matches(model: Map<Text, Int>, prefix: Str) -> List<(Int, Text)> {
  var matches = List<(Int, Text)>()
  for title, loans in model {
    if title.starts_with(prefix) { matches.push((-loans, title)) }
  }

  matches.sorted()
}

fn as_in_model(list: [Book]) -> List<(Int, Text)> { list.map(book => (-book.loans, book.title)) }

// There are few letters, so that prefixes get busy. Each pair after the first shares leading bytes.
const letters: List<Text> = ["a", "a", "a", "b", "é", "è", "📗", "📘"]

fn random_title(edit rng: random.Rng) -> Text {
  var title = ""
  for _ in 0..=rng.below(4) { title.add(letters[rng.below(letters.size)]) }
  title
}

// Picks a change that's allowed, and makes it in the model. It often picks on the favorite.
fn random_change(edit rng: random.Rng, edit model: Map<Text, Int>, is_growing: Bool) -> Change {
  ranked = model_matches(model, "")
  title = if ranked.is_empty() or rng.below(10) < (if is_growing { 7 } else { 1 }) {
    random_title(edit rng)
  } else {
    ranked[if rng.below(2) == 0 { 0 } else { rng.below(ranked.size) }].1
  }

  loans = rng.below(6)
  action: books.Action = match (model.get(title), rng.below(4)) {
    (none, _) => :add(loans)
    (_, 0) => :loan
    (_, 1) => :correct(loans)
    else => :withdraw
  }

  match action {
    :add(count) | :correct(count) => model[title] = count
    :loan => model.increment(title)
    :withdraw => _ = model.swap_remove(title)
  }

  Change { title, action }
}

fn expect_as_in_model(tree: Nodes, model: Map<Text, Int>, title: Str) {
  for length in 0..=title.char_count() {
    prefix = title.first_chars(length)
    expected = model_matches(model, prefix)
    expect as_in_model(suggest(tree, prefix)) == expected.first_items(tree.settings.places)
  }
}

test "suggestions equal a full scan's, as a catalog grows and shrinks" {
  set_time_limit(120s)
  (places, reserves, threshold) = (each(1, 3), each(0, 2), each(2, 3, 7))
  var rng = random.new(u64(each(0..3) * 1000 + places * 100 + reserves * 10 + threshold))
  var tree = create(places, reserves, threshold), model = Map<Text, Int>()
  for step in 0..500 {
    change = random_change(edit rng, edit model, is_growing: step < 250)
    apply(edit tree, change)
    if rng.below(10) == 0 { tree = reopen(tree) }
    expect_as_in_model(tree, model, change.title)
    expect_as_in_model(tree, model, random_title(edit rng))
    expect as_in_model(scan(tree, "")) == model_matches(model, "")
    expect audit.check(tree).titles == model.size
  }
}

test "suggestions equal a full scan's, as counts are halved between changes" {
  set_time_limit(120s)
  (places, reserves, threshold) = (each(1, 3), each(0, 2), each(2, 7))
  var rng = random.new(u64(places * 100 + reserves * 10 + threshold))
  var tree = create(places, reserves, threshold), model = Map<Text, Int>()
  for step in 0..300 {
    apply(edit tree, random_change(edit rng, edit model, is_growing: step < 150))
    if step % 10 == 0 {
      halve(edit tree)
      for title in model.keys() { model[title] /= 2 }
    }

    expect_as_in_model(tree, model, random_title(edit rng))
    expect as_in_model(scan(tree, "")) == model_matches(model, "")
    expect audit.check(tree).titles == model.size
  }
}
