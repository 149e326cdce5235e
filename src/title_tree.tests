// These tests make the same changes in this tree and in the plain one, and compare all that shows.
import system { FakeDisk }
import ./batch { Batch }
import ./books { Change, Refusal }
import ./bulk
import ./catalog_settings { Settings }
import ./glance
import ./halving
import ./listing { Listing }
import ./pairs { Pair }
import ./plain/tree as plain_tree
import ./problems { Damaged }

with Fs, Disk, FileInfo, FileControl = FakeDisk.new()

// Returns false if a glance at what was last committed gives up.
fn Pair.glances_agree(self, title: Str) -> Bool {
  for length in 0..=title.char_count() {
    prefix = title.first_chars(length)
    found = glance.suggest("fast", books.key_of(prefix)) else return false
    expect found == Listing.of(plain_tree.suggest(@plain, prefix))
  }

  true
}

test "the tree gives the plain one's answers, as a catalog grows and shrinks" {
  set_time_limit(120s)
  settings = Settings { places: each(1, 3), reserves: each(0, 2), threshold: each(2, 3, 7) }

  // The second kind of count is on both sides of what an entry can hold.
  least_loans = each(0, packing.many_loans - 3)
  var rng = pairs.rng_for(settings, least_loans)
  var pair = Pair.new(settings)
  for step in 0..500 {
    title = pair.apply_random(edit rng, least_loans, is_growing: step < 250)
    if rng.below(10) == 0 {
      pair = pair.reopened()
      expect pair.glances_agree(title)
    }

    pair.expect_same_suggestions(title)
    pair.expect_same_suggestions(pair.random_text(edit rng))
    pair.expect_same_contents(title.first_chars(rng.below(2)))
  }
}

test "a node with too many loose books to read their tags is searched by their cards" {
  set_time_limit(120s)
  var pair = Pair.new(Settings { places: 2, reserves: 1, threshold: each(3, 5000) })
  titles =
    List.filled_by(1100, index => "{Char.of(u32(0x4e00 + index * 7 % 1100)) else panic("CJK")}")
  for title in titles { pair.apply(title, :add(0)) }
  pair = pair.reopened()
  expect not pair.glances_agree(titles[5])
  for title in titles { pair.apply(title, :loan) }
  expect pairs.make(edit pair.fast, Change {
    title: each("a", "📗"),
    action: :loan,
  }) fails :unknown_title

  pair.expect_same_suggestions(titles[5])
  pair.expect_same_contents()
}

test "a change that makes no sense is refused" {
  var pair = Pair.new(Settings { places: 2, reserves: 1, threshold: each(2, 9) })
  pair.apply("Emma", :add(Int.max_value()))
  pair.apply("Emil", :add(1))
  expect pair.apply("EMMA", :add(1)) fails Refusal.already_added
  expect pair.apply("emma", :loan) fails Refusal.too_many_loans
  expect pair.apply(
    each("E", "Em", "Emm", "Dune"),
    each(:loan, :withdraw),
  ) fails Refusal.unknown_title
}

// Returns a tree whose root, "a", lists a3, a1 and a2, after `spoil` has changed that list.
fn with_spoiled_list(spoil: fn(List<Entry>, Entry) -> List<Entry>) -> Nodes {
  var pair = Pair.new(Settings { places: 3, reserves: 0, threshold: 2 })
  for (title, loans) in [("a1", 5), ("a2", 5), ("a3", 9), ("a4", 1)] {
    pair.apply(title, :add(loans))
  }

  var tree = take pair.fast
  var root = tree.root_node()
  stranger = tree.add_book("b", "b", 2)
  tree.splice(edit root, :listed, 0, 3, spoil(tree.words(root, :listed), stranger))
  tree.set_root(root.address)
  tree
}

test "a list that's short or out of order is refused by a suggestion and by a change" {
  var tree = with_spoiled_list((list, _) => each(copy list[..2], list.reversed(), []))
  expect search.suggest(edit tree, each("", "a", "a4")) fails Damaged { .. }
  expect pairs.make(edit tree, Change { title: "a4", action: :loan }) fails Damaged { .. }
}

test "a suggestion refuses a tie that's out of order, a repeat, or a book that doesn't match" {
  var tree = with_spoiled_list((list, stranger) => match each(0..3) {
    0 => [list[0], list[2], list[1]]
    1 => [list[0], list[1], list[1]]
    else => [list[0], list[1], stranger]
  })

  expect search.suggest(edit tree, "a") fails Damaged { detail: `"a" has the wrong books listed` }
}

test "a sorted load gives the tree that the plain one's adds do, and later changes agree too" {
  set_time_limit(120s)
  settings = Settings { places: each(1, 3), reserves: each(0, 6), threshold: each(2, 3, 7) }
  least_loans = each(0, packing.many_loans - 3)
  var rng = pairs.rng_for(settings, least_loans)
  var pair = Pair.new(settings).reopened(), adds = Batch.new()
  count = each(7, 200)
  while adds.count < count {
    change = Change { title: pair.random_text(edit rng), action: :add(least_loans + rng.below(6)) }
    if plain_tree.scan(pair.plain, change.title)
        .any(book => book.key == books.key_of(change.title)) {
      continue
    }

    adds.add(change)
    plain_tree.apply(edit pair.plain, change)
  }

  expect bulk.load(edit pair.fast, adds) == adds.bytes.size
  for _ in 0..40 {
    pair.expect_same_contents()
    pair.expect_same_suggestions(pair.apply_random(edit rng, least_loans, is_growing: false))
  }
}

test "halving gives the plain tree's answers and takes no room, and later changes agree too" {
  set_time_limit(120s)
  settings = Settings { places: each(1, 3), reserves: each(0, 2), threshold: each(2, 3, 7) }

  // The second kind of count halves to both sides of what an entry can hold.
  least_loans = each(0, 2 * packing.many_loans - 3, Int.max_value() - 1000)
  var rng = pairs.rng_for(settings, least_loans)
  var pair = Pair.new(settings)
  for round in 0..30 {
    for _ in 0..rng.below(16) { _ = pair.apply_random(edit rng, least_loans, round < 15) }
    if rng.below(3) == 0 { pair = pair.reopened() }
    before = (copy pair.fast.space.pages.count, copy pair.fast.reshapings)
    halving.halve_all(edit pair.fast)
    plain_tree.halve(edit pair.plain)
    expect (pair.fast.space.pages.count, pair.fast.reshapings) == before
    pair.expect_same_suggestions(pair.random_text(edit rng))
    pair.expect_same_contents()
  }
}
