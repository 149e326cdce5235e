// These tests make the same changes in this tree and in the plain one, and compare all that shows.
import io
import random
import system { FakeDisk }
import ./applying
import ./audit
import ./batch { Batch, Refused }
import ./books { Change, Refusal }
import ./bulk
import ./catalog_settings { Settings }
import ./glance
import ./halving
import ./indexing
import ./listing { Listing }
import ./pages { Pages }
import ./plain/audit as plain_audit
import ./plain/nodes as plain_nodes
import ./plain/pager { Pager }
import ./plain/records { Records }
import ./plain/tree as plain_tree
import ./problems { Damaged }

with Fs, Disk, FileInfo, FileControl = FakeDisk.new()

type Pair { fast: Nodes, plain: plain_nodes.Nodes }

fn Pair.new(settings: Settings) -> Pair {
  io.make_folders("fast")
  store = Records.create(Pager.open_to_write("plain", create: true))
  Pair {
    fast: Nodes.create(Pages.new("fast"), settings),
    plain: plain_nodes.Nodes.create(store, settings),
  }
}

fn Pair.reopened(take self) -> Pair {
  Pair { fast, plain } = take self
  expect fast.commit() is none
  Pair {
    fast: Nodes.open(Pages.open("fast", to_write: true) else panic("it was committed")),
    plain,
  }
}

fn make(edit tree: Nodes, change: Change) {
  applying.apply(edit tree, Batch.of([change])) catch Refused(refused) { fail refused.reason }
}

fn Pair.apply(edit self, title: Str, action: Action) {
  make(edit @fast, Change { title, action })
  plain_tree.apply(edit @plain, Change { title, action })
}

fn Pair.expect_same_suggestions(edit self, title: Str) {
  for length in 0..=title.char_count() {
    prefix = title.first_chars(length)
    expected = Listing.of(plain_tree.suggest(@plain, prefix))
    expect search.suggest(edit @fast, books.key_of(prefix)) == expected
  }
}

// Returns false if a glance at what was last committed gives up.
fn Pair.glances_agree(self, title: Str) -> Bool {
  for length in 0..=title.char_count() {
    prefix = title.first_chars(length)
    found = glance.suggest("fast", books.key_of(prefix)) else return false
    expect found == Listing.of(plain_tree.suggest(@plain, prefix))
  }

  true
}

// The reports have the length of every shortlist.
fn Pair.expect_same_contents(edit self, prefix: Str = "") {
  expect search.scan(edit @fast, books.key_of(prefix))
    == Listing.of(plain_tree.scan(@plain, prefix))
  expect audit.check(edit @fast) == plain_audit.check(@plain)
}

// There are few letters, so that prefixes get busy. Some differ only in case or in their last byte.
const letters: List<Text> = [
  "a", "a", "A", "a", "b", "é", "É", "è", "📗", "📘", "ß", "s", "Long Words",
]

fn random_title(edit rng: random.Rng) -> Text {
  var title = ""
  for _ in 0..=rng.below(4) { title.add(letters[rng.below(letters.size)]) }
  title
}

// Makes a change that's allowed, and returns its title.
fn Pair.apply_random(edit self, edit rng: random.Rng, least_loans: Int, is_growing: Bool) -> Text {
  change = @random_change(edit rng, least_loans, is_growing)
  @apply(change.title, change.action)
  change.title
}

// It often picks on the favorite.
fn Pair.random_change(self, edit rng: random.Rng, least_loans: Int, is_growing: Bool) -> Change {
  ranked = plain_tree.scan(@plain, "")
  title = if ranked.is_empty() or rng.below(10) < (if is_growing { 7 } else { 1 }) {
    random_title(edit rng)
  } else {
    ranked[if rng.below(2) == 0 { 0 } else { rng.below(ranked.size) }].title
  }

  (key, loans) = (books.key_of(title), least_loans + rng.below(6))
  action: Action = match (ranked.any(book => book.key == key), rng.below(4)) {
    (false, _) => :add(loans)
    (_, 0) => :loan
    (_, 1) => :correct(loans)
    else => :withdraw
  }

  Change { title, action }
}

test "the tree gives the plain one's answers, as a catalog grows and shrinks" {
  set_time_limit(120s)
  (places, reserves, threshold) = (each(1, 3), each(0, 2), each(2, 3, 7))

  // The second kind of count is on both sides of what an entry can hold.
  least_loans = each(0, packing.many_loans - 3)
  var rng = random.new(u64(least_loans + places * 100 + reserves * 10 + threshold))
  var pair = Pair.new(Settings { places, reserves, threshold })
  for step in 0..500 {
    title = pair.apply_random(edit rng, least_loans, is_growing: step < 250)
    if rng.below(10) == 0 {
      pair = pair.reopened()
      expect pair.glances_agree(title)
    }

    pair.expect_same_suggestions(title)
    pair.expect_same_suggestions(random_title(edit rng))
    pair.expect_same_contents(title.first_chars(rng.below(2)))
  }
}

test "a node with too many loose books to read their tags is searched by their cards" {
  set_time_limit(120s)
  var pair = Pair.new(Settings { places: 2, reserves: 1, threshold: each(3, 5000) })
  titles =
    List.filled_by(1100, index => "{Char.of(u32(0x4e00 + index * 7 % 1100)) else panic("CJK")}")
  for title in titles { pair.apply(title, :add(0)) }
  pair = pair.reopened()
  expect not pair.glances_agree(titles[5])
  for title in titles { pair.apply(title, :loan) }
  expect make(edit pair.fast, Change { title: each("a", "📗"), action: :loan }) fails :unknown_title

  pair.expect_same_suggestions(titles[5])
  pair.expect_same_contents()
}

test "a change that makes no sense is refused" {
  var pair = Pair.new(Settings { places: 2, reserves: 1, threshold: each(2, 9) })
  pair.apply("Emma", :add(Int.max_value()))
  pair.apply("Emil", :add(1))
  expect pair.apply("EMMA", :add(1)) fails Refusal.already_added
  expect pair.apply("emma", :loan) fails Refusal.too_many_loans
  expect pair.apply(
    each("E", "Em", "Emm", "Dune"),
    each(:loan, :withdraw),
  ) fails Refusal.unknown_title
}

// Returns a tree whose root, "a", lists a3, a1 and a2, after `spoil` has changed that list.
fn with_spoiled_list(spoil: fn(List<Entry>, Entry) -> List<Entry>) -> Nodes {
  var pair = Pair.new(Settings { places: 3, reserves: 0, threshold: 2 })
  for (title, loans) in [("a1", 5), ("a2", 5), ("a3", 9), ("a4", 1)] {
    pair.apply(title, :add(loans))
  }

  var tree = take pair.fast
  var root = tree.root_node()
  stranger = tree.add_book("b", "b", 2)
  tree.splice(edit root, :listed, 0, 3, spoil(tree.words(root, :listed), stranger))
  tree.set_root(root.address)
  tree
}

test "a list that's short or out of order is refused by a suggestion and by a change" {
  var tree = with_spoiled_list((list, _) => each(copy list[..2], list.reversed(), []))
  expect search.suggest(edit tree, each("", "a", "a4")) fails Damaged { .. }
  expect make(edit tree, Change { title: "a4", action: :loan }) fails Damaged { .. }
}

test "a suggestion refuses a tie that's out of order, a repeat, or a book that doesn't match" {
  var tree = with_spoiled_list((list, stranger) => match each(0..3) {
    0 => [list[0], list[2], list[1]]
    1 => [list[0], list[1], list[1]]
    else => [list[0], list[1], stranger]
  })

  expect search.suggest(edit tree, "a") fails Damaged { detail: `"a" has the wrong books listed` }
}

test "a sorted load gives the tree that the plain one's adds do, and later changes agree too" {
  set_time_limit(120s)
  (places, reserves, threshold) = (each(1, 3), each(0, 6), each(2, 3, 7))
  least_loans = each(0, packing.many_loans - 3)
  var rng = random.new(u64(least_loans + places * 100 + reserves * 10 + threshold))
  var pair = Pair.new(Settings { places, reserves, threshold }).reopened(), adds = Batch.new()
  count = each(7, 200)
  while adds.count < count {
    change = Change { title: random_title(edit rng), action: :add(least_loans + rng.below(6)) }
    if plain_tree.scan(pair.plain, change.title)
        .any(book => book.key == books.key_of(change.title)) {
      continue
    }

    adds.add(change)
    plain_tree.apply(edit pair.plain, change)
  }

  expect bulk.load(edit pair.fast, adds) == adds.bytes.size
  for _ in 0..40 {
    pair.expect_same_contents()
    pair.expect_same_suggestions(pair.apply_random(edit rng, least_loans, is_growing: false))
  }
}

test "changes whose routes are found together give the plain tree's answers" {
  set_time_limit(120s)
  (places, reserves, threshold) = (each(1, 3), each(0, 2), each(2, 7, 20))
  var rng = random.new(u64(places * 100 + reserves * 10 + threshold))
  var pair = Pair.new(Settings { places, reserves, threshold })
  for round in 0..20 {
    var changes = Batch.new()
    for _ in 0..rng.below(3 * routes.group_size) {
      change = pair.random_change(edit rng, 0, is_growing: round < 12)
      changes.add(change)
      plain_tree.apply(edit pair.plain, change)
    }

    applying.apply(edit pair.fast, changes)
    pair = pair.reopened()
    pair.expect_same_contents()
  }
}

test "halving gives the plain tree's answers and takes no room, and later changes agree too" {
  set_time_limit(120s)
  (places, reserves, threshold) = (each(1, 3), each(0, 2), each(2, 3, 7))

  // The second kind of count halves to both sides of what an entry can hold.
  least_loans = each(0, 2 * packing.many_loans - 3, Int.max_value() - 1000)
  var rng = random.new(u64(least_loans + places * 100 + reserves * 10 + threshold))
  var pair = Pair.new(Settings { places, reserves, threshold })
  for round in 0..30 {
    for _ in 0..rng.below(16) { _ = pair.apply_random(edit rng, least_loans, round < 15) }
    if rng.below(3) == 0 { pair = pair.reopened() }
    before = (copy pair.fast.space.pages.count, copy pair.fast.reshapings)
    halving.halve_all(edit pair.fast)
    plain_tree.halve(edit pair.plain)
    expect (pair.fast.space.pages.count, pair.fast.reshapings) == before
    pair.expect_same_suggestions(random_title(edit rng))
    pair.expect_same_contents()
  }
}

type Order = top_down | up_then_down | zigzag | by_title | shuffled
type Lowering = reset | halved | withdrawn | raised_first | added_again

fn Order.arranged(self, take ranked: List<Change>) -> List<Change> {
  size = ranked.size
  var rng = random.new(1)
  match self {
    :top_down => {}
    :up_then_down => {
      ranked[size / 2..].reverse()
      ranked = ranked[size / 2..] + ranked[..size / 2]
    }
    :zigzag => return List.filled_by(size, at => ranked[if at % 2 == 0 { at } else { size - at }])
    :by_title => ranked.sort_by(change => change.title[..])
    :shuffled => rng.shuffle(edit ranked)
  }

  ranked
}

fn Lowering.actions(self, loans: Int) -> List<Action> {
  match self {
    :reset => [:correct(0)]
    :halved => [:correct(loans / 2)]
    :withdrawn => [:withdraw]
    :raised_first => [:correct(9000), :correct(0)]
    :added_again => [:withdraw, :add(9000), :withdraw]
  }
}

// Each book has a first letter of its own, so that a refill of the root reads them all.
test "however a batch is ordered, its refills read a limited number of entries for each line" {
  set_time_limit(120s)
  size = 2000
  (places, reserves, is_indexed) = each((10, 4, false), (20, 0, false), (1, 0, true))
  (order, lowering, step) = (each(Order.all), each(Lowering.all), each(0, 1))
  ranked = List.filled_by(size, rank => Change {
    title: "{Char.of(u32(0x4e00 + rank * (1 + 6 * step) % size)) else panic("CJK")}",
    action: :add(1 + step * (size - rank)),
  })

  io.make_folders("fast")
  var tree = Nodes.create(Pages.new("fast"), Settings { places, reserves, threshold: 32 })
  _ = bulk.load(edit tree, Batch.of(ranked))
  if is_indexed { indexing.index_all(edit tree) }
  var changes = Batch.new()
  for Change { title, action } in order.arranged(ranked) {
    :add(loans) = action else panic("they're all adds")
    for lowered in lowering.actions(loans) { changes.add(Change { title, action: lowered }) }
  }

  applying.apply(edit tree, changes)
  expect tree.refill_cost.entries <= 250 * changes.count
  expect audit.check(edit tree).titles
    == if lowering is :withdrawn | :added_again { 0 } else { size }
}

test "a batch that's reordered leaves the plain tree's books, or is refused at the same change" {
  set_time_limit(120s)
  (places, reserves, threshold) = (each(1, 3), each(0, 2), each(2, 7))
  least_loans = each(0, packing.many_loans - 3)
  var rng = random.new(u64(least_loans + places * 100 + reserves * 10 + threshold))
  var pair = Pair.new(Settings { places, reserves, threshold })
  if each(true, false) { indexing.index_all(edit pair.fast) }
  for round in 0..12 {
    pair = pair.reopened()
    var changes = Batch.new(), expected: Refused? = none
    for _ in 0..rng.below(3 * routes.group_size) {
      change = pair.random_change(edit rng, least_loans, is_growing: round % 4 < 3)
      changes.add(change)
      plain_tree.apply(edit pair.plain, change)
    }

    // Several of these are refused, and the first has to be the one that's reported.
    var spoiled = copy changes
    for _ in 0..8 {
      title = random_title(edit rng)
      is_there = plain_tree.scan(pair.plain, title).any(book => book.key == books.key_of(title))
      reason: Refusal = if is_there { :already_added } else { :unknown_title }
      if expected is none {
        expected = Refused { offset: spoiled.bytes.size, title, reason }
      }

      spoiled.add(Change { title, action: if is_there { :add(1) } else { :loan } })
    }

    var other = Nodes.open(Pages.open("fast", to_write: true) else panic("it was committed"))
    var reported: Refused? = none
    applying.apply(edit other, spoiled, patience: 0) catch Refused(refused) { reported = refused }
    expect reported == expected

    applying.apply(edit pair.fast, changes, patience: 0)
    expect search.scan(edit pair.fast, "") == Listing.of(plain_tree.scan(pair.plain, ""))
    pair.expect_same_suggestions(random_title(edit rng))
    _ = audit.check(edit pair.fast)
  }
}
