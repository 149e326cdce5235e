// These tests make the same changes in an indexed catalog and in the plain engine, which finds
// words by reading every title.
import io
import random
import system { FakeDisk }
import ./applying
import ./audit
import ./batch { Batch }
import ./books { Action, Change }
import ./catalog_settings { Settings }
import ./glance
import ./halving
import ./listing { Listing }
import ./pages { Pages }
import ./plain/nodes as plain_nodes
import ./plain/pager { Pager }
import ./plain/records { Records }
import ./plain/tree as plain_tree
import ./plain/words as plain_words

with Fs, Disk, FileInfo, FileControl = FakeDisk.new()

type Pair { fast: Nodes, plain: plain_nodes.Nodes }

fn Pair.new(settings: Settings) -> Pair {
  io.make_folders("fast")
  store = Records.create(Pager.open_to_write("plain", create: true))
  var fast = Nodes.create(Pages.new("fast"), settings)
  indexing.index_all(edit fast)
  Pair { fast, plain: plain_nodes.Nodes.create(store, settings) }
}

fn Pair.apply(edit self, title: Str, action: Action) {
  applying.apply(edit @fast, Batch.of([Change { title, action }]))
  plain_tree.apply(edit @plain, Change { title, action })
}

fn Pair.expect_same_finds(edit self, typed: Str) {
  expect search.find(edit @fast, words.wanted(typed)) == Listing.of(plain_words.find(@plain, typed))
}

// Returns the word prefixes that have lists, after a full check.
fn Pair.checked_prefixes(edit self) -> List<Text> {
  audit.check(edit @fast).word_lists.map(busy => busy.prefix)
}

// There are few words, so that titles repeat them, and share their ends.
const pieces: List<Text> = ["a", "a ", "a ", "Á ", "ab ", "b", "b ", "'", "-", "本", "木 ", "📗"]

fn random_text(edit rng: random.Rng) -> Text {
  var text = ""
  for _ in 0..=rng.below(5) { text.add(pieces[rng.below(pieces.size)]) }
  text
}

// Makes a change that's allowed, and returns its title. It often picks on the favorite.
fn Pair.apply_random(edit self, edit rng: random.Rng, least_loans: Int, is_growing: Bool) -> Text {
  ranked = plain_tree.scan(@plain, "")
  title: Text = if ranked.is_empty() or rng.below(10) < (if is_growing { 7 } else { 1 }) {
    random_text(edit rng).trim()
  } else {
    ranked[if rng.below(2) == 0 { 0 } else { rng.below(ranked.size) }].title
  }

  (key, loans) = (books.key_of(title), least_loans + rng.below(6))
  @apply(title, match (ranked.any(book => book.key == key), rng.below(4)) {
    (false, _) => :add(loans)
    (_, 0) => :loan
    (_, 1) => :correct(loans)
    else => :withdraw
  })

  title
}

test "the word tree gives a scan's answers, as a catalog grows and shrinks" {
  set_time_limit(120s)
  (places, reserves, threshold) = (each(1, 3), each(0, 2), each(2, 3, 7))

  // The second kind of count is on both sides of what an entry can hold.
  least_loans = each(0, packing.many_loans - 3)
  var rng = random.new(u64(least_loans + places * 100 + reserves * 10 + threshold))
  var pair = Pair.new(Settings { places, reserves, threshold })
  for step in 0..300 {
    title = pair.apply_random(edit rng, least_loans, is_growing: step < 130)
    for word in title.split(' ') { pair.expect_same_finds(word) }
    pair.expect_same_finds(random_text(edit rng))
    lists = audit.check(edit pair.fast).word_lists
    if not lists.is_empty() {
      busy = lists[rng.below(lists.size)]
      pair.expect_same_finds(busy.prefix)
      expect threshold <= busy.covered == plain_words.scan(pair.plain, busy.prefix).size
    }
  }
}

test "a glance finds what was committed, and gives up on a catalog that isn't indexed" {
  var rng = random.new(1), pair = Pair.new(Settings { places: 3, reserves: 1, threshold: 4 })
  for _ in 0..100 { _ = pair.apply_random(edit rng, 0, is_growing: true) }
  Pair { fast, plain } = take pair
  expect fast.commit() is none
  for _ in 0..100 {
    typed = random_text(edit rng)
    expect glance.find("fast", words.wanted(typed)) == Listing.of(plain_words.find(plain, typed))
  }

  io.make_folders("other")
  expect Nodes.create(Pages.new("other"), plain.settings).commit() is none
  expect glance.find("other", "") is none and glance.suggest("other", "") is not none
}

test "a word prefix has a list only while it matches enough different books" {
  var pair = Pair.new(Settings { places: 2, reserves: 0, threshold: 3 })
  pair.apply("Ho Ho Ho Hobbit", :add(1))
  pair.apply("Hôtel Hope", :add(2))
  expect pair.checked_prefixes() == []
  pair.apply("Howards", :add(3))
  expect pair.checked_prefixes() == ["ho"]
  pair.apply("Ah Ha", :add(4))
  expect pair.checked_prefixes() == ["", "h", "ho"]
  pair.apply("Hôtel Hope", :withdraw)
  expect pair.checked_prefixes() == ["", "h"]
}

test "a refill gives one place to a book that several children have" {
  var pair = Pair.new(Settings { places: 2, reserves: 0, threshold: each(2, 3) })
  for loans, title in ["hb", "ha hb 1", "ha hb 2", "ha hb hc"] { pair.apply(title, :add(loans)) }
  pair.apply("ha hb hc", each(:withdraw, :correct(0)))
  expect search.find(edit pair.fast, "h")?.lines == "2\tha hb 2\n1\tha hb 1\n".bytes
}

test "titles that share more than a phrase can hold come and go" {
  var pair = Pair.new(Settings { places: 2, reserves: 1, threshold: 2 })
  start = each("本 ", "ab", "a b ").repeat(150)
  titles = ["a", "b", "c"].map(last => "{start}{last}")
  for action in [Action.add(1), :loan, :withdraw] {
    for title in titles {
      pair.apply(title, action)
      pair.expect_same_finds(title.first_bytes(phrases.max_words_size))
      _ = pair.checked_prefixes()
    }
  }
}

test "a long title isn't taken for the one whose card was there earlier in the batch" {
  var pair = Pair.new(Settings { places: 2, reserves: 1, threshold: 2 })
  (first, second) = ("{"a ".repeat(200)}x", "{"b ".repeat(200)}y")
  batch: List<Change> = [
    Change { title: first, action: :add(1) },
    Change { title: first, action: each(:withdraw, :correct(packing.many_loans)) },
    Change { title: second, action: :add(2) },
    Change { title: "x y", action: :add(3) },
  ]

  applying.apply(edit pair.fast, Batch.of(batch))
  for change in batch { plain_tree.apply(edit pair.plain, change) }
  for typed in ["a", "b", "x", "y"] { pair.expect_same_finds(typed) }
  expect pair.checked_prefixes().has("y ")
}

test "a leaf with too many books to look through is searched by their cards" {
  set_time_limit(120s)
  var pair = Pair.new(Settings { places: 2, reserves: 1, threshold: 5000 })
  for number in 0..1100 { pair.apply("Volume {number}", :add(0)) }
  action: Action = each(:loan, :withdraw)
  for number in 0..1100 by 7 { pair.apply("Volume {number}", action) }
  pair.expect_same_finds("7")
  expect pair.checked_prefixes() == []
}

test "the word tree gives a scan's answers, as counts are halved between changes" {
  set_time_limit(120s)
  (places, reserves, threshold) = (each(1, 3), each(0, 2), each(2, 3, 7))

  // The second kind of count halves to both sides of what an entry can hold.
  least_loans = each(0, 2 * packing.many_loans - 3, Int.max_value() - 1000)
  var rng = random.new(u64(least_loans + places * 100 + reserves * 10 + threshold))
  var pair = Pair.new(Settings { places, reserves, threshold })
  for round in 0..25 {
    for _ in 0..rng.below(16) { _ = pair.apply_random(edit rng, least_loans, round < 12) }
    before = audit.check(edit pair.fast)
    halving.halve_all(edit pair.fast)
    plain_tree.halve(edit pair.plain)
    expect audit.check(edit pair.fast) == before
    expect search.scan(edit pair.fast, "") == Listing.of(plain_tree.scan(pair.plain, ""))
    for _ in 0..5 { pair.expect_same_finds(random_text(edit rng)) }
  }
}
