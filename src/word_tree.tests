// These tests make the same changes in an indexed catalog and in the plain engine, which finds
// words by reading every title.
import io
import random
import system { FakeDisk }
import ./applying
import ./audit
import ./batch { Batch }
import ./books { Action, Change }
import ./catalog_settings { Settings }
import ./glance
import ./halving
import ./listing { Listing }
import ./pages { Pages }
import ./pairs { Pair }
import ./plain/tree as plain_tree
import ./plain/words as plain_words

with Fs, Disk, FileInfo, FileControl = FakeDisk.new()

fn Pair.expect_same_finds(edit self, typed: Str) {
  expect search.find(edit @fast, words.wanted(typed)) == Listing.of(plain_words.find(@plain, typed))
}

// Returns the word prefixes that have lists, after a full check.
fn Pair.checked_prefixes(edit self) -> List<Text> {
  audit.check(edit @fast).word_lists.map(busy => busy.prefix)
}

test "the word tree gives a scan's answers, as a catalog grows and shrinks" {
  set_time_limit(120s)
  settings = Settings { places: each(1, 3), reserves: each(0, 2), threshold: each(2, 3, 7) }

  // The second kind of count is on both sides of what an entry can hold.
  least_loans = each(0, packing.many_loans - 3)
  var rng = pairs.rng_for(settings, least_loans)
  var pair = Pair.indexed(settings)
  for step in 0..300 {
    title = pair.apply_random(edit rng, least_loans, is_growing: step < 130)
    for word in title.split(' ') { pair.expect_same_finds(word) }
    pair.expect_same_finds(pair.random_text(edit rng))
    lists = audit.check(edit pair.fast).word_lists
    if not lists.is_empty() {
      busy = lists[rng.below(lists.size)]
      pair.expect_same_finds(busy.prefix)
      expect settings.threshold <= busy.covered == plain_words.scan(pair.plain, busy.prefix).size
    }
  }
}

test "a glance finds what was committed, and gives up on a catalog that isn't indexed" {
  var rng = random.new(1), pair = Pair.indexed(Settings { places: 3, reserves: 1, threshold: 4 })
  for _ in 0..100 { _ = pair.apply_random(edit rng, 0, is_growing: true) }
  pair = pair.reopened()
  for _ in 0..100 {
    typed = pair.random_text(edit rng)
    expect glance.find("fast", words.wanted(typed))
      == Listing.of(plain_words.find(pair.plain, typed))
  }

  io.make_folders("other")
  expect Nodes.create(Pages.new("other"), pair.plain.settings).commit() is none
  expect glance.find("other", "") is none and glance.suggest("other", "") is not none
}

test "a word prefix has a list only while it matches enough different books" {
  var pair = Pair.indexed(Settings { places: 2, reserves: 0, threshold: 3 })
  pair.apply("Ho Ho Ho Hobbit", :add(1))
  pair.apply("Hôtel Hope", :add(2))
  expect pair.checked_prefixes() == []
  pair.apply("Howards", :add(3))
  expect pair.checked_prefixes() == ["ho"]
  pair.apply("Ah Ha", :add(4))
  expect pair.checked_prefixes() == ["", "h", "ho"]
  pair.apply("Hôtel Hope", :withdraw)
  expect pair.checked_prefixes() == ["", "h"]
}

test "a refill gives one place to a book that several children have" {
  var pair = Pair.indexed(Settings { places: 2, reserves: 0, threshold: each(2, 3) })
  for loans, title in ["hb", "ha hb 1", "ha hb 2", "ha hb hc"] { pair.apply(title, :add(loans)) }
  pair.apply("ha hb hc", each(:withdraw, :correct(0)))
  expect search.find(edit pair.fast, "h")?.lines == "2\tha hb 2\n1\tha hb 1\n".bytes
}

test "titles that share more than a phrase can hold come and go" {
  var pair = Pair.indexed(Settings { places: 2, reserves: 1, threshold: 2 })
  start = each("本 ", "ab", "a b ").repeat(150)
  titles = ["a", "b", "c"].map(last => "{start}{last}")
  for action in [Action.add(1), :loan, :withdraw] {
    for title in titles {
      pair.apply(title, action)
      pair.expect_same_finds(title.first_bytes(phrases.max_words_size))
      _ = pair.checked_prefixes()
    }
  }
}

test "a long title isn't taken for the one whose card was there earlier in the batch" {
  var pair = Pair.indexed(Settings { places: 2, reserves: 1, threshold: 2 })
  (first, second) = ("{"a ".repeat(200)}x", "{"b ".repeat(200)}y")
  batch: List<Change> = [
    Change { title: first, action: :add(1) },
    Change { title: first, action: each(:withdraw, :correct(packing.many_loans)) },
    Change { title: second, action: :add(2) },
    Change { title: "x y", action: :add(3) },
  ]

  applying.apply(edit pair.fast, Batch.of(batch))
  for change in batch { plain_tree.apply(edit pair.plain, change) }
  for typed in ["a", "b", "x", "y"] { pair.expect_same_finds(typed) }
  expect pair.checked_prefixes().has("y ")
}

test "a leaf with too many books to look through is searched by their cards" {
  set_time_limit(120s)
  var pair = Pair.indexed(Settings { places: 2, reserves: 1, threshold: 5000 })
  for number in 0..1100 { pair.apply("Volume {number}", :add(0)) }
  action: Action = each(:loan, :withdraw)
  for number in 0..1100 by 7 { pair.apply("Volume {number}", action) }
  pair.expect_same_finds("7")
  expect pair.checked_prefixes() == []
}

test "the word tree gives a scan's answers, as counts are halved between changes" {
  set_time_limit(120s)
  settings = Settings { places: each(1, 3), reserves: each(0, 2), threshold: each(2, 3, 7) }

  // The second kind of count halves to both sides of what an entry can hold.
  least_loans = each(0, 2 * packing.many_loans - 3, Int.max_value() - 1000)
  var rng = pairs.rng_for(settings, least_loans)
  var pair = Pair.indexed(settings)
  for round in 0..25 {
    for _ in 0..rng.below(16) { _ = pair.apply_random(edit rng, least_loans, round < 12) }
    before = audit.check(edit pair.fast)
    halving.halve_all(edit pair.fast)
    plain_tree.halve(edit pair.plain)
    expect audit.check(edit pair.fast) == before
    expect search.scan(edit pair.fast, "") == Listing.of(plain_tree.scan(pair.plain, ""))
    for _ in 0..5 { pair.expect_same_finds(pair.random_text(edit rng)) }
  }
}
