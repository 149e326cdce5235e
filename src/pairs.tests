// Helpers for the tests that make the same changes in today's engine and in the plain one.
import io
import random
import ./applying
import ./audit
import ./batch { Batch, Refused }
import ./books { Action, Change }
import ./catalog_settings { Settings }
import ./indexing
import ./listing { Listing }
import ./nodes { Nodes }
import ./pages { Pages }
import ./plain/audit as plain_audit
import ./plain/nodes as plain_nodes
import ./plain/pager { Pager }
import ./plain/records { Records }
import ./plain/tree as plain_tree
import ./search

// A random text has from one to `most` of these.
data Pieces { texts: List<Text>, most: Int }

// There are few letters, so that prefixes get busy. Some differ only in case or in their last byte.
const few_letters = Pieces {
  texts: ["a", "a", "A", "a", "b", "é", "É", "è", "📗", "📘", "ß", "s", "Long Words"],
  most: 4,
}

// There are few words, so that titles repeat them, and share their ends.
const few_words = Pieces {
  texts: ["a", "a ", "a ", "Á ", "ab ", "b", "b ", "'", "-", "本", "木 ", "📗"],
  most: 5,
}

// Each case of a test gets random numbers of its own.
pub fn rng_for(settings: Settings, least_loans: Int = 0) -> random.Rng {
  Settings { places, reserves, threshold } = settings
  random.new(u64(least_loans + places * 100 + reserves * 10 + threshold))
}

// `pieces` is what its random titles are made of.
pub type Pair { pub fast: Nodes, pub plain: plain_nodes.Nodes, pieces: Pieces }

pub fn Pair.new(settings: Settings) -> Pair {
  io.make_folders("fast")
  store = Records.create(Pager.open_to_write("plain", create: true))
  Pair {
    fast: Nodes.create(Pages.new("fast"), settings),
    plain: plain_nodes.Nodes.create(store, settings),
    pieces: few_letters,
  }
}

pub fn Pair.indexed(settings: Settings) -> Pair {
  var pair = Pair.new(settings)
  indexing.index_all(edit pair.fast)
  pair.pieces = few_words
  pair
}

pub fn Pair.reopened(take self) -> Pair {
  Pair { fast, plain, pieces } = take self
  expect fast.commit() is none
  Pair { fast: open_committed(), plain, pieces }
}

pub fn open_committed() -> Nodes {
  Nodes.open(Pages.open("fast", to_write: true) else panic("it was committed"))
}

pub fn make(edit tree: Nodes, change: Change) {
  applying.apply(edit tree, Batch.of([change])) catch Refused(refused) { fail refused.reason }
}

pub fn Pair.apply(edit self, title: Str, action: Action) {
  make(edit @fast, Change { title, action })
  plain_tree.apply(edit @plain, Change { title, action })
}

pub fn Pair.expect_same_suggestions(edit self, title: Str) {
  for length in 0..=title.char_count() {
    prefix = title.first_chars(length)
    expected = Listing.of(plain_tree.suggest(@plain, prefix))
    expect search.suggest(edit @fast, books.key_of(prefix)) == expected
  }
}

// The reports have the length of every shortlist.
pub fn Pair.expect_same_contents(edit self, prefix: Str = "") {
  expect search.scan(edit @fast, books.key_of(prefix))
    == Listing.of(plain_tree.scan(@plain, prefix))
  expect audit.check(edit @fast) == plain_audit.check(@plain)
}

pub fn Pair.random_text(self, edit rng: random.Rng) -> Text {
  var text = ""
  for _ in 0..=rng.below(@pieces.most) { text.add(@pieces.texts[rng.below(@pieces.texts.size)]) }
  text
}

// Makes a change that's allowed, and returns its title.
pub fn Pair.apply_random(
  edit self,
  edit rng: random.Rng,
  least_loans: Int,
  is_growing: Bool,
) -> Text {
  change = @random_change(edit rng, least_loans, is_growing)
  @apply(change.title, change.action)
  change.title
}

// It often picks on the favorite.
pub fn Pair.random_change(
  self,
  edit rng: random.Rng,
  least_loans: Int,
  is_growing: Bool,
) -> Change {
  ranked = plain_tree.scan(@plain, "")
  title: Text = if ranked.is_empty() or rng.below(10) < (if is_growing { 7 } else { 1 }) {
    @random_text(edit rng).trim()
  } else {
    ranked[if rng.below(2) == 0 { 0 } else { rng.below(ranked.size) }].title
  }

  (key, loans) = (books.key_of(title), least_loans + rng.below(6))
  action: Action = match (ranked.any(book => book.key == key), rng.below(4)) {
    (false, _) => :add(loans)
    (_, 0) => :loan
    (_, 1) => :correct(loans)
    else => :withdraw
  }

  Change { title, action }
}
