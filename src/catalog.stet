// The storage engine's front door. A catalog is a folder, and each call here is one transaction.
//
// A catalog that's still in the first format is read by the plain engine, until a change upgrades
// it.
import io
import ./audit
import ./batch { Batch }
import ./books
import ./bulk
import ./catalog_settings { Settings }
import ./glance
import ./halving
import ./indexing
import ./listing { Listing }
import ./locks
import ./nodes { Nodes }
import ./pages { Pages }
import ./plain/audit as plain_audit
import ./plain/tree as plain_tree
import ./plain/words as plain_words
import ./problems { Damaged, Problem }
import ./reports { Report }
import ./search
import ./tree
import ./upgrade
import ./words

// A commit that counts. If `still_in_journal` has a cause, the next commit finishes its copying.
pub data Committed { still_in_journal: io.Error? }

pub fn create(folder: Path, settings: Settings) -> Committed {
  claim if succeeds { Pages.commit returned _ } else { Pages.commit never returned _ }

  _lock = locks.to_create(folder)
  if open_recovered(folder) is not none or upgrade.has_old_catalog(folder) {
    fail Problem.already_created
  }

  Committed { still_in_journal: Nodes.create(Pages.new(folder), settings).commit() }
}

// Makes these changes in order, and all or none of them.
pub fn commit(folder: Path, changes: Batch) -> Committed {
  claim before Nodes.commit(_) {
    bulk.load returned _ and tree.apply returned _ and tree.apply never failed
  }

  // The books of a first load are indexed in the same commit.
  claim before tree.apply(_, _, start) {
    start == 0 or indexing.index_first_load returned _ or Nodes.is_indexed returned false
  }

  claim if succeeds { Pages.commit returned _ } else { Pages.commit never returned _ }

  _lock = locks.to_write(folder)
  var titles = open_to_change(folder)
  start = bulk.load(edit titles, changes)
  if start == 0 {
    titles.space.pages.reserve_for(changes.count)
  } else if titles.is_indexed() {
    indexing.index_first_load(edit titles)
  }

  tree.apply(edit titles, changes, start)
  Committed { still_in_journal: titles.commit() }
}

// Makes the catalog keep shortlists for words too, unless it does already.
pub fn index(folder: Path) -> Committed {
  claim before Nodes.commit(_) {
    indexing.index_all returned _ or last Nodes.is_indexed returned true
  }

  claim before indexing.index_all(_) { last Nodes.is_indexed returned false }
  claim if succeeds { Pages.commit returned _ } else { Pages.commit never returned _ }

  _lock = locks.to_write(folder)
  var titles = open_to_change(folder)
  if not titles.is_indexed() { indexing.index_all(edit titles) }
  Committed { still_in_journal: titles.commit() }
}

// Replaces every book's count with half of it, rounded down.
pub fn halve(folder: Path) -> Committed {
  claim before Nodes.commit(_) { halving.halve_all returned _ }
  claim halving.halve_all.calls.size <= 1
  claim if succeeds { Pages.commit returned _ } else { Pages.commit never returned _ }

  _lock = locks.to_write(folder)
  var titles = open_to_change(folder)
  halving.halve_all(edit titles)
  Committed { still_in_journal: titles.commit() }
}

// A catalog in an earlier format is upgraded by the commit that follows.
fn open_to_change(folder: Path) -> Nodes {
  // No page is cut off from a catalog that hasn't passed a check, in any format.
  claim before io.File.resize(_, _) { audit.check returned _ or plain_audit.check returned _ }

  var titles = open_recovered(folder) else upgrade.converted(folder)

  // The ledger that this commit starts mustn't vouch for damage that a check can find.
  if titles.space.pages.lacks_ledger() { _ = audit.check(edit titles) }
  titles
}

// An old journal that was put back looks just like one that a crash left. Only a check of the whole
// catalog can show that the pages are newer.
fn open_recovered(folder: Path) -> Nodes? {
  var titles = try open(folder, to_write: true)
  if titles.space.pages.is_unfinished {
    _ = audit.check(edit titles)
    titles.space.pages.recover()
  }

  titles
}

pub fn suggest(folder: Path, typed: Str) -> Listing {
  suggest_at_a_glance(folder, typed) else suggest_in_full(folder, typed)
}

fn suggest_at_a_glance(folder: Path, typed: Str) -> Listing? {
  _lock = locks.to_read(folder)
  glance.suggest(folder, books.key_of(typed))
}

fn suggest_in_full(folder: Path, typed: Str) -> Listing {
  _lock = locks.to_settle(folder)
  var titles = open(folder, to_write: false)
    else return Listing.of(plain_tree.suggest(upgrade.open_old(folder), typed))

  search.suggest(edit titles, books.key_of(typed))
}

pub fn scan(folder: Path, typed: Str) -> Listing {
  _lock = locks.to_settle(folder)
  var titles = open(folder, to_write: false)
    else return Listing.of(plain_tree.scan(upgrade.open_old(folder), typed))

  search.scan(edit titles, books.key_of(typed))
}

pub fn find(folder: Path, typed: Str) -> Listing {
  find_at_a_glance(folder, typed) else find_in_full(folder, typed)
}

fn find_at_a_glance(folder: Path, typed: Str) -> Listing? {
  _lock = locks.to_read(folder)
  glance.find(folder, words.wanted(typed))
}

fn find_in_full(folder: Path, typed: Str) -> Listing {
  _lock = locks.to_settle(folder)
  var titles = open(folder, to_write: false)
    else return Listing.of(plain_words.find(upgrade.open_old(folder), typed))

  wanted = words.wanted(typed)
  search.find(edit titles, wanted) else search.find_by_scan(edit titles, wanted)
}

pub fn scan_words(folder: Path, typed: Str) -> Listing {
  _lock = locks.to_settle(folder)
  var titles = open(folder, to_write: false)
    else return Listing.of(plain_words.scan(upgrade.open_old(folder), typed))

  search.scan_words(edit titles, words.wanted(typed))
}

pub fn check(folder: Path) -> Report {
  _lock = locks.to_settle(folder)
  var titles = open(folder, to_write: false) else return plain_audit.check(upgrade.open_old(folder))
  audit.check(edit titles)
}

// Returns none unless the catalog is in today's format.
fn open(folder: Path, to_write: Bool) -> Nodes? { Nodes.open(try Pages.open(folder, to_write)) }
