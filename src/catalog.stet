// The storage engine's front door. A catalog is a folder, and each call here is one transaction.
// opening.stet says what becomes of a catalog in an earlier format.
import io
import ./applying
import ./audit
import ./batch { Batch }
import ./books
import ./bulk
import ./catalog_settings { Settings }
import ./glance
import ./halving
import ./indexing
import ./listing { Listing }
import ./locks
import ./nodes { Nodes }
import ./opening
import ./pages { Pages }
import ./plain/audit as plain_audit
import ./plain/tree as plain_tree
import ./plain/words as plain_words
import ./reports { Report }
import ./search
import ./words

// A commit that counts. If `still_in_journal` has a cause, the next commit finishes its copying.
pub data Committed { still_in_journal: io.Error? }

pub fn create(folder: Path, settings: Settings) -> Committed {
  claim if succeeds { Pages.commit returned _ } else { Pages.commit never returned _ }

  _lock = locks.to_create(folder)
  Committed { still_in_journal: Nodes.create(opening.to_create(folder), settings).commit() }
}

// Makes these changes in order, and all or none of them.
pub fn commit(folder: Path, changes: Batch) -> Committed {
  claim before Nodes.commit(_) {
    bulk.load returned _ and applying.apply returned _ and applying.apply never failed
  }

  // The books of a first load are indexed in the same commit.
  claim before applying.apply(_, _, start) {
    start == 0 or indexing.index_first_load returned _ or Nodes.is_indexed returned false
  }

  claim if succeeds { Pages.commit returned _ } else { Pages.commit never returned _ }

  _lock = locks.to_write(folder)
  var titles = opening.to_change(folder)
  start = bulk.load(edit titles, changes)
  if start == 0 {
    titles.space.pages.reserve_for(changes.count)
  } else if titles.is_indexed() {
    indexing.index_first_load(edit titles)
  }

  applying.apply(edit titles, changes, start)
  Committed { still_in_journal: titles.commit() }
}

// Makes the catalog keep shortlists for words too, unless it does already.
pub fn index(folder: Path) -> Committed {
  claim before Nodes.commit(_) {
    indexing.index_all returned _ or last Nodes.is_indexed returned true
  }

  claim before indexing.index_all(_) { last Nodes.is_indexed returned false }
  claim if succeeds { Pages.commit returned _ } else { Pages.commit never returned _ }

  _lock = locks.to_write(folder)
  var titles = opening.to_change(folder)
  if not titles.is_indexed() { indexing.index_all(edit titles) }
  Committed { still_in_journal: titles.commit() }
}

// Replaces every book's count with half of it, rounded down.
pub fn halve(folder: Path) -> Committed {
  claim before Nodes.commit(_) { halving.halve_all returned _ }
  claim halving.halve_all.calls.size <= 1
  claim if succeeds { Pages.commit returned _ } else { Pages.commit never returned _ }

  _lock = locks.to_write(folder)
  var titles = opening.to_change(folder)
  halving.halve_all(edit titles)
  Committed { still_in_journal: titles.commit() }
}

pub fn suggest(folder: Path, typed: Str) -> Listing {
  key = books.key_of(typed)
  at_a_glance(folder, () => glance.suggest(folder, key)) else opening.read(
    folder,
    first_format: titles => Listing.of(plain_tree.suggest(titles, typed)),
    later_format: (edit titles) => search.suggest(edit titles, key),
  )
}

pub fn scan(folder: Path, typed: Str) -> Listing {
  opening.read(
    folder,
    first_format: titles => Listing.of(plain_tree.scan(titles, typed)),
    later_format: (edit titles) => search.scan(edit titles, books.key_of(typed)),
  )
}

pub fn find(folder: Path, typed: Str) -> Listing {
  wanted = words.wanted(typed)
  at_a_glance(folder, () => glance.find(folder, wanted))
    else opening.read(
      folder,
      first_format: titles => Listing.of(plain_words.find(titles, typed)),
      later_format: (edit titles) => {
        search.find(edit titles, wanted) else search.find_by_scan(edit titles, wanted)
      },
    )
}

pub fn scan_words(folder: Path, typed: Str) -> Listing {
  opening.read(
    folder,
    first_format: titles => Listing.of(plain_words.scan(titles, typed)),
    later_format: (edit titles) => search.scan_words(edit titles, words.wanted(typed)),
  )
}

pub fn check(folder: Path) -> Report {
  opening.read(
    folder,
    first_format: titles => plain_audit.check(titles),
    later_format: (edit titles) => audit.check(edit titles),
  )
}

// Tries the quick reader, which gives up on anything but a sound catalog in today's format.
fn at_a_glance(folder: Path, answer: fn() -> Listing?) -> Listing? {
  _lock = locks.to_read(folder)
  answer()
}
