// Opens a catalog in any of its three formats, and checks it first where a write calls for that.
//
//   format   how it's told                  read by            upgraded by a change, which
//   first    it has no `pages.journal`      the plain engine   copies its tree (upgrade.stet)
//   second   its journal names no ledger    today's engine     starts its ledger
//   today's  its journal names a ledger     today's engine
//
// In every format, the whole catalog is checked
// - before an interrupted commit is finished. An old journal that was put back looks just like one
//   that a crash left, and only a check can show that the pages are newer.
// - before an upgrade, so that the new ledger doesn't vouch for damage that a check can find.
import io
import ./audit
import ./locks
import ./nodes { Nodes }
import ./pages { Pages }
import ./plain/audit as plain_audit
import ./plain/nodes as plain
import ./plain/pager { Pager }
import ./plain/records { Records }
import ./problems { Damaged, Problem }
import ./upgrade

// Locks the catalog, and returns the answer of whichever function suits its format.
pub fn read<R: Owned, E>(
  folder: Path,
  first_format: fn(plain.Nodes) -> R fails E,
  later_format: fn(edit Nodes) -> R fails E,
) -> R {
  _lock = locks.to_settle(folder)
  var titles =
    open_later_format(folder, to_write: false) else return first_format(open_first_format(folder))

  later_format(edit titles)
}

// Returns the catalog with no commit unfinished. If it's in an earlier format, the caller's commit
// upgrades it. The caller has to hold the folder's lock, here and in `to_create`.
pub fn to_change(folder: Path) -> Nodes {
  // No page is cut off from a catalog that hasn't passed a check, in any format.
  claim before io.File.resize(_, _) { audit.check returned _ or plain_audit.check returned _ }
  claim before upgrade.converted(_, _) { plain_audit.check returned _ }

  var titles = open_later_format(folder, to_write: true)
    else return upgrade.converted(folder, check_and_finish_first_format(folder))

  is_second_format = titles.space.pages.lacks_ledger()
  if is_second_format or titles.space.pages.is_unfinished { check_and_finish(edit titles) }
  titles
}

// Returns blank pages for a new catalog. If the folder has one already, this finishes any commit of
// it that was cut short, and fails.
pub fn to_create(folder: Path) -> Pages {
  claim before Pager.open_to_write(_, _) {
    plain_audit.check returned _ or last pager.is_unfinished returned false
  }

  var found = open_later_format(folder, to_write: true)
  if edit found is some(titles) {
    if titles.space.pages.is_unfinished { check_and_finish(edit titles) }
    fail Problem.already_created
  }

  if pager.is_unfinished(folder) {
    _ = check_and_finish_first_format(folder) catch Problem.not_created {
      fail Damaged { detail: "the file of pages is missing" }
    }
  }

  // This makes `pages` if it's missing. An empty one, as a failed `create` leaves, is no catalog.
  if Pager.open_to_write(folder, create: true).count > 0 { fail Problem.already_created }
  Pages.new(folder)
}

// Opens a catalog in the second format or in today's. Returns none if the folder has neither.
fn open_later_format(folder: Path, to_write: Bool) -> Nodes? {
  Nodes.open(try Pages.open(folder, to_write))
}

fn open_first_format(folder: Path) -> plain.Nodes {
  saved = Pager.open_to_read(folder) catch io.Error { reason: :missing, .. } {
    fail Problem.not_created
  }

  plain.Nodes.open(Records.open(saved))
}

// Checks the whole catalog, and then finishes any commit that was cut short.
fn check_and_finish(edit titles: Nodes) {
  _ = audit.check(edit titles)
  if titles.space.pages.is_unfinished { titles.space.pages.recover() }
}

// The same for the first format, whose journal mustn't outlive its pages. Returns the catalog.
fn check_and_finish_first_format(folder: Path) -> plain.Nodes {
  claim before Pager.open_to_write(_, _) { plain_audit.check returned _ }
  claim if succeeds { plain_audit.check returned _ }

  titles = open_first_format(folder)
  _ = plain_audit.check(titles)
  _ = Pager.open_to_write(folder)  // Opening it to write is what finishes the commit.
  titles
}
