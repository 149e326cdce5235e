// The storage engine's front door. A catalog is a folder, and each call here is one transaction.
import io
import ./plain/audit
import ./books { Book, Change, Refusal, Title }
import ./plain/nodes { Nodes }
import ./plain/pager { Pager }
import ./plain/records { Records }
import ./plain/tree
import ./catalog_settings { Settings }
import ./problems { Damaged, Problem }
import ./reports { Report }

// The change at this position was refused, and so none was made.
pub data Refused { index: Size, title: Title, reason: Refusal }

// A commit that counts. If `still_in_journal` has a cause, the next commit finishes its copying.
pub data Committed { still_in_journal: io.Error? }

pub fn create(folder: Path, settings: Settings) -> Committed {
  store = Records.create(Pager.open_to_write(folder, create: true))
  Committed { still_in_journal: Nodes.create(store, settings).commit() }
}

// Makes these changes in order, and all or none of them.
pub fn commit(folder: Path, changes: [Change]) -> Committed {
  claim before Nodes.commit(_) { tree.apply never failed }

  var titles = open(() => Pager.open_to_write(folder))
  for index, change in changes {
    tree.apply(edit titles, change) catch Refusal(reason) {
      fail Refused { index, title: change.title, reason }
    }
  }

  Committed { still_in_journal: titles.commit() }
}

pub fn suggest(folder: Path, typed: Str) -> List<Book> { tree.suggest(open_to_read(folder), typed) }
pub fn scan(folder: Path, typed: Str) -> List<Book> { tree.scan(open_to_read(folder), typed) }
pub fn check(folder: Path) -> Report { audit.check(open_to_read(folder)) }

fn open_to_read(folder: Path) -> Nodes { open(() => Pager.open_to_read(folder)) }

fn open(open_pages: fn() -> Pager fails io.Error | Damaged) -> Nodes {
  pages = open_pages() catch io.Error { reason: :missing, .. } { fail Problem.not_created }
  Nodes.open(Records.open(pages))
}
