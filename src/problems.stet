// The ways in which a catalog's files can let a command down.
import io

// The files don't hold what was written to them.
pub data Damaged { detail: Text }

// The journal could be neither saved nor taken back, so the commit may or may not count.
pub data InDoubt { cause: io.Error }

pub type Problem =
  | not_created
  | already_created
  | too_large         // the change wouldn't fit in the file, or in one node
  | unsettled         // the latest commit may not be on the disk, and this run can't save it
  | cant_keep_access  // a journal that this run made would change who may use the catalog
