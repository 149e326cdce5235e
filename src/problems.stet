// The ways in which a catalog's files can let a command down.
import io

// The files don't hold what was written to them.
pub data Damaged { detail: Text }

// The journal could be neither saved nor taken back, so the commit may or may not count.
pub data InDoubt { cause: io.Error }

// A catalog is `unsettled` if its latest commit may not be on the disk, and this run can't save it.
// A run `cant_keep_access` if a journal that it made would change who may use the catalog.
pub type Problem = not_created | already_created | out_of_ids | unsettled | cant_keep_access
