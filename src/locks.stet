// The lock on a catalog's folder, which readers share and a writer has alone. It's held until it's
// dropped. Unless it's for `create`, a missing folder fails as `not_created`.
import io
import ./journal { Journal }
import ./problems { Damaged, Problem }

pub fn to_create(folder: Path) -> io.Lock {
  io.make_folders(folder)
  io.lock("{folder}/")
}

pub fn to_write(folder: Path) -> io.Lock { if_created(() => io.lock("{folder}/")) }

pub fn to_read(folder: Path) -> io.Lock { if_created(() => io.lock("{folder}/", shared: true)) }

// Like `to_read`, but if the latest commit is in doubt, it first saves that again as a writer
// would, so that nothing is shown that a power cut could take back. If it can't write, it leaves
// `Pages.open` to judge whether the commit is safe to show.
pub fn to_settle(folder: Path) -> io.Lock {
  if_created(() => {
    lock = to_read(folder)
    if not journal.is_in_doubt(folder) { return lock }
    _ = take lock
    exclusive = to_write(folder)
    _ = Journal.open(folder, to_write: true) catch io.Error {
      reason: :denied | :read_only | :full,
      ..,
    } | Problem(:cant_keep_access) {}

    exclusive
  })
}

fn if_created(take_lock: fn() -> io.Lock fails io.Error | Damaged | Problem) -> io.Lock {
  take_lock() catch io.Error { reason: :missing, .. } { fail Problem.not_created }
}
