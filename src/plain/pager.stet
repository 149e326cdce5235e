// A file of checksummed pages, which are changed together through a journal.
//
// A commit saves its pages as the file `journal`, which appears whole or not at all. That's the
// moment when it counts. It then copies them into the file `pages`, and removes the journal. If
// that's cut short, readers look at the journal first, and the next writer finishes the copy.
import bytes { Bytes }
import crc
import io
import ../problems { Damaged, InDoubt }

pub const page_size = 4096
const checksum_size = 4
pub const body_size = page_size - checksum_size

// What a page holds, without its checksum.
pub type Body = List<u8> where it.size == body_size

// The pages that a commit changes, and the number that the file had before it.
data Journal { old_count: Size, changed: Map<Size, Body> = Map() }
Journal is Bytes { is_saved = true }

// The caller has to hold the folder's lock for as long as it has this. Changes stay in memory until
// `commit`.
pub type Pager { folder: Path, file: io.File, journal: Journal, pub readonly count: Size }

// Writes nothing, so it also works on a full disk, and beside other readers.
pub fn Pager.open_to_read(folder: Path) -> Pager {
  claim never uses io.File.write_at

  file = io.open("{folder}/pages")
  journal = load_journal(folder) else Journal { old_count: count_pages(file) }
  count = journal.new_count()
  Pager { folder, file, journal, count }
}

// Finishes any commit that was cut short.
pub fn Pager.open_to_write(folder: Path, create: Bool = false) -> Pager {
  claim before io.File.write_at(_, _, _) { io.sync_parent returned _ }

  if create { io.make_folders(folder) }
  file = io.open_to_write("{folder}/pages", create)
  if load_journal(folder) is some(unfinished) { checkpoint(folder, file, unfinished) }
  count = count_pages(file)
  Pager { folder, file, journal: Journal { old_count: count }, count }
}

// Returns true if a commit was cut short.
pub fn is_unfinished(folder: Path) -> Bool { load_journal(folder) is not none }

pub fn Pager.read(self, number: Size) -> Body {
  if @journal.changed.get(number) is some(body) { return body }
  page = @file.read_exact(number * page_size, page_size)
    else fail Damaged { detail: "page {number} is missing" }

  unsealed(page, number) else fail Damaged { detail: "page {number} has the wrong checksum" }
}

// Overwrites part of a page. A page that this leaves as it was stays out of the journal.
pub fn Pager.write(edit self, number: Size, at: Size, part: [u8]) {
  require at + part.size <= body_size

  if edit @journal.changed.get(number) is some(changed) {
    changed[at..at + part.size].copy_from(part)
    return
  }

  var body = @read(number)
  if body[at..at + part.size] == part { return }
  body[at..at + part.size].copy_from(part)
  @journal.changed[number] = body
}

// Adds a page of zeros, and returns its number.
pub fn Pager.append(edit self) -> Size {
  number = @count
  @journal.changed[number] = List.filled(body_size, u8(0))
  @count += 1
  number
}

// Makes the changes durable. If they couldn't then be copied out of the journal, this returns why.
// That isn't a failure, since the commit counts, and a caller who tried again would repeat it.
pub fn Pager.commit(take self) -> io.Error? {
  // No page is overwritten, and no change is reported as done, until the journal is on the disk.
  claim before io.File.write_at(_, _, _) { io.save returned _ }
  claim before io.File.resize(_, _) { io.save returned _ }
  claim if succeeds { (old @journal.changed.size) == 0 or io.save returned _ }

  if @journal.changed.size == 0 { return none }
  io.save("{@folder}/journal", sealed(bytes.encode(@journal), 0)) catch cause {
    // A save can fail after the file has its name.
    io.remove("{@folder}/journal") catch _ { fail InDoubt { cause } }
    fail cause
  }

  checkpoint(@folder, @file, @journal) catch cause { return cause }
  none
}

// Copies the journal's pages into the file. It's safe to repeat this.
fn checkpoint(folder: Path, file: io.File, journal: Journal) {
  claim before io.remove(_, _) { last io.File.sync returned _ }

  // After a failed sync, a block that was new to the file may never be saved unless it's cut off.
  file.resize(journal.old_count * page_size)
  for number, body in journal.changed { file.write_at(number * page_size, sealed(body, number)) }
  file.sync()

  // If a power cut brings the journal back, it's just copied again. The next commit replaces it
  // durably before it changes a page.
  io.remove("{folder}/journal", durable: false)
}

// Only a commit that's still in the journal can leave part of a page.
fn count_pages(file: io.File) -> Size {
  size = file.size()
  if size % page_size != 0 {
    fail Damaged { detail: "the file ends in the middle of a page" }
  }

  size / page_size
}

fn load_journal(folder: Path) -> Journal? {
  saved = io.read("{folder}/journal") catch io.Error { reason: :missing, .. } { return none }

  // Its writer may have been killed before its name reached the disk. Nobody may act on it or show
  // it while a power cut could still take it back.
  io.sync_parent("{folder}/journal")
  body = unsealed(saved, 0) else fail Damaged { detail: "the journal has the wrong checksum" }
  bytes.try_decode<Journal>(body) else fail Damaged { detail: "the journal can't be read" }
}

fn Journal.new_count(self) -> Size {
  @old_count + @changed.count((number, _) => number >= @old_count)
}

// The checksum starts from the page's number, to catch a page that was written in the wrong place.
fn checksum(body: [u8], number: Size) -> u32 { crc.crc32c(u32.wrap(number), body) }

fn sealed(take body: List<u8>, number: Size) -> List<u8> {
  sum = checksum(body, number)
  body.put_le32(sum)
  body
}

fn unsealed(take saved: List<u8>, number: Size) -> List<u8>? {
  size = try Size.of(saved.size - checksum_size)
  if saved.le32(size) != checksum(saved[..size], number) { return none }
  saved.truncate(size)
  saved
}
