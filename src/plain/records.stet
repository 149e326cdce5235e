// Records of any size, kept in pages under ids that don't change.
//
// Page 0 is a header. Each other page is cut into cells, and a record is a chain of them, named by
// its first cell. Cells that no record uses form one more chain, from which new records take.
//
//   header   magic (16 bytes), number of pages (4), first free cell (4)
//   cell     next cell (4), bytes used (1), data (127)
import io
import ./pager { Pager }
import ../problems { Damaged, Problem }

const magic = "best-titles v1\r\n"
const cell_size = 132
const cell_header_size = 5
const cell_room = cell_size - cell_header_size
const cells_per_page = pager.body_size / cell_size

// A cell's position in the file. Those that would be in the header don't exist, so 0 ends a chain.
pub type Id = u32
const end_of_chain: Id = 0

// The id of the first record that's ever added.
pub const first_id: Id = cells_per_page

pub type Records { pages: Pager, first_free: Id }

pub fn Records.create(take pages: Pager) -> Records {
  if pages.count > 0 { fail Problem.already_created }
  _ = pages.append()
  Records { pages, first_free: end_of_chain }
}

pub fn Records.open(take pages: Pager) -> Records {
  if pages.count == 0 { fail Problem.not_created }
  header = pages.read(0)
  if not header.starts_with(magic) { fail Damaged { detail: "the file has another format" } }

  // Without this, a file that was cut short would grow new pages where old ones are expected.
  expected = header.load_le32(magic.size)
  if pages.count != expected {
    fail Damaged { detail: "the file has {pages.count} pages, and should have {expected}" }
  }

  Records { pages, first_free: header.load_le32(magic.size + 4) }
}

// See `Pager.commit`.
pub fn Records.commit(take self) -> io.Error? {
  @pages.write(0, 0, concat([magic, u32(@pages.count).le_bytes(), @first_free.le_bytes()]))
  Records { pages, .. } = take self
  pages.commit()
}

// Adds an empty record.
pub fn Records.add(edit self) -> Id {
  if @first_free == end_of_chain { @add_free_page() }
  id = @first_free
  @first_free = @pages.read(page_of(id)).load_le32(offset_of(id))
  @write_cell(id, end_of_chain, [])
  id
}

pub fn Records.read(self, id: Id) -> List<u8> {
  var contents = List<u8>()
  @each_cell(id, (_, part) => contents.extend(part))
  contents
}

// Replaces a record's contents, in the cells that it has as far as they go.
pub fn Records.write(edit self, id: Id, contents: [u8]) {
  needed = max(contents.size.ceil_div(cell_room), 1)
  var cells = @chain(id)
  while cells.size < needed { cells.push(@add()) }
  @free(cells.split_off(needed))

  for index, cell in cells {
    next = if index + 1 < cells.size { cells[index + 1] } else { end_of_chain }
    @write_cell(cell, next, contents[index * cell_room..].first_items(cell_room))
  }
}

pub fn Records.remove(edit self, id: Id) { @free(@chain(id)) }

// Fails unless each cell is either free or in one of these records, and only once. That reads every
// page.
pub fn Records.check_cells(self, ids: [Id]) {
  var cells = if @first_free == end_of_chain { List<Id>() } else { @chain(@first_free) }
  for id in ids { cells.append(@chain(id)) }
  cells.sort()
  if cells != List.filled_by((@pages.count - 1) * cells_per_page, index => first_id + Id(index)) {
    fail Damaged { detail: "a cell is lost, or is used twice" }
  }
}

fn page_of(cell: Id) -> Size { Int(cell) / cells_per_page }
fn offset_of(cell: Id) -> Size { Int(cell) % cells_per_page * cell_size }

// Calls `visit` with each cell of a chain, and the data in it.
fn Records.each_cell(self, first: Id, visit: fn(Id, [u8])) {
  var cell = first, page = @pages.read(page_of(first))
  for _ in 0..@pages.count * cells_per_page {
    saved = page[offset_of(cell)..][..cell_size]
    used = saved[4]
    if cell < first_id or used > cell_room { fail Damaged { detail: "cell {cell} isn't valid" } }

    visit(cell, saved[cell_header_size..][..used])

    next = saved.load_le32(0)
    if next == end_of_chain { return }
    if page_of(next) != page_of(cell) { page = @pages.read(page_of(next)) }
    cell = next
  }

  fail Damaged { detail: "the chain from cell {first} never ends" }
}

fn Records.chain(self, first: Id) -> List<Id> {
  var cells = List<Id>()
  @each_cell(first, (cell, _) => cells.push(cell))
  cells
}

fn Records.write_cell(edit self, cell: Id, next: Id, part: [u8]) {
  require part.size <= cell_room

  var saved = [u8(0); cell_size]
  saved.store_le32(0, next)
  saved[4] = u8(part.size)
  saved[cell_header_size..][..part.size].copy_from(part)
  @pages.write(page_of(cell), offset_of(cell), saved)
}

// The cells will be taken again in the order given, which keeps a record's cells together.
fn Records.free(edit self, cells: [Id]) {
  for cell in reverse cells {
    @write_cell(cell, @first_free, [])
    @first_free = cell
  }
}

fn Records.add_free_page(edit self) {
  end = Id.of((@pages.count + 1) * cells_per_page) else fail Problem.too_large
  _ = @pages.append()
  @free(List.filled_by(cells_per_page, index => end - cells_per_page + Id(index)))
}
