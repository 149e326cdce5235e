import system { FakeDisk }

with Fs, Disk, FileInfo, FileControl = FakeDisk.new()

fn create() -> Records { Records.create(Pager.open_to_write("db", create: true)) }
fn open() -> Records { Records.open(Pager.open_to_write("db")) }

// Sizes around the end of a cell, and one that takes several pages.
table Length | size: Size {
  empty      | 0
  almost_one | cell_room - 1
  one        | cell_room
  just_over  | cell_room + 1
  pages      | 9000
}

type Slot = Int where 0 <= it < 3
type Step = write(Slot, Length, u8) | remove(Slot) | reopen

test "records act as a plain map does" (steps: List<Step>) {
  var records = create(), model = Map<Slot, (Id, List<u8>)>()
  for step in steps {
    match step {
      :write(slot, length, seed) => {
        id = if model.get(slot) is some(held) { held.0 } else { records.add() }
        contents = List.filled_by(length.size, at => u8.wrap(at + seed))
        records.write(id, contents)
        model[slot] = (id, contents)
      }
      :remove(slot) => if model.swap_remove(slot) is some(held) { records.remove(held.0) }
      :reopen => {
        expect records.commit() is none
        records = open()
      }
    }

    for _, (id, contents) in model { expect records.read(id) == contents }
    records.check_cells(model.map((_, held) => held.0))
  }
}

test "the cells of a record that's removed or shrunk are used again" {
  var records = create()
  first = records.add()
  expect first == first_id
  records.write(first, List.filled(9000, u8(1)))
  count = records.pages.count

  if each(true, false) { records.remove(first) } else { records.write(first, [1]) }
  records.write(records.add(), List.filled(9000, u8(2)))
  expect records.pages.count == count
}

test "a file is created once, and can't be opened before that" {
  _ = Pager.open_to_write("db", create: true)
  expect open() fails Problem.not_created
  _ = create().commit()
  expect create() fails Problem.already_created
}

test "a file that was cut short is refused" {
  var records = create()
  _ = records.add()
  _ = records.commit()
  io.save("db/pages", io.read("db/pages")[..pager.page_size])
  expect open() fails Damaged { detail: "the file has 1 pages, and should have 2" }
}

test "a chain that loops is refused" {
  var records = create()
  id = records.add()
  records.write_cell(id, id, [])
  expect records.read(id) fails Damaged { .. }
}
