import system { FakeDisk }
import ./pager

with Fs, Disk, FileInfo, FileControl = FakeDisk.new()

const small = Settings { places: 2, reserves: 1, threshold: 3 }

fn create() -> Nodes {
  Nodes.create(Records.create(pager.Pager.open_to_write("db", create: true)), small)
}

fn open() -> Nodes { Nodes.open(Records.open(pager.Pager.open_to_write("db"))) }

fn branch_of(count: Size) -> Node {
  emile = Book { key: "émile", title: "Émile", loans: 4 }
  :branch(Branch {
    prefix: "émile",
    count,
    exact: emile,
    children: [Child { letter: '本', id: 99 }],
    shortlist: Shortlist.of([emile], 3),
  })
}

test "the settings and the nodes read back after a commit" {
  var nodes = create()
  id = nodes.add(branch_of(3))
  expect nodes.read(id) == branch_of(3)
  _ = nodes.commit()

  again = open()
  expect again.settings == small
  expect again.read(again.root) == :leaf([]) and again.read(id) == branch_of(3)
}

test "a removed node isn't saved" {
  var nodes = create()
  id = nodes.add(branch_of(3))
  expect nodes.remove(id) == branch_of(3)
  _ = nodes.commit()
  expect open().read(id) fails Damaged { .. }
}

test "a saved shortlist for too few titles is refused" {
  var nodes = create()
  nodes.records.write(nodes.root, bytes.encode(branch_of(2)))
  expect nodes.load(nodes.root) fails Damaged { .. }
}
