import system { FakeDisk }
import ../books { Change }
import ./nodes { Child }
import ./records { Records }
import ./shortlist { Shortlist }
import ./tree
import ./pager

with Fs, Disk, FileInfo, FileControl = FakeDisk.new()

// The root is a branch, with a leaf for each of a, b and c.
fn sound_tree() -> Nodes {
  store = Records.create(pager.Pager.open_to_write("db", create: true))
  var titles = Nodes.create(store, Settings { places: 2, reserves: 0, threshold: 3 })
  for title in ["a", "b", "c"] { tree.apply(edit titles, Change { title, action: :add(1) }) }
  titles
}

// Returns what a check says after the root has been spoiled.
fn fault_after(spoil: fn(edit Branch)) -> Text {
  var titles = sound_tree()
  :branch(root) = titles.read(titles.root) else panic("the root should be busy")
  var spoiled = copy root
  spoil(edit spoiled)
  titles.put(copy titles.root, :branch(spoiled))
  _ = check(titles) catch Damaged(damage) { return damage.detail }
  "no fault"
}

fn list_of(titles: [Str]) -> Shortlist {
  Shortlist.of(titles.map(title => Book { key: title, title, loans: 1 }), 2)
}

test "a sound tree passes" {
  expect check(sound_tree())
    == Report { titles: 3, shortlists: [BusyPrefix { prefix: "", covered: 3, listed: 2 }] }
}

test "a wrong shortlist is found" {
  expect fault_after((edit root) => root.shortlist = list_of(["a", "c", "d"]))
    == `"" has the wrong books listed`
  expect fault_after((edit root) => root.shortlist = list_of(["a", "b"]))
    == `"" has a shortlist of the wrong length`
}

test "a wrong shape is found" {
  expect fault_after((edit root) => root.count += 1) == `"" has the wrong count of titles`
  expect fault_after((edit root) => root.children.reverse()) == `"" has its letters out of order`
  expect fault_after((edit root) => root.children[2].letter = 'd') == `"c" is in the wrong place`
  expect fault_after((edit root) => root.children[0] = Child {
    letter: 'a',
    id: records.first_id + 1,
  }) == `"" is in the wrong place`
}

test "a node that nothing leads to is found" {
  var titles = sound_tree()
  _ = titles.add(:leaf([]))
  expect check(titles) fails Damaged { .. }
}
