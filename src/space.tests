import sim
import system { FakeDisk }

with Fs, Disk, FileInfo, FileControl = FakeDisk.new()

fn create() -> Space {
  io.make_folders("db")
  Space.create(Pages.new("db"))
}

fn reopen(take space: Space) -> Space {
  Space { pages: changed } = take space
  expect changed.commit() is none
  Space.open(Pages.open("db", to_write: true) else panic("it was committed"))
}

data Held { kind: Kind, address: Address, words: Size }

fn Held.extent(self) -> Extent { Extent { address: @address, words: room_for(@words) } }

test "every size has room in its class, and page 0 has room for every class" {
  for words in 1..40_000 {
    room = room_for(words)
    expect words <= room and room_for(room) == room
    expect chain_at(:card, words) == chain_at(:card, room)
    expect chain_at(:card, room + 1) == chain_at(:card, room) + 8
  }

  expect rest_at(:node) + 8 * (classes + 1) <= catalog_header.chains_end
}

test "what's handed out keeps its contents, and no space is lost" (steps: u8) {
  set_time_limit(120s)
  var space = create(), held = List<Held>()
  for _ in 0..steps {
    if Sim.below(3) == 0 and not held.is_empty() {
      gone = held.swap_remove(Sim.below(held.size))
      space.free(gone.kind, gone.address, gone.words)
    } else {
      kind = sim.one_of(Kind.all)
      words = 1 + sim.one_of([0, 14, 60, 200, 446, 509, 1021, 9000]) + Sim.below(4)
      address = space.allocate(kind, words)
      offset = space.pages.locate(address)
      for index in [0, words - 1] { space.pages.set_word(offset + 8 * index, u64(address)) }
      held.push(Held { kind, address, words })
    }

    if Sim.below(40) == 0 { space = reopen(space) }
  }

  space.check(held.map(each => each.extent()))
  for Held { address, words, .. } in held {
    offset = space.pages.locate(address)
    expect space.pages.word(offset) == address
    expect space.pages.word(offset + 8 * (words - 1)) == address
  }
}

test "what's given back is used again" {
  var space = create()
  words = each(3, 100, 2000)
  address = space.allocate(:card, words)
  space.free(:card, address, words)
  space = reopen(space)
  expect space.allocate(:card, words) == address
}

test "space that's lost, used twice or chained in a loop is found" {
  var space = create()
  extent = Extent { address: space.allocate(:node, 3), words: 3 }
  space.check([extent])
  expect space.check([]) fails Damaged { .. }
  expect space.check([extent, extent]) fails Damaged { .. }
  for _ in 0..2 { space.free(:node, extent.address, 3) }
  expect space.check([]) fails Damaged { .. }
}
