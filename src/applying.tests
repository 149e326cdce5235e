import io
import random
import system { FakeDisk }
import ./audit
import ./batch { Refused }
import ./books { Change }
import ./bulk
import ./catalog_settings { Settings }
import ./indexing
import ./listing { Listing }
import ./packing
import ./pages { Pages }
import ./pairs { Pair }
import ./plain/tree as plain_tree
import ./search

with Fs, Disk, FileInfo, FileControl = FakeDisk.new()

test "changes whose routes are found together give the plain tree's answers" {
  set_time_limit(120s)
  settings = Settings { places: each(1, 3), reserves: each(0, 2), threshold: each(2, 7, 20) }
  var rng = pairs.rng_for(settings)
  var pair = Pair.new(settings)
  for round in 0..20 {
    var changes = Batch.new()
    for _ in 0..rng.below(3 * routes.group_size) {
      change = pair.random_change(edit rng, 0, is_growing: round < 12)
      changes.add(change)
      plain_tree.apply(edit pair.plain, change)
    }

    apply(edit pair.fast, changes)
    pair = pair.reopened()
    pair.expect_same_contents()
  }
}

type Order = top_down | up_then_down | zigzag | by_title | shuffled
type Lowering = reset | halved | withdrawn | raised_first | added_again

fn Order.arranged(self, take ranked: List<Change>) -> List<Change> {
  size = ranked.size
  var rng = random.new(1)
  match self {
    :top_down => {}
    :up_then_down => {
      ranked[size / 2..].reverse()
      ranked = ranked[size / 2..] + ranked[..size / 2]
    }
    :zigzag => return List.filled_by(size, at => ranked[if at % 2 == 0 { at } else { size - at }])
    :by_title => ranked.sort_by(change => change.title[..])
    :shuffled => rng.shuffle(edit ranked)
  }

  ranked
}

fn Lowering.actions(self, loans: Int) -> List<Action> {
  match self {
    :reset => [:correct(0)]
    :halved => [:correct(loans / 2)]
    :withdrawn => [:withdraw]
    :raised_first => [:correct(9000), :correct(0)]
    :added_again => [:withdraw, :add(9000), :withdraw]
  }
}

// Each book has a first letter of its own, so that a refill of the root reads them all.
test "however a batch is ordered, its refills read a limited number of entries for each line" {
  set_time_limit(120s)
  size = 2000
  (places, reserves, is_indexed) = each((10, 4, false), (20, 0, false), (1, 0, true))
  (order, lowering, step) = (each(Order.all), each(Lowering.all), each(0, 1))
  ranked = List.filled_by(size, rank => Change {
    title: "{Char.of(u32(0x4e00 + rank * (1 + 6 * step) % size)) else panic("CJK")}",
    action: :add(1 + step * (size - rank)),
  })

  io.make_folders("fast")
  var tree = Nodes.create(Pages.new("fast"), Settings { places, reserves, threshold: 32 })
  _ = bulk.load(edit tree, Batch.of(ranked))
  if is_indexed { indexing.index_all(edit tree) }
  var changes = Batch.new()
  for Change { title, action } in order.arranged(ranked) {
    :add(loans) = action else panic("they're all adds")
    for lowered in lowering.actions(loans) { changes.add(Change { title, action: lowered }) }
  }

  apply(edit tree, changes)
  expect tree.refill_cost.entries <= 250 * changes.count
  expect audit.check(edit tree).titles
    == if lowering is :withdrawn | :added_again { 0 } else { size }
}

test "a batch that's reordered leaves the plain tree's books, or is refused at the same change" {
  set_time_limit(120s)
  settings = Settings { places: each(1, 3), reserves: each(0, 2), threshold: each(2, 7) }
  least_loans = each(0, packing.many_loans - 3)
  var rng = pairs.rng_for(settings, least_loans)
  var pair = Pair.new(settings)
  if each(true, false) { indexing.index_all(edit pair.fast) }
  for round in 0..12 {
    pair = pair.reopened()
    var changes = Batch.new(), expected: Refused? = none
    for _ in 0..rng.below(3 * routes.group_size) {
      change = pair.random_change(edit rng, least_loans, is_growing: round % 4 < 3)
      changes.add(change)
      plain_tree.apply(edit pair.plain, change)
    }

    // Several of these are refused, and the first has to be the one that's reported.
    var spoiled = copy changes
    for _ in 0..8 {
      title = pair.random_text(edit rng)
      is_there = plain_tree.scan(pair.plain, title).any(book => book.key == books.key_of(title))
      reason: Refusal = if is_there { :already_added } else { :unknown_title }
      if expected is none {
        expected = Refused { offset: spoiled.bytes.size, title, reason }
      }

      spoiled.add(Change { title, action: if is_there { :add(1) } else { :loan } })
    }

    var other = pairs.open_committed()
    var reported: Refused? = none
    apply(edit other, spoiled, patience: 0) catch Refused(refused) { reported = refused }
    expect reported == expected

    apply(edit pair.fast, changes, patience: 0)
    expect search.scan(edit pair.fast, "") == Listing.of(plain_tree.scan(pair.plain, ""))
    pair.expect_same_suggestions(pair.random_text(edit rng))
    _ = audit.check(edit pair.fast)
  }
}
