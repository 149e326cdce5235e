// Rewrites a batch as one that leaves the same books with the same counts, and needs few refills.
//
// Changes to different books can be made in any order. From the top down, each takes a book off the
// lists, and the refill brings in just the books that go next. From the bottom up, a list only
// loses books that it had at the start, and those go last.
import ./batch { Batch, Refused }
import ./books { Action, Loans, Refusal }
import ./cards
import ./nodes { Nodes, Reader }
import ./routes { Routes }
import ./search

// A change, with the count that its book has before any of them, or none if it isn't there.
data Line { offset: Size, text: [u8], loans: Loans? }

// Returns the sum of each book's changes from this offset on, with the lowest ranked book's first.
// If any would be refused, it fails with the earliest, just as making them in order would.
pub fn bottom_up(edit tree: Nodes, batch: Batch, start: Size) -> Batch {
  claim if succeeds { Action.loans_after never failed }

  // The sort is stable, so each book's changes stay in order.
  var lines = looked_up(edit tree, batch, start)
  lines.sort_with((first, second) => if first.loans != second.loans {
    (first.loans else -1) > (second.loans else -1)
  } else {
    cards.is_before(first.text, second.text)
  })

  var summed = Batch.new(), earliest: Refused? = none, end = lines.size
  while end > 0 {
    invariant earliest is not none or Action.loans_after never failed

    var first = end - 1
    while first > 0 and cards.is_same(lines[first - 1].text, lines[first].text) { first -= 1 }
    add_sum(edit summed, batch, lines[first..end]) catch refused {
      if earliest is not some(other) or refused.offset < other.offset { earliest = refused }
    }

    end = first
  }

  if earliest is some(refused) { fail refused }
  summed
}

fn looked_up(edit tree: Nodes, batch: Batch, start: Size) -> List<Line> {
  from batch

  var lines = List<Line>(), group = Routes.new(batch), offset = start
  while offset < batch.bytes.size {
    group.find(edit tree, offset, routes.group_size)
    for route in group.routes {
      (change, step) = (batch.item(offset), group.steps[route.step])
      node = tree.node_at(step.address, step.offset)
      index = search.find_loose(edit tree, node, change.card.text, route.guess)
      loans: Loans? = if index is some(at) { tree.loans(tree.get(node, :loose, at)) } else { none }
      lines.push(Line { offset, text: change.card.text, loans })
      offset = change.end
    }
  }

  lines
}

// Adds what one book's changes come to. If it's added again, it takes its latest spelling.
fn add_sum(edit summed: Batch, batch: Batch, own: [Line]) {
  claim if succeeds { Action.loans_after never failed }

  var loans = own[0].loans, card = batch.item(own[0].offset).card, is_added = false
  for line in own {
    change = batch.item(line.offset)
    loans = change.action.loans_after(loans) catch reason {
      fail batch.refused(line.offset, reason)
    }

    if change.action is :add(_) { (card, is_added) = (change.card, true) }
  }

  if own[0].loans is not none and (is_added or loans is none) { summed.add_card(:withdraw, card) }
  if loans is some(count) {
    summed.add_card(if is_added { :add(count) } else { :correct(count) }, card)
  }
}
