// Takes a batch through the trees. Its changes are made in order until their refills go over a
// budget (refill_cost.stet), and then the rest are made from the bottom up (reordering.stet).
import ./batch { Batch }
import ./books { Action, Refusal }
import ./nodes { Nodes }
import ./refill_cost { Budget, usual_patience }
import ./reordering
import ./routes { Routes }
import ./title_tree
import ./word_tree { LongTitles }

// Makes a batch's changes from this offset on, as if in order. If this fails, the tree may be half
// changed, and mustn't be committed.
pub fn apply(edit tree: Nodes, batch: Batch, start: Size = 0, patience: Size = usual_patience) {
  claim if succeeds {
    title_tree.apply never failed and Action.loans_after never failed
  }

  budget = tree.refill_cost.budget_for(batch.count, patience)
  rest = apply_in_order(edit tree, batch, start, budget) else return
  reordered = reordering.bottom_up(edit tree, batch, rest)
  _ = apply_in_order(edit tree, reordered, 0, budget: none)
}

// Stops early if the refills go over the budget, and then returns the next change's offset.
fn apply_in_order(edit tree: Nodes, batch: Batch, start: Size, budget: Budget?) -> Size? {
  claim if succeeds {
    title_tree.apply never failed and Action.loans_after never failed
  }

  claim if succeeds and budget is none { result is none }

  var group = Routes.new(batch), single = Routes.new(batch), offset = start
  var long = LongTitles.new()
  while offset < batch.bytes.size {
    group.find(edit tree, offset, routes.group_size)
    reshapings = copy tree.reshapings
    for planned in group.routes {
      if budget is some(allowed) and tree.refill_cost.is_over(allowed) { return offset }

      // Once a node has moved, the rest of the group's routes may be wrong.
      is_stale = tree.reshapings != reshapings
      if is_stale { single.find(edit tree, offset, 1) }
      (route, steps) = if is_stale {
        (single.routes[0], single.steps[..])
      } else {
        (planned, group.steps[..])
      }

      change = batch.item(offset)
      title_tree.apply(edit tree, edit long, change, route, steps) catch Refusal(reason) {
        fail batch.refused(offset, reason)
      }

      offset = change.end
    }
  }

  none
}
