// Decides when a batch's refills have cost so much that the rest of it should be reordered.
//
// The cost is counted in entries read, and not in time, so a batch always takes the same course.

// Refills read about this many entries in the time that it takes to reorder one change.
pub const usual_patience = 24

// However short a batch is, its refills may take about a millisecond.
const grace_changes = 8000

// About how many entries have been read to refill lists.
pub type RefillCost { pub readonly entries: Size = 0 }

pub fn RefillCost.new() -> RefillCost { RefillCost {} }

// A refill reads each of the node's loose books once. It then merges in each child's list in turn,
// and each merge goes through about as many entries as the new list has.
pub fn RefillCost.add_refill(edit self, loose: Size, children: Size, listed: Size) {
  @entries += loose + children * listed
}

// A leaf has no list, so its parent's refill has to read all its books.
pub fn RefillCost.add_leaf(edit self, books: Size) { @entries += books }

pub type Budget { max_entries: Int }

// From now on, refills may cost as much as reordering this many changes would.
pub fn RefillCost.budget_for(self, changes: Size, patience: Size) -> Budget {
  Budget { max_entries: @entries + patience * (changes + grace_changes) }
}

pub fn RefillCost.is_over(self, budget: Budget) -> Bool { @entries > budget.max_entries }
