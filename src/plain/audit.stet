// Reads a whole catalog, and tests every rule about what's stored. It works out each shortlist
// again by sorting, and uses none of the code that keeps them up.
import ../books { Book, ranks_before }
import ./nodes { Branch, Nodes }
import ./records { Id }
import ../catalog_settings { Settings }
import ../problems { Damaged }
import ../reports { BusyPrefix, Report }

type Walk { ids: List<Id>, shortlists: List<BusyPrefix> = [] }

// Fails with the first fault that it finds. The report's prefixes are in text order.
pub fn check(tree: Nodes) -> Report {
  var walk = Walk { ids: [records.first_id] }
  covered = walk.visit(tree, tree.root, "")
  for i in 1..covered.size {
    ensure(covered[i - 1].key < covered[i].key, covered[i].key, "is out of order")
  }

  for book in covered {
    ensure(book.key == books.key_of(book.title), book.key, "is the wrong key")
  }

  tree.records.check_cells(walk.ids)
  Report { titles: covered.size, shortlists: walk.shortlists.sorted_by(busy => busy.prefix[..]) }
}

fn ensure(holds: Bool, prefix: Str, fault: Str) {
  if not holds { fail Damaged { detail: "\"{prefix}\" {fault}" } }
}

// Returns the books of a node, in the order that they're stored. `path` is what leads to it.
fn Walk.visit(edit self, tree: Nodes, id: Id, path: Str) -> List<Book> {
  @ids.push(id)
  match tree.read(id) {
    :leaf(held) => {
      ensure(held.size < tree.settings.threshold, path, "is busy, but has no shortlist")
      ensure(held.size > 0 or id == tree.root, path, "has no books")
      for book in held {
        ensure(book.key.starts_with(path), book.key, "is in the wrong place")
      }

      held
    }
    :branch(branch) => {
      // Paths grow on the way down, so this also stops a walk that has gone in a circle.
      ensure(branch.prefix.starts_with(path), branch.prefix, "is in the wrong place")
      var covered = List<Book>()
      if branch.exact is some(book) {
        ensure(book.key == branch.prefix, book.key, "is in the wrong place")
        covered.push(book)
      }

      for child in branch.children {
        covered.append(@visit(tree, child.id, "{branch.prefix}{child.letter}"))
      }

      check_branch(branch, covered, tree.settings)
      listed = branch.shortlist.books.size
      @shortlists.push(BusyPrefix { prefix: branch.prefix, covered: covered.size, listed })
      covered
    }
  }
}

fn check_branch(branch: Branch, covered: [Book], settings: Settings) {
  Branch { prefix, children, shortlist, .. } = branch
  ensure(branch.count == covered.size, prefix, "has the wrong count of titles")
  ensure(covered.size >= settings.threshold, prefix, "has a shortlist for too few titles")
  ensure(branch.exact is not none or children.size > 1, prefix, "is shorter than its books share")
  for i in 1..children.size {
    ensure(children[i - 1].letter < children[i].letter, prefix, "has its letters out of order")
  }

  var ranked = copy covered
  ranked.sort_with(ranks_before)
  listed = shortlist.books.size
  fewest = if shortlist.is_whole { covered.size } else { settings.places }
  ensure(fewest <= listed <= settings.capacity(), prefix, "has a shortlist of the wrong length")
  ensure(shortlist.books == ranked.first_items(listed), prefix, "has the wrong books listed")
}
