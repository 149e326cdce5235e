// The prefix tree: how a change goes down it and keeps the shortlists right, and how it's searched.
//
// Its shape depends only on the titles that it has. A prefix is a branch while it covers enough of
// them, and is otherwise a leaf.
import ../books { Book, Change, ranks_before }
import ./nodes { Branch, Child, Node, Nodes }
import ./records { Id }
import ./shortlist { Shortlist }

// What a change did to its book: what it is now, and whether there's one title more or fewer.
data Effect { now: Book?, growth: Int }

// If this fails, the tree may be half changed, and mustn't be committed.
pub fn apply(edit tree: Nodes, change: Change) {
  _ = update(edit tree, copy tree.root, books.key_of(change.title), change)
}

// Replaces every book's count with half of it, rounded down.
pub fn halve(edit tree: Nodes) { _ = halve_below(edit tree, copy tree.root) }

// Returns the most borrowed books that start with what was typed. It reads only the nodes on the
// way to that prefix.
pub fn suggest(tree: Nodes, typed: Str) -> List<Book> {
  wanted = books.key_of(typed)
  places = tree.settings.places
  var id = tree.root
  loop {
    match tree.read(id) {
      :leaf(held) => {
        return Shortlist.of(held.filter(book => book.key.starts_with(wanted)), places).books
      }
      :branch(branch) => {
        if branch.prefix.starts_with(wanted) { return branch.shortlist.best(places) }
        letter = letter_after(branch.prefix, wanted) else return []
        child = branch.children.first_where(each => each.letter == letter) else return []
        id = child.id
      }
    }
  }
}

// Returns every book that starts with what was typed, best first. It reads the whole tree, and
// uses no shortlist.
pub fn scan(tree: Nodes, typed: Str) -> List<Book> {
  wanted = books.key_of(typed)
  var found = List<Book>(), waiting: List<Id> = [tree.root]
  while waiting.pop() is some(id) {
    match tree.read(id) {
      :leaf(held) => found.extend(held)
      :branch(branch) => {
        if branch.exact is some(book) { found.push(book) }
        for child in branch.children { waiting.push(child.id) }
      }
    }
  }

  found.retain(book => book.key.starts_with(wanted))
  found.sort_with(ranks_before)
  found
}

// Returns none if the key doesn't start with the prefix, or ends with it.
pub fn letter_after(prefix: Str, key: Str) -> Char? {
  var rest = try key.strip_prefix(prefix)
  rest.next_char()
}

fn update(edit tree: Nodes, id: Id, key: Str, change: Change) -> Effect {
  match tree.take_out(id) {
    :leaf(held) => update_leaf(edit tree, id, held, key, change)
    :branch(branch) => update_branch(edit tree, id, branch, key, change)
  }
}

fn effect_of(change: Change, key: Str, held: Book?) -> Effect {
  now = change.outcome(key, held)
  Effect { growth: Int(now is not none) - Int(held is not none), now }
}

fn update_leaf(
  edit tree: Nodes,
  id: Id,
  take held: List<Book>,
  key: Str,
  change: Change,
) -> Effect {
  at = held.partition_point(book => book.key < key)
  before: Book? = if at < held.size and held[at].key == key { held.remove(at) } else { none }
  effect = effect_of(change, key, before)
  if effect.now is some(book) { held.insert(at, book) }

  node: Node = if held.size < tree.settings.threshold {
    :leaf(held)
  } else {
    :branch(split(edit tree, held))
  }

  tree.put(id, node)
  effect
}

// Turns a leaf that has just become busy into a branch. Its books don't all share the next letter,
// so none of its children is busy.
fn split(edit tree: Nodes, held: [Book]) -> Branch {
  require held.size >= 2
  claim if succeeds { result.count == held.size }

  prefix = held[0].key.common_prefix(held[held.size - 1].key)
  var exact: Book? = none, children = List<Child>()
  for group in held.chunks_by(book => letter_after(prefix, book.key)) {
    if letter_after(prefix, group[0].key) is some(letter) {
      children.push(Child { letter, id: tree.add(:leaf(copy group)) })
    } else {
      exact = group[0]
    }
  }

  best = Shortlist.of(held, tree.settings.capacity())
  Branch { prefix, count: held.size, exact, children, shortlist: best }
}

fn update_branch(
  edit tree: Nodes,
  id: Id,
  take branch: Branch,
  key: Str,
  change: Change,
) -> Effect {
  proved require branch.count >= tree.settings.threshold

  if not key.starts_with(branch.prefix) { branch = fork(edit tree, branch, key) }
  effect = if letter_after(branch.prefix, key) is some(letter) {
    update_child(edit tree, edit branch.children, letter, key, change)
  } else {
    own = effect_of(change, key, branch.exact)
    branch.exact = own.now
    own
  }

  branch.count += effect.growth
  node: Node = if branch.count < tree.settings.threshold {
    :leaf(dissolve(edit tree, :branch(branch)))
  } else if branch.exact is none and branch.children is [only] {
    // All its books now share a longer prefix, so that one takes its place.
    tree.remove(only.id)
  } else {
    branch.shortlist.adjust(key, effect.now, tree.settings.capacity())
    if not branch.shortlist.can_fill(tree.settings.places) {
      branch.shortlist = refilled(tree, branch)
    }

    :branch(branch)
  }

  tree.put(id, node)
  effect
}

// Returns a new parent for the branch, at the character where the key leaves its prefix.
fn fork(edit tree: Nodes, take branch: Branch, key: Str) -> Branch {
  proved require branch.count >= tree.settings.threshold

  prefix = key.common_prefix(branch.prefix)
  letter = letter_after(prefix, branch.prefix) else panic("the key leaves the branch's prefix")
  Branch {
    prefix,
    count: branch.count,
    exact: none,
    shortlist: branch.shortlist,
    children: [Child { letter, id: tree.add(:branch(branch)) }],
  }
}

// Makes the change under one letter. A child is there only while it has books.
fn update_child(
  edit tree: Nodes,
  edit children: List<Child>,
  letter: Char,
  key: Str,
  change: Change,
) -> Effect {
  at = children.partition_point(child => child.letter < letter)
  if children.get(at)?.letter != letter {
    children.insert(at, Child { letter, id: tree.add(:leaf([])) })
  }

  id = children[at].id
  effect = update(edit tree, id, key, change)
  if effect.growth < 0 and tree.read(id) is :leaf([]) {
    _ = tree.remove(id)
    _ = children.remove(at)
  }

  effect
}

// Builds a branch's list again from its children, whose own lists have been adjusted already.
fn refilled(tree: Nodes, branch: Branch) -> Shortlist {
  capacity = tree.settings.capacity()
  var list = Shortlist.of(exact_books(branch), capacity)
  for child in branch.children {
    offered = match tree.read(child.id) {
      :leaf(held) => Shortlist.of(held, capacity)
      :branch(below) => below.shortlist
    }

    list = shortlist.merge(list, offered, capacity)
  }

  list
}

// Removes all the nodes below this one, and returns its books in the order of their keys.
fn dissolve(edit tree: Nodes, take node: Node) -> List<Book> {
  match take node {
    :leaf(held) => held
    :branch(branch) => {
      var held = exact_books(branch)
      for child in branch.children {
        below = tree.remove(child.id)
        held.append(dissolve(edit tree, below))
      }

      held
    }
  }
}

// Returns all the node's books as they now are. Its list is made afresh, at the length that it had.
fn halve_below(edit tree: Nodes, id: Id) -> List<Book> {
  match tree.take_out(id) {
    :leaf(held) => {
      covered = held.map(halved)
      tree.put(id, :leaf(covered))
      covered
    }
    :branch(found) => {
      var branch = Branch { ..found, exact: found.exact.map(halved) }
      var covered = exact_books(branch)
      for child in branch.children { covered.append(halve_below(edit tree, child.id)) }
      branch.shortlist = Shortlist.of(covered, branch.shortlist.books.size)
      tree.put(id, :branch(branch))
      covered
    }
  }
}

fn halved(book: Book) -> Book { Book { ..book, loans: book.loans / 2 } }

fn exact_books(branch: Branch) -> List<Book> {
  if branch.exact is some(book) { [book] } else { [] }
}
