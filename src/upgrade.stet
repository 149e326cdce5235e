// Copies a catalog from the first format, which the plain engine wrote, into today's.
import ./books { Book }
import ./nodes { Nodes, Reader }
import ./packing { Entry, Link }
import ./pages { Address, Pages }
import ./plain/nodes as plain

// Returns the same tree in today's format, with the same lists. A commit of it replaces the
// folder's pages. The source has to have passed a check.
pub fn converted(folder: Path, source: plain.Nodes) -> Nodes {
  var copier = Copier { tree: Nodes.create(Pages.new(folder), source.settings) }
  empty_root = copier.tree.root_node()
  copier.tree.remove_node(empty_root)
  root = match source.read(source.root) {
    :branch(branch) => copier.add_branch(source, branch)
    :leaf(held) => {
      loose = held.map(book => copier.add_book(book))
      if held.size >= copier.tree.settings.threshold { panic("the check would have found that") }
      copier.tree.add_node("", held.size, loose: loose).address
    }
  }

  copier.tree.set_root(root)
  take copier.tree
}

type Copier { tree: Nodes, entries: Map<Text, Entry> = Map() }

fn Copier.add_book(edit self, book: Book) -> Entry {
  text: Str = if book.key.equals_no_case_ascii(book.title) { book.title } else { book.key }
  entry = @tree.add_book(text, book.title, book.loans)
  @entries[book.key] = entry
  entry
}

fn Copier.add_branch(edit self, source: plain.Nodes, branch: plain.Branch) -> Address {
  var links = List<Link>(), loose = List<Entry>()
  if branch.exact is some(book) { loose.push(@add_book(book)) }
  for child in branch.children {
    match source.read(child.id) {
      :leaf(held) => for book in held { loose.push(@add_book(book)) }
      :branch(below) => links.push(packing.link_to(Int(child.letter), @add_branch(source, below)))
    }
  }

  listed =
    branch.shortlist.books.map(book => @entries.get(book.key) else panic("the check found it"))
  if not nodes.is_allowed(@tree.settings, branch.count, listed.size, branch.shortlist.is_whole) {
    panic("the check would have found that")
  }

  @tree.add_node(
    branch.prefix, branch.count, links, listed, branch.shortlist.is_whole, loose,
  ).address
}
