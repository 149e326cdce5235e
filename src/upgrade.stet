// Opens a catalog that the plain engine wrote. The caller has to hold the folder's lock.
import io
import ./books { Book }
import ./nodes { Entry, Link, Nodes, Reader }
import ./pages { Address, Pages }
import ./plain/audit
import ./plain/nodes as plain
import ./plain/pager { Pager }
import ./plain/records { Records }
import ./problems { Damaged, Problem }

pub fn has_old_catalog(folder: Path) -> Bool {
  claim before Pager.open_to_write(_, _) {
    audit.check returned _ or last pager.is_unfinished returned false
  }

  if pager.is_unfinished(folder) {
    _ = audit.check(open_old(folder)) catch Problem.not_created {
      fail Damaged { detail: "the file of pages is missing" }
    }
  }

  Pager.open_to_write(folder, create: true).count > 0
}

pub fn open_old(folder: Path) -> plain.Nodes {
  old_pages = Pager.open_to_read(folder) catch io.Error { reason: :missing, .. } {
    fail Problem.not_created
  }

  plain.Nodes.open(Records.open(old_pages))
}

// Returns the same tree in today's format, with the same lists. A commit of it replaces the old
// one, so that's checked first.
pub fn converted(folder: Path) -> Nodes {
  claim before Pager.open_to_write(_, _) { audit.check returned _ }

  source = open_old(folder)
  _ = audit.check(source)

  // This finishes any commit that was cut short, so that its journal doesn't outlive its pages.
  _finished = Pager.open_to_write(folder)
  var copier = Copier { tree: Nodes.create(Pages.new(folder), source.settings) }
  empty_root = copier.tree.root_node()
  copier.tree.remove_node(empty_root)
  root = match source.read(source.root) {
    :branch(branch) => copier.add_branch(source, branch)
    :leaf(held) => {
      loose = held.map(book => copier.add_book(book))
      if held.size >= copier.tree.settings.threshold { panic("the check would have found that") }
      copier.tree.add_node("", held.size, loose: loose).address
    }
  }

  copier.tree.set_root(root)
  take copier.tree
}

type Copier { tree: Nodes, entries: Map<Text, Entry> = Map() }

fn Copier.add_book(edit self, book: Book) -> Entry {
  text: Str = if book.key.equals_no_case_ascii(book.title) { book.title } else { book.key }
  entry = @tree.add_book(text, book.title, book.loans)
  @entries[book.key] = entry
  entry
}

fn Copier.add_branch(edit self, source: plain.Nodes, branch: plain.Branch) -> Address {
  var links = List<Link>(), loose = List<Entry>()
  if branch.exact is some(book) { loose.push(@add_book(book)) }
  for child in branch.children {
    match source.read(child.id) {
      :leaf(held) => for book in held { loose.push(@add_book(book)) }
      :branch(below) => links.push(nodes.link_to(Int(child.letter), @add_branch(source, below)))
    }
  }

  listed =
    branch.shortlist.books.map(book => @entries.get(book.key) else panic("the check found it"))
  if not nodes.is_allowed(@tree.settings, branch.count, listed.size, branch.shortlist.is_whole) {
    panic("the check would have found that")
  }

  @tree.add_node(
    branch.prefix, branch.count, links, listed, branch.shortlist.is_whole, loose,
  ).address
}
