// The nodes of the title tree, and where they're kept: each is one record.
import bytes { Bytes }
import io
import ../books { Book }
import ./records { Id, Records }
import ./shortlist { Shortlist }
import ../catalog_settings { Settings }
import ../problems { Damaged }

// A leaf is a prefix that isn't busy, and simply holds all its books, in the order of their keys.
pub type Node = leaf(List<Book>) | branch(Branch)
pub Node is Bytes { is_saved = true }

// A busy prefix, which is the longest one that all its books share. It's a Text, so it can't end in
// the middle of a character.
pub data Branch {
  prefix: Text,
  count: Size,            // how many titles it covers
  exact: Book?,           // the book whose whole key is the prefix
  children: List<Child>,  // in the order of their letters
  shortlist: Shortlist,
}

// The node for the keys in which this letter follows the parent's prefix.
pub data Child { letter: Char, id: Id }

// The file's first record.
data Front { settings: Settings, root: Id }
Front is Bytes { is_saved = true }

// Changed nodes wait in `changed`, so that a commit of many changes encodes each only once.
pub type Nodes {
  pub readonly records: Records,
  pub readonly settings: Settings,
  pub readonly root: Id,
  changed: Map<Id, Node> = Map(),
}
  // Every node is saved from `changed`, so no shortlist is ever saved for too few titles.
  claim every _, node in @changed { is_allowed(node, @settings) }

pub fn is_allowed(node: Node, settings: Settings) -> Bool {
  match node {
    :leaf(_) => true
    :branch(branch) => branch.count >= settings.threshold
  }
}

// Starts a tree that has no books.
pub fn Nodes.create(take store: Records, settings: Settings) -> Nodes {
  front = store.add()
  root = store.add()
  store.write(front, bytes.encode(Front { settings, root }))
  var nodes = Nodes { records: store, settings, root }
  nodes.put(root, :leaf([]))
  nodes
}

pub fn Nodes.open(take store: Records) -> Nodes {
  front = bytes.try_decode<Front>(store.read(records.first_id))
    else fail Damaged { detail: "the settings can't be read" }

  Nodes { records: store, settings: front.settings, root: front.root }
}

// See `Pager.commit`.
pub fn Nodes.commit(take self) -> io.Error? {
  Nodes { records: unsaved, changed, .. } = take self
  var store = unsaved
  for id, node in take changed { store.write(id, bytes.encode(node)) }
  store.commit()
}

pub fn Nodes.read(self, id: Id) -> Node {
  if @changed.get(id) is some(node) { node } else { @load(id) }
}

// Returns a node without copying it. The caller has to `put` one in its place, or `remove` it.
pub fn Nodes.take_out(edit self, id: Id) -> Node {
  claim if succeeds { is_allowed(result, @settings) }

  @changed.swap_remove(id) else @load(id)
}

pub fn Nodes.put(edit self, id: Id, take node: Node) {
  proved require is_allowed(node, @settings)

  @changed[id] = node
}

pub fn Nodes.add(edit self, take node: Node) -> Id {
  proved require is_allowed(node, @settings)

  id = @records.add()
  @put(id, node)
  id
}

// Frees the node's record, and returns the node.
pub fn Nodes.remove(edit self, id: Id) -> Node {
  claim if succeeds { is_allowed(result, @settings) }

  node = @take_out(id)
  @records.remove(id)
  node
}

fn Nodes.load(self, id: Id) -> Node {
  claim if succeeds { is_allowed(result, @settings) }

  node = bytes.try_decode<Node>(@records.read(id))
    else fail Damaged { detail: "node {id} can't be read" }

  if not is_allowed(node, @settings) {
    fail Damaged { detail: "node {id} has a shortlist for too few titles" }
  }

  node
}
