// Finds the way down the tree for several changes at once.
//
// Alone, a change would wait for memory at each node. So they all take a step in turn, and each
// asks for its next node before the others move.
import ./batch { Batch }
import ./cards
import ./nodes { Node, Nodes, Reader }
import ./packing
import ./pages { Address, Offset }
import ./search

// A node on a route, the index of the step before it, and which of that one's links was followed.
pub data Step { address: Address, offset: Offset, parent: Size?, link: Size }

// `step` is the node in which the change's book is loose, or would be, unless its key leaves that
// node's prefix. `guess` is where the book probably is among the loose ones.
pub data Route { step: Size, guess: Size = 0 }

// A route that hasn't ended. The text shares `depth` bytes with its last step's prefix.
data Walker { route: Size, text: [u8], depth: Size }

// These are good until a node is added, moved or removed.
pub type Routes {
  batch: read Batch,
  pub readonly routes: List<Route> = [],
  pub readonly steps: List<Step> = [],
  walking: List<Walker> = [],
  arrived: List<Walker> = [],
}

// How many changes have their routes found together.
pub const group_size = 32

// Enough for a node's header, and usually its links and its list.
const first_bytes = 256
const batch_lookahead = 1024

pub fn Routes.new(batch: Batch) -> Routes { Routes { batch } }

// Finds the routes of up to `count` changes, from this offset in the batch on.
pub fn Routes.find(edit self, edit tree: Nodes, start: Size, count: Size) {
  @routes.clear()
  @steps.clear()
  @arrived.clear()
  root = tree.root()
  @steps.push(Step { address: root, offset: tree.space.pages.locate(root), parent: none, link: 0 })
  var offset = start
  while offset < @batch.bytes.size and @routes.size < count {
    @batch.bytes.prefetch(offset + batch_lookahead)
    change = @batch.item(offset)
    @walking.push(Walker { route: @routes.size, text: change.card.text, depth: 0 })
    @routes.push(Route { step: 0 })
    offset = change.end
  }

  while not @walking.is_empty() { @step_all(edit tree) }
  for walker in @arrived {
    edit route = @routes[walker.route]
    node = tree.node_at(@steps[route.step].address, @steps[route.step].offset)
    if node.loose > search.max_tags_to_read { continue }
    tag = cards.tag_of(walker.text)
    route.guess = search.find_tag(tree.part(node, :loose), tag, 0)
    if route.guess < node.loose {
      card = tree.find_card(tree.get(node, :loose, route.guess))
      tree.prefetch(card.offset, card.offset + 32)
    }
  }
}

inline fn Routes.step_all(edit self, edit tree: Nodes) {
  var kept: Size = 0
  for index in 0..@walking.size {
    walker = copy @walking[index]
    (at, text) = (copy @routes[walker.route].step, walker.text)
    node = tree.located_node(@steps[at].address, @steps[at].offset, walker.depth)
    is_inside = node.prefix_size == walker.depth
      or cards.shared_size(tree.prefix(node), text, walker.depth) == node.prefix_size

    if is_inside and search.find_link(tree, node, text) is some(link) {
      address = packing.address_of(tree.get(node, :links, link))
      offset = tree.space.pages.locate(address)
      for line in 0..first_bytes by 64 { tree.space.pages.bytes.prefetch(offset + line) }
      @routes[walker.route].step = @steps.size
      @steps.push(Step { address, offset, parent: at, link })
      @walking[kept] = Walker { ..walker, depth: node.prefix_size + 1 }
      kept += 1
    } else {
      if node.loose <= search.max_tags_to_read {
        tree.prefetch(node.offset + first_bytes, node.end())
      }

      @arrived.push(walker)
    }
  }

  @walking.truncate(kept)
}
