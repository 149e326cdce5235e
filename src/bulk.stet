// Fills an empty catalog by sorting its books and building the tree from the bottom up. That gives
// the tree and the lists that adding them one at a time would, with the cards in order.
import sorted/numbers
import ./batch { Batch }
import ./books { Refusal }
import ./cards
import ./nodes { Entry, Link, Nodes, Reader }
import ./pages { Address }
import ./shortlists
import ./tree as changes

// How many books ahead of the one in hand to ask the processor for.
const prefetch_distance = 48

// Makes the adds that a batch starts with, if the catalog is empty and they'd make it busy. Returns
// the offset of the first change that it left.
pub fn load(edit tree: Nodes, batch: Batch) -> Size {
  root = tree.root_node()
  if root.count > 0 { return 0 }
  var adds = Adds { batch, order: [], offset_bits: batch.bytes.size.bit_width() }, end: Size = 0
  adds.order.reserve_exact(batch.count)
  while end < batch.bytes.size {
    change = batch.item(end)
    if change.action is not :add(_) { break }
    adds.order.push(adds.sort_key(end, change.card.text))
    end = change.end
  }

  if adds.order.size < tree.settings.threshold { return 0 }
  if adds.sort() is some(repeat) { fail batch.refused(repeat, Refusal.already_added) }
  tree.remove_node(root)
  (address, _) = adds.build(edit tree, 0, copy adds.order.size)
  tree.set_root(address)
  end
}

// Each number in `order` has an add's offset in its low bits, and a piece of its key above them.
type Adds { batch: read Batch, order: List<u64>, offset_bits: Size, last_filed: Address = 0 }

inline fn Adds.offset(self, index: Size) -> Size { Size(@order[index] & ((1 << @offset_bits) - 1)) }

inline fn Adds.text(self, index: Size) -> [u8] { @batch.item(@offset(index)).card.text }

inline fn Adds.prefetch(self, index: Size) {
  if index >= @order.size { return }
  @batch.bytes.prefetch(@offset(index))
  @batch.bytes.prefetch(@offset(index) + 32)
}

// A key is padded with zeros, which no title has.
inline fn Adds.sort_key(self, offset: Size, rest: [u8]) -> u64 {
  piece = if rest.size >= 8 { rest.load_le64(0) } else { rest.load_le64_padded() }
  (cards.lowered(piece).swap_bytes() >> @offset_bits << @offset_bits) | u64(offset)
}

// Sorts by the first piece of each key, and then each run of ties by its next piece. Returns the
// offset of the first add that repeats an earlier one's key, if any does.
fn Adds.sort(edit self) -> Size? {
  piece_size = (64 - @offset_bits) / 8
  var first_repeat: Size? = none, at: Size = 0, prefetched: Size = 0

  // Where each run that `at` is inside of ends, from the widest to the narrowest.
  var ends: List<Size> = [@order.size]
  numbers.sort_u64s(edit @order)
  while ends.last() is some(limit) {
    if at == limit {
      _ = ends.pop()
      continue
    }

    piece = @order[at] >> @offset_bits
    var end = at + 1
    while end < limit and @order[end] >> @offset_bits == piece { end += 1 }
    if end - at == 1 {
      at = end
    } else if u8.wrap(@order[at] >> (64 - 8 * piece_size)) == 0 {
      // These keys have ended, so they're the same, and the adds are in the batch's order.
      first_repeat = min(first_repeat else @offset(at + 1), @offset(at + 1))
      at = end
    } else {
      for index in at..end {
        prefetched = max(prefetched, index)
        while prefetched < index + prefetch_distance {
          @prefetch(prefetched)
          prefetched += 1
        }

        @order[index] = @sort_key(@offset(index), @text(index)[ends.size * piece_size..])
      }

      numbers.sort_u64s(edit @order[at..end])
      ends.push(end)
    }
  }

  first_repeat
}

// Adds the node for a busy range of the books, and all that's below it. Returns its list too.
fn Adds.build(edit self, edit tree: Nodes, start: Size, end: Size) -> (Address, List<Entry>) {
  depth = cards.shared_characters_size(@text(start), @text(end - 1))
  threshold = tree.settings.threshold

  // Among the offered books, those with equal counts are in the order of their keys.
  var links = List<Link>(), loose = List<Entry>(), offered = List<Entry>(), at = start
  var last_letter = no_letter
  while at < end {
    change = @batch.item(@offset(at))
    letter = letter_after(change.card.text, depth)
    may_be_busy = letter != last_letter and threshold <= end - at
    last_letter = letter
    if may_be_busy and letter_after(@text(at + threshold - 1), depth) == letter {
      count = (end - at).partition_point(index => letter_after(@text(at + index), depth) == letter)
      (child, listed) = @build(edit tree, at, at + count)
      links.push(nodes.link_to(letter, child))
      offered.extend(listed)
      at += count
    } else {
      @prefetch(at + prefetch_distance)
      :add(loans) = change.action else panic("only adds were gathered")
      entry = @file(tree.add_book(change.card.text, change.card.title, loans))
      loose.push(entry)
      offered.push(entry)
      at += 1
    }
  }

  (count, capacity) = (end - start, tree.settings.capacity())
  listed = shortlists.best_of(edit tree, offered, capacity).entries
  prefix = changes.prefix_of(@text(start), depth)
  address = tree.add_node(prefix, count, links, listed, count <= capacity, loose).address
  tree.space.pages.spill()
  (address, listed)
}

// A card that went into a gap further back is out of order.
inline fn Adds.file(edit self, entry: Entry) -> Entry {
  if nodes.address_of(entry) < @last_filed { return entry }
  @last_filed = nodes.address_of(entry)
  nodes.filed(entry)
}

const no_letter = -1

inline fn letter_after(text: [u8], depth: Size) -> Int {
  if text.size == depth { no_letter } else { cards.letter_at(text, depth).0 }
}
