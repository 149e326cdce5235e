// Fills an empty catalog by sorting its books and building the tree from the bottom up. That gives
// the tree and the lists that adding them one at a time would, with the cards in order.
import sorted/numbers
import ./batch { Batch }
import ./books { Refusal }
import ./cards
import ./filing { Filing }
import ./nodes { Nodes, Reader }
import ./packing { Entry, Link }
import ./pages { Address }
import ./rankings { Ranking }
import ./shelf { Shelf }

// How many books ahead of the one in hand to ask the processor for.
const prefetch_distance = 48

// Makes the adds that a batch starts with, if the catalog is empty and they'd make it busy. Returns
// the offset of the first change that it left.
pub fn load(edit tree: Nodes, batch: Batch) -> Size {
  root = tree.root_node()
  if root.count > 0 { return 0 }
  var adds = Adds { batch, order: [], offset_bits: batch.bytes.size.bit_width() }, end: Size = 0
  adds.order.reserve_exact(batch.count)
  while end < batch.bytes.size {
    change = batch.item(end)
    if change.action is not :add(_) { break }
    adds.order.push(adds.sort_key(end, change.card.text))
    end = change.end
  }

  if adds.order.size < tree.settings.threshold { return 0 }
  if adds.sort() is some(repeat) { fail batch.refused(repeat, Refusal.already_added) }
  tree.remove_node(root)
  var filed = Filing.new()
  (address, _) = adds.build(edit tree, edit filed, 0, adds.order.size)
  tree.set_root(address)
  end
}

// Each number in `order` has an add's offset in its low bits, and a piece of its key above them.
type Adds { batch: read Batch, order: List<u64>, offset_bits: Size }

inline fn Adds.offset(self, index: Size) -> Size { Size(@order[index] & ((1 << @offset_bits) - 1)) }

inline fn Adds.text(self, index: Size) -> [u8] { @batch.item(@offset(index)).card.text }

inline fn Adds.prefetch(self, index: Size) {
  if index >= @order.size { return }
  @batch.bytes.prefetch(@offset(index))
  @batch.bytes.prefetch(@offset(index) + 32)
}

// A key is padded with zeros, which no title has.
inline fn Adds.sort_key(self, offset: Size, rest: [u8]) -> u64 {
  piece = if rest.size >= 8 { rest.load_le64(0) } else { rest.load_le64_padded() }
  (cards.lowered(piece).swap_bytes() >> @offset_bits << @offset_bits) | u64(offset)
}

// Sorts by the first piece of each key, and then each run of ties by its next piece. Returns the
// offset of the first add that repeats an earlier one's key, if any does.
fn Adds.sort(edit self) -> Size? {
  piece_size = (64 - @offset_bits) / 8
  var first_repeat: Size? = none, at: Size = 0, prefetched: Size = 0

  // Where each run that `at` is inside of ends, from the widest to the narrowest.
  var ends: List<Size> = [@order.size]
  numbers.sort_u64s(edit @order)
  while ends.last() is some(limit) {
    if at == limit {
      _ = ends.pop()
      continue
    }

    piece = @order[at] >> @offset_bits
    var end = at + 1
    while end < limit and @order[end] >> @offset_bits == piece { end += 1 }
    if end - at == 1 {
      at = end
    } else if u8.wrap(@order[at] >> (64 - 8 * piece_size)) == 0 {
      // These keys have ended, so they're the same, and the adds are in the batch's order.
      first_repeat = min(first_repeat else @offset(at + 1), @offset(at + 1))
      at = end
    } else {
      for index in at..end {
        prefetched = max(prefetched, index)
        while prefetched < index + prefetch_distance {
          @prefetch(prefetched)
          prefetched += 1
        }

        @order[index] = @sort_key(@offset(index), @text(index)[ends.size * piece_size..])
      }

      numbers.sort_u64s(edit @order[at..end])
      ends.push(end)
    }
  }

  first_repeat
}

// Adds the node for a busy range of the books, and all that's below it. Returns its list too.
fn Adds.build(
  self,
  edit tree: Nodes,
  edit filed: Filing,
  start: Size,
  end: Size,
) -> (Address, Ranking) {
  from self
  proved require filed.entries.size == start and end - start >= tree.settings.threshold

  // Each book in the range is added once, and the list is right for just those.
  claim if succeeds { filed.entries.size == end and extends(filed, old filed) }
  claim if succeeds { result.1.can_fill(tree.settings.capacity()) }
  claim if succeeds {
    every entry in result.1.entries { filed.entries[start..].has(entry) }
  }

  claim every shelf: Shelf {
    if succeeds and shelf.fits() and filed.is_on(shelf) {
      shelf.is_ranked(result.1.entries)
        and every book in filed.entries[start..] { result.1.accounts_for(shelf, book) }
    }
  }

  // That's the list that the node is saved with, and its count is of those books.
  claim if succeeds {
    last Nodes.add_node(count: count, listed: listed, is_whole: is_whole) returned node
      and node.address == result.0
      and count == end - start
      and listed == result.1.entries
      and is_whole == result.1.is_whole
  }

  depth = cards.shared_characters_size(@text(start), @text(end - 1))
  threshold = tree.settings.threshold
  var links = List<Link>(), loose = List<Entry>(), lists = List<Ranking>(), at = start
  var last_letter = no_letter
  while at < end {
    invariant start <= at <= end and filed.entries.size == at and extends(filed, old filed)
    invariant every list in lists { list.can_fill(tree.settings.capacity()) }
    invariant are_from(filed.entries[start..], loose, lists)
    invariant every shelf: Shelf {
      if shelf.fits() and filed.is_on(shelf) {
        stand_for(shelf, filed.entries[start..], loose, lists)
      }
    }

    change = @batch.item(@offset(at))
    letter = letter_after(change.card.text, depth)
    may_be_busy = letter != last_letter and threshold <= end - at
    last_letter = letter
    if may_be_busy and letter_after(@text(at + threshold - 1), depth) == letter {
      rest = at + threshold
      run_end = rest
        + (end - rest).partition_point(index => letter_after(@text(rest + index), depth) == letter)

      (child, list) = @build(edit tree, edit filed, at, run_end)
      links.push(packing.link_to(letter, child))
      lists.push(list)
      at = run_end
    } else {
      @prefetch(at + prefetch_distance)
      :add(loans) = change.action else panic("only adds were gathered")
      entry = tree.add_book(change.card.text, change.card.title, loans)
      loose.push(filed.add(entry, change.card.text))
      at += 1
    }
  }

  best = rankings.gather(edit tree, loose, lists)
  prefix = cards.prefix_of(@text(start), depth)
  address = tree.add_node(prefix, end - start, links, best.entries, best.is_whole, loose).address
  tree.space.pages.spill()
  (address, best)
}

spec fn extends(later: Filing, earlier: Filing) -> Bool {
  earlier.entries.is_prefix_of(later.entries) and earlier.keys.is_prefix_of(later.keys)
}

// The loose books and the listed ones are all among these.
spec fn are_from(books: [Entry], loose: [Entry], lists: [Ranking]) -> Bool {
  (every entry in loose { books.has(entry) }) and every list in lists {
    every entry in list.entries { books.has(entry) }
  }
}

// Each of these books is loose, or one of the lists accounts for it.
spec fn stand_for(shelf: Shelf, books: [Entry], loose: [Entry], lists: [Ranking]) -> Bool {
  rankings.can_gather(shelf, loose, lists) and every book in books {
    loose.has(book) or any list in lists { list.accounts_for(shelf, book) }
  }
}

const no_letter = -1

inline fn letter_after(text: [u8], depth: Size) -> Int {
  if text.size == depth { no_letter } else { cards.letter_at(text, depth).0 }
}
