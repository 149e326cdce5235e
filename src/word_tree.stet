// Takes a change to a book through the word tree, which indexing.stet describes.
//
// All of the book's phrases go down together, and part where their letters differ. So each node
// hears of the change once, and only after all that's below it has been mended.
import ./cards
import ./indexing
import ./nodes { Node, Nodes, Reader }
import ./packing { Entry }
import ./pages { Address }
import ./phrases { Phrase, Sorted }
import ./problems { Damaged }
import ./search
import ./shortlists { Contender }
import ./words

// The phrases of the long titles that a batch has met, by the addresses of their cards. A long
// title is in many leaves, and would otherwise be taken apart again for each one that's split.
pub type LongTitles { by_card: Map<Address, Frozen<Sorted>> = Map() }

pub fn LongTitles.new() -> LongTitles { LongTitles {} }

fn LongTitles.phrases_of(edit self, edit tree: Nodes, book: Entry) -> Frozen<Sorted> {
  if @by_card.get(packing.address_of(book)) is some(known) { return known }
  text = tree.text_of(tree.find_card(book))
  sorted = Frozen.of(Sorted.of(words.wording_of(text)))
  if text.size > phrases.max_words_size { @by_card[packing.address_of(book)] = sorted }
  sorted
}

// Records that the book whose entry `was` that is `now` this. The cards of both have to be there
// still.
pub fn follow(edit tree: Nodes, edit long: LongTitles, was: Entry?, now: Contender?) {
  // The word tree is told what went and what came, together or in turn.
  claim if succeeds and was != now?.entry {
    mend_root(was: was, now: now) returned _
      or (mend_root(was: was, now: none) returned _ and mend_root(was: none, now: now) returned _)
  }

  if was == now?.entry { return }

  // A book that has a new card has new phrases.
  if was is some(entry)
      and now is some(book)
      and packing.address_of(entry) != packing.address_of(book.entry) {
    mend_root(edit tree, edit long, was, none)
    mend_root(edit tree, edit long, none, now)
  } else {
    mend_root(edit tree, edit long, was, now)
  }
}

fn mend_root(edit tree: Nodes, edit long: LongTitles, was: Entry?, now: Contender?) {
  claim if succeeds {
    any mend(depth: depth, was: entry, now: told) returned root {
      depth == 0
        and entry == was
        and told == now
        and Nodes.set_word_root(address: root.address) returned _
    }
  }

  book = was else now?.entry else panic("there's a book before or after")
  sorted = long.phrases_of(edit tree, book)
  root = tree.node_or_leaf(tree.word_root() else panic("the catalog is indexed"), 0)
  tree.set_word_root(mend(edit tree, edit long, root, sorted.under("", book), 0, was, now).address)

  // Another title may get its card's place.
  if now is none { _ = long.by_card.swap_remove(packing.address_of(book)) }
}

// Returns the node that's now in this one's place. `own` is the book's phrases that lead here, in
// order. They share `depth` bytes.
fn mend(
  edit tree: Nodes,
  edit long: LongTitles,
  found: Node,
  own: [Phrase],
  depth: Size,
  was: Entry?,
  now: Contender?,
) -> Node {
  proved require tree.allows(found)

  // A leaf is told of the change. So is a busy node, after each of its links that has the book.
  claim if succeeds and not (old tree).is_busy(found) {
    last mend_leaf(found: leaf, was: entry, now: book) returned mended
      and leaf == found
      and entry == was
      and book == now
      and mended == result
  }

  claim if succeeds and (old tree).is_busy(found) {
    last mend_busy(changed: node, was: entry, now: book) returned mended
      and node.count == found.count
      and entry == was
      and book == now
      and mended == result
  }

  claim if succeeds and (old tree).is_busy(found) {
    every phrase in own { is_taken_down(phrase, was, now) }
  }

  claim tree.settings == old tree.settings

  if not tree.is_busy(found) {
    return mend_leaf(edit tree, edit long, found, own[0], depth, was, now)
  }

  // Since they're in order, none leaves the prefix before the first or the last does.
  var node = copy found
  for phrase in [own[0], own[own.size - 1]] {
    invariant tree.allows(node) and node.count == found.count

    if not phrase.starts_with(tree.prefix(node), depth) { node = tree.fork(node, phrase.spelled()) }
  }

  var start: Size = 0
  while start < own.size {
    invariant every phrase in own[..start] { is_taken_down(phrase, was, now) }

    end = start + count_same_letter(own[start..], node.prefix_size)
    mend_link(edit tree, edit long, edit node, own[start..end], was, now)
    start = end
  }

  mend_busy(edit tree, node, was, now)
}

spec fn is_taken_down(phrase: Phrase, was: Entry?, now: Contender?) -> Bool {
  any mend_link(group: group, was: entry, now: book) returned _ {
    group.has(phrase) and entry == was and book == now
  }
}

// Returns how many of the first phrases have the same letter at this offset.
fn count_same_letter(own: [Phrase], at: Size) -> Size {
  letter = own[0].letter_at(at)
  own.find_where(phrase => phrase.letter_at(at) != letter) else own.size
}

// Mends a busy node's count and list, once all that's below it has been mended.
fn mend_busy(edit tree: Nodes, changed: Node, was: Entry?, now: Contender?) -> Node {
  proved require tree.is_busy(changed) and tree.allows(changed)

  // The book counts once, however many of its words lead here.
  spec titles =
    changed.count + (if was is none { 1 } else { 0 }) - (if now is none { 1 } else { 0 })
  claim if succeeds { result.count == titles }

  // The list goes just if that's too few. Otherwise it's adjusted, unless its only child's takes
  // its place.
  claim if succeeds and titles < tree.settings.threshold {
    result.listed == 0 and dissolve returned _
  }

  claim if succeeds and titles >= tree.settings.threshold {
    dissolve never called
      and (changed.links == 1 or shortlists.adjust(was: was, now: now) returned _)
  }

  var node = copy changed
  count = node.count + shortlists.growth(was, now)
  if count < tree.settings.threshold { return dissolve(edit tree, node, count) }
  if node.links == 1 {
    // All its phrases now share a longer prefix, so that one takes its place.
    only = tree.child_or_leaf(node, 0)
    if only.count != count { fail tree.damaged(node, :wrong_count) }
    tree.remove_node(node)
    return only
  }

  if count != node.count { tree.set_count(edit node, count) }
  shortlists.adjust(edit tree, edit node, was, now)
  node
}

// Mends what's under the letter that these phrases have next. A link is there only while it has
// books.
fn mend_link(
  edit tree: Nodes,
  edit long: LongTitles,
  edit node: Node,
  group: [Phrase],
  was: Entry?,
  now: Contender?,
) {
  proved require tree.allows(node)
  claim tree.settings == old tree.settings
  claim if succeeds { tree.allows(node) and node.count == old node.count }
  claim if succeeds { mend(own: group, was: was, now: now) returned _ }

  (letter, size) = group[0].letter_at(node.prefix_size)
  index = search.links_before(tree, node, letter)
  if index == node.links or packing.letter_of(tree.get(node, :links, index)) != letter {
    leaf = tree.add_node("", 0)
    tree.splice(edit node, :links, index, index, [packing.link_to(letter, leaf.address)])
  }

  child = tree.child_or_leaf(node, index)
  mended = mend(edit tree, edit long, child, group, node.prefix_size + size, was, now)
  if mended.count == 0 {
    tree.remove_node(mended)
    tree.splice(edit node, :links, index, index + 1, [])
  } else if mended.address != child.address {
    tree.set(node, :links, index, packing.link_to(letter, mended.address))
  }
}

// The first `depth` bytes of the phrase lead to this leaf.
fn mend_leaf(
  edit tree: Nodes,
  edit long: LongTitles,
  found: Node,
  phrase: Phrase,
  depth: Size,
  was: Entry?,
  now: Contender?,
) -> Node {
  proved require tree.allows(found) and not tree.is_busy(found)

  // A withdrawn book's entry is cut out, and one with an old count is written over.
  claim if succeeds and was is some(entry) {
    last position(leaf: searched, entry: wanted) returned at
      and searched == found
      and wanted == entry
      and if now is some(book) {
        Nodes.set(node: found, part: :loose, index: at, word: book.entry) returned _
      } else {
        Nodes.splice(part: :loose, start: at, end: at + 1) returned _
          and result.loose == found.loose - 1
          and result.count == found.count - 1
      }
  }

  // A new book is added, and the leaf gets a list just if it then has enough.
  claim if succeeds and was is none and now is some(book) {
    (any Nodes.splice(part: part, words: added) returned _ {
      part == :loose and added == [book.entry]
    })
      and if found.count + 1 < (old tree).settings.threshold {
        split never called and result.loose == found.loose + 1 and result.count == found.count + 1
      } else {
        last split returned busy and busy == result
      }
  }

  var leaf = copy found
  match (was, now) {
    (some(entry), some(book)) =>
      tree.set(leaf, :loose, position(edit tree, leaf, entry), book.entry)
    (some(entry), none) => {
      at = position(edit tree, leaf, entry)
      tree.splice(edit leaf, :loose, at, at + 1, [])
      tree.set_count(edit leaf, leaf.count - 1)
    }
    (none, some(book)) => {
      at = search.loose_before(edit tree, leaf, book.text)
      tree.splice(edit leaf, :loose, at, at, [book.entry])
      if leaf.count + 1 >= tree.settings.threshold {
        return split(edit tree, edit long, leaf, phrase.spelled()[..depth])
      }

      tree.set_count(edit leaf, leaf.count + 1)
    }
    (none, none) => panic("there's a book before or after")
  }

  leaf
}

fn position(edit tree: Nodes, leaf: Node, entry: Entry) -> Size {
  claim if succeeds {
    result < leaf.loose and tree.get(leaf, :loose, result) == entry
  }

  start = if leaf.loose <= search.max_tags_to_read {
    0
  } else {
    search.loose_before(edit tree, leaf, copy tree.text_of(tree.find_card(entry)))
  }

  for index in start..leaf.loose {
    if tree.get(leaf, :loose, index) == entry { return index }
  }

  fail Damaged { detail: "a book is missing from one of its words" }
}

// Replaces a leaf that has just become busy. Its titles say which of their phrases start with
// `path`.
fn split(edit tree: Nodes, edit long: LongTitles, leaf: Node, path: Str) -> Node {
  held = tree.words(leaf, :loose)
  sorted = held.map(book => long.phrases_of(edit tree, book))
  var below = List<Phrase>()
  for index, book in held { below.append(sorted[index].under(path, book)) }
  tree.remove_node(leaf)
  (address, _) = indexing.build(edit tree, below, path.size)
  tree.node_or_leaf(address, path.size)
}

// Replaces a node that's no longer busy, and so has only leaves below it, with one leaf.
fn dissolve(edit tree: Nodes, node: Node, count: Size) -> Node {
  proved require count < tree.settings.threshold
  claim if succeeds {
    result.count == count and result.loose == count and result.listed == 0
  }

  var held = Set<Entry>()
  for link in 0..node.links {
    leaf = tree.child_or_leaf(node, link)
    if tree.is_busy(leaf) { fail tree.damaged(node, :wrong_count) }
    held.extend(tree.words(leaf, :loose))
    tree.remove_node(leaf)
  }

  if held.size != count { fail tree.damaged(node, :wrong_count) }
  var found = held.map(entry => tree.find_card(entry))
  found.sort_with((first, second) => cards.is_before(tree.text_of(first), tree.text_of(second)))
  tree.remove_node(node)
  tree.add_node("", count, loose: found.map(book => book.entry))
}
