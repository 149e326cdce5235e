// A node is a busy prefix: the longest one that all its books share. It has a link to each busy
// prefix below it, and holds the rest of its books *loose*. While the whole catalog has too few
// titles to be busy, the root is a node with no prefix, links or list. So is a leaf of the word
// tree, which indexing.stet describes.
//
//   node   is_whole (1 byte), count of titles (7), size of the prefix (4), and the numbers of
//          links, listed books and loose books (4 each), the prefix, and a word for each of those
//
// The links are in the order of their letters, the listed books are best first, and the loose ones
// are in the order of their keys. packing.stet says what's in their words.
part of nodes

const header_words = 3

pub type Length = Int where 0 <= it < 1 << 32

// A copy of a node's header, and where the node is. `is_whole` is true if its list is known to
// leave out none of the books that it covers.
pub type Node {
  pub readonly address: Address,
  pub readonly offset: Offset,
  pub readonly count: Size,
  pub readonly prefix_size: Length,
  pub readonly links: Length,
  pub readonly listed: Length,
  pub readonly is_whole: Bool,
  pub readonly loose: Length,
}

pub type Part = links | listed | loose

inline fn Node.start_of(self, part: Part) -> Size {
  links_start = header_words + (@prefix_size + 7) / 8
  match part {
    :links => links_start
    :listed => links_start + @links
    :loose => links_start + @links + @listed
  }
}

inline fn Node.offset_of(self, part: Part, index: Size) -> Size {
  @offset + 8 * (@start_of(part) + index)
}

inline fn Node.words(self) -> Size { @start_of(:loose) + @loose }

pub inline fn Node.size_of(self, part: Part) -> Length {
  match part {
    :links => @links
    :listed => @listed
    :loose => @loose
  }
}

pub fn Node.extent(self) -> Extent {
  Extent { address: @address, words: space.room_for(@words()) }
}

pub inline fn Node.end(self) -> Size { @offset + 8 * @words() }

fn Node.header(self) -> [u64; header_words] {
  claim @has_header(result[0], result[1], result[2])

  [
    (u64(@count) << 8) | u64(Int(@is_whole)),
    (u64(@links) << 32) | u64(@prefix_size),
    (u64(@loose) << 32) | u64(@listed),
  ]
}

pub spec fn Node.has_header(self, first: u64, second: u64, third: u64) -> Bool {
  first == 256 * @count + Int(@is_whole)
    and second == (@links << 32) + @prefix_size
    and third == (@loose << 32) + @listed
}

pub spec fn Node.list_start(self) -> Int {
  @offset + 8 * (header_words + (@prefix_size + 7) / 8 + @links)
}

// It would take 4 GB of prefix, or 32 GB of entries in one node, for this to fail.
fn length_of(size: Int) -> Length { Length.of(size) else fail Problem.too_large }

// A node has a list only while it's busy, and then that list can fill its places.
pub inline fn is_allowed(settings: Settings, count: Size, listed: Size, is_whole: Bool) -> Bool {
  if count >= settings.threshold { is_whole or listed >= settings.places } else { listed == 0 }
}
