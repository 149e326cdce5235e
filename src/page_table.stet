// A map from a page's number to where it is in memory. Each step down the tree looks one up, and
// this does that in a few instructions, where a Map takes dozens.

// No file has more pages than this.
pub type Number = Int where 0 <= it < 1 << 28

// A slot has its key plus 1 in its high half, or is 0. At most half are used.
pub type PageTable { slots: List<u64> = List.filled(16, u64(0)), count: Size = 0 }

pub fn PageTable.new() -> PageTable { PageTable {} }

pub inline fn PageTable.get(self, key: Number) -> u32? {
  slot = @slots[@position(key)]
  if slot == 0 { none } else { u32.wrap(slot) }
}

// The key has to be new.
pub fn PageTable.put(edit self, key: Number, value: u32) {
  @count += 1
  if 2 * @count > @slots.size {
    for slot in replace(edit @slots, List.filled(4 * @slots.size, u64(0))) {
      if slot != 0 { @slots[@position(Number((slot >> 32) - 1))] = slot }
    }
  }

  @slots[@position(key)] = (u64(key + 1) << 32) | u64(value)
}

// Returns the index of the key's slot, or of the empty one that it would take.
inline fn PageTable.position(self, key: Number) -> Size {
  var index = Size((u64(key) *% 0x9e37_79b9_7f4a_7c15).mul_high(u64(@slots.size)))
  while @slots[index] >> 32 != u64(key + 1) and @slots[index] != 0 {
    index = if index + 1 == @slots.size { 0 } else { index + 1 }
  }

  index
}
