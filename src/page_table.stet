// A map from a page's number to where it is in memory. Each step down the tree looks one up, and
// this does that in a few instructions, where a Map takes dozens.

// No file has more pages than this.
pub type Number = Int where 0 <= it < 1 << 28

// Which page of memory it's in.
pub type FrameIndex = Int where 0 <= it < u32.max_value()

pub type PageTable {
  direct: List<u32> = [],  // for each of the lowest keys, its value plus 1, or 0
  slots: List<u64> = List.filled(16, u64(0)),  // a key plus 1 and its value, or 0
  count: Size = 0,  // of the slots that are used, which is at most half
}

pub fn PageTable.new() -> PageTable { PageTable {} }

pub inline fn PageTable.get(self, key: Number) -> FrameIndex? {
  if @direct.get(key) is some(held) {
    return if held == 0 { none } else { held - 1 }
  }

  slot = @slots[@position(key)]
  if slot == 0 { none } else { FrameIndex(u32.wrap(slot)) }
}

// Gives each key below `end` a place of its own. That's denser if many of them will be used.
pub fn PageTable.expect_keys_below(edit self, end: Size) {
  for key in @direct.size..end {
    value = @get(Number(key))
    @direct.push(if value is some(frame) { u32(frame + 1) } else { 0 })
  }
}

// The key has to be new.
pub fn PageTable.put(edit self, key: Number, value: FrameIndex) {
  if key < @direct.size {
    @direct[key] = u32(value + 1)
    return
  }

  @count += 1
  if 2 * @count > @slots.size {
    for slot in replace(edit @slots, List.filled(4 * @slots.size, u64(0))) {
      if slot != 0 { @slots[@position(Number((slot >> 32) - 1))] = slot }
    }
  }

  @slots[@position(key)] = (u64(key + 1) << 32) | u64(value)
}

// Returns the index of the key's slot, or of the empty one that it would take.
inline fn PageTable.position(self, key: Number) -> Size {
  var index = Size((u64(key) *% 0x9e37_79b9_7f4a_7c15).mul_high(u64(@slots.size)))
  while @slots[index] >> 32 != u64(key + 1) and @slots[index] != 0 {
    index = if index + 1 == @slots.size { 0 } else { index + 1 }
  }

  index
}
