test "a page table acts as a Map does" (pairs: List<(Number, FrameIndex)>, run: u8, other: Number) {
  var table = PageTable.new(), model = Map<Number, FrameIndex>()
  for (key, value) in pairs + List.filled_by(run, index => (Number(index), FrameIndex(index))) {
    expect table.get(key) == model.get(key)
    if model.has(key) { continue }
    table.put(key, value)
    model[key] = value
    if key == run / 2 { table.expect_keys_below(run - run / 4) }
  }

  for key, value in model { expect table.get(key) == value }
  expect table.get(other) == model.get(other)
}
