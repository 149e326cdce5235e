test "a page table acts as a Map does" (pairs: List<(Number, u32)>, run: u8, other: Number) {
  var table = PageTable.new(), model = Map<Number, u32>()
  for (key, value) in pairs + List.filled_by(run, index => (Number(index), u32(index))) {
    expect table.get(key) == model.get(key)
    if model.has(key) { continue }
    table.put(key, value)
    model[key] = value
  }

  for key, value in model { expect table.get(key) == value }
  expect table.get(other) == model.get(other)
}
