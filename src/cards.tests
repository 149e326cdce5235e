test "a card reads back, whatever its size" (loans: Loans) {
  title = "T".repeat(each(1, 255, 256, 20_000))
  text = each(copy title, "key")
  count = each(0, loans)
  var out: List<u8> = [9]
  put(edit out, text, title, count)
  expect read(out, 1) == Card { text, title, loans: count, size: out.size - 1 }
  expect read(out[..out.size - 1], 1) fails Damaged { .. }
}

test "a card keeps its size and its title, however often it's halved" (loans: Loans) {
  title = "T".repeat(each(1, 256))
  var saved = List<u8>(), count = each(loans, Int.max_value())
  put(edit saved, "key", title, count)
  size = copy saved.size
  for _ in 0..64 {
    saved = halved(read(saved, 0))
    count /= 2
    expect saved.size == size and read(saved, 0) == Card { text: "key", title, loans: count, size }
  }
}

test "eight bytes are lowered as each of them is" (others: u64) {
  for byte in 0..256 {
    word = ((others >> 8 << 8) | u64(byte)).rotate_left(byte % 8 * 8)
    expect lowered(word) == word.le_bytes().lower_ascii().load_le64(0)
  }
}

test "texts compare as their keys do" (start: Text, first_end: Text, second_end: Text) {
  (first, second) = (start + first_end, start.upper_ascii() + second_end)
  (first_key, second_key) = (first.lower_ascii(), second.lower_ascii())
  expect shared_size(first, second) == first_key.bytes.common_prefix(second_key.bytes).size
  expect shared_characters_size(first, second) == first_key.common_prefix(second_key).size
  expect is_before(first, second) == (first_key < second_key)
  expect is_same(first, second) == (first_key == second_key)
  expect starts_with(first, second) == first_key.starts_with(second_key)
  expect tag_of(first) == tag_of(first_key)
}

test "a shared prefix doesn't end inside a character" {
  expect shared_size("café", "CAFè") == 4 and shared_characters_size("café", "CAFè") == 3
  expect letter_at("Café", 0) == (0x63, 1) and letter_at("Café", 3) == (0xe9, 2)
}
