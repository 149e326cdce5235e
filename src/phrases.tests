import ./words

fn words_of(title: Str) -> List<Text> {
  all_of(words.wording_of(title), 0).map(phrase => "{phrase.words}")
}

test "a book has a phrase from each of its words, or one if it has none" {
  expect words_of("War, and WAR") == ["war and war ", "and war ", "war "]
  expect words_of("???") == [""]
}

test "a long phrase is cut between two characters" {
  expect words_of("a {"本".repeat(100)}") == ["a {"本".repeat(84)}", "本".repeat(85)]
}

test "a phrase's letters and prefixes are those of its spelling" (book: Entry) {
  phrase = Phrase { words: each("", "war ", "本 ло"), book }
  spelled = phrase.spelled()
  expect spelled.size == phrase.words.size + 1 + address_digits
  var at = 0
  for letter in spelled.chars {
    expect phrase.letter_at(at) == (Int(letter), letter.utf8_size())
    expect not phrase.starts_with("{spelled[..at]}x", at)
    at += letter.utf8_size()
    expect phrase.starts_with(spelled[..at])
  }
}

test "the phrases under a path are found in order, with none twice" {
  wording = words.wording_of("b ab a {"a ".repeat(200)}ab 本 a")
  (sorted, all) = (Sorted.of(wording), all_of(wording, 5))
  length = each(0, 1, 2, 3, 9, 256, 260)
  for phrase in all {
    path = copy phrase.spelled().first_chars(length)
    var expected = all.filter(other => other.spelled().starts_with(path))
    expected.sort_by(other => other.spelled())
    expected.dedup()
    expect sorted.under(path, 5) == expected
  }
}
