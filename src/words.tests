import sim
import ./plain/words as plain { Words }

// Also checks that the plain version agrees.
fn finds(typed: Str, title: Str) -> Bool {
  key = books.key_of(title)
  text: Str = if key.equals_no_case_ascii(title) { title } else { key }
  is_found = matches(wording_of(text), wanted(typed))
  expect is_found == Words.of(typed).matches(title)
  is_found
}

test "the typed words match neighboring words, in order, from any word on" {
  title = "Harry Potter and the Half-Blood Prince"
  expect finds(each("half bl", "h", "HALF,  blood ", "-prince", "harry potter and"), title)
  expect not finds(each("alf", "harry prince", "hal blood", "blood half", "prince h"), title)
}

test "a separator after the last word makes it whole" {
  expect finds(each("war ", "war!", "war '", "war\t"), "The Art of War")
  expect not finds(each("war ", "war!", "war '", "war—"), "Warlock")
  expect finds(each("war", "war'", "war’", "war\u{301}"), "Warlock")
}

test "accents, apostrophes and case don't count" {
  expect finds(each("emi", "ÉMI", "e\u{300}mi"), each("Émile", "Emile", "E\u{301}mile"))
  expect finds(
    each(" HANDMAID'S  t", "handmaids t"),
    each("The Handmaid’s Tale", "Handmaid's Tale"),
  )
  expect not finds("s", "The Handmaid’s Tale") and not finds("handmaid ", "The Handmaid’s Tale")
  expect finds("strasse ", "Die Straße") and finds("οδος ", "Η ΟΔΌΣ") and finds("ист", "История")
}

test "other marks and all numbers are part of a word, which is composed again" {
  expect wanted("हिन्दी, ½ Ⅷ ٣_x") == "हिन्दी ½ ⅷ ٣ x"
  expect not finds("か", "がっこう") and finds("か\u{3099}", "がっこう")
  expect not finds("하", "한국") and finds("\u{1112}\u{1161}'\u{11ab}", "한국")
}

test "typed text with no words matches every title, even one that has none" {
  expect finds(each("", " ", "?!", "’", "\u{301}", "📗"), each("Emma", "???", "📗", "'"))
  expect not finds("a", each("???", "📗", "'"))
}

const pieces: List<Text> = [
  "a",
  "A",
  "b",
  "1",
  " ",
  " ",
  "-",
  "'",
  "’",
  "É",
  "\u{301}",
  "\u{34f}",
  "\u{345}",
  "ß",
  "ŉ",
  "İ",
  "≠",
  "\u{3099}",
  "か",
  "\u{1112}",
  "\u{1161}",
  "\u{5b0}",
  "\u{5b1}",
  "📗",
  "\u{a0}",
  "\u{2000}",
]

fn drawn_text(most: Int) -> Text {
  List.filled_by(Sim.below(most + 1), _ => sim.one_of(pieces)).join("")
}

test "odd texts match as the plain version says" (rounds: u8) {
  for _ in 0..rounds { _ = finds(drawn_text(3), drawn_text(8)) }
}

test "any title has the plain version's words" (title: Text) {
  expect wording_of(books.key_of(title)) == Words.of(title).list.map(word => "{word} ").join("")
}

// `check --prefixes` prints such starts, for `scan --words` to take.
test "the start of a wording stays as it is when it's typed" (rounds: u8) {
  for _ in 0..rounds {
    start = copy wording_of(books.key_of(drawn_text(8))).first_chars(Sim.below(8))
    expect wanted(start) == start
  }
}
