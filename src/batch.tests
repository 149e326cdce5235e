import sim

test "each kind of change is read" {
  expect parse_line("add\tThe Hobbit") == Change { title: "The Hobbit", action: :add(0) }
  expect parse_line("add\t 1984 \t12") == Change { title: "1984", action: :add(12) }
  expect parse_line("loan\tEmma") == Change { title: "Emma", action: :loan }
  expect parse_line("correct\tEmma\t0") == Change { title: "Emma", action: :correct(0) }
  expect parse_line("withdraw\tEmma") == Change { title: "Emma", action: :withdraw }
  expect parse_line(" ") is none
}

test "a line with a mistake is refused" {
  expect parse_line(
    each("add Emma", "lend\tEmma", "loan\tEmma\t2", "correct\tEmma")
  ) fails :bad_command
}

test "a bad title or count is refused" {
  expect parse_line(concat(["add\tCaf", [0xc3]])) fails :not_utf8
  expect parse_line("add\t\t3") fails :bad_title
  expect parse_line("add\tEmma\t{each("", "-1", "1.5", "9223372036854775808")}") fails :bad_loans
}

const verbs: List<Text> = [
  "add\t", "add\t", "loan\t", "loan\t", "correct\t", "withdraw\t", "add", "",
]

const pieces: List<Text> = [
  "Emma",
  "The Old Curiosity Shop",
  " ",
  "\t",
  "\t7",
  "\t",
  "0",
  "+",
  "-",
  "é",
  "É",
  "ß",
  "\u{a0}",
  "\u{7f}",
  "\u{85}",
  "\r",
  "~",
  "\t9223372036854775807",
  "8",
]

test "a batch holds what the plain parser reads, and refuses what it refuses" (size: u8) {
  var batch = Batch.new(), number = 0
  for _ in 0..size {
    var line = sim.one_of(verbs)
    for _ in 0..Sim.below(4) { line.add(sim.one_of(pieces)) }
    offset = batch.bytes.size
    parsed = parse_line(line) catch mistake {
      expect batch.add_line(line) fails mistake
      continue
    }

    batch.add_line(line)
    number += 1
    change = parsed else continue
    item = batch.item(offset)
    expect item.action == change.action and item.card.title == change.title.bytes
    expect item.card.text.lower_ascii() == books.key_of(change.title).bytes
    expect item.end == batch.bytes.size and batch.line_number(offset) == number
  }
}
