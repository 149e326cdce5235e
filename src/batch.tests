test "each kind of change is read" {
  expect parse_line("add\tThe Hobbit") == Change { title: "The Hobbit", action: :add(0) }
  expect parse_line("add\t 1984 \t12") == Change { title: "1984", action: :add(12) }
  expect parse_line("loan\tEmma") == Change { title: "Emma", action: :loan }
  expect parse_line("correct\tEmma\t0") == Change { title: "Emma", action: :correct(0) }
  expect parse_line("withdraw\tEmma") == Change { title: "Emma", action: :withdraw }
  expect parse_line(" ") is none
}

test "a line with a mistake is refused" {
  expect parse_line(
    each("add Emma", "lend\tEmma", "loan\tEmma\t2", "correct\tEmma")
  ) fails :bad_command
}

test "a bad title or count is refused" {
  expect parse_line(concat(["add\tCaf", [0xc3]])) fails :not_utf8
  expect parse_line("add\t\t3") fails :bad_title
  expect parse_line("add\tEmma\t{each("", "-1", "1.5", "9223372036854775808")}") fails :bad_loans
}
