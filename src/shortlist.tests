fn book(title: Str, loans: books.Loans) -> Book { Book { key: title, title, loans } }
fn titles(list: Shortlist) -> Text { list.books.map(listed => listed.title).join(" ") }

// Lists a, b and c, and leaves out d.
fn three_of_four() -> Shortlist {
  Shortlist.of([book("d", 2), book("b", 6), book("a", 8), book("c", 4)], 3)
}

test "a list keeps the best books, and knows whether it left any out" {
  expect titles(three_of_four()) == "a b c" and not three_of_four().is_whole
  tied = Shortlist.of([book("b", 1), book("a", 1)], 3)
  expect titles(tied) == "a b" and tied.is_whole
}

test "a book that rises pushes the last one off" {
  var list = three_of_four()
  list.adjust("d", book("d", 7), 3)
  expect titles(list) == "a d b"
}

test "a loan of the last listed book keeps it listed" {
  var list = three_of_four()
  list.adjust("c", book("c", 5), 3)
  expect titles(list) == "a b c"
}

test "a book that falls below the last one drops off, since an unlisted one may beat it" {
  var list = three_of_four()
  list.adjust("a", book("a", 1), 3)
  expect titles(list) == "b c"
  expect list.can_fill(2) and not list.can_fill(3)
}

test "a withdrawal moves a reserve up" {
  var list = three_of_four()
  list.adjust("a", none, 3)
  expect list.best(2) == [book("b", 6), book("c", 4)]
}
