fn book(title: Str, loans: books.Loans) -> Book { Book { key: title, title, loans } }
fn titles(list: Shortlist) -> Text { list.books.map(listed => listed.title).join(" ") }

// Lists a, b and c, and leaves out d.
fn three_of_four() -> Shortlist {
  Shortlist.of([book("d", 2), book("b", 6), book("a", 8), book("c", 4)], 3)
}

test "a list keeps the best books, and knows whether it left any out" {
  expect titles(three_of_four()) == "a b c" and not three_of_four().is_whole
  tied = Shortlist.of([book("b", 1), book("a", 1)], 3)
  expect titles(tied) == "a b" and tied.is_whole
}

test "a book that rises pushes the last one off" {
  var list = three_of_four()
  list.adjust("d", book("d", 7), 3)
  expect titles(list) == "a d b"
}

test "a loan of the last listed book keeps it listed" {
  var list = three_of_four()
  list.adjust("c", book("c", 5), 3)
  expect titles(list) == "a b c"
}

test "a book that falls below the last one drops off, since an unlisted one may beat it" {
  var list = three_of_four()
  list.adjust("a", book("a", 1), 3)
  expect titles(list) == "b c"
  expect list.can_fill(2) and not list.can_fill(3)
}

test "a withdrawal moves a reserve up" {
  var list = three_of_four()
  list.adjust("a", none, 3)
  expect list.best(2) == [book("b", 6), book("c", 4)]
}

test "a merge of whole lists is whole if it fits" {
  left = Shortlist.of([book("a", 5), book("c", 1)], 3)
  right = Shortlist.of([book("b", 5)], 3)
  expect titles(merge(left, right, 3)) == "a b c" and merge(left, right, 3).is_whole
  expect titles(merge(left, right, 2)) == "a b" and not merge(left, right, 2).is_whole
}

test "a merge doesn't let a book pass one that the other list left out" {
  other = Shortlist.of([book("x", 5), book("y", 1)], 9)

  // y mustn't follow c, since the unlisted d beats it.
  expect titles(merge(three_of_four(), other, 9)) == "a b x c"
  expect titles(merge(other, three_of_four(), 9)) == "a b x c"
}
