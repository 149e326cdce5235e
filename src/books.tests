fn book(title: Str, loans: Loans) -> Book { Book { key: key_of(title), title, loans } }

fn outcome(action: Action, held: Book?) -> Book? {
  Change { title: "EMMA", action }.outcome("emma", held)
}

test "a key ignores case and how an accent was typed, but not the accent" {
  expect key_of("The Hobbit") == "the hobbit"
  expect key_of("E\u{301}mile") == "émile" and key_of("ÉMILE") == "émile"
  expect key_of("Straße") == key_of("STRASSE")
  expect key_of("ΟΔΟΣΤΡΩΜΑ").starts_with(key_of("οδος"))
  expect key_of("The ") == "the "
}

test "a title is trimmed, and has to fit on a line" {
  expect parse_title("  Emma ") == "Emma"
  expect parse_title(each("", " ", "a\tb", "a\nb", "a\u{1b}[2J")) is none
}

test "loans rank first, and then text order whatever the case" {
  expect ranks_before(book("Zorba", 2), book("Emma", 1))
  expect ranks_before(book("apple", 1), book("Banana", 1))
  expect ranks_before(book("Emma", 1), book("Emma II", 1))
  expect not ranks_before(book("Emma", 1), book("Emma", 1))
}

test "each change has its outcome, and keeps the title as it was first spelled" {
  expect outcome(:add(3), none) == book("EMMA", 3)
  expect outcome(:loan, book("Emma", 3)) == book("Emma", 4)
  expect outcome(:correct(1), book("Emma", 3)) == book("Emma", 1)
  expect outcome(:withdraw, book("Emma", 3)) is none
}

test "a change that makes no sense is refused" {
  expect outcome(:add(0), book("Emma", 3)) fails :already_added
  expect outcome(each(:loan, :correct(1), :withdraw), none) fails :unknown_title
  expect outcome(:loan, book("Emma", Int.max_value())) fails :too_many_loans
}
