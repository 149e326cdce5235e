import sim

fn book(title: Str, loans: Loans) -> Book { Book { key: key_of(title), title, loans } }

fn outcome(action: Action, held: Book?) -> Book? {
  Change { title: "EMMA", action }.outcome("emma", held)
}

test "a key ignores case and how an accent was typed, but not the accent" {
  expect key_of("The Hobbit") == "the hobbit"
  expect key_of("E\u{301}mile") == "émile" and key_of("ÉMILE") == "émile"
  expect key_of("Straße") == key_of("STRASSE")
  expect key_of("ΟΔΟΣΤΡΩΜΑ").starts_with(key_of("οδος"))
  expect key_of("The ") == "the "
}

test "every Latin letter has its plain key, beside each other one and before an accent" {
  set_time_limit(120s)
  letters = List.filled_by(latin_end + 16, code => Char.of(u32(code)) else panic("a character"))
  for first in letters {
    var text = ""
    for second in letters {
      if latin_key_of("{second}") is not none { text.add("{first}{second}") }
    }

    expect key_of(text) == plain_key_of(text)
    expect key_of("{first}\u{301}") == plain_key_of("{first}\u{301}")
  }
}

test "the table gives the plain key of a whole Latin title" (size: u8) {
  var title = ""
  for _ in 0..size % 40 {
    letter = Char.of(u32(Sim.below(latin_end))) else panic("a character")
    if latin_key_of("{letter}") is not none { title.push_char(letter) }
  }

  expect latin_key_of(title) == plain_key_of(title)
}

test "a title is trimmed, and has to fit on a line" {
  expect parse_title("  Emma ") == "Emma"
  expect parse_title(each("", " ", "a\tb", "a\nb", "a\u{1b}[2J")) is none
}

test "loans rank first, and then text order whatever the case" {
  expect ranks_before(book("Zorba", 2), book("Emma", 1))
  expect ranks_before(book("apple", 1), book("Banana", 1))
  expect ranks_before(book("Emma", 1), book("Emma II", 1))
  expect not ranks_before(book("Emma", 1), book("Emma", 1))
}

test "each change has its outcome, and keeps the title as it was first spelled" {
  expect outcome(:add(3), none) == book("EMMA", 3)
  expect outcome(:loan, book("Emma", 3)) == book("Emma", 4)
  expect outcome(:correct(1), book("Emma", 3)) == book("Emma", 1)
  expect outcome(:withdraw, book("Emma", 3)) is none
}

test "a change that makes no sense is refused" {
  expect outcome(:add(0), book("Emma", 3)) fails :already_added
  expect outcome(each(:loan, :correct(1), :withdraw), none) fails :unknown_title
  expect outcome(:loan, book("Emma", Int.max_value())) fails :too_many_loans
}
