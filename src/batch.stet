// Reads a list of changes. Each is a line with a command's words, and tabs between them.
import ./books { Action, Change, Loans }

pub table Mistake | message: Str {
  not_utf8        | "that isn't UTF-8"
  bad_command     | "expected add, loan, correct or withdraw, with a tab before each of its operands"
  bad_title       | "a title can't be blank, or have control characters"
  bad_loans       | "loans have to be a whole number, from 0 to 9223372036854775807"
}

// Returns none for a blank line.
pub fn parse_line(line: [u8]) -> Change? {
  text = line.utf8() else fail Mistake.not_utf8
  if text.is_blank() { return none }
  match text.split('\t').list() {
    ["add", title] => change(title, :add(0))
    ["add", title, loans] => change(title, :add(parse_loans(loans)))
    ["loan", title] => change(title, :loan)
    ["correct", title, loans] => change(title, :correct(parse_loans(loans)))
    ["withdraw", title] => change(title, :withdraw)
    else => fail Mistake.bad_command
  }
}

pub fn change(typed_title: Str, action: Action) -> Change {
  Change { title: books.parse_title(typed_title) else fail Mistake.bad_title, action }
}

fn parse_loans(digits: Str) -> Loans {
  number = digits.trim().to_int() else fail Mistake.bad_loans
  Loans.of(number) else fail Mistake.bad_loans
}
