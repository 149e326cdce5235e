// Reads a list of changes. Each is a line with a command's words, and tabs between them.
import leb128
import ./books { Action, Change, Loans, Refusal }
import ./cards { Card }

pub table Mistake | message: Str {
  not_utf8        | "that isn't UTF-8"
  bad_command     | "expected add, loan, correct or withdraw, with a tab before each of its operands"
  bad_title       | "a title can't be blank, or have control characters"
  bad_loans       | "loans have to be a whole number, from 0 to 9223372036854775807"
  no_newline      | "its newline is missing, so the input may have been cut off"
}

// Changes in order, packed into about as many bytes as their titles have. Each is a byte for its
// action, a varint if that has a count, and a card. A change is named by its offset.
pub type Batch {
  pub readonly bytes: List<u8> = [],
  pub readonly count: Size = 0,
  blank_lines: List<Size> = [],  // the offset that each came at
}

// `end` is the offset of the next change.
pub data Item { action: Action, card: Card, end: Size }

// The change at this offset was refused, and so none was made.
pub data Refused { offset: Size, title: Text, reason: Refusal }

const add_code = 0
const loan_code = 1
const correct_code = 2
const withdraw_code = 3

pub fn Batch.new() -> Batch { Batch {} }

pub fn Batch.of(changes: [Change]) -> Batch {
  var batch = Batch {}
  for change in changes { batch.add(change) }
  batch
}

pub fn Batch.add(edit self, change: Change) {
  @put_action(change.action)
  key = books.key_of(change.title)
  if key.equals_no_case_ascii(change.title) {
    cards.put_title(edit @bytes, change.title)
  } else {
    cards.put(edit @bytes, key, change.title)
  }
}

pub fn Batch.add_card(edit self, action: Action, card: Card) {
  @put_action(action)
  cards.put(edit @bytes, card.text, card.title)
}

pub fn Batch.add_line(edit self, line: [u8]) {
  if parse_usual_line(line) is some((action, title)) {
    @put_action(action)
    cards.put_title(edit @bytes, title)
  } else if parse_line(line) is some(change) {
    @add(change)
  } else {
    @blank_lines.push(@bytes.size)
  }
}

pub inline fn Batch.item(self, offset: Size) -> Item {
  var at: Int = offset + 1
  action: Action = match @bytes[offset] {
    batch.loan_code => :loan
    batch.withdraw_code => :withdraw
    code => {
      loans = Loans(leb128.read(@bytes, edit at) else panic("`put_action` wrote a count here"))
      if code == add_code { :add(loans) } else { :correct(loans) }
    }
  }

  card = cards.read(@bytes, at) catch _ { panic("a card was put here") }
  Item { action, card, end: at + card.size }
}

pub fn Batch.refused(self, offset: Size, reason: Refusal) -> Refused {
  Refused { offset, title: @item(offset).card.title.utf8_lossy(), reason }
}

// Returns the number of the line that a change came from, counting from 1.
pub fn Batch.line_number(self, offset: Size) -> Int {
  var number = 1 + @blank_lines.count(blank => blank <= offset), at: Size = 0
  while at < offset {
    at = @item(at).end
    number += 1
  }

  number
}

inline fn Batch.put_action(edit self, action: Action) {
  @count += 1
  @bytes.push(match action {
    :add(_) => add_code
    :loan => loan_code
    :correct(_) => correct_code
    :withdraw => withdraw_code
  })

  if action is :add(loans) | :correct(loans) { leb128.put(edit @bytes, u64(loans)) }
}

const printable = ascii_set_where(byte => byte is ' '..='~')

// Reads a loan or an add of an ASCII title that needs no trimming, without allocating. Returns none
// for any other line, which `parse_line` then has to judge.
inline fn parse_usual_line(line: [u8]) -> (Action, [u8])? {
  is_loan = line.starts_with("loan\t")
  if not is_loan and not line.starts_with("add\t") { return none }
  start = if is_loan { 5 } else { 4 }
  end = line.skip(start, printable)
  if end == start or line[start] == ' ' or line[end - 1] == ' ' { return none }
  title = line[start..end]
  if end == line.size {
    return (if is_loan { :loan } else { :add(0) }, title)
  }

  if is_loan or line[end] != '\t' { return none }
  (:add(try line[end + 1..].parse_digits(10)), title)
}

// Returns none for a blank line.
pub fn parse_line(line: [u8]) -> Change? {
  text = line.utf8() else fail Mistake.not_utf8
  if text.is_blank() { return none }
  match text.split('\t').list() {
    ["add", title] => change(title, :add(0))
    ["add", title, loans] => change(title, :add(parse_loans(loans)))
    ["loan", title] => change(title, :loan)
    ["correct", title, loans] => change(title, :correct(parse_loans(loans)))
    ["withdraw", title] => change(title, :withdraw)
    else => fail Mistake.bad_command
  }
}

pub fn change(typed_title: Str, action: Action) -> Change {
  Change { title: books.parse_title(typed_title) else fail Mistake.bad_title, action }
}

fn parse_loans(digits: Str) -> Loans {
  number = digits.trim().to_int() else fail Mistake.bad_loans
  Loans.of(number) else fail Mistake.bad_loans
}
