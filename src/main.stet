// titles CATALOG COMMAND
//
// The command that drives the storage engine. It prints only once the catalog is unlocked again.
import cli
import io
import streams
import system
import ./audit
import ./batch { Batch, Mistake, Refused }
import ./books { Action, Loans }
import ./catalog { Committed }
import ./catalog_settings { Places, Reserves, Settings, Threshold }
import ./journal { Journal }
import ./listing { Listing }
import ./pages { Pages }
import ./plain/pager { Pager }
import ./problems { Damaged, InDoubt, Problem }
import ./reports { Report }

// A journal may have the only copy of the latest commits. So a folder that has one is never started
// afresh, or taken for one that has a catalog in the first format, or none.
claim before Pages.new(_) { Journal.open returned none }
claim before Pager.open_to_read(_) { Journal.open returned none }
claim before Pager.open_to_write(_, _) { Journal.open returned none }
claim before pager.is_unfinished(_) { Journal.open returned none }

// An interrupted commit is only finished in a catalog that has passed a check.
claim before Pages.recover(_) { audit.check returned _ }

// Suggests the most borrowed titles that start with a few letters, or have a word that does.
data Options {
  catalog: Text,  // the folder that holds the catalog
  command: Command,
}

type Command =
  | create(Create)                      // start an empty catalog
  | add(title: Text, loans: Loans?)     // add a book, with the loans that it has had so far
  | loan(title: Text)                   // count a loan
  | correct(title: Text, loans: Loans)  // replace a book's count of loans
  | withdraw(title: Text)               // remove a book
  | apply                               // make the changes on standard input, in one commit
  | halve                               // halve every book's count of loans, rounding down
  | index                               // keep shortlists ready for words too, from now on
  | suggest(prefix: Text?)              // print the most borrowed matches
  | find(typed: Text?)                  // print the most borrowed matches, from any word on
  | scan(prefix: Text?, Scan)           // print every match, by reading the whole catalog
  | check(Check)                        // test every page and every shortlist

data Scan {
  words: Bool,  // match from the start of any word, and not just of the title
}

data Check {
  prefixes: Bool,  // list the prefixes that have shortlists
}

data Create {
  places: Places = 10,        // how many suggestions to give
  reserves: Reserves = 4,     // how many more books to keep behind them
  threshold: Threshold = 32,  // how many titles a prefix has to cover to get a shortlist
}

Options is cli.Cli { catalog as "CATALOG", command as "COMMAND" }

table Exit  | code: u8 {
  refused   | 1
  bad_input | 2
  io_failed | 3
  damaged   | 4
  in_doubt  | 5
}

data BadLine { number: Int, mistake: Mistake }
data RefusedLine { number: Int, refused: Refused }

// Most of a suggestion's time goes on starting the program, so the commonest commands don't
// wait for the parser. Returns none for any other.
fn usual_command(arguments: [Str]) -> Command? {
  [folder, verb, operand] = arguments else return none
  if folder.is_empty() or folder.starts_with("-") or operand.starts_with("-") { return none }
  match verb {
    "suggest" => :suggest(operand)
    "find" => :find(operand)
    "loan" => :loan(operand)
    else => none
  }
}

// With `cli.read` and a `cli.File`, every run would take a fifth longer, as the runtime would parse
// the command line too. So this refuses what a `cli.File` does, and the folder is the first
// argument.
fn parse_command(arguments: [Str]) -> Command {
  Options { catalog: folder, command } = cli.parse<Options>("titles", arguments)
  if folder.is_empty() { fail cli.invalid("titles", "CATALOG: the path is empty") }
  if folder == "-" {
    fail cli.invalid(
      "titles",
      "CATALOG: - isn't accepted in place of a file. For a file with that name, write ./-",
    )
  }

  if folder.starts_with("-") { fail cli.invalid("titles", "unknown option {folder}") }
  command
}

fn run(folder: Path, command: Command) {
  // A command that changes the catalog only ends well once it has been committed.
  claim if succeeds and command is not :suggest(_) | :find(_) | :scan(_, _) | :check(_) {
    catalog.commit returned _
      or catalog.create returned _
      or catalog.halve returned _
      or catalog.index returned _
  }

  // Nor does it fail after that, or it might be repeated.
  claim if fails {
    catalog.commit never returned _
      and catalog.create never returned _
      and catalog.halve never returned _
      and catalog.index never returned _
  }

  match command {
    :create(Create { places, reserves, threshold }) => {
      warn_if_unfinished(catalog.create(folder, Settings { places, reserves, threshold }))
    }
    :add(title, loans) => commit_one(folder, title, :add(loans else 0))
    :loan(title) => commit_one(folder, title, :loan)
    :correct(title, loans) => commit_one(folder, title, :correct(loans))
    :withdraw(title) => commit_one(folder, title, :withdraw)
    :apply => commit_input(folder)
    :halve => warn_if_unfinished(catalog.halve(folder))
    :index => warn_if_unfinished(catalog.index(folder))
    :suggest(prefix) => print_books(catalog.suggest(folder, as_utf8(prefix else "")))
    :find(typed) => print_books(catalog.find(folder, as_utf8(typed else "")))
    :scan(prefix, Scan { words: false }) =>
      print_books(catalog.scan(folder, as_utf8(prefix else "")))
    :scan(typed, Scan { words: true }) =>
      print_books(catalog.scan_words(folder, as_utf8(typed else "")))
    :check(Check { prefixes }) => print_report(catalog.check(folder), prefixes)
  }
}

// An argument's invalid bytes arrive as private characters, which mustn't end up in a title.
fn as_utf8(argument: Str) -> Text {
  system.raw_name_bytes(argument).into_text() else fail Mistake.not_utf8
}

fn commit_one(folder: Path, title: Str, action: Action) {
  warn_if_unfinished(catalog.commit(folder, Batch.of([batch.change(as_utf8(title), action)])))
}

// Reads all the changes before it locks the catalog, so that slow input doesn't hold up visitors.
fn commit_input(folder: Path) {
  changes = read_batch() catch streams.LineTooLong(_) { panic("a line has no limit") }
  committed = catalog.commit(folder, changes) catch Refused(refused) {
    fail RefusedLine { number: changes.line_number(refused.offset), refused }
  }

  warn_if_unfinished(committed)
}

fn read_batch() -> Batch {
  var changes = Batch.new(), lines = streams.LineReader.new(system.no_limit)
  while lines.next(() => io.read_stdin_chunk()) {
    number = lines.number

    // What's left of a line that was cut may be a good one, for another book or another count.
    if lines.line_with_ending().last() != '\n' { fail BadLine { number, mistake: :no_newline } }
    var line = lines.line()
    if number == 1 and line.strip_prefix(byte_order_mark) is some(rest) { line = rest }
    changes.add_line(line) catch mistake { fail BadLine { number, mistake } }
  }

  changes
}

const byte_order_mark = "\u{feff}"

fn describe(refused: Refused) -> Text { "\"{refused.title}\" {refused.reason.message}" }

fn warn_if_unfinished(committed: Committed) {
  if committed.still_in_journal is some(cause) {
    io.print_error("titles: saved, but only in the journal so far: {cause}")
  }
}

fn print_books(found: Listing) { io.with_stdout(add => add(found.lines)) }

fn print_report(found: Report, lists_prefixes: Bool) {
  io.with_stdout(add => {
    if lists_prefixes {
      for busy in found.shortlists {
        add("\"{busy.prefix}\" lists {busy.listed} of {busy.covered}\n")
      }

      for busy in found.word_lists {
        add("words \"{busy.prefix}\" lists {busy.listed} of {busy.covered}\n")
      }
    }

    shortlists = found.shortlists.size.with_noun("shortlist", "shortlists")
    add("ok: {found.titles.with_noun("title", "titles")}, {shortlists}\n")
  })
}

fn report(exit: Exit, message: Str) -> u8 {
  io.report(exit.code, "titles: {system.unquoted_line(message)}")
}

const unsettled_message =
  "a commit was cut short, so someone who may write to the catalog has to run a command first"

const access_message =
  "this needs a new journal, and you can't give one the catalog's owner, group and permissions, so"
    + " its owner or root has to make a change first"

fn main() -> u8 {
  claim if result == 0 { run never failed } else { run never returned _ }

  arguments = Env.args()
  words = arguments.map(argument => argument[..])
  command = usual_command(words) else (parse_command(words) catch e { return cli.report(e) })
  run("{arguments[0]}", command) catch failure {
    return match failure {
      Refused(refused) => report(:refused, describe(refused))
      RefusedLine(line) => report(:refused, "line {line.number}: {describe(line.refused)}")
      Problem(:already_created) => report(:refused, "there's a catalog in that folder already")
      Problem(:too_large) => report(:refused, "the catalog can't grow any larger")
      Problem(:not_created) => report(:bad_input, "there's no catalog in that folder")
      Problem(:unsettled) => report(:io_failed, unsettled_message)
      Problem(:cant_keep_access) => report(:io_failed, access_message)
      Mistake(mistake) => report(:bad_input, mistake.message)
      BadLine(line) => report(:bad_input, "line {line.number}: {line.mistake.message}")
      io.Error(cause) => report(:io_failed, "{cause}")
      Damaged(damage) => report(:damaged, "the catalog is damaged: {damage.detail}")
      InDoubt(doubt) => report(:in_doubt, "this may or may not have been saved: {doubt.cause}")
    }
  }

  0
}
