// An interrupted commit is never finished in a damaged catalog, or under the wrong journal.
import server/scenarios { read_file_bytes, remove_file, run_command, write_file }
import ../blocks { page_size }
import ../main { with_empty_disk }
import ./earlier_formats { first_format_files, with_first_format, with_stale_second_format }
import ./helpers { exit_damaged, interrupt, output_of, run_quietly, saved_file }

fn adds_of(first: Int, count: Size) -> Text {
  List.filled_by(count, index => "add\tBook {first + index}\t{index}\n").join("")
}

const every_change: List<Text> = [
  "db loan 'Book 1'",
  "db add Dune",
  "db correct 'Book 2' 0",
  "db withdraw 'Book 3'",
  "db apply",
  "db halve",
  "db index",
  "db create",
]

// Each change meets this file in place of the one that's there, and mustn't touch the pages.
fn expect_changes_refused(name: Str, spoiled: [u8]) {
  right = read_file_bytes("db/{name}")
  for command in every_change {
    write_file("db/{name}", spoiled)
    before = saved_file("pages")
    expect run_command(command).exit_code == exit_damaged and saved_file("pages") == before
  }

  expect run_command("db check").exit_code == exit_damaged
  if right is some(saved) { write_file("db/{name}", saved) } else { remove_file("db/{name}") }
}

test "a loan doesn't destroy newer books after the wrong journal is put back" with scenarios {
  set_time_limit(120s)
  run_as_written()
  with_empty_disk(() => {
    run_quietly("db create")
    run_quietly("db apply", adds_of(0, 1000))
    _ = interrupt("db apply", adds_of(1000, 2000), after_syncs: 3)
    wrong = saved_file("pages.journal")
    run_quietly("db apply", adds_of(3000, 2000))
    right = saved_file("pages.journal")

    write_file("db/pages.journal", wrong)
    expect run_command("db check").exit_code == exit_damaged
    expect run_command("db loan 'Book 1'").exit_code == exit_damaged
    write_file("db/pages.journal", right)
    expect output_of("db check").starts_with("ok: 5,000 titles")
  })
}

test "whichever sync an old journal was left at, no change harms the newer pages" with scenarios {
  set_time_limit(120s)
  run_as_written()
  with_empty_disk(() => {
    run_quietly("db create")
    run_quietly("db apply", adds_of(0, 600))
    if each(true, false) { run_quietly("db index") }
    _ = interrupt("db apply", adds_of(600, 300), after_syncs: each(0..5))
    wrong = saved_file("pages.journal")

    // This changes pages that the old journal doesn't have.
    run_quietly("db apply", adds_of(900, 600))
    run_quietly("db halve")
    books = output_of("db scan")
    expect_changes_refused("pages.journal", wrong)
    expect output_of("db scan") == books and output_of("db check").starts_with("ok")
  })
}

test "whichever sync a commit was left at, no change finishes it beside a damaged page"
    with scenarios {
  set_time_limit(120s)
  run_as_written()
  with_empty_disk(() => {
    run_quietly("db create")
    run_quietly("db apply", "add\t{"Long ".repeat(1000)}\n{adds_of(0, 300)}")
    (input, syncs) = each((adds_of(300, 300), each(0..5)), ("loan\tBook 1\n", 0))
    _ = interrupt("db apply", input, after_syncs: syncs)

    // Nothing but a check reads this title's block.
    (sound, log) = (saved_file("pages"), saved_file("pages.journal"))
    var spoiled = copy sound
    spoiled[sound.find_bytes("Long Long") else panic("it was added")] ^= 1
    write_file("db/pages", spoiled)
    for command in every_change {
      write_file("db/pages.journal", log)
      expect run_command(command).exit_code == exit_damaged and saved_file("pages") == spoiled
    }

    write_file("db/pages", sound)
    run_quietly("db loan 'Book 1'")
  })
}

test "no change harms the newer pages under an old journal in the first format" with scenarios {
  set_time_limit(120s)
  titles = List.filled_by(300, number => "Book {number}")
  older = first_format_files(titles[..150], is_unfinished: true)
  wrong = older.get("db/journal") else panic("it's unfinished")
  with_first_format(titles, () => {
    books = output_of("db scan")
    expect_changes_refused("journal", wrong)
    expect output_of("db scan") == books
  })
}

test "no change cuts off the last pages of a damaged catalog in the second format" with scenarios {
  with_stale_second_format(() => {
    expect_changes_refused("pages", saved_file("pages") + List.filled(page_size, u8(1)))
  })
}
