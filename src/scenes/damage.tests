// Damaged, old and missing files are reported, in every format, and never give a wrong answer.
import server/scenarios { CommandResult, read_file_bytes, run_command, write_file }
import ../blocks { page_size }
import ../main { with_empty_disk }
import ./earlier_formats { with_each_earlier_format, with_stale_second_format }
import ./helpers { exit_damaged, output_of, run_quietly, saved_file, with_catalog }

// How many pages were put back, and how many commands reported damage in all.
data Noticed { pages: Size = 0, reports: Size = 0 }

// Puts back one page at a time from this copy of the file, wherever it differs. `check` has to
// report each, and each command has to report it too or else give its usual answer.
fn expect_each_page_noticed(older: [u8], commands: [Str] = []) -> Noticed {
  (latest, answers) = (saved_file("pages"), commands.map(command => output_of(command)))
  var noticed = Noticed {}
  for start in 0..min(older.size, latest.size) by page_size {
    page = older[start..][..page_size]
    if page == latest[start..][..page_size] { continue }
    noticed.pages += 1
    write_file("db/pages", latest[..start] + page + latest[start + page_size..])
    expect run_command("db check").exit_code == exit_damaged
    for index, command in commands {
      outcome = run_command(command)
      if outcome == CommandResult { stdout: answers[index] } { continue }
      expect outcome.exit_code == exit_damaged and outcome.stdout == ""
      noticed.reports += 1
    }
  }

  write_file("db/pages", latest)
  noticed
}

// Loads this many volumes, and withdraws the favorites. Returns the pages as they were in between.
fn withdraw_favorites(count: Size, kept: Size, is_indexed: Bool) -> List<u8> {
  var adds = "", withdrawals = ""
  for number in 0..count {
    adds.add("add\tVolume {number}\t{number}\n")
    if number >= kept { withdrawals.add("withdraw\tVolume {number}\n") }
  }

  run_quietly("db create")
  run_quietly("db apply", adds)
  if is_indexed { run_quietly("db index") }
  older = saved_file("pages")
  run_quietly("db apply", withdrawals)
  older
}

// Changes one byte of the file, or cuts it off there.
test "damage is reported, and never gives a wrong answer" (position: u16, flipped: u8?)
    with scenarios {
  with_catalog(() => {
    var saved = saved_file("pages")
    at = Int(position) % saved.size
    if flipped is some(bits) { saved[at] ^= max(bits, 1) } else { saved.truncate(at) }
    write_file("db/pages", saved)

    outcome = run_command(each("db suggest e", "db loan Emma", "db check"))
    expect outcome.exit_code == exit_damaged and outcome.stdout == ""
    expect saved_file("pages") == saved
  })
}

// The last page has the cards, which this halving only reads for a count that's kept on one.
test "a halving reports a damaged page that it needs, and leaves any other to be reported"
    with scenarios {
  (page, loans) = (each(0..4), each(5, Int.max_value()))
  with_catalog(() => {
    run_quietly("db correct Emma {loans}")
    sound = saved_file("pages")
    expect sound.size == 4 * page_size
    var spoiled = copy sound
    spoiled[page * page_size + each(0, 12, page_size - 1)] ^= 1
    write_file("db/pages", spoiled)

    is_needed = page < 3 or loans > 5
    expect run_command("db halve").exit_code == if is_needed { exit_damaged } else { 0 }
    expect run_command("db check").exit_code == exit_damaged
    expect saved_file("pages") == spoiled
    write_file("db/pages", sound)
    expect output_of("db scan")
      == if is_needed {
        "{loans}\tEmma\n3\tEmpire Falls\n0\tEmil\n"
      } else {
        "2\tEmma\n1\tEmpire Falls\n0\tEmil\n"
      }
  })
}

test "an old copy of a page is reported, and never gives a wrong answer" with scenarios {
  set_time_limit(120s)
  run_as_written()
  with_empty_disk(() => {
    older = withdraw_favorites(900, kept: 700, is_indexed: false)
    commands = ["db suggest v", "db suggest 'volume 7'", "db suggest 'volume 85'", "db scan"]
    expect expect_each_page_noticed(older, commands).pages >= 5
  })
}

test "a damaged or old page of the word lists is reported, and never gives a wrong answer"
    with scenarios {
  set_time_limit(120s)
  run_as_written()
  is_spoiled = each(false, true)
  with_empty_disk(() => {
    var older = withdraw_favorites(400, kept: 250, is_indexed: true)
    if is_spoiled {
      latest = saved_file("pages")
      for at in 100..older.size by page_size { older[at] = ~latest[at] }
    }

    // Page 0 and the ledger only account for two of each command's reports.
    commands = ["db find v", "db find 2", "db find 'volume 24'", "db find 35"]
    expect expect_each_page_noticed(older, commands).reports > 2 * commands.size
  })
}

test "from an upgrade on, an old copy of any page is reported, even one from before it"
    with scenarios {
  with_each_earlier_format(() => {
    var copies = List<List<u8>>()
    for input in ["", "add\t{"Long ".repeat(1000)}\nloan\tEmma\n"] {
      copies.push(saved_file("pages"))
      run_quietly("db apply", input)
      expect copies.sum(older => expect_each_page_noticed(older).pages) > 0
    }
  })
}

test "an upgrade from the second format is refused if an old page doesn't fit" with scenarios {
  with_stale_second_format(() => {
    saved = saved_file("pages")
    expect run_command(each("db apply", "db index", "db halve")).exit_code == exit_damaged
    expect saved_file("pages") == saved
  })
}

test "a catalog whose journal is lost or spoiled is reported, and isn't overwritten"
    with scenarios {
  with_catalog(() => {
    saved = saved_file("pages")
    write_file("other/pages", saved)
    if each(true, false) { write_file("other/pages.journal", "x".repeat(each(0, 9000))) }
    outcome = run_command(each("other suggest e", "other loan Emma", "other check"))
    expect outcome.exit_code == exit_damaged and outcome.stdout == ""
    expect run_command("other create").exit_code != 0 and read_file_bytes("other/pages") == saved
  })
}

test "a catalog whose pages are lost or emptied is reported, and its journal isn't overwritten"
    with scenarios {
  with_catalog(() => {
    saved = saved_file("pages.journal")
    write_file("other/pages.journal", saved)
    if each(true, false) { write_file("other/pages", "") }
    outcome = run_command(each("other create", "other suggest e"))
    expect outcome.exit_code == exit_damaged and outcome.stdout == ""

    // With the pages put back, the latest commits are all there.
    write_file("other/pages", saved_file("pages"))
    expect output_of("other scan") == output_of("db scan")
  })
}

test "creating a catalog doesn't overwrite someone's file that has the same name" with scenarios {
  path = each("db/pages", "db/pages.journal", "db/journal")
  with_empty_disk(() => {
    write_file(path, "my notes")
    expect run_command("db create").exit_code == exit_damaged
    expect read_file_bytes(path) == "my notes".bytes
  })
}
