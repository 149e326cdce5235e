// These tests run the real main on a simulated machine.
import file_details
import tasks
import server/scenarios {
  CommandResult, check_all_or_nothing, check_concurrent, main_host, power_loss, read_file_bytes,
  remove_file, run_command, start_command, write_file,
}
import system { FakeDisk }
import unicode
import unix
import ./blocks { page_size }
import ./books { Change }
import ./plain/nodes { Nodes }
import ./plain/records { Records }
import ./plain/tree

fn with_empty_disk(scene: fn()) { scenarios.run(main, autostart: false, scene) }

fn run_quietly(arguments: Str, input: Str = "") {
  expect run_command(arguments, input) == CommandResult {}
}

fn output_of(arguments: Str) -> Text {
  outcome = run_command(arguments)
  expect outcome.exit_code == 0 and outcome.stderr == ""
  outcome.stdout
}

fn expect_failure(arguments: Str, exit_code: Int, message: Str, input: Str = "") {
  expect run_command(arguments, input) == CommandResult { exit_code, stderr: "titles: {message}\n" }
}

// The catalog in db has one shortlist, at "em". It has no reserves, and leaves out Emil.
fn with_catalog(scene: fn()) {
  with_empty_disk(() => {
    run_quietly("db create --places 2 --reserves 0 --threshold 3")
    run_quietly("db add Emma 5")
    run_quietly("db add 'Empire Falls' 3")
    run_quietly("db add Emil")
    scene()
  })
}

test "suggestions follow loans, corrections and withdrawals" with scenarios {
  with_catalog(() => {
    expect output_of("db suggest E") == "5\tEmma\n3\tEmpire Falls\n"
    run_quietly("db correct emil 4")
    run_quietly("db loan EMIL")
    expect output_of("db suggest em") == "5\tEmil\n5\tEmma\n"
    run_quietly("db add Émile 9")
    run_quietly("db withdraw Emma")
    expect output_of("db suggest em") == "5\tEmil\n3\tEmpire Falls\n"
    expect output_of("db suggest") == "9\tÉmile\n5\tEmil\n"
    expect output_of("db scan") == "9\tÉmile\n5\tEmil\n3\tEmpire Falls\n"
  })
}

test "a prefix is matched as typed, spaces and all" with scenarios {
  with_catalog(() => {
    expect output_of("db suggest 'empire '") == "3\tEmpire Falls\n"
    expect output_of("db suggest 'emma '") == ""
    expect output_of("db suggest x") == "" and output_of("db scan x") == ""
  })
}

test "a scan by words lists each matching book once, with ties in the order of their keys"
    with scenarios {
  with_catalog(() => {
    run_quietly("db apply", "add\tÉmile\t3\nadd\tEmile\t3\nadd\tFalls of Em, Em\t3\nadd\t???\t1\n")
    expect output_of("db scan --words emi") == "3\tEmile\n3\tÉmile\n0\tEmil\n"
    expect output_of("db scan --words falls") == "3\tEmpire Falls\n3\tFalls of Em, Em\n"
    expect output_of("db scan --words 'em '") == "3\tFalls of Em, Em\n"
    expect output_of(each("db scan --words", "db scan --words !")) == output_of("db scan")
    expect output_of("db scan --words alls") == "" and output_of("db scan 'of em'") == ""
  })
}

const village = """
  add\tThe Hobbit\t12
  add\tHarry Potter and the Half-Blood Prince\t30
  add\tWolf Hall\t9
  add\tThe Handmaid’s Tale\t9
  add\tHôtel du Lac\t7
  add\tHowards End\t5
  add\tShogun\t40
  add\tWarlock\t20
  add\tWar and Peace\t4
  add\tThe Art of War\t4
  add\tWar, War, War!\t3

  """

const village_changes = """
  withdraw\tHarry Potter and the Half-Blood Prince
  correct\tthe hobbit\t1
  withdraw\tThe Handmaid’s Tale
  add\tHo Ho Ho\t5
  loan\tHowards End

  """

test "a visitor finds the most borrowed titles by any of their words" with scenarios {
  with_empty_disk(() => {
    run_quietly("db create --places 3 --reserves 1 --threshold 3")

    // It's indexed while it's empty, once it has books, or never.
    indexed_at = each(0..3)
    if indexed_at == 0 { run_quietly("db index") }
    run_quietly("db apply", village)
    expect output_of(`db find " HANDMAID'S  t"`) == "9\tThe Handmaid’s Tale\n"
    if indexed_at == 1 { run_quietly("db index") }
    expect output_of("db find h")
      == "30\tHarry Potter and the Half-Blood Prince\n12\tThe Hobbit\n9\tThe Handmaid’s Tale\n"

    run_quietly("db apply", village_changes)
    expect output_of("db find ho") == "7\tHôtel du Lac\n6\tHowards End\n5\tHo Ho Ho\n"
    expect output_of(each("db scan --words 'war '", "db find 'war '"))
      == "4\tThe Art of War\n4\tWar and Peace\n3\tWar, War, War!\n"

    expect output_of("db find") == output_of("db suggest") and output_of("db find alf") == ""
    expect output_of("db check --prefixes").contains("words \"ho\" lists") == (indexed_at < 2)
  })
}

fn saved_files() -> List<List<u8>?> {
  [read_file_bytes("db/pages"), read_file_bytes("db/pages.journal")]
}

test "an index adds the word lists to a check, and a second one changes nothing" with scenarios {
  with_catalog(() => {
    run_quietly("db add 'The Emu, Emu'")
    run_quietly("db index")
    expect output_of("db check --prefixes") == """
      "" lists 2 of 4
      "em" lists 2 of 3
      words "" lists 2 of 4
      words "em" lists 2 of 4
      ok: 4 titles, 2 shortlists

      """

    expect output_of("db check") == "ok: 4 titles, 2 shortlists\n"
    before = saved_files()
    run_quietly("db index")
    expect saved_files() == before
  })
}

test "a batch that's refused leaves the word lists as they were" with scenarios {
  with_catalog(() => {
    run_quietly("db index")
    expect_failure(
      "db apply",
      1,
      "line 2: \"Dune\" isn't in the catalog",
      "withdraw\tEmma\nloan\tDune\n",
    )
    expect output_of("db find em") == "5\tEmma\n3\tEmpire Falls\n"
  })
}

test "a command that's refused says why, and changes nothing" with scenarios {
  with_catalog(() => {
    run_quietly("db correct Emil 9223372036854775807")
    before = output_of("db scan")
    expect_failure("db add EMMA", 1, "\"EMMA\" is already in the catalog")
    expect_failure("db loan Dune", 1, "\"Dune\" isn't in the catalog")
    expect_failure("db withdraw Em", 1, "\"Em\" isn't in the catalog")
    expect_failure("db loan Emil", 1, "\"Emil\" has too many loans to count another")
    expect_failure("db create", 1, "there's a catalog in that folder already")
    expect_failure("db add ' '", 2, "a title can't be blank, or have control characters")
    expect_failure("other suggest e", 2, "there's no catalog in that folder")
    expect_failure("other find e", 2, "there's no catalog in that folder")
    expect_failure("other index", 2, "there's no catalog in that folder")
    expect_failure("other halve", 2, "there's no catalog in that folder")
    expect_failure("other add Dune", 2, "there's no catalog in that folder")
    expect run_command("db correct Emma -1").exit_code == 2
    expect run_command("other create --places 0").exit_code == 2
    expect run_command("other create --threshold 1").exit_code == 2
    expect output_of("db scan") == before
  })
}

test "the shortcut reads a command line as the parser does" (other: Text) {
  words: List<Text> = ["db", "", "-", "--", "-3", "-h", "help", "a=b", "The H", "+a", other]
  line = [each(words), each("suggest", "find", "loan", "scan"), each(words)]
  arguments = line.map(word => word[..])
  if usual_command(arguments) is some(command) { expect parse_command(arguments) == command }
  expect usual_command(["db", "suggest", "the h"]) == :suggest("the h")
}

test "a catalog's name can't be empty, or start with a dash" with scenarios {
  with_empty_disk(() => {
    expect_failure("'' suggest e", 2, "CATALOG: the path is empty (see --help)")
    expect_failure("-3 create", 2, "unknown option -3 (see --help)")
    expect run_command(each("- create", "-- db create", "-x db create", "")).exit_code == 2
    expect output_of("--help").starts_with("usage: titles CATALOG COMMAND\n")
  })
}

test "a batch's changes are made in order" with scenarios {
  with_catalog(() => {
    run_quietly("db apply", "withdraw\tEmma\r\n\nadd\tEMMA\t1\nloan\temma\ncorrect\tEmil\t7\n")
    run_quietly("db apply", "")
    expect output_of("db scan") == "7\tEmil\n3\tEmpire Falls\n2\tEMMA\n"
  })
}

test "one bad line stops a whole batch" with scenarios {
  with_catalog(() => {
    before = output_of("db scan")
    twice = "withdraw\tEmma\n\nwithdraw\tEmma\n"
    expect_failure("db apply", 1, "line 3: \"Emma\" isn't in the catalog", twice)
    expect_failure("db apply", 2, "line 2: {Mistake.bad_title.message}", "loan\tEmma\nadd\t \n")
    expect output_of("db scan") == before
  })
}

const no_newline = "its newline is missing, so the input may have been cut off"

test "a batch that's cut off doesn't withdraw another book, or save part of a count"
    with scenarios {
  with_empty_disk(() => {
    run_quietly("desk create --places 4 --reserves 0 --threshold 2")
    run_quietly("desk apply", "add\tDune\t40\nadd\tDune Messiah\t30\nadd\tDuel\nadd\tDracula\n")
    before = output_of("desk scan")
    expect_failure("desk apply", 2, "line 2: {no_newline}", "loan\tDracula\nwithdraw\tDune")
    cut_count = "loan\tDracula\r\nloan\tDuel\r\ncorrect\tDuel\t12\r"
    expect_failure("desk apply", 2, "line 3: {no_newline}", cut_count)
    expect output_of("desk scan") == before
  })
}

test "wherever a batch is cut, it's refused unless that's just after a newline" with scenarios {
  lines: List<Text> = ["correct\tEmma\t120\r\n", " \n", "add\tEmma É\n", "withdraw\tEmma É\n"]
  scans: List<Text> = ["5\tEmma\n", "120\tEmma\n", "120\tEmma\n", "120\tEmma\n0\tEmma É\n"]
  input = concat([each("", "\u{feff}"), lines.join("")])
  with_catalog(() => {
    for size in 0..input.size {
      (kept, before) = (input[..size], saved_files())
      whole_lines = kept.count(byte => byte == '\n')
      if kept.is_empty() or kept.ends_with("\n") {
        run_quietly("db apply", kept.utf8_lossy())
        expect output_of("db scan emma") == scans[whole_lines]
      } else {
        stderr = "titles: line {whole_lines + 1}: {no_newline}\n"
        expect run_command("db apply", kept) == CommandResult { exit_code: 2, stderr }
        expect saved_files() == before
      }
    }
  })
}

test "after a batch that works from the top down, the suggestions and finds are the top of a scan"
    with scenarios {
  with_empty_disk(() => {
    run_quietly("desk create --places 4 --reserves 0 --threshold 2")
    run_quietly(
      "desk apply",
      """
        add\tDune\t40\nadd\tDune Messiah\t30\nadd\tChildren of Dune\t25\nadd\tDubliners\t20
        add\tDuma Key\t15\nadd\tDust\t10\nadd\tDuel\t10\nadd\tDracula\t5

        """,
    )

    run_quietly("desk index")
    run_quietly(
      "desk apply",
      """
        correct\tDune\t0\r\nwithdraw\tDune Messiah\r\ncorrect\tChildren of Dune\t1\r\n\r
        withdraw\tDubliners\r\ncorrect\tDuma Key\t10\r\nloan\tdust\r

        """,
    )

    expect output_of("desk suggest d") == "11\tDust\n10\tDuel\n10\tDuma Key\n5\tDracula\n"
    expect output_of("desk find du") == "11\tDust\n10\tDuel\n10\tDuma Key\n1\tChildren of Dune\n"
  })
}

test "a first load is refused at its earliest repeat, and may be followed by other changes"
    with scenarios {
  with_empty_disk(() => {
    run_quietly("db create --threshold 2")
    title = each("Emma", "Emmas", "The Old Curiosity Shop", "Émile")
    adds = "add\tDune\t4\nadd\t{title}\nadd\t{title} II\t1\n"
    shouted = unicode.upper(title)
    repeats = "{adds}\nadd\t{shouted}\nadd\tDune\nadd\t{title}\n"
    expect_failure("db apply", 1, "line 5: \"{shouted}\" is already in the catalog", repeats)
    expect_failure("db apply", 1, "line 4: \"Em\" isn't in the catalog", "{adds}loan\tEm\n")
    run_quietly("db apply", "{adds}withdraw\t{title}\nadd\t{shouted}\t2\n")
    expect output_of("db scan") == "4\tDune\n2\t{shouted}\n1\t{title} II\n"
  })
}

test "a check lists the busy prefixes" with scenarios {
  with_catalog(() => {
    run_quietly("db add Dune")
    expect output_of("db check --prefixes")
      == "\"\" lists 2 of 4\n\"em\" lists 2 of 3\nok: 4 titles, 2 shortlists\n"
    run_quietly("db withdraw Emma")
    expect output_of("db check") == "ok: 3 titles, 1 shortlist\n"
  })
}

test "a reader that goes away ends the tool with 141" with scenarios {
  with_catalog(() => {
    process = start_command("db scan")
    process.close_output()
    expect process.wait_for_exit(1m) == 141
  })
}

const reads: List<Text> = ["db suggest em", "db scan", "db check"]

// Each is safe to repeat, which `check_all_or_nothing` does. Loans have their own test.
table Write      | arguments: Str {
  forks_a_branch | "db add Dune 7"
  refills_a_list | "db correct Emma 0"
  drops_a_list   | "db withdraw Emma"
}

test "whatever fails, a change is made whole or not at all" with scenarios {
  set_time_limit(120s)
  with_catalog(() => check_all_or_nothing(each(Write.all).arguments, reads: reads))
}

test "whatever fails, a batch that grows the file is made whole or not at all" with scenarios {
  set_time_limit(120s)
  var input = "withdraw\tEmma\nadd\t{"Long ".repeat(1000)}\n"
  for number in 0..30 { input.add("add\tVolume {number}\t{number}\n") }
  with_catalog(() => check_all_or_nothing("db apply", input, reads: reads))
}

// They're too many for the journal's head, and leave page 0 as it was.
test "whatever fails, a batch of many corrections is made whole or not at all" with scenarios {
  set_time_limit(120s)
  var adds = "", corrections = ""
  for number in 0..260 {
    adds.add("add\t{number}\n")
    corrections.add("correct\t{number}\t1\n")
  }

  with_empty_disk(() => {
    run_quietly("db create --threshold 1000")
    run_quietly("db apply", adds)

    // The journal keeps the bytes of a body that's no longer needed, which depend on what failed.
    check_all_or_nothing("db apply", corrections, reads: ["db scan", "db check"], ignored_files: [
      "db/pages.journal",
    ])
  })
}

test "whatever fails, a first load is made whole or not at all" with scenarios {
  set_time_limit(120s)
  with_empty_disk(() => {
    run_quietly("db create --threshold 2")
    check_all_or_nothing("db apply", "add\tEmma\t2\nadd\tDune\nadd\tEmil\n", reads: reads)
  })
}

test "whatever fails, a catalog is created whole or not at all" with scenarios {
  set_time_limit(120s)
  with_empty_disk(() => check_all_or_nothing("db create", reads: ["db check"]))
}

test "whatever fails, the exit code tells the truth about a loan" with scenarios {
  set_time_limit(120s)
  with_catalog(() => {
    loan = simulate(() => run_command("db loan Emma"))
    seen = output_of("db suggest emma")
    if loan.exit_code == 0 { expect seen == "6\tEmma\n" }
    if loan.exit_code == Exit.io_failed.code { expect seen == "5\tEmma\n" }
    expect seen == "5\tEmma\n" or seen == "6\tEmma\n"

    // A later commit builds on what was seen, and lasts.
    run_quietly("db withdraw 'Empire Falls'")
    power_loss()
    expect output_of("db suggest e") == "{seen}0\tEmil\n"
    expect output_of("db check") == "ok: 2 titles, 0 shortlists\n"
  })
}

fn set_mode(path: Path, mode: Int) {
  main_host().edit_disk(disk => with Fs, Disk, FileInfo, FileControl = edit disk {
    file_details.chmod(path, mode) catch _ { panic("the catalog is there") }
  })
}

fn set_journal_mode(mode: Int) { set_mode("db/pages.journal", mode) }

test "a visitor who may only read is never shown a loan that a power cut takes back"
    with scenarios {
  with_catalog(() => {
    set_journal_mode(0o444)
    expect output_of("db suggest emma") == "5\tEmma\n"
    set_journal_mode(0o644)

    expect interrupt("db loan Emma", after_syncs: 0).exit_code == Exit.in_doubt.code
    set_journal_mode(0o444)
    expect_failure(each(reads), Exit.io_failed.code, unsettled_message)

    // Any command by someone who may write settles it.
    set_journal_mode(0o644)
    expect output_of("db suggest emma") == "6\tEmma\n"
    set_journal_mode(0o444)
    expect output_of("db suggest emma") == "6\tEmma\n"
    set_journal_mode(0o644)
    power_loss()
    expect output_of("db suggest emma") == "6\tEmma\n"
  })
}

test "a librarian who may write the files, but not their folder, can go on after a power cut"
    with scenarios {
  with_catalog(() => {
    set_mode("db", 0o555)
    run_quietly("db loan Emma")
    main_host().edit_disk(disk => disk.restart(each(0..4)))
    expect output_of("db scan emma") == "6\tEmma\n"
    run_quietly("db loan Emma")
    expect output_of("db suggest emma") == "7\tEmma\n"
  })
}

table Concurrent | arguments: Str {
  loan           | "db loan Emma"
  withdraw       | "db withdraw Emma"
  add            | "db add Dune 7"
  suggest        | "db suggest e"
}

test "two commands at once act as if one ran after the other" (
  first: Concurrent,
  second: Concurrent,
) with scenarios {
  set_time_limit(120s)
  with_catalog(() => check_concurrent(first.arguments, second.arguments, reads))
}

test "of two commands that create a catalog at once, one wins" with scenarios {
  with_empty_disk(() => {
    check_concurrent("db create", "db create --places 1", ["db check"])
  })
}

test "no loan is lost when many are made at once" with scenarios {
  with_catalog(() => {
    _ = tasks.map_index(8, _ => run_quietly("db loan Emil"))
    expect output_of("db suggest e") == "8\tEmil\n5\tEmma\n"
  })
}

// Changes one byte of the file, or cuts it off there.
test "damage is reported, and never gives a wrong answer" (position: u16, flipped: u8?)
    with scenarios {
  with_catalog(() => {
    var saved = saved_file("pages")
    at = Int(position) % saved.size
    if flipped is some(bits) { saved[at] ^= max(bits, 1) } else { saved.truncate(at) }
    write_file("db/pages", saved)

    outcome = run_command(each("db suggest e", "db loan Emma", "db check"))
    expect outcome.exit_code == Exit.damaged.code and outcome.stdout == ""
    expect saved_file("pages") == saved
  })
}

// How many pages were put back, and how many commands reported damage in all.
data Noticed { pages: Size = 0, reports: Size = 0 }

// Puts back one page at a time from this copy of the file, wherever it differs. `check` has to
// report each, and each command has to report it too or else give its usual answer.
fn expect_each_page_noticed(older: [u8], commands: [Str] = []) -> Noticed {
  (latest, answers) = (saved_file("pages"), commands.map(command => output_of(command)))
  var noticed = Noticed {}
  for start in 0..min(older.size, latest.size) by page_size {
    page = older[start..][..page_size]
    if page == latest[start..][..page_size] { continue }
    noticed.pages += 1
    write_file("db/pages", latest[..start] + page + latest[start + page_size..])
    expect run_command("db check").exit_code == Exit.damaged.code
    for index, command in commands {
      outcome = run_command(command)
      if outcome == CommandResult { stdout: answers[index] } { continue }
      expect outcome.exit_code == Exit.damaged.code and outcome.stdout == ""
      noticed.reports += 1
    }
  }

  write_file("db/pages", latest)
  noticed
}

// Loads this many volumes, and withdraws the favorites. Returns the pages as they were in between.
fn withdraw_favorites(count: Size, kept: Size, is_indexed: Bool) -> List<u8> {
  var adds = "", withdrawals = ""
  for number in 0..count {
    adds.add("add\tVolume {number}\t{number}\n")
    if number >= kept { withdrawals.add("withdraw\tVolume {number}\n") }
  }

  run_quietly("db create")
  run_quietly("db apply", adds)
  if is_indexed { run_quietly("db index") }
  older = saved_file("pages")
  run_quietly("db apply", withdrawals)
  older
}

test "an old copy of a page is reported, and never gives a wrong answer" with scenarios {
  set_time_limit(120s)
  run_as_written()
  with_empty_disk(() => {
    older = withdraw_favorites(900, kept: 700, is_indexed: false)
    commands = ["db suggest v", "db suggest 'volume 7'", "db suggest 'volume 85'", "db scan"]
    expect expect_each_page_noticed(older, commands).pages >= 5
  })
}

test "a damaged or old page of the word lists is reported, and never gives a wrong answer"
    with scenarios {
  set_time_limit(120s)
  run_as_written()
  is_spoiled = each(false, true)
  with_empty_disk(() => {
    var older = withdraw_favorites(400, kept: 250, is_indexed: true)
    if is_spoiled {
      latest = saved_file("pages")
      for at in 100..older.size by page_size { older[at] = ~latest[at] }
    }

    // Page 0 and the ledger only account for two of each command's reports.
    commands = ["db find v", "db find 2", "db find 'volume 24'", "db find 35"]
    expect expect_each_page_noticed(older, commands).reports > 2 * commands.size
  })
}

test "from an upgrade on, an old copy of any page is reported, even one from before it"
    with scenarios {
  with_each_earlier_format(() => {
    var copies = List<List<u8>>()
    for input in ["", "add\t{"Long ".repeat(1000)}\nloan\tEmma\n"] {
      copies.push(saved_file("pages"))
      run_quietly("db apply", input)
      expect copies.sum(older => expect_each_page_noticed(older).pages) > 0
    }
  })
}

test "a catalog whose journal is lost or spoiled is reported, and isn't overwritten"
    with scenarios {
  with_catalog(() => {
    saved = saved_file("pages")
    write_file("other/pages", saved)
    if each(true, false) { write_file("other/pages.journal", "x".repeat(each(0, 9000))) }
    outcome = run_command(each("other suggest e", "other loan Emma", "other check"))
    expect outcome.exit_code == Exit.damaged.code and outcome.stdout == ""
    expect run_command("other create").exit_code != 0 and read_file_bytes("other/pages") == saved
  })
}

test "a catalog whose pages are lost or emptied is reported, and its journal isn't overwritten"
    with scenarios {
  with_catalog(() => {
    saved = saved_file("pages.journal")
    write_file("other/pages.journal", saved)
    if each(true, false) { write_file("other/pages", "") }
    outcome = run_command(each("other create", "other suggest e"))
    expect outcome.exit_code == Exit.damaged.code and outcome.stdout == ""

    // With the pages put back, the latest commits are all there.
    write_file("other/pages", saved_file("pages"))
    expect output_of("other scan") == output_of("db scan")
  })
}

test "creating a catalog doesn't overwrite someone's file that has the same name" with scenarios {
  path = each("db/pages", "db/pages.journal", "db/journal")
  with_empty_disk(() => {
    write_file(path, "my notes")
    expect run_command("db create").exit_code == Exit.damaged.code
    expect read_file_bytes(path) == "my notes".bytes
  })
}

// Returns the files that the plain engine writes for these titles, each with as many loans as
// bytes, once the first has been withdrawn. If `is_unfinished`, that's still only in its journal.
fn first_format_files(titles: [Text], is_unfinished: Bool) -> Map<Text, List<u8>> {
  with Fs, Disk, FileInfo, FileControl = FakeDisk.new() {
    store = Records.create(Pager.open_to_write("db", create: true))
    var plain = Nodes.create(store, Settings { places: 2, reserves: 1, threshold: 3 })
    for title in titles {
      tree.apply(edit plain, Change { title, action: :add(title.size) })
    }

    _ = plain.commit()

    before = io.read("db/pages")
    var again = Nodes.open(Records.open(Pager.open_to_write("db")))
    tree.apply(edit again, Change { title: titles[0], action: :withdraw })
    if is_unfinished { Disk.syncs_before_failure = 2 }
    expect (again.commit() is not none) == is_unfinished
    var files = copy Fs.files
    if is_unfinished { files["db/pages"] = before }
    files
  }
}

const sample_titles: List<Text> = ["Empire Falls", "Emma", "Em", "Emil", "Embers", "Émile", "Dune"]

fn with_first_format(titles: [Text], is_unfinished: Bool = false, scene: fn()) {
  files = first_format_files(titles, is_unfinished)
  with_empty_disk(() => {
    for path, saved in files { write_file(path, saved) }
    scene()
  })
}

test "a catalog in the first format reads the same before and after its upgrade" with scenarios {
  with_first_format(sample_titles.first_items(each(1, 3, 7)), each(true, false), () => {
    commands = [
      "db suggest em",
      "db suggest É",
      "db scan",
      "db check --prefixes",
      "db find em",
      "db scan --words EMI",
    ]
    before = commands.map(command => output_of(command))
    expect not before[2].contains("Empire Falls")
    expect_failure("db loan Ulysses", 1, "\"Ulysses\" isn't in the catalog")
    expect_failure("db create", 1, "there's a catalog in that folder already")
    expect read_file_bytes("db/pages.journal") is none

    run_quietly("db apply")
    expect read_file_bytes("db/pages.journal") is not none
    expect commands.map(command => output_of(command)) == before
    run_quietly("db add Emu 20")
    expect output_of("db suggest emu") == "20\tEmu\n"
  })
}

test "whatever fails, an upgrade is made whole or not at all" with scenarios {
  set_time_limit(120s)
  with_first_format(sample_titles, () => check_all_or_nothing("db correct Emma 9", reads: reads))
}

test "a command that runs during an upgrade acts as if it ran before or after" with scenarios {
  set_time_limit(120s)
  with_first_format(sample_titles, () => {
    check_concurrent("db loan Emma", each("db loan Emma", "db suggest e"), reads)
  })
}

// The files that the second format's program left after adding `sample_titles`, a withdrawal and a
// loan. The last two are only in the journal.
const second_format = embed "samples/second_format/"

// That program withdrew 260 of 300 titles, and then page 0 was put back as it had been.
const stale_second_format = embed "samples/stale_second_format/"

fn with_second_format(scene: fn()) { with_files(second_format, scene) }
fn with_stale_second_format(scene: fn()) { with_files(stale_second_format, scene) }

fn with_files(files: [(Str, [u8])], scene: fn()) {
  with_empty_disk(() => {
    for (name, saved) in files { write_file("db/{name}", saved) }
    scene()
  })
}

// Runs the scene once in the first format and once in the second, with `sample_titles` in each.
// With `unfinished_too`, it also runs in the first format with a commit still in its journal.
fn with_each_earlier_format(unfinished_too: Bool = false, scene: fn()) {
  if each(true, false) {
    with_first_format(sample_titles, is_unfinished: unfinished_too and each(true, false), scene)
  } else {
    with_second_format(scene)
  }
}

test "a catalog in the second format reads the same before and after its upgrade" with scenarios {
  with_second_format(() => {
    commands = ["db suggest em", "db scan", "db check --prefixes"]
    expected: List<Text> = [
      "6\tEmbers\n5\tEmma\n",
      "6\tEmbers\n6\tÉmile\n5\tEmma\n4\tDune\n4\tEmil\n2\tEm\n",
      "\"\" lists 2 of 6\n\"em\" lists 3 of 4\nok: 6 titles, 2 shortlists\n",
    ]

    expect commands.map(command => output_of(command)) == expected
    for (name, saved) in second_format { expect saved_file(name) == saved }
    run_quietly("db apply")
    expect commands.map(command => output_of(command)) == expected
    run_quietly("db add Emu 20")
    expect output_of("db suggest em") == "20\tEmu\n6\tEmbers\n"
  })
}

test "whatever fails, an upgrade from the second format is made whole or not at all"
    with scenarios {
  set_time_limit(120s)
  with_second_format(() => check_all_or_nothing("db correct Emma 9", reads: reads))
}

test "an upgrade from the second format is refused if an old page doesn't fit" with scenarios {
  with_stale_second_format(() => {
    saved = saved_file("pages")
    expect run_command(each("db apply", "db index", "db halve")).exit_code == Exit.damaged.code
    expect saved_file("pages") == saved
  })
}

test "an index upgrades a catalog in an earlier format, as any change does" with scenarios {
  with_each_earlier_format(unfinished_too: true, () => {
    commands = ["db find emi", "db scan --words emi", "db suggest em", "db check"]
    before = commands.map(command => output_of(command))
    expect before[0] == "6\tÉmile\n4\tEmil\n" and before[1] == before[0]
    run_quietly("db index")
    expect commands.map(command => output_of(command)) == before
    expect output_of("db check --prefixes").contains("words \"em\" lists 3 of 5\n")
  })
}

const word_reads: List<Text> = ["db find em", "db find f", "db scan --words", "db check --prefixes"]

fn with_indexed_catalog(scene: fn()) {
  with_catalog(() => {
    run_quietly("db index")
    scene()
  })
}

test "whatever fails, an index is made whole or not at all" with scenarios {
  set_time_limit(120s)
  with_catalog(() => check_all_or_nothing("db index", reads: word_reads))
}

test "whatever fails, an index and its upgrade are made whole or not at all" with scenarios {
  set_time_limit(120s)
  with_each_earlier_format(() => check_all_or_nothing("db index", reads: word_reads))
}

test "whatever fails, a change and its word lists are made whole or not at all" with scenarios {
  set_time_limit(120s)
  with_indexed_catalog(() => check_all_or_nothing(each(Write.all).arguments, reads: word_reads))
}

test "whatever fails, a first load and its word lists are made whole or not at all" with scenarios {
  set_time_limit(120s)
  with_empty_disk(() => {
    run_quietly("db create --threshold 2")
    run_quietly("db index")
    check_all_or_nothing("db apply", "add\tEmma\t2\nadd\tFor Emil\nadd\tFoe\n", reads: word_reads)
  })
}

test "a command that runs during an index acts as if it ran before or after" with scenarios {
  set_time_limit(120s)
  other = each("db index", "db loan Emil", "db withdraw Emma", "db find em")
  with_catalog(() => check_concurrent("db index", other, word_reads))
}

test "a find during a change sees all of it or none" with scenarios {
  set_time_limit(120s)
  with_indexed_catalog(() => check_concurrent(each(Write.all).arguments, "db find e", word_reads))
}

test "no loan is lost from the word lists when many are made at once" with scenarios {
  with_catalog(() => {
    _ = tasks.map_index(
      9,
      turn => run_quietly(if turn == 4 { "db index" } else { "db loan 'Empire Falls'" }),
    )
    expect output_of("db find fa") == "11\tEmpire Falls\n"
    expect output_of("db find e") == "11\tEmpire Falls\n5\tEmma\n"
  })
}

const favorites = """
  add\tThe Hobbit\t300
  add\tThe Help\t41
  add\tThe Hours\t9
  add\tThe Road\t1
  add\tWolf Hall\t24
  add\tÉmile\t9223372036854775807

  """

test "each halving halves every count, indexed or not" with scenarios {
  with_empty_disk(() => {
    run_quietly("room create --places 3 --reserves 1 --threshold 3")
    run_quietly("room apply", favorites)
    run_quietly("room halve")
    expect output_of("room scan") == """
      4611686018427387903\tÉmile
      150\tThe Hobbit
      20\tThe Help
      12\tWolf Hall
      4\tThe Hours
      0\tThe Road

      """

    if each(true, false) { run_quietly("room index") }
    lists = output_of("room check --prefixes")
    run_quietly("room halve")
    expect output_of("room find h") == "75\tThe Hobbit\n10\tThe Help\n6\tWolf Hall\n"
    expect output_of("room suggest 'the '") == "75\tThe Hobbit\n10\tThe Help\n2\tThe Hours\n"
    expect output_of("room find em") == "2305843009213693951\tÉmile\n"
    expect output_of("room check --prefixes") == lists
  })
}

test "a tie that halving makes is in text order, even if its winner wasn't listed" with scenarios {
  with_catalog(() => {
    run_quietly("db apply", "correct\tEmil\t2\ncorrect\tEmma\t3\n")
    if each(true, false) { run_quietly("db index") }
    command = each("db suggest em", "db find em")
    expect output_of(command) == "3\tEmma\n3\tEmpire Falls\n"
    run_quietly("db halve")
    expect output_of(command) == "1\tEmil\n1\tEmma\n"
  })
}

test "an empty catalog can be halved" with scenarios {
  with_empty_disk(() => {
    run_quietly("db create")
    if each(true, false) { run_quietly("db index") }
    before = saved_files()
    run_quietly("db halve")
    expect saved_files() == before
  })
}

test "halving takes no operands, and isn't a line for a batch" with scenarios {
  with_catalog(() => {
    before = saved_files()
    expect run_command("db halve Emma").exit_code == 2
    input = each("loan\tEmma\nhalve\n", "loan\tEmma\nhalve\tEmma\n")
    expect_failure("db apply", 2, "line 2: {Mistake.bad_command.message}", input)
    expect saved_files() == before
  })
}

test "halving upgrades a catalog in an earlier format, as any change does" with scenarios {
  with_each_earlier_format(unfinished_too: true, () => {
    run_quietly("db halve")
    expect output_of("db scan") == "3\tEmbers\n3\tÉmile\n2\tDune\n2\tEmil\n2\tEmma\n1\tEm\n"
    expect output_of("db suggest em") == "3\tEmbers\n2\tEmil\n"
    expect output_of("db check") == "ok: 6 titles, 2 shortlists\n"

    // There's no upgrade left for this to make.
    before = saved_files()
    run_quietly("db apply")
    expect saved_files() == before
  })
}

// Returns what's shown of the catalog, by titles and by words.
fn shown(folder: Str) -> List<Text> {
  ["scan", "suggest", "find e", "check --prefixes"].map(command => output_of("{folder} {command}"))
}

// With the volumes, there are too many counts for the journal's head.
fn load_to_halve(folder: Str, volumes: Int, divisor: Int) {
  var adds = "add\tEmma\t{9 / divisor}\nadd\tEmil\t{8 / divisor}\n"
  adds.add("add\tFor Esmé\t{Int.max_value() / divisor}\n")
  for number in 0..volumes { adds.add("add\t{number}\t{(number + 4) / divisor}\n") }
  run_quietly("{folder} create --places 2 --reserves 0 --threshold {2 + volumes / 2}")
  run_quietly("{folder} apply", adds)
  run_quietly("{folder} index")
}

test "whatever fails, every count is halved once or none is, and the exit code tells the truth"
    with scenarios {
  set_time_limit(120s)
  volumes = each(0, 130)
  with_empty_disk(() => {
    load_to_halve("db", volumes, divisor: 1)
    load_to_halve("halved", volumes, divisor: 2)
    before = shown("db")
    outcome = simulate(() => run_command("db halve"))
    seen = shown("db")
    expect seen == before or seen == shown("halved")
    if outcome.exit_code == 0 { expect seen != before }
    if outcome.exit_code == Exit.io_failed.code { expect seen == before }

    power_loss()
    expect shown("db") == seen
  })
}

// `check_all_or_nothing` repeats the command, which is only safe while no count is above 1.
test "whatever fails, a halving and its upgrade are made whole or not at all" with scenarios {
  set_time_limit(120s)
  with_first_format(["a", "b", "c", "e"], () => check_all_or_nothing("db halve", reads: word_reads))
}

test "a command that runs during a halving acts as if it ran before or after" with scenarios {
  set_time_limit(120s)
  other = each("db halve", "db index", "db loan Emma", "db withdraw Emma", "db find em")
  with_catalog(() => check_concurrent("db halve", other, word_reads))
}

test "no halving is lost when many are made at once" with scenarios {
  with_indexed_catalog(() => {
    run_quietly("db correct Emil 1000000")
    _ = tasks.map_index(8, _ => run_quietly("db halve"))
    expect output_of(each("db suggest e", "db find e")) == "3906\tEmil\n0\tEmma\n"
  })
}

// The last page has the cards, which this halving only reads for a count that's kept on one.
test "a halving reports a damaged page that it needs, and leaves any other to be reported"
    with scenarios {
  (page, loans) = (each(0..4), each(5, Int.max_value()))
  with_catalog(() => {
    run_quietly("db correct Emma {loans}")
    sound = saved_file("pages")
    expect sound.size == 4 * page_size
    var spoiled = copy sound
    spoiled[page * page_size + each(0, 12, page_size - 1)] ^= 1
    write_file("db/pages", spoiled)

    is_needed = page < 3 or loans > 5
    expect run_command("db halve").exit_code == if is_needed { Exit.damaged.code } else { 0 }
    expect run_command("db check").exit_code == Exit.damaged.code
    expect saved_file("pages") == spoiled
    write_file("db/pages", sound)
    expect output_of("db scan")
      == if is_needed {
        "{loans}\tEmma\n3\tEmpire Falls\n0\tEmil\n"
      } else {
        "2\tEmma\n1\tEmpire Falls\n0\tEmil\n"
      }
  })
}

fn saved_file(name: Str) -> List<u8> { read_file_bytes("db/{name}") else panic("it was saved") }

fn adds_of(first: Int, count: Size) -> Text {
  List.filled_by(count, index => "add\tBook {first + index}\t{index}\n").join("")
}

// Runs a command on a disk whose syncs fail after this many.
fn interrupt(arguments: Str, input: Str = "", after_syncs: Int) -> CommandResult {
  main_host().edit_disk(disk => { disk.syncs_before_failure = after_syncs })
  outcome = run_command(arguments, input)
  main_host().edit_disk(disk => { disk.syncs_before_failure = none })
  outcome
}

test "a loan doesn't destroy newer books after the wrong journal is put back" with scenarios {
  set_time_limit(120s)
  run_as_written()
  with_empty_disk(() => {
    run_quietly("db create")
    run_quietly("db apply", adds_of(0, 1000))
    _ = interrupt("db apply", adds_of(1000, 2000), after_syncs: 3)
    wrong = saved_file("pages.journal")
    run_quietly("db apply", adds_of(3000, 2000))
    right = saved_file("pages.journal")

    write_file("db/pages.journal", wrong)
    expect run_command("db check").exit_code == Exit.damaged.code
    expect run_command("db loan 'Book 1'").exit_code == Exit.damaged.code
    write_file("db/pages.journal", right)
    expect output_of("db check").starts_with("ok: 5,000 titles")
  })
}

const every_change: List<Text> = [
  "db loan 'Book 1'",
  "db add Dune",
  "db correct 'Book 2' 0",
  "db withdraw 'Book 3'",
  "db apply",
  "db halve",
  "db index",
  "db create",
]

// Each change meets this file in place of the one that's there, and mustn't touch the pages.
fn expect_changes_refused(name: Str, spoiled: [u8]) {
  right = read_file_bytes("db/{name}")
  for command in every_change {
    write_file("db/{name}", spoiled)
    before = saved_file("pages")
    expect run_command(command).exit_code == Exit.damaged.code and saved_file("pages") == before
  }

  expect run_command("db check").exit_code == Exit.damaged.code
  if right is some(saved) { write_file("db/{name}", saved) } else { remove_file("db/{name}") }
}

test "whichever sync an old journal was left at, no change harms the newer pages" with scenarios {
  set_time_limit(120s)
  run_as_written()
  with_empty_disk(() => {
    run_quietly("db create")
    run_quietly("db apply", adds_of(0, 600))
    if each(true, false) { run_quietly("db index") }
    _ = interrupt("db apply", adds_of(600, 300), after_syncs: each(0..5))
    wrong = saved_file("pages.journal")

    // This changes pages that the old journal doesn't have.
    run_quietly("db apply", adds_of(900, 600))
    run_quietly("db halve")
    books = output_of("db scan")
    expect_changes_refused("pages.journal", wrong)
    expect output_of("db scan") == books and output_of("db check").starts_with("ok")
  })
}

test "whichever sync a commit was left at, no change finishes it beside a damaged page"
    with scenarios {
  set_time_limit(120s)
  run_as_written()
  with_empty_disk(() => {
    run_quietly("db create")
    run_quietly("db apply", "add\t{"Long ".repeat(1000)}\n{adds_of(0, 300)}")
    (input, syncs) = each((adds_of(300, 300), each(0..5)), ("loan\tBook 1\n", 0))
    _ = interrupt("db apply", input, after_syncs: syncs)

    // Nothing but a check reads this title's block.
    (sound, log) = (saved_file("pages"), saved_file("pages.journal"))
    var spoiled = copy sound
    spoiled[sound.find_bytes("Long Long") else panic("it was added")] ^= 1
    write_file("db/pages", spoiled)
    for command in every_change {
      write_file("db/pages.journal", log)
      expect run_command(command).exit_code == Exit.damaged.code and saved_file("pages") == spoiled
    }

    write_file("db/pages", sound)
    run_quietly("db loan 'Book 1'")
  })
}

test "no change harms the newer pages under an old journal in the first format" with scenarios {
  set_time_limit(120s)
  titles = List.filled_by(300, number => "Book {number}")
  older = first_format_files(titles[..150], is_unfinished: true)
  wrong = older.get("db/journal") else panic("it's unfinished")
  with_first_format(titles, () => {
    books = output_of("db scan")
    expect_changes_refused("journal", wrong)
    expect output_of("db scan") == books
  })
}

test "no change cuts off the last pages of a damaged catalog in the second format" with scenarios {
  with_stale_second_format(() => {
    expect_changes_refused("pages", saved_file("pages") + List.filled(page_size, u8(1)))
  })
}

fn metadata_of(name: Str) -> unix.Metadata {
  var found: unix.Metadata? = none
  main_host().edit_disk(disk => with Fs, Disk, FileInfo, FileControl = edit disk {
    found = file_details.metadata("db/{name}", follow: true) catch _ { none }
  })

  found else panic("the file is there")
}

test "an upgrade under a private umask doesn't lock the visitors out" with scenarios {
  with_first_format(sample_titles, () => {
    set_mode("db/pages", 0o644)
    main_host().edit_disk(disk => { disk.default_umask = 0o077 })
    run_quietly("db loan Emma")
    expect metadata_of("pages.journal").mode == 0o644
  })
}

const staff = 10

// The simulated disk gives each person one group.
table Person        | user: Int | group: Int {
  root              | 0         | 0
  librarian         | 1         | staff
  retired_librarian | 1         | 11
  colleague         | 2         | staff
  other_colleague   | 3         | staff
  visitor           | 4         | 11
  other_visitor     | 5         | 11
}

// Returns 4 if this person may read all these files, plus 2 if they may write them all.
fn Person.rights(self, names: [Text]) -> Int {
  var rights = 6
  for name in names {
    file = metadata_of(name)
    shift = if @user == file.user { 6 } else if @group == file.group { 3 } else { 0 }
    if self is not :root { rights &= file.mode >> shift }
  }

  rights
}

// Gives the catalog's files to an owner and to the staff, and has this person run the next command.
fn hand_over(names: [Text], owner: Person, mode: Int, to: Person) {
  umask = each(0o077, 0)
  main_host().edit_disk(disk => {
    with Fs, Disk, FileInfo, FileControl = edit disk {
      {
        file_details.chmod("db", 0o777)
        for name in names {
          file_details.chown("db/{name}", owner.user, staff)
          file_details.chmod("db/{name}", mode)
        }
      } catch _ {
        panic("root may do that")
      }
    }

    disk.user = to.user
    disk.group = to.group
    disk.default_umask = umask
  })
}

const both_files: List<Text> = ["pages", "pages.journal"]
const modes: List<Int> = [0o600, 0o640, 0o644, 0o660, 0o664, 0o666, 0o646]
const runners: List<Person> = [:root, :librarian, :retired_librarian, :colleague, :visitor]

const no_journal =
  "titles: this needs a new journal, and you can't give one the catalog's owner, group and"
    + " permissions, so its owner or root has to make a change first\n"

test "whoever upgrades a catalog, everyone keeps just their rights, or nothing changes"
    with scenarios {
  set_time_limit(120s)
  with_each_earlier_format(() => {
    // The first format has no `pages.journal`.
    names = both_files.filter(name => read_file_bytes("db/{name}") is not none)
    (owner, mode, runner) = (each(Person.librarian, :root), each(modes), each(runners))
    hand_over(names, owner, mode, to: runner)
    if runner.rights(names) != 6 { return }
    (before, files) = (Person.all.map(person => person.rights(names)), saved_files())

    // Only root can give a file away, or to a group that its maker isn't in.
    keeps_group = runner is :root or runner.group == staff or (mode >> 3) & 7 == mode & 7
    keeps_owner = runner is :root or runner.user == owner.user or owner is :root or mode == 0o666
    outcome = run_command("db loan Emma")
    if keeps_group and keeps_owner {
      expect outcome == CommandResult {}
      expect Person.all.map(person => person.rights(both_files)) == before
    } else {
      expect outcome.exit_code == Exit.io_failed.code and outcome.stderr.ends_with(no_journal)
      expect saved_files() == files and Person.all.map(person => person.rights(names)) == before
    }
  })
}

test "whoever settles a commit after a crash, everyone keeps just their rights" with scenarios {
  set_time_limit(120s)
  (mode, runner) = (each(modes), each(runners))
  with_catalog(() => {
    _ = interrupt("db loan Emma", after_syncs: 0)
    hand_over(both_files, :librarian, mode, to: runner)
    if runner.rights(both_files) != 6 { return }
    before = Person.all.map(person => person.rights(both_files))
    expect run_command("db suggest emma").stdout == "6\tEmma\n"
    expect Person.all.map(person => person.rights(both_files)) == before
  })
}
