// A commit is made whole or not at all, through kills, power cuts and a failing disk.
import server/scenarios { check_all_or_nothing, power_loss, run_command }
import ../main { with_empty_disk }
import ./helpers {
  Write, exit_io_failed, output_of, reads, run_quietly, with_catalog, with_indexed_catalog,
  word_reads,
}

test "whatever fails, a catalog is created whole or not at all" with scenarios {
  set_time_limit(120s)
  with_empty_disk(() => check_all_or_nothing("db create", reads: ["db check"]))
}

test "whatever fails, a change is made whole or not at all" with scenarios {
  set_time_limit(120s)
  with_catalog(() => check_all_or_nothing(each(Write.all).arguments, reads: reads))
}

test "whatever fails, a batch that grows the file is made whole or not at all" with scenarios {
  set_time_limit(120s)
  var input = "withdraw\tEmma\nadd\t{"Long ".repeat(1000)}\n"
  for number in 0..30 { input.add("add\tVolume {number}\t{number}\n") }
  with_catalog(() => check_all_or_nothing("db apply", input, reads: reads))
}

// They're too many for the journal's head, and leave page 0 as it was.
test "whatever fails, a batch of many corrections is made whole or not at all" with scenarios {
  set_time_limit(120s)
  var adds = "", corrections = ""
  for number in 0..260 {
    adds.add("add\t{number}\n")
    corrections.add("correct\t{number}\t1\n")
  }

  with_empty_disk(() => {
    run_quietly("db create --threshold 1000")
    run_quietly("db apply", adds)

    // The journal keeps the bytes of a body that's no longer needed, which depend on what failed.
    check_all_or_nothing("db apply", corrections, reads: ["db scan", "db check"], ignored_files: [
      "db/pages.journal",
    ])
  })
}

test "whatever fails, a first load is made whole or not at all" with scenarios {
  set_time_limit(120s)
  with_empty_disk(() => {
    run_quietly("db create --threshold 2")
    check_all_or_nothing("db apply", "add\tEmma\t2\nadd\tDune\nadd\tEmil\n", reads: reads)
  })
}

test "whatever fails, the exit code tells the truth about a loan" with scenarios {
  set_time_limit(120s)
  with_catalog(() => {
    loan = simulate(() => run_command("db loan Emma"))
    seen = output_of("db suggest emma")
    if loan.exit_code == 0 { expect seen == "6\tEmma\n" }
    if loan.exit_code == exit_io_failed { expect seen == "5\tEmma\n" }
    expect seen == "5\tEmma\n" or seen == "6\tEmma\n"

    // A later commit builds on what was seen, and lasts.
    run_quietly("db withdraw 'Empire Falls'")
    power_loss()
    expect output_of("db suggest e") == "{seen}0\tEmil\n"
    expect output_of("db check") == "ok: 2 titles, 0 shortlists\n"
  })
}

test "whatever fails, an index is made whole or not at all" with scenarios {
  set_time_limit(120s)
  with_catalog(() => check_all_or_nothing("db index", reads: word_reads))
}

test "whatever fails, a change and its word lists are made whole or not at all" with scenarios {
  set_time_limit(120s)
  with_indexed_catalog(() => check_all_or_nothing(each(Write.all).arguments, reads: word_reads))
}

test "whatever fails, a first load and its word lists are made whole or not at all" with scenarios {
  set_time_limit(120s)
  with_empty_disk(() => {
    run_quietly("db create --threshold 2")
    run_quietly("db index")
    check_all_or_nothing("db apply", "add\tEmma\t2\nadd\tFor Emil\nadd\tFoe\n", reads: word_reads)
  })
}

// Returns what's shown of the catalog, by titles and by words.
fn shown(folder: Str) -> List<Text> {
  ["scan", "suggest", "find e", "check --prefixes"].map(command => output_of("{folder} {command}"))
}

// With the volumes, there are too many counts for the journal's head.
fn load_to_halve(folder: Str, volumes: Int, divisor: Int) {
  var adds = "add\tEmma\t{9 / divisor}\nadd\tEmil\t{8 / divisor}\n"
  adds.add("add\tFor Esmé\t{Int.max_value() / divisor}\n")
  for number in 0..volumes { adds.add("add\t{number}\t{(number + 4) / divisor}\n") }
  run_quietly("{folder} create --places 2 --reserves 0 --threshold {2 + volumes / 2}")
  run_quietly("{folder} apply", adds)
  run_quietly("{folder} index")
}

test "whatever fails, every count is halved once or none is, and the exit code tells the truth"
    with scenarios {
  set_time_limit(120s)
  volumes = each(0, 130)
  with_empty_disk(() => {
    load_to_halve("db", volumes, divisor: 1)
    load_to_halve("halved", volumes, divisor: 2)
    before = shown("db")
    outcome = simulate(() => run_command("db halve"))
    seen = shown("db")
    expect seen == before or seen == shown("halved")
    if outcome.exit_code == 0 { expect seen != before }
    if outcome.exit_code == exit_io_failed { expect seen == before }

    power_loss()
    expect shown("db") == seen
  })
}
