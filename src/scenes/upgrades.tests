// A catalog in an earlier format reads as it did, and any change upgrades it.
import server/scenarios { check_all_or_nothing, check_concurrent, read_file_bytes }
import ./earlier_formats {
  sample_titles, second_format, with_each_earlier_format, with_first_format, with_second_format,
}
import ./helpers {
  expect_failure, output_of, reads, run_quietly, saved_file, saved_files, word_reads,
}

test "a catalog in the first format reads the same before and after its upgrade" with scenarios {
  with_first_format(sample_titles.first_items(each(1, 3, 7)), each(true, false), () => {
    commands = [
      "db suggest em",
      "db suggest É",
      "db scan",
      "db check --prefixes",
      "db find em",
      "db scan --words EMI",
    ]
    before = commands.map(command => output_of(command))
    expect not before[2].contains("Empire Falls")
    expect_failure("db loan Ulysses", 1, "\"Ulysses\" isn't in the catalog")
    expect_failure("db create", 1, "there's a catalog in that folder already")
    expect read_file_bytes("db/pages.journal") is none

    run_quietly("db apply")
    expect read_file_bytes("db/pages.journal") is not none
    expect commands.map(command => output_of(command)) == before
    run_quietly("db add Emu 20")
    expect output_of("db suggest emu") == "20\tEmu\n"
  })
}

test "a catalog in the second format reads the same before and after its upgrade" with scenarios {
  with_second_format(() => {
    commands = ["db suggest em", "db scan", "db check --prefixes"]
    expected: List<Text> = [
      "6\tEmbers\n5\tEmma\n",
      "6\tEmbers\n6\tÉmile\n5\tEmma\n4\tDune\n4\tEmil\n2\tEm\n",
      "\"\" lists 2 of 6\n\"em\" lists 3 of 4\nok: 6 titles, 2 shortlists\n",
    ]

    expect commands.map(command => output_of(command)) == expected
    for (name, saved) in second_format { expect saved_file(name) == saved }
    run_quietly("db apply")
    expect commands.map(command => output_of(command)) == expected
    run_quietly("db add Emu 20")
    expect output_of("db suggest em") == "20\tEmu\n6\tEmbers\n"
  })
}

test "an index upgrades a catalog in an earlier format, as any change does" with scenarios {
  with_each_earlier_format(unfinished_too: true, () => {
    commands = ["db find emi", "db scan --words emi", "db suggest em", "db check"]
    before = commands.map(command => output_of(command))
    expect before[0] == "6\tÉmile\n4\tEmil\n" and before[1] == before[0]
    run_quietly("db index")
    expect commands.map(command => output_of(command)) == before
    expect output_of("db check --prefixes").contains("words \"em\" lists 3 of 5\n")
  })
}

test "halving upgrades a catalog in an earlier format, as any change does" with scenarios {
  with_each_earlier_format(unfinished_too: true, () => {
    run_quietly("db halve")
    expect output_of("db scan") == "3\tEmbers\n3\tÉmile\n2\tDune\n2\tEmil\n2\tEmma\n1\tEm\n"
    expect output_of("db suggest em") == "3\tEmbers\n2\tEmil\n"
    expect output_of("db check") == "ok: 6 titles, 2 shortlists\n"

    // There's no upgrade left for this to make.
    before = saved_files()
    run_quietly("db apply")
    expect saved_files() == before
  })
}

test "whatever fails, an upgrade is made whole or not at all" with scenarios {
  set_time_limit(120s)
  with_first_format(sample_titles, () => check_all_or_nothing("db correct Emma 9", reads: reads))
}

test "whatever fails, an upgrade from the second format is made whole or not at all"
    with scenarios {
  set_time_limit(120s)
  with_second_format(() => check_all_or_nothing("db correct Emma 9", reads: reads))
}

test "whatever fails, an index and its upgrade are made whole or not at all" with scenarios {
  set_time_limit(120s)
  with_each_earlier_format(() => check_all_or_nothing("db index", reads: word_reads))
}

// `check_all_or_nothing` repeats the command, which is only safe while no count is above 1.
test "whatever fails, a halving and its upgrade are made whole or not at all" with scenarios {
  set_time_limit(120s)
  with_first_format(["a", "b", "c", "e"], () => check_all_or_nothing("db halve", reads: word_reads))
}

test "a command that runs during an upgrade acts as if it ran before or after" with scenarios {
  set_time_limit(120s)
  with_first_format(sample_titles, () => {
    check_concurrent("db loan Emma", each("db loan Emma", "db suggest e"), reads)
  })
}
