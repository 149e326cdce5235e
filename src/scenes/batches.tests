// What `apply` makes of its input.
import unicode
import server/scenarios { CommandResult, run_command }
import ../batch { Mistake }
import ../main { with_empty_disk }
import ./helpers { expect_failure, output_of, run_quietly, saved_files, with_catalog }

test "a batch's changes are made in order" with scenarios {
  with_catalog(() => {
    run_quietly("db apply", "withdraw\tEmma\r\n\nadd\tEMMA\t1\nloan\temma\ncorrect\tEmil\t7\n")
    run_quietly("db apply", "")
    expect output_of("db scan") == "7\tEmil\n3\tEmpire Falls\n2\tEMMA\n"
  })
}

test "one bad line stops a whole batch" with scenarios {
  with_catalog(() => {
    before = output_of("db scan")
    twice = "withdraw\tEmma\n\nwithdraw\tEmma\n"
    expect_failure("db apply", 1, "line 3: \"Emma\" isn't in the catalog", twice)
    expect_failure("db apply", 2, "line 2: {Mistake.bad_title.message}", "loan\tEmma\nadd\t \n")
    expect output_of("db scan") == before
  })
}

test "a batch that's refused leaves the word lists as they were" with scenarios {
  with_catalog(() => {
    run_quietly("db index")
    expect_failure(
      "db apply",
      1,
      "line 2: \"Dune\" isn't in the catalog",
      "withdraw\tEmma\nloan\tDune\n",
    )
    expect output_of("db find em") == "5\tEmma\n3\tEmpire Falls\n"
  })
}

test "a first load is refused at its earliest repeat, and may be followed by other changes"
    with scenarios {
  with_empty_disk(() => {
    run_quietly("db create --threshold 2")
    title = each("Emma", "Emmas", "The Old Curiosity Shop", "Émile")
    adds = "add\tDune\t4\nadd\t{title}\nadd\t{title} II\t1\n"
    shouted = unicode.upper(title)
    repeats = "{adds}\nadd\t{shouted}\nadd\tDune\nadd\t{title}\n"
    expect_failure("db apply", 1, "line 5: \"{shouted}\" is already in the catalog", repeats)
    expect_failure("db apply", 1, "line 4: \"Em\" isn't in the catalog", "{adds}loan\tEm\n")
    run_quietly("db apply", "{adds}withdraw\t{title}\nadd\t{shouted}\t2\n")
    expect output_of("db scan") == "4\tDune\n2\t{shouted}\n1\t{title} II\n"
  })
}

test "after a batch that works from the top down, the suggestions and finds are the top of a scan"
    with scenarios {
  with_empty_disk(() => {
    run_quietly("desk create --places 4 --reserves 0 --threshold 2")
    run_quietly(
      "desk apply",
      """
        add\tDune\t40\nadd\tDune Messiah\t30\nadd\tChildren of Dune\t25\nadd\tDubliners\t20
        add\tDuma Key\t15\nadd\tDust\t10\nadd\tDuel\t10\nadd\tDracula\t5

        """,
    )

    run_quietly("desk index")
    run_quietly(
      "desk apply",
      """
        correct\tDune\t0\r\nwithdraw\tDune Messiah\r\ncorrect\tChildren of Dune\t1\r\n\r
        withdraw\tDubliners\r\ncorrect\tDuma Key\t10\r\nloan\tdust\r

        """,
    )

    expect output_of("desk suggest d") == "11\tDust\n10\tDuel\n10\tDuma Key\n5\tDracula\n"
    expect output_of("desk find du") == "11\tDust\n10\tDuel\n10\tDuma Key\n1\tChildren of Dune\n"
  })
}

test "a batch's titles are trimmed, and matched by their keys" with scenarios {
  with_empty_disk(() => {
    run_quietly("shelf create --places 2 --reserves 1 --threshold 3")
    run_quietly(
      "shelf apply",
      """
        \u{feff}add\t Straße \t3\nadd\tStrata\t3\nadd\tstray\t1\nadd\tÉmile\t2
        withdraw\tSTRAY\nadd\tStray\t3

        """,
    )

    run_quietly("shelf add -- -30- 4")
    repeat = "loan\tStrata\n\nadd\tSTRASSE\n"
    expect_failure("shelf apply", 1, "line 3: \"STRASSE\" is already in the catalog", repeat)
    expect output_of("shelf suggest") == "4\t-30-\n3\tStraße\n"
    expect output_of("shelf scan STRA") == "3\tStraße\n3\tStrata\n3\tStray\n"
    expect output_of("shelf check --prefixes")
      == "\"\" lists 3 of 5\n\"stra\" lists 3 of 3\nok: 5 titles, 2 shortlists\n"

    expect_failure("nowhere loan Stray", 2, "there's no catalog in that folder")
  })
}

const no_newline = "its newline is missing, so the input may have been cut off"

test "a batch that's cut off doesn't withdraw another book, or save part of a count"
    with scenarios {
  with_empty_disk(() => {
    run_quietly("desk create --places 4 --reserves 0 --threshold 2")
    run_quietly("desk apply", "add\tDune\t40\nadd\tDune Messiah\t30\nadd\tDuel\nadd\tDracula\n")
    before = output_of("desk scan")
    expect_failure("desk apply", 2, "line 2: {no_newline}", "loan\tDracula\nwithdraw\tDune")
    cut_count = "loan\tDracula\r\nloan\tDuel\r\ncorrect\tDuel\t12\r"
    expect_failure("desk apply", 2, "line 3: {no_newline}", cut_count)
    expect output_of("desk scan") == before
  })
}

test "wherever a batch is cut, it's refused unless that's just after a newline" with scenarios {
  lines: List<Text> = ["correct\tEmma\t120\r\n", " \n", "add\tEmma É\n", "withdraw\tEmma É\n"]
  scans: List<Text> = ["5\tEmma\n", "120\tEmma\n", "120\tEmma\n", "120\tEmma\n0\tEmma É\n"]
  input = concat([each("", "\u{feff}"), lines.join("")])
  with_catalog(() => {
    for size in 0..input.size {
      (kept, before) = (input[..size], saved_files())
      whole_lines = kept.count(byte => byte == '\n')
      if kept.is_empty() or kept.ends_with("\n") {
        run_quietly("db apply", kept.utf8_lossy())
        expect output_of("db scan emma") == scans[whole_lines]
      } else {
        stderr = "titles: line {whole_lines + 1}: {no_newline}\n"
        expect run_command("db apply", kept) == CommandResult { exit_code: 2, stderr }
        expect saved_files() == before
      }
    }
  })
}
