// What `suggest`, `find`, `scan` and `check` print, with and without an index.
import server/scenarios
import ../main { with_empty_disk }
import ./helpers { output_of, run_quietly, saved_files, with_catalog }

test "suggestions follow loans, corrections and withdrawals" with scenarios {
  with_catalog(() => {
    expect output_of("db suggest E") == "5\tEmma\n3\tEmpire Falls\n"
    run_quietly("db correct emil 4")
    run_quietly("db loan EMIL")
    expect output_of("db suggest em") == "5\tEmil\n5\tEmma\n"
    run_quietly("db add Émile 9")
    run_quietly("db withdraw Emma")
    expect output_of("db suggest em") == "5\tEmil\n3\tEmpire Falls\n"
    expect output_of("db suggest") == "9\tÉmile\n5\tEmil\n"
    expect output_of("db scan") == "9\tÉmile\n5\tEmil\n3\tEmpire Falls\n"
  })
}

test "a prefix is matched as typed, spaces and all" with scenarios {
  with_catalog(() => {
    expect output_of("db suggest 'empire '") == "3\tEmpire Falls\n"
    expect output_of("db suggest 'emma '") == ""
    expect output_of("db suggest x") == "" and output_of("db scan x") == ""
  })
}

test "a scan by words lists each matching book once, with ties in the order of their keys"
    with scenarios {
  with_catalog(() => {
    run_quietly("db apply", "add\tÉmile\t3\nadd\tEmile\t3\nadd\tFalls of Em, Em\t3\nadd\t???\t1\n")
    expect output_of("db scan --words emi") == "3\tEmile\n3\tÉmile\n0\tEmil\n"
    expect output_of("db scan --words falls") == "3\tEmpire Falls\n3\tFalls of Em, Em\n"
    expect output_of("db scan --words 'em '") == "3\tFalls of Em, Em\n"
    expect output_of(each("db scan --words", "db scan --words !")) == output_of("db scan")
    expect output_of("db scan --words alls") == "" and output_of("db scan 'of em'") == ""
  })
}

const village = """
  add\tThe Hobbit\t12
  add\tHarry Potter and the Half-Blood Prince\t30
  add\tWolf Hall\t9
  add\tThe Handmaid’s Tale\t9
  add\tHôtel du Lac\t7
  add\tHowards End\t5
  add\tShogun\t40
  add\tWarlock\t20
  add\tWar and Peace\t4
  add\tThe Art of War\t4
  add\tWar, War, War!\t3

  """

const village_changes = """
  withdraw\tHarry Potter and the Half-Blood Prince
  correct\tthe hobbit\t1
  withdraw\tThe Handmaid’s Tale
  add\tHo Ho Ho\t5
  loan\tHowards End

  """

test "a visitor finds the most borrowed titles by any of their words" with scenarios {
  with_empty_disk(() => {
    run_quietly("db create --places 3 --reserves 1 --threshold 3")

    // It's indexed while it's empty, once it has books, or never.
    indexed_at = each(0..3)
    if indexed_at == 0 { run_quietly("db index") }
    run_quietly("db apply", village)
    expect output_of(`db find " HANDMAID'S  t"`) == "9\tThe Handmaid’s Tale\n"
    if indexed_at == 1 { run_quietly("db index") }
    expect output_of("db find h")
      == "30\tHarry Potter and the Half-Blood Prince\n12\tThe Hobbit\n9\tThe Handmaid’s Tale\n"

    run_quietly("db apply", village_changes)
    expect output_of("db find ho") == "7\tHôtel du Lac\n6\tHowards End\n5\tHo Ho Ho\n"
    expect output_of(each("db scan --words 'war '", "db find 'war '"))
      == "4\tThe Art of War\n4\tWar and Peace\n3\tWar, War, War!\n"

    expect output_of("db find") == output_of("db suggest") and output_of("db find alf") == ""
    expect output_of("db check --prefixes").contains("words \"ho\" lists") == (indexed_at < 2)
  })
}

test "a check lists the busy prefixes" with scenarios {
  with_catalog(() => {
    run_quietly("db add Dune")
    expect output_of("db check --prefixes")
      == "\"\" lists 2 of 4\n\"em\" lists 2 of 3\nok: 4 titles, 2 shortlists\n"
    run_quietly("db withdraw Emma")
    expect output_of("db check") == "ok: 3 titles, 1 shortlist\n"
  })
}

test "an index adds the word lists to a check, and a second one changes nothing" with scenarios {
  with_catalog(() => {
    run_quietly("db add 'The Emu, Emu'")
    run_quietly("db index")
    expect output_of("db check --prefixes") == """
      "" lists 2 of 4
      "em" lists 2 of 3
      words "" lists 2 of 4
      words "em" lists 2 of 4
      ok: 4 titles, 2 shortlists

      """

    expect output_of("db check") == "ok: 4 titles, 2 shortlists\n"
    before = saved_files()
    run_quietly("db index")
    expect saved_files() == before
  })
}
