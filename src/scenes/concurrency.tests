// Commands that run at the same time act as if one ran after the other.
import tasks
import server/scenarios { check_concurrent }
import ../main { with_empty_disk }
import ./helpers {
  Write, output_of, reads, run_quietly, with_catalog, with_indexed_catalog, word_reads,
}

table Concurrent | arguments: Str {
  loan           | "db loan Emma"
  withdraw       | "db withdraw Emma"
  add            | "db add Dune 7"
  suggest        | "db suggest e"
}

test "two commands at once act as if one ran after the other" (
  first: Concurrent,
  second: Concurrent,
) with scenarios {
  set_time_limit(120s)
  with_catalog(() => check_concurrent(first.arguments, second.arguments, reads))
}

test "of two commands that create a catalog at once, one wins" with scenarios {
  with_empty_disk(() => {
    check_concurrent("db create", "db create --places 1", ["db check"])
  })
}

test "a command that runs during an index acts as if it ran before or after" with scenarios {
  set_time_limit(120s)
  other = each("db index", "db loan Emil", "db withdraw Emma", "db find em")
  with_catalog(() => check_concurrent("db index", other, word_reads))
}

test "a find during a change sees all of it or none" with scenarios {
  set_time_limit(120s)
  with_indexed_catalog(() => check_concurrent(each(Write.all).arguments, "db find e", word_reads))
}

test "a command that runs during a halving acts as if it ran before or after" with scenarios {
  set_time_limit(120s)
  other = each("db halve", "db index", "db loan Emma", "db withdraw Emma", "db find em")
  with_catalog(() => check_concurrent("db halve", other, word_reads))
}

test "no loan is lost when many are made at once" with scenarios {
  with_catalog(() => {
    _ = tasks.map_index(8, _ => run_quietly("db loan Emil"))
    expect output_of("db suggest e") == "8\tEmil\n5\tEmma\n"
  })
}

test "no loan is lost from the word lists when many are made at once" with scenarios {
  with_catalog(() => {
    _ = tasks.map_index(
      9,
      turn => run_quietly(if turn == 4 { "db index" } else { "db loan 'Empire Falls'" }),
    )
    expect output_of("db find fa") == "11\tEmpire Falls\n"
    expect output_of("db find e") == "11\tEmpire Falls\n5\tEmma\n"
  })
}

test "no halving is lost when many are made at once" with scenarios {
  with_indexed_catalog(() => {
    run_quietly("db correct Emil 1000000")
    _ = tasks.map_index(8, _ => run_quietly("db halve"))
    expect output_of(each("db suggest e", "db find e")) == "3906\tEmil\n0\tEmma\n"
  })
}
