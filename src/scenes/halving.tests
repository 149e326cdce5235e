// What `halve` does to the counts and the suggestions.
import server/scenarios { run_command }
import ../batch { Mistake }
import ../main { with_empty_disk }
import ./helpers { expect_failure, output_of, run_quietly, saved_files, with_catalog }

const favorites = """
  add\tThe Hobbit\t300
  add\tThe Help\t41
  add\tThe Hours\t9
  add\tThe Road\t1
  add\tWolf Hall\t24
  add\tÉmile\t9223372036854775807

  """

test "each halving halves every count, indexed or not" with scenarios {
  with_empty_disk(() => {
    run_quietly("room create --places 3 --reserves 1 --threshold 3")
    run_quietly("room apply", favorites)
    run_quietly("room halve")
    expect output_of("room scan") == """
      4611686018427387903\tÉmile
      150\tThe Hobbit
      20\tThe Help
      12\tWolf Hall
      4\tThe Hours
      0\tThe Road

      """

    if each(true, false) { run_quietly("room index") }
    lists = output_of("room check --prefixes")
    run_quietly("room halve")
    expect output_of("room find h") == "75\tThe Hobbit\n10\tThe Help\n6\tWolf Hall\n"
    expect output_of("room suggest 'the '") == "75\tThe Hobbit\n10\tThe Help\n2\tThe Hours\n"
    expect output_of("room find em") == "2305843009213693951\tÉmile\n"
    expect output_of("room check --prefixes") == lists
  })
}

test "a tie that halving makes is in text order, even if its winner wasn't listed" with scenarios {
  with_catalog(() => {
    run_quietly("db apply", "correct\tEmil\t2\ncorrect\tEmma\t3\n")
    if each(true, false) { run_quietly("db index") }
    command = each("db suggest em", "db find em")
    expect output_of(command) == "3\tEmma\n3\tEmpire Falls\n"
    run_quietly("db halve")
    expect output_of(command) == "1\tEmil\n1\tEmma\n"
  })
}

test "an empty catalog can be halved" with scenarios {
  with_empty_disk(() => {
    run_quietly("db create")
    if each(true, false) { run_quietly("db index") }
    before = saved_files()
    run_quietly("db halve")
    expect saved_files() == before
  })
}

test "halving takes no operands, and isn't a line for a batch" with scenarios {
  with_catalog(() => {
    before = saved_files()
    expect run_command("db halve Emma").exit_code == 2
    input = each("loan\tEmma\nhalve\n", "loan\tEmma\nhalve\tEmma\n")
    expect_failure("db apply", 2, "line 2: {Mistake.bad_command.message}", input)
    expect saved_files() == before
  })
}
