// Tests of the command line. Those of what the commands do are in scenes/, a subject to a file.
import server/scenarios { run_command, start_command }
import ./scenes/helpers { expect_failure, output_of, run_quietly, with_catalog }

// Runs a scene on a simulated machine, whose commands run the real main.
pub fn with_empty_disk(scene: fn()) { scenarios.run(main, autostart: false, scene) }

test "the shortcut reads a command line as the parser does" (other: Text) {
  words: List<Text> = ["db", "", "-", "--", "-3", "-h", "help", "a=b", "The H", "+a", other]
  line = [each(words), each("suggest", "find", "loan", "scan"), each(words)]
  arguments = line.map(word => word[..])
  if usual_command(arguments) is some(command) { expect parse_command(arguments) == command }
  expect usual_command(["db", "suggest", "the h"]) == :suggest("the h")
}

test "a catalog's name can't be empty, or start with a dash" with scenarios {
  with_empty_disk(() => {
    expect_failure("'' suggest e", 2, "CATALOG: the path is empty (see --help)")
    expect_failure("-3 create", 2, "unknown option -3 (see --help)")
    expect run_command(each("- create", "-- db create", "-x db create", "")).exit_code == 2
    expect output_of("--help").starts_with("usage: titles CATALOG COMMAND\n")
  })
}

test "a command that's refused says why, and changes nothing" with scenarios {
  with_catalog(() => {
    run_quietly("db correct Emil 9223372036854775807")
    before = output_of("db scan")
    expect_failure("db add EMMA", 1, "\"EMMA\" is already in the catalog")
    expect_failure("db loan Dune", 1, "\"Dune\" isn't in the catalog")
    expect_failure("db withdraw Em", 1, "\"Em\" isn't in the catalog")
    expect_failure("db loan Emil", 1, "\"Emil\" has too many loans to count another")
    expect_failure("db create", 1, "there's a catalog in that folder already")
    expect_failure("db add ' '", 2, "a title can't be blank, or have control characters")
    expect_failure("other suggest e", 2, "there's no catalog in that folder")
    expect_failure("other find e", 2, "there's no catalog in that folder")
    expect_failure("other index", 2, "there's no catalog in that folder")
    expect_failure("other halve", 2, "there's no catalog in that folder")
    expect_failure("other add Dune", 2, "there's no catalog in that folder")
    expect run_command("db correct Emma -1").exit_code == 2
    expect run_command("other create --places 0").exit_code == 2
    expect run_command("other create --threshold 1").exit_code == 2
    expect output_of("db scan") == before
  })
}

test "a reader that goes away ends the tool with 141" with scenarios {
  with_catalog(() => {
    process = start_command("db scan")
    process.close_output()
    expect process.wait_for_exit(1m) == 141
  })
}
