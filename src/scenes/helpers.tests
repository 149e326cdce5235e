// Helpers for the tests in this folder, which run the real main on a simulated machine.
import file_details
import server/scenarios { CommandResult, main_host, read_file_bytes, run_command }
import ../main { with_empty_disk }

// The exit codes, as README.md gives them.
pub const exit_io_failed = 3
pub const exit_damaged = 4
pub const exit_in_doubt = 5

pub fn run_quietly(arguments: Str, input: Str = "") {
  expect run_command(arguments, input) == CommandResult {}
}

pub fn output_of(arguments: Str) -> Text {
  outcome = run_command(arguments)
  expect outcome.exit_code == 0 and outcome.stderr == ""
  outcome.stdout
}

pub fn expect_failure(arguments: Str, exit_code: Int, message: Str, input: Str = "") {
  expect run_command(arguments, input) == CommandResult { exit_code, stderr: "titles: {message}\n" }
}

// Runs a command on a disk whose syncs fail after this many.
pub fn interrupt(arguments: Str, input: Str = "", after_syncs: Int) -> CommandResult {
  main_host().edit_disk(disk => { disk.syncs_before_failure = after_syncs })
  outcome = run_command(arguments, input)
  main_host().edit_disk(disk => { disk.syncs_before_failure = none })
  outcome
}

// The catalog in db has one shortlist, at "em". It has no reserves, and leaves out Emil.
pub fn with_catalog(scene: fn()) {
  with_empty_disk(() => {
    run_quietly("db create --places 2 --reserves 0 --threshold 3")
    run_quietly("db add Emma 5")
    run_quietly("db add 'Empire Falls' 3")
    run_quietly("db add Emil")
    scene()
  })
}

pub fn with_indexed_catalog(scene: fn()) {
  with_catalog(() => {
    run_quietly("db index")
    scene()
  })
}

pub fn saved_file(name: Str) -> List<u8> { read_file_bytes("db/{name}") else panic("it was saved") }

pub fn saved_files() -> List<List<u8>?> {
  [read_file_bytes("db/pages"), read_file_bytes("db/pages.journal")]
}

// What a test compares before and after a change, by titles and by words.
pub const reads: List<Text> = ["db suggest em", "db scan", "db check"]

pub const word_reads: List<Text> = [
  "db find em",
  "db find f",
  "db scan --words",
  "db check --prefixes",
]

// Each is safe to repeat, which `check_all_or_nothing` does. Loans have their own test.
pub table Write  | arguments: Str {
  forks_a_branch | "db add Dune 7"
  refills_a_list | "db correct Emma 0"
  drops_a_list   | "db withdraw Emma"
}

pub fn set_mode(path: Path, mode: Int) {
  main_host().edit_disk(disk => with Fs, Disk, FileInfo, FileControl = edit disk {
    file_details.chmod(path, mode) catch _ { panic("the catalog is there") }
  })
}
