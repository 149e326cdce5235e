// Who may read and write a catalog, after a crash and after an upgrade.
import file_details
import unix
import server/scenarios { CommandResult, main_host, power_loss, read_file_bytes, run_command }
import ./earlier_formats { sample_titles, with_each_earlier_format, with_first_format }
import ./helpers {
  exit_in_doubt, exit_io_failed, expect_failure, interrupt, output_of, reads, run_quietly,
  saved_files, set_mode, with_catalog,
}

const staff = 10

// The simulated disk gives each person one group.
table Person        | user: Int | group: Int {
  root              | 0         | 0
  librarian         | 1         | staff
  retired_librarian | 1         | 11
  colleague         | 2         | staff
  other_colleague   | 3         | staff
  visitor           | 4         | 11
  other_visitor     | 5         | 11
}

const both_files: List<Text> = ["pages", "pages.journal"]

const modes: List<Int> = [0o600, 0o640, 0o644, 0o660, 0o664, 0o666, 0o646]

const runners: List<Person> = [:root, :librarian, :retired_librarian, :colleague, :visitor]

const unsettled =
  "a commit was cut short, so someone who may write to the catalog has to run a command first"

const no_journal =
  "titles: this needs a new journal, and you can't give one the catalog's owner, group and"
    + " permissions, so its owner or root has to make a change first\n"

fn set_journal_mode(mode: Int) { set_mode("db/pages.journal", mode) }

fn metadata_of(name: Str) -> unix.Metadata {
  var found: unix.Metadata? = none
  main_host().edit_disk(disk => with Fs, Disk, FileInfo, FileControl = edit disk {
    found = file_details.metadata("db/{name}", follow: true) catch _ { none }
  })

  found else panic("the file is there")
}

// Returns 4 if this person may read all these files, plus 2 if they may write them all.
fn Person.rights(self, names: [Text]) -> Int {
  var rights = 6
  for name in names {
    file = metadata_of(name)
    shift = if @user == file.user { 6 } else if @group == file.group { 3 } else { 0 }
    if self is not :root { rights &= file.mode >> shift }
  }

  rights
}

// Gives the catalog's files to an owner and to the staff, and has this person run the next command.
fn hand_over(names: [Text], owner: Person, mode: Int, to: Person) {
  umask = each(0o077, 0)
  main_host().edit_disk(disk => {
    with Fs, Disk, FileInfo, FileControl = edit disk {
      {
        file_details.chmod("db", 0o777)
        for name in names {
          file_details.chown("db/{name}", owner.user, staff)
          file_details.chmod("db/{name}", mode)
        }
      } catch _ {
        panic("root may do that")
      }
    }

    disk.user = to.user
    disk.group = to.group
    disk.default_umask = umask
  })
}

test "a visitor who may only read is never shown a loan that a power cut takes back"
    with scenarios {
  with_catalog(() => {
    set_journal_mode(0o444)
    expect output_of("db suggest emma") == "5\tEmma\n"
    set_journal_mode(0o644)

    expect interrupt("db loan Emma", after_syncs: 0).exit_code == exit_in_doubt
    set_journal_mode(0o444)
    expect_failure(each(reads), exit_io_failed, unsettled)

    // Any command by someone who may write settles it.
    set_journal_mode(0o644)
    expect output_of("db suggest emma") == "6\tEmma\n"
    set_journal_mode(0o444)
    expect output_of("db suggest emma") == "6\tEmma\n"
    set_journal_mode(0o644)
    power_loss()
    expect output_of("db suggest emma") == "6\tEmma\n"
  })
}

test "a librarian who may write the files, but not their folder, can go on after a power cut"
    with scenarios {
  with_catalog(() => {
    set_mode("db", 0o555)
    run_quietly("db loan Emma")
    main_host().edit_disk(disk => disk.restart(each(0..4)))
    expect output_of("db scan emma") == "6\tEmma\n"
    run_quietly("db loan Emma")
    expect output_of("db suggest emma") == "7\tEmma\n"
  })
}

test "whoever settles a commit after a crash, everyone keeps just their rights" with scenarios {
  set_time_limit(120s)
  (mode, runner) = (each(modes), each(runners))
  with_catalog(() => {
    _ = interrupt("db loan Emma", after_syncs: 0)
    hand_over(both_files, :librarian, mode, to: runner)
    if runner.rights(both_files) != 6 { return }
    before = Person.all.map(person => person.rights(both_files))
    expect run_command("db suggest emma").stdout == "6\tEmma\n"
    expect Person.all.map(person => person.rights(both_files)) == before
  })
}

test "an upgrade under a private umask doesn't lock the visitors out" with scenarios {
  with_first_format(sample_titles, () => {
    set_mode("db/pages", 0o644)
    main_host().edit_disk(disk => { disk.default_umask = 0o077 })
    run_quietly("db loan Emma")
    expect metadata_of("pages.journal").mode == 0o644
  })
}

test "whoever upgrades a catalog, everyone keeps just their rights, or nothing changes"
    with scenarios {
  set_time_limit(120s)
  with_each_earlier_format(() => {
    // The first format has no `pages.journal`.
    names = both_files.filter(name => read_file_bytes("db/{name}") is not none)
    (owner, mode, runner) = (each(Person.librarian, :root), each(modes), each(runners))
    hand_over(names, owner, mode, to: runner)
    if runner.rights(names) != 6 { return }
    (before, files) = (Person.all.map(person => person.rights(names)), saved_files())

    // Only root can give a file away, or to a group that its maker isn't in.
    keeps_group = runner is :root or runner.group == staff or (mode >> 3) & 7 == mode & 7
    keeps_owner = runner is :root or runner.user == owner.user or owner is :root or mode == 0o666
    outcome = run_command("db loan Emma")
    if keeps_group and keeps_owner {
      expect outcome == CommandResult {}
      expect Person.all.map(person => person.rights(both_files)) == before
    } else {
      expect outcome.exit_code == exit_io_failed and outcome.stderr.ends_with(no_journal)
      expect saved_files() == files and Person.all.map(person => person.rights(names)) == before
    }
  })
}
