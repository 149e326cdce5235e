// Helpers that start a scene with a catalog in the first or the second format.
import io
import system { FakeDisk }
import server/scenarios { write_file }
import ../books { Change }
import ../catalog_settings { Settings }
import ../main { with_empty_disk }
import ../plain/nodes { Nodes }
import ../plain/pager { Pager }
import ../plain/records { Records }
import ../plain/tree

pub const sample_titles: List<Text> = [
  "Empire Falls", "Emma", "Em", "Emil", "Embers", "Émile", "Dune",
]

// Returns the files that the plain engine writes for these titles, each with as many loans as
// bytes, once the first has been withdrawn. If `is_unfinished`, that's still only in its journal.
pub fn first_format_files(titles: [Text], is_unfinished: Bool) -> Map<Text, List<u8>> {
  with Fs, Disk, FileInfo, FileControl = FakeDisk.new() {
    store = Records.create(Pager.open_to_write("db", create: true))
    var plain = Nodes.create(store, Settings { places: 2, reserves: 1, threshold: 3 })
    for title in titles {
      tree.apply(edit plain, Change { title, action: :add(title.size) })
    }

    _ = plain.commit()

    before = io.read("db/pages")
    var again = Nodes.open(Records.open(Pager.open_to_write("db")))
    tree.apply(edit again, Change { title: titles[0], action: :withdraw })
    if is_unfinished { Disk.syncs_before_failure = 2 }
    expect (again.commit() is not none) == is_unfinished
    var files = copy Fs.files
    if is_unfinished { files["db/pages"] = before }
    files
  }
}

pub fn with_first_format(titles: [Text], is_unfinished: Bool = false, scene: fn()) {
  files = first_format_files(titles, is_unfinished)
  with_empty_disk(() => {
    for path, saved in files { write_file(path, saved) }
    scene()
  })
}

// The files that the second format's program left after adding `sample_titles`, a withdrawal and a
// loan. The last two are only in the journal.
pub const second_format = embed "../samples/second_format/"

// That program withdrew 260 of 300 titles, and then page 0 was put back as it had been.
const stale_second_format = embed "../samples/stale_second_format/"

pub fn with_second_format(scene: fn()) { with_files(second_format, scene) }

pub fn with_stale_second_format(scene: fn()) { with_files(stale_second_format, scene) }

fn with_files(files: [(Str, [u8])], scene: fn()) {
  with_empty_disk(() => {
    for (name, saved) in files { write_file("db/{name}", saved) }
    scene()
  })
}

// Runs the scene once in the first format and once in the second, with `sample_titles` in each.
// With `unfinished_too`, it also runs in the first format with a commit still in its journal.
pub fn with_each_earlier_format(unfinished_too: Bool = false, scene: fn()) {
  if each(true, false) {
    with_first_format(sample_titles, is_unfinished: unfinished_too and each(true, false), scene)
  } else {
    with_second_format(scene)
  }
}
