import io
import system { FakeDisk }

with Fs, Disk, FileInfo, FileControl = FakeDisk.new()

test "an indexed catalog no longer has the magic that earlier versions look for" {
  settings = Settings { places: 2, reserves: 1, threshold: 3 }
  io.make_folders("db")
  var pages = Pages.new("db")
  _ = pages.append(1)
  start(edit pages, settings)
  expect read_settings(pages.bytes) == settings and word_root(pages.bytes) is none

  set_word_root(edit pages, 56)
  expect pages.commit() is none
  saved = Pages.open("db", to_write: true) else panic("it was committed")
  expect read_settings(saved.bytes) == settings and word_root(saved.bytes) == 56
  expect not saved.bytes[block_header_size..].starts_with(magic)
}
