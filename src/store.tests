import file_details
import system { FakeDisk }

fn disk_with_forms() -> FakeDisk {
  var disk = FakeDisk.new()
  for path in ["store/old/01.pdf", "store/02.pdf", "store2/03.pdf"] { disk.files[path] = [] }
  disk
}

with Fs, Disk, FileInfo, FileControl = disk_with_forms()

test "a scan lists every file, and enters no link" {
  file_details.make_symlink("old", "store/new")
  file_details.make_pipe("store/pipe", 0o600)
  var gaps = List<Gap>()
  expect scan("store", edit gaps).listing.files == Map.of_pairs([
    ("02.pdf", listing.Kind.regular),
    ("new", listing.Kind.link),
    ("old/01.pdf", listing.Kind.regular),
    ("pipe", listing.Kind.special),
  ])
  expect gaps.is_empty()
}

test "a probe follows links to the file's own path" {
  file_details.make_symlink("old", "store/new")
  file_details.make_symlink(".", "store/top")
  file_details.make_symlink("/here/store/new/01.pdf", "store/01.pdf")
  file_details.make_symlink("store", "alias")
  var gaps = List<Gap>(), answers: Answers = Map()
  store = scan("alias", edit gaps)
  path = each("old/01.pdf", "new/01.pdf", "01.pdf", "top/top/01.pdf")
  expect store.probe(path, edit answers, edit gaps) == :file("old/01.pdf")
  expect gaps.is_empty()
}

test "a probe passes over whatever isn't a regular file" {
  file_details.make_symlink("gone", "store/broken")
  file_details.make_symlink("loop", "store/loop")
  file_details.make_symlink("02.pdf", "store/form")
  file_details.make_pipe("store/pipe", 0o600)
  var gaps = List<Gap>(), answers: Answers = Map()
  store = scan("store", edit gaps)
  path =
    each("gone", "old", "broken", "loop", "loop/01.pdf", "pipe", "02.pdf/01.pdf", "form/01.pdf")
  expect store.probe(path, edit answers, edit gaps) == :no_file
  expect gaps == [:leads_nowhere("broken"), :leads_nowhere("loop")]
}

test "a link out of the store is a gap, though a probe still follows it" {
  file_details.make_symlink("../store2", "store/moved")
  var gaps = List<Gap>(), answers: Answers = Map()
  store = scan("store", edit gaps)
  expect store.probe("moved/03.pdf", edit answers, edit gaps) == :file("/here/store2/03.pdf")
  expect gaps == [:leaves_store("moved", "/here/store2")]
}

test "a probe through a link doesn't pass over a folder that can't be searched" {
  io.make_folders("store/empty")
  file_details.make_symlink("empty", "store/new")
  file_details.chmod("store/empty", 0o444)
  var gaps = List<Gap>(), answers: Answers = Map()
  expect scan("store", edit gaps).probe("new/01.pdf", edit answers, edit gaps) == :unknown
}

test "a link that can't be followed is a gap, though no probe goes through it" {
  file_details.make_symlink("../store2/03.pdf", "store/03.pdf")
  file_details.chmod("store2", 0)
  var gaps = List<Gap>()
  _ = scan("store", edit gaps)
  expect gaps == [:unreadable(io.Error { path: "/here/store/03.pdf", reason: :denied })]
}

test "a folder that can't be read isn't taken for an empty one" {
  file_details.chmod("store/old", 0)
  var gaps = List<Gap>(), answers: Answers = Map()
  store = scan("store", edit gaps)
  expect gaps == [:unreadable(io.Error { path: "/here/store/old", reason: :denied })]
  expect store.probe("old/01.pdf", edit answers, edit gaps) == :unknown
}

test "a folder that can only be listed is a gap, even if a subfolder comes first in it" {
  if each(true, false) { io.make_folders("store/old/00") }
  file_details.chmod("store/old", 0o444)
  var gaps = List<Gap>(), answers: Answers = Map()
  store = scan("store", edit gaps)
  expect gaps.has(:unreadable(io.Error { path: "/here/store/old", reason: :denied }))
  expect store.listing.files.has("old/01.pdf")
  expect store.probe("old/01.pdf", edit answers, edit gaps) == :unknown
}
