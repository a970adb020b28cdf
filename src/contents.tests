import system { FakeDisk }

with Fs, Disk, FileInfo, FileControl = FakeDisk.new()

fn compare(ours: [u8], theirs: [u8]) -> Bool {
  Fs.files["ours"] = ours
  Fs.files["theirs"] = theirs
  are_equal(io.open("ours"), io.open("theirs"), chunk_bytes: 4)
}

test "files with the same bytes are equal" (bytes: List<u8>) { expect compare(bytes, bytes) }

test "one changed byte is noticed, wherever it falls in a chunk" {
  ours = List.filled(each(1..=9), u8(0))
  var theirs = copy ours
  theirs[each(0..ours.size)] = 1
  expect not compare(ours, theirs)
}

test "a file isn't equal to its own beginning" {
  whole = "123456789".bytes
  part = whole[..each(0..9)]
  expect not compare(whole, part) and not compare(part, whole)
}

// These sizes go unused, and stet notes that, for as long as the comparison doesn't ask for any.
test "a wrong size doesn't decide a comparison" {
  for size in [0, 0] { Disk.size.answer_next(:ok(size)) }
  expect not compare("", "signed")

  for size in [6, 4096] { Disk.size.answer_next(:ok(size)) }
  expect compare("signed", "signed")
}
