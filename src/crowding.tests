test "each form counts once, wherever its copies are" {
  files: Map<Text, Kind> = Map.of_pairs([
    ("a/042-w4.pdf", Kind.regular),
    ("b/042-w4.pdf", Kind.regular),
    ("042-loan.pdf", Kind.regular),
    ("a/42-w4.pdf", Kind.link),
    ("b/42-w4.pdf", Kind.regular),
    ("43-w4.pdf", Kind.special),
    ("notes.txt", Kind.regular),
  ])
  expect numbers_of_forms(files, Naming {}) == ["042", "042", "42"]
}

test "numbers that differ only in their zeros get their own folders" {
  expect measure(schemes.parse(`{first:2}`), ["007", "07", "7", "007"])
    == Crowding { forms_in: Map.of_pairs([("00", 2), ("07", 1)]), too_short: 1 }
}

test "subfolders are counted at every level" {
  crowding = measure(schemes.parse(`m/{first:1}/{last:1}`), ["001", "011", "002", "003", "103"])
  expect crowding.subfolders_in() == Map.of_pairs([("", 1), ("m", 2), ("m/0", 3), ("m/1", 1)])
  expect measure(schemes.parse("."), ["001"]).subfolders_in().is_empty()
}
