test "fields take digits from either end, zeros and all" {
  expect parse(`{first:2}/{first:3-4}`).folder_for("0012300") == "00/12"
  expect parse(`{last:2}/{last:3-4}`).folder_for("0012300") == "00/23"
  expect parse(`{last:1}{last:2-2}`).folder_for("0012345") == "54"
  expect parse(`années/m{first:3}x/{number}`).folder_for("0012") == "années/m001x/0012"
}

test "a number that's too short has no folder, and isn't padded" {
  scheme = parse(each(`{first:3}`, `{last:3}`, `{first:1}{first:2-3}`))
  expect scheme.folder_for("042") == "042"
  expect scheme.folder_for("42") is none
  expect scheme.path_for("42", "42.pdf") is none
  expect parse(`{last:9223372036854775807}`).folder_for("42") is none
}

test "a form's path is its folder and its name" {
  expect parse(`{last:1}`).path_for("042", "042-w4.pdf") == "2/042-w4.pdf"
  expect parse("inbox").path_for("042", "042-w4.pdf") == "inbox/042-w4.pdf"
  expect parse(".").path_for("042", "042-w4.pdf") == "042-w4.pdf"
}

test "a scheme can't name a folder outside the store" {
  expect parse(each("", "..", "/etc", "a/", "a//b", "./a", `{last:2}/../b`)) fails :bad_folder_name
}

test "a mistyped field is refused" {
  expect parse(each(`{last:2`, `last:2}`, `{last:2}}`)) fails :unpaired_brace
  expect parse(
    each(`{}`, `{last}`, `{mid:2}`, `{last:x}`, `{last:-2}`, `{last:18446744073709551615}`)
  ) fails :unknown_field
  expect parse(each(`{last:0}`, `{first:0-2}`, `{first:3-2}`)) fails :bad_positions
}

table Token | text: Str {
  dot       | "."
  slash     | "/"
  open      | `{`
  close     | `}`
  letter    | "é"
  field     | `{last:2}`
}

test "any scheme that's accepted gives a plain path below the store" (tokens: List<Token>) {
  scheme = parse(tokens.map(token => token.text).join("")) catch _ { return }
  expect scheme.path_for("007", "007.pdf") is some(path)
    and path.split('/').all(name => name is not "" | "." | "..")
}

// Each part of a scheme, and what it stands for with the member 0012300.
table Part | text: Str      | spelling: Str {
  zero     | "0"            | "0"
  capital  | "M"            | "M"
  space    | " "            | " "
  below    | "x/0"          | "x/0"
  number   | `{number}`     | "0012300"
  first    | `{first:3}`    | "001"
  middle   | `{first:2-04}` | "012"
  last     | `{last:2-4}`   | "230"
}

test "a scheme keeps its fixed text and its fields, in order" (start: Part, rest: List<Part>) {
  parts = [start] + rest
  scheme = parse(parts.map(part => part.text).join(""))
  expect scheme.folder_for("0012300") == parts.map(part => part.spelling).join("")
}
