// Words the trial of a proposed scheme.
import ./crowding { Crowding }
import ./escaping { escape }
import ./names { MemberNumber }
import ./schemes { Scheme }

pub fn heading(numbers: [MemberNumber], file_count: Size) -> Text {
  members = Set.of(numbers).size.with_noun("member", "members")
  "{forms(numbers.size)} of {members}, among {file_count.with_noun("file", "files")}"
}

// Names at most `top` of the fullest folders.
pub fn section(scheme: Scheme, measured: Crowding, top: Int) -> Text {
  counts = measured.forms_in.values().sorted()
  var lines: List<Text> = [
    "scheme {escape(scheme.source)}",
    "{forms(counts.sum())} in {counts.size.with_noun("folder", "folders")}",
  ]
  if measured.too_short > 0 {
    lines.push("no folder for {forms(measured.too_short)}: the number is too short")
  }

  if not counts.is_empty() {
    lines.push("forms per folder: {spread(counts)}")
    lines.push("most forms: {fullest(measured.forms_in, top)}")
  }

  subfolders_in = measured.subfolders_in()
  if not subfolders_in.is_empty() { lines.push("most subfolders: {fullest(subfolders_in, top)}") }
  lines.join("\n  ")
}

fn forms(count: Int) -> Text { count.with_noun("form", "forms") }

fn spread(counts: [Int]) -> Text {
  require not counts.is_empty(), counts.is_sorted()

  last = counts.size - 1
  median = F64(counts[last / 2] + counts[counts.size / 2]) / 2.0
  mean = F64(counts.sum()) / F64(counts.size)
  [
    "fewest {counts[0].with_commas()}",
    "median {median.to_fixed(1).without_trailing_zeros().with_commas()}",
    "mean {mean.to_fixed(1).with_commas()}",
    "most {counts[last].with_commas()}",
  ].join(", ")
}

expect spread([4]) == "fewest 4, median 4, mean 4.0, most 4"
expect spread([1, 2, 7]) == "fewest 1, median 2, mean 3.3, most 7"
expect spread([1, 2, 3, 10]) == "fewest 1, median 2.5, mean 4.0, most 10"
expect spread([1000, 3000]) == "fewest 1,000, median 2,000, mean 2,000.0, most 3,000"

// Folders that tie are in order of name.
fn fullest(count_in: Map<Text, Int>, top: Int) -> Text {
  ranked = count_in.entry_list().sorted_by(entry => (-entry.value, entry.key[..]))
  ranked.first_items(top)
    .map(entry => "{folder_name(entry.key)} ({entry.value.with_commas()})")
    .join(", ")
}

fn folder_name(folder: Str) -> Text {
  if folder.is_empty() { "." } else { escape(folder) }
}

expect fullest(Map.of_pairs([("7", 2), ("07", 2), ("", 3)]), 2) == ". (3), 07 (2)"
