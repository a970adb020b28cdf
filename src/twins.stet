// Two forms are twins if their names differ only in the case of the letters A to Z. A desk that
// ignores case would take them for one.
import ./names { Naming, file_name }
import ./store { Kind }

spec fn is_form(path: Str, files: Map<Text, Kind>, naming: Naming) -> Bool {
  files.get(path) == :regular and naming.number_in(file_name(path)) is not none
}

pub spec fn are_twins(one: Str, other: Str, files: Map<Text, Kind>, naming: Naming) -> Bool {
  is_form(one, files, naming)
    and is_form(other, files, naming)
    and file_name(one) != file_name(other)
    and file_name(one).lower_ascii() == file_name(other).lower_ascii()
}

pub spec fn are_absent(files: Map<Text, Kind>, naming: Naming) -> Bool {
  every one: Text {
    every other: Text { not are_twins(one, other, files, naming) }
  }
}
