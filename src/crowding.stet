// Works out how full the folders would be if every form were filed by one scheme.
import ./names { MemberNumber, Naming }
import ./schemes { Scheme }
import ./store { Kind }

// Returns a number for each form. Copies of a form count once, since they'd be filed at one path.
pub fn numbers_of_forms(files: Map<Text, Kind>, naming: Naming) -> List<MemberNumber> {
  var seen = Set<Text>(), numbers = List<MemberNumber>()
  for path, kind in files {
    name = names.file_name(path)
    if kind == :regular and not seen.has(name) and naming.number_in(name) is some(number) {
      seen.add(name)
      numbers.push(number)
    }
  }

  numbers
}

// `too_short` counts the forms whose numbers lack a digit that the scheme needs.
pub data Crowding { forms_in: Map<Text, Int>, too_short: Int }

pub fn measure(scheme: Scheme, numbers: [MemberNumber]) -> Crowding {
  claim result.forms_in.values().sum() + result.too_short == numbers.size
  claim every folder: Text {
    (result.forms_in.get(folder) else 0)
      == numbers.count(number => scheme.folder_for(number) == folder)
  }

  var forms_in = Map<Text, Int>(), too_short = 0
  for number in numbers {
    match scheme.folder_for(number) {
      some(folder) => forms_in.increment(folder)
      none => too_short += 1
    }
  }

  Crowding { forms_in, too_short }
}

// Counts the subfolders of each folder that has any, since those crowd it as much as forms do.
pub fn Crowding.subfolders_in(self) -> Map<Text, Int> {
  var seen = Set<Text>(), counts = Map<Text, Int>()
  for leaf, _ in @forms_in {
    var folder: Str = leaf
    while not folder.is_empty() and not seen.has(folder) {
      seen.add(folder)
      folder = names.parent_folder(folder)
      counts.increment(folder)
    }
  }

  counts
}
