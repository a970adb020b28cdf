// Works out how full the folders would be if every form were filed by one scheme.
import ./desk { form_at }
import ./listing { Kind }
import ./names { MemberNumber, Naming }
import ./schemes { Scheme }

// Whether `forms` has the name of each regular file that has a member number, and no other.
spec fn are_the_forms(forms: Set<Text>, files: Map<Text, Kind>, naming: Naming) -> Bool {
  every name: Text {
    forms.has(name)
      == (naming.number_in(name) is not none
        and any path, kind in files { kind == :regular and names.file_name(path) == name })
  }
}

// Whether `numbers` has one item for each form, spelled as it is in the form's name.
spec fn are_their_numbers(numbers: [MemberNumber], forms: Set<Text>, naming: Naming) -> Bool {
  numbers.size == forms.size
    and every at, name in forms.keys() { naming.number_in(name) == numbers[at] }
}

// Returns a number for each form. Copies of a form count once, since they'd be filed at one path.
pub fn numbers_of_forms(files: Map<Text, Kind>, naming: Naming) -> List<MemberNumber> {
  claim any forms: Set<Text> {
    are_the_forms(forms, files, naming) and are_their_numbers(result, forms, naming)
  }

  var seen = Set<Text>(), numbers = List<MemberNumber>()
  for path, kind in files {
    invariant are_their_numbers(numbers, seen, naming)
    invariant every form: Text {
      seen.has(form)
        == (naming.number_in(form) is not none and any done, its_kind in files {
          not _rest.has(done) and its_kind == :regular and names.file_name(done) == form
        })
    }

    (name, number) = form_at(path, kind, naming) else continue
    if not seen.has(name) {
      seen.add(name)
      numbers.push(number)
    }
  }

  prove are_the_forms(seen, files, naming)
  numbers
}

// `too_short` counts the forms whose numbers lack a digit that the scheme needs.
pub data Crowding { forms_in: Map<Text, Int>, too_short: Int }

pub fn measure(scheme: Scheme, numbers: [MemberNumber]) -> Crowding {
  claim result.forms_in.values().sum() + result.too_short == numbers.size
  claim result.too_short == numbers.count(number => scheme.folder_for(number) is none)
  claim every _, count in result.forms_in { count > 0 }
  claim every folder: Text {
    (result.forms_in.get(folder) else 0)
      == numbers.count(number => scheme.folder_for(number) == folder)
  }

  var forms_in = Map<Text, Int>(), too_short = 0
  for number in numbers {
    match scheme.folder_for(number) {
      some(folder) => forms_in.increment(folder)
      none => too_short += 1
    }
  }

  Crowding { forms_in, too_short }
}

// Counts the subfolders of each folder that has any, since those crowd it as much as forms do.
pub fn Crowding.subfolders_in(self) -> Map<Text, Int> {
  var seen = Set<Text>(), counts = Map<Text, Int>()
  for leaf, _ in @forms_in {
    var folder: Str = leaf
    while not folder.is_empty() and not seen.has(folder) {
      seen.add(folder)
      folder = names.parent_folder(folder)
      counts.increment(folder)
    }
  }

  counts
}
