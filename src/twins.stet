// Two forms are twins if their names differ only in the case of the letters A to Z. A desk that
// ignores case would take them for one.
import ./desk { form_at }
import ./listing { Kind }
import ./names { Naming, file_name }

spec fn is_form(path: Str, files: Map<Text, Kind>, naming: Naming) -> Bool {
  files.get(path) == :regular and naming.number_in(file_name(path)) is not none
}

pub spec fn are_twins(one: Str, other: Str, files: Map<Text, Kind>, naming: Naming) -> Bool {
  is_form(one, files, naming)
    and is_form(other, files, naming)
    and file_name(one) != file_name(other)
    and file_name(one).lower_ascii() == file_name(other).lower_ascii()
}

pub spec fn are_absent(files: Map<Text, Kind>, naming: Naming) -> Bool {
  every one: Text {
    every other: Text { not are_twins(one, other, files, naming) }
  }
}

// Returns the path of every copy of a form that has a twin.
pub fn paths_in(files: Map<Text, Kind>, naming: Naming) -> Set<Text> {
  claim every path: Text {
    result.has(path) == any other: Text { are_twins(path, other, files, naming) }
  }

  claim result.is_empty() == are_absent(files, naming)

  ambiguous = ambiguous_names(files, naming)
  var paths = Set<Text>()
  if ambiguous.is_empty() { return paths }

  for path, kind in files {
    invariant every found in paths {
      is_form(found, files, naming) and is_ambiguous(file_name(found).lower_ascii(), files, naming)
    }

    invariant every done: Text {
      if is_form(done, files, naming) and not _rest.has(done) {
        paths.has(done) == ambiguous.has(file_name(done).lower_ascii())
      }
    }

    (name, _) = form_at(path, kind, naming) else continue
    if ambiguous.has(name.lower_ascii()) { paths.add(path) }
  }

  paths
}

spec fn is_ambiguous(lowered: Str, files: Map<Text, Kind>, naming: Naming) -> Bool {
  any one: Text {
    any other: Text {
      are_twins(one, other, files, naming) and file_name(one).lower_ascii() == lowered
    }
  }
}

// Returns the twins' names in lower case.
fn ambiguous_names(files: Map<Text, Kind>, naming: Naming) -> Set<Text> {
  claim every lowered: Text { result.has(lowered) == is_ambiguous(lowered, files, naming) }

  var first_paths = Map<Text, Str>(), ambiguous = Set<Text>()
  for path, kind in files {
    invariant every key in ambiguous { is_ambiguous(key, files, naming) }
    invariant every key, first in first_paths {
      is_form(first, files, naming) and file_name(first).lower_ascii() == key
    }

    invariant every done: Text {
      key = file_name(done).lower_ascii()
      if is_form(done, files, naming) and not _rest.has(done) and not ambiguous.has(key) {
        first_paths.get(key) is some(first) and file_name(first) == file_name(done)
      }
    }

    (name, _) = form_at(path, kind, naming) else continue
    lowered = name.lower_ascii()
    if file_name(first_paths.get_or_insert(lowered, path)) != name { ambiguous.add(lowered) }
  }

  ambiguous
}
