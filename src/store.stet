// The store as it is on the disk. One walk lists every file, and most lookups are answered from
// that list. The system is asked only about paths that the walk couldn't follow.
import file_details
import file_trees
import io
import system
import ./lookup { Probe }

const max_path_bytes = 4095  // This is Linux's PATH_MAX, less the zero that ends a path.

// A special file is a pipe, a socket or a device.
pub type Kind = regular | link | special

// Something that the survey couldn't see.
pub type Gap = unreadable(io.Error) | leaves_store(link: Text, target: Text)

// Paths here are relative to the store, apart from those outside it, which are absolute.
pub type Store {
  root: Text,                                   // absolute, with no links, and ending in a slash
  pub readonly files: Map<Text, Kind> = Map(),  // everything but the folders
  not_entered: Set<Text> = Set(),               // links, and folders that couldn't be listed
}

pub fn scan(top: Path, edit gaps: List<Gap>) -> Store {
  folder = io.Folder.open_to_read(top)
  var store = Store { root: "{io.real_path(top).trim_suffix("/")}/" }
  file_trees.walk_in(folder, entry => {
    path = system.decode_file_name(entry.relative_path)
    match entry.event {
      :found(:folder) | :leaving(..) => {}
      :found(:file) => store.files[path] = :regular
      :found(:link) => {
        if store.gap_behind_link(path) is some(gap) { gaps.push(gap) }
        store.files[path] = :link
        store.not_entered.add(path)
      }
      :found(_) => store.files[path] = :special
      :failed(reason) => {
        gaps.push(:unreadable(io.error(store.system_path(path), reason)))
        store.not_entered.add(path)
      }
    }

    :enter
  })

  store
}

fn Store.gap_behind_link(self, link: Str) -> Gap? {
  followed = @follow(link) catch e { return :unreadable(e) }
  (kind, target) = try followed
  if kind is not :file | :folder or "{target}/".starts_with(@root) { return none }
  :leaves_store(link, target)
}

// What the system said was at each path that the walk couldn't follow.
pub type Answers = Map<Text, Probe>

pub spec fn keeps_answers(earlier: Answers, later: Answers) -> Bool {
  every path: Text {
    not earlier.has(path) or later.get(path) == earlier.get(path)
  }
}

// What the walk or the system found at this path, or none if the system has yet to be asked.
pub spec fn Store.seen_at(self, path: Str, answers: Answers) -> Probe? {
  if not @was_walked_to(path) { return answers.get(path) }
  if @files.get(path) == :regular { :file(path) } else { :no_file }
}

// Returns what the desk's software would find if it opened this path. The system is asked about a
// path only once, since a different answer could make a second copy of its form reachable.
pub fn Store.probe(self, path: Str, edit answers: Answers, edit gaps: List<Gap>) -> Probe {
  claim @seen_at(path, answers) == result
  claim keeps_answers(old answers, answers)

  if @was_walked_to(path) {
    return if @files.get(path) == :regular { :file(path) } else { :no_file }
  }

  answers.get_or_insert_by(path, () => @ask_system(path, edit gaps))
}

fn Store.ask_system(self, path: Str, edit gaps: List<Gap>) -> Probe {
  followed = @follow(path) catch e {
    gaps.push(:unreadable(e))
    return :unknown
  }

  some((:file, target)) = followed else return :no_file
  :file(target.trim_prefix(@root))
}

fn Store.was_walked_to(self, path: Str) -> Bool {
  claim result == every end in 0..=path.size {
    if end == path.size or path[end] == '/' { not @not_entered.has(path[..end]) }
  }

  for at, byte in path.bytes {
    if byte == '/' and @not_entered.has(path[..at]) { return false }
  }

  not @not_entered.has(path)
}

// Returns the kind and the absolute path of what a path leads to, or none if it leads nowhere.
fn Store.follow(self, path: Str) -> (system.FileKind, Text)? {
  start = @system_path(path)

  // A path is invalid if its links form a loop or one of its names is too long, and then nobody can
  // open it. But if it's too long as a whole, a program that starts further down still could.
  stat = io.stat(start) catch e {
    if e.reason != :invalid or is_too_long(start) { fail e }
    none
  }

  ((try stat).kind, io.real_path(start))
}

fn is_too_long(path: Path) -> Bool { system.raw_name_bytes(path.display()).size > max_path_bytes }

pub fn Store.open(self, path: Str) -> io.File {
  claim if succeeds {
    any file_details.open_regular_file(opened) returned file {
      opened == @system_path(path) and file.name == result.name
    }
  }

  file_details.open_regular_file(@system_path(path))
}

// This isn't confined to the store, because the desk's software follows links wherever they lead.
fn Store.system_path(self, path: Str) -> Path {
  system.any_path(if path.starts_with("/") { path } else { "{@root}{path}" })
}
