// Follows symbolic links, wherever on the disk they lead.
import file_details
import io
import system
import ./names

const max_links = 40         // Linux follows no more than this in one path.
const max_path_bytes = 4095  // This is Linux's PATH_MAX, less the zero that ends a path.

// Returns the kind and the absolute path of what a path leads to, or none if it leads nowhere.
pub fn follow(path: Path) -> (system.FileKind, Text)? {
  claim if succeeds {
    io.real_path never failed
      and every io.stat(asked) failed e { e.reason == :invalid and not is_too_long(asked) }
  }

  // A path is invalid if its links form a loop or one of its names is too long, and then nobody can
  // open it. But if it's too long as a whole, a program that starts further down still could.
  stat = io.stat(path) catch e {
    if e.reason != :invalid or is_too_long(path) { fail e }
    none
  }

  ((try stat).kind, io.real_path(path))
}

pub fn is_too_long(path: Path) -> Bool {
  system.raw_name_bytes(path.display()).size > max_path_bytes
}

// Follows a path from an absolute one, a name at a time, and returns none if its links loop. Unlike
// the system, it goes on past a missing name. `read_link` is asked about each place on the way.
pub fn resolve<E>(start: Str, path: Str, read_link: fn(Str) -> Text? fails E) -> Text? {
  var here: Text = start, links_followed = 0
  var names_left = List<Text>()  // The next one is last.
  for part in reverse path.split('/').list() { names_left.push(part) }
  while names_left.pop() is some(name) {
    if name is "" | "." { continue }
    next: Text = if name == ".." { names.parent_folder(here) } else { "{here}/{name}" }
    if read_link(next) is some(text) {
      links_followed += 1
      if links_followed > max_links { return none }
      if text.starts_with("/") { here = "" }
      for part in reverse text.split('/').list() { names_left.push(part) }
    } else {
      here = next
    }
  }

  here
}

// Returns none unless there's a link at this absolute path, where / is "".
pub fn text_at(path: Str) -> Text? {
  if path.is_empty() { return none }
  place = system.any_path(path)
  if file_details.metadata(place, follow: false)?.kind != :link { return none }
  system.decode_file_name(file_details.link_target(place))
}
