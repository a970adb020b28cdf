// Converts between a store's paths and absolute ones. A store's paths start from its top, which is
// "", apart from those outside it, which are absolute.
import io
import system

// The prefix is the top's absolute path, with no links, and ending in a slash.
pub type Root { prefix: Text }

pub fn Root.new(typed: Path) -> Root { Root { prefix: "{io.real_path(typed).trim_suffix("/")}/" } }

pub fn is_outside(path: Str) -> Bool { path.starts_with("/") }

// Returns the top's absolute path.
pub fn Root.path(self) -> Str { without_last_slash(@prefix) }

pub fn Root.absolute(self, path: Str) -> Text {
  if path.is_empty() { @path() } else { @with_prefix(path) }
}

fn Root.with_prefix(self, path: Str) -> Text {
  if is_outside(path) { path } else { "{@prefix}{path}" }
}

pub spec fn Root.contains(self, absolute: Str) -> Bool { "{absolute}/".starts_with(@prefix) }

// Returns none for a path outside the store.
pub fn Root.relative(self, absolute: Str) -> Str? {
  claim if result is not none { @contains(absolute) }

  if @prefix.strip_prefix(absolute) == "/" { "" } else { absolute.strip_prefix(@prefix) }
}

// Whether this is the top, or a folder above it.
pub fn Root.is_reached_through(self, absolute: Str) -> Bool { @prefix.starts_with("{absolute}/") }

// Returns the folders from / down to the top's parent.
pub fn Root.folders_above(self) -> List<Path> {
  var folders = List<Path>()
  for at, byte in @prefix.trim_suffix("/").bytes {
    if byte == '/' { folders.push(@system_path(@prefix[..at + 1])) }
  }

  folders
}

// This isn't confined to the store, because the desk's software follows links wherever they lead.
pub fn Root.system_path(self, path: Str) -> Path { system.any_path(@with_prefix(path)) }

pub fn Root.error(self, path: Str, reason: system.FsError) -> io.Error {
  io.error(@system_path(path), reason)
}

// Returns an error's path as `absolute` spells it, since one about the top ends in a slash.
pub fn place_of(e: io.Error) -> Str { without_last_slash(e.path) }

fn without_last_slash(path: Str) -> Str {
  if path == "/" { path } else { path.trim_suffix("/") }
}
