// Notices whether the store is still where it was. Its own stamp doesn't show that a folder above
// it has been replaced, or that a link on the way now leads elsewhere.
import io
import system
import ./links
import ./root { Root }
import ./stamps { Sighting }

pub type Site {
  typed: Path,
  way_in: Text,  // the typed path, made absolute but with its links
  pub readonly root: Root,
  above: List<Sighting?>,  // from / down to the store's parent
}

pub fn Site.new(typed: Path) -> Site {
  root = Root(typed)
  Site { typed, way_in: absolute(typed.display()) else root.path(), root, above: look_above(root) }
}

// Returns none if the path starts from a working folder that has been removed.
fn absolute(path: Str) -> Text? {
  if path.starts_with("/") { return path }
  start = io.real_path(".") catch io.Error { reason: :missing, .. } { return none }
  "{start}/{path}"
}

fn look_above(root: Root) -> List<Sighting?> {
  // A user can work in a folder without being allowed to get there from /.
  root.folders_above().map(folder => {
    stamps.sighting_at(folder) catch io.Error { reason: :denied, .. } { none }
  })
}

// Whether the typed path still leads to this folder, in the same place.
pub fn Site.still_has(self, top: io.Folder) -> Bool {
  not @has_folder_above_moved()
    and stamps.sighting_at(@typed)?.id == stamps.id_of(top)
    and Root(@typed) == @root
}

// Whether a folder above the store has been replaced or moved, even if it's back by now.
pub fn Site.has_folder_above_moved(self) -> Bool {
  var has_parent_changed = false
  for at, later in look_above(@root) {
    if later?.id != @above[at]?.id { return true }
    (some(before), some(now)) = (@above[at]?.stamp, later?.stamp) else continue

    // Other work in these folders sets both of their times, but a move sets only the change time.
    has_same_entries = now.modified == before.modified
    if has_parent_changed and has_same_entries and now.changed != before.changed { return true }
    has_parent_changed = not has_same_entries
  }

  false
}

// Returns the absolute path of the folder that the user would now take for the store. The system
// can't say: the working folder may have moved away with the old store, and the typed path may go
// through a folder that has been pruned, as store/old/.. does.
pub fn Site.locate(self) -> Path {
  {
    text = links.resolve("", @way_in, links.text_at) else fail io.error(@typed, :invalid)
    found = system.any_path("{text}/")
    if not io.exists(found) { fail io.error(@typed, :missing) }
    found
  } catch e {
    // The typed path is the only way in for a user who can't get there from /.
    if e.reason == :denied { return @typed }
    fail io.error(@typed, e.reason)
  }
}
