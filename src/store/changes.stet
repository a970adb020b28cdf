// Notices what has changed since the walk.
part of store

// Whether the store has been found in its place again, and each listed folder with the same stamp.
pub spec fn Store.stood_still(self) -> Bool {
  Site.still_has returned true and every folder in @listing.folders {
    any Store.stamp_at(_, path) returned stamp { path == folder.path and stamp == folder.stamp }
  }
}

pub spec fn store_stood_still() -> Bool {
  any scan(_, _) returned scanned { scanned.stood_still() }
}

// A form that's moved behind the walk is missed, so a run calls this after the last of its reading.
pub fn Store.check_folders(self, edit gaps: List<Gap>) {
  claim if gaps.is_empty() { (old gaps).is_empty() and @stood_still() }

  for folder in @listing.folders {
    stamp = @stamp_at(folder.path) catch e {
      gaps.push(:unreadable(@error(folder.path, e.reason)))
      continue
    }

    if stamp != folder.stamp { gaps.push(:changed(@site.root.absolute(folder.path))) }
  }

  is_in_place = @site.still_has(@top) catch e {
    return gaps.push(:unreadable(@error("", e.reason)))
  }

  if not is_in_place { gaps.push(:changed(@site.root.path())) }
}

// Returns none if there's no longer a folder at this path.
fn Store.stamp_at(self, path: Str) -> Stamp? {
  if path.is_empty() { return stamps.stamp_of_folder(@top) }
  folder = @top.subfolder(path) catch io.Error { reason: :missing | :not_folder | :link, .. } {
    return none
  }

  stamps.stamp_of_folder(folder)
}

// Looks at a regular file that the walk listed, and fails if it has gone.
pub fn Store.sighting_of(self, path: Str) -> Sighting {
  sighting = stamps.sighting_in(@top, path) catch e { fail @error(path, e.reason) }
  sighting else fail @error(path, :changed)
}

pub fn Store.fail_if_changed(self, path: Str, earlier: Sighting) {
  if @sighting_of(path) != earlier { fail @error(path, :changed) }
}
