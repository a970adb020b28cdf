// An open store, and what one walk found in it. Its parts answer lookups, trace the way that each
// link takes, and notice what has changed since the walk.
import file_details
import io
import system
import ./gaps { Gap }
import ./links { is_too_long }
import ./listing { Listing }
import ./lookup { Probe }
import ./names
import ./root { is_outside }
import ./site { Site }
import ./stamps { Sighting, Stamp }

part store/probing, store/tracing, store/changes

pub type Store {
  pub readonly site: Site,
  top: io.Folder,  // reaches paths that are too long for the system
  pub readonly listing: Listing,
}

pub fn scan(folder: Path, edit gaps: List<Gap>) -> Store {
  claim if succeeds and gaps.is_empty() { listing.walk_saw_everything() }

  top = io.Folder.open_to_read(folder)
  site = Site(folder)
  Store { listing: listing.walk(top, site.root, edit gaps), site, top }
}

// Opens a file that the walk or a probe found. Its path had no links then, so this follows none: a
// new one might lead to another copy, which would be compared with itself. It starts from the
// folder that was walked, since the store's path may lead to another by now.
pub fn Store.open(self, path: Str) -> io.File {
  claim if succeeds {
    any io.Folder.open(folder, opened) returned file {
      file.name == result.name
        and if is_outside(path) {
          opened == path.trim_prefix("/")
        } else {
          folder.name == @top.name and opened == path
        }
    }
  }

  {
    if not is_outside(path) { return @top.open(path) }
    io.Folder.open_to_read("/").open(path.trim_prefix("/"))
  } catch e {
    fail @error(path, e.reason)
  }
}

pub fn Store.error(self, path: Str, reason: system.FsError) -> io.Error {
  @site.root.error(path, reason)
}
