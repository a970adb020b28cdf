// Makes a refile's moves. No other module may change a file.
import file_details
import io
import system
import unix { ProcessControl }
import ./names { parent_folder }
import ./planning { Stray }

// A draft's name has to fit in Linux's 255 bytes, even if the folder's own name takes them all.
const max_stem_bytes = 240

// Why a move wasn't made.
pub type Failure = blocked(home: Text) | crosses_disks | refused(system.FsError)

// It works below the open store, and follows no link.
pub type Mover { top: io.Folder, unsynced_folders: Set<Text> = Set() }

pub fn Mover.new(store: Path) -> Mover {
  // A chmod can't always make up for the umask: it drops set-group-ID if the group isn't ours.
  _ = ProcessControl.umask(0)
  Mover { top: io.Folder.open_to_edit(store) }
}

// Returns none if the chosen copy has moved home.
pub fn Mover.move(edit self, stray: Stray, home: Str) -> Failure? {
  {
    @make_folders(parent_folder(home))

    // One rename leaves no moment without the form. Syncing each would take ten times as long.
    @top.rename_new(stray.chosen, home, durable: false)
  } catch e {
    return match e.reason {
      :exists | :not_folder | :link => :blocked(home)
      :cross_device => :crosses_disks
      else => :refused(e.reason)
    }
  }

  @unsynced_folders.add(parent_folder(home))
  @unsynced_folders.add(parent_folder(stray.chosen))
  none
}

fn Mover.make_folders(self, path: Str) {
  if path.is_empty() or @top.exists(path) { return }

  @make_folders(parent_folder(path))
  @top.with_parent(path, (parent, name) => make_folder(parent, name))
}

// The folder gets its name last. Otherwise a kill could leave one that the desk can't use, and a
// rerun would fill it.
fn make_folder(parent: io.Folder, name: Str) {
  wanted = file_details.metadata_of(parent)
  draft_name = ".refile-{name.first_bytes(max_stem_bytes)}"
  {
    parent.make_folders(draft_name, mode: wanted.mode & 0o777, durable: false)
    draft = parent.subfolder(draft_name)

    // A stopped refile's draft is empty, so any other isn't ours to take.
    if not draft.list_names().is_empty() { fail parent.error(draft_name, :not_empty) }
    if not try_chown(draft, wanted.user, wanted.group) { _ = try_chown(draft, none, wanted.group) }
    if file_details.metadata_of(draft).mode != wanted.mode {
      file_details.set_metadata(draft, mode: wanted.mode)
    }

    // This one is synced, or a power cut could take the folder away with the forms in it.
    parent.rename_new(draft_name, name)
  } catch e {
    _ = parent.remove_folder_if_empty(draft_name) catch _ { false }  // `e` says more.

    // Another program may have made the folder meanwhile.
    if e.reason is not :exists | :missing or not parent.exists(name) { fail e }
  }
}

// Sets a folder's owner and group, and returns false if that isn't allowed.
fn try_chown(folder: io.Folder, user: Int?, group: Int) -> Bool {
  file_details.set_metadata(folder, user: user, group: group) catch io.Error {
    reason: :denied | :invalid | :unsupported,
    ..,
  } {
    return false
  }

  true
}

pub fn Mover.sync(self) { @top.sync_all(@unsynced_folders.keys()) }
