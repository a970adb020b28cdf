// Makes a refile's moves. No other module may change a file.
import io
import system
import ./names { parent_folder }
import ./planning { Stray }

// Why a move wasn't made.
pub type Failure = blocked(home: Text) | crosses_disks | refused(system.FsError)

// It works below the open store, and follows no link.
pub type Mover { top: io.Folder, unsynced_folders: Set<Text> = Set() }

pub fn Mover.new(store: Path) -> Mover { Mover { top: io.Folder.open_to_edit(store) } }

// Returns none if the chosen copy has moved home.
pub fn Mover.move(edit self, stray: Stray, home: Str) -> Failure? {
  {
    if not parent_folder(home).is_empty() { @top.make_folders(parent_folder(home)) }

    // One rename leaves no moment without the form. Syncing each would take ten times as long.
    @top.rename_new(stray.chosen, home, durable: false)
  } catch e {
    return match e.reason {
      :exists | :not_folder | :link => :blocked(home)
      :cross_device => :crosses_disks
      else => :refused(e.reason)
    }
  }

  @unsynced_folders.add(parent_folder(home))
  @unsynced_folders.add(parent_folder(stray.chosen))
  none
}

pub fn Mover.sync(self) { @top.sync_all(@unsynced_folders.keys()) }
