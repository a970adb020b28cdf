// Finds the folders that a refile's moves empty.
import system
import ./names { parent_folder }
import ./planning { Stray }
import ./store { Store }

// Why an emptied folder has to stay.
pub type KeepReason = changed | needed_by_link | moves_unsynced | refused(system.FsError)

pub spec fn is_below(path: Str, folder: Str) -> Bool {
  folder.size < path.size and path[folder.size] == '/' and path[..folder.size] == folder
}

spec fn moves(stray: Stray, unmoved: Set<Text>) -> Bool {
  stray.action is :move(_, _) and not unmoved.has(stray.chosen)
}

spec fn is_moved(path: Str, strays: [Stray], unmoved: Set<Text>) -> Bool {
  any stray in strays { moves(stray, unmoved) and stray.chosen == path }
}

spec fn loses_a_form(folder: Str, strays: [Stray], unmoved: Set<Text>) -> Bool {
  any stray in strays { moves(stray, unmoved) and is_below(stray.chosen, folder) }
}

spec fn gains_a_form(folder: Str, strays: [Stray], unmoved: Set<Text>) -> Bool {
  any stray in strays {
    moves(stray, unmoved) and stray.action is :move(home, _) and is_below(home, folder)
  }
}

spec fn keeps_a_file(folder: Str, store: Store, strays: [Stray], unmoved: Set<Text>) -> Bool {
  any path, _ in store.listing.files {
    is_below(path, folder) and not is_moved(path, strays, unmoved)
  }
}

spec fn keeps_a_folder(folder: Str, store: Store, strays: [Stray], unmoved: Set<Text>) -> Bool {
  any path in store.listing.folder_paths() {
    is_below(path, folder) and not loses_a_form(path, strays, unmoved)
  }
}

// Returns the folders that the moves empty if every removal works, deepest first and then in byte
// order. `unmoved` has the chosen copy of each move that failed.
pub fn emptied_folders(store: Store, strays: [Stray], unmoved: Set<Text> = Set()) -> List<Text> {
  claim every folder: Text {
    result.has(folder)
      == (loses_a_form(folder, strays, unmoved)
        and not gains_a_form(folder, strays, unmoved)
        and not keeps_a_file(folder, store, strays, unmoved)
        and not keeps_a_folder(folder, store, strays, unmoved))
  }

  var moved = Set<Text>(), vacated = Set<Text>(), occupied = Set<Text>()
  for at, stray in strays {
    invariant every path: Text { moved.has(path) == is_moved(path, strays[..at], unmoved) }
    invariant every folder: Text {
      vacated.has(folder) == loses_a_form(folder, strays[..at], unmoved)
    }

    invariant every folder: Text {
      occupied.has(folder) == gains_a_form(folder, strays[..at], unmoved)
    }

    :move(home, _) = stray.action else continue
    if unmoved.has(stray.chosen) { continue }
    moved.add(stray.chosen)
    add_folders_above(stray.chosen, edit vacated)
    add_folders_above(home, edit occupied)
  }

  for path, _ in store.listing.files {
    invariant every folder: Text {
      occupied.has(folder)
        == (gains_a_form(folder, strays, unmoved) or any done, _ in store.listing.files {
          not _rest.has(done) and is_below(done, folder) and not moved.has(done)
        })
    }

    if not moved.has(path) { add_folders_above(path, edit occupied) }
  }

  // A folder that no form leaves stays, even if it's empty.
  folders = store.listing.folder_paths()
  for path in folders {
    invariant every folder: Text {
      occupied.has(folder)
        == (gains_a_form(folder, strays, unmoved)
          or keeps_a_file(folder, store, strays, unmoved)
          or any done in folders {
            not _rest.has(done) and is_below(done, folder) and not vacated.has(done)
          })
    }

    if not vacated.has(path) { add_folders_above(path, edit occupied) }
  }

  emptied = vacated.keys().filter(folder => not occupied.has(folder))
  emptied.sorted_by(folder => (-folder.count("/"), system.raw_name_bytes(folder)))
}

// The top of the store isn't one of them.
fn add_folders_above(path: Str, edit folders: Set<Text>) {
  claim every folder: Text {
    folders.has(folder) == ((old folders).has(folder) or is_below(path, folder))
  }

  for at, byte in path.bytes {
    if byte == '/' { folders.add(path[..at]) }
  }
}

// Offers each emptied folder to `remove`, which says whether it has gone, and counts those that
// have. The folders above one that stays are passed over.
pub fn sweep<E>(emptied: [Text], remove: fn(Str) -> Bool fails E) -> Int {
  var occupied = Set<Text>(), removed = 0
  for folder in emptied {
    if not occupied.has(folder) and remove(folder) {
      removed += 1
    } else {
      occupied.add(parent_folder(folder))
    }
  }

  removed
}
