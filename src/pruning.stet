// Finds the folders that a refile's moves empty.
import system
import ./names { parent_folder }
import ./planning { Stray }
import ./store { Store }

// Why an emptied folder has to stay.
pub type Obstacle = changed | linked | moves_unsynced | refused(system.FsError)

// Returns the folders that the moves empty if every removal works, deepest first and then in byte
// order. `unmoved` has the chosen copy of each move that failed.
pub fn emptied_folders(store: Store, strays: [Stray], unmoved: Set<Text> = Set()) -> List<Text> {
  var moved = Set<Text>(), vacated = Set<Text>(), occupied = Set<Text>()
  for stray in strays {
    :move(home, _) = stray.action else continue
    if unmoved.has(stray.chosen) { continue }
    moved.add(stray.chosen)
    add_folders_above(stray.chosen, edit vacated)
    add_folders_above(home, edit occupied)
  }

  for path, _ in store.files {
    if not moved.has(path) { add_folders_above(path, edit occupied) }
  }

  // A folder that no form leaves stays, even if it's empty.
  for folder in store.folder_paths() {
    if not vacated.has(folder) { add_folders_above(folder, edit occupied) }
  }

  emptied = vacated.keys().filter(folder => not occupied.has(folder))
  emptied.sorted_by(folder => (-folder.count("/"), system.raw_name_bytes(folder)))
}

// The top of the store isn't one of them.
fn add_folders_above(path: Str, edit folders: Set<Text>) {
  for at, byte in path.bytes {
    if byte == '/' { folders.add(path[..at]) }
  }
}

// Offers each emptied folder to `remove`, which says whether it has gone, and counts those that
// have. The folders above one that stays are passed over.
pub fn sweep<E>(emptied: [Text], remove: fn(Str) -> Bool fails E) -> Int {
  var occupied = Set<Text>(), removed = 0
  for folder in emptied {
    if not occupied.has(folder) and remove(folder) {
      removed += 1
    } else {
      occupied.add(parent_folder(folder))
    }
  }

  removed
}
