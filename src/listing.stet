// The walk, which lists all of a store's files, folders and links.
import file_trees
import io
import system
import ./gaps { Gap }
import ./links
import ./names
import ./root { Root }
import ./stamps { Stamp }

// A broken link leads nowhere, or loops. A special file is a pipe, a socket or a device.
pub type Kind = regular | link | broken_link | special

pub type Listing {
  root: Root,                                   // what the paths start from
  pub readonly files: Map<Text, Kind> = Map(),  // everything but the folders
  pub readonly folders: List<ListedFolder>,     // the top, and each that the walk entered
  not_entered: Set<Text> = Set(),               // links, and folders that couldn't be examined

  // Where each link led, if to a file or folder in the store.
  targets: Map<Text, Text> = Map(),

  // The files that a link with another name leads to.
  pub readonly linked_by_other_name: Set<Text> = Set(),
}

// The stamp is from just before the folder was listed, and is none if it had gone by then.
pub data ListedFolder { path: Text, stamp: Stamp? }

// Whether the walk listed every folder, and every link led somewhere with nothing more to list.
pub spec fn walk_saw_everything() -> Bool {
  every Listing.record(_, _, event) returned gap { gap is none and event is not :failed(_) }
}

pub fn walk(top: io.Folder, root: Root, edit gaps: List<Gap>) -> Listing {
  claim if succeeds and gaps.is_empty() { walk_saw_everything() }

  var listing = Listing {
    root,
    folders: [ListedFolder { path: "", stamp: stamps.stamp_of_folder(top) }],
  }

  var is_new_folder = false
  file_trees.walk_in(top, entry => {
    path = system.decode_file_name(entry.relative_path)

    // A folder may let its names be listed but not looked up, so its first file is tried.
    if entry.event is :found(kind) {
      if is_new_folder and kind != :folder and failure_to_look_up(entry) is some(reason) {
        if listing.record(names.parent_folder(path), :failed(reason)) is some(gap) {
          gaps.push(gap)
        }
      }

      is_new_folder = kind == :folder
    }

    if entry.event is :found(:folder) {
      listing.record_folder(path, entry) catch e {
        if listing.record(path, :failed(e.reason)) is some(gap) { gaps.push(gap) }
        return :skip
      }
    }

    if listing.record(path, entry.event) is some(gap) { gaps.push(gap) }
    :enter
  })

  listing
}

fn failure_to_look_up(entry: file_trees.WalkEntry) -> system.FsError? {
  _ = file_trees.metadata_of(entry) catch e { return e.reason }
  none
}

// The walk's own metadata won't do: an automount point has other times once it's been opened.
fn Listing.record_folder(edit self, path: Str, entry: file_trees.WalkEntry) {
  stamp = file_trees.open_entry(entry).map(opened => stamps.stamp_of(opened))
  @folders.push(ListedFolder { path, stamp })
}

// Notes what the walk met at this path, and returns anything there that it couldn't see.
fn Listing.record(edit self, path: Str, event: file_trees.WalkEvent) -> Gap? {
  claim if event is :failed(_) { result is not none }
  claim if event is :found(:link) and result is none {
    any links.follow(link) returned followed {
      identical(link, @root.system_path(path))
        and followed is some((kind, target))
        and if kind is :file | :folder { @root.contains(target) }
    }
  }

  match event {
    :found(:folder) | :leaving(..) => {}
    :found(:file) => @files[path] = :regular
    :found(:link) => {
      gap = @record_target_of(path)
      @files[path] = if gap is some(:leads_nowhere(_)) { :broken_link } else { :link }
      @not_entered.add(path)
      return gap
    }
    :found(_) => @files[path] = :special
    :failed(reason) => {
      @not_entered.add(path)
      return :unreadable(@root.error(path, reason))
    }
  }

  none
}

fn Listing.record_target_of(edit self, link: Str) -> Gap? {
  followed = links.follow(@root.system_path(link)) catch e { return :unreadable(e) }
  (kind, target) = followed else return :leads_nowhere(link)
  if kind is not :file | :folder { return none }
  inside = @root.relative(target) else return :leaves_store(link, target)
  @targets[link] = inside
  if kind == :file and names.file_name(target) != names.file_name(link) {
    @linked_by_other_name.add(inside)
  }

  none
}

pub fn Listing.folder_paths(self) -> Set<Text> { Set.of(@folders.map(folder => folder.path)) }

pub fn Listing.was_walked_to(self, path: Str) -> Bool {
  claim result == every end in 0..=path.size {
    if end == path.size or path[end] == '/' { not @not_entered.has(path[..end]) }
  }

  for at, byte in path.bytes {
    if byte == '/' and @not_entered.has(path[..at]) { return false }
  }

  not @not_entered.has(path)
}

// Returns the path with its first link replaced by where that led, if it led somewhere in the
// store.
pub fn Listing.with_link_replaced(self, path: Str) -> Text? {
  for at, byte in path.bytes {
    if byte == '/' and @targets.get(path[..at]) is some(target) {
      return "{target}{path[at..]}".trim_prefix("/")
    }
  }

  @targets.get(path)
}
