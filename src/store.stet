// The store as it is on the disk. One walk lists every file, and most lookups are answered from
// that list. The system is asked only about paths that the walk couldn't follow.
import file_details
import file_trees
import io
import system
import ./gaps { Gap }
import ./links { is_too_long }
import ./lookup { Probe }
import ./names
import ./root { is_outside }
import ./site { Site }
import ./stamps { Sighting, Stamp }

// A broken link leads nowhere, or loops. A special file is a pipe, a socket or a device.
pub type Kind = regular | link | broken_link | special

// Paths here are relative to the store, apart from those outside it, which are absolute.
pub type Store {
  pub readonly site: Site,
  top: io.Folder,  // reaches paths that are too long for the system
  pub readonly files: Map<Text, Kind> = Map(),  // everything but the folders
  pub readonly aliased: Set<Text> = Set(),  // files that a link with another name leads to
  not_entered: Set<Text> = Set(),  // links, and folders that couldn't be examined
  targets: Map<Text, Text> = Map(),  // where each link led, if to a file or folder in the store
  folders: List<ListedFolder>,  // the top, and each that the walk entered
}

// The stamp is from just before the folder was listed, and is none if it had gone by then.
data ListedFolder { path: Text, stamp: Stamp? }

// Whether the walk listed every folder, and every link led somewhere with nothing more to survey.
pub spec fn walk_saw_everything() -> Bool {
  every Store.record(_, _, event) returned gap { gap is none and event is not :failed(_) }
}

pub fn scan(top: Path, edit gaps: List<Gap>) -> Store {
  claim if succeeds and gaps.is_empty() { walk_saw_everything() }

  folder = io.Folder.open_to_read(top)
  var store = Store {
    site: Site(top),
    top: io.Folder.open_to_read(top),
    folders: [ListedFolder { path: "", stamp: stamps.stamp_of_folder(folder) }],
  }

  var is_new_folder = false
  file_trees.walk_in(folder, entry => {
    path = system.decode_file_name(entry.relative_path)

    // A folder may let its names be listed but not looked up, so its first file is tried.
    if entry.event is :found(kind) {
      if is_new_folder and kind != :folder and failure_to_look_up(entry) is some(reason) {
        if store.record(names.parent_folder(path), :failed(reason)) is some(gap) { gaps.push(gap) }
      }

      is_new_folder = kind == :folder
    }

    if entry.event is :found(:folder) {
      store.record_folder(path, entry) catch e {
        if store.record(path, :failed(e.reason)) is some(gap) { gaps.push(gap) }
        return :skip
      }
    }

    if store.record(path, entry.event) is some(gap) { gaps.push(gap) }
    :enter
  })

  // Keep the folder that was walked, since the store may have been replaced between the two opens.
  store.top = folder
  store
}

fn failure_to_look_up(entry: file_trees.WalkEntry) -> system.FsError? {
  _ = file_trees.metadata_of(entry) catch e { return e.reason }
  none
}

// The walk's own metadata won't do: an automount point has other times once it's been opened.
fn Store.record_folder(edit self, path: Str, entry: file_trees.WalkEntry) {
  stamp = file_trees.open_entry(entry).map(opened => stamps.stamp_of(opened))
  @folders.push(ListedFolder { path, stamp })
}

// Notes what the walk met at this path, and returns anything there that it couldn't see.
fn Store.record(edit self, path: Str, event: file_trees.WalkEvent) -> Gap? {
  claim if event is :failed(_) { result is not none }
  claim if event is :found(:link) and result is none {
    any links.follow(link) returned followed {
      identical(link, @site.root.system_path(path))
        and followed is some((kind, target))
        and if kind is :file | :folder { @site.root.contains(target) }
    }
  }

  match event {
    :found(:folder) | :leaving(..) => {}
    :found(:file) => @files[path] = :regular
    :found(:link) => {
      gap = @record_target_of(path)
      @files[path] = if gap is some(:leads_nowhere(_)) { :broken_link } else { :link }
      @not_entered.add(path)
      return gap
    }
    :found(_) => @files[path] = :special
    :failed(reason) => {
      @not_entered.add(path)
      return :unreadable(@error(path, reason))
    }
  }

  none
}

fn Store.record_target_of(edit self, link: Str) -> Gap? {
  followed = links.follow(@site.root.system_path(link)) catch e { return :unreadable(e) }
  (kind, target) = followed else return :leads_nowhere(link)
  if kind is not :file | :folder { return none }
  inside = @site.root.relative(target) else return :leaves_store(link, target)
  @targets[link] = inside
  if kind == :file and names.file_name(target) != names.file_name(link) { @aliased.add(inside) }

  none
}

// Whether the store has been found in its place again, and each listed folder with the same stamp.
pub spec fn Store.stood_still(self) -> Bool {
  Site.still_has returned true and every folder in @folders {
    any Store.stamp_at(_, path) returned stamp { path == folder.path and stamp == folder.stamp }
  }
}

// A form that's moved behind the walk is missed, so a run calls this after the last of its reading.
pub fn Store.check_folders(self, edit gaps: List<Gap>) {
  claim if gaps.is_empty() { (old gaps).is_empty() and @stood_still() }

  for folder in @folders {
    stamp = @stamp_at(folder.path) catch e {
      gaps.push(:unreadable(@error(folder.path, e.reason)))
      continue
    }

    if stamp != folder.stamp { gaps.push(:changed(@site.root.absolute(folder.path))) }
  }

  is_in_place = @site.still_has(@top) catch e {
    return gaps.push(:unreadable(@error("", e.reason)))
  }

  if not is_in_place { gaps.push(:changed(@site.root.path())) }
}

// Returns none if there's no longer a folder at this path.
fn Store.stamp_at(self, path: Str) -> Stamp? {
  if path.is_empty() { return stamps.stamp_of_folder(@top) }
  folder = @top.subfolder(path) catch io.Error { reason: :missing | :not_folder | :link, .. } {
    return none
  }

  stamps.stamp_of_folder(folder)
}

pub fn Store.folder_paths(self) -> Set<Text> { Set.of(@folders.map(folder => folder.path)) }

// Returns each folder that a link leads to or through. A link to old/../42 needs old too.
pub fn Store.linked_folders(self, edit gaps: List<Gap>) -> Set<Text> {
  claim if gaps.is_empty() { (old gaps).is_empty() }

  var folders = Set<Text>()
  for path, kind in @files {
    if kind == :link {
      @trace_link(path, edit folders) catch e { gaps.push(:unreadable(e)) }
    }
  }

  folders
}

// Adds the store's folders that are on this link's way.
fn Store.trace_link(self, link: Str, edit folders: Set<Text>) {
  end = links.resolve(
    names.parent_folder(@site.root.absolute(link)),
    names.file_name(link),
    place => {
      if @site.root.relative(place) is some(path) and not @files.has(path) { folders.add(path) }
      @link_text_at(place)
    },
  )

  // The scan got to the end of this link, so a loop is new.
  if end is none { fail @error(link, :changed) }
}

// Returns none unless there's a link at this absolute path, which has no link on the way.
fn Store.link_text_at(self, absolute: Str) -> Text? {
  if @site.root.is_reached_through(absolute) { return none }
  if @site.root.relative(absolute) is some(path) {
    if @files.get(path) != :link { return none }
    text = file_details.link_target_in(@top, path) catch e { fail @error(path, e.reason) }
    return system.decode_file_name(text)
  }

  links.text_at(absolute)
}

// Looks at a regular file that the walk listed, and fails if it has gone.
pub fn Store.sighting_of(self, path: Str) -> Sighting {
  sighting = stamps.sighting_in(@top, path) catch e { fail @error(path, e.reason) }
  sighting else fail @error(path, :changed)
}

pub fn Store.fail_if_changed(self, path: Str, earlier: Sighting) {
  if @sighting_of(path) != earlier { fail @error(path, :changed) }
}

// What the system said was at each path that the walk couldn't follow.
pub type Answers = Map<Text, Probe>

pub spec fn keeps_answers(earlier: Answers, later: Answers) -> Bool {
  every path: Text {
    not earlier.has(path) or later.get(path) == earlier.get(path)
  }
}

pub spec fn are_all_known(answers: Answers) -> Bool {
  every path: Text { answers.get(path) != :unknown }
}

// What the walk or the system found at this path, or none if the system has yet to be asked.
pub spec fn Store.seen_at(self, path: Str, answers: Answers) -> Probe? {
  if not @was_walked_to(path) { return answers.get(path) }
  if @files.get(path) == :regular { :file(path) } else { :no_file }
}

// Returns what the desk's software would find if it opened this path. The system is asked about a
// path only once, since a different answer could make a second copy of its form reachable.
pub fn Store.probe(self, path: Str, edit answers: Answers, edit gaps: List<Gap>) -> Probe {
  claim @seen_at(path, answers) == result
  claim keeps_answers(old answers, answers)
  claim if gaps.is_empty() {
    (old gaps).is_empty() and if are_all_known(old answers) { are_all_known(answers) }
  }

  if @was_walked_to(path) {
    return if @files.get(path) == :regular { :file(path) } else { :no_file }
  }

  answers.get_or_insert_by(path, () => @ask_system(path, edit gaps))
}

fn Store.ask_system(self, path: Str, edit gaps: List<Gap>) -> Probe {
  if @probe_by_target(path) is some(probe) { return probe }

  found = @file_now_at(path) catch e {
    gaps.push(:unreadable(e))
    return :unknown
  }

  :file(found else return :no_file)
}

// The runtime follows links itself, to enforce the limit on edits, and that's slow. So this starts
// from where the walk found a link to lead. It returns none for anything but a plain answer.
fn Store.probe_by_target(self, path: Str) -> Probe? {
  direct = try @with_link_replaced(path)
  if not @was_walked_to(direct) { return none }
  if is_too_long(@site.root.system_path(path)) or is_too_long(@site.root.system_path(direct)) {
    return none
  }

  if @files.get(direct) == :regular { return :file(direct) }

  followed = links.follow(@site.root.system_path(direct)) catch _ { return none }
  if followed is none { :no_file } else { none }
}

fn Store.with_link_replaced(self, path: Str) -> Text? {
  for at, byte in path.bytes {
    if byte == '/' and @targets.get(path[..at]) is some(target) {
      return "{target}{path[at..]}".trim_prefix("/")
    }
  }

  @targets.get(path)
}

// Like a probe, but for the disk as it is now. Returns the path of the file that's found.
pub fn Store.file_now_at(self, path: Str) -> Text? {
  some((:file, target)) = links.follow(@site.root.system_path(path)) else return none
  @site.root.relative(target) else target
}

fn Store.was_walked_to(self, path: Str) -> Bool {
  claim result == every end in 0..=path.size {
    if end == path.size or path[end] == '/' { not @not_entered.has(path[..end]) }
  }

  for at, byte in path.bytes {
    if byte == '/' and @not_entered.has(path[..at]) { return false }
  }

  not @not_entered.has(path)
}

// Opens a file that the walk or a probe found. Its path had no links then, so this follows none: a
// new one might lead to another copy, which would be compared with itself. It starts from the
// folder that was walked, since the store's path may lead to another by now.
pub fn Store.open(self, path: Str) -> io.File {
  claim if succeeds {
    any io.Folder.open(folder, opened) returned file {
      file.name == result.name
        and if is_outside(path) {
          opened == path.trim_prefix("/")
        } else {
          folder.name == @top.name and opened == path
        }
    }
  }

  {
    if not is_outside(path) { return @top.open(path) }
    io.Folder.open_to_read("/").open(path.trim_prefix("/"))
  } catch e {
    fail @error(path, e.reason)
  }
}

pub fn Store.error(self, path: Str, reason: system.FsError) -> io.Error {
  @site.root.error(path, reason)
}
