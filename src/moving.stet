// Makes a refile's moves, and removes the folders that they empty. No other module may change a
// file.
import file_details
import io
import system { Fs }
import unix { FileControl, ProcessControl }
import ./desk { Desk }
import ./lookup { Found }
import ./names { parent_folder }
import ./permissions { Acl, Permissions }
import ./planning { Plan, Pruning, Stray }
import ./pruning { KeepReason }
import ./stamps { FileId, Sighting }
import ./store { Store }

// A draft's name has to fit in Linux's 255 bytes, even if the folder's own name takes them all.
const max_stem_bytes = 240

// Why a move wasn't made.
pub type Failure =
  | copy_changed
  | lookup_changed
  | blocked(home: Text)
  | crosses_disks
  | unlike_parent(folder: Text)
  | refused(system.FsError)

// What became of a planned move.
pub type Attempt = moved | failed(Failure)

// What became of a folder that the moves should have emptied. It's `not_emptied` if another program
// has put something in it, or taken it away.
pub type Removal = removed | kept(KeepReason) | not_emptied

pub type Mover {
  top: io.Folder,  // follows no link, and can't leave the store
  store: read Store,
  desk: read Desk,
  plan: read Plan,
  unsynced_folders: Set<Text> = Set(),
  are_moves_synced: Bool = true,

  // A move sets a file's change time, which its other hard links show too.
  moved_at: Map<FileId, system.FileTime> = Map(),

  // How each folder looked when this run had last taken something out of it, if it will prune.
  left_as: Map<Text, Sighting> = Map(),
}

pub fn Mover.new(folder: Path, store: Store, desk: Desk, plan: Plan) -> Mover {
  // A chmod can't always make up for the umask: it drops set-group-ID if the group isn't ours.
  _ = ProcessControl.umask(0)
  Mover { top: io.Folder.open_to_edit(folder), store, desk, plan }
}

pub fn Mover.move(edit self, stray: Stray, home: Str, planned: Sighting) -> Attempt {
  claim if result is :moved { io.Folder.rename_new(_, stray.chosen, home) returned _ }

  var expected = copy planned
  if @moved_at.get(planned.id) is some(time) { expected.stamp.changed = time }
  @rename_if_unchanged(stray, home, expected) catch failure {
    return :failed(match failure {
      Failure(why) => why
      io.Error { reason: :exists | :not_folder | :link, .. } => :blocked(home)
      io.Error { reason: :cross_device, .. } => :crosses_disks
      io.Error(e) => :refused(e.reason)
    })
  }

  @are_moves_synced = false
  @unsynced_folders.add(parent_folder(home))
  @note_departure_from(parent_folder(stray.chosen))
  if planned.has_other_names {
    // This move is made whatever happens here. Without the time, the others will fail.
    moved = stamps.sighting_in(@top, home) catch _ { none }
    if moved is some(now) { @moved_at[now.id] = now.stamp.changed }
  }

  :moved
}

fn Mover.note_departure_from(edit self, folder: Str) {
  @unsynced_folders.add(folder)
  if @plan.pruning is not none and not folder.is_empty() {
    // Without this sighting, the folder will be kept.
    seen = stamps.folder_sighting_in(@top, folder) catch _ { none }
    if seen is some(now) { @left_as[folder] = now }
  }
}

fn Mover.rename_if_unchanged(self, stray: Stray, home: Str, expected: Sighting) {
  claim if succeeds {
    last stamps.sighting_in(_, stray.chosen) returned some(now)
      and now == expected
      and last Mover.look_up_now returned found
      and found == stray.found
  }

  // No folder is made for a move that's bound to fail, and the last check comes after that wait.
  if not @has_folder(parent_folder(home)) {
    @fail_if_changed(stray, expected)
    @make_folders(parent_folder(home))
  }

  @fail_if_changed(stray, expected)

  // One rename leaves no moment without the form. Syncing each would take ten times as long.
  @top.rename_new(stray.chosen, home, durable: false)
}

fn Mover.fail_if_changed(self, stray: Stray, expected: Sighting) {
  found = @look_up_now(stray)
  if stamps.sighting_in(@top, stray.chosen) != expected { fail Failure.copy_changed }
  if found != stray.found { fail Failure.lookup_changed }
}

// This asks the disk afresh, since the scan can't show what has changed since the plan.
fn Mover.look_up_now(self, stray: Stray) -> Found? {
  @desk.look_up(stray.name, stray.number, (_, place) => @store.file_now_at(place))
}

// Anything else in a folder's place counts too, and makes the next call fail.
fn Mover.has_folder(self, path: Str) -> Bool { path.is_empty() or @top.exists(path) }

fn Mover.make_folders(self, path: Str) {
  if not @has_folder(parent_folder(path)) { @make_folders(parent_folder(path)) }
  is_made = @top.with_parent(path, (parent, name) => make_folder(parent, name))
  if not is_made { fail Failure.unlike_parent(path) }
}

// Returns false if the folder can't be given its parent's permissions. It gets its name last, or a
// kill could leave one that the desk can't use, and a rerun would fill it.
fn make_folder(parent: io.Folder, name: Str) -> Bool {
  claim before io.Folder.rename_new(_, _, _, _, _) { last copy_permissions returned true }

  draft_name = ".refile-{name.first_bytes(max_stem_bytes)}"
  {
    (owners, wanted) = (file_details.metadata_of(parent), permissions.of_folder(parent))
    draft = open_draft(parent, draft_name, wanted.mode)
    if not try_chown(draft, owners.user, owners.group) { _ = try_chown(draft, none, owners.group) }
    if not copy_permissions(wanted, draft) {
      _ = parent.remove_folder_if_empty(draft_name)
      return false
    }

    // This one is synced, or a power cut could take the folder away with the forms in it.
    parent.rename_new(draft_name, name)
  } catch e {
    _ = parent.remove_folder_if_empty(draft_name) catch _ { false }  // `e` says more.

    // Another program may have made the folder meanwhile.
    if e.reason is not :exists | :missing | :not_empty or not parent.exists(name) { fail e }
  }

  true
}

// Makes a draft, or takes the one that a stopped refile left.
fn open_draft(parent: io.Folder, name: Str, mode: Int) -> io.Folder {
  // `make_folders` can't set the sticky bit, and a chmod for it could drop set-group-ID.
  match Fs.mkdir(parent.handle.entry(system.raw_name_bytes(name)), :mode(mode & 0o1777)) {
    :done | :failed(:exists) => {}
    :failed(reason) => fail parent.error(name, reason)
  }

  // A stopped refile's draft is empty, so any other isn't ours to take.
  draft = parent.subfolder(name)
  if not draft.list_names().is_empty() { fail parent.error(name, :not_empty) }
  draft
}

// Returns whether the folder has them all afterward. Linux silently drops set-group-ID if a user
// outside the group sets the mode or the access ACL, so this sets only what differs.
fn copy_permissions(wanted: Permissions, folder: io.Folder) -> Bool {
  claim if succeeds and result { last permissions.of_folder returned now and now == wanted }

  had = permissions.of_folder(folder)
  if had == wanted { return true }
  if had.default_acl != wanted.default_acl { set_acl(folder, :default, wanted.default_acl) }
  if had.access_acl != wanted.access_acl { set_acl(folder, :access, wanted.access_acl) }
  if had.mode != wanted.mode { file_details.set_metadata(folder, mode: wanted.mode) }
  permissions.of_folder(folder) == wanted
}

// With no entries, this removes the ACL.
fn set_acl(folder: io.Folder, acl: Acl, entries: [u8]) {
  if FileControl.set_attribute(folder.handle, acl.attribute, entries) is :failed(reason) {
    fail folder.error("", reason)
  }
}

// Sets a folder's owner and group, and returns false if that isn't allowed.
fn try_chown(folder: io.Folder, user: Int?, group: Int) -> Bool {
  file_details.set_metadata(folder, user: user, group: group) catch e {
    if e.reason is :denied | :invalid | :unsupported { return false }
    fail e
  }

  true
}

pub fn Mover.remove_folder(edit self, path: Str, pruning: Pruning) -> Removal {
  claim before io.Folder.remove_folder_if_empty(_, removed, _) {
    removed == path and not pruning.needed_by_links.has(path)
  }

  claim (result == :removed) == (io.Folder.remove_folder_if_empty(_, path) returned true)

  {
    // The system may refuse a removal before it looks at what the folder holds.
    if not @top.list_names(path).is_empty() { return :not_emptied }
    if pruning.needed_by_links.has(path) { return :kept(:needed_by_link) }

    // A power cut could undo a move, and leave its form in a folder that has gone.
    if not @are_moves_synced { return :kept(:moves_unsynced) }

    // An empty folder that another program has put in its place may be meant to be there.
    now = stamps.folder_sighting_in(@top, path) else return :not_emptied
    if @left_as.get(path) != now { return :kept(:changed) }
    if not @top.remove_folder_if_empty(path, durable: false) { return :not_emptied }
  } catch e {
    if e.reason is :missing | :not_folder | :link { return :not_emptied }
    return :kept(:refused(e.reason))
  }

  _ = @unsynced_folders.swap_remove(path)
  @note_departure_from(parent_folder(path))
  :removed
}

pub fn Mover.sync(edit self) {
  @top.sync_all(replace(edit @unsynced_folders, Set()).keys())
  @are_moves_synced = true
}
