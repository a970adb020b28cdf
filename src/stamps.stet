// Notices whether a file or a folder has changed. `io.File.fail_if_changed` would miss a write that
// puts the modification time back, but nothing can put the change time back.
import file_details
import io
import system { FileTime }
import unix

pub data Stamp { size: Int, modified: FileTime, changed: FileTime }

fn Stamp.new(now: unix.Metadata) -> Stamp {
  Stamp { size: now.size, modified: now.modified, changed: now.changed }
}

// A device and an inode, which a file's hard links share.
pub type FileId = (Int, Int)

// Which file was at a path, and in what state.
pub data Sighting { id: FileId, stamp: Stamp, has_other_names: Bool }

fn Sighting.new(now: unix.Metadata) -> Sighting {
  Sighting { id: (now.device, now.inode), stamp: Stamp(now), has_other_names: now.links > 1 }
}

// Returns none if the path leads nowhere.
pub fn sighting_at(path: Path) -> Sighting? {
  Sighting(try file_details.metadata(path, follow: true))
}

// Returns none unless there's a regular file at this path, with no link on the way.
pub fn sighting_in(folder: io.Folder, path: Str) -> Sighting? { sighting_of(:file, folder, path) }

// The same, for a folder.
pub fn folder_sighting_in(folder: io.Folder, path: Str) -> Sighting? {
  sighting_of(:folder, folder, path)
}

fn sighting_of(kind: system.FileKind, folder: io.Folder, path: Str) -> Sighting? {
  there = file_details.metadata_in(folder, path) catch io.Error { reason: :link, .. } { none }
  now = try there
  if now.kind != kind { return none }
  Sighting(now)
}

pub fn id_of(folder: io.Folder) -> FileId { Sighting(file_details.metadata_of(folder)).id }
pub fn stamp_of(file: io.File) -> Stamp { Stamp(file_details.metadata_of(file)) }
pub fn stamp_of_folder(folder: io.Folder) -> Stamp { Stamp(file_details.metadata_of(folder)) }

pub fn fail_if_changed(file: io.File, stamp: Stamp) {
  // This names each field, so that it doesn't depend on `Stamp.new` being right.
  claim if succeeds {
    any file_details.metadata_of(_) returned now {
      now.size == stamp.size and now.modified == stamp.modified and now.changed == stamp.changed
    }
  }

  if Stamp(file_details.metadata_of(file)) != stamp { fail file.error(:changed) }
}
