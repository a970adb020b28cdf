// Notices whether a file or a folder has changed. `io.File.fail_if_changed` would miss a write that
// puts the modification time back, but nothing can put the change time back.
import file_details
import io
import system { FileTime }
import unix

pub type Stamp { size: Int, modified: FileTime, changed: FileTime }

fn Stamp.new(now: unix.Metadata) -> Stamp {
  Stamp { size: now.size, modified: now.modified, changed: now.changed }
}

pub fn stamp_of(file: io.File) -> Stamp { Stamp(file_details.metadata_of(file)) }
pub fn stamp_of_folder(folder: io.Folder) -> Stamp { Stamp(file_details.metadata_of(folder)) }

pub fn fail_if_changed(file: io.File, stamp: Stamp) {
  claim if succeeds {
    any file_details.metadata_of(_) returned now {
      now.size == stamp.size and now.modified == stamp.modified and now.changed == stamp.changed
    }
  }

  now = file_details.metadata_of(file)
  if (now.size, now.modified, now.changed) != (stamp.size, stamp.modified, stamp.changed) {
    fail file.error(:changed)
  }
}
