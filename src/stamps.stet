// Notices whether an open file has changed. This stands in for `io.File.fail_if_changed`, which
// misses a write that puts the modification time back. No write can put the change time back.
import file_details
import io
import system { FileTime }

pub type Stamp { size: Int, modified: FileTime, changed: FileTime }

pub fn stamp_of(file: io.File) -> Stamp {
  now = file_details.metadata_of(file)
  Stamp { size: now.size, modified: now.modified, changed: now.changed }
}

pub fn fail_if_changed(file: io.File, stamp: Stamp) {
  claim if succeeds {
    any file_details.metadata_of(_) returned now {
      now.size == stamp.size and now.modified == stamp.modified and now.changed == stamp.changed
    }
  }

  now = file_details.metadata_of(file)
  if (now.size, now.modified, now.changed) != (stamp.size, stamp.modified, stamp.changed) {
    fail file.error(:changed)
  }
}
