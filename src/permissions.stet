// Reads a folder's mode and its POSIX ACLs.
import file_details
import io
import unix { FileInfo }

// Linux keeps each ACL in an extended attribute.
pub table Acl | attribute: Str {
  access      | "system.posix_acl_access"
  default     | "system.posix_acl_default"
}

type Mode = Int where 0 <= it <= 0o7777

// An ACL is empty if the folder has none, or its disk doesn't keep them.
pub data Permissions { mode: Mode, access_acl: List<u8>, default_acl: List<u8> }

pub fn of_folder(folder: io.Folder) -> Permissions {
  Permissions {
    mode: file_details.metadata_of(folder).mode,
    access_acl: read_acl(folder, :access),
    default_acl: read_acl(folder, :default),
  }
}

fn read_acl(folder: io.Folder, acl: Acl) -> List<u8> {
  match FileInfo.get_attribute(folder.handle, acl.attribute) {
    :ok(entries) => entries
    :failed(:missing | :unsupported) => []
    :failed(reason) => fail folder.error("", reason)
  }
}
