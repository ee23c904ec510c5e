// What Linux says of an open folder: which mount it's on, which folder it is, and its path.
import file_details
import io
import system
import unix { FileIdentity, FileInfo }
import ./keeps { Stamp }

pub data HasMount { path: Text }

HasMount is Shown {
  fn text(self) -> LogLine { "something is mounted at {@path}" }
}

// The id tells two mounts of one disk apart, as with a bind mount. Linux gives it from 5.8 on.
pub type Mount { device: Int, id: Int? }

fn identity_of(folder: system.OpenFile, name: Str) -> FileIdentity? {
  match FileInfo.id_of(folder) {
    :ok(identity) => identity
    :unsupported => none
    :failed(reason) => fail io.Error { path: name, reason }
  }
}

pub fn mount_of(folder: system.OpenFile, name: Str) -> Mount {
  Mount { device: file_details.metadata_of(folder).device, id: identity_of(folder, name)?.mount }
}

pub fn stamp_of(folder: io.Folder) -> Stamp {
  created = identity_of(folder.handle, folder.name)?.created
  Stamp { inode: file_details.metadata_of(folder).inode, created }
}

// Opens a folder below `parent`, and fails unless it's on this mount.
pub fn Mount.open(self, parent: io.Folder, path: Str) -> io.Folder {
  folder = parent.subfolder(path)
  if mount_of(folder.handle, path) != self { fail HasMount { path } }
  folder
}

// A folder's path as /proc spells it, which changes if one above it is renamed.
pub fn real_path_of(folder: io.Folder) -> List<u8> {
  match FileInfo.real_path_of(folder.handle) {
    :ok(path) => system.raw_name_bytes(path)
    :failed(reason) => fail folder.error("", reason)
  }
}
