// Who may write and read what the janitor keeps in .janitor, its home.
import file_details
import io
import unix { Metadata }

// An ACL that lets anyone else write shows in the group's bits.
pub fn is_writable_only_by(found: Metadata, user: Int) -> Bool {
  found.user == user and (found.mode & 0o022) == 0
}

// Whether anyone may write a file but the janitor's user, who is the one that owns its home.
pub fn is_exposed(home: io.Folder, found: Metadata) -> Bool {
  not is_writable_only_by(found, file_details.metadata_of(home).user)
}

// Lets whoever may read the file `model` in the home read `file`, and nobody else write it. The
// model keeps the readers that it was made with, whom the umask may no longer allow.
pub fn copy_readers(home: io.Folder, model: Str, file: io.File) {
  source = home.open(model) catch io.Error { reason: :missing, .. } { return }
  found = file_details.metadata_of(source)
  if not is_exposed(home, found) {
    _ = file_details.copy_permissions(source, file, 0o644)
    return
  }

  // That would copy its owner and its ACL too. Only root may choose a group that it isn't in.
  file_details.set_metadata(file, group: found.group) catch io.Error { reason: :denied, .. } {}
  file_details.set_metadata(file, mode: found.mode & 0o644)
}
