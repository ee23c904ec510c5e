// A file is written in .janitor as a draft, and then renamed, so that nobody ever finds part of it.
import file_details
import io
import unix { Metadata }
import ./permissions

pub const file_name = "draft"

// Writes a new, durable draft, for whoever may read the file `readers_of` beside it.
pub fn write(home: io.Folder, contents: [u8], readers_of: Str) -> Metadata {
  home.remove(file_name, durable: false)
  draft = home.create_new(file_name, replacing: none, mode: 0o644)
  permissions.copy_readers(home, readers_of, draft)
  draft.add(contents)
  draft.sync()
  file_details.metadata_of(draft)
}
