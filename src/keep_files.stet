// Makes keeps' files and ends keeps, in a job's open top folder.
import io
import ./folder_facts
import ./keep_attributes
import ./keeps { Keep, KeepFile }
import ./policy { Wait }

// Makes a keep that's later than all those in the folder. It's durable when this returns.
pub fn make(top: io.Folder, time: Wait, earlier: [KeepFile]) -> KeepFile {
  last = earlier.map(file => file.keep.serial).max() else 0
  next = last.checked_add(1) else fail top.error("", :too_large)

  // The date orders it after one whose file has been taken away, and may be put back.
  serial = max(next, Clock.now().micros())
  keep = Keep { serial, time, token: Random.below(1 << 32), folder: folder_facts.stamp_of(top) }
  path = keep.file_name()
  top.create_new(path, replacing: none, mode: 0o644).sync()
  top.sync()
  KeepFile { path, keep }
}

// Removes all that it can, and then fails if any is left.
pub fn remove(top: io.Folder, files: [KeepFile]) {
  var failure: io.Error? = none
  for file in files {
    top.remove(file.path, durable: false) catch e { failure = e }
  }

  if failure is some(e) { fail e }
}

// Like `remove`, but it also ends their attributes.
pub fn end(top: io.Folder, files: [KeepFile]) {
  var failure: io.Error? = none
  for file in files {
    end_attribute(top, file) catch e { failure = e }
  }

  remove(top, files)
  if failure is some(e) { fail e }
}

fn end_attribute(top: io.Folder, file: KeepFile) {
  (below, some(_)) = file.path.cut_last('/') else return keep_attributes.end(top, file.keep)
  folder = top.subfolder(below) catch io.Error { reason: :missing, .. } { return }
  keep_attributes.end(folder, file.keep)
}
