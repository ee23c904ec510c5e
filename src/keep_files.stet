// The first copy of a keep: an empty file whose name says everything.
//
// So it's made in one step, even on a full disk. The janitor never opens it, which would be use,
// and can't remove a later one by mistake.
import io
import ./folder_facts
import ./keeps { FoundKeep, Keep, Stamp }
import ./policy { Wait }

const name_prefix = ".janitor-keep."

pub fn name_of(keep: Keep) -> Text {
  created = if keep.folder.created is some(nanos) { "{nanos}" } else { "" }
  "{name_prefix}{keep.serial}.{keep.time.micros()}.{keep.token}.{keep.folder.inode}.{created}"
}

pub fn parse(file_name: Str) -> Keep? {
  fields = (try file_name.strip_prefix(name_prefix)).split('.').map(field => field.to_int())
  [some(serial), some(micros), some(token), some(inode), created] = fields else return none
  time = try Wait.of(try Duration.checked_from_micros(micros))
  Keep { serial, time, token, folder: Stamp { inode, created } }
}

// Makes a keep that's later than all those in the folder. It's durable when this returns.
pub fn make(top: io.Folder, time: Wait, earlier: [FoundKeep]) -> FoundKeep {
  last = earlier.map(found => found.keep.serial).max() else 0
  next = last.checked_add(1) else fail top.error("", :too_large)

  // The date orders it after one whose file has been taken away, and may be put back.
  serial = max(next, Clock.now().micros())
  keep = Keep { serial, time, token: Random.below(1 << 32), folder: folder_facts.stamp_of(top) }
  path = name_of(keep)
  top.create_new(path, replacing: none, mode: 0o644).sync()
  top.sync()
  FoundKeep { path, keep }
}

// Leaves their attributes alone. It removes all that it can, and then fails if any is left.
pub fn remove_file_copies(top: io.Folder, ended: [FoundKeep]) {
  var failure: io.Error? = none
  for found in ended {
    top.remove(found.path, durable: false) catch e { failure = e }
  }

  if failure is some(e) { fail e }
}
