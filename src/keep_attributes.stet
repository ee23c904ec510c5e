// The second copy of a folder's latest keep, in its extended attributes, which no removal of files
// can reach.
//
// One attribute has the keep, and another has the token of the last one that ended. To end a keep
// by clearing the first could undo a later one that was made just then.
import io
import system { OpenFile }
import unix { FileControl, FileInfo }
import ./keeps { Keep, Stamp }
import ./policy { Wait }

// With longer names or values, the two would outgrow an ext4 inode, and need a free block.
const keep_attribute = "user.jan.keep"
const over_attribute = "user.jan.over"

fn encode(keep: Keep) -> List<u8> {
  var value = token_of(keep)
  for number in [keep.serial, keep.time.micros(), keep.folder.inode] { value.put_le_i64(number) }
  if keep.folder.created is some(nanos) { value.put_le_i64(nanos) }
  value
}

fn token_of(keep: Keep) -> List<u8> { copy u32(keep.token).le_bytes()[..] }

fn decode(value: [u8]) -> Keep? {
  Keep {
    token: try value.le32(0),
    serial: try value.le_i64(4),
    time: try Wait.of(try Duration.checked_from_micros(try value.le_i64(12))),
    folder: Stamp { inode: try value.le_i64(20), created: value.le_i64(28) },
  }
}

// The folder's keep, unless that has ended. It may have been copied from another folder.
pub fn find(folder: OpenFile, name: Str) -> Keep? {
  keep = try decode(try get(folder, name, keep_attribute))
  if get(folder, name, over_attribute) == token_of(keep) { none } else { keep }
}

// Replaces the folder's keep. It's durable when this returns.
pub fn set(folder: io.Folder, keep: Keep) {
  put(folder, keep_attribute, encode(keep))
  folder.sync()
}

// Ends the folder's keep, if it's this one.
pub fn end(folder: io.Folder, keep: Keep) {
  if find(folder.handle, folder.name) == keep { put(folder, over_attribute, token_of(keep)) }
}

fn get(folder: OpenFile, name: Str, attribute: Str) -> List<u8>? {
  match FileInfo.get_attribute(folder, attribute) {
    :ok(value) => value
    :failed(:missing | :unsupported) => none
    :failed(reason) => fail io.Error { path: name, reason }
  }
}

fn put(folder: io.Folder, attribute: Str, value: [u8]) {
  if FileControl.set_attribute(folder.handle, attribute, value) is :failed(reason) {
    fail folder.error("", reason)
  }
}

test "an attribute says all of a keep" (keep: Keep, token: u32) {
  made = Keep { ..keep, token }
  expect decode(encode(made)) == made
}
