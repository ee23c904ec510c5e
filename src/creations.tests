// Times of creation, which the fake disk lacks, for the tests that have BindMounts over it.
import unix { FileInfo }
import ./fakes { BindMounts }

with FileInfo = BindMounts {}

// From now on, each folder that has this inode number has its own time.
pub fn record_creations_of(inode: Int) { _ = FileInfo.created.get_or_insert(inode, 0) }

pub fn note_creation(inode: Int) {
  if FileInfo.created.has(inode) { FileInfo.created.increment(inode) }
}
