// Linux's inotify, which inotify.c provides. The standard library's watcher doesn't report opens.
import glue

pub type WatchId = Int

// All that has happened in one watched folder, as the union of its events' IN_ bits.
pub data Report { watch: WatchId, mask: u32 }

pub port Inotify {
  // Starts collecting events. Paths are then relative to the folder `top`.
  start(top: [u8]) fails glue.LibraryError

  // Watches one folder, and fails unless `path` leads to that very inode. A folder that's already
  // watched keeps its id.
  add(path: [u8], device: Int, inode: Int) -> WatchId fails glue.LibraryError

  remove(watch: WatchId)

  // Returns everything that has happened since the last call, up to this moment.
  collect() -> List<Report>
}
