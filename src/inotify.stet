// Linux's inotify, which inotify.c provides. The standard library's watcher doesn't report opens.
import glue

// Queues are numbered from zero, in the order that they were opened.
pub type QueueId = Int

pub data WatchId { queue: QueueId, number: Int }

// All that has happened in one watched folder, as the union of its events' IN_ bits. A queue that
// has dropped events says so by a report that's for none of its watches.
pub data Report { watch: WatchId, mask: u32 }

pub port Inotify {
  // Opens the first queue, and starts collecting events. Paths are then relative to the folder
  // `top`.
  start(top: [u8]) fails glue.LibraryError

  // Opens the next queue. Returns false if this program has its share, or the kernel refuses.
  add_queue() -> Bool

  // Watches one folder, and fails unless `path` leads to that very inode. A folder that's already
  // watched in this queue keeps its id.
  add(queue: QueueId, path: [u8], device: Int, inode: Int) -> WatchId fails glue.LibraryError

  remove(watch: WatchId)

  // Returns everything that has happened since the last call, up to this moment.
  collect() -> List<Report>
}
