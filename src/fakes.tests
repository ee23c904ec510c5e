// Stand-ins for the kernel. The scripts in test/ try the real one.
import file_details
import glue
import io
import system
import unix { FileIdentity, FileInfo }
import ./inotify { Inotify, QueueId, Report, WatchId }
import ./procfs { Procfs, Whereabouts }

pub table Event | mask: u32 {
  written       | 0x2
  opened        | 0x20
  moved_in      | 0x80
  created       | 0x100
  removed       | 0x200
}

const overflow_mask: u32 = 0x4000

// A watch's number is its folder's inode number.
pub shared type FakeInotify {
  pub watched: Set<WatchId> = Set(),
  pub queued: List<Report> = [],
  pub max_watches: Int = 1000,
  pub max_queues: Int = 32,
  pub queue_count: Int = 1,
}

pub FakeInotify is Inotify {
  fn start(edit self, _top: [u8]) fails glue.LibraryError { @queue_count = 1 }

  fn add_queue(edit self) -> Bool {
    if @queue_count >= @max_queues { return false }
    @queue_count += 1
    true
  }

  fn add(edit self, queue: QueueId, _path: [u8], _device: Int, inode: Int) -> WatchId
      fails glue.LibraryError {
    if not (0 <= queue < @queue_count) { panic("that queue isn't open") }
    watch = WatchId { queue, number: inode }
    if not @watched.has(watch) and @watched.size >= @max_watches {
      fail glue.LibraryError { message: "out of watches" }
    }

    @watched.add(watch)
    watch
  }

  fn remove(edit self, watch: WatchId) { _ = @watched.swap_remove(watch) }
  fn collect(edit self) -> List<Report> { replace(edit @queued, []) }
}

pub fn FakeInotify.watches_of(self, inode: Int) -> List<WatchId> {
  @watched.keys().filter(watch => watch.number == inode)
}

// A queue that has overflowed drops everything until it's read.
fn FakeInotify.send(edit self, report: Report) {
  queue = report.watch.queue
  if not @queued.any(earlier => earlier.watch.queue == queue and earlier.mask == overflow_mask) {
    @queued.push(report)
  }
}

// Reports an event in the folder with this inode number, if it's watched.
pub fn FakeInotify.emit(edit self, inode: Int, event: Event) {
  for watch in @watches_of(inode) { @send(Report { watch, mask: event.mask }) }
}

// Fills the queues that this folder's events go to.
pub fn FakeInotify.flood(edit self, inode: Int, event: Event?) {
  if event is some(first) { @emit(inode, first) }  // A listing sends nothing that's reported.
  for watch in @watches_of(inode) {
    @send(Report { watch: WatchId { ..watch, number: -1 }, mask: overflow_mask })
  }
}

// A watch ends with its folder, and says so.
pub fn FakeInotify.end_watch(edit self, inode: Int) {
  for watch in @watches_of(inode) {
    _ = @watched.swap_remove(watch)
    @send(Report { watch, mask: 0x8000 })
  }
}

pub fn inode_of(path: Path) -> Int {
  (file_details.metadata(path, false) else panic("it exists")).inode
}

// For a test that sets the free space afresh, which would undo what the notes have taken of it.
pub fn space_in_notes() -> Int {
  io.list_names("scratch").filter(name => name.ends_with(".held")).sum(name => {
    (file_details.metadata("scratch/{name}", false) else panic("it was listed")).blocks * 512
  })
}

// A process's watches end with it.
pub fn FakeInotify.reset(edit self) { (@watched, @queued) = (Set(), []) }

// Each process is a `sleep` that has one thing open on the fake disk. The keys are their ids.
pub shared type FakeProcfs {
  folders: Map<Int, io.Folder> = Map(),
  pub nameless: Map<Int, Int> = Map(),  // the inodes of files whose paths are too long
  pub is_broken: Bool = false,
}

pub FakeProcfs is Procfs {
  fn list(self, top: [u8], _device: Int) -> List<Whereabouts> fails glue.LibraryError {
    if @is_broken { fail glue.LibraryError { message: "no /proc" } }
    name = copy "sleep".bytes
    by_inode = @nameless.map((id, inode) => Whereabouts { id, name, paths: [], inodes: [inode] })
    by_inode + @folders.filter_map((id, folder) => {
      :ok(path) = FileInfo.real_path_of(folder.handle) else return none
      below = try path.bytes.strip_prefix(concat([top, "/"]))
      Whereabouts { id, name, paths: [copy below], inodes: [] }
    })
  }
}

pub fn FakeProcfs.new() -> FakeProcfs { FakeProcfs {} }
pub fn FakeProcfs.enter(edit self, id: Int, take folder: io.Folder) { @folders[id] = folder }
pub fn FakeProcfs.end(edit self, id: Int) { _ = @folders.swap_remove(id) }

// Goes over a fake disk, whose own mounts can't be undone. A folder in `mounted` is on a bind
// mount, which leaves no trace when it goes. Only one in `created` has a time of creation.
pub shared type BindMounts { pub mounted: Set<Int> = Set(), pub created: Map<Int, Int> = Map() }

pub BindMounts is FileInfo {
  fn id_of(self, folder: system.OpenFile) -> FileInfo.id_of {
    :ok(found) = FileInfo.stat_of(folder) else panic("it's open")
    mount = if @mounted.has(found.inode) { 2 } else { 1 }
    :ok(FileIdentity { mount, created: @created.get(found.inode) })
  }

  forward stat,
    stat_of,
    open_parent,
    read_folder,
    read_names,
    read_link_in,
    disk_space,
    get_attribute,
    read_attributes,
    check_access,
    has_writer_in,
    real_path_of,
    take_cause,
    forget_causes,
    are_new_files_private
}
