// The scratch area on disk. The janitor's own folders are inside it, so every move is a rename:
//
//     SCRATCH/JOB
//     SCRATCH/.janitor/holding/JOB
//     SCRATCH/.janitor/trash/JOB      out of reach, for a last look at its events
//     SCRATCH/.janitor/trash/.JOB     condemned, so it's no longer a job
//
// Other people write here, so everything goes through open folders, which follow no link.
import file_details
import io
import tasks
import unix { FileInfo, Process }
import ./folder_facts { Mount }
import ./jobs { JobId, Location, Place }
import ./permissions
import ./space { Space }
import ./surveys

pub const home_name = ".janitor"

// A name has at most 255 bytes, and this leaves room for a dot and an id.
const max_stem_bytes = 230

pub type AreaError = in_use | untrusted(Text) | home_lost

pub AreaError is Shown {
  fn text(self) -> LogLine {
    match self {
      :in_use => "another janitor is running there"
      :untrusted(path) => "{path} has to belong to this user, and be writable by nobody else"
      :home_lost => "it or its .janitor folder was moved or removed"
    }
  }
}

// The folder that holds a place's jobs, as a path from the top that's empty or ends in a slash.
pub table prefix_of(place: Place) -> Str {
  :scratch => ""
  :holding => ".janitor/holding/"
  :trash   => ".janitor/trash/"
}

// A job's path from the top, which is how `status` names it.
pub fn path_of(location: Location) -> Text { "{prefix_of(location.place)}{location.name}" }

pub type Area {
  pub readonly home: io.Folder,
  path: Path,
  scratch: io.Folder,
  holding: io.Folder,
  trash: io.Folder,
  _lock: io.Lock,
}

pub fn Area.open(path: Path) -> Area {
  scratch = io.Folder.open_to_edit(path)
  home = own_folder(scratch, home_name, 0o755)
  holding = own_folder(home, "holding", 0o755)
  trash = own_folder(home, "trash", 0o700)

  // The lock is on the one folder that other users can't open, so that they can't take it.
  lock = trash.lock(0s) catch io.Error { reason: :busy, .. } { fail AreaError.in_use }
  Area { home, path, scratch, holding, trash, _lock: lock }
}

// Whoever can write in the janitor's folders can choose what it deletes.
fn own_folder(parent: io.Folder, name: Str, mode: Int) -> io.Folder {
  parent.make_folders(name, mode)
  folder = parent.subfolder(name)
  if not permissions.is_writable_only_by(file_details.metadata_of(folder), Process.user()) {
    fail AreaError.untrusted(folder.name)
  }

  folder
}

pub fn Area.folder(self, place: Place) -> read io.Folder {
  match place {
    :scratch => @scratch
    :holding => @holding
    :trash => @trash
  }
}

// An open folder goes on working after it's moved, which could be out of the scratch area. And
// free space is found by the path, which could come to lead to another disk.
pub fn Area.is_intact(self) -> Bool {
  if not is_same_folder(io.stat(@path), @scratch) { return false }
  for place in [Place.holding, :trash] {
    named = @scratch.stat(prefix_of(place).trim_suffix("/"))
    if not is_same_folder(named, @folder(place)) { return false }
  }

  true
}

fn is_same_folder(named: io.Stat?, folder: io.Folder) -> Bool {
  named is some(found) and folder.stat() is some(opened) and found.is_same_file(opened)
}

pub fn Area.space(self) -> Space {
  match FileInfo.disk_space(@path) {
    :ok(disk) => Space { total: disk.total, available: disk.available }
    :failed(reason) => fail io.error(@path, reason)
  }
}

// Hidden folders belong to the janitor or the file system, as .snapshot does.
fn is_job_name(name: Str) -> Bool { not name.starts_with(".") and name != "lost+found" }

// Finds every job folder, wherever it is. Files, links and other disks aren't jobs, and nor is a
// name that can't be looked up, such as another user's FUSE mount. `on_skip` is told of those.
pub fn Area.list(self, on_skip: fn(io.Error)) -> Map<JobId, Location> {
  device = file_details.metadata_of(@scratch).device
  var found = Map<JobId, Location>()
  for place in Place.all {
    list_place(@folder(place), place, device, edit found, on_skip)
  }

  found
}

pub fn list_place(
  folder: io.Folder,
  place: Place,
  device: Int,
  edit found: Map<JobId, Location>,
  on_skip: fn(io.Error),
) {
  for name in folder.list_names() {
    if not is_job_name(name) { continue }
    looked_up = folder.stat(name) catch e {
      if tasks.is_canceled() { fail e }  // Or the rest would seem to be gone.
      on_skip(e)
      continue
    }

    if looked_up is some(stat) and stat.kind is :folder and stat.device == device {
      found[stat.inode] = Location { place, name }
    }
  }
}

// Opens a job's top folder, and fails if another has taken its place.
pub fn open_job(parent: io.Folder, name: Str, id: JobId) -> io.Folder {
  top = parent.subfolder(name)
  if top.stat()?.inode != id { fail parent.error(name, :changed) }
  top
}

// Moves a job's folder to `name` in another place, or to NAME~ID if that's taken.
pub fn Area.move(self, id: JobId, from: Location, place: Place, name: Str) -> Location {
  claim io.Folder.rename never called
  claim if succeeds { result.place == place }

  source = @folder(from.place)
  if source.stat(from.name)?.inode != id { fail source.error(from.name, :changed) }

  source.rename_new(from.name, name, into: @folder(place)) catch io.Error { reason: :exists, .. } {
    spare = "{name.first_bytes(max_stem_bytes)}~{id}"
    source.rename_new(from.name, spare, into: @folder(place))
    return Location { place, name: spare }
  }

  Location { place, name }
}

// Commits to deleting a job. After a crash, a folder with a dot in front is erased, and any other
// is still a job and still whole.
pub fn Area.condemn(self, id: JobId, from: Location) {
  _ = @move(id, from, :trash, condemned_name(from.name))
}

pub fn condemned_name(name: Str) -> Text { ".{name.first_bytes(max_stem_bytes)}" }

pub fn Area.list_condemned(self) -> List<Text> {
  @trash.list_names().filter(name => name.starts_with("."))
}

// Makes a condemned folder a job again, which the next listing finds as a new one.
pub fn Area.reprieve(self, name: Str) {
  id = @trash.stat(name)?.inode else fail @trash.error(name, :missing)
  _ = @move(id, Location { place: :trash, name }, :trash, name.trim_prefix("."))
}

// Deletes a condemned folder. A process that was already inside may have pinned it at the last
// moment, and then it's made a job again. So is one that the walk can't see all of.
pub fn Area.erase(self, name: Str) {
  require name.starts_with(".")

  var folders = List<Text>(), is_pinned = false
  surveys.walk_job(@trash, name, (path, metadata, _) => {
    if surveys.is_pin(path) { is_pinned = true }
    if metadata.kind is :folder { folders.push(path) }
  }) catch io.Error { reason: :denied, .. } {
    return @reprieve(name)
  }

  if is_pinned { return @reprieve(name) }

  // Going a folder at a time, from the bottom, lets a signal stop a long deletion.
  mount = folder_facts.mount_of(@trash.handle, @trash.name)
  var landings = List<Landing>(), first_failure: io.Error? = none
  for path in reverse folders {
    if not tasks.yield_now() { fail @trash.error(path, :canceled) }

    // The folders above one that fails aren't empty either, so the first failure is the cause.
    empty_folder(descend(mount, @trash, path, edit landings)) catch io.Error(e) {
      if first_failure is none { first_failure = e }
    }
  }

  if first_failure is some(e) { fail e }

  // Some file systems only count the space as free once that's on the disk.
  @trash.remove(name, durable: true)
}

// To open each folder of a deep tree from the top would take time in the square of its depth, or
// worse. So the way down is in flights of this many levels, and the folders between them stay open.
const flight_levels = 32

data Landing { prefix: Text, folder: io.Folder }  // The prefix is its path and a slash.

// Opens the folder at `path` below `top`, starting from the last of `landings` that's above it.
fn descend(mount: Mount, top: io.Folder, path: Str, edit landings: List<Landing>) -> io.Folder {
  while landings.last() is some(landing) and not path.starts_with(landing.prefix) {
    _ = landings.pop()
  }

  loop {
    start = landings.last()?.prefix.size else 0
    flight = first_levels(path[start..])
    folder = mount.open(if landings.last() is some(landing) { landing.folder } else { top }, flight)
    if start + flight.size == path.size { return folder }
    landings.push(Landing { prefix: path[..start + flight.size + 1], folder })
  }
}

fn first_levels(path: Str) -> Str {
  var levels = 0
  for at, byte in path.bytes {
    if byte == '/' { levels += 1 }
    if levels == flight_levels { return path[..at] }
  }

  path
}

// Removes a folder's files, links and empty folders. It works on an open folder and doesn't
// descend, since any name may have become a link or a mount after the walk.
fn empty_folder(folder: io.Folder) {
  // Some tools, such as Go's, leave read-only folders, which only root could empty as they are.
  if (file_details.metadata_of(folder).mode & 0o200) == 0 {
    file_details.set_metadata(folder, mode: 0o700)
  }

  var failure: io.Error? = none
  for name in folder.list_names() {
    folder.remove(name, durable: false) catch e { failure = e }
  }

  if failure is some(e) { fail e }
}
