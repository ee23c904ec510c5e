// Work that sends more events than the kernel can queue, on a fake disk.
import io
import system { FakeDisk, FakeLog, FakeStdout }
import unix { FakeProcess }
import ./fakes { Event, FakeInotify, FakeProcfs, inode_of }
import ./inotify { Inotify }
import ./policy { Policy }
import ./procfs { Procfs }
import ./scenes { second_each, wait, while_running }

with Fs, Disk, FileInfo, FileControl = FakeDisk.new(),
  Inotify = FakeInotify {},
  Procfs = FakeProcfs.new(),
  Process = FakeProcess.new(),
  Log = FakeLog.new(),
  Stdout, Console = FakeStdout.new()

const rules = Policy { ..second_each, mark_after: 100ms, hold_after: 100ms, delete_after: 1h }

// Returns the inode number of the folder that its files are in.
fn make_job(name: Str, files: Int) -> Int {
  io.make_folders("scratch/{name}/sub")
  for number in 0..files { Fs.files["scratch/{name}/sub/{number}"] = [] }
  inode_of("scratch/{name}/sub")
}

type Name = a | b | c | d
type Work = open | read_in_bulk | list_in_bulk
type Burst = List<(Name, Work)> where it.size <= 4
type Bursts = List<Burst> where it.size <= 3

fn work_in(folder: Int, work: Work) {
  match work {
    :open => Inotify.emit(folder, :opened)
    :read_in_bulk => Inotify.flood(folder, Event.opened)
    :list_in_bulk => Inotify.flood(folder, none)
  }
}

fn revived() -> List<Name> { Name.all.filter(name => io.exists("scratch/{name}")) }

test "a burst of any work brings back the jobs that it's in, and no others" (bursts: Bursts) {
  set_time_limit(120s)
  folders = Name.all.map(name => make_job(name.name, 1))
  while_running(
    () => for burst in bursts {
      wait(500ms)
      expect revived() == []
      for (name, work) in burst { work_in(folders[Int(name)], work) }
      wait(100ms)
      expect revived() == Name.all.filter(name => burst.any(((used, _)) => used == name))
    },
    rules,
  )

  expect Log.lines == []
}
