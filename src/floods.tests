// Work that sends more events than the kernel can queue, on a fake disk.
import io
import system { FakeDisk, FakeLog, FakeStdout }
import unix { FakeProcess }
import ./fakes { Event, FakeInotify, FakeProcfs, inode_of }
import ./inotify { Inotify }
import ./policy { Policy }
import ./procfs { Procfs }
import ./scenes { Setup, second_each, wait, while_running }

with Fs, Disk, FileInfo, FileControl = FakeDisk.new(),
  Inotify = FakeInotify {},
  Procfs = FakeProcfs.new(),
  Process = FakeProcess.new(),
  Log = FakeLog.new(),
  Stdout, Console = FakeStdout.new()

const quick = Setup {
  rules: Policy { ..second_each, mark_after: 100ms, hold_after: 100ms, delete_after: 1h },
}

// Returns the inode number of the folder that its files are in.
fn make_job(name: Str, files: Int) -> Int {
  io.make_folders("scratch/{name}/sub")
  for number in 0..files { Fs.files["scratch/{name}/sub/{number}"] = [] }
  inode_of("scratch/{name}/sub")
}

type Name = a | b | c | d
type Work = open | read_in_bulk | list_in_bulk
type Burst = List<(Name, Work)> where it.size <= 4
type Bursts = List<Burst> where it.size <= 3

fn work_in(folder: Int, work: Work) {
  match work {
    :open => Inotify.emit(folder, :opened)
    :read_in_bulk => Inotify.flood(folder, Event.opened)
    :list_in_bulk => Inotify.flood(folder, none)
  }
}

fn revived() -> List<Name> { Name.all.filter(name => io.exists("scratch/{name}")) }

test "a burst of any work brings back the jobs that it's in, and no others" (bursts: Bursts) {
  set_time_limit(120s)
  folders = Name.all.map(name => make_job(name.name, 1))
  while_running(
    () => for burst in bursts {
      wait(500ms)
      expect revived() == []
      for (name, work) in burst { work_in(folders[Int(name)], work) }
      wait(100ms)
      expect revived() == Name.all.filter(name => burst.any(((used, _)) => used == name))
    },
    quick,
  )

  expect Log.lines == []
}

test "however few queues there are, no burst hides the use of any job" (bursts: Bursts) {
  set_time_limit(120s)
  Inotify.max_queues = each(1..=3)
  folders = Name.all.map(name => make_job(name.name, Int(name) * 5))
  while_running(
    () => for burst in bursts {
      wait(500ms)
      expect revived() == []
      for (name, work) in burst { work_in(folders[Int(name)], work) }
      wait(100ms)
      expect burst.all(((used, _)) => revived().has(used))
    },
    quick,
  )
}

test "a job that's far larger than the rest has its own queue, from the round that finds it" {
  Inotify.max_queues = each(2, 3)
  for name in Name.all { _ = make_job(name.name, 1) }
  work = each(Work.all)
  if each(false, true) { _ = make_job("0", 100) }
  while_running(() => {
    wait(500ms)
    large = if io.exists("scratch/0.held") {
      inode_of("scratch/.janitor/holding/0")
    } else {
      make_job("0", 100)
    }

    wait(100ms)
    work_in(large, work)
    wait(100ms)
    expect revived() == [] and io.exists("scratch/0") and Log.lines == []
  }, quick)
}

test "a small job that has filled a shared queue then has its own, and the rest settle" {
  Inotify.max_queues = 2
  folders = Name.all.map(name => make_job(name.name, 1))
  while_running(() => {
    for expected in ["a c", "a"] {
      wait(500ms)
      work_in(folders[0], :read_in_bulk)
      wait(100ms)
      expect revived().map(name => name.name).join(" ") == expected
    }

    wait(500ms)
    watches_added = Inotify.add.calls.size
    wait(1s)
    expect Inotify.add.calls.size == watches_added
  }, quick)
}
