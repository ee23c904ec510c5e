// These run the janitor's loop on a fake disk, with fake events and simulated time.
import system { FakeDisk, FakeLog, FakeStdout }
import unix { FakeProcess }
import ./fakes { Event, FakeInotify, inode_of }

fn disk_with_jobs() -> FakeDisk {
  var disk = FakeDisk.new()
  for name in ["a", "b"] {
    disk.files["scratch/{name}/src/file"] = List.filled(8192, 'x')
  }

  disk
}

with Fs, Disk, FileInfo, FileControl = disk_with_jobs(),
  Inotify = FakeInotify {},
  Process = FakeProcess.new(),
  Log = FakeLog.new()

const usual = Policy {
  mark_after: 100s,
  hold_after: 50s,
  delete_after: 50s,
  min_idle: 30s,
  min_stay: 20s,
}

fn wait(span: Duration) { _ = tasks.sleep(span) }

// Runs the janitor for as long as `scene` takes, with a round every 10 s. The scene is half a beat
// behind, so that their steps never tie.
fn while_running<E>(scene: fn() fails E) {
  Inotify.reset()
  tasks.cancel_when(
    () => {
      var running = Janitor.start("scratch", usual)
      running.run(10s)
    },
    () => {
      wait(500ms)
      scene() catch e { panic("the scene failed") }
    },
  )
}

fn run_for(span: Duration) { while_running(() => wait(span)) }

fn saved(name: Str) -> Job {
  records = ledger.load(io.Folder.open_to_read("scratch/.janitor")) else panic("it was saved")
  records.jobs.first_where(job => job.name == name) else panic("{name} is known")
}

test "old file dates give a folder no idle time" {
  long_ago = system.FileTime.from_seconds(0)
  for path in ["a", "a/src", "a/src/file"] {
    file_details.set_times(system.any_path("scratch/{path}"), long_ago, long_ago)
  }

  run_for(25s)
  expect saved("a").idle == 25s
}

test "activity deep in one job restarts its clock alone, and is saved at once" {
  while_running(() => {
    wait(32s)
    Inotify.emit(inode_of("scratch/a/src"), each(Event.all))
    wait(1s)
    expect saved("a").idle == 0s and saved("b").idle == 33s
  })
}

test "a new subfolder is watched before the clock runs again" {
  while_running(() => {
    io.make_folders("scratch/a/new")
    Inotify.emit(inode_of("scratch/a"), :created)
    wait(35s)
    expect Inotify.watched.has(inode_of("scratch/a/new"))
  })

  expect saved("a").idle == 15s
}

test "time between runs doesn't count, and a change in that time restarts the clock" {
  run_for(20s)
  wait(1000h)
  io.save("scratch/b/src/file", "new")
  run_for(5s)
  expect saved("a").idle == 25s and saved("b").idle == 5s
}

test "a job that can't be wholly watched doesn't age, and that's said once" {
  Inotify.max_watches = 3
  run_for(45s)
  expect saved("a").idle == 45s and saved("b").idle == 0s and Inotify.watched.size == 2
  expect Log.lines == ["janitor: can't watch b, so it won't age: out of watches"]
}

test "lost events restart every clock" {
  while_running(() => {
    wait(41s)
    Inotify.overflow()
  })

  expect saved("a").idle == 0s and saved("b").last_activity == :events_lost
}

test "a job that's renamed has been used, and one that's removed is forgotten" {
  while_running(() => {
    wait(21s)
    io.rename("scratch/a", "scratch/c")
    io.remove_tree("scratch/b")
    wait(14s)
  })

  expect saved("c").idle == 5s and Inotify.watched.size == 2
}

test "a damaged ledger restarts every clock" {
  run_for(20s)
  io.save("scratch/.janitor/ledger", "junk")
  run_for(5s)
  expect saved("a").idle == 5s and Log.lines.size == 1
}

test "activity that can't be saved takes the outdated ledger with it" {
  while_running(() => {
    wait(21s)
    Fs.free_bytes = 0
    Inotify.emit(inode_of("scratch/a"), :opened)
  })

  Fs.free_bytes = 1 << 30
  run_for(5s)
  expect saved("a").idle == 5s
}
