// These run the janitor's loop on a fake disk, with fake events and simulated time.
import system { FakeLog, FakeStdout }
import unix { FakeProcess }
import ./fakes { Event, FakeInotify, FakeProcfs, inode_of }
import ./inotify { Report, WatchId }
import ./outcomes { all_said, announcements, said_of, saved }
import ./procfs { Procfs }
import ./scenes { run_for, wait, while_running }
import ./two_jobs { disk_with_jobs, in_holding, in_scratch, in_trash, usual }

with Fs, Disk, FileInfo, FileControl = disk_with_jobs(),
  Inotify = FakeInotify {},
  Procfs = FakeProcfs.new(),
  Process = FakeProcess.new(),
  Log = FakeLog.new(),
  Stdout, Console = FakeStdout.new()

test "activity deep in one job restarts its clock alone, and is saved at once" {
  while_running(() => {
    wait(32s)
    Inotify.emit(inode_of("scratch/a/src"), each(Event.all))
    wait(1s)
    expect saved("a").idle == 0s and saved("b").idle == 33s
  }, usual)
}

test "a new subfolder is watched before the clock runs again" {
  while_running(() => {
    io.make_folders("scratch/a/new")
    Inotify.emit(inode_of("scratch/a"), :created)
    wait(35s)
    expect Inotify.watches_of(inode_of("scratch/a/new")) != []
  }, usual)

  expect saved("a").idle == 15s
}

test "a job that can't be wholly watched doesn't age, and that's said once" {
  Inotify.max_watches = 3
  run_for(45s, usual)
  expect saved("a").idle == 45s and saved("b").idle == 0s and Inotify.watched.size == 2
  expect Log.lines == ["janitor: can't watch b, so it won't age: out of watches"]
}

test "lost events restart the clock of every job in their queue" {
  Inotify.max_queues = 1
  is_stopped = each(false, true)
  while_running(() => {
    wait(41s)
    Inotify.flood(inode_of("scratch/a"), none)
    if is_stopped { return }  // The janitor reads its events once more as it stops.
    wait(1s)
    expect Log.lines.size == 1 and Log.lines[0].contains("the kernel dropped events")
  }, usual)

  expect saved("a").idle == 0s and saved("b").last_activity == :events_lost
}

test "a job that's renamed has been used, and one that's removed is forgotten" {
  while_running(() => {
    wait(21s)
    io.rename("scratch/a", "scratch/c")
    io.remove_tree("scratch/b")
    wait(14s)
  }, usual)

  expect saved("c").idle == 5s and Inotify.watched.size == 2
}

test "an idle job is marked, and later held" {
  while_running(() => {
    wait(99s)
    expect saved("a").stage == :active
    wait(1s)
    expect saved("a").stage == :marked
    wait(49s)
    expect in_scratch() == "a b"
    wait(1s)
    expect in_scratch() == "" and in_holding() == "a b"
  }, usual)

  expect said_of("a") == ["marked a: 16.0 KiB, idle for 1m40s", "held a: 16.0 KiB, idle for 2m30s"]
}

test "a marked or held job that stirs is active and in place within a beat" {
  folder = inode_of("scratch/a/src")
  while_running(() => {
    wait(each(112s, 162s))
    Inotify.emit(folder, :opened)
    wait(1s)
    expect saved("a").stage == :active and saved("a").idle == 0s and io.exists("scratch/a/src/file")
    expect saved("b").stage != :active
  }, usual)

  expect said_of("a").has("revived a: a file was opened")
}

test "a revived job leaves a newer one of its name alone" {
  (top, folder) = (inode_of("scratch/a"), inode_of("scratch/a/src"))
  while_running(() => {
    wait(152s)
    io.make_folders("scratch/a")
    Inotify.emit(folder, :opened)
    wait(1s)
    expect in_scratch() == "a a~{top}" and io.list_names("scratch/a") == []
  }, usual)
}

test "a pinned job stays, and starts from zero when it's unpinned" {
  io.save("scratch/a/.janitor-pin", "")
  while_running(() => {
    wait(500s)
    expect in_scratch() == "a" and said_of("a") == []
    io.remove("scratch/a/.janitor-pin")
    Inotify.emit(inode_of("scratch/a"), :removed)
    wait(90s)
    expect saved("a").stage == :active
    wait(200s)
    expect in_scratch() == ""
  }, usual)
}

test "held jobs stay held over a restart, and come back if the ledger is lost" {
  run_for(160s, usual)
  run_for(5s, usual)
  expect in_holding() == "a b"
  io.remove("scratch/.janitor/ledger")
  run_for(5s, usual)
  expect in_scratch() == "a b" and saved("a").stage == :active
}

test "a held job is deleted when its time is up" {
  while_running(() => {
    wait(199s)
    expect in_holding() == "a b"
    wait(1s)
    expect in_scratch() == "" and in_holding() == "" and in_trash() == ""
  }, usual)

  expect said_of("a").last() == "deleted a: 16.0 KiB, idle for 3m20s"
  expect Inotify.watched.is_empty() and Log.lines == []
}

test "an open just as a job goes into the trash saves it" {
  folder = inode_of("scratch/a/src")
  while_running(() => {
    wait(199s)

    // One read of the events ends the beat, one follows the survey, and one follows the move.
    for _ in 0..2 { Inotify.collect.answer_next([]) }
    Inotify.emit(folder, :opened)
    wait(1s)
    expect in_scratch() == "a" and in_holding() == "" and in_trash() == ""
  }, usual)

  expect FileControl.rename_new_in.calls.count(call => call.args.from == "a".bytes) == 3
}

test "a job that stirs during a round comes back before the next step of another" {
  io.make_folders("scratch/c")
  folder = inode_of("scratch/b/src")
  while_running(() => {
    wait(199s)
    Inotify.collect.answer_next([])  // The event is first seen while `a` is being deleted.
    Inotify.emit(folder, :opened)
    wait(1s)
  }, usual)

  lines = announcements()
  expect lines[lines.size - 2].ends_with("moved b back")
    and lines[lines.size - 1].contains("deleted c")
}

test "a job that stirs during a round comes back before the walk of another" {
  folder = inode_of("scratch/a/src")
  run_for(160s, usual)
  io.save("scratch/.janitor/holding/b/src/file", "Its walk will find this, and say so.")
  watch = WatchId { queue: 0, number: folder }
  Inotify.collect.answer_next([Report { watch, mask: Event.opened.mask }])
  run_for(1s, usual)
  expect all_said().last_items(4) == [
    "revived a: a file was opened",
    "moved a back",
    "revived b: its files show use that wasn't reported",
    "moved b back",
  ]
}
