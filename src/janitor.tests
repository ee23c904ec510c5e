// These run the janitor's loop on a fake disk, with fake events and simulated time.
import file_details
import sim
import system { FakeLog, FakeStdout }
import unix { FakeProcess }
import ./fakes { Event, FakeInotify, FakeProcfs, inode_of }
import ./inotify { Report, WatchId }
import ./outcomes { all_said, announcements, said_of, saved }
import ./procfs { Procfs }
import ./scenes { run_for, run_until_power_fails, wait, while_running }
import ./two_jobs { disk_with_jobs, in_holding, in_scratch, in_trash, usual, whereabouts }

with Fs, Disk, FileInfo, FileControl = disk_with_jobs(),
  Inotify = FakeInotify {},
  Procfs = FakeProcfs.new(),
  Process = FakeProcess.new(),
  Log = FakeLog.new(),
  Stdout, Console = FakeStdout.new()

test "activity deep in one job restarts its clock alone, and is saved at once" {
  while_running(() => {
    wait(32s)
    Inotify.emit(inode_of("scratch/a/src"), each(Event.all))
    wait(1s)
    expect saved("a").idle == 0s and saved("b").idle == 33s
  }, usual)
}

test "a new subfolder is watched before the clock runs again" {
  while_running(() => {
    io.make_folders("scratch/a/new")
    Inotify.emit(inode_of("scratch/a"), :created)
    wait(35s)
    expect Inotify.watches_of(inode_of("scratch/a/new")) != []
  }, usual)

  expect saved("a").idle == 15s
}

test "a job that can't be wholly watched doesn't age, and that's said once" {
  Inotify.max_watches = 3
  run_for(45s, usual)
  expect saved("a").idle == 45s and saved("b").idle == 0s and Inotify.watched.size == 2
  expect Log.lines == ["janitor: can't watch b, so it won't age: out of watches"]
}

test "lost events restart the clock of every job in their queue" {
  Inotify.max_queues = 1
  is_stopped = each(false, true)
  while_running(() => {
    wait(41s)
    Inotify.flood(inode_of("scratch/a"), none)
    if is_stopped { return }  // The janitor reads its events once more as it stops.
    wait(1s)
    expect Log.lines.size == 1 and Log.lines[0].contains("the kernel dropped events")
  }, usual)

  expect saved("a").idle == 0s and saved("b").last_activity == :events_lost
}

test "a job that's renamed has been used, and one that's removed is forgotten" {
  while_running(() => {
    wait(21s)
    io.rename("scratch/a", "scratch/c")
    io.remove_tree("scratch/b")
    wait(14s)
  }, usual)

  expect saved("c").idle == 5s and Inotify.watched.size == 2
}

test "a damaged ledger restarts every clock" {
  run_for(20s, usual)
  io.save("scratch/.janitor/ledger", "junk")
  run_for(5s, usual)
  expect saved("a").idle == 5s and Log.lines.size == 1
}

test "activity that can't be saved takes the outdated ledger with it" {
  while_running(() => {
    wait(21s)
    Fs.free_bytes = 0
    Inotify.emit(inode_of("scratch/a"), :opened)
  }, usual)

  Fs.free_bytes = 1 << 30
  run_for(5s, usual)
  expect saved("a").idle == 5s
}

test "an idle job is marked, and later held" {
  while_running(() => {
    wait(99s)
    expect saved("a").stage == :active
    wait(1s)
    expect saved("a").stage == :marked
    wait(49s)
    expect in_scratch() == "a b"
    wait(1s)
    expect in_scratch() == "" and in_holding() == "a b"
  }, usual)

  expect said_of("a") == ["marked a: 16.0 KiB, idle for 1m40s", "held a: 16.0 KiB, idle for 2m30s"]
}

test "a marked or held job that stirs is active and in place within a beat" {
  folder = inode_of("scratch/a/src")
  while_running(() => {
    wait(each(112s, 162s))
    Inotify.emit(folder, :opened)
    wait(1s)
    expect saved("a").stage == :active and saved("a").idle == 0s and io.exists("scratch/a/src/file")
    expect saved("b").stage != :active
  }, usual)

  expect said_of("a").has("revived a: a file was opened")
}

test "a revived job leaves a newer one of its name alone" {
  (top, folder) = (inode_of("scratch/a"), inode_of("scratch/a/src"))
  while_running(() => {
    wait(152s)
    io.make_folders("scratch/a")
    Inotify.emit(folder, :opened)
    wait(1s)
    expect in_scratch() == "a a~{top}" and io.list_names("scratch/a") == []
  }, usual)
}

test "a pinned job stays, and starts from zero when it's unpinned" {
  io.save("scratch/a/.janitor-pin", "")
  while_running(() => {
    wait(500s)
    expect in_scratch() == "a" and said_of("a") == []
    io.remove("scratch/a/.janitor-pin")
    Inotify.emit(inode_of("scratch/a"), :removed)
    wait(90s)
    expect saved("a").stage == :active
    wait(200s)
    expect in_scratch() == ""
  }, usual)
}

test "held jobs stay held over a restart, and come back if the ledger is lost" {
  run_for(160s, usual)
  run_for(5s, usual)
  expect in_holding() == "a b"
  io.remove("scratch/.janitor/ledger")
  run_for(5s, usual)
  expect in_scratch() == "a b" and saved("a").stage == :active
}

test "a held job is deleted when its time is up" {
  while_running(() => {
    wait(199s)
    expect in_holding() == "a b"
    wait(1s)
    expect in_scratch() == "" and in_holding() == "" and in_trash() == ""
  }, usual)

  expect said_of("a").last() == "deleted a: 16.0 KiB, idle for 3m20s"
  expect Inotify.watched.is_empty() and Log.lines == []
}

test "an open just as a job goes into the trash saves it" {
  folder = inode_of("scratch/a/src")
  while_running(() => {
    wait(199s)

    // One read of the events ends the beat, one follows the survey, and one follows the move.
    for _ in 0..2 { Inotify.collect.answer_next([]) }
    Inotify.emit(folder, :opened)
    wait(1s)
    expect in_scratch() == "a" and in_holding() == "" and in_trash() == ""
  }, usual)

  expect FileControl.rename_new_in.calls.count(call => call.args.from == "a".bytes) == 3
}

test "whenever the power fails, a job is either whole or deleted, and no trash is left" {
  run_for(145s, usual)
  Disk.power_loss_after = each(0..70)
  run_until_power_fails(65.5s, usual)
  Disk.restart(each(0..3))
  run_for(1s, usual)
  expect in_trash() == ""
  for name in ["a", "b"] {
    if whereabouts(name) is some(top) {
      expect io.read("{top}/src/file").size == 8192
    } else {
      expect FileControl.rename_new_in.calls.any(call => call.args.to == ".{name}".bytes)
    }
  }
}

test "whichever disk change fails, a job is deleted or back within reach a round later" {
  Fs.free_bytes = 100_000
  while_running(() => {
    wait(69s)
    Fs.failing_changes = [each(0..30)]
    wait(1s)
    Fs.free_bytes = 1 << 30  // So the deletion isn't tried again for now.
    wait(10s)
    expect in_trash() == ""
    for name in ["a", "b"] {
      if whereabouts(name) is some(top) { expect io.read("{top}/src/file").size == 8192 }
    }

    wait(220s)
    expect in_scratch() == "" and in_holding() == "" and in_trash() == ""
  }, usual)
}

test "a job that stirs during a round comes back before the next step of another" {
  io.make_folders("scratch/c")
  folder = inode_of("scratch/b/src")
  while_running(() => {
    wait(199s)
    Inotify.collect.answer_next([])  // The event is first seen while `a` is being deleted.
    Inotify.emit(folder, :opened)
    wait(1s)
  }, usual)

  lines = announcements()
  expect lines[lines.size - 2].ends_with("moved b back")
    and lines[lines.size - 1].contains("deleted c")
}

test "a job that's stranded in the trash isn't erased, even if the ledger is lost" {
  io.make_folders("scratch/.janitor/trash")
  io.rename("scratch/a", "scratch/.janitor/trash/a")
  for _ in 0..5 { FileControl.rename_new_in.answer_next(:failed(:full)) }
  run_for(15s, usual)
  expect io.exists("scratch/a/src/file") and Log.lines.size == 1
}

// A model from the spec's words, which only knows how long each job has been watched unused.
data Modeled { name: Text, folder: Int, idle: Duration = 0s, is_pinned: Bool = false }

type Which = first | second
type Step = pause | long_pause | touch(Which) | toggle_pin(Which) | fill_disk
type Steps = List<Step> where it.size <= 8
type Runs = List<Steps> where it.size <= 3

fn use_job(edit job: Modeled, toggles_pin: Bool) {
  top = whereabouts(job.name) else return
  if toggles_pin {
    pin: Path = "{top}/src/.janitor-pin"
    if job.is_pinned { io.remove(pin) } else { io.save(pin, "") }
    job.is_pinned = not job.is_pinned
  }

  Inotify.emit(job.folder, :opened)
  job.idle = 0s
}

fn expect_fair(job: Modeled, was_short: Bool) {
  (held_from, deleted_from) = if was_short { (50s, 70s) } else { (150s, 200s) }
  if job.is_pinned or job.idle < held_from { expect io.exists("scratch/{job.name}/src/file") }
  if job.idle < deleted_from { expect whereabouts(job.name) is not none }

  // A survey and each of the three steps may wait for a round, and a restart can put a round off.
  if not job.is_pinned and job.idle >= 260s { expect whereabouts(job.name) is none }
}

test "no mix of use, pins, shortages and restarts retires a job early or never" (runs: Runs) {
  set_time_limit(120s)
  var was_short = false
  var modeled = ["a", "b"].map(name => Modeled { name, folder: inode_of("scratch/{name}/src") })
  for steps in runs {
    while_running(
      () => for step in steps {
        var span = 1s
        match step {
          :pause => span = 23s
          :long_pause => span = 131s
          :touch(which) => use_job(edit modeled[Int(which)], false)
          :toggle_pin(which) => use_job(edit modeled[Int(which)], true)
          :fill_disk => (Fs.free_bytes, was_short) = (100_000, true)
        }

        wait(span)
        for edit job in modeled {
          job.idle += span
          expect_fair(job, was_short)
        }
      },
      usual,
    )
    wait(1000h)
  }
}

test "a mount that root can't look at doesn't stop the cleaning" {
  io.make_folders("scratch/sshfs")
  Fs.denied = ["scratch/sshfs"]
  run_for(205s, usual)
  expect in_scratch() == "sshfs" and in_holding() == "" and in_trash() == ""
  expect Log.lines
    == [`janitor: can't tell whether this is a job: "scratch/sshfs": access is denied`]
}

type Flaw = denied_file | denied_folder | unreadable_folder | mount

test "no bad entry, wherever it is, delays the other jobs or is deleted" {
  sim.set_max_delay(0ms)  // Otherwise the last round ends after the half beat that it's given.
  parent = each("", "c/", ".janitor/", ".janitor/holding/", ".janitor/trash/", ".janitor/trash/.c/")
  bad = "scratch/{parent}{each("0", "z", ".hidden")}"
  flaw = each(Flaw.all)
  Fs.files[if flaw is :denied_file { bad } else { "{bad}/file" }] = []
  match flaw {
    :denied_file | :denied_folder => Fs.denied = [bad]
    :unreadable_folder => file_details.chmod(system.any_path(bad), 0)
    :mount => Fs.mount(bad)
  }

  run_for(200s, usual)
  for name in ["a", "b"] {
    expect said_of(name).last() == "deleted {name}: 16.0 KiB, idle for 3m20s"
    expect whereabouts(name) is none and not io.exists("scratch/.janitor/trash/.{name}")
  }

  expect Fs.files.size == 3  // The bad one, the ledger and the history.
}

test "a line that can't be printed goes to the log, and the next is printed" {
  while_running(() => {
    Stdout.write_unbuffered.answer_next(:failed(:full))
    wait(100s)
  }, usual)

  expect Log.lines == ["2027-03-01T09:01:40Z marked a: 16.0 KiB, idle for 1m40s"]
  expect "{Stdout.out.utf8_lossy()}".lines() == [
    "2027-03-01T09:00:00Z watching scratch",
    "2027-03-01T09:01:40Z marked b: 16.0 KiB, idle for 1m40s",
  ]
}

test "a job that stirs during a round comes back before the walk of another" {
  folder = inode_of("scratch/a/src")
  run_for(160s, usual)
  io.save("scratch/.janitor/holding/b/src/file", "Its walk will find this, and say so.")
  watch = WatchId { queue: 0, number: folder }
  Inotify.collect.answer_next([Report { watch, mask: Event.opened.mask }])
  run_for(1s, usual)
  expect all_said().last_items(4) == [
    "revived a: a file was opened",
    "moved a back",
    "revived b: its files show use that wasn't reported",
    "moved b back",
  ]
}

fn history_of(name: Str) -> List<Text> {
  history.lines_about(io.Folder.open_to_read("scratch/.janitor"), name)
}

test "the history has every line about a job as it was printed, over several runs" {
  (top, folder) = (inode_of("scratch/a"), inode_of("scratch/a/src"))
  while_running(() => {
    wait(152s)
    io.make_folders("scratch/a")
    Inotify.emit(folder, :opened)
    wait(1s)
  }, usual)

  run_for(300s, usual)
  expect history_of("b").size == 3
  for (name, shown) in [("a", " a"), ("b", " b"), ("a~{top}", ` "a~` + "{top}\"")] {
    expect history_of(name) == announcements().filter(line => {
      [":", " back", ","].any(after => line.contains("{shown}{after}"))
    })
  }

  expect history_of("a~{top}")[0].contains("moved a back as")
}

test "lines that a full disk refused reach the history within a round, or at a stop" {
  while_running(() => {
    wait(25s)
    Fs.free_bytes = 0
    wait(30s)
    expect said_of("a").size == 2 and history_of("a") == []
    Fs.free_bytes = 1 << 30
    if each(false, true) { return }
    wait(10s)
    expect history_of("a").size == 2
  }, usual)

  expect history_of("a") == announcements().filter(line => line.contains(" a: "))
  expect Log.lines.count(line => line.contains("can't add to the history")) == 1
}
