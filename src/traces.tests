// Use that no event reported, which a janitor finds in the files of a fake disk.
import file_details
import io
import system { FakeLog, FakeStdout }
import unix { FakeProcess }
import ./fakes { FakeInotify, FakeProcfs }
import ./inotify { Inotify }
import ./outcomes { said_of, saved }
import ./procfs { Procfs }
import ./scenes { run_for, wait, while_running }
import ./two_jobs { disk_with_jobs, in_holding, in_scratch, usual }

with Fs, Disk, FileInfo, FileControl = disk_with_jobs(),
  Inotify = FakeInotify {},
  Procfs = FakeProcfs.new(),
  Process = FakeProcess.new(),
  Log = FakeLog.new(),
  Stdout, Console = FakeStdout.new()

test "old file dates give a folder no idle time" {
  long_ago = system.FileTime.from_seconds(0)
  for path in ["a", "a/src", "a/src/file"] {
    file_details.set_times(system.any_path("scratch/{path}"), long_ago, long_ago)
  }

  run_for(25s, usual)
  expect saved("a").idle == 25s
}

test "time between runs doesn't count, and a change in that time restarts the clock" {
  run_for(20s, usual)
  wait(1000h)
  io.save("scratch/b/src/file", "new")
  run_for(5s, usual)
  expect saved("a").idle == 25s and saved("b").idle == 5s
}

test "a write that no event reported is found before the next step" {
  while_running(() => {
    wait(145s)
    io.save("scratch/a/src/file", "as through a memory map")
    wait(10s)
    expect in_scratch() == "a" and saved("a").last_activity == :left_traces
  }, usual)
}

test "touching a file while the janitor is stopped saves a held job" {
  run_for(199s, usual)
  now = system.FileTime.from_seconds(Clock.now().seconds())
  file_details.set_times("scratch/.janitor/holding/a/src/file", now, now)
  run_for(15s, usual)
  expect in_scratch() == "a" and in_holding() == ""
}

test "a job that's unpacked over itself between runs has been used" {
  file: Path = "scratch/a/src/file"
  archived = system.FileTime.from_seconds(1)
  file_details.set_times(file, archived, archived)
  run_for(20s, usual)
  io.open_to_write(file).write_at(0, List.filled(8192, 'x'))
  file_details.set_times(file, archived, archived)
  run_for(5s, usual)
  expect saved("a").idle == 5s and saved("b").idle == 25s
}

type Undone = write | chmod | chown | rename | new_file

test "any change between runs restarts a clock, even if all that can be put back is" {
  io.save("scratch/a/top-file", "x")
  io.save("scratch/a/src/linked", "x")
  file_details.make_hard_link("scratch/a/src/linked", "scratch/a/twin")
  io.save("scratch/a/src/shared", "x")
  file_details.make_hard_link("scratch/a/src/shared", "elsewhere")
  run_for(20s, usual)

  names = ["a", "a/top-file", "a/twin", "a/src", "a/src/file"]
  paths = names.map(name => system.any_path("scratch/{name}"))
  before = paths.map(path => file_details.metadata(path, false) else panic("it was just made"))
  at = each(1..5)
  (path, is_file) = (paths[at], before[at].kind is :file)
  match each(Undone.all) {
    :write => if is_file { io.open_to_write(path).write_at(0, "x") }
    :chmod => for mode in [0o700, before[at].mode] { file_details.chmod(path, mode) }
    :chown => for user in [1000, before[at].user] { file_details.chown(path, user, none) }
    :rename => {
      io.rename(path, "aside")
      io.rename("aside", path)
    }
    :new_file => {
      io.save("scratch/a/src/new", "")
      io.remove("scratch/a/src/new")
    }
  }

  for index, found in before {
    now = file_details.metadata(paths[index], false)
    if index == at or now?.modified != found.modified {
      file_details.set_times(paths[index], found.modified, found.accessed)
    }
  }

  run_for(5s, usual)
  expect saved("a").idle == 5s and saved("b").idle == 25s
}

test "deleting a job doesn't restart the clock of one that shared its files" {
  file_details.make_hard_link("scratch/a/src/file", "scratch/b/src/twin")
  run_for(205s, usual)
  expect said_of("b").last() == "deleted b: 24.0 KiB, idle for 3m20s"
}

test "many jobs that were used between runs don't each cost a save of the ledger" {
  for number in 0..20 { io.make_folders("scratch/{number}") }
  run_for(1s, usual)
  for number in 0..20 { io.save("scratch/{number}/file", "") }
  saves = Disk.publish.calls.size
  run_for(1s, usual)
  expect 1 <= Disk.publish.calls.size - saves <= 3
}
