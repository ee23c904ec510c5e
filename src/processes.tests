// How a janitor treats the jobs that processes are in, on a fake disk.
import io
import system { FakeLog, FakeStdout }
import unix { FakeProcess }
import ./fakes { FakeInotify, FakeProcfs }
import ./inotify { Inotify }
import ./outcomes { said_of, saved }
import ./procfs { Procfs }
import ./scenes { run_for, wait, while_running }
import ./two_jobs { disk_with_jobs, in_holding, in_scratch, in_trash, usual, whereabouts }

with Fs, Disk, FileInfo, FileControl = disk_with_jobs(),
  Inotify = FakeInotify {},
  Procfs = FakeProcfs.new(),
  Process = FakeProcess.new(),
  Log = FakeLog.new(),
  Stdout, Console = FakeStdout.new()

fn enter(process: Int, path: Path) { Procfs.enter(process, io.Folder.open_to_read(path)) }

test "a process brings a held job back, and is named once" {
  while_running(() => {
    wait(152s)
    enter(4243, "scratch/.janitor/holding/a")
    enter(4242, "scratch/.janitor/holding/a/src")
    enter(4244, "scratch/.janitor/holding/a/src")
    enter(1, "scratch/.janitor/holding")
    wait(8s)
    expect in_scratch() == "a"
    wait(500s)
    expect said_of("a")[2..] == ["revived a: process 4242 (sleep) is in it", "moved a back"]
    expect whereabouts("b") is none
    Procfs.end(4242)
    wait(10s)
    expect saved("a").last_activity.description() == "process 4243 (sleep) is in it"
  }, usual)
}

test "a file that's too deep to have a path keeps its job, and only while it's open" {
  name = "d".repeat(200)
  var folder = io.Folder.open_to_edit("scratch/a")
  for _ in 0..21 {
    folder.make_folders(name)
    folder = folder.subfolder(name)
  }

  folder.save("file", "")
  Procfs.nameless[4242] = folder.stat("file")?.inode else panic("it was just made")
  while_running(() => {
    for _ in 0..25 {
      wait(10s)
      expect saved("a").idle == 0s
      expect saved("a").last_activity.description() == "process 4242 (sleep) is in it"
    }

    Procfs.nameless.clear()
    wait(220s)
    expect whereabouts("a") is none
  }, usual)
}

test "while the processes can't be listed, no job ages or takes a step, and that's said once" {
  stopped_at = each(90s, 140s, 190s)
  while_running(() => {
    wait(stopped_at)
    (Procfs.is_broken, Fs.free_bytes) = (true, each(100_000, 1 << 30))
    lines = said_of("a").size
    wait(500s)
    expect said_of("a").size == lines and saved("a").idle == stopped_at + 10s
    (Procfs.is_broken, Fs.free_bytes) = (false, 1 << 30)
    wait(210s - stopped_at)
    expect said_of("a").last() == "deleted a: 16.0 KiB, idle for 3m20s"
  }, usual)

  expect Log.lines.filter(line => not line.contains("space is short"))
    == ["janitor: can't list the processes, so no job will age or take a step: no /proc"]
}

// Has a round that deletes both jobs come in half a second, for their age or for a shortage.
fn wait_for_last_round() {
  is_short = each(false, true)
  if is_short { Fs.free_bytes = 100_000 }
  wait(if is_short { 69s } else { 199s })
}

test "a process that enters a held job after the round's look saves it" {
  while_running(() => {
    wait_for_last_round()
    Procfs.list.answer_next([])
    enter(4242, "scratch/.janitor/holding/b/src")
    wait(1s)
    expect io.read("scratch/b/src/file").size == 8192 and whereabouts("a") is none
  }, usual)

  expect said_of("b")[2..] == ["revived b: process 4242 (sleep) is in it", "moved b back"]
}

test "no job is deleted if the processes can't be listed just before" {
  while_running(() => {
    wait_for_last_round()
    Procfs.list.answer_next([])
    Procfs.is_broken = true
    wait(1s)
    expect in_holding() == "a b" and in_trash() == ""
  }, usual)
}

test "marking and holding cost no more than one look in each round" {
  run_for(155s, usual)
  expect in_holding() == "a b" and Procfs.list.calls.size == 16
}
