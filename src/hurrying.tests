// How a janitor relieves a shortage of space, on a fake disk.
import file_details
import io
import system { FakeLog, FakeStdout }
import unix { FakeProcess }
import ./fakes { FakeInotify, FakeProcfs, inode_of, space_in_notes }
import ./inotify { Inotify }
import ./outcomes { said_of, saved, saved_status }
import ./procfs { Procfs }
import ./scenes { run_for, wait, while_running }
import ./two_jobs { disk_with_jobs, in_holding, in_scratch, in_trash, min_free, usual, whereabouts }

with Fs, Disk, FileInfo, FileControl = disk_with_jobs(),
  Inotify = FakeInotify {},
  Procfs = FakeProcfs.new(),
  Process = FakeProcess.new(),
  Log = FakeLog.new(),
  Stdout, Console = FakeStdout.new()

fn enlarge_b() { io.save("scratch/b/large", List.filled(1 << 16, 'x')) }

test "a shortage hurries the heaviest job through every stage, says why, and spares the rest" {
  enlarge_b()
  Fs.free_bytes = min_free - 30_000
  while_running(() => {
    for _ in 0..7 {
      // This keeps the ledger and the history from adding to it.
      Fs.free_bytes = min_free - 30_000 - space_in_notes()
      wait(10s)
    }

    wait(25s)
  }, usual)

  why = "space is short by 29.3 KiB, and it ranks 1 of 2 eligible by size times idleness"
  expect said_of("b") == [
    "marked b: 80.0 KiB, idle for 30s; {why}",
    "held b: 80.0 KiB, idle for 50s; {why}",
    "deleted b: 80.0 KiB, idle for 1m10s; {why}",
  ]
  expect in_scratch() == "a" and said_of("a") == [] and said_of("is").size == 2
}

test "the status tells the owner of a hurried job how little time is left" {
  enlarge_b()
  Fs.free_bytes = min_free - 4000
  run_for(55s, usual)
  listing = saved_status()
  expect listing.lines()[2].ends_with(" marked in 45s")
  expect listing.lines()[3].ends_with(" deleted in 15s, as space is short")
}

test "a shortage that nothing can cover still spares pinned and busy jobs" {
  io.save("scratch/b/.janitor-pin", "")
  Fs.free_bytes = 100_000
  while_running(
    () => for _ in 0..20 {
      Inotify.emit(inode_of("scratch/a/src"), :opened)
      wait(25s)
    },
    usual,
  )
  expect in_scratch() == "a b" and said_of("a") == [] and said_of("b") == []
  expect Log.lines == ["janitor: space is short by more than the eligible folders hold"]
}

test "a shortage passes over a job that a process is in" {
  for (name, blocks) in [("big", 100), ("mid", 40), ("small", 10)] {
    Fs.files["scratch/{name}/file"] = List.filled(blocks * 4096, 'x')
  }

  Procfs.enter(4242, io.Folder.open_to_read("scratch/big"))
  Fs.free_bytes = min_free - 30 * 4096
  run_for(95s, usual)
  expect in_scratch() == "a b big small" and whereabouts("mid") is none
  expect said_of("mid").size == 3 and said_of("big") == [] and said_of("small") == []
}

test "a shortage that ends during a round hurries no more jobs" {
  plenty = FileInfo.disk_space("scratch")
  Fs.free_bytes = 100_000
  short = FileInfo.disk_space("scratch")
  while_running(() => {
    wait(29s)

    // Space is measured for the plan, and then before each job's step.
    for answer in [short, short, plenty] { FileInfo.disk_space.answer_next(answer) }
    wait(1s)
  }, usual)

  expect saved("a").stage == :marked and saved("b").stage == :active
}

test "a disk with no room even for the ledger is still cleaned" {
  while_running(() => {
    Fs.free_bytes = 0
    wait(70s)
  }, usual)

  expect in_scratch() == "" and in_holding() == "" and in_trash() == ""
}

test "a job that can't be moved doesn't keep a shortage from being relieved" {
  enlarge_b()
  Fs.free_bytes = min_free - 4000
  while_running(() => {
    wait(45s)
    for _ in 0..2 { FileControl.rename_new_in.answer_next(:failed(:denied)) }
    wait(20s)
  }, usual)

  expect saved("a").stage == :marked
  expect Log.lines == [
    "janitor: space is short by more than the eligible folders hold",  // None is eligible at first.
    `janitor: b can't be held: "scratch/b": access is denied`,
  ]
  expect said_of("a")[0]
    .ends_with("ranks 2 of 2 eligible by size times idleness, and those above it free only 0 B")
}

test "a job whose other hard link has gone is ranked by its whole size" {
  enlarge_b()
  file_details.make_hard_link("scratch/b/large", "elsewhere")
  while_running(() => {
    wait(5s)
    io.remove("elsewhere")  // This sends the job no event.
    Fs.free_bytes = min_free - 4000
    wait(90s)
  }, usual)

  expect in_scratch() == "a" and in_holding() == "" and said_of("a") == []
}

test "a job isn't hurried for space that a new hard link would keep" {
  enlarge_b()
  io.save("scratch/a/medium", List.filled(1 << 14, 'x'))
  Fs.free_bytes = min_free - 4000
  while_running(() => {
    wait(55s)
    file_details.make_hard_link("scratch/.janitor/holding/b/large", "elsewhere")
    wait(80s)
  }, usual)

  expect in_scratch() == "" and in_holding() == "b"
}

test "a shortage only walks a job that shares files in the rounds that take a step" {
  enlarge_b()
  file_details.make_hard_link("scratch/a/src/file", "elsewhere")
  Fs.free_bytes = min_free - 4000
  while_running(() => {
    wait(30s)
    watches_added = Inotify.add.calls.size
    wait(19s)
    expect saved("b").stage == :marked and Inotify.add.calls.size == watches_added
  }, usual)
}
