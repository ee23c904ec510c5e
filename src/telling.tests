// Where a janitor's lines go, even when there's no room for them, on a fake disk.
import io
import system { FakeLog, FakeStdout }
import unix { FakeProcess }
import ./fakes { FakeInotify, FakeProcfs, inode_of }
import ./history
import ./inotify { Inotify }
import ./outcomes { announcements, said_of }
import ./procfs { Procfs }
import ./scenes { run_for, wait, while_running }
import ./two_jobs { disk_with_jobs, usual }

with Fs, Disk, FileInfo, FileControl = disk_with_jobs(),
  Inotify = FakeInotify {},
  Procfs = FakeProcfs.new(),
  Process = FakeProcess.new(),
  Log = FakeLog.new(),
  Stdout, Console = FakeStdout.new()

test "a line that can't be printed goes to the log, and the next is printed" {
  while_running(() => {
    Stdout.write_unbuffered.answer_next(:failed(:full))
    wait(100s)
  }, usual)

  expect Log.lines == ["2027-03-01T09:01:40Z marked a: 16.0 KiB, idle for 1m40s"]
  expect "{Stdout.out.utf8_lossy()}".lines() == [
    "2027-03-01T09:00:00Z watching scratch",
    "2027-03-01T09:01:40Z marked b: 16.0 KiB, idle for 1m40s",
  ]
}

fn history_of(name: Str) -> List<Text> {
  history.lines_about(io.Folder.open_to_read("scratch/.janitor"), name)
}

test "the history has every line about a job as it was printed, over several runs" {
  (top, folder) = (inode_of("scratch/a"), inode_of("scratch/a/src"))
  while_running(() => {
    wait(152s)
    io.make_folders("scratch/a")
    Inotify.emit(folder, :opened)
    wait(1s)
  }, usual)

  run_for(300s, usual)
  expect history_of("b").size == 3
  for (name, shown) in [("a", " a"), ("b", " b"), ("a~{top}", ` "a~` + "{top}\"")] {
    expect history_of(name) == announcements().filter(line => {
      [":", " back", ","].any(after => line.contains("{shown}{after}"))
    })
  }

  expect history_of("a~{top}")[0].contains("moved a back as")
}

test "lines that a full disk refused reach the history within a round, or at a stop" {
  while_running(() => {
    wait(25s)
    Fs.free_bytes = 0
    wait(30s)
    expect said_of("a").size == 2 and history_of("a") == []
    Fs.free_bytes = 1 << 30
    if each(false, true) { return }
    wait(10s)
    expect history_of("a").size == 2
  }, usual)

  expect history_of("a") == announcements().filter(line => line.contains(" a: "))
  expect Log.lines.count(line => line.contains("can't add to the history")) == 1
}
