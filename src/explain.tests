import system { FakeDisk, FakeLog, FakeStdout }
import unix { FakeProcess }
import ./fakes { FakeInotify, FakeProcfs, inode_of }
import ./inotify { Inotify }
import ./outcomes { announcements }
import ./policy { Policy }
import ./procfs { Procfs }
import ./scenes { Setup, run_for, second_each, wait, while_running }

fn disk_with_jobs() -> FakeDisk {
  var disk = FakeDisk.new()
  for name in ["j", "j2"] { disk.files["scratch/{name}/file"] = [] }
  disk
}

with Fs, Disk, FileInfo, FileControl = disk_with_jobs(),
  Inotify = FakeInotify {},
  Procfs = FakeProcfs.new(),
  Process = FakeProcess.new(),
  Log = FakeLog.new(),
  Stdout, Console = FakeStdout.new()

fn explained(name: Str) -> List<Text> {
  answer = describe("scratch", name) else return []
  answer.lines().map(line => Text(line))
}

// The first and last cells of each row of the table.
fn rows_of(name: Str) -> List<Text> {
  lines = explained(name)
  heading = lines.find_where(line => line.starts_with("JOB ")) else return []
  lines[heading + 1..].map(row => "{row.cut(' ').0}: {row.split_text("  ").last() else ""}")
}

test "it gives a job's lines as they were printed, and then its row alone" {
  folder = inode_of("scratch/j")
  while_running(() => {
    wait(1s)
    Inotify.emit(folder, :opened)
    wait(2.2s)
    lines = explained("j")
    expect lines[..4] == announcements().filter(line => line.contains(" j: "))
    expect lines[..4].map(line => Text(line.words().get(1) else ""))
      == ["marked", "revived", "marked", "held"]
    expect lines[4].starts_with("As of ") and lines.size == 7
    expect rows_of("j") == [".janitor/holding/j: deleted in 1s"]
    wait(1s)
  })

  expect explained("j") == announcements().filter(line => line.contains(" j: "))
  expect explained("j").size == 5 and explained("j2").size == 3
}

test "asking at every moment changes nothing on the disk, and delays no step" {
  while_running(
    () => for _ in 0..30 {
      changes = Fs.changes_tried
      expect explained("j") != [] and Fs.changes_tried == changes
      wait(100ms)
    }
  )

  expect explained("j").size == 3 and explained("j")[2].ends_with("idle for 3s")
}

test "nothing is known of a name that has neither lines nor jobs" {
  io.save("scratch/loose", "")
  if each(false, true) { run_for(2s) }
  expect describe("scratch", each("nosuch", "loose", ".janitor", "..", "", "j/file")) is none
}

test "its table has the jobs that exist now, whatever the records say" {
  expect rows_of("j") == ["j: not seen yet"] and not io.exists("scratch/.janitor")
  run_for(1s)
  io.remove_tree("scratch/j2")
  expect explained("j2").size == 1
  io.rename("scratch/j", "scratch/k")
  expect explained("j").size == 1 and rows_of("k") == ["k: not seen yet"]
}

test "every job of a name has a row, held or not" {
  setup = Setup { rules: Policy { ..second_each, delete_after: 9s } }
  run_for(2s, setup)
  io.make_folders("scratch/j")
  second = inode_of("scratch/j")
  run_for(2s, setup)
  io.make_folders("scratch/j")
  expect rows_of("j") == [
    ".janitor/holding/j: deleted in 7s",
    ".janitor/holding/j~{second}: deleted in 9s",
    "j: not seen yet",
  ]
}

test "damaged records don't hide the history" {
  run_for(2s)
  io.save("scratch/.janitor/ledger", "junk")
  expect explained("j").size == 5 and rows_of("j") == [".janitor/holding/j: not seen yet"]
}
