// Mounts and unreadable folders that come and go in a job, on a fake disk. They send no event.
import file_details
import io
import system { FakeDisk, FakeLog, FakeStdout }
import unix { FakeProcess }
import ./fakes { BindMounts, FakeInotify, FakeProcfs, inode_of }
import ./inotify { Inotify }
import ./outcomes { announcements, has_said, saved_status }
import ./policy { Policy }
import ./procfs { Procfs }
import ./scenes { Setup, second_each, wait, while_running }

with Fs, Disk, FileInfo, FileControl = FakeDisk.new(),
  Inotify = FakeInotify {},
  Procfs = FakeProcfs.new(),
  Process = FakeProcess.new(),
  Log = FakeLog.new(),
  Stdout, Console = FakeStdout.new()

const usual = Setup { rules: Policy { ..second_each, mark_after: 10s }, interval: 1s }

test "the time before a mount was found isn't idle" with FileInfo = BindMounts {} {
  io.make_folders("scratch/m/inner")
  inner = inode_of("scratch/m/inner")
  while_running(
    () => {
      wait(2s)
      FileInfo.mounted.add(inner)
      wait(13s)
      FileInfo.mounted.clear()
      wait(10s)
      expect not has_said("marked m")
      wait(1.9s)
      expect has_said("marked m")
    },
    Setup { ..usual, interval: 100ms },
  )
}

type Depth = Int where 0 <= it <= 2
type Second = Int where 0 <= it <= 11
type Seconds = Int where 1 <= it <= 14

test "whenever a mount is found, its job is back in place and gets a whole new life" (
  depth: Depth,
  mounted_at: Second,
  lasts: Seconds,
  goes_while_stopped: Bool,
) with FileInfo = BindMounts {} {
  io.make_folders("scratch/m/d/d")
  folder = inode_of(system.any_path("scratch/m{"/d".repeat(depth)}"))
  var was_found = false
  while_running(() => {
    wait(1s * mounted_at)
    FileInfo.mounted.add(folder)
    wait(1s * lasts)
    was_found = Log.lines.any(line => line.contains("something is mounted"))
    expect was_found == (mounted_at + lasts >= 10)  // There's a walk before each step.
    if was_found { expect io.exists("scratch/m/d/d") }
    if goes_while_stopped { return }
    FileInfo.mounted.clear()
    wait(1s)
    if was_found { expect_whole_life() }
  }, usual)

  FileInfo.mounted.clear()
  if was_found and goes_while_stopped { while_running(expect_whole_life, usual) }
}

// This begins half a second after the walk that starts the job's clock.
fn expect_whole_life() {
  said = announcements().size
  wait(9s)
  expect announcements().size == said and io.exists("scratch/m")
  for step in ["marked", "held", "deleted"] {
    wait(1s)
    expect announcements().last() is some(line) and line.contains("{step} m:")
  }
}

test "a mount that's only found by the walk before an erasure saves its job too"
    with FileInfo = BindMounts {} {
  io.make_folders("scratch/.janitor/trash/.m/inner")
  FileInfo.mounted.add(inode_of("scratch/.janitor/trash/.m/inner"))
  while_running(() => {
    expect io.exists("scratch/m/inner")
    FileInfo.mounted.clear()
    wait(1s)
    expect_whole_life()
  }, usual)
}

test "whenever a walk is refused a folder, its job is back in place and gets a whole new life" (
  depth: Depth,
  refused_at: Second,
) {
  io.make_folders("scratch/m/d/d")
  folder = io.Folder.open_to_edit(system.any_path("scratch/m{"/d".repeat(depth)}"))
  while_running(() => {
    wait(1s * refused_at)
    file_details.set_metadata(folder, mode: 0o300)  // As with a mount, no event tells of it.
    wait(14s)
    expect io.exists("scratch/m")
    expect has_said("revived m: part of it can't be read") == (refused_at >= 10)
    expect saved_status().contains("  0s  ") and saved_status().contains("can't be read")
    file_details.set_metadata(folder, mode: 0o755)
    wait(1s)
    expect_whole_life()
  }, usual)
}

test "a folder that's only refused to the walk before an erasure saves its job too" {
  io.make_folders("scratch/.janitor/trash/.m/inner")
  below = each("", "/inner")
  file_details.chmod(system.any_path("scratch/.janitor/trash/.m{below}"), 0o300)
  while_running(() => {
    expect io.exists("scratch/m")
    file_details.chmod(system.any_path("scratch/m{below}"), 0o755)
    wait(1s)
    expect io.exists("scratch/m/inner")
    expect_whole_life()
  }, usual)
}
