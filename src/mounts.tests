// Mounts that come and go in a job, on a fake disk. They send no event.
import io
import sim
import system { FakeDisk, FakeLog, FakeStdout }
import tasks
import unix { FakeProcess }
import ./fakes { BindMounts, FakeInotify, announcements, inode_of }
import ./inotify { Inotify }
import ./janitor { Janitor }
import ./policy { Policy }

with Fs, Disk, FileInfo, FileControl = FakeDisk.new(),
  Inotify = FakeInotify {},
  Process = FakeProcess.new(),
  Log = FakeLog.new(),
  Stdout, Console = FakeStdout.new()

const rules = Policy {
  mark_after: 10s,
  hold_after: 1s,
  delete_after: 1s,
  min_idle: 6h,
  min_stay: 15m,
}

fn wait(span: Duration) { _ = tasks.sleep(span) }

// The scene is half a round behind the janitor, so that their steps never tie.
fn while_running(interval: Duration, scene: fn() fails io.Error) {
  sim.set_max_delay(0ms)
  Inotify.reset()
  _ = tasks.race(
    () => {
      wait(interval / 2)
      scene() catch e { panic("the scene failed: {e}") }
    },
    () => run_janitor(interval) catch e { panic("the janitor stopped: {e}") },
  )
}

fn run_janitor(interval: Duration) {
  var running = Janitor.start("scratch", rules, :bytes(0))
  running.run(interval)
}

fn has_said(words: Str) -> Bool { announcements().any(line => line.contains(words)) }

test "the time before a mount was found isn't idle" with FileInfo = BindMounts {} {
  io.make_folders("scratch/m/inner")
  inner = inode_of("scratch/m/inner")
  while_running(100ms, () => {
    wait(2s)
    FileInfo.mounted.add(inner)
    wait(13s)
    FileInfo.mounted.clear()
    wait(10s)
    expect not has_said("marked m")
    wait(1.9s)
    expect has_said("marked m")
  })
}
