// Draws use, pins, shortages and restarts, and checks that no job goes early or never.
import io
import system { FakeLog, FakeStdout }
import unix { FakeProcess }
import ./fakes { FakeInotify, FakeProcfs, inode_of }
import ./inotify { Inotify }
import ./procfs { Procfs }
import ./scenes { wait, while_running }
import ./two_jobs { disk_with_jobs, usual, whereabouts }

with Fs, Disk, FileInfo, FileControl = disk_with_jobs(),
  Inotify = FakeInotify {},
  Procfs = FakeProcfs.new(),
  Process = FakeProcess.new(),
  Log = FakeLog.new(),
  Stdout, Console = FakeStdout.new()

// A model from the spec's words, which only knows how long each job has been watched unused.
data Modeled { name: Text, folder: Int, idle: Duration = 0s, is_pinned: Bool = false }

type Which = first | second
type Step = pause | long_pause | touch(Which) | toggle_pin(Which) | fill_disk
type Steps = List<Step> where it.size <= 8
type Runs = List<Steps> where it.size <= 3

fn use_job(edit job: Modeled, toggles_pin: Bool) {
  top = whereabouts(job.name) else return
  if toggles_pin {
    pin: Path = "{top}/src/.janitor-pin"
    if job.is_pinned { io.remove(pin) } else { io.save(pin, "") }
    job.is_pinned = not job.is_pinned
  }

  Inotify.emit(job.folder, :opened)
  job.idle = 0s
}

fn expect_fair(job: Modeled, was_short: Bool) {
  (held_from, deleted_from) = if was_short { (50s, 70s) } else { (150s, 200s) }
  if job.is_pinned or job.idle < held_from { expect io.exists("scratch/{job.name}/src/file") }
  if job.idle < deleted_from { expect whereabouts(job.name) is not none }

  // A survey and each of the three steps may wait for a round, and a restart can put a round off.
  if not job.is_pinned and job.idle >= 260s { expect whereabouts(job.name) is none }
}

test "no mix of use, pins, shortages and restarts retires a job early or never" (runs: Runs) {
  set_time_limit(120s)
  var was_short = false
  var modeled = ["a", "b"].map(name => Modeled { name, folder: inode_of("scratch/{name}/src") })
  for steps in runs {
    while_running(
      () => for step in steps {
        var span = 1s
        match step {
          :pause => span = 23s
          :long_pause => span = 131s
          :touch(which) => use_job(edit modeled[Int(which)], false)
          :toggle_pin(which) => use_job(edit modeled[Int(which)], true)
          :fill_disk => (Fs.free_bytes, was_short) = (100_000, true)
        }

        wait(span)
        for edit job in modeled {
          job.idle += span
          expect_fair(job, was_short)
        }
      },
      usual,
    )
    wait(1000h)
  }
}
