// How a janitor goes on when its ledger, its disk or the power fails, on a fake disk.
import file_details
import io
import sim
import system { FakeLog, FakeStdout }
import unix { FakeProcess }
import ./fakes { FakeInotify, FakeProcfs, inode_of }
import ./inotify { Inotify }
import ./outcomes { said_of, saved }
import ./procfs { Procfs }
import ./scenes { run_for, run_until_power_fails, wait, while_running }
import ./two_jobs { disk_with_jobs, in_holding, in_scratch, in_trash, usual, whereabouts }

with Fs, Disk, FileInfo, FileControl = disk_with_jobs(),
  Inotify = FakeInotify {},
  Procfs = FakeProcfs.new(),
  Process = FakeProcess.new(),
  Log = FakeLog.new(),
  Stdout, Console = FakeStdout.new()

test "a damaged ledger restarts every clock" {
  run_for(20s, usual)
  io.save("scratch/.janitor/ledger", "junk")
  run_for(5s, usual)
  expect saved("a").idle == 5s and Log.lines.size == 1
}

test "activity that can't be saved takes the outdated ledger with it" {
  while_running(() => {
    wait(21s)
    Fs.free_bytes = 0
    Inotify.emit(inode_of("scratch/a"), :opened)
  }, usual)

  Fs.free_bytes = 1 << 30
  run_for(5s, usual)
  expect saved("a").idle == 5s
}

test "a job that's stranded in the trash isn't erased, even if the ledger is lost" {
  io.make_folders("scratch/.janitor/trash")
  io.rename("scratch/a", "scratch/.janitor/trash/a")
  for _ in 0..5 { FileControl.rename_new_in.answer_next(:failed(:full)) }
  run_for(15s, usual)
  expect io.exists("scratch/a/src/file") and Log.lines.size == 1
}

test "whenever the power fails, a job is either whole or deleted, and no trash is left" {
  run_for(145s, usual)
  Disk.power_loss_after = each(0..70)
  run_until_power_fails(65.5s, usual)
  Disk.restart(each(0..3))
  run_for(1s, usual)
  expect in_trash() == ""
  for name in ["a", "b"] {
    if whereabouts(name) is some(top) {
      expect io.read("{top}/src/file").size == 8192
    } else {
      expect FileControl.rename_new_in.calls.any(call => call.args.to == ".{name}".bytes)
    }
  }
}

test "whichever disk change fails, a job is deleted or back within reach a round later" {
  Fs.free_bytes = 100_000
  while_running(() => {
    wait(69s)
    Fs.failing_changes = [each(0..30)]
    wait(1s)
    Fs.free_bytes = 1 << 30  // So the deletion isn't tried again for now.
    wait(10s)
    expect in_trash() == ""
    for name in ["a", "b"] {
      if whereabouts(name) is some(top) { expect io.read("{top}/src/file").size == 8192 }
    }

    wait(220s)
    expect in_scratch() == "" and in_holding() == "" and in_trash() == ""
  }, usual)
}

test "a mount that root can't look at doesn't stop the cleaning" {
  io.make_folders("scratch/sshfs")
  Fs.denied = ["scratch/sshfs"]
  run_for(205s, usual)
  expect in_scratch() == "sshfs" and in_holding() == "" and in_trash() == ""
  expect Log.lines
    == [`janitor: can't tell whether this is a job: "scratch/sshfs": access is denied`]
}

type Flaw = denied_file | denied_folder | unreadable_folder | mount

test "no bad entry, wherever it is, delays the other jobs or is deleted" {
  sim.set_max_delay(0ms)  // Otherwise the last round ends after the half beat that it's given.
  parent = each("", "c/", ".janitor/", ".janitor/holding/", ".janitor/trash/", ".janitor/trash/.c/")
  bad = "scratch/{parent}{each("0", "z", ".hidden")}"
  flaw = each(Flaw.all)
  Fs.files[if flaw is :denied_file { bad } else { "{bad}/file" }] = []
  match flaw {
    :denied_file | :denied_folder => Fs.denied = [bad]
    :unreadable_folder => file_details.chmod(system.any_path(bad), 0)
    :mount => Fs.mount(bad)
  }

  run_for(200s, usual)
  for name in ["a", "b"] {
    expect said_of(name).last() == "deleted {name}: 16.0 KiB, idle for 3m20s"
    expect whereabouts(name) is none and not io.exists("scratch/.janitor/trash/.{name}")
  }

  expect Fs.files.size == 3  // The bad one, the ledger and the history.
}
