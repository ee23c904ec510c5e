// How a janitor treats kept jobs, on a fake disk.
import file_details
import io
import sim
import system { FakeDisk, FakeLog, FakeStdout }
import tasks
import unix { FakeProcess }
import ./fakes { FakeInotify, FakeProcfs, inode_of }
import ./inotify { Inotify }
import ./keeper
import ./outcomes { announcements, said_of, saved_status, steps_of }
import ./policy { Policy, Wait }
import ./procfs { Procfs }
import ./scenes { Setup, run_for, run_janitor, second_each, wait, while_running }

fn disk_with_jobs() -> FakeDisk {
  var disk = FakeDisk.new()
  for name in ["a", "b"] { disk.files["scratch/{name}/sub/file"] = [] }
  disk
}

with Fs, Disk, FileInfo, FileControl = disk_with_jobs(),
  Inotify = FakeInotify {},
  Procfs = FakeProcfs.new(),
  Process = FakeProcess.new(),
  Log = FakeLog.new(),
  Stdout, Console = FakeStdout.new()

fn keep(name: Str, time: Wait) {
  _ = keeper.keep("scratch", name, time) catch keeper.Refusal(e) { panic("it was refused: {e}") }
  Inotify.emit(inode_of(system.any_path("scratch/{name}")), :written)
}

fn row_of(name: Str) -> Text {
  Text(saved_status().lines().first_where(row => row.starts_with("{name} ")) else "")
}

// Checks that a job's next line is `step`, and comes in just this long.
fn expect_step(name: Str, span: Duration, step: Str) {
  before = steps_of(name)
  wait(span - 100ms)
  expect steps_of(name) == before
  wait(100ms)
  expect steps_of(name) == "{before} {step}"
}

fn expect_release_and_whole_life(name: Str, span: Duration) {
  expect_step(name, span, "released")
  expect said_of(name).has("released {name}: its keep is over")
  expect_step(name, 1s, "marked")
  expect_step(name, 1s, "held")
  expect_step(name, 1s, "deleted")
}

test "a job that's kept before any janitor has run is spared, and then has its whole life" {
  keep("a", 5s)
  wait(1000h)
  while_running(() => {
    expect said_of("a").has("kept a: for 5s")
    wait(2s)
    expect row_of("a").contains(" active ") and row_of("a").ends_with("  kept for 3s")
    expect_release_and_whole_life("a", 3s)
  })

  expect steps_of("a") == "kept released marked held deleted"
  expect steps_of("b") == "marked held deleted" and Log.lines == []
}

test "a kept job comes back from being held, at once or when the janitor next starts" {
  is_stopped = each(false, true)
  while_running(() => {
    wait(2s)
    if is_stopped { return }
    keep(".janitor/holding/a", 1h)
    wait(100ms)
    expect io.exists("scratch/a")
  })

  if is_stopped { keep(".janitor/holding/a", 1h) }
  run_for(5s)
  expect steps_of("a") == "marked held revived moved kept" and io.exists("scratch/a/sub/file")
}

test "a restart goes on with what was left, or in full if the records are lost" {
  keep("a", 6s)
  run_for(2s)
  wait(5s)
  are_lost = each(false, true)
  if are_lost { io.remove_tree("scratch/.janitor") }
  while_running(() => {
    expect steps_of("a") == if are_lost { "kept kept" } else { "kept" }
    expect_release_and_whole_life("a", if are_lost { 6s } else { 4s })
  })
}

test "a keep that's over stays over, if either its file or the records can be changed" {
  keep("a", 1s)
  is_file_stuck = each(false, true)
  if is_file_stuck { file_details.chmod("scratch/a", 0o555) }
  run_for(1s)
  expect io.list_names("scratch/a").size == if is_file_stuck { 2 } else { 1 }
  if not is_file_stuck { io.remove_tree("scratch/.janitor") }
  run_for(1s)
  expect steps_of("a") == "kept released marked"
}

type Use = process | opening | pin | mount

test "the time runs while a job is in use, pinned or out of sight, and no keep ends a pin" {
  use = each(Use.all)
  match use {
    :process => Procfs.enter(4242, io.Folder.open_to_read("scratch/a"))
    :opening => {}
    :pin => io.save("scratch/a/.janitor-pin", "")
    :mount => Fs.mount("scratch/a/sub")
  }

  while_running(() => {
    keep("a", 2s)
    for round in 1..=100 {
      if use is :opening { Inotify.emit(inode_of("scratch/a/sub"), :opened) }
      wait(100ms)
      expect steps_of("a") == if round <= 20 { "kept" } else { "kept released" }
    }
  })
}

test "a later keep replaces the earlier one, whether longer, shorter or equal" {
  time = each(1s, 3s, 5s)
  keep("a", 3s)
  while_running(() => {
    wait(1s)
    keep("a", time)
    expect_step("a", 100ms, "kept")
    expect_release_and_whole_life("a", time)
  })
}

test "a keep outlasts its file" {
  keep("a", 5s)
  while_running(() => {
    io.remove("scratch/a/{io.list_names("scratch/a")[0]}")
    Inotify.emit(inode_of("scratch/a"), :removed)
    expect_release_and_whole_life("a", 5s)
  })
}

test "a keep holds even if its file goes before any janitor has seen it" {
  keep("a", 5s)
  io.remove("scratch/a/{io.list_names("scratch/a")[0]}")
  while_running(() => {
    expect said_of("a").has("kept a: for 5s")
    expect_release_and_whole_life("a", 5s)
  })
}

test "a keep follows its job through a rename, and passes to no namesake or copy" {
  keep("a", 5s)
  file = io.list_names("scratch/a")[0]
  while_running(() => {
    wait(500ms)
    io.rename("scratch/a", "scratch/c")
    io.make_folders("scratch/a/copy")
    io.save(system.any_path("scratch/a/{each("", "copy/")}{file}"), "")
    wait(4.4s)
    expect steps_of("a") == "kept marked held deleted" and steps_of("c") == ""
    wait(100ms)
    expect steps_of("c") == "released"
  })
}

test "a job that a kept one is moved into is kept for at least what was left" {
  keep("a", 5s)
  if each(false, true) { keep("b", 3s) }
  run_for(each(0s, 2s), Setup { rules: Policy { ..second_each, mark_after: 1h } })
  io.rename("scratch/a", each<Path>("scratch/b/a", "scratch/b/sub/a"))
  while_running(() => {
    expect said_of("b").has("kept b: for 5s")
    expect_step("b", 5s, "released")
    wait(3s)
  })

  expect steps_of("b").ends_with("kept released marked held deleted") and Log.lines == []
}

test "a shortage passes over a kept job" {
  for (name, blocks) in [("big", 100), ("mid", 40), ("small", 10)] {
    Fs.files["scratch/{name}/file"] = List.filled(blocks * 4096, 'x')
  }

  keep("big", 1h)
  io.rename("scratch/big", "scratch/large")
  Fs.free_bytes = (1 << 20) - 30 * 4096
  rules = Policy { mark_after: 72h, hold_after: 48h, delete_after: 48h, min_idle: 1s, min_stay: 1s }
  while_running(() => wait(10s), Setup { rules, min_free: 1 << 20 })
  expect steps_of("mid") == "marked held deleted" and steps_of("large") == "kept"
  expect steps_of("small") == "" and steps_of("a") == ""
}

test "a keep is made, and holds, on a full disk" {
  while_running(() => {
    Fs.free_bytes = 0
    keep("a", 5s)
    wait(100ms)
    expect_release_and_whole_life("a", 5s)
  })
}

test "many keeps don't each cost a save of the ledger" {
  for number in 0..20 {
    io.make_folders("scratch/{number}")
    keep("{number}", 1h)
  }

  saves = Disk.publish.calls.size
  run_for(0s)
  expect announcements().count(line => line.contains(" kept ")) == 20
  expect Disk.publish.calls.size - saves <= 3
}

test "a job that's in use gets the keep of one that's moved into it, until a later keep" {
  keep("a", 1h)
  keep("b", 2s)
  Procfs.enter(4242, io.Folder.open_to_read("scratch/b"))
  while_running(() => {
    wait(1s)
    io.rename("scratch/a", "scratch/b/sub/a")
    Inotify.emit(inode_of("scratch/b/sub"), :moved_in)
    wait(5s)
    expect steps_of("b") == "kept kept" and row_of("b").ends_with("  kept for 59m55s")
    keep("b", 1s)
    Procfs.end(4242)
    expect_step("b", 100ms, "kept")
    expect_release_and_whole_life("b", 1s)
  })
}

test "a job that's swapped for a namesake at any point of a round keeps what was left" {
  keep("a", 5s)
  run_for(2s)
  operation = each(1..=150)
  (_, swapped) = sim.pause_at_file_operation(
    operation,
    1m,
    () => sim.process(() => {
      _ = tasks.race(() => wait(50ms), () => run_janitor() catch e { panic("it stopped: {e}") })
      0
    }),
    _ => {
      io.rename("scratch/a", "scratch/c")
      io.make_folders("scratch/a")
    } catch e {
      panic("the swap failed: {e}")
    },
  )

  if operation == 150 { expect swapped is none }  // So none was left out.
  run_for(0s)
  expect row_of(if swapped is none { "a" } else { "c" }).ends_with("  kept for 3s")
}

test "a job that a process only sits in isn't listed in every round" {
  io.remove_tree("scratch/b")
  Procfs.enter(4242, io.Folder.open_to_read("scratch/a"))
  while_running(() => {
    wait(1s)
    lookups = FileInfo.id_of.calls.size
    wait(1s)
    expect lookups > 0 and FileInfo.id_of.calls.size == lookups
  })
}

test "a busy job's keep is taken up even if its event was lost" {
  Procfs.enter(4242, io.Folder.open_to_read("scratch/a"))
  while_running(() => {
    keep("a", 1h)
    Inotify.queued.clear()
    Inotify.flood(inode_of("scratch/a"), none)
    wait(100ms)
    expect steps_of("a") == "kept"
  })
}

type Upset = pause | remove_hidden_files | remove_all_files | rename | move_into_another

// Returns the name of the job that the kept folder is in now, and the folder's path.
fn upset(how: Upset, job: Str, path: Str) -> (Text, Text) {
  top = io.Folder.open_to_edit(system.any_path("scratch/{path}"))
  match how {
    :pause => {}
    :remove_hidden_files | :remove_all_files => for name in top.list_names() {
      if how is :remove_hidden_files and not name.starts_with(".") { continue }
      top.remove_tree(name)
      Inotify.emit(inode_of(system.any_path("scratch/{path}")), :removed)
    }
    :rename => if path == job {
      io.rename("scratch/{job}", "scratch/{job}2")
      return ("{job}2", "{job}2")
    }
    :move_into_another => if path == job {
      io.make_folders("scratch/outer")
      io.rename("scratch/{job}", "scratch/outer/inner")
      return ("outer", "outer/inner")
    }
  }

  (job, path)
}

type Upsets = List<Upset> where it.size <= 3
data Spell { while_stopped: Upsets, loses_records: Bool, while_running: Upsets }
type Spells = List<Spell> where it.size <= 3

test "whatever is removed from a job, and whenever, it stays until its keep is over" (
  spells: Spells,
) {
  set_time_limit(120s)
  var job = "a", path = "a", left = 5s
  keep("a", left)
  for spell in spells {
    for how in spell.while_stopped { (job, path) = upset(how, job, path) }
    if spell.loses_records { io.remove_tree("scratch/.janitor") }
    while_running(
      () => for how in spell.while_running {
        (job, path) = upset(how, job, path)
        wait(300ms)
        left -= 300ms
      }
    )
  }

  run_for(left - 100ms)
  expect not steps_of(job).contains("released") and not steps_of(job).contains("marked")

  // Once it's over, it doesn't start again.
  run_for(5.5s)
  expect steps_of(job).count("released") == 1
  io.remove_tree("scratch/.janitor/ledger")
  run_for(3s)
  expect steps_of(job).ends_with("deleted") and steps_of(job).count("released") == 1
}
