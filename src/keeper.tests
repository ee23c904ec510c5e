import file_details
import sim
import system { FakeDisk, FakeLog, FakeStdout }
import unix { FakeProcess }
import ./fakes { FakeInotify, FakeProcfs, inode_of }
import ./folder_facts
import ./inotify { Inotify }
import ./keeps
import ./procfs { Procfs }
import ./races { describe_tree, meddle_at_each_operation }
import ./scenes { held_for_long, run_for, run_janitor, wait }

fn disk_with_job() -> FakeDisk {
  var disk = FakeDisk.new()
  disk.files["scratch/j/sub/file"] = []
  disk.files["outside/file"] = []
  disk
}

with Fs, Disk, FileInfo, FileControl = disk_with_job(),
  Inotify = FakeInotify {},
  Procfs = FakeProcfs.new(),
  Process = FakeProcess.new(),
  Log = FakeLog.new(),
  Stdout, Console = FakeStdout.new()

fn times_in(path: Str) -> List<Duration> {
  top = io.Folder.open_to_read(system.any_path("scratch/{path}"))
  keep_store.find_own(top).own.map(file => file.keep.time)
}

fn hold_all() { run_for(2s, held_for_long) }

test "it leaves one hidden file, which outlasts a power cut, and nothing else" {
  io.sync_tree(".")
  expect keep("scratch", "j", 1h).name == "j"
  if each(false, true) {
    expect keep("scratch", "j/", 1h).name == "j"
    expect io.list_names("scratch") == ["j"] and io.list_names("scratch/j").size == 2
  }

  Disk.restart(each(0..5))
  expect times_in("j").has(1h)
}

test "a later keep outranks one that it can't remove, even if the date has been set back" {
  top = io.Folder.open_to_edit("scratch/j")
  future = keeps.Keep { serial: 1 << 62, time: 9h, token: 1, folder: folder_facts.stamp_of(top) }
  top.save(keep_files.name_of(future), "")
  FileControl.remove_in.answer_next(:failed(:denied))
  _ = keep("scratch", "j", 1h)
  expect times_in("j").size == 2 and keeps.Keeping().new_time(keep_store.find_own(top)) == 1h
}

test "a keep outlasts its file and a power cut, even if the earlier one's date is ahead" {
  top = io.Folder.open_to_edit("scratch/j")
  future = keeps.Keep { serial: 1 << 62, time: 9h, token: 1, folder: folder_facts.stamp_of(top) }
  keep_attributes.set(top, future)
  io.sync_tree(".")
  expect keep("scratch", "j", 1h) == Kept { name: "j" }
  Disk.restart(each(0..5))
  io.remove("scratch/j/{io.list_names("scratch/j")[0]}")
  [file] = keep_store.list(io.Folder.open_to_read("scratch/j")) else panic("there's one")
  expect file.keep.time == 1h and file.keep.serial > future.serial
}

test "a keep that can't have its attribute still replaces the earlier one, and says why" {
  _ = keep("scratch", "j", 9h)
  reason = each(system.FsError.unsupported, :denied, :full)
  FileControl.set_attribute.answer_next(:failed(reason))
  expect keep("scratch", "j", 1h).copies is :file_only(cause) and cause.reason == reason
  expect times_in("j") == [1h]
}

test "ending a keep, at any point, doesn't undo a later one" {
  _ = keep("scratch", "j", 1s)
  top = io.Folder.open_to_edit("scratch/j")
  over = keep_store.list(top)
  was_kept = meddle_at_each_operation(
    () => keep_store.end_both_copies(top, over),
    () => {
      _ = keep_folder(top, 1h) catch Refusal(e) { panic("it was refused: {e}") }
    },
  )

  expect keep_attributes.find(top.handle, "j")?.time == if was_kept { some(1h) } else { none }
}

test "what isn't a job is refused, and nothing is written" {
  file_details.make_symlink("../outside", "scratch/out")
  io.save("scratch/loose", "")
  io.make_folders("scratch/.hidden")
  if each(false, true) { run_for(0s) }
  before = describe_tree(".")
  typed = each(
    "nosuch",
    "j/sub",
    "..",
    ".",
    "",
    ".janitor",
    ".janitor/holding",
    ".hidden",
    "out",
    "out/",
    "loose",
    "../outside",
    "/here/scratch/j",
    ".janitor/holding/j",
  )
  expect keep("scratch", typed, 1h) fails Refusal.unknown
  expect describe_tree(".") == before
}

test "a job that can't be written is refused" {
  file_details.chmod("scratch/j", 0o555)
  expect keep("scratch", "j", 1h) fails Refusal.unwritable(io.Error { reason: :denied, .. })
}

test "a bare name finds a held job only if no other job has that name" {
  hold_all()
  expect keep("scratch", "j/", 1h).name == "j" and times_in(".janitor/holding/j") == [1h]
  io.make_folders("scratch/j")
  expect keep("scratch", "j", 2h).name == "j"
    and keep("scratch", ".janitor/holding/j", 3h).name == "j"
  expect times_in("j") == [2h] and times_in(".janitor/holding/j") == [3h]
}

test "two held jobs of one name need their paths" {
  hold_all()
  io.make_folders("scratch/j")
  second = ".janitor/holding/j~{inode_of("scratch/j")}"
  hold_all()
  expect keep("scratch", "j", 1h) fails Refusal.ambiguous
  expect keep("scratch", second, 1h).name == "j" and times_in(".janitor/holding/j") == []
  io.remove_tree("scratch/.janitor/holding/j")
  expect keep("scratch", "j", 2h).name == "j" and times_in(second) == [2h]
}

test "an odd name is found as status shows it, unless two look alike" {
  io.make_folders("scratch/a\nb")
  expect keep("scratch", "a\u{fffd}b", 1h).name == "a\nb"
  io.make_folders("scratch/a\tb")
  expect keep("scratch", "a\u{fffd}b", 1h) fails Refusal.ambiguous
  expect keep("scratch", "a\tb", 1h).name == "a\tb"
}

test "a job in the top can be kept by one who can't look in the janitor's folders" {
  run_for(0s)
  file_details.chmod("scratch/.janitor", 0)
  expect keep("scratch", "j", 1h).name == "j"
}

test "a job in the trash is too far gone, whether or not this user may look there" {
  hold_all()
  io.rename("scratch/.janitor/holding/j", "scratch/.janitor/trash/{each("j", ".j")}")
  if each(false, true) { file_details.chmod("scratch/.janitor/trash", 0) }
  expect keep("scratch", each("j", ".janitor/holding/j"), 1h) fails Refusal.too_late
  expect keep("scratch", "k", 1h) fails Refusal.unknown
}

const max_operations = 400

// The janitor can't see the command's process here, as it can't see another user's.
test "wherever a deletion has got to, a keep saves the whole job or is refused" {
  set_time_limit(120s)
  run_for(2.9s)
  top = io.Folder.open_to_edit("scratch/.janitor/holding/j")
  id = inode_of("scratch/.janitor/holding/j")
  operation = each(1..=max_operations)
  (_, answer) = sim.pause_at_file_operation(
    operation,
    1s,
    () => sim.process(() => {
      _ = tasks.race(() => wait(1.35s), () => run_janitor() catch e { panic("it stopped: {e}") })
      0
    }),
    _ => tasks.all(() => is_kept(top), () => report_creation(id)).0,
  )

  if operation == 1 { expect answer == true }
  if operation == max_operations { expect answer != true }  // So none was left out.
  run_for(0s)
  expect io.exists("scratch/j") == (answer == true)
  run_for(9s)
  expect io.exists("scratch/j/sub/file") == (answer == true)
  expect io.exists("scratch/j") == (answer == true)
    and io.list_names("scratch/.janitor/trash") == []
}

fn is_kept(top: io.Folder) -> Bool {
  _ = keep_folder(top, 1h) catch e {
    expect e is Refusal(:too_late)
    return false
  }

  true
}

// The keep's file has been made by now, and the janitor is still paused.
fn report_creation(folder: Int) {
  wait(500ms)
  Inotify.emit(folder, :created)
}

test "a keep is refused if its job stays in the trash, and leaves the earlier one" {
  hold_all()
  top = io.Folder.open_to_edit("scratch/.janitor/holding/j")
  _ = keep_folder(top, 1h)
  io.rename("scratch/.janitor/holding/j", "scratch/.janitor/trash/j")
  expect keep_folder(top, 1s) fails Refusal.too_late
  expect times_in(".janitor/trash/j") == [1h]
}

test "of several keeps at the same time, one holds if any said yes, whatever fails" {
  times: List<Wait> = [1h, 2h, 3h]
  exit_codes = simulate(() => tasks.map(times, time => sim.process(() => {
    _ = keep("scratch", "j", time) catch _ { return 1 }
    0
  })))

  found = keep_store.find_own(io.Folder.open_to_read("scratch/j"))
  if exit_codes.has(0) {
    expect keeps.Keeping().new_time(found) is some(time) and times.has(time)
  }
}

test "however two keeps interleave, one of them outlasts the files" {
  set_time_limit(120s)
  top = io.Folder.open_to_edit("scratch/j")

  // The first has made its file, and sets its attribute at any point of the second.
  first = keep_files.make(top, 1h, [])
  _ = meddle_at_each_operation(
    () => { _ = keep_folder(top, 2h) },
    () => keep_attributes.set(top, first.keep),
  )
  for name in top.list_names() { top.remove_tree(name) }
  expect times_in("j") == [1h] or times_in("j") == [2h]
}
