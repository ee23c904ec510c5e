// What the commands say, on a fake disk.
import system { FakeDisk, FakeLog, FakeStdout }
import unix { FakeProcess }
import ./fakes { FakeInotify, FakeProcfs, inode_of }
import ./scenes { held_for_long, run_for }

with Fs, Disk, FileInfo, FileControl = FakeDisk.new(),
  Inotify = FakeInotify {},
  Procfs = FakeProcfs.new(),
  Process = FakeProcess.new(),
  Log = FakeLog.new(),
  Stdout, Console = FakeStdout.new()

table Name | spelling: Str {
  plain    | "j"
  longer   | "j2"
  numbered | "j~1"
  odd      | "a b\n\u{200e}\"é"
}

type Names = List<Name> where it.size <= 4

fn is_kept(path: Str) -> Bool {
  keep_store.find_own(io.Folder.open_to_read(system.any_path("scratch/{path}"))).own != []
}

test "no held job that a name may mean goes both unkept and unmentioned" (
  held: Names,
  typed: Name,
) {
  set_time_limit(120s)
  io.make_folders("scratch/.janitor/holding")
  var meant = List<Int>()
  for name in held {
    io.make_folders("scratch/{name.spelling}")
    if name == typed { meant.push(inode_of("scratch/{name.spelling}")) }
    run_for(2s, held_for_long)
  }

  paths = io.list_names("scratch/.janitor/holding")
    .filter(name => meant.has(inode_of("scratch/.janitor/holding/{name}")))
    .map(name => ".janitor/holding/{name}")
  io.make_folders("scratch/{typed.spelling}")
  expect keep_job("scratch", typed.spelling + each("", "/"), 1h) == 0 and is_kept(typed.spelling)

  // Each line's advice keeps its job, and calls for no more.
  expect Log.lines.size == paths.size
  for at, path in paths {
    advice = "janitor: to keep the held job of that name, use "
    expect Log.lines[at] == advice + report.as_shown(path) and not is_kept(path)
    expect keep_job("scratch", report.as_shown(path), 1h) == 0 and is_kept(path)
  }

  expect Log.lines.size == paths.size
}
