// Another process that changes a job's folders while the janitor is at work in them.
import file_details
import io
import sim
import system { FakeDisk }

with Fs, Disk, FileInfo, FileControl = FakeDisk.new()

const max_operations = 120

// Has the test run once for each of `work`'s file operations, with `meddle` just before that one.
// The work may fail for it. Returns false in the runs where the work ended first.
pub fn meddle_at_each_operation<E>(
  work: concurrent fn() fails E,
  meddle: concurrent fn() fails io.Error,
) -> Bool {
  operation = each(1..=max_operations)
  (exit_code, meddling) = sim.pause_at_file_operation(
    operation,
    1m,
    () => sim.process(() => {
      work() catch _ { return 1 }
      0
    }),
    _ => meddle() catch e { panic("the meddling failed: {e}") },
  )

  expect exit_code == 0 or (exit_code == 1 and meddling is not none)
  if operation == 1 { expect meddling is not none }
  if operation == max_operations { expect meddling is none }  // So none was left out.
  meddling is not none
}

// Folders that can't be emptied until their modes are changed.
pub fn make_read_only_tree(top: Path) {
  io.make_folders("{top}/module/cache")
  io.save("{top}/module/cache/file", "kept")
  file_details.chmod("{top}/module/cache", 0o555)
  file_details.chmod("{top}/module", 0o555)
}

// Moves a folder aside, if it's still there, and has `plant` put something else in its place.
pub fn swap_folder(path: Path, plant: fn() fails io.Error) {
  if not io.exists(path) { return }
  Fs.ignores_modes = true
  io.rename(path, "aside")
  plant()
  Fs.ignores_modes = false
}

// The name, mode, size and modification time of everything below a folder.
pub fn describe_tree(top: Str) -> List<Text> {
  io.walk(system.any_path(top), _ => true).map(entry => {
    path = system.any_path("{top}/{entry.name}")
    found = file_details.metadata(path, false) else panic("it was just listed")
    "{entry.name} {found.mode.to_radix(8, 3)} {found.size} {found.modified}"
  })
}
