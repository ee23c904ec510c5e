import system { FakeDisk, FileTime }
import ./fakes { inode_of }
import ./races { meddle_at_each_operation, swap_folder }

fn disk_with_job() -> FakeDisk {
  var disk = FakeDisk.new()
  disk.files["scratch/job/src/deep/main.c"] = List.filled(8192, 'x')
  disk.files["outside/large"] = List.filled(1 << 16, 'x')
  disk
}

with Fs, Disk, FileInfo, FileControl = disk_with_job()

fn survey_of(name: Str = "job") -> Survey {
  survey(io.Folder.open_to_read("scratch"), name, (_, _) => {})
}

test "every folder is watched, and no link is followed" {
  file_details.make_symlink("../../outside", "scratch/job/link")
  var watched = List<Text>()
  found = survey(io.Folder.open_to_read("scratch"), "job", (path, _) => watched.push(path))
  expect watched == ["job", "job/src", "job/src/deep"]
  expect 8192 <= found.bytes < 1 << 16 and not found.is_pinned
}

test "a file counts once, and only if all its names are in the job" {
  alone = survey_of().bytes
  file_details.make_hard_link("scratch/job/src/deep/main.c", "scratch/job/twin")
  file_details.make_hard_link("outside/large", "scratch/job/shared")
  expect survey_of().bytes == alone and survey_of().shared_files == 1
}

test "a pin counts at any depth, but only by its whole name" {
  io.save("scratch/job/not.janitor-pin", "")
  expect not survey_of().is_pinned
  io.save(each<Path>("scratch/job/.janitor-pin", "scratch/job/src/deep/.janitor-pin"), "")
  expect survey_of().is_pinned
}

test "the fingerprint survives a move" {
  before = survey_of()
  io.rename("scratch/job", "scratch/renamed")
  expect survey_of("renamed") == before
}

test "the fingerprint shows a write, a read, a rename or a new file" {
  file: Path = "scratch/job/src/deep/main.c"
  (early, late) = (FileTime.from_seconds(1), FileTime.from_seconds(2))
  file_details.set_times(file, early, early)
  before = survey_of()
  match each(0..4) {
    0 => file_details.set_times(file, late, early)
    1 => file_details.set_times(file, early, late)
    2 => io.rename(file, "scratch/job/src/deep/other.c")
    else => io.save("scratch/job/new", "")
  }

  expect survey_of().fingerprint != before.fingerprint
}

test "a folder that can't be read fails the survey" {
  file_details.chmod("scratch/job/src", 0)
  expect survey_of() fails io.Error { reason: :denied, .. }
}

test "a mount in the job, or at its top, fails the survey" {
  path = each("job", "job/src")
  Fs.mount("scratch/{path}")
  expect survey_of() fails HasMount { path }
}

test "so does a bind mount of the same disk" {
  for mount in [1, 1, 2] {
    FileInfo.id_of.answer_next(:ok(unix.FileIdentity { mount, created: none }))
  }

  expect survey_of() fails HasMount { path: "job/src" }
}

test "a folder that's swapped for a link at any point of a survey leads it nowhere" {
  for below in ["", "/src", "/src/deep"] { Fs.files["outside{below}/{pin_name}"] = [] }
  outside = [inode_of("outside"), inode_of("outside/src"), inode_of("outside/src/deep")]
  below = each("", "/src", "/src/deep")
  (path, twin) = (system.any_path("scratch/job{below}"), system.any_path("/here/outside{below}"))
  _ = meddle_at_each_operation(
    () => {
      found = survey(io.Folder.open_to_read("scratch"), "job", (_, folder) => {
        expect not outside.has(folder.inode)
      })

      expect not found.is_pinned and found.bytes < 1 << 16
    },
    () => swap_folder(path, () => file_details.make_symlink(twin, path)),
  )
}

test "the fingerprint shows a new mode or owner" {
  path = each<Path>("scratch/job", "scratch/job/src/deep/main.c")
  before = survey_of()
  match each(0..3) {
    0 => file_details.chmod(path, 0o700)
    1 => file_details.chown(path, 1000, none)
    else => file_details.chown(path, none, 1000)
  }

  expect survey_of().fingerprint != before.fingerprint
}

// Surveys an empty job on a disk that keeps times of creation.
fn survey_if_created_at(created: Int) -> Survey {
  for _ in 0..3 {
    FileInfo.id_of.answer_next(:ok(unix.FileIdentity { mount: 1, created }))
  }

  survey_of("empty")
}

test "a job that's made again isn't taken for the old one, even with its inode and dates" {
  io.make_folders("scratch/empty")
  before = survey_if_created_at(1)
  expect survey_if_created_at(1) == before
  expect survey_if_created_at(2).fingerprint != before.fingerprint
}
