import system { FakeDisk }
import ./surveys

with Fs, Disk, FileInfo, FileControl = FakeDisk.new()

type Copies = file | attribute | both

test "a listing and a walk each find a keep once, whichever copies it has, until it's ended" {
  io.make_folders("scratch/j/sub")
  top = io.Folder.open_to_edit("scratch/j")
  copies = each(Copies.all)
  made = [io.Folder.open_to_edit("scratch/j"), top.subfolder("sub")].map(folder => {
    found = keep_files.make(folder, 1h, [])
    if copies is not :file { keep_attributes.set(folder, found.keep) }
    if copies is :attribute { keep_files.remove_file_copies(folder, [found]) }
    found
  })

  moved_in = FoundKeep { path: "sub/{made[1].path}", keep: made[1].keep }
  expect list(top) == [made[0]]
  expect walked().own == [made[0]] and walked().moved_in == some([moved_in])
  end_both_copies(top, [made[0], moved_in])
  expect list(top) == [] and walked().moved_in == some([])
}

fn walked() -> Findings {
  surveys.survey(io.Folder.open_to_read("scratch"), "j", (_, _) => {}).keeps
}
