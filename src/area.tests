import system { FakeDisk }
import unix { FakeProcess }
import ./fakes { inode_of }
import ./folder_facts { HasMount }
import ./races { describe_tree, make_read_only_tree, meddle_at_each_operation, swap_folder }

fn disk_with_job() -> FakeDisk {
  var disk = FakeDisk.new()
  disk.files["scratch/job/out"] = copy "first".bytes
  disk.files["outside/precious"] = []
  disk
}

with Fs, Disk, FileInfo, FileControl = disk_with_job(), Process = FakeProcess.new()

const at_home = Location { place: :scratch, name: "job" }

fn jobs_in(area: Area) -> Map<JobId, Location> { area.list(e => panic("a name was skipped: {e}")) }

test "only visible folders on this disk are jobs" {
  for name in [".snapshot", "lost+found", "mounted"] { io.make_folders("scratch/{name}") }
  Fs.mount("scratch/mounted")
  io.save("scratch/loose", "")
  file_details.make_symlink("../outside", "scratch/link")
  expect jobs_in(Area.open("scratch")).values() == [at_home]
}

test "a job keeps its id when it's moved" {
  area = Area.open("scratch")
  id = inode_of("scratch/job")
  held = area.move(id, at_home, :holding, "job")
  expect jobs_in(area) == Map.of_pairs([(id, held)])
  expect io.read_text("scratch/.janitor/holding/job/out") == "first"
}

test "a move never replaces a folder, even an empty one" {
  area = Area.open("scratch")
  id = inode_of("scratch/job")
  held = area.move(id, at_home, :holding, "job")
  io.make_folders("scratch/job")
  expect area.move(id, held, :scratch, "job").name == "job~{id}"
  expect io.list_names("scratch/job") == [] and io.read_text("scratch/job~{id}/out") == "first"
}

test "a folder that has taken a job's name isn't moved for it" {
  area = Area.open("scratch")
  id = inode_of("scratch/job")
  io.rename("scratch/job", "scratch/old")
  io.make_folders("scratch/job")
  expect area.move(id, at_home, :holding, "job") fails io.Error { reason: :changed, .. }
}

test "a second janitor is refused" {
  _first = Area.open("scratch")
  expect Area.open("scratch") fails AreaError.in_use
}

test "a planted .janitor is refused" {
  match each(0..3) {
    0 => file_details.make_symlink("../outside", "scratch/.janitor")
    1 => {
      io.make_folders("scratch/.janitor")
      file_details.chown("scratch/.janitor", 1000, none)
    }
    else => {
      io.make_folders("scratch/.janitor")
      file_details.chmod("scratch/.janitor", 0o777)
    }
  }

  expect Area.open("scratch") fails _
  expect io.list_names("outside") == ["precious"]
}

test "the area isn't intact once it or the janitor's folders have moved" {
  area = Area.open("scratch")
  expect area.is_intact()
  io.rename(each<Path>("scratch", "scratch/.janitor", "scratch/.janitor/holding"), "outside/moved")
  expect not area.is_intact()
}

fn erase_job(area: Area) {
  area.condemn(inode_of("scratch/job"), at_home)
  expect jobs_in(area).is_empty() and area.list_condemned() == [".job"]
  area.erase(".job")
}

test "erasing removes links and read-only folders, and nothing that a link leads to" {
  io.make_folders("scratch/job/module/cache")
  file_details.make_symlink("/here/outside", "scratch/job/module/link")
  file_details.make_hard_link("outside/precious", "scratch/job/module/twin")
  file_details.chmod("scratch/job/module", 0o555)
  erase_job(Area.open("scratch"))
  expect io.list_names("scratch/.janitor/trash") == [] and io.exists("outside/precious")
}

test "a condemned folder that turns out to be pinned is a job again" {
  io.save("scratch/job/.janitor-pin", "")
  area = Area.open("scratch")
  erase_job(area)
  expect jobs_in(area).values() == [Location { place: :trash, name: "job" }]
  expect io.read_text("scratch/.janitor/trash/job/out") == "first"
}

test "nothing is erased from a folder that has a mount in it" {
  area = Area.open("scratch")
  io.make_folders("scratch/.janitor/trash/.job/mounted")
  Fs.mount("scratch/.janitor/trash/.job/mounted")
  io.save("scratch/.janitor/trash/.job/mounted/precious", "")
  expect area.erase(".job") fails HasMount { .. }
  expect io.exists("scratch/.janitor/trash/.job/mounted/precious")
}

const condemned = "scratch/.janitor/trash/.job"

type Decoy = link_to_folder | link_to_file | hard_link

test "a folder that's swapped for a link at any point of an erasure leads it nowhere" {
  make_read_only_tree(system.any_path(condemned))
  make_read_only_tree("outside/twin")
  before = describe_tree("outside")
  (decoy, below) = (each(Decoy.all), each("", "/module", "/module/cache"))
  (path, twin) = (system.any_path(condemned + below), system.any_path("/here/outside/twin{below}"))
  _ = meddle_at_each_operation(
    () => Area.open("scratch").erase(".job"),
    () => swap_folder(path, () => match decoy {
      :link_to_folder => file_details.make_symlink(twin, path)
      :link_to_file => file_details.make_symlink("/here/outside/precious", path)
      :hard_link => file_details.make_hard_link("outside/precious", path)
    }),
  )

  expect describe_tree("outside") == before
}

test "another user who swaps any name during an erasure gains nothing" {
  area = Area.open("scratch")
  make_read_only_tree(system.any_path(condemned))
  turn = each(0..=240)
  Fs.simulate_swap_attack(condemned, turn)  // The disk fails the test if the attack works.
  area.erase(".job") catch _ { expect Fs.was_swapped() }
  if turn is 0 | 240 { expect Fs.was_swapped() == (turn == 0) }
}

test "a disk that's mounted at any point of an erasure loses nothing" {
  make_read_only_tree(system.any_path(condemned))
  below = each("", "/module", "/module/cache")
  path = system.any_path(condemned + below)
  _ = meddle_at_each_operation(
    () => Area.open("scratch").erase(".job"),
    () => swap_folder(path, () => {
      io.make_folders(path)
      Fs.mount(condemned + below)
      make_read_only_tree(path)
      io.save("mounted", describe_tree(condemned + below).join("\n"))
    }),
  )

  if io.exists("mounted") {
    expect describe_tree(condemned + below).join("\n") == io.read_text("mounted")
  }
}

test "a file that can't be removed doesn't keep the others beside it" {
  area = Area.open("scratch")
  for name in ["a", "b", "c"] { Fs.files["{condemned}/{name}"] = [] }
  FileControl.remove_in.answer_next(:failed(:denied))
  expect area.erase(".job") fails io.Error { reason: :denied, .. }
  expect describe_tree(condemned).size == 1
  area.erase(".job")
  expect area.list_condemned() == []
}

test "a file that can't be removed doesn't keep the job's other folders" {
  area = Area.open("scratch")
  for name in ["a/large", "z/immutable"] { Fs.files["{condemned}/{name}"] = [] }
  FileControl.remove_in.answer_next(:failed(:denied))
  expect area.erase(".job") fails io.Error { reason: :denied, .. }
  expect io.list_names(system.any_path(condemned)) == ["z"]
}

type Branch = a | b | c
type Nesting = List<Branch> where it.size <= 3
type Layout = List<Nesting> where it.size <= 5

// Makes a condemned job with a file at the bottom of each nesting of folders.
fn condemn_layout(layout: Layout) {
  io.make_folders(system.any_path(condemned))
  for nesting in layout {
    Fs.files["{condemned}/{nesting.map(branch => "{branch}/").join("")}file"] = []
  }
}

fn names_left() -> List<Text> {
  io.walk(system.any_path(condemned), _ => true).map(entry => entry.name)
}

test "whatever can't be removed keeps only itself and the folders above it" (layout: Layout) {
  area = Area.open("scratch")
  condemn_layout(layout)
  for removal in 0..names_left().size {
    Fs.failing_changes = [removal]
    expect area.erase(".job") fails io.Error { .. }
    left = names_left()
    stuck = left.last() else panic("one removal failed")
    expect left.all(name => name == stuck or stuck.starts_with("{name}/"))
    condemn_layout(layout)
  }
}

test "an erasure looks up a bounded number of names for each folder, however they're nested" {
  set_time_limit(120s)
  area = Area.open("scratch")
  (trunk, branches, depth) =
    each((0, 200, 1), (0, 3, 70), (30, 12, 3), (31, 12, 3), (32, 12, 3), (150, 2, 70), (0, 1, 300))
  for branch in 0..branches {
    Fs.files["{condemned}/{"d/".repeat(trunk)}{branch}/{"d/".repeat(depth - 1)}file"] = []
  }

  area.erase(".job")
  expect area.list_condemned() == []
  lookups = Disk.open.calls.sum(call => {
    if call.args.at is :below(_, names) { names.split('/').count() } else { 0 }
  })

  expect lookups <= 50 * (trunk + branches * depth)
}
