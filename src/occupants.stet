// Which process is in which job.
import file_details
import io
import system
import ./area
import ./folder_facts
import ./jobs { Job, Occupant }
import ./procfs { Procfs }

// What one look found. Of several processes in one spot, it has the one with the lowest id.
pub type Occupants {
  by_path: Map<Text, Occupant>,  // The key is the path of a job's top, from the scratch area's.
  by_inode: Map<Int, Occupant>,
}

pub fn find(scratch: io.Folder) -> Occupants {
  processes =
    Procfs.list(folder_facts.real_path_of(scratch), file_details.metadata_of(scratch).device)
  var found = Occupants { by_path: Map(), by_inode: Map() }
  for process in reverse processes.sorted_by(each_process => each_process.id) {
    occupant = Occupant { id: process.id, name: system.decode_file_name(process.name) }
    for path in process.paths {
      found.by_path[top_of(system.decode_file_name(path))] = occupant
    }

    for inode in process.inodes { found.by_inode[inode] = occupant }
  }

  found
}

// Cuts a path after the name that would be a job's.
fn top_of(path: Str) -> Str {
  prefixes = [area.prefix_of(:holding), area.prefix_of(:trash)]
  start = prefixes.first_where(prefix => path.starts_with(prefix))?.size else 0
  path[..start + path[start..].find_or_end('/')]
}

test top_of {
  "a"                      => "a"
  "a/.janitor/holding/b"   => "a"
  ".janitor/ledger"        => ".janitor"
  ".janitor/holding/a b/c" => ".janitor/holding/a b"
  ".janitor/trash/a"       => ".janitor/trash/a"
}

// The process with the lowest id, of those that are in a job.
pub fn Occupants.first_in(self, job: Job) -> Occupant? {
  inodes = [job.id] + (job.survey?.deep_files else [])
  var found = inodes.filter_map(inode => @by_inode.get(inode))
  if @by_path.get(area.path_of(job.location)) is some(occupant) { found.push(occupant) }
  found.min_by(occupant => occupant.id)
}
