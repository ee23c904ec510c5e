// Finds and ends the keeps that are stored in a job's folders.
//
// A keep has two copies in its folder, and either will do: a file (keep_files.stet) and, where the
// disk allows, an extended attribute (keep_attributes.stet).
import io
import system { OpenFile }
import ./folder_facts
import ./keep_attributes
import ./keep_files
import ./keeps { Findings, FoundKeep, Stamp }

// Gathers the keeps among the names and the folders that it's shown. One that has both copies is
// found once. Each path is from the job's top, whose own is empty.
pub type Search { found: Set<FoundKeep> }

pub fn Search.new() -> Search { Search { found: Set() } }

pub fn Search.try_name(edit self, path: Str) {
  name = path.cut_last('/').1 else path
  if keep_files.parse(name) is some(keep) { @found.add(FoundKeep { path, keep }) }
}

// A failure calls the folder by `known_as`.
pub fn Search.try_folder(edit self, path: Str, folder: OpenFile, known_as: Str) {
  keep = keep_attributes.find(folder, known_as) else return
  name = keep_files.name_of(keep)
  @found.add(FoundKeep { path: if path.is_empty() { name } else { "{path}/{name}" }, keep })
}

// Sorts out what a walk of a whole job has found. A keep only counts in the folder that it was made
// for.
pub fn Search.finish(self, top: io.Folder, stamp: Stamp) -> Findings {
  if @found.is_empty() { return Findings { top: stamp, moved_in: some([]) } }
  moved_in = @found.keys().filter(found => {
    found.subfolder() is some(path)
      and found.keep.folder.matches(folder_facts.stamp_of(top.subfolder(path)))
  })

  // A keep that was made before these were moved in mustn't be found after them, and replace them.
  Findings { ..find_own(top), moved_in }
}

// All the keeps of a job's top folder, even those that were made for another.
pub fn list(top: io.Folder) -> List<FoundKeep> {
  var search = Search()
  for name in top.list_names() { search.try_name(name) }
  search.try_folder("", top.handle, top.name)
  search.found.keys()
}

// Finds a job's own keeps without walking it.
pub fn find_own(top: io.Folder) -> Findings {
  stamp = folder_facts.stamp_of(top)
  Findings { top: stamp, own: list(top).filter(found => found.keep.folder.matches(stamp)) }
}

// Ends their attributes and removes their files. It does all that it can before it fails.
pub fn end_both_copies(top: io.Folder, ended: [FoundKeep]) {
  var failure: io.Error? = none
  for found in ended {
    end_attribute(top, found) catch e { failure = e }
  }

  keep_files.remove_file_copies(top, ended)
  if failure is some(e) { fail e }
}

fn end_attribute(top: io.Folder, found: FoundKeep) {
  path = found.subfolder() else return keep_attributes.end(top, found.keep)
  folder = top.subfolder(path) catch io.Error { reason: :missing, .. } { return }
  keep_attributes.end(folder, found.keep)
}
