// Walks a job folder, to watch it, size it and look for pins and keeps.
import file_details
import file_trees
import fnv
import io
import system
import tasks
import unix { FileInfo, Metadata }
import ./folder_facts { HasMount }
import ./jobs { Survey }
import ./keep_store

// Anything with this name, at any depth, pins the whole job.
pub const pin_name = ".janitor-pin"

// PATH_MAX, less what a move to the holding area or the trash can add to a job's path.
const max_path_bytes = 4096 - 64

// Visits the job folder `name` and everything in it, each folder before its names are read. `visit`
// gets the path from `parent`, and each folder open. It follows no link, and fails at a folder that
// it can't see into or that's on another mount than `parent`.
pub fn walk_job<E>(
  parent: io.Folder,
  name: Str,
  visit: fn(Str, Metadata, read system.OpenFile?) fails E | io.Error,
) {
  mount = folder_facts.mount_of(parent.handle, parent.name)
  top = mount.open(parent, name)
  visit(name, file_details.metadata_of(top), top.handle)
  file_trees.walk_in(top, entry => {
    if entry.event is :failed(reason) { fail file_trees.error_at(entry, reason) }
    if entry.event is not :found(_) { return :enter }

    path = "{name}/{system.decode_file_name(entry.relative_path)}"
    metadata = file_trees.metadata_of(entry) else return :skip
    if metadata.kind is :folder {
      if not tasks.yield_now() { fail file_trees.error_at(entry, :canceled) }
      folder = file_trees.open_entry(entry) else return :skip
      if folder_facts.mount_of(folder.handle, path) != mount { fail HasMount { path } }
      visit(path, metadata, folder.handle)
    } else {
      visit(path, metadata, none)
    }

    :enter
  })
}

pub fn is_pin(path: Str) -> Bool { path.ends_with("/{pin_name}") }

// Surveys the job folder `name`, calling `watch` on each of its folders before looking inside. It
// opens no file, so it doesn't count as activity itself.
pub fn survey<E>(parent: io.Folder, name: Str, watch: fn(Str, Metadata) fails E) -> Survey {
  var bytes = 0, entries = 0, fingerprint: u64 = 0, change_times: u64 = 0, is_pinned = false
  var names_unseen = Map<Int, Int>()  // by inode
  var deep_files = List<Int>(), keeps_seen = keep_store.Search()
  room = max_path_bytes - folder_facts.real_path_of(parent).size
  walk_job(parent, name, (path, metadata, opened) => {
    entries += 1
    if metadata.kind is :folder { watch(path, metadata) }
    if metadata.kind is not :folder and path.size > room { deep_files.push(metadata.inode) }
    if is_pin(path) { is_pinned = true }
    from_top = path[name.size..].trim_prefix("/")
    keeps_seen.try_name(from_top)
    if opened is some(folder) { keeps_seen.try_folder(from_top, folder, path) }
    fingerprint = add_to_fingerprint(fingerprint, path[name.size..], metadata)

    // A file's space only comes back when its last name goes.
    if metadata.kind is not :folder and metadata.links > 1 {
      edit unseen = names_unseen.get_or_insert(metadata.inode, metadata.links)
      unseen -= 1
      if unseen > 0 { return }
      _ = names_unseen.swap_remove(metadata.inode)
    }

    bytes += metadata.blocks * 512

    // Unpacking can put back every date but this one. The janitor's own moves change the top's.
    if path != name {
      change_times = fnv.hash_64("{metadata.changed}\n", change_times)
    }
  })

  // A job that's removed and copied in again can get the same inodes and dates.
  top = parent.subfolder(name)
  stamp = folder_facts.stamp_of(top)
  if stamp.created is some(created) { fingerprint = fnv.hash_64("{created}", fingerprint) }

  Survey {
    bytes,
    fingerprint,
    is_pinned,
    shared_files: names_unseen.size,
    change_times,
    deep_files,
    keeps: keeps_seen.finish(top, stamp),
    entries,
  }
}

// This leaves out what the janitor may change itself: a folder's access time, by listing it, and
// the change time, which is kept apart.
fn add_to_fingerprint(earlier: u64, path: Str, metadata: Metadata) -> u64 {
  var facts = "{path}/{metadata.inode} {metadata.modified}"
  facts.add(" {metadata.mode} {metadata.user} {metadata.group}")
  if metadata.kind is :file { facts.add(" {metadata.size} {metadata.accessed}") }
  fnv.hash_64("{facts}\n", earlier)
}
