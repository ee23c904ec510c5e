// The notes that tell an owner where a held job is. SCRATCH/NAME.held is the note of the job at
// SCRATCH/.janitor/holding/NAME.
//
// Anyone may put a file of such a name there, and the ledger may be lost or out of date. So a note
// is known by its owner and its words, and not by any record.
import file_details
import io
import tasks
import unix { Metadata, Process }
import ./area { Area }
import ./drafts
import ./jobs { Location }
import ./ledger
import ./report

const suffix = ".held"

// This is over twice the size of a note whose job has 255 bytes to escape in its name.
const max_bytes = 8192

pub type Notes { sizes: Map<Text, Int> }  // the space that each takes, by its job's name

pub fn Notes.new() -> Notes { Notes { sizes: Map() } }

pub fn Notes.bytes(self) -> Int {
  var total = 0
  for _, size in @sizes { total += size }
  total
}

// Whose note a file at the top would be, by its name.
pub fn subject_of(file: Str) -> Text? { Text(try file.strip_suffix(suffix)) }

// All that follows the `held` line.
fn ending_of(name: Str) -> Text {
  path = report.as_shown(area.path_of(Location { place: :holding, name }))
  "\nIt is now in {path}. To save it from deletion, use janitor keep, or touch any file in it.\n"
}

// Leaves a note for the job that has this name in the holding area. Like the line that it quotes,
// that isn't cut short by a signal.
pub fn Notes.leave(edit self, within: Area, name: Str, held_line: Str) {
  // A note only gets its name by a rename that replaces nothing.
  claim never uses files except [
    files.read,
    Notes.remove,
    drafts.write,
    io.Folder.rename_new,
    io.Folder.remove,
  ]

  @remove(within, name)  // An earlier job of this name may only just have gone.
  (scratch, file) = (within.folder(:scratch), "{name}{suffix}")
  @sizes[name] = tasks.uncanceled(forever, () => {
    {
      // This syncs. A note that a power cut had emptied would never be known for one.
      draft = drafts.write(within.home, "{held_line}{ending_of(name)}", ledger.file_name)
      within.home.rename_new(drafts.file_name, file, durable: false, into: scratch)
      draft.blocks * 512
    } catch e {
      // If this fails too, the next note tries again.
      within.home.remove(drafts.file_name, durable: false) catch _ {}
      fail scratch.error(file, e.reason)
    }
  })
}

// Removes the note for this name in the holding area, if there is one.
pub fn Notes.remove(edit self, within: Area, name: Str) {
  claim never uses files except [files.read, io.Folder.remove]
  claim before io.Folder.remove(_, file) {
    last find(_, name) returned some(_) and file == "{name}{suffix}"
  }

  scratch = within.folder(:scratch)
  tasks.uncanceled(forever, () => {
    if find(within, name) is not none { scratch.remove("{name}{suffix}", durable: false) }
  })

  _ = @sizes.swap_remove(name)
}

// Measures the notes that are there now. Returns the names that seem to have one, though no job has
// them in the holding area.
pub fn Notes.take_stock(edit self, within: Area) -> List<Text> {
  held = Set.of(within.folder(:holding).list_names())
  names = within.folder(:scratch).list_names().filter_map(file => subject_of(file))
  known = replace(edit @sizes, Map())
  for name in names {
    if known.get(name) is some(size) {
      @sizes[name] = size
    } else {
      // One that can't be read now mustn't keep the strays from going.
      found = find(within, name) catch _ { continue }
      if found is some(note) { @sizes[name] = note.blocks * 512 }
    }
  }

  names.filter(name => not held.has(name))
}

// Returns none if nothing has the note's name, or something else does.
fn find(within: Area, name: Str) -> Metadata? {
  (scratch, file, ending) = (within.folder(:scratch), "{name}{suffix}", ending_of(name))
  {
    found = try file_details.metadata_in(scratch, file)

    // Earlier versions gave a note the ledger's owner along with its permissions.
    if found.user != Process.user() and found.user != ledger.owner(within.home) { return none }

    // It opens no more than it must, since a loose file may be a hard link to one in a job.
    if found.kind is not :file or not (ending.size < found.size <= max_bytes) { return none }
    first_line = try Text(scratch.read(file, max_bytes).utf8_lossy()).strip_suffix(ending)
    if first_line.words().get(1) == "held" and not first_line.has('\n') { found } else { none }
  } catch io.Error { reason: :missing | :denied | :invalid, .. } {
    none
  }
}
