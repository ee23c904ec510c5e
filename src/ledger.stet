// The janitor's records as they're saved, for its next run and for `status`.
//
// The file has a heading, the records, and a checksum of both. Earlier versions saved the records
// alone. No records start like the heading, so damage can't make one form pass for the other.
import bytes { Bytes }
import crc
import file_details
import io
import unix { Metadata }
import ./jobs { Job, JobId }
import ./policy { Policy }

const file_name = "ledger"
const heading = "janitor ledger\n"
const checksum_bytes = 8

// A file is written in .janitor under this name, so that nobody ever finds part of it.
pub const draft_name = "draft"

pub data Ledger {
  saved_at: Moment,
  policy: Policy,
  jobs: List<Job>,
  hurried: List<JobId> = [],  // the jobs that a shortage has chosen
}

pub Ledger is Bytes { is_saved = true }

// Why a ledger isn't believed.
pub type Damaged = unreadable | exposed

Damaged is Shown {
  fn text(self) -> LogLine {
    match self {
      :unreadable => "the ledger is damaged, or is from a newer version"
      :exposed => "the ledger is damaged, or may be, since others can write it"
    }
  }
}

pub fn load(home: io.Folder) -> Ledger? {
  claim if succeeds and result is not none { last is_exposed returned false }

  file = home.open(file_name) catch io.Error { reason: :missing, .. } { return none }
  if is_exposed(home, file_details.metadata_of(file)) { fail Damaged.exposed }
  decode(file.read_all()) else fail Damaged.unreadable
}

fn encode(ledger: Ledger) -> List<u8> {
  var saved = copy heading.bytes
  bytes.encode_to(ledger, edit saved)
  saved.put_le64(crc.crc64(0, saved))
  saved
}

fn decode(saved: [u8]) -> Ledger? {
  if not saved.starts_with(heading) { return bytes.try_decode<Ledger>(saved) }

  end = saved.size - checksum_bytes
  if saved.le64(end) != crc.crc64(0, saved[..end]) { return none }
  bytes.try_decode<Ledger>(try saved.slice(heading.size, end))
}

// Whoever can write the ledger can have any job deleted. The janitor's user is the one who owns
// .janitor, and an ACL that lets anyone else write shows in the group's bits.
fn is_exposed(home: io.Folder, found: Metadata) -> Bool {
  (found.mode & 0o022) != 0 or found.user != file_details.metadata_of(home).user
}

pub fn save(home: io.Folder, ledger: Ledger) {
  contents = encode(ledger)

  // A plain save would keep its permissions. To mend those first would vouch for what's in it.
  if file_details.metadata_in(home, file_name) is some(found) and is_exposed(home, found) {
    _ = write_draft(home, contents)
    return home.rename(draft_name, file_name)
  }

  home.save(file_name, contents, mode: 0o644)
}

// This works on a full disk, and is always safe, since every clock then starts from zero.
pub fn discard(home: io.Folder) { home.remove(file_name) }

pub fn owner(home: io.Folder) -> Int? { file_details.metadata_in(home, file_name)?.user }

// Writes a new, durable draft for the ledger's readers.
pub fn write_draft(home: io.Folder, contents: [u8]) -> Metadata {
  home.remove(draft_name, durable: false)
  draft = home.create_new(draft_name, replacing: none, mode: 0o644)
  share_with_its_readers(home, draft)
  draft.add(contents)
  draft.sync()
  file_details.metadata_of(draft)
}

// Lets whoever may read the ledger read `file`, and nobody else write it. A ledger keeps the
// readers that it was first saved with, whom the umask may no longer allow.
pub fn share_with_its_readers(home: io.Folder, file: io.File) {
  saved = home.open(file_name) catch io.Error { reason: :missing, .. } { return }
  found = file_details.metadata_of(saved)
  if not is_exposed(home, found) {
    _ = file_details.copy_permissions(saved, file, 0o644)
    return
  }

  // That would copy its owner and its ACL too. Only root may choose a group that it isn't in.
  file_details.set_metadata(file, group: found.group) catch io.Error { reason: :denied, .. } {}
  file_details.set_metadata(file, mode: found.mode & 0o644)
}
