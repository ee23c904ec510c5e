// The janitor's records as they're saved, for its next run and for `status`.
//
// The file has a heading, the records, and a checksum of both. Earlier versions saved the records
// alone. No records start like the heading, so damage can't make one form pass for the other.
import bytes { Bytes }
import crc
import file_details
import io
import ./drafts
import ./jobs { Job, JobId }
import ./permissions { is_exposed }
import ./policy { Policy }

pub const file_name = "ledger"
const heading = "janitor ledger\n"
const checksum_bytes = 8

pub data Ledger {
  saved_at: Moment,
  policy: Policy,
  jobs: List<Job>,
  hurried: List<JobId> = [],  // the jobs that a shortage has chosen
}

pub Ledger is Bytes { is_saved = true }

// Why a ledger isn't believed.
pub type Damaged = unreadable | exposed

Damaged is Shown {
  fn text(self) -> LogLine {
    match self {
      :unreadable => "the ledger is damaged, or is from a newer version"
      :exposed => "the ledger is damaged, or may be, since others can write it"
    }
  }
}

// Whoever can write the ledger can have any job deleted, so it's refused if others could.
pub fn load(home: io.Folder) -> Ledger? {
  claim if succeeds and result is not none { last is_exposed returned false }

  file = home.open(file_name) catch io.Error { reason: :missing, .. } { return none }
  if is_exposed(home, file_details.metadata_of(file)) { fail Damaged.exposed }
  decode(file.read_all()) else fail Damaged.unreadable
}

fn encode(ledger: Ledger) -> List<u8> {
  var saved = copy heading.bytes
  bytes.encode_to(ledger, edit saved)
  saved.put_le64(crc.crc64(0, saved))
  saved
}

fn decode(saved: [u8]) -> Ledger? {
  if not saved.starts_with(heading) { return bytes.try_decode<Ledger>(saved) }

  end = saved.size - checksum_bytes
  if saved.le64(end) != crc.crc64(0, saved[..end]) { return none }
  bytes.try_decode<Ledger>(try saved.slice(heading.size, end))
}

pub fn save(home: io.Folder, ledger: Ledger) {
  contents = encode(ledger)

  // A plain save would keep its permissions. To mend those first would vouch for what's in it.
  if file_details.metadata_in(home, file_name) is some(found) and is_exposed(home, found) {
    _ = drafts.write(home, contents, file_name)
    return home.rename(drafts.file_name, file_name)
  }

  home.save(file_name, contents, mode: 0o644)
}

// This works on a full disk, and is always safe, since every clock then starts from zero.
pub fn discard(home: io.Folder) { home.remove(file_name) }

pub fn owner(home: io.Folder) -> Int? { file_details.metadata_in(home, file_name)?.user }
