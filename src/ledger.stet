// The janitor's records as they're saved, for its next run and for `status`.
import bytes { Bytes }
import file_details
import io
import ./jobs { Job, JobId }
import ./policy { Policy }

const file_name = "ledger"

pub data Ledger {
  saved_at: Moment,
  policy: Policy,
  jobs: List<Job>,
  hurried: List<JobId> = [],  // the jobs that a shortage has chosen
}

pub Ledger is Bytes { is_saved = true }

pub data Damaged {}

Damaged is Shown {
  fn text(self) -> LogLine { "the ledger is damaged, or is from a newer version" }
}

pub fn load(home: io.Folder) -> Ledger? {
  saved = home.read(file_name) catch io.Error { reason: :missing, .. } { return none }
  bytes.try_decode<Ledger>(saved) else fail Damaged {}
}

pub fn save(home: io.Folder, ledger: Ledger) { home.save(file_name, bytes.encode(ledger)) }

// This works on a full disk, and is always safe, since every clock then starts from zero.
pub fn discard(home: io.Folder) { home.remove(file_name) }

pub fn owner(home: io.Folder) -> Int? { file_details.metadata_in(home, file_name)?.user }

// Lets whoever may read the ledger read `file`. A ledger keeps the permissions that it was first
// saved with, which the umask may no longer give.
pub fn share_with_its_readers(home: io.Folder, file: io.File) {
  saved = home.open(file_name) catch io.Error { reason: :missing, .. } { return }
  _ = file_details.copy_permissions(saved, file, 0o644)
}
