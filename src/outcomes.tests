// What a janitor on a fake disk has printed and saved, for a test to look at.
import io
import system { Stdout }
import ./jobs { Job }
import ./ledger { Ledger }
import ./status

// The lines that the janitor has printed.
pub fn announcements() -> List<Text> {
  Stdout.write_unbuffered.calls.map(call => Text(call.args.data.utf8_lossy().trim_suffix("\n")))
}

// The same, without their timestamps.
pub fn all_said() -> List<Text> {
  announcements().map(line => Text(line.cut(' ').1 else panic("it has a time")))
}

// Whether any of those starts with these words.
pub fn has_said(words: Str) -> Bool { all_said().any(line => line.starts_with(words)) }

// Those that are about one job.
pub fn said_of(name: Str) -> List<Text> {
  all_said().filter(line => line.words().get(1)?.trim_suffix(":") == name)
}

// The first word of each of those, as in "marked held".
pub fn steps_of(name: Str) -> Text { said_of(name).map(line => Text(line.cut(' ').0)).join(" ") }

pub fn saved_ledger() -> Ledger {
  ledger.load(io.Folder.open_to_read("scratch/.janitor")) else panic("it was saved")
}

pub fn saved(name: Str) -> Job {
  saved_ledger().jobs.first_where(job => job.name == name) else panic("{name} is known")
}

// What `janitor status` would print.
pub fn saved_status() -> Text { status.describe(saved_ledger()) }
