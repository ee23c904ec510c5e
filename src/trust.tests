// Who may write what the janitor makes, and which ledgers it believes, on a fake disk.
import bytes
import file_details
import io
import system { FakeDisk, FakeLog, FakeStdout }
import unix { FakeProcess, Metadata }
import ./fakes { FakeInotify, FakeProcfs }
import ./inotify { Inotify }
import ./keeper
import ./outcomes { announcements, saved_ledger }
import ./policy { Policy }
import ./procfs { Procfs }
import ./scenes { Setup, run_for, run_until_power_fails, second_each, wait, while_running }

fn disk_with_jobs() -> FakeDisk {
  var disk = FakeDisk.new()
  for name in ["held", "kept"] { disk.files["scratch/{name}/file"] = [] }
  disk
}

with Fs, Disk, FileInfo, FileControl = disk_with_jobs(),
  Inotify = FakeInotify {},
  Procfs = FakeProcfs.new(),
  Process = FakeProcess.new(),
  Log = FakeLog.new(),
  Stdout, Console = FakeStdout.new()

const quick = Setup {
  rules: Policy { ..second_each, mark_after: 100ms, hold_after: 100ms, delete_after: 1h },
}

const ledger_path: Path = "scratch/.janitor/ledger"

// The bits of a mode that are about the group and others.
type Bits = Int where 0 <= it <= 0o77

fn metadata_at(path: Path) -> Metadata {
  file_details.metadata(path, false) else panic("it exists")
}

fn writable_by_others() -> List<Text> {
  io.walk("scratch", _ => true).map(entry => entry.name).filter(name => {
    found = metadata_at(system.any_path("scratch/{name}"))
    found.user != 0 or (found.mode & 0o022) != 0
  })
}

test "whatever the umask, nobody else may write anything that's made" (umask: Bits) {
  Fs.default_umask = umask
  _ = keeper.keep("scratch", "kept", 1h)
  run_for(200ms, quick)
  expect io.exists("scratch/held.held") and writable_by_others() == []
  expect metadata_at(ledger_path).mode == 0o644 & ~umask
}

test "a ledger is believed only if nobody else could have written it, and then is made safe" (
  bits: Bits,
  is_given_away: Bool,
  umask: Bits,
) {
  run_for(200ms, quick)
  file_details.chmod(ledger_path, 0o600 | bits)
  file_details.chown(ledger_path, if is_given_away { 1000 } else { 0 }, 50)
  Fs.default_umask = umask
  run_for(0s, quick)
  is_believed = (bits & 0o022) == 0 and not is_given_away
  expect io.exists("scratch/held") == not is_believed and writable_by_others() == []
  expect Log.lines.count(line => line.ends_with("every clock starts again")) == Int(not is_believed)

  // Whoever could read it still can.
  expect metadata_at(ledger_path).mode & 0o044 == bits & 0o044
    and metadata_at(ledger_path).group == 50
}

test "a ledger that's opened up under a running janitor is made safe, with all that follows it" {
  while_running(() => {
    wait(100ms)
    if each(false, true) {
      file_details.chmod(ledger_path, 0o666)
    } else {
      file_details.chown(ledger_path, 1000, none)
    }

    wait(100ms)
    expect io.exists("scratch/held.held") and writable_by_others() == []
  }, quick)
}

test "whenever the power fails, a ledger that others could write never comes to be believed" {
  run_for(200ms, quick)
  file_details.chmod(ledger_path, 0o666)
  io.sync_tree(".")
  forged = io.read(ledger_path)
  Disk.power_loss_after = each(0..40)
  run_until_power_fails(50ms, quick)
  Disk.restart(each(0..3))
  expect io.read(ledger_path) != forged or metadata_at(ledger_path).mode == 0o666
}

test "a janitor goes on from an earlier version's ledger, and from its keep that has only a file" {
  FileControl.set_attribute.answer_next(:failed(:unsupported))
  _ = keeper.keep("scratch", "kept", 1h)
  run_for(1s, quick)
  io.save(ledger_path, bytes.encode(saved_ledger()))
  lines = announcements().size
  run_for(1s, quick)
  expect announcements().size == lines + 1 and Log.lines == [] and io.exists("scratch/held.held")
  expect saved_ledger().jobs.map(job => (job.idle, job.keeping.left)) == [(2s, none), (2s, 1h - 2s)]
}
