// What `janitor keep` does. It never talks to a janitor, and only leaves a keep for one to find.
import io
import tasks
import ./area
import ./census { Census, Found }
import ./folder_facts
import ./keep_attributes
import ./keep_files
import ./keep_store
import ./keeps { FoundKeep }
import ./policy { Wait }
import ./report

// A janitor decides on a job in the trash within one look, unless it has been stopped.
const max_verdict_wait = 10s
const verdict_poll = 10ms

// The janitor may move a job between its being found and opened, though seldom twice.
const max_tries = 5

pub type Refusal = unknown | ambiguous | unwritable(io.Error) | too_late

pub Refusal is Shown {
  fn text(self) -> LogLine {
    match self {
      :unknown => "it isn't a job"
      :ambiguous => "more than one job has that name"
      :unwritable(e) => "it can't be written: {e}"
      :too_late => "it's too far into its deletion to be saved"
    }
  }
}

// Which copies a new keep has. With only its file, it's lost if that goes before a janitor sees it.
pub type Copies = file_and_attribute | file_only(cause: io.Error)

pub data Kept {
  name: Text,
  held_namesakes: List<Text> = [],  // the paths of the held jobs that may have been meant instead
  copies: Copies = :file_and_attribute,
}

pub fn keep(path: Path, typed: Str, time: Wait) -> Kept {
  claim if succeeds { last keep_folder returned copies and copies == result.copies }

  (job, top, all_jobs) = open_job(io.Folder.open_to_edit(path), typed.trim_suffix("/"))
  copies = keep_folder(top, time)
  Kept { name: job.name(), held_namesakes: held_namesakes_of(job, all_jobs), copies }
}

// Only a job at the top is chosen over others of its name.
fn held_namesakes_of(job: Found, all_jobs: [Found]) -> List<Text> {
  if job.location.place is not :scratch { return [] }
  held = all_jobs.filter(other => other.location.place is :holding and other.is_named(job.name()))
  held.map(other => area.path_of(other.location))
}

fn keep_folder(top: io.Folder, time: Wait) -> Copies {
  // It only says yes if the job was seen out of the trash after its keep was made.
  claim if succeeds {
    keep_files.make returned _ and after keep_files.make returned _ { fate_of returned :safe }
  }

  // It has nothing to warn of only if the same goes for that keep's attribute.
  claim if succeeds and result is :file_and_attribute {
    last keep_files.make returned made
      and keep_attributes.set(_, made.keep) returned _
      and after keep_attributes.set returned _ { fate_of returned :safe }
  }

  // A keep that's refused leaves the earlier one.
  claim before keep_files.remove_file_copies(_, removed) {
    last fate_of returned :safe or (last keep_files.make returned made and removed == [made])
  }

  (earlier, made) = {
    listed = keep_store.list(top)
    (listed, keep_files.make(top, time, listed))
  } catch e {
    fail if fate_of(top) is :condemned { Refusal.too_late } else { Refusal.unwritable(e) }
  }

  // The attribute replaces the earlier keep's, so it waits for a verdict. It needs one of its own,
  // since the file may have been removed before any janitor saw it.
  confirm(top, made)
  var copies = Copies.file_and_attribute
  keep_attributes.set(top, made.keep) catch e { copies = :file_only(e) }
  confirm(top, made)

  // One that stays, such as another user's in a sticky folder, is outranked anyway. If it was made
  // just now, its attribute may have replaced this one's, and then has to stand for both.
  match copies {
    :file_and_attribute => keep_files.remove_file_copies(top, earlier)
    :file_only(_) => keep_store.end_both_copies(top, earlier)
  } catch _ {}

  copies
}

// Takes the keep back and fails, unless the janitor is sure to hear of it in time.
fn confirm(top: io.Folder, made: FoundKeep) {
  if await_verdict(top) is :safe { return }
  keep_store.end_both_copies(top, [made]) catch _ {}  // The deletion takes it otherwise.
  fail Refusal.too_late
}

// Also returns all the jobs that it chose from.
fn open_job(scratch: io.Folder, typed: Str) -> (Found, io.Folder, List<Found>) {
  for _ in 0..max_tries {
    now = Census(scratch)
    job = find_job(scratch, now, typed)
    top = area.open_job(scratch, area.path_of(job.location), job.id) catch e {
      if e.reason is :missing | :changed { continue }
      fail Refusal.unwritable(e)
    }

    return (job, top, now.jobs)
  }

  fail scratch.error(typed, :changed)
}

fn find_job(scratch: io.Folder, now: Census, typed: Str) -> Found {
  var meant = jobs_meant(now.jobs, name => name == typed)
  if meant.is_empty() {
    meant = jobs_meant(now.jobs, name => report.as_shown(name) == typed)
  }

  if meant.size > 1 { fail Refusal.ambiguous }
  if meant.first() is some(job) {
    if job.location.place is :trash { fail Refusal.too_late }
    return job
  }

  name = typed.trim_prefix(area.prefix_of(:holding))
  fail if is_in_trash(scratch, now, name) { Refusal.too_late } else { Refusal.unknown }
}

// A bare name only finds a held job if it isn't the path of another.
fn jobs_meant(jobs: [Found], is_typed: fn(Str) -> Bool) -> List<Found> {
  by_path = jobs.filter(job => is_typed(area.path_of(job.location)))
  if not by_path.is_empty() { return by_path }
  jobs.filter(job => is_typed(job.name()) or is_typed(job.location.name))
}

// Only the janitor's own user may look in the trash. Others go by a held job's having gone.
fn is_in_trash(scratch: io.Folder, now: Census, name: Str) -> Bool {
  if census.open_place(scratch, :trash) is some(trash) {
    return trash.list_names().any(entry => entry == name or entry == area.condemned_name(name))
  }

  saved = now.records?.jobs else []
  saved.any(job => {
    job.stage is :held and job.name == name and not now.jobs.any(found => found.id == job.id)
  })
}

// Before it condemns a job, the janitor moves it to the trash and then reads its events. So it will
// hear of a keep that was made before the job was seen outside. It may or may not have heard of one
// whose job is in the trash, and it shows which by bringing the job back or condemning it.
type Fate = safe | undecided | condemned

fn await_verdict(top: io.Folder) -> Fate {
  claim if succeeds { last fate_of returned fate and fate == result }

  var waited = 0s
  loop {
    fate = fate_of(top)
    if fate is not :undecided or waited >= max_verdict_wait { return fate }
    if tasks.sleep(verdict_poll) is not :woke { return fate }
    waited += verdict_poll
  }
}

fn fate_of(top: io.Folder) -> Fate {
  path = folder_facts.real_path_of(top) catch io.Error { reason: :missing, .. } {
    return :condemned
  }

  (parent, some(name)) = path.cut_last('/') else panic("a real path starts with a slash")
  if not concat([parent, "/"]).ends_with("/{area.prefix_of(:trash)}") { return :safe }
  if name.starts_with(".") { :condemned } else { :undecided }
}
