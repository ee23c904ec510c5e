// The loop that watches the jobs, and acts on them once in each round.
import io
import system
import tasks
import ./area { Area, AreaError }
import ./folder_facts { HasMount }
import ./history { History }
import ./inotify { Inotify }
import ./jobs { Activity, Job, JobId, Location, Occupant, Place, Survey }
import ./keep_store
import ./keeps { Findings }
import ./ledger { Ledger }
import ./notes { Notes }
import ./occupants
import ./policy { Policy, Reason }
import ./report { Complaints, announce }
import ./shortage { Plan }
import ./space { MinFree }
import ./surveys
import ./watches { Watches }

part janitor/steps
part janitor/shortages
part janitor/activity
part janitor/walks
part janitor/places
part janitor/kept_jobs
part janitor/held_notes

// How often events are read between rounds.
const beat = 1s

pub type Janitor {
  area: Area,
  policy: Policy,
  min_free: MinFree,
  jobs: Map<JobId, Job>,
  watches: Watches,
  complaints: Complaints,
  history: History = History(),
  notes: Notes = Notes(),
  busy: Set<JobId> = Set(),      // the jobs that may have been used since the last round's surveys
  unlisted: Set<JobId> = Set(),  // those with events since their tops were last listed for keeps
  stuck: Set<JobId> = Set(),     // the jobs whose last step failed
  hurried: List<JobId> = [],     // the jobs that the latest plan chose, while space is short
  is_short: Bool = false,
  has_unsaved_activity: Bool = false,  // A job has stirred, and the saved ledger calls it idle.
}
  claim every id, job in @jobs { job.id == id }
  claim every method { @policy == old @policy and @min_free == old @min_free }

pub fn Janitor.start(scratch: Path, policy: Policy, min_free: MinFree) -> Janitor {
  claim if succeeds { result.policy == policy and result.min_free == min_free }

  opened = Area.open(scratch)
  Inotify.start(system.raw_name_bytes(io.real_path(scratch)))
  var complaints = Complaints(), known = Map<JobId, Job>()
  saved = ledger.load(opened.home) catch ledger.Damaged(e) {
    complaints.add("{e}, so every clock starts again")
    none
  }

  for job in saved?.jobs else [] {
    edit resumed = known.get_or_insert(job.id, job)
    resumed.lose_sight(:awaiting_survey)
  }

  announce("watching {scratch.display()}")
  Janitor { area: opened, policy, min_free, jobs: known, watches: Watches(), complaints }
}

// Runs until it's canceled.
pub fn Janitor.run(edit self, interval: Duration) {
  loop {
    if not @area.is_intact() { fail AreaError.home_lost }
    @complaints.start_round()
    @do_round() catch e { @complain("a round was cut short: {e}") }
    @save()
    @flush_history()
    if not @listen(interval) { break }
  }

  @notice()
  as_cleanup(() => @save())
  @flush_history()
}

// Clocks and keeps run only in these sleeps, and never by reading a clock. So a change of date adds
// no time, and a suspended machine or process at most one beat. Returns false if it's canceled.
fn Janitor.listen(edit self, interval: Duration) -> Bool {
  var left = interval
  while left > 0s {
    span = min(left, beat)
    if tasks.sleep(span) is not :woke { return false }
    left -= span
    for _, edit job in @jobs {
      job.elapse(span)
      job.spend_keep(span)
    }

    @notice()
    @bring_back_revived()
    @save_new_activity()
  }

  true
}

fn Janitor.do_round(edit self) {
  claim before Janitor.advance(_, _, _, _) { Janitor.look returned _ }
  claim Notes.take_stock called

  @remove_stray_notes()
  @empty_trash()
  @find_jobs()
  @bring_back_revived()
  @update_keeps()

  // A job that's still busy would only spoil its survey, and its clock is at zero anyway.
  busy = replace(edit @busy, Set())
  for id in @jobs.keys() {
    if @jobs[id].sight is not :watched and not busy.has(id) { @survey(id) }
  }

  // Those walks may have shown that a job's queue has another in it that could fill it.
  for id in @jobs.keys() {
    if @jobs[id].sight is :watched and @watches.is_crowded(id) { @survey(id) }
  }

  // This comes after the walks, which can be long, and which tell it whose the deepest files are.
  @look()

  for id in @jobs.keys() {
    if @policy.allows(@jobs[id], :age) { @advance(id, :age, "") }
  }

  @relieve_shortage()
  @bring_back_revived()
  @return_undeleted()
}

// After a crash, the saved ledger would give a job that has been used its idle time back. So that
// doesn't wait for the end of the round.
fn Janitor.save_new_activity(edit self) {
  if @has_unsaved_activity { @save() }
}

// A failure doesn't stop the janitor, which is needed most when the disk is full.
fn Janitor.save(edit self) {
  if tasks.is_canceled() { return }  // It would only be refused, and `run` saves as it ends.

  records = Ledger {
    saved_at: Clock.now(),
    policy: @policy,
    jobs: @jobs.values(),
    hurried: @hurried,
  }

  ledger.save(@area.home, records) catch e {
    if tasks.is_canceled() { return }
    @complain("can't save the ledger: {e}")
    if @has_unsaved_activity {
      ledger.discard(@area.home) catch other { return @complain("can't remove it either: {other}") }
    }
  }

  @has_unsaved_activity = false
}

// Announces what has happened to a job. Whoever sees the line can already find it in the history.
fn Janitor.tell(edit self, names: [Text], message: LogLine) {
  @tell_dated(names, report.dated(message))
}

fn Janitor.tell_dated(edit self, names: [Text], line: LogLine) {
  @history.add(names, "{line}")
  @flush_history()
  report.print(line)
}

fn Janitor.flush_history(edit self) {
  tasks.uncanceled(forever, () => @history.flush(@area.home)) catch e {
    @complain("can't add to the history: {e}")
  }
}

// Work that's canceled fails, and that's no news to whoever stopped the janitor.
fn Janitor.complain(edit self, problem: Str) {
  if not tasks.is_canceled() { @complaints.add(problem) }
}
