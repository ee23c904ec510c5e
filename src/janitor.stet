// The loop that watches the jobs, and acts on them once in each round.
import io
import system
import tasks
import ./area { Area, AreaError }
import ./history { History }
import ./inotify { Inotify }
import ./jobs { Activity, Job, JobId, Location, Occupant, Place }
import ./keep_files
import ./keeps { Findings }
import ./ledger { Ledger }
import ./notes { Notes }
import ./occupants
import ./policy { Policy, Reason }
import ./report { Complaints, announce }
import ./shortage { Plan }
import ./space { MinFree }
import ./surveys
import ./watches { Watches }

part janitor/steps
part janitor/shortages
part janitor/activity
part janitor/walks

// How often events are read between rounds.
const beat = 1s

pub type Janitor {
  area: Area,
  policy: Policy,
  min_free: MinFree,
  jobs: Map<JobId, Job>,
  watches: Watches,
  complaints: Complaints,
  history: History = History(),
  notes: Notes = Notes(),
  busy: Set<JobId> = Set(),      // the jobs that may have been used since the last round's surveys
  unlisted: Set<JobId> = Set(),  // those with events since their tops were last listed for keeps
  stuck: Set<JobId> = Set(),     // the jobs whose last step failed
  hurried: List<JobId> = [],     // the jobs that the latest plan chose, while space is short
  is_short: Bool = false,
  is_ledger_unsafe: Bool = false,  // The saved one gives idle time to a job that has stirred.
}
  claim every id, job in @jobs { job.id == id }
  claim every method { @policy == old @policy and @min_free == old @min_free }

pub fn Janitor.start(scratch: Path, policy: Policy, min_free: MinFree) -> Janitor {
  claim if succeeds { result.policy == policy and result.min_free == min_free }

  opened = Area.open(scratch)
  Inotify.start(system.raw_name_bytes(io.real_path(scratch)))
  var complaints = Complaints(), known = Map<JobId, Job>()
  saved = ledger.load(opened.home) catch ledger.Damaged(e) {
    complaints.add("{e}, so every clock starts again")
    none
  }

  for job in saved?.jobs else [] {
    edit resumed = known.get_or_insert(job.id, job)
    resumed.lose_sight(:awaiting_survey)
  }

  announce("watching {scratch.display()}")
  Janitor { area: opened, policy, min_free, jobs: known, watches: Watches(), complaints }
}

// Runs until it's canceled.
pub fn Janitor.run(edit self, interval: Duration) {
  loop {
    if not @area.is_intact() { fail AreaError.home_lost }
    @complaints.start_round()
    @do_round() catch e { @complain("a round was cut short: {e}") }
    @save()
    @flush_history()
    if not @listen(interval) { break }
  }

  @notice()
  as_cleanup(() => @save())
  @flush_history()
}

// Clocks and keeps run only in these sleeps, and never by reading a clock. So a change of date adds
// no time, and a suspended machine or process at most one beat. Returns false if it's canceled.
fn Janitor.listen(edit self, interval: Duration) -> Bool {
  var left = interval
  while left > 0s {
    span = min(left, beat)
    if tasks.sleep(span) is not :woke { return false }
    left -= span
    for _, edit job in @jobs {
      job.elapse(span)
      job.spend_keep(span)
    }

    @notice()
    @bring_back_revived()
    if @is_ledger_unsafe { @save() }
  }

  true
}

fn Janitor.do_round(edit self) {
  claim before Janitor.advance(_, _, _, _) { Janitor.look returned _ }
  claim Notes.take_stock called

  @remove_stray_notes()
  @empty_trash()
  @find_jobs()
  @bring_back_revived()
  @update_keeps()

  // A job that's still busy would only spoil its survey, and its clock is at zero anyway.
  busy = replace(edit @busy, Set())
  for id in @jobs.keys() {
    if @jobs[id].sight is not :watched and not busy.has(id) { @survey(id) }
  }

  // Those walks may have shown that a job's queue has another in it that could fill it.
  for id in @jobs.keys() {
    if @jobs[id].sight is :watched and @watches.is_crowded(id) { @survey(id) }
  }

  // This comes after the walks, which can be long, and which tell it whose the deepest files are.
  @look()

  for id in @jobs.keys() {
    if @policy.allows(@jobs[id], :age) { @advance(id, :age, "") }
  }

  @relieve_shortage()
  @bring_back_revived()
  @return_undeleted()
}

// It's only tried once, so a failure is news each time.
fn Janitor.leave_note(edit self, name: Str, held_line: LogLine) {
  claim identical(@jobs, old @jobs)

  @notes.leave(@area, name, "{held_line}") catch e {
    report.log_problem("can't leave a note for {name}: {e}")
  }
}

// A job's name anywhere else may be that of another in the holding area.
fn Janitor.remove_note(edit self, former: Location) {
  claim identical(@jobs, old @jobs)

  if former.place is not :holding { return }
  @notes.remove(@area, former.name) catch e { @complain("can't remove a note: {e}") }
}

// For the jobs that were moved or removed by hand, and the removals that failed or were cut short.
fn Janitor.remove_stray_notes(edit self) {
  claim identical(@jobs, old @jobs)

  names = @notes.take_stock(@area) catch e { return @complain("can't list the notes: {e}") }
  for name in names { @remove_note(Location { place: :holding, name }) }
}

fn Janitor.move(edit self, id: JobId, place: Place) {
  claim if succeeds { @jobs[id].location.place == place }

  edit job = @jobs[id]
  if job.location.place != place { job.relocate(@area.move(id, job.location, place, job.name)) }
}

// Only a held job belongs outside the scratch area.
fn Janitor.bring_back_revived(edit self) {
  claim every id, before in old @jobs { @jobs.get(id) is some(job) and is_only_moved(job, before) }

  for id in @jobs.keys() {
    if @jobs[id].stage is :held or @jobs[id].location.place is :scratch { continue }
    name = copy @jobs[id].name
    from = copy @jobs[id].location

    // A job that's named like a note has the better right to that name.
    if notes.subject_of(name) is some(other) {
      @remove_note(Location { place: :holding, name: other })
    }

    @move(id, :scratch) catch e {
      @complain("can't move {name} back: {e}")
      continue
    }

    @remove_note(from)
    new_name = copy @jobs[id].name
    if new_name == name {
      @tell([name], "moved {name} back")
    } else {
      @tell([name, new_name], "moved {name} back as {new_name}, because its name was taken")
    }
  }
}

spec fn is_only_moved(job: Job, before: Job) -> Bool {
  job.sight == before.sight and job.survey == before.survey and job.keeping == before.keeping
}

// A held job that couldn't be condemned mustn't wait in the trash, where its owner can't reach it.
fn Janitor.return_undeleted(edit self) {
  for id in @jobs.keys() {
    if @jobs[id].stage is not :held { continue }
    @move(id, :holding) catch e {
      @complain("can't move {@jobs[id].name} out of the trash: {e}")
    }
  }
}

// Brings the records into line with the folders that exist.
fn Janitor.find_jobs(edit self) {
  var found = @list_folders()

  // A listing can miss a folder that's renamed meanwhile, and a keep has to follow it.
  if @jobs.any((id, job) => job.is_kept() and not found.has(id)) { found = @list_folders() }

  for id in @jobs.keys() {
    if found.has(id) { continue }

    // It may have been moved into a job that's in use, and only a walk of that finds its keep.
    if @jobs[id].is_kept() { @busy.clear() }
    @forget(id)
  }

  for id, location in found {
    edit job = @jobs.get_or_insert(id, Job(id, location, Clock.now()))
    if job.location != location {
      job.relocate(location)
      @stir(id, :moved)
    }
  }
}

fn Janitor.list_folders(edit self) -> Map<JobId, Location> {
  @area.list(e => @complaints.add("can't tell whether this is a job: {e}"))
}

fn Janitor.forget(edit self, id: JobId) {
  _ = @jobs.swap_remove(id)
  _ = @stuck.swap_remove(id)
  _ = @unlisted.swap_remove(id)
  @watches.forget(id)
}

// Takes up the new keeps, and releases the jobs whose keeps are over. This can't wait for a walk,
// which a job that's in use never gets.
fn Janitor.update_keeps(edit self) {
  var changed = List<JobId>()
  for id in @jobs.keys() {
    may_have_news = @unlisted.has(id) or not @watches.has(id)
    if not may_have_news and not @jobs[id].keeping.is_over() { continue }

    // If its top can't be listed, the walk before any step fails too, and says why.
    found = surveys.find_own_keeps(@open_top(id)) catch _ { none }
    if found is not none { _ = @unlisted.swap_remove(id) }
    if found is some(findings) and @take_up(id, findings) {
      changed.push(id)
    } else if @jobs[id].keeping.is_over() {
      @notice()  // Or the removal of the keep's file would seem to be later use.
      @jobs[id].release(Clock.now())
      changed.push(id)
    }
  }

  @tell_of_keeps(changed)
}

// Returns true if the job has a new keep.
fn Janitor.take_up(edit self, id: JobId, found: Findings) -> Bool {
  claim result == ((old @jobs)[id].keeping.new_time(found) is not none)
  claim @jobs.get(id) is some(job)
    and if job.may_retire() { (old @jobs)[id].may_retire() and not result }

  is_new = @jobs[id].keeping.new_time(found) is not none
  if is_new { @stir(id, :kept) }
  @jobs[id].take_up(found, Clock.now())

  // A keep that's over would start again from its file if the records were lost.
  files = found.own + (found.moved_in else @jobs[id].survey?.keeps.moved_in else [])
  if not files.is_empty() and (not @jobs[id].is_kept() or @jobs[id].keeping.is_over()) {
    keep_files.end(@open_top(id), files) catch e {
      @complain("can't remove a keep that's over: {e}")
    }
  }

  is_new
}

fn Janitor.open_top(self, id: JobId) -> io.Folder {
  location = @jobs[id].location
  area.open_job(@area.folder(location.place), location.name, id)
}

// Announces that these jobs are kept or released. That's saved first, or a kill could repeat it.
fn Janitor.tell_of_keeps(edit self, ids: [JobId]) {
  claim every id, before in old @jobs { @jobs.get(id) is some(job) and is_only_moved(job, before) }

  if ids.is_empty() { return }
  @bring_back_revived()
  @save()
  for id in ids {
    name = copy @jobs[id].name
    @tell([name], report.keep_news(name, @jobs[id].keeping.left))
  }
}

// A failure doesn't stop the janitor, which is needed most when the disk is full.
fn Janitor.save(edit self) {
  if tasks.is_canceled() { return }  // It would only be refused, and `run` saves as it ends.

  records = Ledger {
    saved_at: Clock.now(),
    policy: @policy,
    jobs: @jobs.values(),
    hurried: @hurried,
  }

  ledger.save(@area.home, records) catch e {
    if tasks.is_canceled() { return }
    @complain("can't save the ledger: {e}")
    if @is_ledger_unsafe {
      ledger.discard(@area.home) catch other { return @complain("can't remove it either: {other}") }
    }
  }

  @is_ledger_unsafe = false
}

// Announces what has happened to a job. Whoever sees the line can already find it in the history.
fn Janitor.tell(edit self, names: [Text], message: LogLine) {
  @tell_dated(names, report.dated(message))
}

fn Janitor.tell_dated(edit self, names: [Text], line: LogLine) {
  @history.add(names, "{line}")
  @flush_history()
  report.print(line)
}

fn Janitor.flush_history(edit self) {
  tasks.uncanceled(forever, () => @history.flush(@area.home)) catch e {
    @complain("can't add to the history: {e}")
  }
}

// Work that's canceled fails, and that's no news to whoever stopped the janitor.
fn Janitor.complain(edit self, problem: Str) {
  if not tasks.is_canceled() { @complaints.add(problem) }
}
