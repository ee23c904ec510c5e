// Keeps track of which job each watched folder belongs to, and turns events into activity.
import system
import unix
import ./inotify { Inotify, QueueId, Report, WatchId }
import ./jobs { Activity, JobId }
import ./queues { Queues, flooding_traffic }

// These are from <sys/inotify.h>.
const in_access: u32 = 0x1
const in_modify: u32 = 0x2
const in_close_write: u32 = 0x8
const in_open: u32 = 0x20
const in_moved_to: u32 = 0x80
const in_queue_overflow: u32 = 0x4000

fn is_overflow(mask: u32) -> Bool { (mask & in_queue_overflow) != 0 }

// Every event is activity of some kind, including the end of a watch.
fn activity_of(mask: u32) -> Activity {
  if (mask & (in_modify | in_close_write)) != 0 { return :written }
  if (mask & in_moved_to) != 0 { return :moved_in }
  if (mask & (in_open | in_access)) != 0 { :opened } else { :altered }
}

data Watched { job: JobId, inode: Int }

// A watch starts out wanted by its job. Once it's released, it still reports until the next
// `collect`, which removes it unless it has been added again. So the fields agree in these ways:
// - Each watch in `owners` is in its owner's `wanted`, or is in `released` under that owner.
// - Each watch in `by_inode` is in `owners`, with that inode.
// - Each job in `wanted` has been assigned a queue.
// After a folder has moved to another job, its old job may still list the watch. `owners` decides.
pub type Watches {
  owners: Map<WatchId, Watched> = Map(),       // every watch that was added and not yet removed
  wanted: Map<JobId, Set<WatchId>> = Map(),    // those that each job has added since its release
  released: List<(JobId, Set<WatchId>)> = [],  // those that were given up since the last `collect`
  by_inode: Map<Int, WatchId> = Map(),         // each folder's latest, as it may change queues
  queues: Queues = Queues(),                   // where each job's new watches go
}

pub data News {
  stirred: Map<JobId, Activity> = Map(),
  has_shared_queue_overflowed: Bool = false,  // So some of those may not have been used at all.
}

pub fn Watches.new() -> Watches { Watches {} }

// Watches one folder of a job. One that was moved from another job changes its owner.
pub fn Watches.add(edit self, job: JobId, path: Str, folder: unix.Metadata) {
  if not @wanted.has(job) { @queues.assign(job) }
  queue = @queues.queue_of(job)
  watch = Inotify.add(queue, system.raw_name_bytes(path), folder.device, folder.inode)
  if @by_inode.get(folder.inode) is some(earlier) and earlier != watch { @release_watch(earlier) }
  @by_inode[folder.inode] = watch
  @owners[watch] = Watched { job, inode: folder.inode }
  @wanted.get_or_insert(job, Set()).add(watch)
}

pub fn Watches.has(self, job: JobId) -> Bool { @wanted.has(job) }

// A burst of work may send an event for each file and folder that a walk has found in a job.
pub fn Watches.record_entries(edit self, job: JobId, entries: Int) {
  @queues.raise_traffic(job, entries)
}

// Whether releasing a job's watches and adding them again would move them to a safer queue.
pub fn Watches.is_crowded(self, job: JobId) -> Bool { @queues.is_crowded(job) }

// Gives up a job's watches, apart from any that are added again before the next `collect`. They
// last until then, so that no event is lost.
pub fn Watches.release(edit self, job: JobId) {
  if @wanted.swap_remove(job) is some(watches) { @released.push((job, watches)) }
}

fn Watches.release_watch(edit self, watch: WatchId) {
  job = @owners[watch].job
  edit wanted = @wanted.get(job) else return
  if wanted.swap_remove(watch) { @released.push((job, Set.of([watch]))) }
}

pub fn Watches.forget(edit self, job: JobId) {
  @release(job)
  @queues.forget(job)
}

// Reads all the events so far.
pub fn Watches.collect(edit self) -> News {
  // Every event reaches the job that owned its watch, and an overflow every job that had a watch in
  // that queue. No other job is stirred.
  claim Inotify.collect called
  claim every Inotify.collect returned reports {
    every job: JobId {
      result.stirred.has(job) == reports.any(report => (old self).is_about(report, job))
    }
  }

  reports = Inotify.collect()
  stirred = @activity_in(reports)
  overflows = @overflows_in(reports)
  for jobs in overflows { @blame_for_overflow(jobs, stirred) }

  // This comes last, since a watch that has been removed has no owner to report to.
  @remove_released()
  News { stirred, has_shared_queue_overflowed: overflows.any(jobs => jobs.size > 1) }
}

// This spells out IN_Q_OVERFLOW, so that the claims don't depend on the code that they judge. A
// slip in `in_queue_overflow` or `is_overflow` then fails the proof.
spec fn Watches.is_about(self, report: Report, job: JobId) -> Bool {
  @owners.get(report.watch)?.job == job
    or ((report.mask & 0x4000) != 0 and @has_watch_in(report.watch.queue, job))
}

spec fn Watches.has_watch_in(self, queue: QueueId, job: JobId) -> Bool {
  any watch, owner in @owners { watch.queue == queue and owner.job == job }
}

fn Watches.activity_in(self, reports: [Report]) -> Map<JobId, Activity> {
  claim every job: JobId {
    result.has(job) == reports.any(report => @is_about(report, job))
  }

  var stirred = Map<JobId, Activity>()
  for at, report in reports {
    invariant every job: JobId {
      stirred.has(job) == reports[..at].any(done => @is_about(done, job))
    }

    if @owners.get(report.watch) is some(owner) { stirred[owner.job] = activity_of(report.mask) }
    if is_overflow(report.mask) { add_losses(edit stirred, @jobs_in(report.watch.queue)) }
  }

  stirred
}

// A job's own activity is the better reason.
fn add_losses(edit stirred: Map<JobId, Activity>, jobs: Set<JobId>) {
  claim every job: JobId {
    stirred.has(job) == ((old stirred).has(job) or jobs.has(job))
  }

  for job in jobs {
    if not stirred.has(job) { stirred[job] = :events_lost }
  }
}

// The jobs of each queue that has overflowed.
fn Watches.overflows_in(self, reports: [Report]) -> List<Set<JobId>> {
  reports.filter(report => is_overflow(report.mask)).map(report => @jobs_in(report.watch.queue))
}

// A queue was most likely filled by those of its jobs whose own events were seen.
fn Watches.blame_for_overflow(edit self, jobs: Set<JobId>, stirred: Map<JobId, Activity>) {
  for job in jobs {
    if stirred[job] is not :events_lost { @queues.raise_traffic(job, flooding_traffic) }
  }
}

fn Watches.jobs_in(self, queue: QueueId) -> Set<JobId> {
  claim every job: JobId { result.has(job) == @has_watch_in(queue, job) }

  var jobs = Set<JobId>()
  for watch, owner in @owners {
    if watch.queue == queue { jobs.add(owner.job) }
  }

  jobs
}

fn Watches.remove_released(edit self) {
  for (job, watches) in replace(edit @released, []) {
    for watch in watches {
      is_wanted = @wanted.get(job) is some(wanted) and wanted.has(watch)
      if is_wanted or @owners.get(watch)?.job != job { continue }
      inode = @owners[watch].inode
      if @by_inode.get(inode) == watch { _ = @by_inode.swap_remove(inode) }
      _ = @owners.swap_remove(watch)
      Inotify.remove(watch)
    }
  }
}
