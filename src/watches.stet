// Keeps track of which job each watched folder belongs to, and turns events into activity.
import system
import unix
import ./inotify { Inotify, WatchId }
import ./jobs { Activity, JobId }

// These are from <sys/inotify.h>.
const in_access: u32 = 0x1
const in_modify: u32 = 0x2
const in_close_write: u32 = 0x8
const in_open: u32 = 0x20
const in_moved_to: u32 = 0x80
const in_queue_overflow: u32 = 0x4000

// Every event is activity of some kind, including the end of a watch.
fn activity_of(mask: u32) -> Activity {
  if (mask & (in_modify | in_close_write)) != 0 { return :written }
  if (mask & in_moved_to) != 0 { return :moved_in }
  if (mask & (in_open | in_access)) != 0 { :opened } else { :altered }
}

pub type Watches {
  owners: Map<WatchId, JobId>,
  by_job: Map<JobId, Set<WatchId>>,
  released: List<(JobId, Set<WatchId>)>,
}

pub data News { stirred: Map<JobId, Activity> = Map(), were_events_lost: Bool = false }

pub fn Watches.new() -> Watches { Watches { owners: Map(), by_job: Map(), released: [] } }

// Watches one folder of a job. One that was moved from another job changes its owner.
pub fn Watches.add(edit self, job: JobId, path: Str, folder: unix.Metadata) {
  watch = Inotify.add(system.raw_name_bytes(path), folder.device, folder.inode)
  @owners[watch] = job
  @by_job.get_or_insert(job, Set()).add(watch)
}

pub fn Watches.has(self, job: JobId) -> Bool { @by_job.has(job) }

// Gives up a job's watches, apart from any that are added again before the next `collect`. They
// last until then, so that no event is lost.
pub fn Watches.release(edit self, job: JobId) {
  if @by_job.swap_remove(job) is some(watches) { @released.push((job, watches)) }
}

pub fn Watches.collect(edit self) -> News {
  // Every event reaches the job that owned its watch, and an overflow is never missed.
  claim Inotify.collect called
  claim every Inotify.collect returned reports {
    every report in reports {
      (if (old @owners).get(report.watch) is some(job) { result.stirred.has(job) })
        and (if (report.mask & 0x4000) != 0 { result.were_events_lost })
    }
  }

  var news = News {}
  for report in Inotify.collect() {
    if (report.mask & in_queue_overflow) != 0 { news.were_events_lost = true }
    if @owners.get(report.watch) is some(job) { news.stirred[job] = activity_of(report.mask) }
  }

  for (job, watches) in replace(edit @released, []) {
    for watch in watches {
      is_wanted = @by_job.get(job) is some(wanted) and wanted.has(watch)
      if is_wanted or @owners.get(watch) != job { continue }
      _ = @owners.swap_remove(watch)
      Inotify.remove(watch)
    }
  }

  news
}
