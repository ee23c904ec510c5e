// Chooses the kernel's queue for each job's events.
//
// A queue that overflows doesn't say whose events it dropped, so each job has its own while there
// are enough. After that, the jobs that are least likely to fill one share.
//
// A job's traffic is a guess at how many events a burst of work in it may send. A queue's traffic
// is the sum of its jobs'.
import ./inotify { Inotify, QueueId }
import ./jobs { JobId }

// That of a job which has been seen to fill a queue. It's more than any job has files.
pub const flooding_traffic = 1 << 32

data Assignment { queue: QueueId, traffic: Int }

pub type Queues {
  by_job: Map<JobId, Assignment> = Map(),
  traffic: List<Int> = [0],  // by queue, for each that's open
}

pub fn Queues.new() -> Queues { Queues {} }

pub fn Queues.queue_of(self, job: JobId) -> QueueId { @by_job[job].queue }

// Call this before a job is watched afresh. It stays where it is unless that's crowded.
pub fn Queues.assign(edit self, job: JobId) {
  if @by_job.has(job) and not @is_crowded(job) { return }

  traffic = @by_job.get(job)?.traffic else 1
  @forget(job)
  if not @traffic.has(0) and Inotify.add_queue() { @traffic.push(0) }
  queue = @quietest()
  @by_job[job] = Assignment { queue, traffic }
  @traffic[queue] += traffic
}

pub fn Queues.forget(edit self, job: JobId) {
  if @by_job.swap_remove(job) is some(assigned) { @traffic[assigned.queue] -= assigned.traffic }
}

// It's never lowered, since a build that has cleaned up is likely to run again.
pub fn Queues.raise_traffic(edit self, job: JobId, traffic: Int) {
  edit assigned = @by_job.get(job) else return
  if traffic <= assigned.traffic { return }
  @traffic[assigned.queue] += traffic - assigned.traffic
  assigned.traffic = traffic
}

// Whether a job would be much safer in another queue. A move takes a walk, so a small gain won't
// do.
pub fn Queues.is_crowded(self, job: JobId) -> Bool {
  assigned = @by_job.get(job) else return false
  @traffic[assigned.queue] - assigned.traffic > 2 * @traffic[@quietest()]
}

fn Queues.quietest(self) -> QueueId {
  @traffic.find_min_by(traffic => traffic) else panic("there's always a first queue")
}
