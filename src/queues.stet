// Chooses the kernel's queue for each job's events.
//
// A queue that overflows doesn't say whose events it dropped, so each job has its own while there
// are enough. After that, the jobs that are least likely to fill one share.
import ./inotify { Inotify, QueueId }
import ./jobs { JobId }

// A job's weight stands for how many events a burst of work in it may send.
data Seat { queue: QueueId, weight: Int }

// That of a job which has been seen to fill a queue. It's more than any job has files.
pub const flooding_weight = 1 << 32

pub type Queues {
  seats: Map<JobId, Seat> = Map(),
  loads: List<Int> = [0],  // the weight of each queue's jobs
}

pub fn Queues.new() -> Queues { Queues {} }

pub fn Queues.queue_of(self, job: JobId) -> QueueId { @seats[job].queue }

// Call this before a job is watched afresh. It stays where it is unless that's crowded.
pub fn Queues.seat(edit self, job: JobId) {
  if @seats.has(job) and not @is_crowded(job) { return }

  weight = @seats.get(job)?.weight else 1
  @unseat(job)
  if not @loads.has(0) and Inotify.add_queue() { @loads.push(0) }
  queue = @lightest()
  @seats[job] = Seat { queue, weight }
  @loads[queue] += weight
}

pub fn Queues.unseat(edit self, job: JobId) {
  if @seats.swap_remove(job) is some(seat) { @loads[seat.queue] -= seat.weight }
}

// A job never gets lighter, since a build that has cleaned up is likely to run again.
pub fn Queues.weigh(edit self, job: JobId, weight: Int) {
  edit seat = @seats.get(job) else return
  if weight <= seat.weight { return }
  @loads[seat.queue] += weight - seat.weight
  seat.weight = weight
}

// Whether a job would be much safer in another queue. A move takes a walk, so a small gain won't
// do.
pub fn Queues.is_crowded(self, job: JobId) -> Bool {
  seat = @seats.get(job) else return false
  @loads[seat.queue] - seat.weight > 2 * @loads[@lightest()]
}

fn Queues.lightest(self) -> QueueId {
  @loads.find_min_by(load => load) else panic("there's always a first queue")
}
