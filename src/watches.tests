import file_details
import io
import system { FakeDisk }
import ./fakes { FakeInotify, inode_of }

with Inotify = FakeInotify {}, Fs, Disk, FileInfo, FileControl = FakeDisk.new()

fn watch(edit watches: Watches, job: JobId, name: Str) {
  io.make_folders("./{name}")
  watches.add(job, name, file_details.metadata("./{name}", false) else panic("it was just made"))
}

test activity_of {
  0x20   => :opened
  0x1    => :opened
  0x12a  => :written
  0x80   => :moved_in
  0x200  => :altered
  0x8000 => :altered
}

test "an event in any of a job's folders stirs that job alone" {
  var watches = Watches()
  for (job, name) in [(1, "a"), (1, "b"), (2, "c")] { watch(edit watches, job, name) }
  Inotify.emit(inode_of("b"), :opened)
  expect watches.collect() == News { stirred: Map.of_pairs([(1, Activity.opened)]) }
  expect watches.collect() == News {}
  Inotify.flood(inode_of("c"), none)
  expect watches.collect() == News { stirred: Map.of_pairs([(2, Activity.events_lost)]) }
}

test "a released watch reports its last events, and ends unless it was added again" {
  var watches = Watches()
  for name in ["kept", "gone"] { watch(edit watches, 1, name) }
  Inotify.emit(inode_of("gone"), :written)
  watches.release(1)
  watch(edit watches, 1, "kept")
  expect watches.collect().stirred.has(1)
  expect Inotify.watched.map(left => left.number) == [inode_of("kept")]
}

test "a folder that has moved to another job only stirs that, whether or not its old job goes" {
  Inotify.max_queues = each(1, 2)
  var watches = Watches()
  for job in [1, 2] { watch(edit watches, job, "moved") }
  if each(false, true) { watches.release(1) }
  _ = watches.collect()
  Inotify.emit(inode_of("moved"), :opened)
  expect watches.collect().stirred.keys() == [2]
}

type Owner = Int where 1 <= it <= 3
type Name = a | b | c
type Step = add(Owner, Name) | release(Owner) | forget(Owner) | flood(Name) | collect
type Steps = List<Step> where it.size <= 30

fn Watches.expect_fields_to_agree(self) {
  expect Set.of(@owners.keys()) == Inotify.watched
  for id, owner in @owners {
    is_released = @released.any(((job, ids)) => job == owner.job and ids.has(id))
    expect is_released or (@wanted.get(owner.job) is some(ids) and ids.has(id))
  }

  for inode, id in @by_inode { expect @owners.get(id)?.inode == inode }
  for job, _ in @wanted { expect @queues.queue_of(job) < Inotify.queue_count }
}

test "the fields agree, however folders and jobs come and go" (steps: Steps) {
  Inotify.max_queues = 2
  for name in Name.all { io.make_folders("./{name}") }
  var watches = Watches()
  for step in steps {
    match step {
      :add(job, name) => watch(edit watches, job, name.name)
      :release(job) => watches.release(job)
      :forget(job) => watches.forget(job)
      :flood(name) => Inotify.flood(inode_of("./{name}"), :opened)
      :collect => _ = watches.collect()
    }

    watches.expect_fields_to_agree()
  }
}
