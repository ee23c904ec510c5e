// Restarts the clocks of the jobs that events or processes show to be in use.
part of janitor

// Applies all the events so far.
fn Janitor.notice(edit self) {
  claim Watches.collect called
  claim every Watches.collect returned news {
    every id, job in @jobs {
      if news.stirred.has(id) { job.is_fresh() }
    }
  }

  // Every other job is left just as it was.
  claim every Watches.collect returned news {
    every id, job in @jobs {
      if not news.stirred.has(id) { (old @jobs).get(id) == job }
    }
  }

  // It loses no record, and only changes one by restarting its clock.
  claim every id: JobId { @jobs.has(id) == (old @jobs).has(id) }
  claim every id, job in @jobs {
    (old @jobs).get(id) == job or (job.is_fresh() and job.sight is not :watched)
  }

  news = @watches.collect()
  if news.has_shared_queue_overflowed {
    @complain("the kernel dropped events, so the clocks of all the jobs in that queue start again")
  }

  for id, activity in news.stirred {
    invariant every other, job in @jobs {
      if news.stirred.has(other) and not _rest.has(other) { job.is_fresh() }
    }

    if not @jobs.has(id) { continue }
    @stir(id, activity)
    @unlisted.add(id)
    @busy.add(id)
  }
}

// Restarts the clock of each job that a process is in. Being busy keeps a job from being walked, so
// its clock stays stopped until a look finds nobody.
fn Janitor.look(edit self) {
  // No job can take a step if a process was found in it, or if none could have been.
  claim every _, job in @jobs {
    if job.may_retire() {
      last occupants.find returned found and found.first_in(job) is none
    }
  }

  // A job that a process was found in starts again, and every other is left just as it was.
  claim every id: JobId { @jobs.has(id) == (old @jobs).has(id) }
  claim every occupants.find returned found {
    every id, before in old @jobs { is_after_look(@jobs[id], before, found.first_in(before)) }
  }

  ids = @jobs.keys()
  found = occupants.find(@area.folder(:scratch)) catch e {
    @complain("can't list the processes, so no job will age or take a step: {e}")
    for at, id in ids {
      invariant every done in ids[..at] { @jobs.get(done) is some(job) and job.sight is :blind(_) }

      @jobs[id].lose_sight(:blind("the processes can't be listed"))
      @busy.add(id)
    }

    return
  }

  for at, id in ids {
    invariant every left in ids[at..] { @jobs.get(left) == (old @jobs).get(left) }
    invariant every done in ids[..at] {
      @jobs.get(done) is some(job)
        and (old @jobs).get(done) is some(before)
        and is_after_look(job, before, found.first_in(before))
    }

    occupant = found.first_in(@jobs[id]) else continue
    @stir(id, :occupied(occupant))
    @busy.add(id)
  }
}

spec fn is_after_look(job: Job, before: Job, occupant: Occupant?) -> Bool {
  if occupant is some(process) {
    job.is_fresh() and job.sight is not :watched and job.last_activity == :occupied(process)
  } else {
    job == before
  }
}

fn Janitor.stir(edit self, id: JobId, activity: Activity) {
  if @jobs[id].survey is not none { @has_unsaved_activity = true }
  if @jobs[id].stage is not :active {
    name = copy @jobs[id].name
    @tell([name], "revived {name}: {activity.description()}")
  }

  @jobs[id].stir(activity, Clock.now())
}
