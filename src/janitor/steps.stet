// Marks, holds and deletes jobs, and leaves each as it is if a last look shows any use.
part of janitor

// Takes a job to its next stage, if a last look at it doesn't show any use.
fn Janitor.advance(edit self, id: JobId, reason: Reason, explanation: LogLine) {
  // Each step follows a last look at this very job, in the stage before, and the policy allows it
  // for the given reason. The claims in main.stet rest on these.
  claim before Job.mark(job) {
    Janitor.survey(_, id) returned _
      and last Policy.allows(_, judged, _) returned true
      and judged == job
      and job.id == id
      and job.stage is :active
      and (old @policy).allows(job, reason)
  }

  claim before Job.hold(job) {
    Janitor.survey(_, id) returned _
      and last Policy.allows(_, judged, _) returned true
      and judged.id == id
      and judged.stage is :marked
      and job.id == id
      and job.stage is :marked
      and job.location.place is :holding
      and (old @policy).allows(job, reason)
  }

  claim before Area.condemn(_, condemned, _) {
    Janitor.survey(_, id) returned _ and condemned == id and may_condemn(id, old @policy, reason)
  }

  // A note is tried for each job that's held, and only then.
  claim after Job.hold returned _ { Notes.leave called }
  claim before Notes.leave(_, _, _, _) { Job.hold returned _ }

  // A round of many steps can be long, and activity shouldn't go unsaved until its end.
  @bring_back_newly_revived()
  @save_new_activity()

  planned_bytes = @jobs[id].bytes()
  @survey(id)
  job = copy @jobs[id]

  // If a new hard link elsewhere would keep some of its space, the next round has to choose again.
  if reason is :shortage and job.bytes() < planned_bytes { return }
  if tasks.is_canceled() or not @policy.allows(job, reason) { return }

  step = report.next_step(job.stage)
  news: LogLine = "{step} {job.name}: {report.summary(job)}{explanation}"
  _ = @stuck.swap_remove(id)
  match job.stage {
    :active => @mark(id, news)
    :marked => @hold(id, news)
    :held => @delete(id, reason, news)
  } catch e {
    @stuck.add(id)
    @complain("{job.name} can't be {step}: {e}")
  }
}

fn Janitor.mark(edit self, id: JobId, news: LogLine) {
  @jobs[id].mark()
  @tell([@jobs[id].name], news)
}

// Whoever sees the line can already find the note.
fn Janitor.hold(edit self, id: JobId, news: LogLine) {
  @move(id, :holding)
  @jobs[id].hold()
  line = report.dated(news)
  @leave_note(@jobs[id].location.name, line)
  @tell_dated([@jobs[id].name], line)
}

// Whoever sees the line can already find that the note has gone.
fn Janitor.delete(edit self, id: JobId, reason: Reason, news: LogLine) {
  job = copy @jobs[id]
  if not @condemn(id, reason) {
    // It's in the trash now, so moving it back won't find its note.
    if @jobs[id].stage is not :held { @remove_note(job.location) }
    return
  }

  line = report.dated(news)
  @remove_note(job.location)
  @tell_dated([job.name], line)
  @empty_trash()
}

// Nobody else can reach into the trash by a path. So once the folder is there, a look and the
// events so far tell of everyone who got in. Returns false if someone did.
fn Janitor.condemn(edit self, id: JobId, reason: Reason) -> Bool {
  claim before Area.condemn(_, condemned, _) {
    condemned == id and may_condemn(id, old @policy, reason)
  }

  // No activity or pin is recorded between the judging and the condemning. The judged record is the
  // one that the latest events left, and it's still the janitor's own.
  claim before Janitor.seal(sealer, _) {
    last Policy.allows(_, judged, _) returned true
      and sealer.jobs.get(id) == judged
      and last Janitor.notice(noticer) returned _
      and noticer.jobs.get(id) == judged
  }

  claim before Area.condemn(_, _, from) {
    last Policy.allows(_, judged, _) returned true
      and judged.location == from
      and from.place is :trash
  }

  // The events are read once the folder is out of reach.
  claim before Area.condemn(_, _, _) {
    Janitor.move(_, id, :trash) returned _
      and after Janitor.move returned _ { Janitor.notice returned _ }
  }

  // So are the processes, and none of those that were found is in this job.
  claim before Area.condemn(_, _, _) {
    after Janitor.move returned _ { occupants.find returned _ }
      and last occupants.find returned found
      and last Policy.allows(_, judged, _) returned true
      and found.first_in(judged) is none
  }

  @move(id, :trash)
  @look()
  @notice()
  job = copy @jobs[id]
  if job.stage is not :held or not @policy.allows(job, reason) { return false }

  @seal(id)
  @forget(id)
  @notice()  // This ends its watches, or the deletion would flood the queue.
  true
}

// The point of no return. It can't edit the janitor, so a claim about the records as it's called
// still holds when the folder is condemned.
fn Janitor.seal(self, id: JobId) { @area.condemn(id, @jobs[id].location) }

spec fn may_condemn(id: JobId, rules: Policy, reason: Reason) -> Bool {
  last Policy.allows(_, judged, _) returned true
    and judged.id == id
    and judged.stage is :held
    and rules.allows(judged, reason)
}

// What can't be erased stays in the trash, and is tried again in each round.
fn Janitor.empty_trash(edit self) {
  names = @area.list_condemned() catch e { return @complain("can't read the trash: {e}") }
  for name in names {
    {
      @area.erase(name) catch HasMount(_) { @area.reprieve(name) }
    } catch e {
      @complain("can't empty the trash: {e}")
    }
  }
}
