// Walks a job's folders to watch them, and records what that shows.
part of janitor

// Puts a watch on every folder of the job, and then applies the events that came meanwhile.
fn Janitor.survey(edit self, id: JobId) {
  // A job can't take a step after a walk that failed or found a pin.
  claim if surveys.survey failed _ { not @jobs[id].may_retire() }
  claim every surveys.survey returned found {
    if found.is_pinned { not @jobs[id].may_retire() }
  }

  // Nor after one that found a keep which is new to its record.
  claim every surveys.survey returned found {
    if (old @jobs)[id].keeping.new_time(found.keeps) is not none { not @jobs[id].may_retire() }
  }

  // No walk keeps a job that has already stirred from coming back.
  claim before surveys.survey(_, _, _) {
    if old @has_unsaved_activity { Janitor.bring_back_revived returned _ }
  }

  if tasks.is_canceled() { return }

  // A round of many walks can be long, and a job that has stirred shouldn't wait for its end.
  @bring_back_newly_revived()

  @record_walk(id, @walk(id)) catch e {
    // A mount sends no event, so it may have hidden use since the last walk. One that the janitor
    // may not look at, such as another user's FUSE mount, seems to be an unreadable folder.
    hidden_use: Activity? = match e {
      HasMount(_) => :mounted
      io.Error { reason: :denied, .. } => :unreadable
      else => none
    }

    @record_failed_walk(id, "{e}", hidden_use)
  }

  @notice()
  if @jobs[id].sight is :blind(reason) {
    @complain("can't watch {@jobs[id].name}, so it won't age: {reason}")
  }
}

// Replaces the job's watches with one on each folder that it has now.
fn Janitor.walk(edit self, id: JobId) -> Survey {
  location = @jobs[id].location
  prefix = area.prefix_of(location.place)
  @watches.release(id)
  parent = @area.folder(location.place)
  if parent.stat(location.name)?.inode != id { fail parent.error(location.name, :changed) }
  survey = surveys.survey(parent, location.name, (path, folder) => {
    @watches.add(id, "{prefix}{path}", folder)
  })

  // Another folder's walk would seem to show that this one's keep was a namesake's.
  if survey.keeps.top.inode != id { fail parent.error(location.name, :changed) }
  @watches.record_entries(id, survey.entries)
  survey
}

fn Janitor.record_walk(edit self, id: JobId, survey: Survey) {
  claim @jobs.get(id) is some(job)
    and if job.may_retire() {
      not survey.is_pinned and (old @jobs)[id].keeping.new_time(survey.keeps) is none
    }

  if @jobs[id].is_contradicted_by(survey) { @stir(id, :left_traces) }
  @jobs[id].record_survey(survey, Clock.now())
  has_new_keep = @take_up(id, survey.keeps)
  @clear_ended_keeps(id, survey.keeps)
  if has_new_keep { @tell_of_keeps([id]) }
}

// Stops the job's clock, and also restarts it if the problem may have hidden use.
fn Janitor.record_failed_walk(edit self, id: JobId, problem: Str, hidden_use: Activity?) {
  if hidden_use is some(activity) { @stir(id, activity) }

  // Half a job's watches prove nothing, and other jobs may need them.
  @watches.release(id)
  @jobs[id].lose_sight(if tasks.is_canceled() { :awaiting_survey } else { :blind(problem) })
}
