// Takes up keeps, and releases the jobs whose keeps are over.
part of janitor

// Takes up the new keeps, and releases the jobs whose keeps are over. This can't wait for a walk,
// which a job that's in use never gets.
fn Janitor.update_keeps(edit self) {
  var changed = List<JobId>()
  for id in @jobs.keys() {
    may_have_news = @unlisted.has(id) or not @watches.has(id)
    if not may_have_news and not @jobs[id].keeping.is_over() { continue }

    // If its top can't be listed, the walk before any step fails too, and says why.
    found = keep_store.find_own(@open_top(id)) catch _ { none }
    var has_new_keep = false
    if found is some(findings) {
      _ = @unlisted.swap_remove(id)
      has_new_keep = @take_up(id, findings)
      @clear_ended_keeps(id, findings)
    }

    if has_new_keep {
      changed.push(id)
    } else if @jobs[id].keeping.is_over() {
      @notice()  // Or the removal of the keep's file would seem to be later use.
      @jobs[id].release(Clock.now())
      changed.push(id)
    }
  }

  @tell_of_keeps(changed)
}

// Returns true if the job has a new keep.
fn Janitor.take_up(edit self, id: JobId, found: Findings) -> Bool {
  claim result == ((old @jobs)[id].keeping.new_time(found) is not none)
  claim @jobs.get(id) is some(job)
    and if job.may_retire() { (old @jobs)[id].may_retire() and not result }

  is_new = @jobs[id].keeping.new_time(found) is not none
  if is_new { @stir(id, :kept) }
  @jobs[id].take_up(found, Clock.now())
  is_new
}

// Once a job has no time left, this takes the keeps that were found in it off the disk. They would
// start again from there if the records were lost.
fn Janitor.clear_ended_keeps(edit self, id: JobId, found: Findings) {
  claim identical(@jobs, old @jobs)

  if @jobs[id].is_kept() and not @jobs[id].keeping.is_over() { return }
  ended = found.own + (found.moved_in else @jobs[id].survey?.keeps.moved_in else [])
  if ended.is_empty() { return }
  keep_store.end_both_copies(@open_top(id), ended) catch e {
    @complain("can't remove a keep that's over: {e}")
  }
}

fn Janitor.open_top(self, id: JobId) -> io.Folder {
  location = @jobs[id].location
  area.open_job(@area.folder(location.place), location.name, id)
}

// Announces that these jobs are kept or released. That's saved first, or a kill could repeat it.
fn Janitor.tell_of_keeps(edit self, ids: [JobId]) {
  claim every id, before in old @jobs { @jobs.get(id) is some(job) and is_only_moved(job, before) }

  if ids.is_empty() { return }
  @bring_back_revived()
  @save()
  for id in ids {
    name = copy @jobs[id].name
    @tell([name], report.keep_news(name, @jobs[id].keeping.left))
  }
}
