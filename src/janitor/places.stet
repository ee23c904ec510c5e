// Keeps track of where each job's folder is, and moves it to where it belongs.
part of janitor

// Brings the records into line with the folders that exist.
fn Janitor.find_jobs(edit self) {
  var found = @list_folders()

  // A listing can miss a folder that's renamed meanwhile, and a keep has to follow it.
  if @jobs.any((id, job) => job.is_kept() and not found.has(id)) { found = @list_folders() }

  for id in @jobs.keys() {
    if found.has(id) { continue }

    // It may have been moved into a job that's in use, and only a walk of that finds its keep.
    if @jobs[id].is_kept() { @busy.clear() }
    @forget(id)
  }

  for id, location in found {
    edit job = @jobs.get_or_insert(id, Job(id, location, Clock.now()))
    if job.location != location {
      job.relocate(location)
      @stir(id, :moved)
    }
  }
}

fn Janitor.list_folders(edit self) -> Map<JobId, Location> {
  @area.list(e => @complaints.add("can't tell whether this is a job: {e}"))
}

fn Janitor.forget(edit self, id: JobId) {
  _ = @jobs.swap_remove(id)
  _ = @stuck.swap_remove(id)
  _ = @unlisted.swap_remove(id)
  @watches.forget(id)
}

fn Janitor.move(edit self, id: JobId, place: Place) {
  claim if succeeds { @jobs[id].location.place == place }

  edit job = @jobs[id]
  if job.location.place != place { job.relocate(@area.move(id, job.location, place, job.name)) }
}

// Only a held job belongs outside the scratch area.
fn Janitor.bring_back_revived(edit self) {
  claim every id, before in old @jobs { @jobs.get(id) is some(job) and is_only_moved(job, before) }

  for id in @jobs.keys() {
    if @jobs[id].stage is :held or @jobs[id].location.place is :scratch { continue }
    name = copy @jobs[id].name
    from = copy @jobs[id].location

    // A job that's named like a note has the better right to that name.
    if notes.subject_of(name) is some(other) {
      @remove_note(Location { place: :holding, name: other })
    }

    @move(id, :scratch) catch e {
      @complain("can't move {name} back: {e}")
      continue
    }

    @remove_note(from)
    new_name = copy @jobs[id].name
    if new_name == name {
      @tell([name], "moved {name} back")
    } else {
      @tell([name, new_name], "moved {name} back as {new_name}, because its name was taken")
    }
  }
}

// For use before each of many walks or steps, where going through all the jobs would be slow. Only
// activity revives a job, and it's moved back before that activity is saved.
fn Janitor.bring_back_newly_revived(edit self) {
  if @has_unsaved_activity { @bring_back_revived() }
}

spec fn is_only_moved(job: Job, before: Job) -> Bool {
  job.sight == before.sight and job.survey == before.survey and job.keeping == before.keeping
}

// A held job that couldn't be condemned mustn't wait in the trash, where its owner can't reach it.
fn Janitor.return_undeleted(edit self) {
  for id in @jobs.keys() {
    if @jobs[id].stage is not :held { continue }
    @move(id, :holding) catch e {
      @complain("can't move {@jobs[id].name} out of the trash: {e}")
    }
  }
}
