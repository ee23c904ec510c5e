// Leaves and removes the notes of held jobs. A failure here changes no job's record.
part of janitor

// It's only tried once, so a failure is news each time.
fn Janitor.leave_note(edit self, name: Str, held_line: LogLine) {
  claim identical(@jobs, old @jobs)

  @notes.leave(@area, name, "{held_line}") catch e {
    report.log_problem("can't leave a note for {name}: {e}")
  }
}

// A job's name anywhere else may be that of another in the holding area.
fn Janitor.remove_note(edit self, former: Location) {
  claim identical(@jobs, old @jobs)

  if former.place is not :holding { return }
  @notes.remove(@area, former.name) catch e { @complain("can't remove a note: {e}") }
}

// For the jobs that were moved or removed by hand, and the removals that failed or were cut short.
fn Janitor.remove_stray_notes(edit self) {
  claim identical(@jobs, old @jobs)

  names = @notes.take_stock(@area) catch e { return @complain("can't list the notes: {e}") }
  for name in names { @remove_note(Location { place: :holding, name }) }
}
