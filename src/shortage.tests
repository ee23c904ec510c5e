import ./jobs { Location, Survey }

const usual = Policy {
  mark_after: 72h,
  hold_after: 48h,
  delete_after: 48h,
  min_idle: 1h,
  min_stay: 10m,
}

fn job(id: JobId, bytes: Int, idle: Duration, is_pinned: Bool = false) -> Job {
  var made = Job(id, Location { place: :scratch, name: "job" }, Moment.epoch())
  made.record_survey(Survey { bytes, fingerprint: 1, is_pinned }, Moment.epoch())
  made.elapse(idle)
  made
}

fn chosen_ids(jobs: [Job], shortfall: Int, stuck: Set<JobId> = Set()) -> List<JobId> {
  made = plan(candidates(jobs, usual, stuck), shortfall)
  made.ranked[..made.chosen].map(candidate => candidate.id)
}

test "size and idleness both count, and only as many are chosen as are needed" {
  jobs = [job(1, 100, 2h), job(2, 10, 30h), job(3, 50, 2h)]
  expect chosen_ids(jobs, 0) == []
  expect chosen_ids(jobs, 10) == [2]
  expect chosen_ids(jobs, 11) == [2, 1]
  expect chosen_ids(jobs, 1000) == [2, 1, 3]
  expect plan(candidates(jobs, usual, Set()), 1000).uncovered == 840
}

test "a job isn't chosen if it's pinned, recently used, out of sight or would free nothing" {
  var blind = job(4, 100, 9h)
  blind.lose_sight(:blind("denied"))
  jobs = [job(1, 100, 9h, is_pinned: true), job(2, 100, 59m), job(3, 0, 9h), blind]
  expect chosen_ids(jobs, 1000) == []
}

test "a job that's waiting out its stage still covers the shortfall" {
  var marked = job(1, 100, 9h)
  marked.mark()
  expect chosen_ids([job(2, 100, 2h), marked], 100) == [1]
}

test "a stuck job doesn't shield the others" {
  expect chosen_ids([job(1, 100, 9h), job(2, 100, 2h)], 100, Set.of([1])) == [1, 2]
}

test "ties, no jobs, and the largest sizes and times" {
  expect chosen_ids([job(1, 10, 2h), job(2, 20, 1h)], 5) == [1]
  expect chosen_ids([], 5) == []
  most = Int.max_value()
  expect chosen_ids([job(1, most, 1h), job(2, most, forever)], most) == [2]
}
