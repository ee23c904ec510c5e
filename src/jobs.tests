const noon = Moment.from_seconds(1_800_000_000)
const plain = Survey { bytes: 4096, fingerprint: 1, is_pinned: false }

fn watched_for(span: Duration) -> Job {
  var job = Job(7, Location { place: :scratch, name: "build" }, noon)
  job.record_survey(plain, noon)
  job.elapse(span)
  job
}

test "a folder doesn't age before its first survey" {
  var job = Job(7, Location { place: :scratch, name: "build" }, noon)
  job.elapse(1h)
  expect job.idle == 0s
}

test "activity restarts the clock, and is recorded" {
  var job = watched_for(5h)
  expect job.idle == 5h
  job.stir(:opened, noon + 5h)
  expect job.idle == 0s and job.last_activity == :opened and job.last_active_at == noon + 5h
}

test "the clock pauses while the folder is out of sight" {
  var job = watched_for(5h)
  job.lose_sight(each(Sight.awaiting_survey, Sight.blind("denied")))
  job.elapse(100h)
  job.record_survey(plain, noon + 105h)
  job.elapse(1h)
  expect job.idle == 6h
}

test "files that changed out of sight restart the clock" {
  var job = watched_for(5h)
  job.lose_sight(:awaiting_survey)
  job.record_survey(Survey { ..plain, fingerprint: 2 }, noon + 6h)
  expect job.idle == 0s and job.last_activity == :left_traces
}

test "a ledger from before change times were kept doesn't restart the clock" {
  var job = watched_for(5h)
  job.record_survey(Survey { ..plain, change_times: 1 }, noon + 6h)
  expect job.idle == 5h
  job.record_survey(Survey { ..plain, change_times: 2 }, noon + 7h)
  expect job.idle == 0s
}
