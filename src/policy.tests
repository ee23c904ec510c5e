import ./jobs { Location, Survey }
import ./keep_files
import ./keeps { Findings, FoundKeep, Keep, Stamp }

const policy = Policy {
  mark_after: 72h,
  hold_after: 48h,
  delete_after: 24h,
  min_idle: 6h,
  min_stay: 10m,
}

fn watched_job(is_pinned: Bool = false) -> Job {
  var job = Job(7, Location { place: :scratch, name: "build" }, Moment.epoch())
  job.record_survey(Survey { bytes: 4096, fingerprint: 1, is_pinned }, Moment.epoch())
  job
}

fn expect_wait(edit job: Job, reason: Reason, wait: Duration) {
  job.elapse(wait - 1us)
  expect not policy.allows(job, reason)
  job.elapse(1us)
  expect policy.allows(job, reason)
}

test "each stage lasts its own time" {
  var job = watched_job()
  expect_wait(edit job, :age, 72h)
  job.mark()
  expect_wait(edit job, :age, 48h)
  job.hold()
  expect_wait(edit job, :age, 24h)
}

test "a shortage shortens each stage, and skips none" {
  var job = watched_job()
  expect_wait(edit job, :shortage, 6h)
  job.mark()
  expect_wait(edit job, :shortage, 10m)
  job.hold()
  expect_wait(edit job, :shortage, 10m)
}

test "a job that's marked late still gets its whole warning" {
  var job = watched_job()
  job.elapse(10_000h)
  job.mark()
  expect_wait(edit job, :age, 48h)
}

test "a pinned job never advances" {
  var job = watched_job(is_pinned: true)
  job.elapse(10_000h)
  expect not policy.allows(job, each(Reason.all))
}

test "a held job that turns out to be pinned is active again" {
  var job = watched_job()
  job.mark()
  job.hold()
  job.record_survey(Survey { bytes: 4096, fingerprint: 1, is_pinned: true }, Moment.epoch())
  expect job.stage == :active
}

test "a job that a passing shortage hurried still lives its whole time" {
  var job = watched_job()
  job.elapse(6h)
  job.mark()
  job.elapse(10m)
  job.hold()
  expect_wait(edit job, :age, 72h + 48h + 24h - job.idle)
}

test "a kept job is active, never advances, and has its whole life when it's released" {
  var job = watched_job()
  job.mark()
  job.hold()
  keep = Keep { serial: 1, time: 10_000h, token: 1, folder: Stamp {} }
  job.take_up(
    Findings { own: [FoundKeep { path: keep_files.name_of(keep), keep }] },
    Moment.epoch(),
  )
  survey = Survey { bytes: 4096, fingerprint: 1, is_pinned: false }
  job.record_survey(survey, Moment.epoch())
  job.elapse(10_000h)
  job.spend_keep(10_000h)
  expect job.stage == :active and not policy.allows(job, each(Reason.all))
  job.release(Moment.epoch())
  job.record_survey(survey, Moment.epoch())
  expect_wait(edit job, :age, 72h)
}
