import ./jobs { Survey }
import ./keep_files
import ./keeps { Findings, FoundKeep, Keep, Stamp }

const noon = Moment.from_seconds(1_799_236_800)

fn job_named(name: Str, is_pinned: Bool = false) -> Job {
  var job = Job(1, Location { place: :scratch, name }, noon)
  job.record_survey(Survey { bytes: 3 << 29, fingerprint: 1, is_pinned }, noon)
  job.elapse(75h)
  job
}

test "each job has a row that says what comes next" {
  var held = job_named("held"), busy = job_named("busy\n"), blind = job_named("blind")
  held.mark()
  held.hold()
  held.relocate(Location { place: :holding, name: "held" })
  held.elapse(2h)
  busy.stir(:opened, noon)
  blind.lose_sight(:blind("denied"))
  jobs = [held, busy, blind, job_named("pinned", is_pinned: true), job_named("due")]
  rules = Policy { mark_after: 72h, hold_after: 48h, delete_after: 48h, min_idle: 6h, min_stay: 1m }
  expect describe(Ledger { saved_at: noon + 77h, policy: rules, jobs }) == """
    As of 2027-01-09T17:00:00Z:
    JOB                    STAGE      SIZE  IDLE  LAST ACTIVITY                           NEXT
    blind                  active  1.5 GiB  3d3h  2027-01-06T12:00:00Z first seen         can't be watched: denied
    busy�                  active        -    0s  2027-01-06T12:00:00Z a file was opened  in use
    due                    active  1.5 GiB  3d3h  2027-01-06T12:00:00Z first seen         due to be marked
    .janitor/holding/held  held    1.5 GiB  3d5h  2027-01-06T12:00:00Z first seen         deleted in 3d19h
    pinned                 active  1.5 GiB  3d3h  2027-01-06T12:00:00Z first seen         pinned

    """
}

test "a kept job's row says what's left, whether or not it's in use or pinned" {
  var job = job_named("kept")
  keep = Keep { serial: 1, time: 14 * 24h, token: 1, folder: Stamp {} }
  job.take_up(Findings { own: [FoundKeep { path: keep_files.name_of(keep), keep }] }, noon)
  job.spend_keep(1s)
  rules = Policy { mark_after: 1s, hold_after: 1s, delete_after: 1s, min_idle: 1s, min_stay: 1s }
  expect outlook(job, rules, true) == "kept for 13d23h"
  job.record_survey(Survey { bytes: 1, fingerprint: 1, is_pinned: true }, noon)
  expect outlook(job, rules, true) == "pinned, and kept for 13d23h"
}
