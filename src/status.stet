// The table that `janitor status` prints.
import unicode
import ./area
import ./jobs { Job }
import ./ledger { Ledger }
import ./policy { Policy }
import ./report

pub fn describe(records: Ledger) -> Text {
  var rows: List<List<Text>> = [["JOB", "STAGE", "SIZE", "IDLE", "LAST ACTIVITY", "NEXT"]]
  for job in records.jobs.sorted_by(each_job => each_job.name) {
    rows.push([
      "{area.prefix_of(job.location.place)}{job.location.name}",
      job.stage.name,
      if job.survey is some(survey) { report.size(survey.bytes) } else { "-" },
      report.span(job.idle),
      "{report.timestamp(job.last_active_at)} {job.last_activity.description}",
      outlook(job, records.policy),
    ])
  }

  listing = unicode.format_table(rows, [:left, :left, :right, :right])
  "As of {report.timestamp(records.saved_at)}:\n{listing}"
}

fn outlook(job: Job, rules: Policy) -> Text {
  if job.is_pinned() { return "pinned" }
  match job.sight {
    :blind(reason) => "can't be watched: {reason}"
    :awaiting_survey => "in use"
    :watched => {
      left = rules.time_left(job)
      step = report.next_step(job.stage)
      if left > 0s { "{step} in {report.span(left)}" } else { "due to be {step}" }
    }
  }
}
