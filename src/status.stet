// The table that `janitor status` prints.
import unicode
import ./area
import ./jobs { Job }
import ./ledger { Ledger }
import ./policy { Policy }
import ./report

pub fn describe(records: Ledger) -> Text {
  var rows: List<List<Text>> = [["JOB", "STAGE", "SIZE", "IDLE", "LAST ACTIVITY", "NEXT"]]
  hurried = Set.of(records.hurried)
  for job in records.jobs.sorted_by(each_job => each_job.name) {
    rows.push([
      "{area.prefix_of(job.location.place)}{job.location.name}",
      job.stage.name,
      if job.survey is some(survey) { report.size(survey.bytes) } else { "-" },
      report.span(job.idle),
      "{report.timestamp(job.last_active_at)} {job.last_activity.description()}",
      outlook(job, records.policy, hurried.has(job.id)),
    ])
  }

  listing = unicode.format_table(rows, [:left, :left, :right, :right])
  "As of {report.timestamp(records.saved_at)}:\n{listing}"
}

fn outlook(job: Job, rules: Policy, was_chosen: Bool) -> Text {
  if job.is_pinned() { return "pinned" }
  match job.sight {
    :blind(reason) => "can't be watched: {reason}"
    :awaiting_survey => "in use"
    :watched => {
      is_hurried = was_chosen and rules.is_eligible(job)  // It may have been used since.
      left = if is_hurried { rules.hurried_time_left(job) } else { rules.time_left(job) }
      why = if is_hurried { ", as space is short" } else { "" }
      step = report.next_step(job.stage)
      if left > 0s { "{step} in {report.span(left)}{why}" } else { "due to be {step}{why}" }
    }
  }
}
