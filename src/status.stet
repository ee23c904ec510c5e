// The table that `janitor status` prints.
import unicode
import ./area
import ./census { Found }
import ./jobs { Job, Location }
import ./ledger { Ledger }
import ./policy { Policy }
import ./report

pub fn describe(records: Ledger) -> Text { format(records.saved_at, rows_of(records)) }

// The same table, with only these jobs' rows.
pub fn describe_only(jobs: [Found], records: Ledger?) -> Text {
  unseen = jobs.filter(job => job.record is none).map(job => unseen_row(job.location))
  saved = records else return format(Clock.now(), unseen)
  format(
    saved.saved_at,
    rows_of(Ledger { ..saved, jobs: jobs.filter_map(job => job.record) }) + unseen,
  )
}

fn format(as_of: Moment, rows: List<List<Text>>) -> Text {
  heading: List<List<Text>> = [["JOB", "STAGE", "SIZE", "IDLE", "LAST ACTIVITY", "NEXT"]]
  listing = unicode.format_table(heading + rows, [:left, :left, :right, :right])
  "As of {report.timestamp(as_of)}:\n{listing}"
}

fn rows_of(records: Ledger) -> List<List<Text>> {
  var rows = List<List<Text>>()
  hurried = Set.of(records.hurried)
  for job in records.jobs.sorted_by(each_job => each_job.name) {
    rows.push([
      area.path_of(job.location),
      job.stage.name,
      if job.survey is some(survey) { report.size(survey.bytes) } else { "-" },
      report.span(job.idle),
      "{report.timestamp(job.last_active_at)} {job.last_activity.description()}",
      outlook(job, records.policy, hurried.has(job.id)),
    ])
  }

  rows
}

// The janitor makes a job active when it finds one that it has no record of.
fn unseen_row(location: Location) -> List<Text> {
  [area.path_of(location), "active", "-", "0s", "-", "not seen yet"]
}

fn outlook(job: Job, rules: Policy, was_chosen: Bool) -> Text {
  if job.keeping.left is some(left) {
    return "{if job.is_pinned() { "pinned, and " } else { "" }}kept for {report.span(left)}"
  }

  if job.is_pinned() { return "pinned" }
  match job.sight {
    :blind(reason) => "can't be watched: {reason}"
    :awaiting_survey => "in use"
    :watched => {
      is_hurried = was_chosen and rules.is_eligible(job)  // It may have been used since.
      left = if is_hurried { rules.hurried_time_left(job) } else { rules.time_left(job) }
      why = if is_hurried { ", as space is short" } else { "" }
      step = report.next_step(job.stage)
      if left > 0s { "{step} in {report.span(left)}{why}" } else { "due to be {step}{why}" }
    }
  }
}
