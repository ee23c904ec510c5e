// When a job may go on to its next stage.
import ./jobs { Job }

pub type Wait = Duration where it > 0s, "has to be longer than zero"

pub data Policy {
  mark_after: Wait,
  hold_after: Wait,
  delete_after: Wait,
  min_idle: Wait,  // When space is short, this stands in for mark_after,
  min_stay: Wait,  // and this for the other two.
}

// How much longer a job stays in its stage when there's enough space. It owes both the stage's own
// time and the total up to there, so a shortage that has passed doesn't shorten its life.
pub fn Policy.time_left(self, job: Job) -> Duration {
  (stay, total) = match job.stage {
    :active => (@mark_after, @mark_after)
    :marked => (@hold_after, @mark_after + @hold_after)
    :held => (@delete_after, @mark_after + @hold_after + @delete_after)
  }

  max(stay - job.in_stage, total - job.idle)
}

pub fn Policy.is_due(self, job: Job) -> Bool {
  claim result
    == (job.may_retire() and match job.stage {
      :active => job.in_stage >= @mark_after
      :marked => job.in_stage >= @hold_after and job.idle >= @mark_after + @hold_after
      :held =>
        job.in_stage >= @delete_after and job.idle >= @mark_after + @hold_after + @delete_after
    })

  job.may_retire() and @time_left(job) <= 0s
}

// Whether a shortage of space may choose this job.
pub fn Policy.is_eligible(self, job: Job) -> Bool { job.may_retire() and job.idle >= @min_idle }

// Whether a job that a shortage has chosen may take its next step now.
pub fn Policy.may_hurry(self, job: Job) -> Bool {
  @is_eligible(job) and (job.stage is :active or job.in_stage >= @min_stay)
}

// How much longer an eligible job stays in its stage while a shortage has chosen it.
pub fn Policy.hurried_time_left(self, job: Job) -> Duration {
  claim if @is_eligible(job) {
    (result <= 0s) == (@allows(job, :age) or @allows(job, :shortage))
  }

  if job.stage is :active { 0s } else { min(@min_stay - job.in_stage, @time_left(job)) }
}

pub type Reason = age | shortage

pub fn Policy.allows(self, job: Job, reason: Reason) -> Bool {
  // Whatever the reason, nothing happens to a folder that's pinned, out of sight or just used.
  claim if result {
    job.survey is some(survey) and not survey.is_pinned and job.sight is :watched and job.idle > 0s
  }

  // Nor to one that's kept.
  claim if result { job.keeping.left is none }

  // Its owner has always had time to react to the last step.
  claim if result and job.stage is :active { job.idle >= min(@mark_after, @min_idle) }
  claim if result and job.stage is :marked { job.in_stage >= min(@hold_after, @min_stay) }
  claim if result and job.stage is :held { job.in_stage >= min(@delete_after, @min_stay) }

  // Each reason has its own waits, and no job is kept once they're over.
  claim if reason is :age { result == @is_due(job) }
  claim if reason is :shortage {
    result
      == (job.may_retire()
        and job.idle >= @min_idle
        and (job.stage is :active or job.in_stage >= @min_stay))
  }

  match reason {
    :age => @is_due(job)
    :shortage => @may_hurry(job)
  }
}
