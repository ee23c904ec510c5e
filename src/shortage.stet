// Which jobs to hurry when space is short.
import ./jobs { Job, JobId }
import ./policy { Policy }

pub data Candidate {
  id: JobId,
  bytes: Int,
  idle: Duration,
  is_stuck: Bool,  // Its last step failed.
}

// Size times idleness, so a folder that's half as large has to be idle twice as long to tie.
pub fn Candidate.weight(self) -> i128 {
  claim result == @bytes * @idle.micros()

  i128(@bytes) * i128(@idle.micros())
}

// A job that's stuck is tried again, but mustn't keep the others from being chosen.
pub fn Candidate.expected_bytes(self) -> Int {
  if @is_stuck { 0 } else { @bytes }
}

// Lists the eligible jobs that would free some space. That includes those that can't take their
// next step yet, or each round of their wait would choose more jobs for the same shortfall.
pub fn candidates(jobs: [Job], policy: Policy, stuck: Set<JobId>) -> List<Candidate> {
  claim every candidate in result {
    any job in jobs {
      is_worth_hurrying(job, policy) and stands_for(candidate, job, stuck)
    }
  }

  claim every job in jobs {
    if is_worth_hurrying(job, policy) {
      any candidate in result { stands_for(candidate, job, stuck) }
    }
  }

  jobs.filter_map(job => {
    survey = try job.survey
    if not policy.is_eligible(job) or survey.bytes == 0 { return none }
    Candidate { id: job.id, bytes: survey.bytes, idle: job.idle, is_stuck: stuck.has(job.id) }
  })
}

spec fn is_worth_hurrying(job: Job, policy: Policy) -> Bool {
  job.sight is :watched
    and job.idle >= policy.min_idle
    and job.keeping.left is none
    and job.survey is some(survey)
    and not survey.is_pinned
    and survey.bytes > 0
}

spec fn stands_for(candidate: Candidate, job: Job, stuck: Set<JobId>) -> Bool {
  candidate.id == job.id
    and job.survey?.bytes == candidate.bytes
    and candidate.idle == job.idle
    and candidate.is_stuck == stuck.has(job.id)
}

pub data Plan {
  ranked: List<Candidate>,  // the heaviest first
  chosen: Size,             // how many of those to hurry
  uncovered: Int,           // what would still be missing once they're deleted
}

pub fn plan(take ranked: List<Candidate>, shortfall: Int) -> Plan {
  require shortfall >= 0
  claim is_permutation(result.ranked, old ranked) and result.chosen <= result.ranked.size

  // No job is passed over for a lighter one.
  claim every i in 0..result.chosen {
    every j in i..result.ranked.size { result.ranked[i].weight() >= result.ranked[j].weight() }
  }

  // No job is chosen once those before it cover the shortfall.
  claim every i in 0..result.chosen { expected_total(result.ranked[..i]) < shortfall }

  // It only stops short if there's no job left to choose.
  claim expected_total(result.ranked[..result.chosen]) >= shortfall
    or result.chosen == result.ranked.size

  ranked.sort_by(candidate => -candidate.weight())
  var chosen: Size = 0, uncovered = shortfall
  while uncovered > 0 and chosen < ranked.size {
    invariant uncovered == shortfall - expected_total(ranked[..chosen])

    uncovered -= ranked[chosen].expected_bytes()
    chosen += 1
  }

  Plan { ranked, chosen, uncovered: max(uncovered, 0) }
}

spec fn expected_total(candidates: [Candidate]) -> Int {
  candidates.sum(candidate => if candidate.is_stuck { 0 } else { candidate.bytes })
}
