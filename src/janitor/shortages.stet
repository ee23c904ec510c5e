// Hurries jobs through their steps while space is short. shortage.stet chooses them.
part of janitor

fn Janitor.relieve_shortage(edit self) {
  shortfall = @measure_shortfall()
  if shortfall == 0 { return }

  // Walks are slow, so they're left out while the plan is only waiting.
  if not @is_waiting(@plan(shortfall)) { @resize_sharers() }

  plan = @plan(shortfall)
  @hurried = plan.ranked[..plan.chosen].map(candidate => candidate.id)
  if plan.uncovered > 0 {
    @complain("space is short by more than the eligible folders hold")
  }

  for rank, candidate in plan.ranked[..plan.chosen] {
    if not @policy.allows(@jobs[candidate.id], :shortage) { continue }

    // Sizes are estimates, and a deletion takes time, in which others may free space too.
    if @measure_shortfall() == 0 { return }
    @advance(candidate.id, :shortage, report.explain_choice(plan, rank, shortfall))
  }
}

fn Janitor.plan(self, shortfall: Int) -> Plan {
  // No job is left out of the ranking.
  claim before shortage.candidates(all_jobs, rules, stuck) {
    all_jobs == @jobs.values() and rules == @policy and identical(stuck, @stuck)
  }

  shortage.plan(shortage.candidates(@jobs.values(), @policy, @stuck), shortfall)
}

// Whether a plan covers its shortfall, and has no step to take yet.
fn Janitor.is_waiting(self, plan: Plan) -> Bool {
  chosen = plan.ranked[..plan.chosen]
  plan.uncovered == 0 and not chosen.any(candidate => @policy.may_hurry(@jobs[candidate.id]))
}

// A job that has grown unseen would be passed over. One that has shrunk is found out by the last
// look before its step.
fn Janitor.resize_sharers(edit self) {
  for id in @jobs.keys() {
    if @policy.is_eligible(@jobs[id]) and @jobs[id].may_have_grown() { @survey(id) }
  }
}

fn Janitor.measure_shortfall(edit self) -> Int {
  // Otherwise the notes of the jobs that a shortage holds would have it choose more.
  disk = @area.space().with_freed(@notes.bytes())
  shortfall = @min_free.shortfall(disk)
  if @is_short != (shortfall > 0) { announce(report.space_news(disk.available, shortfall)) }
  @is_short = shortfall > 0
  if not @is_short { @hurried.clear() }
  shortfall
}
