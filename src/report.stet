// What the janitor tells its operator. Decisions go to standard output, and problems to the log.
import system
import time

pub fn timestamp(moment: Moment) -> Text { time.format(Moment.from_seconds(moment.seconds())) }

pub fn announce(message: LogLine) {
  Console.line("{system.unquoted_line(timestamp(Clock.now()))} {message}")
}

// Logs a problem once, for as long as it comes up in every round.
pub type Complaints { this_round: Set<Text>, last_round: Set<Text> }

pub fn Complaints.new() -> Complaints { Complaints { this_round: Set(), last_round: Set() } }

pub fn Complaints.add(edit self, problem: Str) {
  if not @this_round.has(problem) and not @last_round.has(problem) {
    Log.line("janitor: {system.unquoted_line(problem)}")
  }

  @this_round.add(problem)
}

pub fn Complaints.start_round(edit self) { @last_round = replace(edit @this_round, Set()) }
