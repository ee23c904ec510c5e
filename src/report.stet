// What the janitor tells its operator. Decisions go to standard output, and problems to the log.
import io
import printf
import system
import tasks
import time
import unicode
import ./jobs { Job, Stage }
import ./shortage { Plan }

pub fn size(bytes: Int) -> Text { printf.format_size(bytes, :binary) }

// Gives a length of time in its two largest units, rounded down.
pub fn span(length: Duration) -> Text {
  if length >= 24h { return "{length / 24h}d{length / 1h % 24}h" }
  if length >= 1h { return "{length / 1h}h{length / 1m % 60}m" }
  if length >= 1m { "{length / 1m}m{length / 1s % 60}s" } else { "{length}" }
}

test span {
  0s        => "0s"
  1.5s      => "1.5s"
  119s      => "1m59s"
  1h        => "1h0m"
  77h + 59m => "3d5h"
}

// A name as the table of `status` spells it, with no control characters.
pub fn as_shown(name: Str) -> Text { unicode.format_table([[Text(name)]], []).trim_suffix("\n") }

pub table next_step(stage: Stage) -> LogLine {
  :active => "marked"
  :marked => "held"
  :held   => "deleted"
}

pub fn summary(job: Job) -> LogLine {
  survey = job.survey else panic("a job is surveyed before each step")
  system.unquoted_line("{size(survey.bytes)}, idle for {span(job.idle)}")
}

// This goes after the job's summary. `rank` counts from zero.
pub fn explain_choice(plan: Plan, rank: Size, shortfall: Int) -> LogLine {
  var words = "; space is short by {size(shortfall)}, and it ranks {rank + 1} of "
    + "{plan.ranked.size} eligible by size times idleness"
  if rank > 0 {
    covered = plan.ranked[..rank].sum(candidate => candidate.expected_bytes())
    words.add(", and those above it free only {size(covered)}")
  }

  system.unquoted_line(words)
}

pub fn keep_news(name: Str, left: Duration?) -> LogLine {
  time = left else return "released {name}: its keep is over"
  "kept {name}: for {system.unquoted_line(span(time))}"
}

pub fn space_news(available: Int, shortfall: Int) -> LogLine {
  state = if shortfall > 0 { "short by {size(shortfall)}" } else { "no longer short" }
  system.unquoted_line("space is {state}: {size(available)} is free")
}

pub fn timestamp(moment: Moment) -> Text { time.Timestamp.of(moment).format_fixed(0) }

pub fn dated(message: LogLine) -> LogLine {
  "{system.unquoted_line(timestamp(Clock.now()))} {message}"
}

pub fn announce(message: LogLine) { print(dated(message)) }

// The output may be on the disk that's full. Console would drop every line after the first that
// failed, so each is written by itself, and one that fails goes to the log.
pub fn print(line: LogLine) {
  tasks.uncanceled(forever, () => io.write_stdout("{line}\n")) catch e {
    // A print to a closed pipe stops the janitor, as it does any program.
    if e.reason is :closed { Console.line(line) } else { Log.line(line) }
  }
}

pub fn log_problem(problem: Str) { Log.line("janitor: {system.unquoted_line(problem)}") }

// Logs a problem once, for as long as it comes up in every round.
pub type Complaints { this_round: Set<Text>, last_round: Set<Text> }

pub fn Complaints.new() -> Complaints { Complaints { this_round: Set(), last_round: Set() } }

pub fn Complaints.add(edit self, problem: Str) {
  if not @this_round.has(problem) and not @last_round.has(problem) { log_problem(problem) }
  @this_round.add(problem)
}

pub fn Complaints.start_round(edit self) { @last_round = replace(edit @this_round, Set()) }
