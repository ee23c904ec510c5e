import cli
import io
import sockets
import system
import ./area { Area }
import ./explain
import ./history { History }
import ./inotify { Inotify }
import ./janitor { Janitor }
import ./jobs { Job }
import ./keep_attributes
import ./keep_files
import ./keep_store
import ./keeper
import ./ledger
import ./notes { Notes }
import ./policy { Policy, Wait }
import ./procfs { Procfs }
import ./report
import ./shortage
import ./space { MinFree }
import ./status
import ./surveys
import ./watches { Watches }

// A job is only marked, held or condemned just after the policy has allowed that very step.
claim before Job.mark(job) {
  last Policy.allows(_, judged, _) returned true and judged == job
}

claim before Job.hold(job) {
  last Policy.allows(_, judged, _) returned true and judged.id == job.id and judged.stage is :marked
}

claim before Area.condemn(_, id, _) {
  last Policy.allows(_, judged, _) returned true and judged.id == id and judged.stage is :held
}

// There's one way to each step and walk, so the claims of these functions cover them all.
claim never uses Job.mark except [Janitor.advance]
claim never uses Job.hold except [Janitor.advance]
claim never uses Janitor.advance except [Janitor.do_round]
claim never uses Janitor.condemn except [Janitor.advance]
claim never uses Janitor.seal except [Janitor.condemn]
claim never uses Area.condemn except [Janitor.seal]
claim never uses surveys.survey except [Janitor.survey]
claim never uses Notes.leave except [Janitor.advance]

// A kept job takes no step, and it's only released once its time has been spent in sleeps.
claim before Job.mark(job) { job.keeping.left is none }
claim before Job.hold(job) { job.keeping.left is none }

claim before Area.condemn(_, _, _) {
  last Policy.allows(_, judged, _) returned _ and judged.keeping.left is none
}

claim before Job.release(job, _) { job.keeping.left is some(left) and left <= 0s }
claim never uses Job.spend_keep except [Janitor.listen]

// No event is read and then dropped, since these two claim to apply all that they read.
claim never uses Inotify.collect except [Watches.collect]
claim never uses Watches.collect except [Janitor.notice]

// A job gets the full waits of the command line, unless space is short and the plan chose it.
claim before Job.mark(job) { has_had_its_time(job) }
claim before Job.hold(job) { has_had_its_time(job) }

claim before Area.condemn(_, _, _) {
  last Policy.allows(_, judged, _) returned _ and has_had_its_time(judged)
}

spec fn has_had_its_time(job: Job) -> Bool {
  last cli.read<Command> returned :run(_, options)
    and (has_waited_in_full(job, options) or (is_chosen(job) and has_had_notice(job, options)))
}

spec fn has_waited_in_full(job: Job, options: Run) -> Bool {
  match job.stage {
    :active => job.idle >= options.mark_after
    :marked =>
      job.in_stage >= options.hold_after and job.idle >= options.mark_after + options.hold_after
    :held => job.in_stage >= options.delete_after
      and job.idle >= options.mark_after + options.hold_after + options.delete_after
  }
}

spec fn has_had_notice(job: Job, options: Run) -> Bool {
  job.idle >= options.min_idle and (job.stage is :active or job.in_stage >= options.min_stay)
}

spec fn is_chosen(job: Job) -> Bool {
  last MinFree.shortfall returned missing
    and missing > 0
    and last shortage.plan returned plan
    and any rank in 0..plan.chosen { plan.ranked.get(rank)?.id == job.id }
}

// A plan is made for the listed candidates, and for what the disk would lack of --min-free if it
// had no notes.
claim never uses shortage.candidates except [Janitor.plan]

claim before shortage.plan(ranked, missing) {
  last shortage.candidates returned listed
    and listed == ranked
    and last MinFree.shortfall returned measured
    and measured == missing
}

claim before MinFree.shortfall(wanted, disk) {
  last cli.read<Command> returned :run(_, options)
    and options.min_free == wanted
    and last Area.space returned measured
    and last Notes.bytes returned in_notes
    and disk.total == measured.total
    and disk.available == measured.available + in_notes
}

// Only what was found condemned is erased, and nothing else deletes a tree.
claim before Area.erase(_, name) { last Area.list_condemned returned names and names.has(name) }

claim never uses files except [
  files.read,
  io.Folder.open_to_edit,
  Inotify,
  Procfs,
  Area.open,
  Area.move,
  Area.erase,
  History.flush,
  Notes.leave,
  Notes.remove,
  keep_attributes.set,
  keep_store.end_both_copies,
  keep_files.make,
  keep_files.remove_file_copies,
  ledger.save,
  ledger.discard,
]

// Retires the idle job folders of a scratch area.
type Command =
  | run(scratch: cli.File, Run)                     // watch the area and clean it, until stopped
  | status(scratch: cli.File)                       // list the jobs, and what will happen to each
  | keep(scratch: cli.File, job: Text, time: Wait)  // spare a job for a while, as in 14d
  | explain(scratch: cli.File, name: Text)          // tell what has happened to the jobs of a name

data Run {
  mark_after: Wait = 72h,  // mark a folder that has been idle this long
  hold_after: Wait = 48h,  // move it to the holding area this long after that
  delete_after: Wait = 48h,  // delete it this long after that
  min_free: MinFree = :percent(10),  // space is short below this, as in 50G or 10%
  min_idle: Wait = 6h,  // when space is short, spare folders that are less idle than this
  min_stay: Wait = 15m,  // when space is short, the least time spent marked, and then held
  interval: Wait = 1m,  // the time between rounds of decisions
}

Command is cli.Cli
Run is cli.Cli { min_free as "--min-free SIZE" }

fn run(scratch: Path, options: Run) -> u8 {
  Run { mark_after, hold_after, delete_after, min_free, min_idle, min_stay, interval } = options
  rules = Policy { mark_after, hold_after, delete_after, min_idle, min_stay }
  (exit_code, _) = sockets.until_signal([:int, :term, :hup], 10s, () => {
    {
      var running = Janitor.start(scratch, rules, min_free)
      running.run(interval)
    } catch e {
      return io.report(1, "janitor: can't look after {scratch.display()}: {e}")
    }

    0
  })

  exit_code
}

fn print_status(scratch: Path) -> u8 {
  records = ledger.load(io.Folder.open_to_read(scratch).subfolder(area.home_name))
    else return io.report(1, "janitor: there are no records for {scratch.display()} yet")
  io.write_stdout(status.describe(records))
  0
}

fn keep_job(scratch: Path, job: Str, time: Wait) -> u8 {
  kept = keeper.keep(scratch, job, time) catch e {
    return io.report(1, "janitor: can't keep {job}: {e}")
  }

  Console.line(system.unquoted_line("kept {kept.name} for {report.span(time)}"))
  for path in kept.held_namesakes {
    report.log_problem("to keep the held job of that name, use {report.as_shown(path)}")
  }

  if kept.copies is :file_only(e) {
    report.log_problem(
      "this keep is lost if its file is removed before a janitor has seen it, as by git clean, "
        + "because it can't be put in an extended attribute: {e}"
    )
  }

  0
}

fn print_explanation(scratch: Path, name: Str) -> u8 {
  answer = explain.describe(scratch, name.trim_suffix("/"))
    else return io.report(1, "janitor: nothing is known of {system.unquoted_line(name)}")
  io.write_stdout(answer)
  0
}

fn main() -> u8 {
  command = cli.read<Command>("janitor") catch e { return cli.report(e) }
  match command {
    :run(scratch, options) => run(scratch.path(), options)
    :status(scratch) => print_status(scratch.path()) catch e { io.report(1, "janitor: {e}") }
    :keep(scratch, job, time) => keep_job(scratch.path(), job, time)
    :explain(scratch, name) => print_explanation(scratch.path(), name) catch e {
      io.report(1, "janitor: {e}")
    }
  }
}
