// Draws what happens in a scratch area, and checks every round of the janitor against a model of
// the rules. The model shares no code with the policy or the plan.
import file_details
import io
import system { FakeDisk, FakeLog, FakeStdout }
import unix { FakeProcess, FileInfo }
import ./creations { note_creation, record_creations_of }
import ./fakes { BindMounts, Event, FakeInotify, FakeProcfs, inode_of, space_in_notes }
import ./inotify { Inotify }
import ./jobs { Job }
import ./keeper
import ./ledger { Ledger }
import ./outcomes { announcements, saved_ledger }
import ./policy { Policy }
import ./procfs { Procfs }
import ./scenes { Setup, wait, while_running }
import ./status

with Fs, Disk, FileInfo, FileControl = FakeDisk.new(),
  Inotify = FakeInotify {},
  Procfs = FakeProcfs.new(),
  Process = FakeProcess.new(),
  Log = FakeLog.new(),
  Stdout, Console = FakeStdout.new()

const round = 1s
const block = 4096
const min_free = 1 << 20

const rules = Policy {
  mark_after: 9s,
  hold_after: 5s,
  delete_after: 7s,
  min_idle: 3s,
  min_stay: 2s,
}

// The time that a job owes in a stage and in all, and the step that it takes next.
table Phase | stay: Duration | total: Duration | hurried_stay: Duration | step: Str {
  active    | 9s             | 9s              | 0s                     | "marked"
  marked    | 5s             | 14s             | 2s                     | "held"
  held      | 7s             | 21s             | 2s                     | "deleted"
  deleted   | forever        | forever         | forever                | ""
}

// Each folder takes a block, and holds one file, which may have a hard link outside the area.
data Folder {
  inode: Int,
  file_blocks: Int,
  has_pin: Bool = false,
  link: Text? = none,
  has_process: Bool = false,   // Its id is the folder's inode number.
  keep: Duration? = none,      // the whole time of the keep whose file it has
  is_keep_news: Bool = false,  // That was made or moved here, and hasn't counted for this job yet.
  promised: Duration = 0s,     // what's left of that keep, in whichever job the folder is
}

fn Folder.own_file_blocks(self) -> Int {
  if @link is none { @file_blocks } else { 0 }
}

data Modeled {
  name: Text,
  folders: List<Folder>,  // its top, and then the folders in that
  phase: Phase = :active,
  in_phase: Duration = 0s,
  unused: Duration = 0s,       // how long the janitor has run since the job was last used
  idle: Duration = 0s,         // the part of that which the janitor has counted
  was_relinked: Bool = false,  // since it was last used
  // It has changed with no event, and the ledger doesn't show that yet.
  is_size_news: Bool = false,
  kept: Duration? = none,
}

fn Modeled.id(self) -> Int { @folders[0].inode }
fn Modeled.blocks(self) -> Int { @folders.sum(folder => folder.own_file_blocks() + 1) }
fn Modeled.weight(self) -> Int { @blocks() * @idle.ms() }
fn Modeled.is_spared(self) -> Bool { @kept is not none or @folders.any(folder => folder.has_pin) }

fn Modeled.first_process(self) -> Int? {
  @folders.filter(folder => folder.has_process).map(folder => folder.inode).min()
}

fn Modeled.is_eligible(self) -> Bool {
  @phase is not :deleted and not @is_spared() and @idle >= rules.min_idle
}

// Where one of its folders should be.
fn Modeled.path(self, index: Int = 0) -> Path {
  var top: Path = "scratch/{@name}"
  if @phase is :held {
    spare: Path = "scratch/.janitor/holding/{@name}~{@id()}"
    top = if io.exists(spare) { spare } else { "scratch/.janitor/holding/{@name}" }
  }

  if index == 0 { top } else { "{top}/{@folders[index].inode}" }
}

data World { jobs: List<Modeled> = [], missing_blocks: Int = 0, expected_lines: List<Text> = [] }

fn make_folder(path: Path, file_blocks: Int) -> Folder {
  io.make_folders(path)
  io.save("{path}/file", List.filled(file_blocks * block, 'x'))
  inode = inode_of(path)
  note_creation(inode)
  Folder { inode, file_blocks }
}

fn World.add_job(edit self, name: Str, file_blocks: Int) {
  folders = [make_folder("scratch/{name}", 1), make_folder("inner", file_blocks)]
  job = Modeled { name, folders }
  io.rename("inner", job.path(1))
  @jobs.push(job)
}

fn World.remove_job(edit self, at: Int) {
  job = @jobs.remove(at)
  io.remove_tree(job.path())
  for folder in job.folders { Inotify.end_watch(folder.inode) }
}

fn World.find_in_scratch(self, name: Str) -> Int? {
  @jobs.find_where(job => job.name == name and job.phase is not :held)
}

fn World.restart_clock(edit self, at: Int) {
  is_name_taken = @jobs[at].phase is :held and @find_in_scratch(@jobs[at].name) is not none
  edit job = @jobs[at]
  if is_name_taken { job.name = "{job.name}~{job.id()}" }
  job = Modeled { name: job.name, folders: job.folders, kept: job.kept }
}

fn World.use_folder(edit self, at: Int, index: Int, event: Event) {
  Inotify.emit(@jobs[at].folders[index].inode, event)
  @restart_clock(at)
}

// Takes a job's last folder from the model, and the job with it if that's its top.
fn World.detach_folder(edit self, at: Int) {
  if @jobs[at].folders.size == 1 {
    _ = @jobs.remove(at)
  } else {
    Inotify.emit(@jobs[at].id(), :removed)
    _ = @jobs[at].folders.pop()
  }
}

// If two held jobs of one name come back at once, the first in the ledger gets the name.
fn World.restart_clocks(edit self, ids: [Int]) {
  for id, _ in saved_jobs() {
    if ids.has(id) and @jobs.find_where(job => job.id() == id) is some(at) { @restart_clock(at) }
  }
}

type Name = a | b | c | d
type Which = first | second | third | fourth

table Amount | blocks: Int {
  nothing    | 0
  small      | 2
  medium     | 7
  large      | 15
  huge       | 40
}

table Length | time: Duration {
  brief      | 2s
  long       | 11s
}

type Step =
  | pause
  | long_pause
  | set_shortfall(Amount)
  | make(Name, Amount)  // This replaces a job of that name, unless it's held.
  | change(Which, Change)

type Change =
  | open
  | toggle_pin
  | toggle_link
  | toggle_process
  | keep(Length)
  | rename(Name)  // For a held job, this is a rescue by hand.
  | move_folder_into(Which)
  | move_folder_to_top(Name)

fn World.toggle_link(edit self, at: Int, index: Int) {
  file: Path = "{@jobs[at].path(index)}/file"
  edit folder = @jobs[at].folders[index]
  if folder.link.take() is some(name) { return io.remove("links/{name}") }

  io.make_folders("links")
  name = "{inode_of(file)}"
  file_details.make_hard_link(file, "links/{name}")
  folder.link = name
}

fn World.keep(edit self, at: Int, time: Duration) {
  // Without this, a kept folder couldn't be told from the next one to get its inode number.
  record_creations_of(@jobs[at].id())
  typed = io.real_path(@jobs[at].path()).trim_prefix("/here/scratch/")
  _ = keeper.keep("scratch", typed, time) catch keeper.Refusal(e) { panic("it was refused: {e}") }
  for edit folder in @jobs[at].folders { folder.promised = 0s }
  edit top = @jobs[at].folders[0]
  (top.keep, top.is_keep_news, top.promised) = (time, true, time)
  @use_folder(at, 0, :created)
}

fn World.change(edit self, at: Int, change: Change, is_running: Bool) {
  job = copy @jobs[at]
  last = job.folders.size - 1
  match change {
    :open => if is_running { @use_folder(at, last, :opened) }  // It leaves no trace.
    :toggle_pin => {
      pin: Path = "{job.path(last)}/.janitor-pin"
      if job.folders[last].has_pin { io.remove(pin) } else { io.save(pin, "") }
      @jobs[at].folders[last].has_pin = not job.folders[last].has_pin
      @use_folder(at, last, :created)
    }
    // A link that comes and goes between two walks may count as use, so one change has to do.
    :toggle_link => if not job.was_relinked {
      @toggle_link(at, last)
      (@jobs[at].was_relinked, @jobs[at].is_size_news) = (true, true)
    }
    :toggle_process => {
      Folder { inode, has_process, .. } = job.folders[last]
      if has_process {
        Procfs.end(inode)
      } else {
        Procfs.enter(inode, io.Folder.open_to_read(job.path(last)))
      }

      @jobs[at].folders[last].has_process = not has_process
    }
    :keep(length) => @keep(at, length.time)
    :rename(name) => if @find_in_scratch(name.name) is none {
      io.rename(job.path(), "scratch/{name}")
      @jobs[at] = Modeled { name: name.name, folders: job.folders, kept: job.kept }
    }
    :move_folder_into(which) => {
      to = Int(which) % @jobs.size
      if to == at { return }
      @jobs[to].folders.push(Folder { ..job.folders[last], is_keep_news: true })
      io.rename(job.path(last), @jobs[to].path(@jobs[to].folders.size - 1))
      receiver = @jobs[to].id()
      Inotify.emit(receiver, :moved_in)
      @detach_folder(at)
      @restart_clocks([job.id(), receiver])
    }
    :move_folder_to_top(name) => if @find_in_scratch(name.name) is none {
      io.rename(job.path(last), "scratch/{name}")

      // A job's top is only being renamed.
      folder = Folder { ..job.folders[last], is_keep_news: last > 0 }
      @jobs.push(Modeled {
        name: name.name,
        folders: [folder],
        kept: if last == 0 { job.kept } else { none },
      })

      @detach_folder(at)
      @restart_clocks([job.id()])
    }
  }
}

// Returns how many rounds go by before the next step.
fn World.take_step(edit self, step: Step, is_running: Bool) -> Int {
  match step {
    :pause => return 3
    :long_pause => return 7
    :set_shortfall(amount) => @missing_blocks = amount.blocks
    :make(name, amount) => {
      if @find_in_scratch(name.name) is some(at) { @remove_job(at) }
      @add_job(name.name, amount.blocks)
    }
    :change(which, change) => if not @jobs.is_empty() {
      @change(Int(which) % @jobs.size, change, is_running)
    }
  }

  1
}

// The half block keeps the ledger's own size from mattering.
fn World.set_free_space(self) {
  Fs.free_bytes = min_free - @missing_blocks * block + block / 2 - space_in_notes()
}

fn World.advance(edit self, at: Int, why: Str) {
  edit job = @jobs[at]
  size = "{job.blocks() * block / 1024}.0 KiB"
  @expected_lines.push("{job.phase.step} {job.name}: {size}, idle for {job.idle}{why}")
  (job.phase, job.in_phase) = (Phase.all[Int(job.phase) + 1], 0s)

  // On the fake disk, only files take up free space.
  if job.phase is :deleted {
    @missing_blocks -= job.folders.sum(folder => folder.own_file_blocks())
  }
}

// A job is chosen if the heavier ones don't cover the shortfall. Returns none if that depends on a
// tie, which the rules leave open.
fn World.is_chosen(self, job: Modeled) -> Bool? {
  rivals = @jobs.filter(other => other.is_eligible() and other.id() != job.id())
  heavier = rivals.filter(other => other.weight() > job.weight()).sum(other => other.blocks())
  tied = rivals.filter(other => other.weight() == job.weight()).sum(other => other.blocks())
  if not job.is_eligible() or heavier >= @missing_blocks { return false }
  if heavier + tied < @missing_blocks { true } else { none }
}

fn saved_jobs() -> Map<Int, Job> { Map.of(saved_ledger().jobs, job => (job.id, job)) }

// Checks that the status says when a job's next step will come, if nothing changes.
fn Modeled.check_status(self, is_chosen: Bool) {
  var left = max(@phase.stay - @in_phase, @phase.total - @idle)
  if is_chosen { left = min(left, @phase.hurried_stay - @in_phase) }
  why = if is_chosen { ", as space is short" } else { "" }
  records = saved_ledger()
  row = status.describe(Ledger { ..records, jobs: records.jobs.filter(job => job.id == @id()) })
  expect row.ends_with("  {@phase.step} in {left}{why}\n")
}

fn Modeled.pass_keeps(edit self, elapsed: Duration, record: Job) {
  for edit folder in @folders { folder.promised -= elapsed }
  if @kept is some(left) { @kept = left - elapsed }
  if @folders[0].is_keep_news and @folders[0].keep is some(time) {
    @start_keep(time)
  } else if @kept is some(left) and left <= 0s {
    @start_keep(none)
  }

  // The rules leave open when a keep that was moved in is found, but it counts only once.
  @folders[0].is_keep_news = false
  for index, folder in copy @folders {
    if folder.is_keep_news and folder.keep == record.keeping.left and folder.keep != @kept {
      expect folder.keep is some(time) and time > (@kept else 0s)
      @start_keep(folder.keep)
      @folders[index].is_keep_news = false
    }
  }

  expect record.keeping.left == @kept
  if record.sight is :watched {
    expect @folders.all(folder => folder.promised <= (@kept else 0s))
  }
}

// Both ends of a keep restart the clock.
fn Modeled.start_keep(edit self, time: Duration?) {
  (@kept, @idle, @in_phase, @unused) = (time, 0s, 0s, round)
}

// The janitor removes a keep's file when it's over, which the kernel would report.
fn World.notice_removed_keeps(edit self) {
  for at, job in copy @jobs {
    for index, folder in job.folders {
      has_file = io.list_names(job.path(index)).any(name => name.starts_with(".janitor-keep"))
      if folder.keep is none or has_file { continue }
      expect folder.promised <= 0s
      @jobs[at].folders[index].keep = none
      if index > 0 { @use_folder(at, index, :removed) }
    }
  }
}

// Takes the round that the janitor has just taken, and compares the two.
fn World.check_round(edit self, elapsed: Duration) {
  saved = saved_jobs()
  @restart_clocks(@jobs.filter(job => job.first_process() is not none).map(job => job.id()))
  for edit job in @jobs {
    job.in_phase += elapsed
    job.unused += elapsed
    if job.first_process() is some(process) {
      job.unused = round
      expect saved.get(job.id()) is some(record) and record.idle == 0s
      expect saved[job.id()].last_activity.description() == "process {process} (sleep) is in it"
    }

    // After the round in which a job was used, its clock may wait two more for a walk.
    is_starting = elapsed > 0s and job.idle == 0s and job.unused <= round * 3
    if job.unused > round and not (is_starting and saved[job.id()].idle == 0s) {
      job.idle += elapsed
    }

    if saved.get(job.id()) is some(record) { job.pass_keeps(elapsed, record) }
  }

  for at, job in copy @jobs {
    is_due = job.in_phase >= job.phase.stay and job.idle >= job.phase.total
    if is_due and not job.is_spared() { @advance(at, "") }
  }

  // While a size is news, the janitor may put a step off, but never takes one that isn't called
  // for.
  may_put_off = @jobs.any(job => job.is_size_news)
  choices = @jobs.map(job => {
    choice = @is_chosen(job)
    if may_put_off and choice == true { none } else { choice }
  })

  for at, job in copy @jobs {
    is_chosen = choices[at] else (saved.get(job.id())?.stage.name != job.phase.name)
    if is_chosen and job.in_phase >= job.phase.hurried_stay { @advance(at, "; space is short") }
  }

  for at, job in @jobs {
    is_aging = job.phase is not :deleted and job.idle > 0s and not job.is_spared()

    // If this round has ended the shortage, the janitor may not have measured that yet.
    is_settled = choices[at] == false or (choices[at] == true and @missing_blocks > 0)
    if is_aging and is_settled and not may_put_off { job.check_status(choices[at] == true) }
  }

  @jobs.retain(job => job.phase is not :deleted)
  for edit job in @jobs {
    if saved.get(job.id())?.survey?.bytes == job.blocks() * block { job.is_size_news = false }
  }

  expect saved.map((id, job) => "{id} {job.name} {job.stage} {job.idle}").sorted()
    == @jobs.map(job => "{job.id()} {job.name} {job.phase} {job.idle}").sorted()
  @notice_removed_keeps()
}

fn World.check_disk(self) {
  for job in @jobs {
    for index, folder in job.folders {
      expect inode_of(job.path(index)) == folder.inode
      expect io.stat("{job.path(index)}/file")?.size == folder.file_blocks * block
    }
  }

  held = @jobs.count(job => job.phase is :held)
  expect io.list_names("scratch").count(name => name != ".janitor") == @jobs.size
  for name in io.list_names("scratch/.janitor/holding") { expect io.exists("scratch/{name}.held") }
  expect io.list_names("scratch/.janitor/holding").size == held
  expect io.list_names("scratch/.janitor/trash") == []
}

type Steps = List<Step> where it.size <= 10
data Run { while_stopped: Step, steps: Steps }
type Runs = List<Run> where 1 <= it.size <= 3

// This starts half a round behind the janitor.
fn World.follow(edit self, steps: [Step]) {
  for edit job in @jobs { job.unused = max(job.unused, round) }
  @check_round(0s)
  for step in steps {
    for _ in 0..@take_step(step, true) {
      @set_free_space()
      wait(round)
      @check_round(round)
    }

    @check_disk()
  }
}

// Returns the steps that were announced, without their times or the details of a shortage.
fn check_runs(runs: [Run]) -> List<Text> {
  with FileInfo = BindMounts {} { follow_runs(runs) }
}

fn follow_runs(runs: [Run]) -> List<Text> {
  var world = World {}
  for (name, file_blocks) in [("a", 1), ("b", 9), ("c", 4)] { world.add_job(name, file_blocks) }
  for run in runs {
    _ = world.take_step(run.while_stopped, false)
    world.set_free_space()
    while_running(() => world.follow(run.steps), Setup { rules, min_free, interval: round })
    wait(1000h)
  }

  lines = announcements().filter_map(announced => {
    line = announced.replace(`"`, "")
    if not line.contains(", idle for ") { return none }
    Text(try line.cut_text(" by ").0.cut(' ').1)
  })

  expect lines.sorted() == world.expected_lines.sorted()
  lines
}

// How far the jobs have got before the drawn steps begin, which alone would seldom see one held.
table Start | long_pauses: Int {
  active    | 0
  eligible  | 1
  held      | 2
}

test "every round of any drawn runs follows the rules" (start: Start, runs: Runs) {
  set_time_limit(120s)
  aging = Run { while_stopped: :pause, steps: List.filled(start.long_pauses, :long_pause) }
  _ = check_runs([aging] + runs)
}

type LinkStep = pause | toggle_link(Which) | set_shortfall(Amount)
type LinkSteps = List<LinkStep> where it.size <= 7

test "a shortage goes by what jobs would free now, as hard links come and go" (
  linked_at_first: Which,
  shortfall: Amount,
  steps: LinkSteps,
) {
  set_time_limit(120s)
  opening: Steps = [:change(linked_at_first, :open), :pause, :set_shortfall(shortfall)]
  drawn = steps.map(step => match step {
    :pause => Step.pause
    :toggle_link(which) => Step.change(which, :toggle_link)
    :set_shortfall(amount) => Step.set_shortfall(amount)
  })

  _ = check_runs([
    Run { while_stopped: :change(linked_at_first, :toggle_link), steps: opening + drawn },
  ])
}

type ProcessStep = pause | long_pause | toggle_process(Which) | set_shortfall(Amount)
type ProcessSteps = List<ProcessStep> where it.size <= 8

test "a job's clock is at zero while a process is in it, and only then" (
  start: Start,
  while_stopped: Which,
  steps: ProcessSteps,
) {
  set_time_limit(120s)
  drawn = steps.map(step => match step {
    :pause => Step.pause
    :long_pause => Step.long_pause
    :toggle_process(which) => Step.change(which, :toggle_process)
    :set_shortfall(amount) => Step.set_shortfall(amount)
  })

  _ = check_runs([
    Run { while_stopped: :pause, steps: List.filled(start.long_pauses, :long_pause) },
    Run { while_stopped: :change(while_stopped, :toggle_process), steps: drawn },
  ])
}

type KeepStep =
  | pause
  | long_pause
  | keep(Which, Length)
  | merge(Which, Which)
  | split(Which)
  | toggle_process(Which)
  | set_shortfall(Amount)

type KeepSteps = List<KeepStep> where it.size <= 8

fn as_step(step: KeepStep) -> Step {
  match step {
    :pause => :pause
    :long_pause => :long_pause
    :keep(which, length) => :change(which, :keep(length))
    :merge(which, other) => :change(which, :move_folder_into(other))
    :split(which) => :change(which, :move_folder_to_top(:d))
    :toggle_process(which) => :change(which, :toggle_process)
    :set_shortfall(amount) => :set_shortfall(amount)
  }
}

test "no job takes a step during a keep, wherever that goes, and each has its whole life after" (
  start: Start,
  first: KeepSteps,
  while_stopped: KeepStep,
  second: KeepSteps,
) {
  set_time_limit(120s)

  // Only a job that's just its top can be moved whole.
  strip = Step.change(:first, :move_folder_into(:second))
  _ = check_runs([
    Run { while_stopped: :pause, steps: [] },
    Run { while_stopped: strip, steps: List.filled(start.long_pauses, :long_pause) },
    Run { while_stopped: :change(:first, :keep(:long)), steps: first.map(step => as_step(step)) },
    Run { while_stopped: as_step(while_stopped), steps: second.map(step => as_step(step)) },
  ])
}

test "a shortage that ends leaves the job that it hurried its whole life" {
  steps: Steps = [:pause, :pause, :set_shortfall(:nothing), :long_pause, :long_pause]
  lines = check_runs([Run { while_stopped: :set_shortfall(:medium), steps }])
  expect lines.filter(line => line.contains(" b:") or line.contains("short")) == [
    "marked b: 48.0 KiB, idle for 3s; space is short",
    "held b: 48.0 KiB, idle for 5s; space is short",
    "deleted b: 48.0 KiB, idle for 21s",
  ]
}

test "a folder that's moved between jobs keeps its new job alive, and not its old one" {
  (move, open) = (Step.change(:first, :move_folder_into(:second)), Step.change(:second, :open))
  steps: Steps = [move, :long_pause, open, :long_pause, open, :long_pause, open]
  lines = check_runs([Run { while_stopped: :pause, steps }])
  expect lines.has("deleted a: 8.0 KiB, idle for 21s")
    and not lines.any(line => line.contains(" b:"))
}

test "a job that's made under a held one's name has a life of its own" {
  steps: Steps = [
    :long_pause,
    :long_pause,
    :make(:a, :medium),
    :long_pause,
    :long_pause,
    :long_pause,
  ]
  lines = check_runs([Run { while_stopped: :pause, steps }])
  expect lines.filter(line => line.starts_with("deleted a"))
    == ["deleted a: 16.0 KiB, idle for 21s", "deleted a: 40.0 KiB, idle for 21s"]
}

test "a keep doesn't pass to a namesake that gets its job's inode number" {
  (keep, remake) = (Step.change(:third, :keep(:long)), Step.make(:c, :large))
  aging = List.filled(4, Step.long_pause)
  runs: Runs = if each(false, true) {
    [Run { while_stopped: keep, steps: [remake] + aging }]
  } else {
    [Run { while_stopped: keep, steps: [] }, Run { while_stopped: remake, steps: aging }]
  }

  expect check_runs(runs).has("deleted c: 72.0 KiB, idle for 21s")
}
