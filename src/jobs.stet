// One job folder's record: where it is, how far it has been retired, and its idle clock.
import bytes { Bytes }
import system
import ./keeps { Findings, Keeping }

// The inode number of a job's top folder, which stays the same when the folder is moved.
pub type JobId = Int

pub type Stage = active | marked | held

pub type Place = scratch | holding | trash
pub data Location { place: Place, name: Text }

// Why a clock was last restarted.
pub type Activity =
  | found
  | opened
  | written
  | moved_in
  | altered
  | moved
  | left_traces
  | events_lost
  | mounted
  | occupied(Occupant)
  | unreadable
  | kept
  | released

// A process that's in a job.
pub data Occupant { id: Int, name: Text }

pub fn Activity.description(self) -> LogLine {
  match self {
    :found => "first seen"
    :opened => "a file was opened"
    :written => "a file was written"
    :moved_in => "something was moved in"
    :altered => "something was added, removed or changed"
    :moved => "the folder was moved"
    :left_traces => "its files show use that wasn't reported"
    :events_lost => "the kernel dropped events"
    :mounted => "something is mounted in it"
    :occupied(process) => "process {process.id} ({system.unquoted_line(process.name)}) is in it"
    :unreadable => "part of it can't be read"
    :kept => "it was kept"
    :released => "its keep ended"
  }
}

// Whether activity anywhere in the folder would be noticed.
pub type Sight =
  | watched
  | awaiting_survey  // It may have subfolders that have no watch yet.
  | blind(Text)      // The last survey failed, for this reason.

// What a walk of the whole folder found, having put a watch on every folder in it.
pub data Survey {
  bytes: Int,        // the space that deleting it would free
  fingerprint: u64,  // differs from the last one if the files were used in between
  is_pinned: Bool,
  shared_files: Int = 0,       // how many of its files have hard links outside it
  change_times: u64? = none,   // a hash of those of all else below its top; none in an old ledger
  deep_files: List<Int> = [],  // the inodes of those whose paths may be too long for /proc to give
  keeps: Findings = Findings {},
  entries: Int = 0,  // how many files and folders it has
} where bytes >= 0

// Making or removing a hard link elsewhere also sets a file's change time, and the janitor does
// that itself by deleting another job. So change times only tell while as many files are shared.
fn Survey.shows_use_since(self, earlier: Survey) -> Bool {
  are_comparable = earlier.change_times is not none and earlier.shared_files == @shared_files
  earlier.fingerprint != @fingerprint or (are_comparable and earlier.change_times != @change_times)
}

pub type Job {
  pub readonly id: JobId,
  pub readonly name: Text,  // its name in the scratch area, which it gets back if it's revived
  pub readonly location: Location,
  pub readonly stage: Stage = :active,
  pub readonly sight: Sight = :awaiting_survey,
  pub readonly idle: Duration = 0s,      // watched time since the last activity
  pub readonly in_stage: Duration = 0s,  // the part of that time spent in this stage
  pub readonly last_activity: Activity = :found,
  pub readonly last_active_at: Moment,  // only for people to read, since the date can jump
  pub readonly survey: Survey? = none,  // none if there has been activity since the last one
  pub readonly keeping: Keeping = Keeping(),
}
  claim 0s <= @in_stage <= @idle
  claim if @sight is :watched { @survey is not none }
  claim if @survey is some(survey) and survey.is_pinned { @stage is :active }
  claim if @keeping.left is not none { @stage is :active }
  claim every method { @idle <= old @idle or old @sight is :watched }
  claim every method { @id == old @id }

  // However a keep ends, the job has its whole life ahead of it.
  claim every method {
    if old @keeping.left is not none and @keeping.left is none { @stage is :active and @idle == 0s }
  }

pub Job is Bytes

// A folder starts with no idle time, however old its files look.
pub fn Job.new(id: JobId, take location: Location, now: Moment) -> Job {
  claim result.is_fresh() and result.sight is not :watched

  Job { id, name: location.name, location, last_active_at: now }
}

pub spec fn Job.is_fresh(self) -> Bool { @stage is :active and @idle == 0s }

pub fn Job.is_pinned(self) -> Bool { @survey is some(survey) and survey.is_pinned }

pub fn Job.is_kept(self) -> Bool { @keeping.left is not none }

// The space that deleting it is known to free.
pub fn Job.bytes(self) -> Int { @survey?.bytes else 0 }

// Its size grows, with no event, when a hard link elsewhere to one of its files goes.
pub fn Job.may_have_grown(self) -> Bool { @survey is some(survey) and survey.shared_files > 0 }

// Restarts the clock. The activity may have made new subfolders, so the clock stays stopped until
// the next survey.
pub fn Job.stir(edit self, activity: Activity, now: Moment) {
  claim @is_fresh() and @sight is not :watched
  claim @last_activity == activity and @last_active_at == now
  claim @keeping == old @keeping

  (@stage, @idle, @in_stage) = (:active, 0s, 0s)
  (@sight, @survey) = (:awaiting_survey, none)
  (@last_activity, @last_active_at) = (activity, now)
}

// Counts a span of time that the janitor spent listening for activity.
pub fn Job.elapse(edit self, span: Duration) {
  require span >= 0s
  claim if @sight is :watched {
    @idle == old @idle + span and @in_stage == old @in_stage + span
  } else {
    self == old self
  }

  if @sight is :watched {
    @idle += span
    @in_stage += span
  }
}

// Whether a survey shows use that no event reported, as when the janitor wasn't running.
pub fn Job.is_contradicted_by(self, survey: Survey) -> Bool {
  @survey is some(earlier) and survey.shows_use_since(earlier)
}

// File dates enter only here, where they can restart the clock but never advance it.
pub fn Job.record_survey(edit self, survey: Survey, now: Moment) {
  claim @sight is :watched and @survey == survey
  claim @is_fresh() or (@idle == old @idle and @stage == old @stage)
  claim if old @survey is some(earlier) and earlier.fingerprint != survey.fingerprint {
    @is_fresh()
  }

  if @is_contradicted_by(survey) or (survey.is_pinned and @stage is not :active) {
    @stir(:left_traces, now)
  }

  (@sight, @survey) = (:watched, survey)
}

// Stops the clock until the next survey, which is compared with the last one.
pub fn Job.lose_sight(edit self, take sight: Sight) {
  require sight is not :watched
  claim @sight is not :watched and @idle == old @idle and @survey == old @survey

  @sight = sight
}

// Keeping is use.
pub fn Job.take_up(edit self, found: Findings, now: Moment) {
  claim if (old @keeping).new_time(found) is some(time) { @is_fresh() and @keeping.left == time }
  claim if @may_retire() { (old self).may_retire() }

  was_kept = @is_kept()
  if @keeping.new_time(found) is not none { @stir(:kept, now) }
  @keeping.take_up(found)
  if was_kept and not @is_kept() { @stir(:found, now) }  // The keep was an earlier folder's.
}

// Unlike the clock, a keep runs whether or not the job is in use or in sight.
pub fn Job.spend_keep(edit self, span: Duration) { @keeping.elapse(span) }

pub fn Job.release(edit self, now: Moment) {
  require @keeping.is_over()
  claim @is_fresh() and @sight is not :watched and not @is_kept()

  @keeping.end()
  @stir(:released, now)
}

// Only a folder that's known to be idle, unpinned and not kept may go on to its next stage.
pub fn Job.may_retire(self) -> Bool {
  claim result
    == (@sight is :watched
      and @survey is some(survey)
      and not survey.is_pinned
      and @keeping.left is none)

  @sight is :watched and not @is_pinned() and not @is_kept()
}

pub fn Job.mark(edit self) {
  require @stage is :active and @may_retire()
  claim @stage is :marked and @in_stage == 0s and @idle == old @idle

  (@stage, @in_stage) = (:marked, 0s)
}

pub fn Job.hold(edit self) {
  require @stage is :marked and @may_retire()
  claim @stage is :held and @in_stage == 0s and @idle == old @idle

  (@stage, @in_stage) = (:held, 0s)
}

// Records where the folder is now. In the scratch area, the name that it has there is its name.
pub fn Job.relocate(edit self, take location: Location) {
  if location.place is :scratch { @name = location.name }
  @location = location
}
