// Keeps: what one says, and how long those in a job spare it.
//
// A keep spares the folder that it was made for, and so the job that has that folder, for a time.
// This module has only the rules. keep_store.stet says how a keep is stored on the disk, and
// keeper.stet is the command that makes one.
import bytes { Bytes }
import ./policy { Wait }

// Tells a folder from a copy, and from a later one that has its inode number.
pub data Stamp { inode: Int = 0, created: Int? = none }

// Not every system gives the time of creation.
pub fn Stamp.matches(self, other: Stamp) -> Bool {
  @inode == other.inode and (@created is none or other.created is none or @created == other.created)
}

pub data Keep {
  serial: Int,  // higher than that of any keep that its folder had when it was made
  time: Wait,
  token: Int,     // drawn at random, so that no two keeps are alike
  folder: Stamp,  // the top of the job that it was made for
}

// A keep, and where it is in a job. The path is from the job's top to the keep's folder, and ends
// with the keep's file name, whichever of its copies was found. The ledger has it in this form.
pub data FoundKeep { path: Text, keep: Keep }

// The path of the folder that it's in, or none if that's the job's top.
pub fn FoundKeep.subfolder(self) -> Str? {
  (folder, some(_)) = @path.cut_last('/') else return none
  folder
}

// The keeps that were found in a job, each in the folder that it was made for.
pub data Findings {
  top: Stamp = Stamp {},
  own: List<FoundKeep> = [],
  moved_in: List<FoundKeep>? = none,  // those below its top, or none if only that was listed
}

fn Findings.latest(self) -> Keep? { @own.max_by(stored => stored.keep.serial)?.keep }

// A job's keep, and which keeps have been taken up, so that none counts twice. It doesn't depend on
// their staying on the disk.
pub type Keeping {
  pub readonly left: Duration? = none,  // none unless the job is kept
  top: Stamp = Stamp {},
  latest: Keep? = none,
  moved_in: Set<Keep> = Set(),
}
  // A ledger that breaks this is refused, even if it's too old to have a checksum.
  claim if @left is some(time) { time >= 0s }

pub Keeping is Bytes

pub fn Keeping.new() -> Keeping { Keeping {} }

pub spec fn Keeping.is_for(self, top: Stamp) -> Bool { @top.matches(top) }
spec fn Keeping.lasts(self, time: Duration) -> Bool { @left is some(left) and left >= time }

// A record can outlast its folder, and then be taken for a new one's.
fn Keeping.for_folder(self, top: Stamp) -> Keeping {
  if @top.matches(top) { Keeping { ..copy self, top } } else { Keeping { top } }
}

// How long the job is kept for from now on, if what was found changes that.
pub fn Keeping.new_time(self, found: Findings) -> Duration? {
  known = @for_folder(found.top)
  var longest = 0s
  for stored in found.moved_in else [] {
    if not known.moved_in.has(stored.keep) { longest = max(longest, stored.keep.time) }
  }

  if found.latest() is some(keep) and keep != known.latest {
    longest = max(longest, keep.time)

    // An earlier keep's file may have been put back from a backup, and mustn't cut a later short.
    if known.latest is not some(earlier) or earlier.serial <= keep.serial { return longest }
  }

  if longest > (known.left else 0s) { longest } else { none }
}

pub fn Keeping.take_up(edit self, found: Findings) {
  // Only a new keep of the job's own, or its being another folder, takes any time away.
  claim if (old self).is_for(found.top) and found.own.all(stored => stored.keep == old @latest) {
    if old @left is some(had) { @left is some(now) and now >= had }
  }

  // The latest of its own, and each that was moved in, gives its whole time when it's first found.
  claim if found.latest() is some(keep) and keep != old @latest { @lasts(keep.time) }
  claim every stored in found.moved_in else [] {
    if not (old @moved_in).has(stored.keep) { @lasts(stored.keep.time) }
  }

  claim if (old self).new_time(found) is some(time) {
    @left == time
  } else {
    @left is none or @left == old @left
  }

  time = @new_time(found)
  self = @for_folder(found.top)
  if time is not none { @left = time }
  if found.latest() is some(keep) { @latest = keep }
  if found.moved_in is some(below) { @moved_in = Set.of(below.map(stored => stored.keep)) }
}

pub fn Keeping.elapse(edit self, span: Duration) {
  require span >= 0s
  claim (@left is none) == (old @left is none)
  claim if old @left is some(had) and had > span { @left == had - span }

  if @left is some(had) { @left = max(had - span, 0s) }
}

pub fn Keeping.is_over(self) -> Bool { @left is some(left) and left <= 0s }

pub fn Keeping.end(edit self) {
  require @is_over()

  @left = none
}
