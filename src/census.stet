// The jobs that exist now, as a command finds them beside a janitor that may be running or stopped.
// It opens no job's folder, so it's neither use of a job nor a process in one.
import file_details
import io
import ./area
import ./jobs { Job, JobId, Location, Place }
import ./ledger { Ledger }

pub data Found {
  id: JobId,
  location: Location,
  record: Job?,  // none if the saved records don't have it yet
}

// The name that it has in the scratch area, or gets back there.
pub fn Found.name(self) -> Str {
  if @record is some(job) { job.name } else { @location.name }
}

pub fn Found.is_named(self, name: Str) -> Bool { @name() == name or @location.name == name }

pub data Census { records: Ledger?, jobs: List<Found> }

pub fn Census.new(scratch: io.Folder) -> Census {
  device = file_details.metadata_of(scratch).device
  var locations = Map<JobId, Location>()
  area.list_place(scratch, :scratch, device, edit locations, _ => {})
  for place in [Place.holding, :trash] {
    folder = open_place(scratch, place) else continue
    area.list_place(folder, place, device, edit locations, _ => {})
  }

  // Otherwise a job that was brought back meanwhile would be missed.
  area.list_place(scratch, :scratch, device, edit locations, _ => {})

  records = load_records(scratch)
  by_id = Map.of(records?.jobs else [], job => (job.id, job))
  jobs = locations.map((id, location) => {
    Found { id, location, record: record_at(by_id.get(id), location) }
  })

  Census { records, jobs }
}

// Returns none if no janitor has made it yet, or this user may not look in it.
pub fn open_place(scratch: io.Folder, place: Place) -> io.Folder? {
  require place is not :scratch

  path = area.prefix_of(place).trim_suffix("/")
  scratch.subfolder(path) catch io.Error { reason: :missing | :denied, .. } { none }
}

// The folders tell enough if the records are damaged, or this user may not read them.
fn load_records(scratch: io.Folder) -> Ledger? {
  {
    ledger.load(scratch.subfolder(area.home_name)) catch ledger.Damaged(_) { none }
  } catch io.Error { reason: :missing | :denied, .. } {
    none
  }
}

// The records lag behind the janitor's own moves. A folder that has a new name at the top may be
// another one altogether, since inode numbers are used again.
fn record_at(take saved: Job?, location: Location) -> Job? {
  var job = try saved
  if location.place is :scratch and location.name != job.name { return none }
  job.relocate(location)
  job
}
