// A scratch area with the jobs a and b, which the tests of the janitor's loop start from.
import io
import system { FakeDisk }
import ./policy { Policy }
import ./scenes { Setup }

pub fn disk_with_jobs() -> FakeDisk {
  var disk = FakeDisk.new()
  for name in ["a", "b"] {
    disk.files["scratch/{name}/src/file"] = List.filled(8192, 'x')
  }

  disk
}

pub const min_free = 1 << 20

pub const usual = Setup {
  rules: Policy {
    mark_after: 100s,
    hold_after: 50s,
    delete_after: 50s,
    min_idle: 30s,
    min_stay: 20s,
  },
  min_free,
  interval: 10s,
  may_run_late: true,
}

// This leaves out a note, but only while its job is in the holding area.
pub fn in_scratch() -> Text {
  held_notes = io.list_names("scratch/.janitor/holding").map(name => "{name}.held")
  io.list_names("scratch").filter(name => name != ".janitor" and not held_notes.has(name)).join(" ")
}

pub fn in_holding() -> Text { io.list_names("scratch/.janitor/holding").join(" ") }

pub fn in_trash() -> Text { io.list_names("scratch/.janitor/trash").join(" ") }

pub fn whereabouts(name: Str) -> Path? {
  tops: List<Path> = ["scratch/{name}", "scratch/.janitor/holding/{name}"]
  tops.first_where(top => io.exists(top))
}
