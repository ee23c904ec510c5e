// What `janitor explain` prints.
import io
import ./area
import ./census { Census }
import ./history
import ./status

// Returns none if nothing is known of the name.
pub fn describe(path: Path, name: Str) -> Text? {
  // Asking about a job never changes what happens to it.
  claim never uses files except [files.read]

  scratch = io.Folder.open_to_read(path)
  lines = history.lines_about(
    scratch.subfolder(area.home_name),
    name,
  ) catch io.Error { reason: :missing, .. } {
    []
  }

  var answer = lines.map(line => "{line}\n").join("")

  // This comes second, so that no row has a job where an earlier line says that it has left.
  now = Census(scratch)
  named = now.jobs.filter(job => job.is_named(name))
  if not named.is_empty() { answer.add(status.describe_only(named, now.records)) }
  if answer.is_empty() { none } else { answer }
}
