// The lines that the janitor has printed about jobs, which it keeps for `explain`.
//
// They're in numbered parts, so that the oldest can be dropped on a full disk, and under a reader.
// An entry is a line of text, with a line break on both sides to keep damage from spreading:
//
//     CHECKSUM NAME/NAME LINE
import crc
import io
import ./ledger
import ./permissions

const part_prefix = "history."

pub data Limits { total_bytes: Int, part_bytes: Int }

// This is under 32 MiB in whole blocks too, and always leaves 50,000 lines 580 bytes each.
pub const usual_limits = Limits { total_bytes: 30 << 20, part_bytes: 2 << 20 }

pub type History {
  limits: Limits,
  unwritten: Deque<Text> = Deque(),  // the entries that the disk has yet to take, oldest first
  unwritten_bytes: Int = 0,
}

pub fn History.new(limits: Limits = usual_limits) -> History { History { limits } }

// Adds a line about the jobs of these names, for the next `flush` to write.
pub fn History.add(edit self, names: [Text], line: Str) {
  body = "{names.map(name => name.percent_encode()).join("/")} {line}"
  entry = "\n{checksum(body)} {body}\n"
  @unwritten_bytes += entry.size
  @unwritten.push_back(entry)
  while @unwritten_bytes > @limits.total_bytes { @drop_oldest() }
}

fn History.drop_oldest(edit self) {
  entry = @unwritten.pop_front() else panic("its bytes were counted")
  @unwritten_bytes -= entry.size
}

fn checksum(body: [u8]) -> Text { Int(crc.crc32(0, body)).hex(8) }

// If it fails, the next call goes on from the entry that was refused.
pub fn History.flush(edit self, home: io.Folder) {
  while @unwritten.first() is some(entry) {
    append(home, make_room(home, entry.size, @limits), entry)
    @drop_oldest()
  }
}

data Part { number: Int, name: Text, bytes: Int }

// The oldest comes first.
fn list_parts(home: io.Folder) -> List<Part> {
  parts = home.list_names().filter_map(name => {
    number = try (try name.strip_prefix(part_prefix)).parse_digits(10)
    Part { number, name, bytes: try home.stat(name)?.size }
  })

  parts.sorted_by(part => part.number)
}

// Drops the oldest parts until there's room for an entry, and names the part that it goes in.
fn make_room(home: io.Folder, entry_bytes: Int, limits: Limits) -> Text {
  parts = list_parts(home)
  var total = parts.sum(part => part.bytes) + entry_bytes
  for part in parts {
    if total <= limits.total_bytes { break }
    home.remove(part.name, durable: false)
    total -= part.bytes
  }

  newest = parts.last() else return "{part_prefix}1"
  if newest.bytes + entry_bytes <= limits.part_bytes { return newest.name }
  "{part_prefix}{newest.number + 1}"
}

// What's written outlasts a kill. A sync for each line would slow a round of many steps.
fn append(home: io.Folder, part: Str, entry: Str) {
  file = home.open_to_write(part, mode: 0o644, durable: false)
  end = file.size()
  if end == 0 { permissions.copy_readers(home, ledger.file_name, file) }
  file.write_at(end, entry) catch e {
    // If all but its last byte was written, trying again would give the line twice.
    file.resize(end)
    fail e
  }
}

// The lines about the jobs of one name, oldest first.
pub fn lines_about(home: io.Folder, name: Str) -> List<Text> {
  wanted = name.percent_encode()
  var lines = List<Text>()
  for part in list_parts(home) {
    // It may have just been dropped, or be on a bad block.
    entries = home.read(part.name) catch io.Error { reason: :missing | :other, .. } { continue }
    for entry in entries.split('\n') {
      if line_of(entry, wanted) is some(line) { lines.push(line) }
    }
  }

  lines
}

// Returns none if the entry is damaged, or is about other names.
fn line_of(entry: [u8], encoded_name: Str) -> Text? {
  (sum, some(body)) = entry.cut(' ') else return none
  (names, some(line)) = body.cut(' ') else return none
  if not names.split('/').has(encoded_name.bytes) or sum != checksum(body).bytes { return none }
  Text(try line.utf8())
}
