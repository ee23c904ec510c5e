import file_details
import system { FakeDisk }

with Fs, Disk, FileInfo, FileControl = FakeDisk.new()

fn home() -> io.Folder { io.Folder.open_or_create("home") }

fn History.write(edit self, name: Str, line: Str) {
  @add([Text(name)], line)
  @flush(home())
}

fn numbered(from: Int, to: Int) -> List<Text> {
  List.filled_by(to - from, at => "line {from + at}")
}

test "a line is found under each of its names, and under no other" {
  odd = "a b\n%2F\u{10feff}"
  var history = History()
  history.add(["j", "j~7"], "first")
  history.add(["j2"], "second j")
  history.add([odd, "j"], "third")
  history.flush(home())
  expect lines_about(home(), "j") == ["first", "third"] and lines_about(home(), "j~7") == ["first"]
  expect lines_about(home(), odd) == ["third"]
  expect lines_about(home(), each("", "a", "J", "j/j~7", "first")) == []
}

const small = Limits { total_bytes: 400, part_bytes: 100 }

test "it drops its oldest lines to stay under its limit, however often it's reopened" {
  reopened_every = each(1, 7, 100)
  var history = History(small)
  for number in 0..70 {
    if number % reopened_every == 0 { history = History(small) }
    history.write("j", "line {number}")
    lines = lines_about(home(), "j")
    expect lines == numbered(number + 1 - lines.size, number + 1)
    expect lines.size >= min(number + 1, 15) and home().list().sum(part => part.stat.size) <= 400
  }
}

test "damage to any byte costs only the line that it's in" {
  var history = History()
  for line in numbered(0, 3) { history.write("j", line) }
  at = each(0..57)
  expect io.stat("home/history.1")?.size == 57
  io.open_to_write("home/history.1").write_at(at, [each(u8(0), '\n', ' ', 'x', 0xff)])
  history.write("j", "line 3")
  lines = lines_about(home(), "j")
  expect lines == numbered(0, 4) or lines == numbered(0, at / 19) + numbered(at / 19 + 1, 4)
}

test "a line that a kill cut short doesn't spoil the next" {
  var history = History()
  for line in numbered(0, 2) { history.write("j", line) }
  io.open_to_write("home/history.1").resize(each(19..37))
  history.write("j", "line 2")
  expect lines_about(home(), "j") == ["line 0", "line 2"]
}

test "the lines that a full disk refused are added once there's room, in order and once" {
  var history = History(small)
  history.write("j", "line 0")
  Fs.free_bytes = each(0..130)
  for line in numbered(1, 7) { history.add(["j"], line) }
  history.add(["j"], "line 7")
  expect history.flush(home()) fails io.Error { reason: :full, .. }
  Fs.free_bytes = 1000
  history.flush(home())
  expect lines_about(home(), "j") == numbered(0, 8)
}

test "no more lines wait for room than it could hold" {
  var history = History(small)
  for line in numbered(10, 90) { history.add(["j"], line) }
  expect history.unwritten.size == 20
  history.flush(home())
  expect lines_about(home(), "j") == numbered(70, 90)
}

test "whoever may read the ledger may read it, whatever the umask" {
  home().save("ledger", "")
  mode = each(0o644, 0o640, 0o600)
  file_details.set_metadata(home(), "ledger", mode: mode, group: 50)
  Fs.default_umask = each(0o022, 0o077)
  var history = History()
  history.write("j", "line")
  part = file_details.metadata("home/history.1", false) else panic("it was written")
  expect part.mode == mode and part.group == 50
}
