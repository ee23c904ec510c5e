// The notes that a janitor leaves for held jobs, on a fake disk.
import file_details
import io
import system { FakeDisk, FakeLog, FakeStdout }
import unix { FakeProcess }
import ./fakes { FakeInotify, FakeProcfs, inode_of, space_in_notes }
import ./inotify { Inotify }
import ./keeper
import ./outcomes { announcements, has_said, saved }
import ./policy { Policy }
import ./procfs { Procfs }
import ./scenes {
  Setup, held_for_long, run_for, run_until_power_fails, second_each, wait, while_running,
}

with Fs, Disk, FileInfo, FileControl = FakeDisk.new(),
  Inotify = FakeInotify {},
  Procfs = FakeProcfs.new(),
  Process = FakeProcess.new(),
  Log = FakeLog.new(),
  Stdout, Console = FakeStdout.new()

// A job is marked after 1 s, held after 2 s and deleted after 5 s.
const usual = Setup { rules: Policy { ..second_each, delete_after: 3s } }

fn make_jobs(names: [Str]) {
  for name in names { Fs.files["scratch/{name}/file"] = [] }
}

fn at_top() -> Text {
  io.list_names("scratch").filter(name => name != ".janitor").join(" ")
}

fn held_lines(name: Str) -> List<Text> {
  announcements().filter(line => line.contains("Z held {name}: "))
}

fn note_of(name: Str) -> Text { io.read_text("scratch/{name}.held") }

fn words_of(held_line: Str, name: Str) -> Text {
  "{held_line}\nIt is now in .janitor/holding/{name}. "
    + "To save it from deletion, use janitor keep, or touch any file in it.\n"
}

fn keep(name: Str) {
  _ = keeper.keep("scratch", name, 1h) catch keeper.Refusal(e) { panic("it was refused: {e}") }
}

test "a job has a note for just as long as it's held" {
  make_jobs(["j"])
  while_running(() => {
    wait(1.9s)
    expect has_said("marked j") and at_top() == "j"
    wait(100ms)
    expect at_top() == "j.held" and note_of("j") == words_of(held_lines("j")[0], "j")
    wait(2.9s)
    expect at_top() == "j.held"
    wait(100ms)
    expect has_said("deleted j") and at_top() == ""
  }, usual)

  expect Log.lines == []
}

test "a note goes when its job comes back, and the next holding gets a new one" {
  make_jobs(["a", "b"])
  (a, b) = (inode_of("scratch/a"), inode_of("scratch/b"))
  while_running(() => {
    wait(2s)
    keep("b")
    Inotify.emit(a, :written)
    Inotify.emit(b, :created)
    wait(100ms)
    expect at_top() == "a b"
    wait(3s)
    expect at_top() == "a.held b" and note_of("a") == words_of(held_lines("a")[1], "a")
  }, usual)
}

test "a job that's saved in the trash takes its own note back, and not its namesake's" {
  make_jobs(["j"])
  run_for(2s, usual)
  Fs.files["scratch/j/large"] = List.filled(1 << 16, 'x')
  second = inode_of("scratch/j")
  rules = Policy { ..second_each, delete_after: 1h, min_idle: 1s, min_stay: 1s }
  while_running(
    () => {
      wait(3s)
      expect at_top() == "j.held j~{second}.held"
      Fs.free_bytes = 90 * 4096  // So the larger one is due.
      Procfs.list.answer_next([])
      Procfs.enter(4242, io.Folder.open_to_read("scratch/.janitor/holding/j~{second}"))
      wait(100ms)
      expect has_said("moved j back") and at_top() == "j j.held"
    },
    Setup { rules, min_free: 100 * 4096 },
  )
}

test "two held jobs of one name each have their own note" {
  make_jobs(["j"])
  while_running(
    () => {
      wait(2s)
      make_jobs(["j"])
      second = "j~{inode_of("scratch/j")}"
      wait(2.1s)
      expect note_of("j") == words_of(held_lines("j")[0], "j")
      expect note_of(second) == words_of(held_lines("j")[1], second)
      wait(3.9s)
      expect has_said("deleted j") and at_top() == "{second}.held"
      wait(2.1s)
      expect at_top() == ""
    },
    Setup { rules: Policy { ..second_each, delete_after: 6s } },
  )
}

test "a note doesn't keep a job from getting its name back" {
  make_jobs(["j.held"])
  first = inode_of("scratch/j.held")
  while_running(() => {
    wait(2s)
    make_jobs(["j"])
    wait(3s)
    expect at_top() == "j.held j.held.held" and note_of("j").contains(" held j: ")
    Inotify.emit(first, :opened)
    wait(100ms)
    expect at_top() == "j.held" and inode_of("scratch/j.held") == first
  }, held_for_long)

  expect announcements().last_items(1)[0].ends_with("Z moved j.held back") and Log.lines == []
}

test "reading or removing a note isn't use of its job" {
  make_jobs(["a", "b"])
  while_running(() => {
    wait(2s)
    io.remove("scratch/b.held")
    for _ in 0..15 {
      expect note_of("a").contains(" held a: ")
      wait(200ms)
    }

    expect at_top() == ""
  }, usual)

  for name in ["a", "b"] { expect has_said("deleted {name}: 4.0 KiB, idle for 5s") }
  expect not has_said("revived") and Log.lines == []
}

test "the notes of jobs that went while the janitor was stopped go, and the others stay" {
  make_jobs(["a", "b", "c"])
  run_for(4s, held_for_long)
  keep("a")
  io.remove_tree("scratch/.janitor/holding/b")
  while_running(() => {
    expect at_top() == "a c.held" and note_of("c") == words_of(held_lines("c")[0], "c")
    io.rename("scratch/.janitor/holding/c", "elsewhere")
    wait(100ms)
    expect at_top() == "a"
  }, held_for_long)
}

test "a note goes even if the janitor's records were lost" {
  make_jobs(["j"])
  run_for(2s, usual)
  loses_job = each(false, true)
  if loses_job { io.remove_tree("scratch/.janitor") } else { io.remove("scratch/.janitor/ledger") }
  run_for(0s, usual)
  expect at_top() == if loses_job { "" } else { "j" }
}

test "a note that can't be removed is tried in each round, and that's said once" {
  make_jobs(["j"])
  while_running(() => {
    wait(2s)
    file_details.chmod("scratch", 0o555)
    wait(4s)
    expect has_said("deleted j: 4.0 KiB, idle for 5s") and at_top() == "j.held"
    file_details.chmod("scratch", 0o755)
    wait(100ms)
    expect at_top() == ""
  }, usual)

  expect Log.lines == [`janitor: can't remove a note: "scratch/j.held": access is denied`]
}

const max_changes = 200

test "whenever the power fails, a note is whole, and goes once the janitor runs again" {
  set_time_limit(120s)
  make_jobs(["j"])
  run_for(1.8s)
  before = Disk.changes_tried
  Disk.power_loss_after = each(0..max_changes)
  run_until_power_fails(1.35s)
  expect Disk.changes_tried - before < max_changes  // So none was left out.
  Disk.restart(each(0..3))
  if io.exists("scratch/j.held") { expect note_of("j").ends_with(words_of("idle for 2s", "j")) }
  run_for(0s)
  expect io.exists("scratch/.janitor/holding/j") or not io.exists("scratch/j.held")
  run_for(3s)
  expect at_top() == ""
}

test "a note in a shortage has the whole line, with its reasons" {
  for (name, blocks) in [("mid", 40), ("small", 10)] {
    Fs.files["scratch/{name}/file"] = List.filled(blocks * 4096, 'x')
  }

  Fs.free_bytes = 70 * 4096
  rules = Policy { mark_after: 72h, hold_after: 48h, delete_after: 48h, min_idle: 1s, min_stay: 3s }
  while_running(
    () => {
      wait(4s)
      expect held_lines("mid")[0].ends_with("ranks 1 of 2 eligible by size times idleness")
      expect note_of("mid") == words_of(held_lines("mid")[0], "mid")
      wait(3s)
      expect has_said("deleted mid") and at_top() == "small"
    },
    Setup { rules, min_free: 100 * 4096 },
  )
}

type Upset = nothing | restart | removal

test "notes neither add to a shortage nor hide one" {
  make_jobs(["a", "b", "c"])
  rules = Policy { ..usual.rules, mark_after: 1h, min_idle: 1s, min_stay: 1s }
  (upset, is_just_covered) = (each(Upset.all), each(false, true))

  // Each job would free one block.
  min_free = 100 * 4096
  free_without_notes = min_free - 2 * 4096 - if is_just_covered { 0 } else { 1 }
  while_running(
    () => {
      hold_free_space(min_free - 4096 - 2048, 2s)
      expect announcements().count(line => line.contains("Z held ")) == 2 and space_in_notes() > 0
      if upset is :removal {
        for name in ["a", "b", "c"] { remove_note(name) }
      }

      if upset is not :restart { hold_free_space(free_without_notes, 500ms) }
    },
    Setup { rules, min_free },
  )

  if upset is :restart {
    Fs.free_bytes = free_without_notes - space_in_notes()
    while_running(() => hold_free_space(free_without_notes, 500ms), Setup { rules, min_free })
  }

  expect announcements().count(line => line.contains("Z marked "))
    == if is_just_covered { 2 } else { 3 }
}

fn remove_note(name: Str) { io.remove("scratch/{name}.held") }

fn hold_free_space(without_notes: Int, span: Duration) {
  for _ in 0..span / 100ms {
    Fs.free_bytes = without_notes - space_in_notes()
    wait(100ms)
  }
}

test "a note spells an odd name as status does, and still goes" {
  make_jobs(["two\nlines"])
  while_running(() => {
    wait(2s)
    [held] = announcements().filter(line => line.contains("Z held ")) else panic("it was held")
    expect note_of("two\nlines") == words_of(held, "two\u{fffd}lines")
    wait(3s)
    expect at_top() == ""
  }, usual)
}

test "a job whose note can't be left is retired on time, and that's said once" {
  name = "n".repeat(each(250, 251, 255))
  make_jobs([name])
  run_for(5s, usual)
  expect has_said("deleted \"{name}\": 4.0 KiB, idle for 5s") and at_top() == ""
  expect Log.lines.size == if name.size == 250 { 0 } else { 1 }
  expect Log.lines.all(line => line.starts_with("janitor: can't leave a note for {name}: "))
  expect io.list_names("scratch/.janitor") == ["history.1", "holding", "ledger", "trash"]
}

test "a full disk leaves a whole note or none, and the job is held all the same" {
  make_jobs(["j"])
  while_running(() => {
    wait(1.9s)
    Fs.free_bytes = each(0, 1, 100)
    wait(1s)
    expect has_said("held j") and at_top() == ""
  }, usual)

  expect Log.lines.count(line => line.starts_with("janitor: can't leave a note for j: ")) == 1
}

test "whoever may read the ledger may read a note, whatever the umask" {
  make_jobs(["j"])
  run_for(0s)
  mode = each(0o644, 0o640, 0o600)
  file_details.set_metadata(io.Folder.open_to_edit("scratch"), ".janitor/ledger", mode, group: 50)
  Fs.default_umask = each(0o000, 0o077)
  run_for(2s)
  note = file_details.metadata("scratch/j.held", false) else panic("it was left")
  expect note.mode == mode and note.group == 50
}

test "a note goes even if the ledger and the note have been given to another user" {
  make_jobs(["j"])
  run_for(2s)
  for path in [".janitor/ledger", "j.held"] {
    file_details.chown(system.any_path("scratch/{path}"), 1000, none)
  }

  run_for(0s)
  expect at_top() == "j"
}

type Impostor =
  | empty_file
  | other_words
  | note_with_more
  | two_notes
  | copy_of_another
  | other_users
  | unreadable
  | link
  | pinned_job

const some_line = "2027-01-07T00:00:00Z held j: 4.0 KiB, idle for 2s"

fn plant(impostor: Impostor) {
  (path, words): (Path, Text) = ("scratch/j.held", words_of(some_line, "j"))
  io.remove(path)
  match impostor {
    :empty_file => io.save(path, "")
    :other_words => io.save(path, words_of("I was told this:", "j"))
    :note_with_more => io.save(path, "{words}Ask me first.\n")
    :two_notes => io.save(path, words + words)
    :copy_of_another => io.save(path, words_of(some_line, "k"))
    :other_users => {
      io.save(path, words)
      file_details.chown(path, 1000, none)
    }
    :unreadable => {
      io.save(path, "x".repeat(words.size))
      file_details.chmod(path, 0)
    }
    :link => {
      io.save("outside", words)
      file_details.make_symlink("../outside", path)
    }
    :pinned_job => Fs.files["scratch/j.held/.janitor-pin"] = []
  }
}

test "nothing else that has a note's name is replaced, changed or removed" {
  make_jobs(["j"])
  is_there_first = each(false, true)
  while_running(() => {
    if not is_there_first { wait(2s) }
    plant(each(Impostor.all))
    before = file_details.metadata("scratch/j.held", false) else panic("it was just made")
    wait(6s)
    after = file_details.metadata("scratch/j.held", false)
    expect after?.inode == before.inode and after?.changed == before.changed
  }, usual)

  expect has_said("deleted j: 4.0 KiB, idle for 5s")
  expect Log.lines.size == if is_there_first { 1 } else { 0 }
  expect Log.lines.all(line => line.starts_with("janitor: can't leave a note for j: "))
}
