import ./keep_files

const top = Stamp { inode: 7, created: 100 }

fn file(serial: Int, time: Wait, folder: Stamp = top) -> FoundKeep {
  keep = Keep { serial, time, token: 1, folder }
  FoundKeep { path: keep_files.name_of(keep), keep }
}

fn nested(time: Wait) -> List<FoundKeep> { [file(1, time, Stamp { inode: 8 })] }

// It was kept for an hour, ten minutes ago.
fn kept() -> Keeping {
  var keeping = Keeping()
  keeping.take_up(Findings { top, own: [file(5, 1h)] })
  keeping.elapse(10m)
  keeping
}

test "a keep counts once, and goes on without its file" {
  var keeping = kept()
  found = Findings { top, own: each<List<FoundKeep>>([], [file(5, 1h)]), moved_in: some([]) }
  expect keeping.new_time(found) is none
  keeping.take_up(found)
  keeping.elapse(50m - 1us)
  expect keeping.left == 1us and not keeping.is_over()
  keeping.elapse(1s)
  keeping.end()
  keeping.take_up(Findings { top, own: [file(5, 1h)] })
  expect keeping.left is none
}

test "a later keep replaces the earlier, whether or not that one's file has gone" {
  later = file(6, each(1s, 1h, 9h))
  own = each<List<FoundKeep>>([later], [later, file(5, 1h)], [file(5, 1h), later])
  expect kept().new_time(Findings { top, own }) == later.keep.time
}

test "an earlier keep's file that's put back doesn't shorten a later keep" {
  own = each<List<FoundKeep>>([file(4, 1s)], [file(4, 1s), file(5, 1h)])
  expect kept().new_time(Findings { top, own }) is none
}

test "a keep that's moved in only ever lengthens the job's, and only once" {
  var keeping = kept()
  expect keeping.new_time(Findings { top, moved_in: nested(20m) }) is none
  expect keeping.new_time(Findings { top, own: [file(6, 1s)], moved_in: nested(20m) }) == 20m
  keeping.take_up(Findings { top, moved_in: nested(2h) })
  keeping.elapse(1h)
  keeping.take_up(Findings { top })
  keeping.take_up(Findings { top, moved_in: nested(2h) })
  expect keeping.left == 1h
  expect keeping.new_time(Findings { top, own: [file(6, 1s)], moved_in: nested(2h) }) == 1s
}

test "a keep that's moved out and in again counts again" {
  var keeping = kept()
  keeping.take_up(Findings { top, moved_in: nested(2h) })
  keeping.take_up(Findings { top, moved_in: some([]) })
  keeping.elapse(1h)
  expect keeping.new_time(Findings { top, moved_in: nested(2h) }) == 2h
}

test "a keep doesn't pass to a new folder that has its job's inode number" {
  var keeping = kept()
  keeping.take_up(Findings { top: Stamp { ..top, created: 101 } })
  expect keeping.left is none
}
