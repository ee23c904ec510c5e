#!/usr/bin/env python3
"""The notes of held jobs. Times depend on load, so they're printed, or are the janitor's own."""
import os
import re
import shutil
import time
from pathlib import Path

from harness import (
    HELD_FOR_LONG, SECOND_EACH, Janitor, command, keep, make_job, names_in, run_tests, wait_until,
)

USUAL = SECOND_EACH | {"delete_after": "3s"}


def held_lines(janitor):
    return [line for line in janitor.log().splitlines() if line.split()[1] == "held"]


def words_of(held_line, path):
    advice = "To save it from deletion, use janitor keep, or touch any file in it."
    return f"{held_line}\nIt is now in {path}. {advice}\n"


def expect_note(janitor, name, held_line):
    note = Path(janitor.scratch, f"{name}.held")
    assert note.read_text() == words_of(held_line, f".janitor/holding/{name}")


def paths_in_status(scratch):
    return [row.split("  ")[0] for row in command("status", scratch).stdout.splitlines()[2:]]


def test_one_job():
    make_job("one/j")
    with Janitor("one", **USUAL) as janitor:
        janitor.wait_for("marked j")
        assert names_in("one") == ["j"]
        janitor.wait_for("held j")
        assert names_in("one") == ["j.held"]
        expect_note(janitor, "j", held_lines(janitor)[0])
        janitor.wait_for_row(".janitor/holding/j", " held ")
        assert paths_in_status("one") == [".janitor/holding/j"]
        janitor.wait_for("deleted j")
        assert names_in("one") == []


def test_coming_back():
    for name in "ab":
        make_job(f"back/{name}")
    with Janitor("back", **USUAL) as janitor:
        janitor.wait_for(" held ", times=2)
        Path("back/.janitor/holding/a/src/deep/file").touch()
        keep("back", "b", "1h")
        for name in "ab":
            janitor.wait_for(f"moved {name} back\n")
        assert names_in("back") == ["a", "b"]
        janitor.wait_for("held a", times=2)
        assert names_in("back") == ["a.held", "b"]
        expect_note(janitor, "a", held_lines(janitor)[2])


def test_namesakes():
    make_job("twins/j")
    with Janitor("twins", **USUAL | {"delete_after": "6s"}) as janitor:
        janitor.wait_for("held j")
        make_job("twins/j")
        second = f"j~{os.stat('twins/j').st_ino}"
        janitor.wait_for("held j", times=2)
        for name, line in zip(["j", second], held_lines(janitor)):
            expect_note(janitor, name, line)
        janitor.wait_for("deleted j")
        assert names_in("twins") == [f"{second}.held"]


def test_reading_and_removing():
    for name in "ab":
        make_job(f"reading/{name}")
    with Janitor("reading", **USUAL) as janitor:
        janitor.wait_for(" held ", times=2)
        held_at = time.monotonic()
        os.remove("reading/b.held")
        while janitor.log().count(" deleted ") < 2:
            assert time.monotonic() < held_at + 60
            try:
                Path("reading/a.held").read_text()
            except FileNotFoundError:
                assert not os.path.exists("reading/.janitor/holding/a")
            time.sleep(0.2)
        print(f"reading: both were deleted {time.monotonic() - held_at:.1f} s after they were held")
    for name in "ab":
        assert janitor.steps_of(name) == ["marked", "held", "deleted"]
        assert janitor.lines_about(name)[2].endswith("idle for 5s")
    assert "janitor:" not in janitor.log()


def test_a_kill():
    for name in "abc":
        make_job(f"killed/{name}")
    with Janitor("killed", **HELD_FOR_LONG) as janitor:
        janitor.wait_for_row(".janitor/holding/c", " held ")
        wait_until(lambda: all("holding" in path for path in paths_in_status("killed")), "all are")
        janitor.kill()
    line = janitor.lines_about("c")[1]
    keep("killed", "a", "1h")
    shutil.rmtree("killed/.janitor/holding/b")
    with Janitor("killed", **HELD_FOR_LONG) as janitor:
        janitor.wait_for("moved a back")
        assert names_in("killed") == ["a", "c.held"]
        expect_note(janitor, "c", line)
        os.rename("killed/.janitor/holding/c", "c")
        moved_at = time.monotonic()
        wait_until(lambda: names_in("killed") == ["a"], "the note has gone")
        print(f"killed: the note went {time.monotonic() - moved_at:.1f} s after its job")


def test_longest_names():
    """The shorter one leaves just enough room for its note's."""
    for size in [250, 255]:
        make_job(f"long/{'n' * size}")
    with Janitor("long", **USUAL) as janitor:
        janitor.wait_for(" held ", times=2)
        assert names_in("long") == [f"{'n' * 250}.held"]
        janitor.wait_for("idle for 5s", times=2)
    [complaint] = re.findall(r"janitor: .*", janitor.log())
    assert complaint.startswith(f"janitor: can't leave a note for {'n' * 255}: ")
    assert names_in("long") == []


def test_shortage():
    """Other programs change the free space too, so src/noting.tests has the exact shortfall."""
    make_job("short/mid", size=40 << 20)
    with Janitor("short", min_free="100%", min_idle="1s", min_stay="3s") as janitor:
        janitor.wait_for("held mid")
        [line] = held_lines(janitor)
        assert line.endswith("ranks 1 of 1 eligible by size times idleness")
        expect_note(janitor, "mid", line)
        janitor.wait_for("deleted mid")
        assert names_in("short") == []


def test_odd_names():
    """Each gets the path that `status` shows, which others may read whatever the umask has become."""
    names = ["two\nlines", os.fsdecode(b"\xff" * 250), "a b", "é\u200e"]
    for name in names:
        make_job(f"odd/{name}")
    usual_umask = os.umask(0o022)
    with Janitor("odd", min_free=0) as janitor:
        wait_until(lambda: len(paths_in_status("odd")) == len(names), "the ledger is saved")
    os.umask(0o077)
    with Janitor("odd", **HELD_FOR_LONG) as janitor:
        os.umask(usual_umask)
        janitor.wait_for(" held ", times=len(names))
    notes = [Path("odd", f"{name}.held") for name in names]
    assert {note.stat().st_mode & 0o777 for note in notes} == {0o644}
    lines, paths = zip(*(note.read_text().split("\n")[:2] for note in notes))
    assert sorted(lines) == sorted(held_lines(janitor))
    assert sorted(f"\n{path}\n" for path in paths) == sorted(
        words_of("", path) for path in paths_in_status("odd")
    )

    shutil.rmtree("odd/.janitor")
    with Janitor("odd", min_free=0):
        wait_until(lambda: names_in("odd") == [], "the notes have gone")


def test_other_files():
    for name in ["file", "link", "pipe", "replaced"]:
        make_job(f"others/{name}")
    Path("precious").write_text("mine")
    Path("others/file.held").write_text("mine")
    Path("others/link.held").symlink_to("../precious")
    os.mkfifo("others/pipe.held")
    with Janitor("others", **USUAL) as janitor:
        janitor.wait_for(" held ", times=4)
        os.remove("others/replaced.held")  # So the next file may get its inode number.
        Path("others/replaced.held").write_text("mine")
        janitor.wait_for("idle for 5s", times=4)
    assert names_in("others") == ["file.held", "link.held", "pipe.held", "replaced.held"]
    for name in ["file", "link", "replaced"]:
        assert Path(f"others/{name}.held").read_text() == "mine"
    complaints = re.findall(r"janitor: can't leave a note for (\w+)", janitor.log())
    assert sorted(complaints) == ["file", "link", "pipe"] and janitor.log().count("janitor:") == 3


if __name__ == "__main__":
    run_tests(globals(), at_once=3)
