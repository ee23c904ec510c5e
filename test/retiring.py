#!/usr/bin/env python3
"""Marking, holding, reviving and deleting, and what must survive them."""
import os
import re
from pathlib import Path

from harness import (
    Janitor, Unseen, command, make_deep_tree, make_job, names_in, run_tests, wait_until,
)

AT_ONCE = {"mark_after": "200ms", "hold_after": "200ms", "min_free": 0}


def test_reviving():
    make_job("reviving/job")
    bottom = Unseen(make_deep_tree("reviving/job", 200))
    held = Path("reviving/.janitor/holding/job")
    with Janitor("reviving", **AT_ONCE) as janitor:
        janitor.wait_for("held job")
        assert names_in("reviving") == ["job.held"]
        with janitor.paused():
            (held / "src/deep/file").open().close()
        janitor.wait_for("revived job: a file was opened")
        janitor.wait_for("moved job back")

        # A process that was already inside needs no path.
        janitor.wait_for("held job", times=2)
        with janitor.paused(), bottom as descriptor:
            os.close(os.open("late", os.O_CREAT, dir_fd=descriptor))
        janitor.wait_for("moved job back", times=2)

        janitor.wait_for("held job", times=3)
        (held / ".janitor-pin").touch()
        janitor.wait_for_row("job", "pinned")
    assert names_in("reviving") == ["job"]


def test_deleting():
    precious = make_job("outside")
    pinned = make_job("deleting/pinned")
    Path("deleting/pinned/.janitor-pin").touch()
    Path("deleting/loose-file").touch()
    Path("deleting/link").symlink_to("../outside")
    for name in ["job", "n" * 255, "two\nlines", os.fsdecode(b"not-utf8-\xff")]:
        make_job(f"deleting/{name}")
    Path("deleting/job/absolute").symlink_to(Path("outside").resolve())
    Path("deleting/job/sibling").symlink_to("../pinned")
    os.link(precious, "deleting/job/twin")
    os.mkfifo("deleting/job/pipe")
    os.close(make_deep_tree("deleting/job", 200))
    os.chmod("deleting/job/src/deep", 0o555)

    with Janitor("deleting", delete_after="200ms", **AT_ONCE) as janitor:
        janitor.wait_for(" deleted ", times=4)
        janitor.wait_for_empty_trash()
        second = command("run", "deleting")
        assert second.code == 1 and "another janitor" in second.stderr, second

    assert re.findall(r"(\w+) job:", janitor.log()) == ["marked", "held", "deleted"]
    assert re.findall(r"janitor: [^:]*", janitor.log()) == [
        f"janitor: can't leave a note for {'n' * 255}"
    ], janitor.log()
    assert names_in("deleting") == ["link", "loose-file", "pinned"]
    assert precious.read_bytes() == b"x" and pinned.read_bytes() == b"x"


def test_runaway_nesting():
    os.makedirs("nested/.janitor/trash/.job")
    os.chmod("nested/.janitor", 0o755)
    os.chmod("nested/.janitor/trash", 0o700)
    os.close(make_deep_tree("nested/.janitor/trash/.job", 4000, "confdir3"))
    with Janitor("nested", min_free=0) as janitor:
        janitor.wait_for_empty_trash()


def test_shortage():
    make_job("short/a-small")
    make_job("short/b-large", size=1 << 20)
    with Janitor("short", min_free="100%", min_idle="200ms", min_stay="200ms") as janitor:
        janitor.wait_for(" deleted ", times=2)
    assert re.findall(r"deleted (\S+): .* ranks (\d) of 2", janitor.log()) == [
        ("b-large", "1"),
        ("a-small", "2"),
    ], janitor.log()


def test_output_after_a_full_disk():
    os.mkdir("full")
    with Janitor("full", delete_after="200ms", **AT_ONCE) as janitor:
        janitor.wait_for("watching")
        with janitor.full_disk():
            make_job("full/meanwhile")
            places = ["full", "full/.janitor/holding"]
            wait_until(lambda: not any(names_in(place) for place in places), "the job is deleted")

        make_job("full/later")
        janitor.wait_for("deleted later")
    assert re.findall(r"(\w+) later:", janitor.log()) == ["marked", "held", "deleted"]


def test_losing_its_folder():
    make_job("lost/job")
    with Janitor("lost", min_free=0) as janitor:
        janitor.wait_for_row("job", "marked in")
        os.rename("lost/.janitor", "elsewhere")
        assert janitor.process.wait(30) == 1 and "moved or removed" in janitor.log()


def test_mistakes():
    for arguments, code in [
        (["run", "missing"], 1),
        (["status", "missing"], 1),
        (["run", "missing", "--min-free=lots"], 2),
        (["run", "missing", "--mark-after=0s"], 2),
    ]:
        assert command(*arguments).code == code


if __name__ == "__main__":
    run_tests(globals())
