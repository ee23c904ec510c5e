#!/usr/bin/env python3
"""A job is kept while a process is in it, and retired on time when none is."""
import contextlib
import itertools
import os
import shutil
import subprocess
from pathlib import Path

from harness import Janitor, make_deep_tree
from occupants import WAYS, Occupant

SECOND_EACH = {"mark_after": "1s", "hold_after": "1s", "delete_after": "1s", "min_free": 0}
SLEEP = Path(shutil.which("sleep")).read_bytes()


def make_nest(job, depth=0):
    """Makes a job whose bottom folder has a copy of sleep, named f. Returns that folder, open."""
    os.makedirs(job)
    bottom = make_deep_tree(job, depth)
    with open(os.open("f", os.O_CREAT | os.O_WRONLY, 0o755, dir_fd=bottom), "wb") as file:
        file.write(SLEEP)
    return bottom


def jobs_in(folder):
    return {name for name in os.listdir(folder) if name != ".janitor"}


def test_running_build():
    os.makedirs("building/build")
    build = subprocess.Popen(["sh", "-c", "exec 3>log; sleep 5; echo 42 >result"], cwd="building/build")
    with Janitor("building", min_free="100%", min_idle="1s", min_stay="1s") as janitor:
        assert build.wait() == 0
        assert "marked" not in janitor.log()
        assert Path("building/build/result").read_text() == "42\n"


def test_every_way_depth_and_name():
    """Each job with a process has an idle twin, whose name /proc would spell much like its own."""
    depths = [0, 2, 200]  # The last is too deep for Linux to give its path.
    endings = [
        ("", "2"),
        (" x", ""),
        ("\n", "\\012"),
        ("\\012", "\n"),
        (" (deleted)", ""),
        (os.fsdecode(b"\xff"), os.fsdecode(b"\xfe")),
    ]
    os.mkdir("real area")
    os.symlink("real area", "linked")
    kept, idle = set(), set()
    with contextlib.ExitStack() as occupants:
        for way, depth, (ending, twin_ending) in itertools.product(WAYS, depths, endings):
            if depth == 200 and ending not in ["", "\n"]:
                continue
            stem = f"{way}-{depth}-{len(kept)}"
            kept.add(stem + ending)
            idle.add(stem + twin_ending)
            os.close(make_nest(f"linked/{stem}{twin_ending}"))
            occupants.enter_context(Occupant(WAYS[way], make_nest(f"linked/{stem}{ending}", depth)))

        with Janitor("linked", **SECOND_EACH) as janitor:
            janitor.wait_for("Z deleted ", times=len(idle))
        assert jobs_in("linked") == kept, jobs_in("linked") ^ kept
        assert janitor.log().count("Z marked ") == len(idle) and "janitor:" not in janitor.log()

    with Janitor("linked", **SECOND_EACH) as janitor:
        janitor.wait_for("Z deleted ", times=len(kept))


test_running_build()
test_every_way_depth_and_name()
