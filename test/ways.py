#!/usr/bin/env python3
"""A process keeps its job however it's in it, at any depth, and whatever the job is called."""
import contextlib
import itertools
import os

from harness import SECOND_EACH, Janitor, names_in, run_tests
from occupants import WAYS, Occupant, make_nest


def test_every_way_depth_and_name():
    """Each job with a process has an idle twin, whose name /proc would spell much like its own."""
    depths = [0, 2, 200]  # The last is too deep for Linux to give its path.
    endings = [
        ("", "2"),
        (" x", ""),
        ("\n", "\\012"),
        ("\\012", "\n"),
        (" (deleted)", ""),
        (os.fsdecode(b"\xff"), os.fsdecode(b"\xfe")),
    ]
    os.mkdir("real area")
    os.symlink("real area", "linked")
    kept, idle = set(), set()
    with contextlib.ExitStack() as occupants:
        for way, depth, (ending, twin_ending) in itertools.product(WAYS, depths, endings):
            if depth == 200 and ending not in ["", "\n"]:
                continue
            stem = f"{way}-{depth}-{len(kept)}"
            kept.add(stem + ending)
            idle.add(stem + twin_ending)
            os.close(make_nest(f"linked/{stem}{twin_ending}"))
            occupants.enter_context(Occupant(WAYS[way], make_nest(f"linked/{stem}{ending}", depth)))

        with Janitor("linked", **SECOND_EACH) as janitor:
            janitor.wait_for("Z deleted ", times=len(idle))
        assert names_in("linked") == sorted(kept), kept ^ set(names_in("linked"))
        assert janitor.log().count("Z marked ") == len(idle) and "janitor:" not in janitor.log()

    with Janitor("linked", **SECOND_EACH) as janitor:
        janitor.wait_for("Z deleted ", times=len(kept))


if __name__ == "__main__":
    run_tests(globals())
