#!/usr/bin/env python3
"""A large tree, and many jobs, beside builds that flood the janitor with events."""
import multiprocessing
import os
from pathlib import Path

from harness import Janitor, make_job, run_tests


def build(file, stop):
    """Ends with an error if its job is ever moved away."""
    while not stop.is_set():
        for number in range(100):
            output = file.with_name(f"{number}.o")
            output.write_bytes(file.read_bytes())
            output.unlink()


def test_idle_jobs_go_and_busy_ones_stay():
    # Walking these makes more events than the kernel's queue holds.
    for number in range(10_000):
        folder = Path(f"scratch/large/{number % 100}/{number}")
        folder.mkdir(parents=True)
        (folder / "file").touch()
    for number in range(200):
        make_job(f"scratch/idle-{number}")

    stop = multiprocessing.Event()
    builds = [
        multiprocessing.Process(target=build, args=(make_job(f"scratch/busy-{n}"), stop), daemon=True)
        for n in range(3)
    ]
    for process in builds:
        process.start()

    waits = {"mark_after": "2s", "hold_after": "2s", "delete_after": "200ms"}
    with Janitor("scratch", min_free=0, **waits) as janitor:
        janitor.wait_for(" deleted ", times=201)
        janitor.wait_for_empty_trash()

    stop.set()
    for process in builds:
        process.join()
        assert process.exitcode == 0
    assert sorted(os.listdir("scratch")) == [".janitor", "busy-0", "busy-1", "busy-2"]
    assert "dropped events" not in janitor.log()


if __name__ == "__main__":
    run_tests(globals())
