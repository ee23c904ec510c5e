#!/usr/bin/env python3
"""Keeps that race with the deletions of their jobs."""
import os
import random
import time
from concurrent.futures import ThreadPoolExecutor
from pathlib import Path

from harness import SECOND_EACH, Janitor, command, names_in, run_tests, wait_until

JOBS = [f"job-{number:02}" for number in range(100)]


def make_jobs(scratch):
    for job in JOBS:
        os.makedirs(f"{scratch}/{job}")
        for number in range(200):
            Path(scratch, job, str(number)).touch()


def time_the_deletions():
    make_jobs("rehearsal")
    with Janitor("rehearsal", **SECOND_EACH) as janitor:
        janitor.wait_for(" held ", times=len(JOBS))
        held_at = time.monotonic()
        janitor.wait_for(" deleted ")
        first = time.monotonic() - held_at
        janitor.wait_for(" deleted ", times=len(JOBS))
        return first - 0.1, time.monotonic() - held_at + 0.1


def keep_at(job, moment):
    time.sleep(max(moment - time.monotonic(), 0))
    return command("keep", "scratch", job, "1h").code


def test_each_keep_saves_its_whole_job_or_is_refused():
    first, last = time_the_deletions()
    make_jobs("scratch")
    with Janitor("scratch", **SECOND_EACH) as janitor, ThreadPoolExecutor(len(JOBS)) as pool:
        janitor.wait_for(" held ", times=len(JOBS))
        moments = [time.monotonic() + random.uniform(first, last) for _ in JOBS]
        codes = list(pool.map(keep_at, JOBS, moments))
        kept = [job for job, code in zip(JOBS, codes) if code == 0]
        janitor.wait_for(" kept ", times=len(kept))
        for place in ["holding", "trash"]:
            wait_until(lambda: not os.listdir(f"scratch/.janitor/{place}"), f"the {place} is empty")

    print(len(kept), "jobs were kept")
    assert set(codes) <= {0, 1} and names_in("scratch") == kept
    for job in JOBS:
        assert janitor.steps_of(job).count("deleted") == (job not in kept)
    for job in kept:
        assert sum(not name.startswith(".") for name in os.listdir(f"scratch/{job}")) == 200


if __name__ == "__main__":
    run_tests(globals())
