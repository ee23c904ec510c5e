#!/usr/bin/env python3
"""A burst of work in one job, beside held ones."""
import contextlib
import functools
import os
import re
import subprocess
import threading
import time
from pathlib import Path

from harness import HELD_FOR_LONG, MAX_QUEUED_EVENTS, Janitor, make_job, names_in, run_tests

OPTIONS = HELD_FOR_LONG | {"interval": "1s"}
GREP, DU = ["grep", "-r", "zzz"], ["du", "-s"]


@functools.cache
def make_work():
    """This is slow, so each test borrows the same folder, and puts it back as it was."""
    for number in range(2000):
        os.makedirs(f"work/{number}")
        for file in range(10):
            Path(f"work/{number}/{file}").write_bytes(b"x" * 3000)


@contextlib.contextmanager
def burst(words, scratch):
    arguments = [*words, f"{scratch}/work"]
    processes = [subprocess.Popen(arguments, stdout=subprocess.DEVNULL) for _ in range(8)]
    yield
    for process in processes:
        process.wait()


@contextlib.contextmanager
def touching(file):
    def touch():
        while not stop.wait(0.5):
            file.touch()

    stop = threading.Event()
    thread = threading.Thread(target=touch, daemon=True)
    thread.start()
    yield
    stop.set()
    thread.join()


def expect_only_revived(janitor, job, count):
    janitor.wait_for(f"moved {job} back")
    time.sleep(1.5)
    assert janitor.log().count(" revived ") == 1 and "janitor:" not in janitor.log()
    assert len(set(names_in(f"{janitor.scratch}/.janitor/holding")) - {job}) == count - 1


def check_bursts(scratch, is_pinned):
    make_work()
    for number in range(20):
        make_job(f"{scratch}/idle-{number}")
    os.rename("work", f"{scratch}/work")
    marker = Path(scratch, "work", ".janitor-pin" if is_pinned else "stamp")
    marker.touch()
    activity = contextlib.nullcontext() if is_pinned else touching(marker)
    with Janitor(scratch, **OPTIONS) as janitor, activity:
        janitor.wait_for(" held ", times=20)
        for words in [GREP] * 10 + [DU] * 10:
            with burst(words, scratch):
                pass
        with burst(GREP, scratch):
            time.sleep(0.1)
            assert " revived " not in janitor.log()
            open(f"{scratch}/.janitor/holding/idle-7/src/deep/file").close()
        expect_only_revived(janitor, "idle-7", 20)
    marker.unlink()
    os.rename(f"{scratch}/work", "work")


def test_bursts_in_a_pinned_job():
    check_bursts("pinned", is_pinned=True)


def test_bursts_in_a_job_that_is_touched():
    check_bursts("touched", is_pinned=False)


def test_a_crowd_and_a_janitor_that_falls_behind():
    """The work arrives when the others are already held."""
    make_work()
    for number in range(300):
        make_job(f"crowd/idle-{number}")
    with Janitor("crowd", **OPTIONS) as janitor:
        janitor.wait_for(" held ", times=300)
        Path("work/.janitor-pin").touch()
        os.rename("work", "crowd/work")
        janitor.wait_for_row("work", "pinned")
        with janitor.paused():
            with burst(GREP, "crowd"):
                pass
            open("crowd/.janitor/holding/idle-7/src/deep/file").close()
        expect_only_revived(janitor, "idle-7", 300)
    os.remove("crowd/work/.janitor-pin")
    os.rename("crowd/work", "work")


def test_a_shared_queue():
    """With 64 descriptors it takes 8 queues, so each job shares with one other."""
    for number in range(16):
        make_job(f"sharing/j{number}")
    file = Path("sharing/.janitor/holding/j7/src/deep/file")
    with Janitor("sharing", max_open_files=64, **HELD_FOR_LONG) as janitor:
        janitor.wait_for(" held ", times=16)
        with janitor.paused():
            for _ in range(MAX_QUEUED_EVENTS):
                file.read_bytes()
                file.touch()
        janitor.wait_for(" back\n", times=2)
        time.sleep(0.5)
    reasons = dict(re.findall(r" revived (\w+): (.*)", janitor.log()))
    assert len(reasons) == 2 and reasons.pop("j7") != "the kernel dropped events"
    assert list(reasons.values()) == ["the kernel dropped events"]
    assert janitor.log().count(" back\n") == 2
    assert janitor.stderr.read_text() == (
        "janitor: the kernel dropped events, "
        "so the clocks of all the jobs in that queue start again\n"
    )


if __name__ == "__main__":
    run_tests(globals())
