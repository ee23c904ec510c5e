#!/usr/bin/env python3
"""What `explain` prints, and the history behind it."""
import os
import threading
import time
import zlib
from pathlib import Path

from harness import SECOND_EACH, Janitor, command, keep, make_job, names_in, run_tests, wait_until


def explained(scratch, name):
    """Any complaint comes last, so that it spoils a comparison."""
    answer = command("explain", scratch, name)
    return (answer.stdout + answer.stderr).splitlines()


def test_shortage():
    """Other programs change the free space too, so it's the ranking that's checked."""
    for name, mebibytes in [("big", 100), ("mid", 40), ("small", 10)]:
        make_job(f"short/{name}", size=mebibytes << 20)
    keep("short", "big", "1h")
    os.rename("short/big", "short/large")
    with Janitor("short", min_free="100%", min_idle="1s", min_stay="1s") as janitor:
        janitor.wait_for("deleted mid")
        time.sleep(1)
        janitor.kill()
    assert janitor.steps_of("large") == ["kept"]
    assert janitor.steps_of("mid") == ["marked", "held", "deleted"]
    assert all("ranks 1 of 2 eligible" in line for line in janitor.lines_about("mid"))
    assert explained("short", "mid") == janitor.lines_about("mid")


def test_asking_throughout():
    file = make_job("asking/j")
    make_job("asking/j2")
    answers, is_done = [], threading.Event()

    def ask():
        while not is_done.wait(0.2):
            answers.extend(explained("asking", "j"))

    threading.Thread(target=ask, daemon=True).start()
    with Janitor("asking", **SECOND_EACH) as janitor:
        janitor.wait_for("marked j:")
        with janitor.paused():
            file.open().close()
        janitor.wait_for("held j:")
        with janitor.paused():
            *lines, as_of, heading, row = explained("asking", "j")
        janitor.wait_for("deleted j: 16.0 KiB, idle for 3s")
    is_done.set()
    assert janitor.steps_of("j") == ["marked", "revived", "marked", "held", "deleted"]
    assert lines == janitor.lines_about("j")[:4]
    assert as_of.startswith("As of ") and heading.startswith("JOB ")
    assert row.startswith(".janitor/holding/j ") and not any("j2" in line for line in answers)


def test_full_disk():
    os.mkdir("full")
    with Janitor("full", **SECOND_EACH) as janitor:
        janitor.wait_for("watching")
        with janitor.full_disk():
            make_job("job")
            os.rename("job", "full/job")
            places = ["full", "full/.janitor/holding", "full/.janitor/trash"]
            wait_until(lambda: not any(names_in(place) for place in places), "the job is deleted")
        wait_until(lambda: " deleted " in "".join(explained("full", "job")), "the lines are added")
    assert [line.split()[1] for line in explained("full", "job")] == ["marked", "held", "deleted"]


def test_largest_history():
    """It's as full as it gets, with lines of 500 bytes, and one is damaged."""
    os.makedirs("largest/.janitor", mode=0o755)
    lines = [f"{number:08} {'x' * 491}" for number in range(15 * 4096)]
    for part in range(15):
        bodies = [f"j {line}".encode() for line in lines[part * 4096 : (part + 1) * 4096]]
        entries = b"".join(b"\n%08x %s\n" % (zlib.crc32(body), body) for body in bodies)
        Path(f"largest/.janitor/history.{part + 1}").write_bytes(entries)
    with open("largest/.janitor/history.15", "r+b") as part:
        part.seek(-100, os.SEEK_END)
        part.write(b"\0")

    make_job("largest/j")
    with Janitor("largest", **SECOND_EACH) as janitor:
        janitor.wait_for("deleted j")
        janitor.wait_for_empty_trash()
    assert sum(path.stat().st_blocks * 512 for path in Path("largest/.janitor").iterdir()) < 32 << 20
    assert explained("largest", "j") == lines[4096:-1] + janitor.lines_about("j")
    assert len(lines[4096:-1]) > 50_000


if __name__ == "__main__":
    run_tests(globals())
