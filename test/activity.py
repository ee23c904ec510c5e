#!/usr/bin/env python3
"""What counts as activity, and what doesn't."""
import os
import subprocess
from pathlib import Path

from harness import MAX_QUEUED_EVENTS, Janitor, Unseen, make_job, run_tests

AGING = "marked in"


def test_each_kind_of_use_beside_a_bystander():
    file = make_job("scratch/job")
    bystander = make_job("scratch/bystander")
    Path("outside").write_text("x")
    Path("scratch/bystander/link").symlink_to("../job")

    with Janitor("scratch", min_free=0) as janitor:
        janitor.wait_for_row("job", "first seen", AGING)
        with janitor.paused():
            subprocess.run(["du", "-s", "scratch"], check=True, capture_output=True)

        with janitor.paused():
            file.open().close()
        janitor.wait_for_row("job", "a file was opened", AGING)
        os.rename("outside", file.with_name("arrival"))
        janitor.wait_for_row("job", "something was moved in", AGING)

        # A descriptor that was opened earlier still counts when it's used.
        with janitor.paused():
            still_open = Unseen(os.open(file, os.O_RDWR))
        janitor.wait_for_row("job", "a file was opened", AGING)
        with janitor.paused(), still_open as descriptor:
            os.write(descriptor, b"y")
        janitor.wait_for_row("job", "a file was written", AGING)
        with janitor.paused(), still_open as descriptor:
            os.pread(descriptor, 1, 0)
        janitor.wait_for_row("job", "a file was opened", AGING)
        with janitor.paused():
            still_open.close()
        janitor.wait_for_row("job", "a file was written", AGING)

        # So does a file in folders that were made after the watch began.
        os.makedirs("scratch/job/late/later")
        janitor.wait_for_row("job", "something was added", AGING)
        with janitor.paused():
            Path("scratch/job/late/later/file").write_text("x")
        janitor.wait_for_row("job", "a file was written", AGING)

        assert "first seen" in janitor.row("bystander"), janitor.row("bystander")

    file.write_text("changed while nobody was watching")
    with Janitor("scratch", min_free=0) as janitor:
        janitor.wait_for_row("job", "its files show use", AGING)
        assert "first seen" in janitor.row("bystander"), janitor.row("bystander")

        # Listings overflow the job's queue while the janitor is paused, so that a use is lost.
        with janitor.paused():
            for _ in range(MAX_QUEUED_EVENTS):
                os.listdir(file.parent)
            file.open().close()
        janitor.wait_for_row("job", "the kernel dropped events")
        assert "first seen" in janitor.row("bystander"), janitor.row("bystander")


if __name__ == "__main__":
    run_tests(globals())
