#!/usr/bin/env python3
"""Use that inotify doesn't report, which counts exactly when the kernel changes a date for it."""
import mmap
import os
from pathlib import Path

from harness import Janitor, make_job, run_tests, wait_until


class Use:
    """A job with one file, and a way to use that file without going through the job's folders."""

    def __init__(self, job, is_always_dated):
        self.job, self.is_always_dated = job, is_always_dated
        path = make_job(f"scratch/{job}", size=4096)
        self.link = Path(f"{job}.link")
        os.link(path, self.link)
        os.utime(path, (1, 1))
        self.descriptor = os.open(self.link, os.O_RDWR)  # By its own path, it would be in the job.
        self.map = mmap.mmap(self.descriptor, 0) if job.startswith("map") else None

    def act(self):
        if self.map is not None:
            self.map[0] = ord("x")
        elif "write" in self.job:
            self.link.write_bytes(b"x" * 4096)
        else:
            self.link.read_bytes()

    def dates(self):
        found = os.fstat(self.descriptor)
        return found.st_mtime_ns, found.st_atime_ns


def test_a_use_revives_its_job_just_when_it_changes_a_date():
    has_access_times = not os.statvfs(".").f_flag & os.ST_NOATIME
    uses = [
        Use("map-write", is_always_dated=True),
        Use("link-write", is_always_dated=True),
        Use("link-write-again", is_always_dated=True),
        Use("link-read", is_always_dated=has_access_times),
        # This is dated on a disk, but not on tmpfs, which never writes a page back.
        Use("map-write-again-after-sync", is_always_dated=False),
        # These are the limit that NOTES.md gives. On ext4 with relatime, neither is dated.
        Use("map-write-again", is_always_dated=False),
        Use("link-read-again", is_always_dated=False),
    ]
    for use in uses:
        if "again" in use.job:
            use.act()
        if "sync" in use.job:
            use.map.flush()

    waits = {"mark_after": "200ms", "hold_after": "200ms", "delete_after": "5s"}
    with Janitor("scratch", min_free=0, **waits) as janitor:
        janitor.wait_for(" held ", times=len(uses))
        for use in uses:
            before = use.dates()
            use.act()
            use.was_dated = use.dates() != before

        for use in uses:
            assert use.was_dated or not use.is_always_dated, use.job
            revived, deleted = f"revived {use.job}: its files show use", f"deleted {use.job}:"
            wait_until(
                lambda: revived in janitor.log() or deleted in janitor.log(), f"{use.job} is judged"
            )
            assert (revived in janitor.log()) == use.was_dated, use.job
            print(use.job, "was revived" if use.was_dated else "was deleted")

        janitor.wait_for_empty_trash()

    # A file that has a name elsewhere outlives its job.
    assert all(use.link.read_bytes() == b"x" * 4096 for use in uses)


if __name__ == "__main__":
    run_tests(globals())
