#!/usr/bin/env python3
"""A job is kept while a process is in it, and retired on time when none is."""
import os
import re
import shutil
import subprocess
import time
from pathlib import Path

from harness import SECOND_EACH, Janitor, make_job, names_in, run_tests, wait_until
from occupants import Occupant, make_nest, maps_file, opens_file, runs_program, works_in


def test_running_build():
    os.makedirs("building/build")
    script = "exec 3>log; sleep 5; echo 42 >result"
    build = subprocess.Popen(["sh", "-c", script], cwd="building/build")
    with Janitor("building", min_free="100%", min_idle="1s", min_stay="1s") as janitor:
        assert build.wait() == 0
        assert "marked" not in janitor.log()
        assert Path("building/build/result").read_text() == "42\n"


def test_leaving():
    os.makedirs("leaving/a/x/y")
    os.makedirs("leaving/a2")
    with (
        Occupant(works_in, "leaving/a/x/y") as in_a,
        Occupant(runs_program, make_nest("leaving/b")),
        Occupant(opens_file, make_nest("leaving/c")),
        Occupant(maps_file, make_nest("leaving/d")),
        Occupant(works_in, "leaving"),
        Janitor("leaving", **SECOND_EACH) as janitor,
    ):
        # Its own count of the time is exact, however busy this machine is.
        janitor.wait_for("deleted a2: ")
        assert re.findall(r"Z (\w+ \w+): .* (\S+)", janitor.log()) == life_of("a2")

        ended_at = time.monotonic()
        in_a.end()
        janitor.wait_for("marked a: ")
        assert time.monotonic() - ended_at >= 1
        janitor.wait_for("deleted a: ")
        assert time.monotonic() - ended_at >= 3
        assert re.findall(r"Z (\w+ \w+): .* (\S+)", janitor.log()) == life_of("a2") + life_of("a")
        assert names_in("leaving") == ["b", "c", "d"]


def life_of(job):
    return [(f"marked {job}", "1s"), (f"held {job}", "2s"), (f"deleted {job}", "3s")]


def test_entering_a_held_job():
    make_job("entering/j")
    with Janitor("entering", **SECOND_EACH | {"delete_after": "9s"}) as janitor:
        janitor.wait_for("held j")
        with janitor.paused():  # Or it might be seen before it has become `sleep`.
            sleep = subprocess.Popen(["sleep", "30"], cwd="entering/.janitor/holding/j")
            wait_until(lambda: Path(f"/proc/{sleep.pid}/comm").read_text() == "sleep\n", "it runs")
        try:
            reason = f"process {sleep.pid} (sleep) is in it"
            janitor.wait_for("moved j back")
            time.sleep(5)
            assert janitor.undated_lines()[3:] == [f"revived j: {reason}", "moved j back"]
            assert re.fullmatch(rf"j +active .* 0s .*Z {re.escape(reason)} +in use", janitor.row("j"))
        finally:
            sleep.kill()
            sleep.wait()


def test_entering_during_a_round():
    for number in range(5000):  # Erasing these takes a while.
        os.makedirs(f"late/first/{number}")
    file = make_job("late/second")
    with Janitor("late", **SECOND_EACH) as janitor:
        janitor.wait_for("deleted first")
        with Occupant(works_in, "late/.janitor/holding/second") as process:
            janitor.wait_for("moved second back")
            assert f"revived second: {process.reason()}" in janitor.log()
            assert file.read_bytes() == b"x" and "deleted second" not in janitor.log()


def test_who_counts():
    """The janitor doesn't, and nor does a process in the removed folders of an earlier job."""

    def takes_odd_name(folder, rest):
        Path("/proc/self/comm").write_bytes(b"a) b\n\xff")
        works_in(folder, rest)

    for path in ["remade/sub", "pruned/sub", "shared/sub", "odd"]:
        os.makedirs(f"who/{path}")
    with (
        Occupant(works_in, "who/remade/sub"),
        Occupant(works_in, "who/pruned/sub") as in_pruned,
        Occupant(opens_file, make_nest("who/unlinked")) as in_unlinked,
        Occupant(maps_file, make_nest("who/shared/nest")) as first,
        Occupant(works_in, "who/shared/sub") as second,
        Occupant(takes_odd_name, "who/odd") as odd,
    ):
        shutil.rmtree("who/remade")
        os.makedirs("who/remade/sub")
        os.rmdir("who/pruned/sub")
        os.remove("who/unlinked/f")
        own = make_nest("who/own")
        with Janitor("who", inherits=[own], **SECOND_EACH) as janitor:
            os.close(own)
            janitor.wait_for(" deleted ", times=2)
            assert names_in("who") == ["odd", "pruned", "shared", "unlinked"]
            janitor.wait_for_row("pruned", in_pruned.reason())
            janitor.wait_for_row("unlinked", in_unlinked.reason())
            janitor.wait_for_row("shared", min(first, second, key=lambda each: each.pid).reason())
            janitor.wait_for_row("odd", rf"process {odd.pid} (a) b\x0a\x{{ff}}) is in it")


if __name__ == "__main__":
    run_tests(globals())
