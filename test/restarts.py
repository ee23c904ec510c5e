#!/usr/bin/env python3
"""Stopping a janitor, and starting another. Upper limits depend on load, and are printed.

To try an upgrade and its rollback, give an earlier build's path in EARLIER_PROGRAM.
"""
import os
import signal
import time
from pathlib import Path

from harness import (
    HELD_FOR_LONG, PROGRAM, SECOND_EACH, Janitor, command, make_job, names_in, run_tests,
)

EARLIER_PROGRAM = os.environ.get("EARLIER_PROGRAM", PROGRAM)


def stop_and_time(janitor, by):
    began = time.monotonic()
    janitor.stop(by)
    print(f"{by.name} stopped it in {time.monotonic() - began:.1f} s")


def test_each_signal_stops_it_cleanly():
    make_job("signals/j")
    with Janitor("signals", **HELD_FOR_LONG) as janitor:
        janitor.wait_for("held j")
        stop_and_time(janitor, signal.SIGINT)
    with Janitor("signals", **HELD_FOR_LONG) as janitor:
        janitor.wait_for("watching")
        time.sleep(1)
        stop_and_time(janitor, signal.SIGHUP)
    assert janitor.undated_lines() == ["watching signals"]
    assert names_in("signals") == ["j.held"] and names_in("signals/.janitor/holding") == ["j"]


def test_an_upgrade_and_its_rollback():
    for name in "hk":
        make_job(f"upgrade/{name}")
    assert command("keep", "upgrade", "k", "14d", program=EARLIER_PROGRAM).code == 0
    with Janitor("upgrade", program=EARLIER_PROGRAM, **HELD_FOR_LONG) as janitor:
        janitor.wait_for("held h")
    marked_and_held = janitor.lines_about("h")

    for program in [PROGRAM, EARLIER_PROGRAM]:
        with Janitor("upgrade", program=program, **HELD_FOR_LONG) as janitor:
            janitor.wait_for("watching")
            time.sleep(1)
        assert janitor.undated_lines() == ["watching upgrade"]
        assert names_in("upgrade") == ["h.held", "k"]
        _as_of, _heading, h, k = command("status", "upgrade", program=program).stdout.splitlines()
        assert h.split()[:2] == [".janitor/holding/h", "held"] and k.endswith(" kept for 13d23h")
        explained = command("explain", "upgrade", "h", program=program).stdout.splitlines()
        assert explained[:2] == marked_and_held


def test_an_earlier_keep_that_has_only_its_attribute():
    os.makedirs("attribute/j")
    assert command("keep", "attribute", "j", "2s", program=EARLIER_PROGRAM).code == 0
    [file] = Path("attribute/j").iterdir()
    file.unlink()
    started = time.monotonic()
    with Janitor("attribute", **SECOND_EACH) as janitor:
        janitor.wait_for("released j")
        taken = time.monotonic() - started
        janitor.wait_for("deleted j")
    print(f"j was released after {taken:.1f} s")
    assert janitor.undated_lines()[1:3] == ["kept j: for 2s", "released j: its keep is over"]
    assert taken >= 2 and janitor.steps_of("j")[2:] == ["marked", "held", "deleted"]


if __name__ == "__main__":
    run_tests(globals(), at_once=3)
