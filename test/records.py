#!/usr/bin/env python3
"""Which ledgers are believed, and who may write what the janitor makes."""
import os
import time
from pathlib import Path

from harness import (
    HELD_FOR_LONG, SECOND_EACH, Janitor, command, keep, make_job, run_tests, wait_until,
)


def mode_of(path):
    return path.stat().st_mode & 0o777


def check_umask(umask, ledger_mode):
    scratch = f"umask-{umask:03o}"
    ledger = Path(scratch, ".janitor", "ledger")
    for name in "jk":
        make_job(f"{scratch}/{name}")
    usual_umask = os.umask(umask)
    keep(scratch, "k", "1h")
    with Janitor(scratch, **HELD_FOR_LONG) as janitor:
        janitor.wait_for("held j")
    patterns = ["j.held", ".janitor", ".janitor/*", "k/.*"]
    made = [path for pattern in patterns for path in Path(scratch).glob(pattern)]
    assert len(made) == 7 and not any(mode_of(path) & 0o022 for path in made), made
    assert mode_of(ledger) == ledger_mode

    ledger.chmod(0o664)
    with Janitor(scratch, **HELD_FOR_LONG) as janitor:
        janitor.wait_for("so every clock starts again")
        janitor.wait_for("moved j back")
        wait_until(lambda: mode_of(ledger) == 0o644, "the ledger is safe")
    os.umask(usual_umask)


def test_umasks():
    check_umask(0o000, 0o644)
    check_umask(0o002, 0o644)
    check_umask(0o077, 0o600)


def test_each_bit():
    make_job("flipped/j")
    keep("flipped", "j", "14d")
    with Janitor("flipped", **SECOND_EACH) as janitor:
        janitor.wait_for("kept j")
        time.sleep(1)

    ledger = Path("flipped/.janitor/ledger")
    sound = ledger.read_bytes()
    for bit in range(len(sound) * 8):
        damaged = bytearray(sound)
        damaged[bit // 8] ^= 1 << bit % 8
        ledger.write_bytes(damaged)
        answer = command("status", "flipped")
        assert answer.code == 1 and "the ledger is damaged" in answer.stderr, (bit, answer)

    with Janitor("flipped", **SECOND_EACH) as janitor:
        janitor.wait_for("so every clock starts again")
        janitor.wait_for("kept j: for 14d0h\n")
        time.sleep(5)
    assert janitor.steps_of("j") == ["kept"]


def hold_and_stop(scratch):
    """Returns the janitor that held the job j."""
    make_job(f"{scratch}/j")
    with Janitor(scratch, **HELD_FOR_LONG) as janitor:
        janitor.wait_for("held j")
    return janitor


def test_status_without_a_ledger():
    hold_and_stop("lost")
    os.remove("lost/.janitor/ledger")
    assert command("status", "lost") == (1, "", "janitor: there are no records for lost yet\n")


def test_commands_beside_a_ledger_that_others_may_write():
    janitor = hold_and_stop("open")
    ledger = Path("open/.janitor/ledger")
    ledger.chmod(0o664)
    complaint = "janitor: the ledger is damaged, or may be, since others can write it\n"
    assert command("status", "open") == (1, "", complaint)

    answer = command("explain", "open", "j/")
    *lines, _as_of, _heading, row = answer.stdout.splitlines()
    assert answer.code == 0 and lines == janitor.lines_about("j") and len(lines) == 2
    assert row.startswith(".janitor/holding/j ") and row.endswith(" not seen yet")

    assert command("keep", "open", "j", "1h") == (0, "kept j for 1h0m\n", "")
    assert mode_of(ledger) == 0o664


if __name__ == "__main__":
    run_tests(globals())
