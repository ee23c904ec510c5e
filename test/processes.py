#!/usr/bin/env python3
"""A job is kept while a process is in it, and retired on time when none is."""
import os
import subprocess
from pathlib import Path

from harness import Janitor


def test_running_build():
    os.makedirs("building/build")
    build = subprocess.Popen(["sh", "-c", "exec 3>log; sleep 5; echo 42 >result"], cwd="building/build")
    with Janitor("building", min_free="100%", min_idle="1s", min_stay="1s") as janitor:
        assert build.wait() == 0
        assert "marked" not in janitor.log()
        assert Path("building/build/result").read_text() == "42\n"


test_running_build()
