#!/usr/bin/env python3
"""How long a keep lasts, and which job it's for. Upper limits depend on load, and are printed."""
import os
import re
import shutil
import subprocess
import time
from pathlib import Path

from harness import (
    HELD_FOR_LONG, SECOND_EACH, Janitor, command, keep, make_deep_tree, make_job, names_in,
    run_tests,
)
from occupants import Occupant, works_in

LIFE = ["marked", "held", "deleted"]


def expect_no_sooner(janitor, words, since, seconds):
    janitor.wait_for(words)
    taken = time.monotonic() - since
    print(f"{janitor.scratch}: {words!r} came after {taken:.1f} s")
    assert taken >= seconds


def test_before_any_janitor():
    make_job("first/a")
    make_job("first/b")
    assert command("keep", "first", "a", "5s") == (0, "kept a for 5s\n", "")
    started = time.monotonic()
    with Janitor("first", **SECOND_EACH) as janitor:
        janitor.wait_for("kept a: for 5s\n")
        janitor.wait_for("held b")
        with janitor.paused():
            stage, left = re.fullmatch(r"a +(\w+) .* kept for (\S+)s", janitor.row("a")).groups()
            assert stage == "active" and 5 - (time.monotonic() - started) <= float(left) < 5
        expect_no_sooner(janitor, "released a: its keep is over\n", started, 5)
        expect_no_sooner(janitor, "marked a: 16.0 KiB, idle for 1s", started, 6)
        expect_no_sooner(janitor, "deleted a: 16.0 KiB, idle for 3s", started, 8)
    assert janitor.steps_of("a") == ["kept", "released", *LIFE] and janitor.steps_of("b") == LIFE


def test_held_jobs():
    for name in ["i", "j"]:
        make_job(f"held/{name}")
    back_as = f"j~{os.stat('held/j').st_ino}"
    with Janitor("held", **SECOND_EACH | {"delete_after": "9s"}) as janitor:
        janitor.wait_for(" held ", times=2)
        os.mkdir("held/j")
        assert command("keep", "held", "i/", "1h") == (0, "kept i for 1h0m\n", "")
        assert command("keep", "held", ".janitor/holding/j", "1h") == (0, "kept j for 1h0m\n", "")
        janitor.wait_for(" kept ", times=2)
        janitor.wait_for("held j", times=2)
    assert names_in("held") == ["i", "j.held", back_as] and janitor.log().count(" marked ") == 3
    for name in ["i", back_as]:
        assert Path(f"held/{name}/src/deep/file").read_bytes() == b"x"
    [moved] = [line for line in janitor.lines_about("j") if "moved j back as" in line]
    for name in ["j", back_as]:
        assert moved in command("explain", "held", name).stdout.splitlines()


def test_following_a_note():
    for name in "ij":
        make_job(f"noted/{name}")
    back_as = f"j~{os.stat('noted/j').st_ino}"
    with Janitor("noted", **HELD_FOR_LONG) as janitor:
        janitor.wait_for(" held ", times=2)
        os.mkdir("noted/j")
        advice = "janitor: to keep the held job of that name, use .janitor/holding/j\n"
        assert command("keep", "noted", "j", "1h") == (0, "kept j for 1h0m\n", advice)
        janitor.wait_for("kept j: for 1h0m")
        assert names_in("noted") == ["i.held", "j", "j.held"]
        assert command("keep", "noted", ".janitor/holding/j", "1h") == (0, "kept j for 1h0m\n", "")
        assert command("keep", "noted", "i", "1h") == (0, "kept i for 1h0m\n", "")
        janitor.wait_for(" kept ", times=3)
    assert names_in("noted") == ["i", "j", back_as]


def test_two_held_namesakes():
    make_job("triplets/j")
    with Janitor("triplets", **HELD_FOR_LONG) as janitor:
        janitor.wait_for("held j")
        make_job("triplets/j")
        second = f"j~{os.stat('triplets/j').st_ino}"
        janitor.wait_for("held j", times=2)
        janitor.wait_for_row(f".janitor/holding/{second}", " held ")
        with janitor.paused():
            make_job("triplets/j")
            answer = command("keep", "triplets", "j", "1h")
    advice = "janitor: to keep the held job of that name, use .janitor/holding/"
    assert (answer.code, answer.stdout) == (0, "kept j for 1h0m\n")
    assert sorted(answer.stderr.splitlines()) == [advice + "j", advice + second]


def test_restart(scratch="restart", loses_records=False):
    make_job(f"{scratch}/j")
    keep(scratch, "j", "6s")
    started = time.monotonic()
    with Janitor(scratch, **SECOND_EACH) as janitor:
        janitor.wait_for("kept j")
        time.sleep(2)
    spent = time.monotonic() - started
    if loses_records:
        shutil.rmtree(f"{scratch}/.janitor")
    time.sleep(5)
    started = time.monotonic()
    with Janitor(scratch, **SECOND_EACH) as janitor:
        expect_no_sooner(janitor, "released j", started, 6 if loses_records else 6 - spent)
    assert ("kept j: for 6s" in janitor.log()) == loses_records


def test_lost_records():
    test_restart("lost", loses_records=True)


def test_busy_pinned_and_shortened():
    for name in ["busy", "pinned", "short"]:
        make_job(f"mixed/{name}")
    Path("mixed/pinned/.janitor-pin").touch()
    keep("mixed", "short", "1h")
    with Occupant(works_in, "mixed/busy"), Janitor("mixed", **SECOND_EACH) as janitor:
        janitor.wait_for_row("busy", "is in it")
        kept_at = {name: keep("mixed", name, "2s") for name in ["busy", "pinned"]}
        time.sleep(1)
        kept_at["short"] = keep("mixed", "short", "2s")
        assert len(os.listdir("mixed/short")) == 2
        for name, since in kept_at.items():
            expect_no_sooner(janitor, f"released {name}", since, 2)
        time.sleep(6)
        janitor.wait_for("deleted short")
    assert janitor.steps_of("short") == ["kept", "kept", "released", *LIFE]
    assert janitor.steps_of("busy") == janitor.steps_of("pinned") == ["kept", "released"]
    assert sorted(os.listdir("mixed/pinned")) == [".janitor-pin", "src"]


def test_git_clean():
    make_job("cleaning/j")
    for words in [["init"], ["add", "."]]:
        subprocess.run(["git", "-C", "cleaning/j", *words], check=True, capture_output=True)
    with Janitor("cleaning", **SECOND_EACH, interval="2s") as janitor:
        janitor.wait_for_row("j", "first seen")
        with janitor.paused():
            assert command("keep", "cleaning", "j", "14d") == (0, "kept j for 14d0h\n", "")
            subprocess.run(["git", "-C", "cleaning/j", "clean", "-fdxq"], check=True)
        assert sorted(os.listdir("cleaning/j")) == [".git", "src"]
        time.sleep(12)
    assert janitor.steps_of("j") == ["kept"] and "kept j: for 14d0h\n" in janitor.log()


def test_emptied_while_stopped():
    os.makedirs("emptied/j")
    keep("emptied", "j", "3s")
    [file] = Path("emptied/j").iterdir()
    file.unlink()
    started = time.monotonic()
    with Janitor("emptied", **SECOND_EACH | {"hold_after": "1h"}) as janitor:
        janitor.wait_for("marked j")
        assert janitor.steps_of("j") == ["kept", "released", "marked"]
        assert "kept j: for 3s\n" in janitor.log() and time.monotonic() - started >= 4
    with Janitor("emptied", **SECOND_EACH) as janitor:
        janitor.wait_for("deleted j")
    assert janitor.steps_of("j") == ["held", "deleted"]


def test_no_room_for_the_attribute():
    make_job("crammed/j")
    try:
        for number in range(1000):
            os.setxattr("crammed/j", f"user.{number}", b"")
        return print("crammed: this disk has room for any number of attributes")
    except OSError:
        pass

    answer = command("keep", "crammed", "j", "1h")
    [warning] = answer.stderr.splitlines()
    assert (answer.code, answer.stdout) == (0, "kept j for 1h0m\n")
    assert warning.startswith("janitor: this keep is lost if its file is removed before")
    with Janitor("crammed", **SECOND_EACH) as janitor:
        janitor.wait_for("kept j: for 1h0m")


def test_namesakes():
    """On ext4, a folder that's made again usually gets its old inode number."""
    names = ["remade", "restored", "cleaned (deleted)"]
    for name in names:
        make_job(f"namesakes/{name}")
        keep("namesakes", name, "1h")
    with Janitor("namesakes", min_free=0) as janitor:
        janitor.wait_for(" kept ", times=3)
        janitor.kill()

    shutil.rmtree("namesakes/remade")
    make_job("namesakes/remade")
    shutil.copytree("namesakes/restored", "backup")
    shutil.rmtree("namesakes/restored")
    shutil.copytree("backup", "namesakes/restored")
    [file] = Path("namesakes", names[2]).glob(".*")
    file.unlink()
    with Janitor("namesakes", **SECOND_EACH) as janitor:
        janitor.wait_for(" deleted ", times=2)
    assert names_in("namesakes") == [names[2]] and " kept " not in janitor.log()


def test_a_copy_with_the_file_and_the_attribute():
    make_job("copying/j")
    keep("copying", "j", "14d")
    subprocess.run(["cp", "-a", "copying/j", "copying/copy"], check=True)
    assert "user.jan.keep" in os.listxattr("copying/copy") and len(os.listdir("copying/copy")) == 2
    started = time.monotonic()
    with Janitor("copying", **SECOND_EACH) as janitor:
        expect_no_sooner(janitor, "deleted copy", started, 3)
    assert "kept j: for 14d0h" in janitor.undated_lines()
    assert janitor.steps_of("j") == ["kept"] and janitor.steps_of("copy") == LIFE


def test_moving_into_another():
    make_job("merging/inner")
    make_job("merging/outer")
    os.close(make_deep_tree("merging/outer", 200))
    keep("merging", "inner", "3s")
    with Janitor("merging", min_free=0) as janitor:
        janitor.wait_for("kept inner")

    bottom = make_deep_tree("merging/outer/src", 200)
    os.rename("merging/inner", "inner", dst_dir_fd=bottom)
    os.close(bottom)
    started = time.monotonic()
    with Janitor("merging", **SECOND_EACH) as janitor:
        expect_no_sooner(janitor, "released outer", started, 3)
        janitor.wait_for("deleted outer")
    assert janitor.steps_of("outer") == ["kept", "released", *LIFE]
    assert "janitor:" not in janitor.log()


def test_refusals():
    os.makedirs("refusing/scratch/j/sub")
    os.mkdir("refusing/outside")
    os.symlink("../outside", "refusing/scratch/out")

    def everything():
        return {path: path.lstat().st_ctime_ns for path in Path("refusing").rglob("*")}

    before = everything()
    for job in ["nosuch", "j/sub", "..", ".janitor", "out"]:
        answer = command("keep", "refusing/scratch", job, "1h")
        assert answer == (1, "", f"janitor: can't keep {job}: it isn't a job\n"), answer
    for span in ["soon", "0s"]:
        assert command("keep", "refusing/scratch", "j", span).code == 2
    answer = command("explain", "refusing/scratch", "nosuch")
    assert answer == (1, "", "janitor: nothing is known of nosuch\n"), answer
    assert everything() == before
    assert command("keep", "refusing/scratch", "j", "14d") == (0, "kept j for 14d0h\n", "")


if __name__ == "__main__":
    run_tests(globals(), at_once=3)
