"""Shared by the scripts here, which run the built janitor against the real kernel.

Each script has its tests as functions named test_..., and ends by calling `run_tests`.
"""
import contextlib
import os
import resource
import signal
import socket
import subprocess
import time
from concurrent.futures import ProcessPoolExecutor
from pathlib import Path
from typing import NamedTuple

PROGRAM = os.environ["PROGRAM"]
SECOND_EACH = {"mark_after": "1s", "hold_after": "1s", "delete_after": "1s", "min_free": 0}
HELD_FOR_LONG = SECOND_EACH | {"delete_after": "1h"}
MAX_QUEUED_EVENTS = int(Path("/proc/sys/fs/inotify/max_queued_events").read_text())


def run_tests(script, at_once=1):
    """Runs the tests among a script's globals, in order. Those that mostly wait may overlap."""
    tests = [test for name, test in script.items() if name.startswith("test_")]
    assert tests, "the script has no tests"
    if at_once == 1:
        for test in tests:
            test()
        return

    with ProcessPoolExecutor(at_once) as pool:
        for running in [pool.submit(test) for test in tests]:
            running.result()


def names_in(folder):
    """Lists all but .janitor: the jobs, and any notes and loose files too."""
    return sorted(name for name in os.listdir(folder) if name != ".janitor")


def make_job(path, size=1):
    """Makes a job folder with one file some way down, and returns that file."""
    file = Path(path, "src", "deep", "file")
    file.parent.mkdir(parents=True)
    file.write_bytes(b"x" * size)
    return file


def make_deep_tree(top, depth, name="d" * 50):
    """Returns a descriptor of the bottom folder, whose path is far longer than PATH_MAX."""
    folder = os.open(top, os.O_DIRECTORY)
    for _ in range(depth):
        os.mkdir(name, dir_fd=folder)
        parent, folder = folder, os.open(name, os.O_DIRECTORY, dir_fd=folder)
        os.close(parent)
    return folder


def wait_until(condition, what, seconds=60):
    deadline = time.monotonic() + seconds
    while not condition():
        assert time.monotonic() < deadline, f"timed out waiting until {what}"
        time.sleep(0.02)


class Answer(NamedTuple):
    code: int
    stdout: str
    stderr: str


def command(*arguments, program=PROGRAM):
    """Runs the program to its end."""
    done = subprocess.run([program, *arguments], capture_output=True)
    return Answer(done.returncode, done.stdout.decode(), done.stderr.decode())


def keep(scratch, job, span):
    """Returns a time from just before the job was kept."""
    began = time.monotonic()
    answer = command("keep", scratch, job, span)
    assert answer.code == 0, answer
    return began


class Unseen:
    """Keeps a descriptor open in a socket's queue, where no look at the processes can find it."""

    def __init__(self, descriptor):
        self.sender, self.receiver = socket.socketpair()
        self.hide(descriptor)

    def hide(self, descriptor):
        socket.send_fds(self.sender, [b"x"], [descriptor])
        os.close(descriptor)

    def __enter__(self):
        _, [self.descriptor], _, _ = socket.recv_fds(self.receiver, 1, 1)
        return self.descriptor

    def __exit__(self, *_):
        self.hide(self.descriptor)

    def close(self):
        os.close(self.__enter__())


class Janitor:
    """Runs a janitor for the length of a `with` block. Other keywords become options."""

    def __init__(self, scratch, inherits=(), max_open_files=None, program=PROGRAM, **options):
        self.scratch = scratch
        self.stdout, self.stderr = Path(f"{scratch}.out"), Path(f"{scratch}.err")
        options = {"interval": "100ms"} | options
        words = [f"--{name.replace('_', '-')}={value}" for name, value in options.items()]
        shell = ["sh", "-c", f'ulimit -n {max_open_files} && exec "$@"', "sh"]
        with self.stdout.open("w") as stdout, self.stderr.open("w") as stderr:
            self.process = subprocess.Popen(
                [*(shell if max_open_files else []), program, "run", scratch, *words],
                stdout=stdout,
                stderr=stderr,
                pass_fds=inherits,
            )

    def __enter__(self):
        return self

    def __exit__(self, failure, *_):
        if failure:
            self.process.kill()
            print(self.log()[-4000:])
        elif self.process.poll() is None:
            self.stop()

    def stop(self, by=signal.SIGTERM):
        self.process.send_signal(by)
        assert self.process.wait(30) == 0, self.log()

    @contextlib.contextmanager
    def paused(self):
        """What's opened and closed in this block is only seen by its events."""
        self.process.send_signal(signal.SIGSTOP)
        os.waitpid(self.process.pid, os.WUNTRACED)
        yield
        self.process.send_signal(signal.SIGCONT)

    @contextlib.contextmanager
    def full_disk(self):
        """No file of the janitor's can grow in this block, which is how a full disk looks to it."""
        pid, file_size = self.process.pid, resource.RLIMIT_FSIZE
        usual = resource.prlimit(pid, file_size, (0, resource.getrlimit(file_size)[1]))
        yield
        resource.prlimit(pid, file_size, usual)

    def log(self):
        """Returns all of its standard output, and then all of its standard error."""
        return self.stdout.read_text() + self.stderr.read_text()

    def wait_for(self, text, times=1):
        wait_until(lambda: self.log().count(text) >= times, f"the log says {text!r}")

    def wait_for_empty_trash(self):
        wait_until(lambda: not os.listdir(f"{self.scratch}/.janitor/trash"), "the trash is empty")

    def undated_lines(self):
        return [line.split(" ", 1)[1] for line in self.log().splitlines()]

    def lines_about(self, job):
        return [line for line in self.log().splitlines() if line.split()[2].rstrip(":") == job]

    def steps_of(self, job):
        return [line.split()[1] for line in self.lines_about(job)]

    def kill(self):
        self.process.kill()
        self.process.wait()

    def row(self, job):
        """Returns a job's line in the status, or "" if it has none."""
        rows = command("status", self.scratch).stdout.splitlines()
        return next((row for row in rows if row.startswith(f"{job} ")), "")

    def wait_for_row(self, job, *texts):
        wait_until(lambda: all(text in self.row(job) for text in texts), f"{job} shows {texts}")
