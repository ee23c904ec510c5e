"""Quiet processes, and each way for one to be in a folder."""
import ctypes
import mmap
import os
import shutil
import signal
import threading
import time
import traceback
from pathlib import Path

from harness import make_deep_tree, wait_until

libc = ctypes.CDLL(None)
LIFETIME = 300  # They end by themselves if their script is killed.
CLONE_FS, CLONE_FILES = 0x200, 0x400
SLEEP = Path(shutil.which("sleep")).read_bytes()


def make_nest(job, depth=0):
    """Makes a job whose bottom folder has a copy of sleep, named f. Returns that folder, open."""
    os.makedirs(job)
    bottom = make_deep_tree(job, depth)
    with open(os.open("f", os.O_CREAT | os.O_WRONLY, 0o755, dir_fd=bottom), "wb") as file:
        file.write(SLEEP)
    return bottom


class Occupant:
    """A child that calls `way` with a folder's descriptor, closes that, and then only sleeps."""

    def __init__(self, way, folder):
        if not isinstance(folder, int):
            folder = os.open(folder, os.O_PATH)
        done, doing = os.pipe()
        self.pid = os.fork()
        if self.pid == 0:
            try:
                way(folder, lambda: (os.close(folder), os.close(doing), time.sleep(LIFETIME)))
            except BaseException:
                traceback.print_exc()
            os._exit(1)
        os.close(folder)
        os.close(doing)
        os.read(done, 1)
        os.close(done)

    def reason(self):
        name = Path(f"/proc/{self.pid}/comm").read_text().removesuffix("\n")
        return f"process {self.pid} ({name}) is in it"

    def end(self):
        if self.pid is not None:
            os.kill(self.pid, signal.SIGKILL)
            os.waitpid(self.pid, 0)
            self.pid = None

    def __enter__(self):
        return self

    def __exit__(self, *_):
        self.end()


# Those that need a file use the folder's "f".
def works_in(folder, rest):
    os.fchdir(folder)
    rest()


def runs_program(folder, _rest):
    os.execve(os.open("f", os.O_RDONLY, dir_fd=folder), ["sleep", str(LIFETIME)], {})


def opens_file(folder, rest):
    os.open("f", os.O_RDONLY, dir_fd=folder)
    rest()


def opens_folder(folder, rest):
    os.open(".", os.O_RDONLY, dir_fd=folder)
    rest()


def maps_file(folder, rest):
    file = os.open("f", os.O_RDONLY, dir_fd=folder)

    # Python's own maps keep a descriptor open.
    size, offset = ctypes.c_size_t(1), ctypes.c_long(0)
    assert libc.mmap(None, size, mmap.PROT_READ, mmap.MAP_SHARED, file, offset) != -1
    os.close(file)
    rest()


def in_own_thread(way):
    """Only a second thread is in the folder, with a working folder and descriptors of its own."""

    def enter(folder, rest):
        entered = threading.Event()

        def run():
            assert libc.unshare(CLONE_FS | CLONE_FILES) == 0
            own = os.dup(folder)
            os.closerange(3, own)
            way(own, lambda: (os.close(own), entered.set(), time.sleep(LIFETIME)))

        threading.Thread(target=run).start()
        assert entered.wait(60)
        rest()

    return enter


def after_main_thread(way):
    """The main thread ends, which leaves /proc/PID looking like a zombie's."""

    def enter(folder, rest):
        def outlive():
            wait_until(lambda: ") Z " in Path("/proc/self/stat").read_text(), "it has ended")
            rest()

        way(folder, lambda: (threading.Thread(target=outlive).start(), libc.pthread_exit(None)))

    return enter


WAYS = {way.__name__: way for way in [works_in, runs_program, opens_file, opens_folder, maps_file]}
WAYS |= {f"thread_{way.__name__}": in_own_thread(way) for way in [works_in, opens_file]}
WAYS |= {f"last_{way.__name__}": after_main_thread(way) for way in [works_in, opens_file, maps_file]}
