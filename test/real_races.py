#!/usr/bin/env python3
"""Runs the built program on a real disk, while something else changes what it's looking at."""
import fcntl
import os
import shutil
import signal
import subprocess
import threading
import time
from pathlib import Path

from checks import PROGRAM


def keep_switching(link, targets, stop):
    while not stop.is_set():
        for target in targets:
            os.symlink(target, "next")
            os.rename("next", link)


def check_switched_link(tree):
    changed = os.stat(tree).st_ctime_ns
    stop = threading.Event()
    switcher = threading.Thread(target=keep_switching, args=("sw", [tree, "out"], stop), daemon=True)
    switcher.start()
    for _ in range(400):
        run = subprocess.run([PROGRAM, "--list", "sw/q", "old", "new"], capture_output=True)
        assert os.stat(tree).st_ctime_ns == changed, os.listdir(tree)
        if run.returncode == 1:
            assert Path("out/q").read_bytes() == b"a\0"
            os.remove("out/q")
        else:
            assert run.returncode == 2 and b"the list wasn't saved: " in run.stderr, run
    stop.set()
    switcher.join()


def run_held_up(meddle):
    """Calls meddle while a lease keeps the program from opening old/a/big. Returns the report."""
    signal.pthread_sigmask(signal.SIG_BLOCK, [signal.SIGIO])
    with open("old/a/big") as big:
        try:
            fcntl.fcntl(big, fcntl.F_SETLEASE, fcntl.F_WRLCK)
        except OSError:
            Path(os.environ["SKIP_FILE"]).write_text("this disk has no leases\n")
            raise SystemExit
        run = subprocess.Popen([PROGRAM, "old", "new"], stdout=subprocess.PIPE, text=True)
        assert signal.sigtimedwait([signal.SIGIO], 60)
        meddle()
    return run.communicate()[0]


def pass_through_z():
    Path("old/z/tmp").touch()
    os.remove("old/z/tmp")


def replace_z():
    """The new folder is likely to get the old one's inode number."""
    time.sleep(0.05)  # The disk's clock has to tick.
    shutil.rmtree("old/z")
    os.mkdir("old/z")


def records_births():
    return subprocess.check_output(["stat", "-c", "%W", "old"]).strip() != b"0"


for folder in ["old", "new", "out"]:
    os.mkdir(folder)
Path("old/a").touch()
for top in ["old", "new"]:
    os.utime(top, (0, 0))
for top in ["old", "new"]:
    check_switched_link(top)

os.remove("old/a")
for top in ["old", "new"]:
    os.makedirs(f"{top}/z/sub")
    os.mkdir(f"{top}/a")
    Path(f"{top}/a/big").touch()
Path("old/z/sub/lost").touch()
report = run_held_up(pass_through_z)
assert "z/sub/lost: file is missing" in report and "Unknown" not in report, report
if records_births():
    report = run_held_up(replace_z)
    assert "Unknown (1)\n  z: can't read the folder in the source" in report, report
