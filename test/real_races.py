#!/usr/bin/env python3
"""Runs the built program on a real disk, while something else changes what it's looking at."""
import os
import subprocess
import threading
from pathlib import Path

PROGRAM = os.environ["PROGRAM"]


def keep_switching(link, targets, stop):
    while not stop.is_set():
        for target in targets:
            os.symlink(target, "next")
            os.rename("next", link)


def check_switched_link(tree):
    changed = os.stat(tree).st_ctime_ns
    stop = threading.Event()
    switcher = threading.Thread(target=keep_switching, args=("sw", [tree, "out"], stop), daemon=True)
    switcher.start()
    for _ in range(400):
        run = subprocess.run([PROGRAM, "--list", "sw/q", "old", "new"], capture_output=True)
        assert os.stat(tree).st_ctime_ns == changed, os.listdir(tree)
        if run.returncode == 1:
            assert Path("out/q").read_bytes() == b"a\0"
            os.remove("out/q")
        else:
            assert run.returncode == 2 and b"the list wasn't saved: " in run.stderr, run
    stop.set()
    switcher.join()


for folder in ["old", "new", "out"]:
    os.mkdir(folder)
Path("old/a").touch()
for top in ["old", "new"]:
    os.utime(top, (0, 0))
for top in ["old", "new"]:
    check_switched_link(top)
