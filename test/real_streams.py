#!/usr/bin/env python3
"""Sends each standard stream to each kind of place, and gives --list each name for that place.

A run either keeps the report and the list whole and apart, or says why it can't and exits with 2.
"""
import itertools
import os
import re
import socket
import subprocess
import tempfile
from pathlib import Path

from checks import PROGRAM

TOP = os.getcwd()
TREES = [f"{TOP}/old", f"{TOP}/new"]


def open_place(kind):
    """Returns a descriptor to read the place, one to write it, and the names that it has."""
    if kind == "pipe":
        return *os.pipe(), []
    if kind == "socket":
        return *(end.detach() for end in socket.socketpair()), []
    if kind == "named pipe":
        os.mkfifo("place")
    reader = os.open("place", os.O_RDONLY | os.O_CREAT | os.O_NONBLOCK)
    writer = os.open("place", os.O_WRONLY | (os.O_APPEND if kind == "log" else 0))
    if kind == "removed file":
        os.remove("place")
        return reader, writer, []
    os.link("place", "twin")
    os.symlink("place", "link")
    os.symlink(".", "via")
    return reader, writer, ["place", os.path.abspath("place"), "twin", "link", "via/place"]


def try_name(kind, number, choice):
    """Tries one of the place's names, and returns whether it has more."""
    os.chdir(tempfile.mkdtemp(dir=TOP))
    stream = {1: "stdout", 2: "stderr"}[number]
    reader, writer, names = open_place(kind)
    os.symlink(f"/dev/{stream}", "to-stream")
    names += [f"/dev/{stream}", "to-stream", f"/dev/fd/{number}", f"/proc/self/fd/{number}"]
    names += [f"/dev/fd/{writer}", "apart"]
    file = names[choice]

    streams = {"stdout": subprocess.PIPE, "stderr": subprocess.PIPE, stream: writer}
    run = subprocess.run([PROGRAM, "--list", file, *TREES], pass_fds=[writer], **streams)
    os.close(writer)
    with open(reader, "rb") as place:
        setattr(run, stream, place.read())

    case = f"{stream} to a {kind}, with --list {file}: {run}"
    assert run.stdout == REPORT, case
    if file == "apart":
        assert (run.returncode, run.stderr, Path(file).read_bytes()) == (1, b"", b"a\0"), case
    else:
        assert re.fullmatch(b"faithful: the list wasn't saved: [^\0\n]+\n", run.stderr), case
        assert run.returncode == 2, case
    return choice + 1 < len(names)


for tree in TREES:
    os.mkdir(tree)
Path("old/a").touch()
for tree in TREES:
    os.utime(tree, (0, 0))
REPORT = subprocess.run([PROGRAM, *TREES], capture_output=True).stdout

for kind in ["file", "log", "removed file", "pipe", "named pipe", "socket"]:
    for number in [1, 2]:
        for choice in itertools.count():
            if not try_name(kind, number, choice):
                break

# A reader that has gone, as head does, gets no complaint, and the list is still saved.
reader, writer = os.pipe()
os.close(reader)
run = subprocess.run([PROGRAM, "--list", "todo", *TREES], stdout=writer, stderr=subprocess.PIPE)
assert (run.returncode, run.stderr, Path("todo").read_bytes()) == (2, b"", b"a\0"), run

# A device can take both.
_screen, terminal = os.openpty()
for output, device in [(subprocess.DEVNULL, "/dev/null"), (terminal, os.ttyname(terminal))]:
    for file in [device, "/dev/stdout"]:
        assert subprocess.run([PROGRAM, "--list", file, *TREES], stdout=output).returncode == 1, file
