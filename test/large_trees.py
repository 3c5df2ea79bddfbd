#!/usr/bin/env python3
"""Runs the built program on a wide tree, and on one that's deeper than a path can name."""
import os

from checks import report


def listed(source, copy):
    report("--list", "todo", source, copy)
    with open("todo") as file:
        return file.read()


def write(path, text, mode):
    with open(path, "w") as file:
        file.write(text)
    os.chmod(path, mode)
    os.utime(path, (0, 0))


def make_wide(top, mode):
    os.mkdir(top)
    for number in range(30_000):
        write(f"{top}/{number}", str(number), mode)
    os.utime(top, (0, 0))
    os.chmod(top, 0o755)


def make_deep(top, make_bottom):
    start = os.getcwd()
    for name in [top] + ["a-name-of-some-length"] * 500:
        os.mkdir(name)
        os.utime(".", (0, 0))
        os.chdir(name)
    make_bottom()
    os.utime(".", (0, 0))
    os.chdir(start)


make_wide("wide", 0o664)
make_wide("wide-copy", 0o644)
write("wide-copy/777", "778", 0o664)
wide = report("wide", "wide-copy")
assert "explains 29,999 differences, contradicted by 1 entry" in wide, wide
assert wide.endswith("Leftovers (1)\n  777: contents differ\n"), wide
assert listed("wide", "wide-copy") == "".join(sorted(f"{number}\0" for number in range(30_000)))

make_deep("deep", lambda: write("bottom", "a", 0o644))
make_deep("deep-copy", lambda: write("bottom", "b", 0o644))
deep = report("deep", "deep-copy")
assert "Leftovers (1)" in deep and deep.endswith("/bottom: contents differ\n"), deep
assert listed("deep", "deep-copy") == "a-name-of-some-length/" * 500 + "bottom\0"

# A link can only be followed by its whole path, so down here its replacement is unknown.
make_deep("deep-link", lambda: os.symlink("/dev/null", "bottom"))
deep = report("deep-link", "deep")
assert "/bottom: link became a file\n\nUnknown (1)\n" in deep, deep
