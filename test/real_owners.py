#!/usr/bin/env python3
"""Runs the built program on a real disk, on trees whose entries belong to many users."""
import os
import subprocess
import time

from checks import report


def below_table(source, copy):
    """The lines about causes and leftovers, without each cause's examples."""
    lines = report(source, copy).split("ACLs.\n")[1].splitlines()
    return [line.strip() for line in lines if line and not line.startswith("      ")]


def settle(path, owner, group):
    os.chown(path, owner, group, follow_symlinks=False)
    os.utime(path, (0, 0), follow_symlinks=False)


def make_file(path, owner, group):
    open(path, "w").close()
    settle(path, owner, group)


def make_programs(top, owner, group):
    os.mkdir(top)
    for name, mode in [("a", 0o755), ("sg", 0o2755), ("su", 0o4755)]:
        make_file(f"{top}/{name}", owner, group)
        os.chmod(f"{top}/{name}", mode)
    os.symlink("a", f"{top}/l")
    for path in [f"{top}/l", top]:
        settle(path, owner, group)


def make_homes(top, number_of):
    os.mkdir(top)
    for user in range(1, 1001):
        number = number_of(user)
        os.mkdir(f"{top}/{user}")
        for name in range(99):
            make_file(f"{top}/{user}/{name}", number, number)
        settle(f"{top}/{user}", number, number)
    settle(top, 0, 0)


LARGEST = 2**32 - 2
try:
    make_file("probe", LARGEST, LARGEST)
except OSError:
    with open(os.environ["SKIP_FILE"], "w") as skip:
        skip.write("this user can't give files away\n")
    raise SystemExit

make_programs("programs", LARGEST, 50)
subprocess.run(["cp", "-a", "programs", "exact"], check=True)
report("programs", "exact", exit_code=0)

make_programs("roots", 0, 0)
found = below_table("programs", "roots")
assert found == [
    "Causes (2)",
    "Every entry had its owner set to 0",
    "explains 4 differences, contradicted by 0 entries",
    "Every entry had its group set to 0",
    "explains 4 differences, contradicted by 0 entries",
    "Leftovers (2)",
    "sg: group 50 became 0, and the copy is set-group-ID",
    "su: owner 4294967294 became 0, and the copy is set-user-ID",
], found

# Each of a thousand users has a new number, and so has each one's group.
make_homes("homes", lambda user: 1000 + user)
make_homes("new-homes", lambda user: 5000 - user)
start = time.monotonic()
found = below_table("homes", "new-homes")
seconds = time.monotonic() - start
expected = ["Causes (2,000)"]
for word in ["owner", "group"]:
    for user in range(1, 1001):
        expected.append(f"Every entry whose {word} was {1000 + user} had that changed to {5000 - user}")
        expected.append("explains 100 differences, contradicted by 0 entries")
assert found == expected, found[:9]
assert seconds <= 10, seconds
