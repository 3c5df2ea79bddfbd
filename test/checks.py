"""What the Python scripts share. It has no #! line, so it isn't run as a test itself."""
import os
import subprocess

PROGRAM = os.environ["PROGRAM"]


def report(*arguments, exit_code=1):
    """Runs the program, checks its exit code, and returns what it printed."""
    run = subprocess.run([PROGRAM, *arguments], capture_output=True, text=True)
    assert run.returncode == exit_code, run
    return run.stdout
