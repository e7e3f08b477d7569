"""Runs the built program, for the scripts beside this file."""
import os
import subprocess

PROGRAM = os.environ["PROGRAM"]


def survey(top, wanted, *options, timeout):
    """Returns what the program prints. `wanted` has each file, as the list names it, and its
    frequency. It fails unless every file is priced within `timeout` seconds."""
    rows = "".join(f"{file},{frequency}\n" for file, frequency in wanted)
    command = [PROGRAM, top, "-", *options]
    return subprocess.check_output(command, input=f"file,frequency\n{rows}", text=True, timeout=timeout)
