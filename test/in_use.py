#!/usr/bin/env python3
"""Surveys a real drive while several of the staff save its files as fast as they can."""
import multiprocessing
import os

from program import survey

FILES = [f"Z/a/b/c/d/{name}.ods" for name in ["plan", "memo", "fees"]]
WANTED = [(FILES[0], 40), ("Z/quick.ods", 9)] * 200


def save(file, draft):
    open(draft, "w").close()
    os.rename(draft, f"drive/{file}")


def keep_saving(number, is_done):
    # The drafts are outside the drive, where they add no name to scan.
    for _ in range(200_000):
        if is_done.is_set():
            return
        for file in FILES:
            save(file, f"draft {number}")


os.makedirs("drive/Z/a/b/c/d")
for file in FILES:
    save(file, "draft")
os.symlink("a/b/c/d/fees.ods", "drive/Z/quick.ods")
still = survey("drive", WANTED, timeout=60)

processes = multiprocessing.get_context("fork")
is_done = processes.Event()
for number in range(2):
    processes.Process(target=keep_saving, args=(number, is_done)).start()
try:
    for _ in range(100):
        assert survey("drive", WANTED, timeout=60) == still
finally:
    is_done.set()
