#!/usr/bin/env python3
"""Surveys a large drive and a very deep one, and the nine crowded levels that SPEC.md describes."""
import os
import random

from program import survey


def touch(path, top):
    """Makes the file, and returns its path from the top of its drive."""
    open(path, "w").close()
    return os.path.relpath(path, top)


# Each level shows 50 names, so a route costs 9 * 60. The shortcut leaves 2 * 60 + 1.
folder = "crowded"
for level in range(9):
    folder += f"/level {level}"
    os.makedirs(folder)
    files = [touch(f"{folder}/sheet {n}", "crowded/level 0") for n in range(50 if level == 8 else 49)]
report = survey("crowded/level 0", [(path, 20) for path in files], "--limit", "1", timeout=120)
assert report.endswith("before  540,000\n  after   121,000\n  saved   419,000 (77%)\n"), report

rng = random.Random(1)
folders = ["large"]
for n in range(5_000):
    folders.append(f"{rng.choice(folders)}/folder {n}")
    os.makedirs(folders[-1])
files = [touch(f"{rng.choice(folders)}/sheet {n}", "large") for n in range(50_000)]
for n in range(500):
    os.symlink(os.path.abspath(rng.choice(folders)), f"{rng.choice(folders)}/link {n}")
wanted = [(path, rng.randrange(1, 100)) for path in files[:1_000]]
report = survey("large", wanted, "--limit", "20", timeout=120)
assert report.startswith("Surveyed 5,001 folders and 500 links")
assert report.count("\n     saves  ") == 20 and report.count("\n    after  ") == 1_000

named = zip(["--start", "--in", "--not-in"] * 10, folders[20::7])
options = [f"{option}={os.path.abspath(folder)}" for option, folder in named]
report = survey("large", [(path, 1) for path in files[:1_000]], "--limit", "20", *options, timeout=120)
assert report.count("\nShortcuts may go in ") == 10 and report.count("\n     saves  ") == 20

deep = "deep" + "/d" * 400
os.makedirs(deep)
report = survey("deep", [(touch(f"{deep}/sheet", "deep"), 1)], timeout=120)
assert report.endswith("before  4,411\n  after      12\n  saved   4,399 (99%)\n"), report[-100:]
