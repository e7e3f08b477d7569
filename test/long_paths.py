#!/usr/bin/env python3
"""Near Linux's limit on a path, each proposed shortcut can still be made and opened."""
import os
import random
import subprocess

from program import survey

# Linux allows 4,095 bytes, but Stet refuses the last two, and the report says so.
MAX_PATH = 4_093
MAX_HOST = MAX_PATH - 1 - 255  # The longest name still fits in a folder with this path.


def path_of(start, size, name_size):
    """A path of `size` bytes, in names of about `name_size`."""
    rest = ("/" + "n" * name_size) * size
    return (start + rest)[: size - 1] + "n"


def check(top, host_size, host_name_size, target_size, file_name_size):
    """The only route goes from a busy top to a quiet folder, the host, and on by a link. Returns
    whether a shortcut was put in the host."""
    top = os.path.abspath(top)
    host = path_of(f"{top}/.host", host_size, host_name_size)
    ending = f"/a/b/{'f' * file_name_size}"
    start = path_of(f"{top}/.far", target_size - len(ending), 200)
    subprocess.run(["mkdir", "-p", host, f"{start}/a/b"], check=True)
    for file in f"{top}/busy", start + ending:
        open(file, "w").close()
    os.symlink(host, f"{top}/in")
    os.symlink(start, f"{host}/l")

    script = survey(top, [("busy", 1000), (start + ending, 1)], "--script", timeout=120)
    subprocess.run(["sh"], input=script, text=True, check=True)
    made = [name for name in os.listdir(host) if name != "l"]
    assert all(os.path.samefile(f"{host}/{name}", start + ending) for name in made)
    return bool(made)


check("long link", host_size=4_000, host_name_size=200, target_size=1_000, file_name_size=200)
assert check("long target", host_size=1_000, host_name_size=1, target_size=4_000, file_name_size=5)

rng = random.Random(1)
for n in range(40):
    host_size = rng.choice([rng.randrange(500, MAX_HOST), MAX_HOST, rng.randrange(MAX_HOST, 4_092)])
    host_name_size = rng.choice([9, 30, 200])
    target_size = rng.choice([rng.randrange(1_000, MAX_PATH), MAX_PATH])
    is_made = check(f"drive {n}", host_size, host_name_size, target_size, rng.choice([1, 100, 255]))
    assert is_made or host_size > MAX_HOST, n

# A link to a file whose real path is too long to find is only a name.
half = path_of("n", 3_000, 200)
for folder, link in ("far/a", "far/b"), ("far/b", "far/c"):
    subprocess.run(["mkdir", "-p", folder], check=True)
    subprocess.run(["mkdir", "-p", half], cwd=folder, check=True)
    os.symlink(os.path.abspath(f"{folder}/{half}"), link)
open("far/c/sheet", "w").close()
os.mkdir("near")
os.symlink("../far/c/sheet", "near/link")
report = survey("near", [], timeout=120)
assert "Not surveyed" not in report, report
