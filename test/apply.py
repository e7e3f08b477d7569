#!/usr/bin/env python3
"""Surveys random real drives, makes the proposed shortcuts, and checks the report against the disk."""
import csv
import os
import random
import re
import subprocess

PROGRAM = os.environ["PROGRAM"]
# The last one isn't UTF-8.
NAMES = ["plan", "-n", "it's", "a b", "$(touch hacked)", "two\nlines", 'a,"b"', "é", "caf\udce9"]


def make_drive(top, rng):
    """Returns the wanted files and their frequencies."""
    os.mkdir(top)
    folders, wanted = [top], []
    for n in range(60):
        path = f"{rng.choice(folders[-4:])}/{rng.choice(NAMES)} {n}"
        if rng.random() < 0.4:
            os.mkdir(path)
            folders.append(path)
        else:
            open(path, "w").close()
            if rng.random() < 0.4:
                wanted.append((path, rng.randrange(30)))
    for n in range(rng.randrange(5)):
        folder = rng.choice(folders)
        target = rng.choice(folders + [path for path, _ in wanted] + [f"{top}/gone"])
        spelled = rng.choice([os.path.abspath(target), os.path.relpath(target, folder)])
        os.symlink(spelled, f"{folder}/{rng.choice(['', '.'])}link {n}")
    return wanted


def costs_from(start, follows_hidden=False):
    """Returns the least cost of getting to each real path, at the default prices."""
    start = os.path.realpath(start)
    costs, waiting = {start: 0}, [start]
    while waiting:
        folder = waiting.pop()
        if not os.path.isdir(folder):
            continue
        names = [name for name in os.listdir(folder) if follows_hidden or name[0] != "."]
        cost = costs[folder] + 10 + len(names)
        for name in names:
            path = os.path.realpath(f"{folder}/{name}")
            if path not in costs or cost < costs[path]:
                costs[path] = cost
                waiting.append(path)
    return costs


def real_total(top, wanted):
    costs = costs_from(top)
    return sum(costs[os.path.realpath(path)] * frequency for path, frequency in wanted)


def contents(top):
    return {f"{above}/{name}" for above, folders, files in os.walk(top) for name in folders + files}


def numbers(pattern, report):
    return [int(found.replace(",", "")) for found in re.findall(pattern, report, re.MULTILINE)]


def check(seed):
    """Returns how many shortcuts were proposed."""
    top = f"drive {seed}"
    wanted = make_drive(top, random.Random(seed))
    with open("wanted.csv", "w", encoding="utf-8", errors="surrogateescape", newline="") as file:
        rows = [(os.path.relpath(path, top), frequency) for path, frequency in wanted]
        csv.writer(file).writerows([("file", "frequency")] + rows)

    untouched = contents(top)
    command = [PROGRAM, top, "wanted.csv", "--limit", "4"]
    report = subprocess.check_output(command).decode()
    script = subprocess.check_output(command + ["--script"])
    assert contents(top) == untouched

    [before] = numbers(r"^  before +([\d,]+)$", report)
    [after] = numbers(r"^  after +([\d,]+)$", report)
    savings = numbers(r"^     saves +(-?[\d,]+)", report)
    costs = numbers(r"names?: ([\d,]+) x", report)
    assert before == sum(cost * frequency for cost, (_, frequency) in zip(costs[0::2], wanted))
    assert after == sum(cost * frequency for cost, (_, frequency) in zip(costs[1::2], wanted))
    assert sum(savings) == before - after

    assert before == real_total(top, wanted)
    subprocess.run(["sh"], input=script, check=True)
    assert after == real_total(top, wanted)

    made = contents(top) - untouched
    assert len(made) == len(savings) <= 4
    for link in made:
        assert os.path.islink(link) and os.access(link, os.R_OK)
        assert os.path.realpath(os.path.dirname(link)) not in costs_from(link, follows_hidden=True)
    return len(made)


proposed = 0
for seed in range(100):
    try:
        proposed += check(seed)
    except Exception:
        print(f"seed {seed} failed")
        raise
assert proposed > 200, proposed
