#!/usr/bin/env python3
"""Surveys a drive on which each of 20,000 projects has a link to the forms that are wanted."""
import os
import random

from program import survey

FORMS = "Finance/Office/Shared/Forms"
PROJECTS = [f"Projects/y{n // 1_000}/p{n}" for n in range(20_000)]
FILES = [f"{FORMS}/g{n // 20}/f{n % 20}.ods" for n in range(1_000)]
WANTED = [(file, 1_000 // k) for k, file in enumerate(FILES, 1)]


def with_links_counted(report):
    return report.replace(" 0 links", " 20,000 links", 1)


def link(at, target):
    os.symlink(os.path.abspath(target), at)


for project in PROJECTS:
    os.makedirs(project)
for file in FILES:
    os.makedirs(os.path.dirname(file), exist_ok=True)
    open(file, "w").close()
without_links = survey(".", WANTED, "-n", "20", timeout=40)

for project in PROJECTS:
    link(f"{project}/Forms", FORMS)
assert survey(".", WANTED, "-n", "20", timeout=40) == with_links_counted(without_links)

# Nor does it matter how full a project is, how deep its link is, or whether that leads to a part of
# the forms or another project. Each has one way on, so from the top, a shortcut to where that leads
# does better. From Projects, which is off the forms' routes, one to a project could be the best.
rng = random.Random(1)
links = []
for project in PROJECTS:
    os.remove(f"{project}/Forms")
    folder = project + rng.choice(["", "", "", "/docs", "/docs/admin"])
    os.makedirs(folder, exist_ok=True)
    for n in range(rng.choice([0, 0, 0, 1, 4])):
        open(f"{project}/note {n}", "w").close()
    file = rng.choice(FILES)
    others = [os.path.dirname(FORMS), os.path.dirname(file), file, rng.choice(PROJECTS)]
    links.append((f"{folder}/link", rng.choice([FORMS] * 4 + others)))

cases = [["-n", "20", "--not-in", "Projects", "--name-cost", price] for price in ["1", "50"]]
without_links = [survey(".", WANTED, *options, timeout=40) for options in cases]
for at, target in links:
    link(at, target)
for options, expected in zip(cases, without_links):
    assert survey(".", WANTED, *options, timeout=40) == with_links_counted(expected)
