#!/usr/bin/env python3
"""Surveys a drive on which each of 20,000 projects has a link to the forms that are wanted."""
import os
import subprocess

FORMS = "Finance/Office/Shared/Forms"
PROJECTS = [f"Projects/y{n // 1_000}/p{n}" for n in range(20_000)]
WANTED = [f"{FORMS}/g{n // 20}/f{n % 20}.ods" for n in range(1_000)]


def survey(*options):
    rows = "".join(f"{file},{1_000 // k}\n" for k, file in enumerate(WANTED, 1))
    command = [os.environ["PROGRAM"], ".", "-", "-n", "20", *options]
    return subprocess.check_output(command, input=f"file,frequency\n{rows}", text=True, timeout=40)


def link(at, target):
    os.symlink(os.path.abspath(target), at)


for project in PROJECTS:
    os.makedirs(project)
for file in WANTED:
    os.makedirs(os.path.dirname(file), exist_ok=True)
    open(file, "w").close()
without_links = survey()

for project in PROJECTS:
    link(f"{project}/Forms", FORMS)
assert survey() == without_links.replace(" 0 links", " 20,000 links", 1)
