#!/usr/bin/env python3
"""Surveys random real drives, makes the proposed shortcuts, and checks the report against the disk."""
import collections
import csv
import dataclasses
import multiprocessing
import os
import pathlib
import random
import re
import subprocess
from os.path import realpath

from program import PROGRAM

# The last one isn't UTF-8.
NAMES = ["plan", "-n", "it's", "a b", "$(touch hacked)", "two\nlines", 'a,"b"', "é", "caf\udce9"]
DEFAULT_PRICES = (10, 1)


@dataclasses.dataclass
class Kind:
    """A kind of drive, and how many of them are surveyed."""

    count: int
    has_moved_folders: bool = False  # One or two are outside the drive, and left links behind.
    has_namesakes: bool = False  # Its names repeat.
    has_folder_options: bool = False  # It's surveyed with --start, --in and --not-in.


KINDS = [
    Kind(200),
    Kind(60, has_moved_folders=True),
    Kind(100, has_folder_options=True),
    Kind(40, has_moved_folders=True, has_folder_options=True),
    Kind(80, has_namesakes=True),
    Kind(20, has_namesakes=True, has_folder_options=True),
]
KIND_BY_SEED = [kind for kind in KINDS for _ in range(kind.count)]

# How often the drives had each thing that's worth testing.
met = collections.Counter()


def make_drive(top, rng, moves):
    """Returns the wanted files and their frequencies. It moves some folders out of the drive."""
    os.mkdir(top)
    folders, wanted = [top], []
    for n in range(60):
        dot = "." if rng.random() < 0.04 else ""
        path = f"{rng.choice(folders[-4:])}/{dot}{rng.choice(NAMES)} {n}"
        if rng.random() < 0.4:
            os.mkdir(path)
            folders.append(path)
        else:
            open(path, "w").close()
            if rng.random() < 0.4:
                wanted.append((path, rng.randrange(30)))
    for n in range(moves):
        folder, away = rng.choice(folders[1:]), os.path.abspath(f"{top} away {n}")
        os.rename(realpath(folder), away)
        if os.path.islink(folder):
            os.remove(folder)
        os.symlink(away, folder)
    files = [path for path, _ in wanted]
    for n in range(rng.randrange(4) if files else 0):
        twin = f"{rng.choice(folders)}/{rng.choice(['', '', '.'])}twin {n}"
        os.link(rng.choice(files), twin)
        files.append(twin)
        if rng.random() < 0.3:
            wanted.append((twin, rng.randrange(30)))
    for n in range(rng.randrange(5)):
        folder = rng.choice(folders)
        target = rng.choice(folders + files + [f"{top}/gone"] * 4)
        spelled = rng.choice([os.path.abspath(target), os.path.relpath(target, realpath(folder))])
        os.symlink(spelled, f"{folder}/{rng.choice(['', '.'])}link {n}")
    return wanted


def make_namesakes(top, rng):
    """Like make_drive, with so few names that they repeat. Some that a shortcut would like are
    taken, or mentioned by a broken link."""
    folders = ["Fire", "FIRE", "-it's", "Fire - Fire", ".team", "é" * 124, "\udce9" * 248]
    wanted, ending = {}, rng.choice([["plan"], ["plan"], ["Budget", "plan"]])
    for n in range(6):
        names = ["a", "b", "c"][: rng.randrange(4)] + rng.choices(folders, k=rng.randrange(1, 3))
        names += [rng.choice([name, name, name.upper(), "memo"]) for name in ending]
        path = "/".join([top] + names)
        os.makedirs(os.path.dirname(path), exist_ok=True)
        for file in [path] + [f"{path} {more}" for more in range(2 * len(ending) - 2)]:
            open(file, "w").close()
            wanted[file] = rng.randrange(20, 30)
        if ".team" in names:
            above = "/".join([top] + names[: names.index(".team")])
            os.symlink(".team", f"{above}/team {n}")
        liked = " - ".join(names[-len(ending) - 1 :][:2])
        if len(os.fsencode(liked)) <= 255 and rng.random() < 0.2:
            open(f"{top}/{liked.upper()}", "w").close()
        elif len(os.fsencode(liked)) <= 255 and rng.random() < 0.2:
            os.symlink(os.path.abspath(f"{top}/{liked}"), f"{path} link {n}")
    return list(wanted.items())


def is_inside(path, top):
    return f"{path}/".startswith(f"{realpath(top)}/")


def spelled(path, top):
    """How the report names a real path."""
    return printed(os.path.relpath(path, realpath(top)) if is_inside(path, top) else path)


def folders_above(path):
    return {realpath(folder) for folder in pathlib.PurePath(path).parents}


def printed(name):
    return re.sub("[\n\udce9]", "\ufffd", name)


class Browser:
    """Someone who browses the real disk."""

    def __init__(self, prices, sees_hidden, may_open=lambda folder: True, bookmarks=()):
        self.folder_price, self.name_price = prices
        self.sees_hidden, self.may_open, self.bookmarks = sees_hidden, may_open, bookmarks

    def names(self, folder):
        return [name for name in os.listdir(folder) if self.sees_hidden or name[0] != "."]

    def costs_from(self, start):
        """Returns the least cost of getting to each file and folder, by its real path."""
        waiting = [start, *self.bookmarks]
        costs = {realpath(folder): 0 for folder in waiting}
        while waiting:
            folder = realpath(waiting.pop())
            if not os.path.isdir(folder) or not self.may_open(folder):
                continue
            names = self.names(folder)
            cost = costs[folder] + self.folder_price + self.name_price * len(names)
            for path in filter(os.path.exists, (f"{folder}/{name}" for name in names)):
                path = realpath(path) if os.path.islink(path) else path
                if cost < costs.get(path, cost + 1):
                    costs[path] = cost
                    waiting.append(path)
        return costs

    def efforts(self, top, wanted):
        costs = self.costs_from(top)
        return [costs[realpath(path)] * frequency for path, frequency in wanted]

    def follow(self, top, route):
        """Returns where a printed route ends, the names that it scans, and its cost."""
        at = top
        if start := re.match("from (.*?): ", route):
            [at] = {folder for folder in self.bookmarks if spelled(folder, top) == start[1]}
            route = route[start.end() :]
            met["routes from a start"] += 1
        scanned, choices = 0, route.split(" > ")
        for choice in choices:
            names = self.names(at)
            [name] = [name for name in names if printed(name) == choice.strip("[]")]
            at, scanned = f"{at}/{name}", scanned + len(names)
            assert os.path.islink(at) == choice.startswith("[")
        return at, scanned, self.folder_price * len(choices) + self.name_price * scanned


def contents(top):
    """Returns each path on the drive, with what any change to it would alter."""
    paths = [f"{above}/{name}" for above, folders, files in os.walk(top) for name in folders + files]
    return {path: os.lstat(path).st_ctime_ns for path in [top] + paths}


def number(text):
    return int(text.replace(",", ""))


def check_routes(report, label, browser, top, wanted):
    """The routes and the total with this label are right for the drive as it is now."""
    pattern = rf"^    {label} +(.*)\n +(\S+) folders?, (\S+) names?: (\S+) x (\S+) = (\S+)$"
    routes = re.findall(pattern, report, re.MULTILINE)
    assert len(routes) == len(wanted)
    least, total = browser.costs_from(top), 0
    for (route, *figures), (path, frequency) in zip(routes, wanted):
        end, scanned, cost = browser.follow(top, route)
        assert realpath(end) == realpath(path) and cost == least[realpath(path)]
        expected = [route.count(" > ") + 1, scanned, cost, frequency, cost * frequency]
        assert list(map(number, figures)) == expected
        total += cost * frequency
        met["routes to a file with hard links"] += os.stat(end).st_nlink > 1
        met["routes out of the drive"] += not is_inside(realpath(end), top)
        met["routes by a hidden name"] += "/." in end
    assert list(map(number, re.findall(rf"^  {label} +(\S+)$", report, re.MULTILINE))) == [total]


def make_shortcuts(report, script, browser, top, wanted):
    """Runs the script a link at a time, checks each against its proposal, and returns them."""
    pattern = r"^  \d+\. (.*)\n +in +(.*)\n +to +(.*)\n +saves +(\S+) \((\S+) gained, less (\S+) for"
    proposals = re.findall(pattern, report, re.MULTILINE)
    start, *commands = re.split(rb"^(?=ln )", script, flags=re.MULTILINE)
    assert len(commands) == len(proposals)

    made = []
    for (name, folder, target, *figures), command in zip(proposals, commands):
        paths, efforts = contents(top).keys(), browser.efforts(top, wanted)
        subprocess.run(["sh"], input=start + command, check=True)
        [link] = contents(top).keys() - paths
        made.append(link)
        inside = "" if folder == "the top folder" else f"{folder}/"
        assert printed(os.path.relpath(link, top)) == inside + name
        assert spelled(realpath(link), top) == target

        falls = [was - now for was, now in zip(efforts, browser.efforts(top, wanted))]
        gain, clutter = sum(max(fall, 0) for fall in falls), sum(max(-fall, 0) for fall in falls)
        assert list(map(number, figures)) == [gain - clutter, gain, clutter]
        met["shortcuts"] += 1
        met["shortcuts to a folder"] += os.path.isdir(link)
        met["shortcuts out of the drive"] += not is_inside(realpath(link), top)
        met["shortcuts below the top"] += inside != ""
    return made


def check_shortcut(link, browser, top, wanted):
    """With all the others in place, it can be read, makes no loop, and can't be spared."""
    assert os.path.islink(link) and os.access(link, os.R_OK)
    beyond = Browser(DEFAULT_PRICES, sees_hidden=True).costs_from(link)
    assert realpath(os.path.dirname(link)) not in beyond

    total, target = sum(browser.efforts(top, wanted)), os.readlink(link)
    os.remove(link)
    assert sum(browser.efforts(top, wanted)) > total
    os.symlink(target, link)


def check_stale_script(script, made, top, rng):
    """Takes the shortcuts away, and something that one of them needs, and runs the script again."""
    folders = {realpath(os.path.dirname(link)) for link in made}
    needed = sorted(folders | {realpath(link) for link in made})
    for link in made:
        os.remove(link)

    path = rng.choice(needed)
    above = sorted(each for each in folders_above(path) if is_inside(os.path.dirname(each), "."))
    gone, away = rng.choice([path] * 3 + above), os.path.abspath(f"{top} gone")
    holds_shortcuts = gone != realpath(top) and any(is_inside(folder, gone) for folder in folders)
    lost = [each for each in needed if is_inside(each, gone)]
    if gone == realpath(top):
        lost = [gone]

    os.rename(gone, away)
    left = rng.choice(["nothing", "a broken link", "the wrong kind"] + ["a link"] * 3 * holds_shortcuts)
    if left == "the wrong kind":
        open(gone, "w").close() if os.path.isdir(away) else os.mkdir(gone)
    elif left == "a link":
        os.symlink(away, gone)
        lost = [each for each in lost if each in folders]
    elif left == "a broken link":
        os.symlink("nowhere", gone)

    def paths():
        return [contents(each).keys() for each in [top, away] if os.path.isdir(each)]

    before = paths()
    done = subprocess.run(["sh"], input=script, capture_output=True)
    assert done.returncode == 1 and not done.stdout and paths() == before
    for each in lost:
        assert os.fsencode(each.removeprefix(f"{os.path.abspath(top)}/")) in done.stderr
    met[f"scripts that found {left}"] += 1
    met["scripts that found no drive"] += gone == os.path.abspath(top)


def check_names(made, top, mentioned, sees_hidden):
    """Each link has the name that a slow, plain reading of the rules gives it."""

    def target_names(link):
        path = realpath(link)
        return (os.path.relpath(path, realpath(top)) if is_inside(path, top) else path[1:]).split("/")

    def ending(link, count):
        return [name.casefold() for name in target_names(link)[-count:]]

    for position, link in enumerate(made):
        folder, name = os.path.split(link)
        there = [each for each in os.listdir(folder) if f"{folder}/{each}" not in made[position:]]
        there = {each.casefold() for each in there}
        assert name.casefold() not in there

        names, choices = target_names(link), []
        others = [each for each in made if each != link and os.path.dirname(each) == folder]
        if others := [each for each in others if ending(each, 1) == ending(link, 1)]:
            counts = range(1, len(names) + 1)
            enough = [n for n in counts if all(ending(each, n) != ending(link, n) for each in others)]
            new = " - ".join(names[-min(enough, default=len(names)) :])
            faults = {
                "too long": len(os.fsencode(new)) > 255,
                "hidden": new[0] == "." and not sees_hidden,
                "taken": new.casefold() in there,
                "mentioned": new.casefold() in mentioned,
            }
            met.update({f"path names that are {fault}": int(has) for fault, has in faults.items()})
            choices = [] if any(faults.values()) else [new]
            met["path names"] += len(choices)
            met["path names of folders"] += len(choices) * os.path.isdir(link)

        # A name that's too long loses its start. Each byte that isn't UTF-8 counts as four there.
        for prefix in ["Shortcut to "] + [f"Shortcut {n} to " for n in range(2, 20)]:
            own = names[-1]
            while len(re.sub("\udce9", "four", prefix + own).encode()) > 255:
                own = own[1:]
            choices.append(prefix + own)
        assert name == next(each for each in choices if each.casefold() not in there | mentioned)


def pick_folders(top, rng):
    """Returns real folders for --start, --in and --not-in."""
    folders = sorted(realpath(above) for above, _, _ in os.walk(top))
    named = rng.sample(folders, min(rng.randrange(6), len(folders)))
    split = rng.randrange(len(named) + 1)
    allowed, ruled_out = named[split // 2 :], named[: split // 2]
    return rng.choices(folders + allowed * 5, k=rng.randrange(4)), allowed, ruled_out


def folder_options(top, rng, groups):
    """Gives the folders in any order, by any spellings, and some of them twice."""
    options = []
    for option, folders in zip(["--start", "--in", "--not-in"], groups):
        for folder in folders + folders[: rng.randrange(2)]:
            alias = os.path.abspath(f"{top} alias {rng.random()}")
            os.symlink(folder, alias)
            spellings = [folder, alias, os.path.relpath(folder, top), os.path.relpath(alias, top) + "/"]
            spellings.append(f"{alias}/../{os.path.basename(folder)}")
            options.append(f"{option}={rng.choice(spellings)}")
    rng.shuffle(options)
    return options


def check_folders(report, made, top, groups):
    """The report lists the folders that were given, and each shortcut is where they allow."""
    openings = ["Routes may also start in", "Shortcuts may go in", "No shortcut goes in"]
    assert report.split("\n\n")[0].split("\n")[2:] == [
        f"{opening} {'the top folder' if folder == realpath(top) else spelled(folder, top)}"
        for opening, folders in zip(openings, groups)
        for folder in sorted(set(folders), key=os.fsencode)
    ]
    _, allowed, ruled_out = groups
    for link in made:
        folder = realpath(os.path.dirname(link))
        above = [named for named in allowed + ruled_out if is_inside(folder, named)]
        assert max(above, key=len) in allowed if above else not allowed
        met["shortcuts sideways"] += folder in allowed and not is_inside(realpath(link), folder)


class Case:
    """A random drive on the disk, its list of wanted files, and the options for its survey."""

    def __init__(self, seed):
        kind = KIND_BY_SEED[seed]
        self.top, self.rng = top, rng = f"drive {seed}", random.Random(seed)
        if kind.has_namesakes:
            self.listed, self.limit = make_namesakes(top, rng), 6
        else:
            self.listed = make_drive(top, rng, moves=1 + seed % 2 if kind.has_moved_folders else 0)
            self.limit = rng.choice([1, 2, 4, 4, 8])
        write_list(top, self.listed)

        # Of each kind, two drives in three get their own prices, and one in four gets --hidden.
        self.prices = pick_prices(rng) if seed % 3 != 0 else None
        self.sees_hidden = seed % 4 == 0
        self.groups = pick_folders(top, rng) if kind.has_folder_options else ([], [], [])

    def command(self):
        """The folder options are spelled and ordered anew each time."""
        command = [PROGRAM, self.top, f"{self.top}.csv", "--limit", str(self.limit)]
        if self.prices:
            command += ["--folder-cost", str(self.prices[0]), "--name-cost", str(self.prices[1])]
        if self.sees_hidden:
            command.append("--hidden")
        return command + folder_options(self.top, self.rng, self.groups)

    def browser(self):
        """Outside the drive, it opens only the folders on a listed file's path, as the survey does."""
        paths = [spelling for path, _ in self.listed for spelling in [path, realpath(path)]]
        on_the_way = set().union(*map(folders_above, paths))

        def may_open(folder):
            return is_inside(folder, self.top) or folder in on_the_way

        return Browser(self.prices or DEFAULT_PRICES, self.sees_hidden, may_open, self.groups[0])


def write_list(top, listed):
    with open(f"{top}.csv", "w", encoding="utf-8", errors="surrogateescape", newline="") as file:
        rows = [(os.path.relpath(path, top), frequency) for path, frequency in listed]
        csv.writer(file).writerows([("file", "frequency")] + rows)


def pick_prices(rng):
    return rng.choice([0, 1, 3, 25, 65_535]), rng.choice([0, 1, 2, 7, 65_535])


def report_and_script(case, exit_code):
    """Runs the survey for each. Neither run may change the drive."""

    def output(*more):
        done = subprocess.run(case.command() + list(more), capture_output=True)
        assert done.returncode == exit_code, done.stderr
        return done.stdout

    untouched = contents(case.top)
    report, script = output().decode(), output("--script")
    assert contents(case.top) == untouched
    return report, script


def reported(report, ending):
    return re.findall(rf"^  (.*){ending}$", report, re.MULTILINE)


def broken_links(browser, top):
    """Returns those on the drive, and in the folders outside that the survey lists."""
    met_places = Browser(DEFAULT_PRICES, True, browser.may_open).costs_from(top)
    outside = [at for at in met_places if not is_inside(at, top) and browser.may_open(at)]
    paths = [os.path.abspath(path) for path in contents(top)]
    paths += [f"{folder}/{name}" for folder in outside for name in os.listdir(folder)]
    return {path for path in paths if not os.path.exists(path)}


def check_broken_links(report, broken, top):
    expected = [spelled(path, top) for path in broken]
    assert sorted(reported(report, " -> .*, which is missing")) == sorted(expected)
    met["broken links"] += len(broken)


def names_mentioned_by(links):
    return {name.casefold() for link in links for name in os.readlink(link).split("/")}


def check_left_out(report, left_out, top):
    expected = [printed(os.path.relpath(path, top)) for path in left_out]
    assert reported(report, ": no route leads to it from the top") == expected
    met["files left out"] += len(left_out)


def check_saved(report, saved):
    assert number(re.search(r"^  saved +(\S+)", report, re.MULTILINE)[1]) == saved


def check(case):
    top, browser = case.top, case.browser()
    reachable = browser.costs_from(top)
    wanted = [(path, frequency) for path, frequency in case.listed if realpath(path) in reachable]
    left_out = [path for path, _ in case.listed if realpath(path) not in reachable]
    broken = broken_links(browser, top)

    report, script = report_and_script(case, exit_code=1 if left_out else 0)
    check_broken_links(report, broken, top)
    check_left_out(report, left_out, top)
    check_routes(report, "before", browser, top, wanted)
    before = sum(browser.efforts(top, wanted))

    made = make_shortcuts(report, script, browser, top, wanted)
    assert len(made) <= case.limit
    assert broken_links(browser, top) == broken
    check_routes(report, "after", browser, top, wanted)
    check_saved(report, before - sum(browser.efforts(top, wanted)))
    check_folders(report, made, top, case.groups)
    check_names(made, top, names_mentioned_by(broken), case.sees_hidden)
    for link in made:
        check_shortcut(link, browser, top, wanted)
    if made:
        check_stale_script(script, made, top, case.rng)


def met_by(seed):
    met.clear()
    try:
        check(Case(seed))
    except Exception:
        print(f"seed {seed} failed", flush=True)
        raise
    return met.copy()


with multiprocessing.get_context("fork").Pool(4) as pool:
    for counts in pool.imap(met_by, range(len(KIND_BY_SEED))):
        met.update(counts)
assert met["shortcuts"] > 400 and min(met.values()) >= 20, met
