# shortcuts

This program is for whoever looks after a team's shared drive on Linux, where staff click through
many crowded folders to reach the same files every day. You give it the drive, and a list of those
files with how often each is needed. It measures the effort of browsing to them, and proposes the few
shortcuts that would save the most. A shortcut is a symbolic link. The program only reads the drive,
and it can write a script that makes the shortcuts for you.

## From a survey to real shortcuts

Build the program in this folder, and put it on your PATH as `shortcuts`. These lines do that for the
current shell, and then move to an empty folder for the example.

    stet build
    mkdir -p tmp/bin && cp tmp/main tmp/bin/shortcuts
    PATH="$PWD/tmp/bin:$PATH"
    cd "$(mktemp -d)"

**1. List the wanted files.** This example makes a small drive, and a list that says that one of its
files is needed 40 times as often as the other.

    mkdir -p drive/Finance/2027/Budget drive/HR
    touch drive/Finance/2027/Budget/plan.ods drive/HR/leave.ods
    ln -s 2019/rates.ods drive/Finance/rates
    printf 'file,frequency\nFinance/2027/Budget/plan.ods,40\nHR/leave.ods,1\n' > wanted.csv

**2. Survey the drive.** On a real drive, **run the survey as one of the staff, and not as root,** since
what counts as readable is what the person running it can read.

    shortcuts drive wanted.csv

That prints this report. Clutter is the effort that a shortcut adds, as one more name to scan.

    Surveyed 5 folders and 1 link in drive
    Opening a folder costs 10, and scanning a name costs 1.

    Proposed shortcuts
      1. Shortcut to plan.ods
         in     the top folder
         to     Finance/2027/Budget/plan.ods
         saves  1,319 (1,320 gained, less 1 for clutter)

    Routes, with links in [brackets]
      Finance/2027/Budget/plan.ods, needed 40 times
        before  Finance > 2027 > Budget > plan.ods
                4 folders, 6 names: 46 x 40 = 1,840
        after   [Shortcut to plan.ods]
                1 folder, 3 names: 13 x 40 = 520
      HR/leave.ods, needed 1 time
        before  HR > leave.ods
                2 folders, 3 names: 23 x 1 = 23
        after   HR > leave.ods
                2 folders, 4 names: 24 x 1 = 24

    Total effort
      before  1,863
      after     544
      saved   1,319 (70%)

    Broken links
      Finance/rates -> 2019/rates.ods, which is missing

**3. Make the shortcuts.** Run the same command with `--script`, read the script, and have someone who
may change the drive run it.

    shortcuts drive wanted.csv --script > make-shortcuts.sh
    sh make-shortcuts.sh

The drive's top folder now holds "Shortcut to plan.ods". The script checks all of its shortcuts first.
If any folder or target is gone, it names each on standard error, makes no links and exits with 1. It
never replaces anything.

## The command and its options

    shortcuts [options] DRIVE WANTED

WANTED is a CSV file, or `-` for standard input, with the columns `file` and `frequency`. A file is
named from the top of DRIVE, or by its absolute path. A frequency is a whole number of uses, in any
period that's the same for all.

| Option | Default | |
|-|-|-|
| `-n N`, `--limit N` | 5 | The most shortcuts to propose |
| `--folder-cost N` | 10 | The effort of opening a folder |
| `--name-cost N` | 1 | The effort of scanning a name |
| `--start FOLDER` | | Staff can open this folder directly, so a route may begin there |
| `--in FOLDER` | | Shortcuts may go in this folder and below it, and staff know to look in it |
| `--not-in FOLDER` | | No shortcut goes in this folder or below it |
| `--hidden` | | People see the names that start with a dot |
| `--script` | | Print a shell script that makes the shortcuts, in place of the report |

The survey's exit code is 0 if every wanted file was priced, 1 if the report had to leave some out, 2 if the
options, the list or the drive can't be used, and 3 if output was lost. A closed pipe ends it with 141.

### The folder options

`--start`, `--in` and `--not-in` may be repeated, in any order. FOLDER is named from the top of DRIVE,
where `.` is the top, or by its absolute path. It may go through links, and means the real folder.

    shortcuts drive wanted.csv --start Finance --in Finance --not-in Finance/2027

A folder obeys the nearest `--in` or `--not-in` at or above it on its real path. If there's none, it's
allowed only when no `--in` was given. Neither limits where routes go or where shortcuts lead. A FOLDER
is refused if it's missing, isn't a folder, is outside the drive or is given to both, and by `--start`
and `--in` if the survey couldn't list it. The report names each one under its line of prices.

## How it chooses

A route begins at the top of the drive or at a start, and pays for each folder that it opens and every
name shown there. People are taken to use the cheapest route, through symbolic links too. A hard link
counts as a separate copy. A route that begins at a start is shown as
`from Finance: 2027 > Budget > plan.ods`.

A shortcut goes in a folder on today's route to its target, which is a wanted file or a folder that
leads to one. A folder that `--in` names may hold one even if it's off that route. A shortcut adds a
name for everyone who opens its folder, which is its clutter. The survey takes the shortcut that saves
the most after clutter and makes no loop with the others, prices everything again, and repeats. Then
it drops or replaces any that the later ones have overtaken. It doesn't try every combination, so a
better set may exist. Each shortcut is credited only with what it saves after those listed above it.

A shortcut is called "Shortcut to NAME". If several in one folder have targets of the same name, each
is called by as much of its target's path as tells it from the others, such as "Police - plan.ods" or
"2027 - Fire - plan.ods". One whose name would then be taken, hidden or over 255 bytes, or is mentioned
by a broken link, is called "Shortcut to NAME" after all, with a number if it needs one.

On a drive of a million names that's already in the disk cache, with 1,000 wanted files, five
shortcuts take about 4 seconds and 170 MB, even with ten of each folder option. Two hundred take about
25 seconds, or 45 with those options. Where 20,000 folders each link to a folder of 1,000 wanted files,
twenty shortcuts take about 3 seconds and 25 MB. If each also has its own mix of links to parts of that
folder, they take about 10 seconds and 450 MB.

## Limits

- **A survey can't notice every change to the drive.** It reads one folder at a time. A wanted file
  that's saved meanwhile keeps its route. One that's moved, or whose folder is, is shown as it was or
  left out, as missing or with "it changed during the survey". But other changes may be missed or only
  half seen, and an editor's temporary file counts as a name if it's there when its folder is read. The
  script checks only that each folder and target is still there when it starts.
- **A shortcut leads to its target's real path.** So it won't follow a link such as Budget/Current to a
  new year, even if the list names the file by that link.
- **The script takes its own survey.** So it may differ from the report if the drive changed between
  them.
- **A script that stopped partway can't simply be run again.** It would stop at the first shortcut that
  it has already made. Delete the `ln` lines that have been carried out, and then run it.
- **A very long list with even frequencies is slow.** A list of 192,000 files took over two minutes.
- **A link to the drive's parent can get the drive itself listed as not surveyed.** That can happen when
  the list names a file by way of that link.
- **A long name that isn't UTF-8 may lose its start** in "Shortcut to NAME", though it would fit. The
  shortcut still works.

## What's proved, and what isn't

The proofs are about the drive as the scan found it, and the figures before they're printed. They
don't cover a folder that wasn't surveyed, or a drive that changes during the survey or before the
script is run. Nor do they show that every run finishes.

The compiler proves these rules for every such drive:
- Each route can be followed from the top or a start to its file, by names that aren't hidden, and no
  such route is cheaper.
- A route's cost is the price of the folders that it opens and the names that they show. Each total is
  the sum of the routes' costs times their frequencies.
- The figures after are for the same drive with one more link, and one more name to scan, for each
  shortcut. Nothing else is added or left out.
- Each shortcut's saving is how far it lowers the total, once those listed above it are there. Its
  clutter is what it adds to the routes that it makes dearer. The savings add up to the total before
  less the total after, so no gain counts twice.
- No shortcut makes a loop. With all of them in place, nobody who takes one can browse back to the
  folder that it's in, even by hidden names.
- No shortcut leads on to a folder or a link that the scan couldn't look into. A folder that it leads
  to may still hold unreadable files, even wanted ones.
- There are no more shortcuts than the limit, and none in a folder that the scan ruled out.
- No two shortcuts in a folder have the same name, even ignoring case, and none takes a name that the
  scan found there. No shortcut's name starts with a dot, unless `--hidden` is given.
- The program changes no file, and starts no other program.

The rest is only tested:
- A search that chose no shortcuts would pass the proofs, so it's the tests that show that the shortcuts
  are worth having. Every safe one along today's routes or in a folder that `--in` names is considered,
  each choice is the best at its turn that's safe with the others, and no one shortcut could be spared
  or safely swapped for a better one. These are compared with a slow model on generated drives.
- The program finds the folders that the options name, and works out which folders `--in` and `--not-in`
  rule out. The proofs take the starts, and the folders that are ruled out, from the scan.
- The scan resolves links, notices broken ones, tells places apart and finds what's readable. It rules
  out folders that are outside the drive, mounted twice or too deep for a shortcut. Second disks, bind
  mounts and disks that ignore case are only simulated, and file servers haven't been tried.
- The file at a route's end is the one that was listed, and not a hard link or a neighbor. A shortcut's
  target is a path that the survey found. Generated drives are surveyed with hard links, and with files
  saved or moved partway.
- A shortcut to a file leads to one that can be read.
- The options and the list are read correctly, and the report prints the figures that were worked out.
  The script makes each link with the name, folder and target that the report gives, and makes none if
  a folder or a target is gone.
- Each shortcut gets the name that's described above, which fits the disk and brings no broken link back
  to life. The proofs rely on that, since they take a new link to change nothing else.

test/apply.py surveys 500 random real drives, with symbolic links, hard links, hidden names and
folders that were moved out, at various prices. On 160 it draws folder options too, in any spelling
and order, and on 100 the names repeat. It follows each printed route on the disk, makes the links one
at a time to check each saving, folder and name, and takes each away again to see that it was needed.
Then it moves a folder or a target away, and checks that the script makes nothing.
