# Reviews

## 2027-01-08, of commit 4f653c9

Tried on real drives, with the built program:
- Names with quotes, backslashes, direction marks, spaces at their ends, two encodings of an accent and
  bytes that aren't UTF-8, and paths that join to the same name. The scripts were run.
- Lists with a byte-order mark, other line endings and separators, repeats, and a last line cut short.
  The largest and smallest prices, frequencies and limit. A full disk, and the program piped into itself.
- Links that are broken, circular, hard, hidden or out of the drive, a drive inside a larger one,
  unreadable files, files saved during a survey, and a second survey after the script had run.
- test/apply.py on 3,000 new seeds, which all passed, and lists of up to 192,000 wanted files.

Bind mounts, file servers and disks that ignore case weren't tried. No proposal made a loop, every
total added up, and the names followed the ticket, apart from the exceptions in NOTES.md.

### Bugs, worst first

**1. If staff save files during a survey, a wanted file can get another file's route, with no warning.**
On ext4, with 50,000 empty folders so that the survey lasts long enough:

    mkdir -p drive/Z/a/b/c/d drive/pad
    (cd drive/pad && seq 50000 | xargs mkdir)
    d=drive/Z/a/b/c/d
    echo plan > $d/plan.ods; echo memo > $d/memo.ods
    printf 'file,frequency\nZ/a/b/c/d/plan.ods,40\n' > wanted.csv
    shortcuts drive wanted.csv & sleep 0.2
    for f in plan memo; do echo new > $d/tmp; mv $d/tmp $d/$f.ods; done; wait

Each file is saved as many editors do it, by renaming a new one over the old.
- Right: `before  Z > a > b > c > d > plan.ods`, or a warning that the file changed. It was there and
  readable all along, and rule 5 of NOTES.md says that each listed route can really be followed. The
  wanted files are just the ones that staff save all day.
- Seen, in six runs of six: `before  Z > a > b > c > d > memo.ods` as the route to plan.ods, and exit
  code 0. The two files were never linked.
- If only plan.ods is saved, it's left out with the untrue reason "no route leads to it from the top".
  The totals are 0, its shortcut isn't proposed, and the exit code is 1.

**2. A list of every file on an evenly filled drive takes three minutes to answer "none".**
Make the empty files `d{0..59}/p{0..79}/s{0..3}/f{0..9}`, and list each with a frequency of 1, as someone
might who has no counts of use. Run it with no options.
- Right: the same report in seconds. With `-n 0`, which scans and prices it all, it takes 3 to 5 s.
- Seen: 163 s and 180 s, with no shortcut proposed. The list's first 48,000 rows take 7 s, and its first
  96,000 take 32 s, so twice the rows take over four times as long. Frequencies from 1 to 3 are as slow.
  Uneven lists are quick: 50,000 of those files, a few of them much used, take 3 s.

**3. The report can say that the drive itself wasn't surveyed, and is outside the drive.** It's minor.
Make Share/Finance/a/f, Share/HR/x/g and the link Share/Finance/All -> `..`. Survey Share/Finance, with
`a/f` and `All/HR/x/g` wanted.
- Right: nothing is listed as not surveyed, since every folder was.
- Seen: under "Not surveyed", `…/Share/Finance: it leads to a folder outside the drive`, which gives the
  drive's own absolute path. The routes and figures are right.

### For the owner to decide
Each of these was tried. They follow README.md or NOTES.md, but could hurt a user.

1. **A shortcut can send staff into a backup.** Twelve wanted files are in Finance/Office/2027/Budget,
   and `cp -al` has copied that folder to Backup/Jan/Budget. Hard links count as routes, so `-n 1`
   proposes "Shortcut to Budget", to Backup/Jan/Budget. Once a file is saved by renaming, the two copies
   part, and staff work on different ones. `--not-in` doesn't limit where shortcuts lead. Should a
   shortcut lead only to a folder on a wanted file's own path?
2. **A shortcut can lead to a folder that holds an unreadable file,** even a wanted one. With one of
   a/b/c/d's twelve wanted files at mode 000, the first proposal still goes to d. The file is reported.
   Is that "somewhere unreadable" in SPEC.md?
3. **The script doesn't notice that the drive has changed.** If Budget/2027 is renamed between the survey
   and the script, it makes broken links and exits with 0. Should it check each target first?
4. **A second survey brings back the names that the ticket complains of.** If the first made "Shortcut to
   plan.ods" for Fire, the second proposes "Shortcut 2 to plan.ods" for Police. The ticket compares only
   the shortcuts that are proposed together. Should those already there count?
5. **One hidden link out of the drive costs a folder its shortcut.** With `.cache` linked out of a/b/c/d,
   five shortcuts to files save 1,075, where the one to d saved 1,920. The link is listed as not surveyed.
   A cheaper route through such a link is missed too.
6. **Two shortcuts can look the same in the report.** For folders called "café" and "cafè" in Latin-1,
   both are shown as "caf� - p", while the script has the exact names. A Hebrew name's direction mark
   is shown as � too. The ticket asks for the same name in both.
7. **A broken link in an unrelated folder changes a name.** With Old/x/l -> "gone/Fire - plan.ods", the
   top gets "Shortcut to plan.ods" beside "Police - plan.ods", and the report doesn't say why. This is
   one of NOTES.md's open questions.
8. **Run as root, it proposes a shortcut to a folder at mode 000.** README.md warns of this, but the
   program doesn't.

## 2027-01-09, of commit e04f68c

The code is the same as at the review above, so this one looked elsewhere. Tried with the built program:
- 10,000 random real drives that mix unreadable files and folders, links out of the drive, broken links
  that mention a shortcut's name, the three folder options and prices of 0. About 7,200 weren't refused
  for their options. On those, two runs gave the same report, the script's links led where the report said
  and to no loop or unreadable folder, and a second survey's total before was the first one's total after.
- Thousands of links to one folder, limits up to 1,000, links that are later pointed elsewhere, a folder
  renamed during a survey, and a script that fails partway.
- Long names in an older encoding, folder options with commas, backslashes, `~` and Latin-1, and lists
  with a NUL, stray quotes, a repeated heading, `..` or UTF-16.

Bind mounts, file servers and disks that ignore case still weren't tried.

### Bugs, worst first

**1. Links that no route uses turn a survey of under a second into one of minutes.** Each project's
folder has a link to the office's shared forms, which are the wanted files:

    import os
    rows = []
    for g in range(50):
        folder = f"Finance/Office/Shared/Forms/g{g}"
        os.makedirs(f"drive/{folder}")
        for f in range(20):
            open(f"drive/{folder}/f{f}.ods", "w").close()
            rows.append(f"{folder}/f{f}.ods,{1000 // (len(rows) + 1)}\n")
    for p in range(20_000):
        project = f"drive/Projects/y{p // 1000}/p{p}"
        os.makedirs(project)
        os.symlink("../../../Finance/Office/Shared/Forms", f"{project}/Forms")
    open("wanted.csv", "w").write("file,frequency\n" + "".join(rows))

Run `shortcuts drive wanted.csv -n 20`.
- Right: the report in seconds. With the links deleted, it takes 0.3 s and 13 MB, and the report is the
  same but for its count of links. This drive has 41,000 names and 1,000 wanted files. For a million names
  and as many wanted files, README.md gives 4 s and 170 MB for five shortcuts, and 25 s for two hundred.
- Seen: 141 s and 165 s, and 650 MB. The default five shortcuts take 15 to 18 s, and as much memory. With
  5,000 projects, twenty take 37 s. With `-n 0` it's 0.3 s. Unlike bug 2 above, the list is short and uneven.

**2. If a folder is renamed during a survey, the shortcut goes to its old path, with no warning.** It's
akin to bug 1 above, but here no file is replaced, and it's the shortcut that's wrong.

    mkdir -p drive/Z/a/b/Draft/d drive/pad
    (cd drive/pad && seq 50000 | xargs mkdir)
    touch drive/Z/a/b/Draft/d/plan.ods
    printf 'file,frequency\nZ/a/b/Draft/d/plan.ods,40\n' > wanted.csv
    shortcuts drive wanted.csv & sleep 0.2
    mv drive/Z/a/b/Draft drive/Z/a/b/Final; wait

- Right: a shortcut to Z/a/b/Final/d/plan.ods, or the file left out with a reason. SPEC.md says that no
  shortcut leads somewhere unreadable, and the survey itself listed the folder under its new name.
- Seen, in six runs of six: `to     Z/a/b/Draft/d/plan.ods` and `before  Z > a > b > Final > d > plan.ods`
  in one report, and exit code 0. With `--script`, the script makes a broken link and exits with 0.

**3. A name that isn't UTF-8 loses its start, though the shortcut's name would fit.** It's minor. In a/b,
make and want "Сводная бюджетная роспись расходов на 2027 год по главным распорядителям.xlsx", encoded as
Windows-1251, which is 77 bytes. Run it with `--script`.
- Right: "Shortcut to Сводная бюджетная…", as NOTES.md says. That's 89 bytes, and the disk allows 255.
- Seen: "Shortcut to дная бюджетная…". The link works. A name of 59 bytes 0xE9 and ".ods" is kept whole, and
  one of 60 is cut.

### For the owner to decide
Each of these was tried. They follow README.md, NOTES.md or a ticket, but could hurt a user.

1. **A shortcut bypasses a "Current" link, and goes stale unnoticed.** Budget/Current is a link to 2027, and
   the list wants Budget/Current/Fire/plan.ods. The script links "Shortcut to plan.ods" to
   Budget/2027/Fire/plan.ods. Once Current is pointed at 2028, the shortcut still opens last year's plan.
   Likewise, a wanted link into a store such as git-annex's gets "Shortcut to SHA256E-s5--ab12.ods", which is
   one version of the file. Should a shortcut keep the links that the list spells, or the report warn?
2. **The script may not be the plan that was approved.** The report and the script take a survey each. Want
   Budget/Fire/plan.ods 40 times, and Budget/Police/plan.ods and Budget/Parks/fees.ods 10 times each. With
   `-n 2`, the report has "Shortcut to plan.ods" and "Shortcut to fees.ods". If the lock file `~$plan.ods`
   then appears in Police, the script makes "Fire - plan.ods" and "Police - plan.ods". Should one run be able
   to write both?
3. **`--start` refuses a bookmark below a folder that staff may pass through but not list.** With Depts at
   mode 111, `ls drive/Depts/Budget` works. But `--start Depts/Budget` exits with 2 and "the survey couldn't
   list it", and without it the files there have no route. The ticket for the options asked for this refusal,
   yet such a team can only work from a bookmark. Giving Depts/Budget as DRIVE works, for that folder alone.
   Should the survey list each start itself?
4. **A script that stopped partway can't be run again.** With shortcuts for A, B and C, and B read-only, it
   makes A's and stops. Once B is writable, it stops at A's with "File exists", so B's and C's aren't made
   until someone edits it. Should it pass over a link that's already right?
