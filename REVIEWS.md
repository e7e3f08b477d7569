# Reviews

## 2027-01-08, of commit 4f653c9

Tried on real drives, with the built program:
- Names with quotes, backslashes, direction marks, spaces at their ends, two encodings of an accent and
  bytes that aren't UTF-8, and paths that join to the same name. The scripts were run.
- Lists with a byte-order mark, other line endings and separators, repeats, and a last line cut short.
  The largest and smallest prices, frequencies and limit. A full disk, and the program piped into itself.
- Links that are broken, circular, hard, hidden or out of the drive, a drive inside a larger one,
  unreadable files, files saved during a survey, and a second survey after the script had run.
- test/apply.py on 3,000 new seeds, which all passed, and lists of up to 192,000 wanted files.

Bind mounts, file servers and disks that ignore case weren't tried. No proposal made a loop, every
total added up, and the names followed the ticket, apart from the exceptions in NOTES.md.

### Bugs, worst first

**1. If staff save files during a survey, a wanted file can get another file's route, with no warning.**
On ext4, with 50,000 empty folders so that the survey lasts long enough:

    mkdir -p drive/Z/a/b/c/d drive/pad
    (cd drive/pad && seq 50000 | xargs mkdir)
    d=drive/Z/a/b/c/d
    echo plan > $d/plan.ods; echo memo > $d/memo.ods
    printf 'file,frequency\nZ/a/b/c/d/plan.ods,40\n' > wanted.csv
    shortcuts drive wanted.csv & sleep 0.2
    for f in plan memo; do echo new > $d/tmp; mv $d/tmp $d/$f.ods; done; wait

Each file is saved as many editors do it, by renaming a new one over the old.
- Right: `before  Z > a > b > c > d > plan.ods`, or a warning that the file changed. It was there and
  readable all along, and rule 5 of NOTES.md says that each listed route can really be followed. The
  wanted files are just the ones that staff save all day.
- Seen, in six runs of six: `before  Z > a > b > c > d > memo.ods` as the route to plan.ods, and exit
  code 0. The two files were never linked.
- If only plan.ods is saved, it's left out with the untrue reason "no route leads to it from the top".
  The totals are 0, its shortcut isn't proposed, and the exit code is 1.

**2. A list of every file on an evenly filled drive takes three minutes to answer "none".**
Make the empty files `d{0..59}/p{0..79}/s{0..3}/f{0..9}`, and list each with a frequency of 1, as someone
might who has no counts of use. Run it with no options.
- Right: the same report in seconds. With `-n 0`, which scans and prices it all, it takes 3 to 5 s.
- Seen: 163 s and 180 s, with no shortcut proposed. The list's first 48,000 rows take 7 s, and its first
  96,000 take 32 s, so twice the rows take over four times as long. Frequencies from 1 to 3 are as slow.
  Uneven lists are quick: 50,000 of those files, a few of them much used, take 3 s.

**3. The report can say that the drive itself wasn't surveyed, and is outside the drive.** It's minor.
Make Share/Finance/a/f, Share/HR/x/g and the link Share/Finance/All -> `..`. Survey Share/Finance, with
`a/f` and `All/HR/x/g` wanted.
- Right: nothing is listed as not surveyed, since every folder was.
- Seen: under "Not surveyed", `…/Share/Finance: it leads to a folder outside the drive`, which gives the
  drive's own absolute path. The routes and figures are right.

### For the owner to decide
Each of these was tried. They follow README.md or NOTES.md, but could hurt a user.

1. **A shortcut can send staff into a backup.** Twelve wanted files are in Finance/Office/2027/Budget,
   and `cp -al` has copied that folder to Backup/Jan/Budget. Hard links count as routes, so `-n 1`
   proposes "Shortcut to Budget", to Backup/Jan/Budget. Once a file is saved by renaming, the two copies
   part, and staff work on different ones. `--not-in` doesn't limit where shortcuts lead. Should a
   shortcut lead only to a folder on a wanted file's own path?
2. **A shortcut can lead to a folder that holds an unreadable file,** even a wanted one. With one of
   a/b/c/d's twelve wanted files at mode 000, the first proposal still goes to d. The file is reported.
   Is that "somewhere unreadable" in SPEC.md?
3. **The script doesn't notice that the drive has changed.** If Budget/2027 is renamed between the survey
   and the script, it makes broken links and exits with 0. Should it check each target first?
4. **A second survey brings back the names that the ticket complains of.** If the first made "Shortcut to
   plan.ods" for Fire, the second proposes "Shortcut 2 to plan.ods" for Police. The ticket compares only
   the shortcuts that are proposed together. Should those already there count?
5. **One hidden link out of the drive costs a folder its shortcut.** With `.cache` linked out of a/b/c/d,
   five shortcuts to files save 1,075, where the one to d saved 1,920. The link is listed as not surveyed.
   A cheaper route through such a link is missed too.
6. **Two shortcuts can look the same in the report.** For folders called "café" and "cafè" in Latin-1,
   both are shown as "caf� - p", while the script has the exact names. A Hebrew name's direction mark
   is shown as � too. The ticket asks for the same name in both.
7. **A broken link in an unrelated folder changes a name.** With Old/x/l -> "gone/Fire - plan.ods", the
   top gets "Shortcut to plan.ods" beside "Police - plan.ods", and the report doesn't say why. This is
   one of NOTES.md's open questions.
8. **Run as root, it proposes a shortcut to a folder at mode 000.** README.md warns of this, but the
   program doesn't.
