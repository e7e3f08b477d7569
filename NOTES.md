# Notes

## Open questions
- **Is a shortcut's folder gone if it was moved, and a link left in its place?** The script says so, and
  makes no links. The shortcut would land in the new place, which may be ruled out (rule 8), and where a
  relative target may lead elsewhere. A target that's now behind such a link still counts as there. The
  alternative is to go ahead whenever the new link would work.

## Rules that must always hold
1. No proposed shortcut lets me browse in a circle, back to the folder that it's in, whether alone
   or together with the others.
2. No proposed shortcut points to something that I can't read, or leads on to a folder that I can't.
3. No gain is counted twice: the shortcuts' savings, after clutter, add up to the total before
   less the total after.
4. A stated total is the sum of the listed routes' costs times their frequencies.
5. Each listed route can really be followed from the top or a start, and no route to that file from
   any of those, through the surveyed folders, is cheaper.
6. I get no more shortcuts than I asked for, and none that I'd be as well off without.
7. The survey changes nothing on the drive.
8. No shortcut is put in a folder that I ruled out, however I spell it and whatever links lead there.
9. No two shortcuts in a folder have the same name, even ignoring case, and none takes a name that's
   already there.
10. The script makes each shortcut under the name that the report gives it.
11. Each route ends at the file that I listed, never at a copy or a neighbor.
12. Each shortcut's target is a path that the survey found.
13. If a shortcut's folder or target is gone when the script starts, it makes no links.

## Other rules
- Where routes tie, even from different starts, only one counts as today's.
- A shortcut adds one name to every route that opens its folder, whatever it's called.
- A shortcut to a folder needs every folder below it to be readable, but not every file, even a
  wanted one.
- A folder that can't be looked into could hold a link back. So no shortcut goes to a folder that
  leads to an unreadable folder, or to one outside the drive that wasn't surveyed, even from a folder
  that `--in` names. The files in such a folder can still get shortcuts.
- A shortcut may lead to a loop that's already there, if the shortcut isn't part of it.
- Links are followed out of the drive only into the folders that a wanted file's path goes through,
  as the list spells it or as it really is. Any other folder outside is listed as not surveyed, and
  a cheaper route through it is missed.
- An empty FOLDER counts as missing. One that can't be examined is refused too, even by `--not-in`.
- `--in` accepts a hidden folder that no start or link leads to, but puts no shortcuts there unless
  it's given to `--start` too.
- For `--in` and `--not-in`, a folder's two mounts are one folder, so giving one to each is refused. A
  start is just the path that was given.
- Only symbolic links count as existing links. Hard links count as separate copies, and a Windows .lnk
  or a .desktop file is an ordinary file.
- A file that's saved during the survey, by renaming a new one over it, keeps its route and shortcut.
- Each wanted file is looked up before the folders are listed, and again after. It's left out with "it
  changed during the survey" if it's then gone, unreadable or at another real path, or if it or a folder
  above it was away at its turn to be listed.
- A hidden name isn't scanned or browsed through, but it's still searched for loops and broken links.
- A route is followed a folder at a time, so it may have more than the 40 links that Linux allows in
  one path.
- Each wanted file is opened, to see that it can be read. If another program holds a lease on it, the
  survey waits as any reader would, by default for up to 45 seconds.
- A wanted file that's missing, unreadable, not a regular file or without a route is listed with the
  reason, and isn't in the totals. "No route leads to it from the top" covers the starts too.
- A file that's listed twice, by any spelling, is reported twice and both frequencies count.
- The list's headings may be in any case and order, and other columns are ignored. Spaces in a file's
  cell are part of its name.
- A frequency is at most 4,294,967,295 and a price at most 65,535, which keeps the sums exact.
- A shortcut may lead to a file or a folder outside the drive, but is never put outside it.
- A folder that the survey meets at two real paths, as by a bind mount, is surveyed at each. No
  shortcut is put in it or below it, though one may lead there.
- Other disks that are mounted inside the drive are surveyed. Anything whose path is over 4,093
  bytes is listed as not surveyed, and no shortcut is put in a folder whose path is over 3,837.
- Proposed shortcuts in one folder whose targets have the same name are each called by the fewest
  names from the end of the target's real path that none of the others ends with, or else by all of
  them, joined with " - ". For a target outside the drive, that's its absolute path.
- Those names are compared without regard to case, or to how an accented letter is encoded. Spaces
  count.
- Any other shortcut is called "Shortcut to NAME", and so is one whose path's name is taken, hidden
  or over 255 bytes on the disk. It gets a number if that's taken too.
- A name is taken if it's in the folder, if a shortcut above in the report has it there, or if a
  broken link anywhere on the drive mentions it, even by way of broken links outside the drive. Case,
  the encoding of accents and spaces at either end make no difference.
- A shortcut's target is relative, unless it's outside the drive or would be too long.
- A folder needn't be writable by whoever runs the survey to be proposed for a shortcut.
- Rarely, shortcuts only pay together. Then the first is shown with a saving of zero or less, and a
  line that says so.
- The report shows control characters, and bytes that aren't UTF-8, as U+FFFD. The script has the
  exact names. It never replaces anything, and stops at the first link that it can't make.
- For the script, a target is gone if it can't be found, or is now a folder where it was a file or the
  other way round.
