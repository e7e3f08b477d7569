# Notes

## Open questions
There are none.

## Rules that must always hold
1. No proposed shortcut lets me browse in a circle, back to the folder that it's in, whether alone
   or together with the others.
2. Each shortcut's target is a path that the survey found. It's something that I can read, and it
   doesn't lead on to a folder that I can't.
3. No gain is counted twice: the shortcuts' savings, after clutter, add up to the total before
   less the total after.
4. A stated total is the sum of the listed routes' costs times their frequencies.
5. Each listed route can really be followed from the top or a start, and ends at the file that I
   listed, never at a copy or a neighbor. No route to that file from any of those, through the
   surveyed folders, is cheaper.
6. I get no more shortcuts than I asked for, and none that I'd be as well off without.
7. The survey changes nothing on the drive.
8. No shortcut is put in a folder that I ruled out, however I spell it and whatever links lead there.
9. No two shortcuts in a folder have the same name, even ignoring case, and none takes a name that's
   already there.
10. The script makes each shortcut under the name that the report gives it. If a shortcut's folder or
    target is gone when the script starts, it makes no links.

## Other rules

### The list
- The headings may be in any case and order, and other columns are ignored. Spaces in a file's cell
  are part of its name.
- A frequency is at most 4,294,967,295 and a price at most 65,535, which keeps the sums exact.
- A file that's listed twice, by any spelling, is reported twice and both frequencies count.
- A wanted file that's missing, unreadable, not a regular file or without a route is listed with the
  reason, and isn't in the totals. "No route leads to it from the top" covers the starts too.
- Each wanted file is opened before the folders are listed, and again after. The reason is "it changed
  during the survey" if it's then gone, unreadable or at another real path, or if it or a folder above
  it was away at its turn to be listed.
- If another program holds a lease on a wanted file, the survey waits as any reader would, by default
  for up to 45 seconds.

### The drive and its routes
- A Windows .lnk or a .desktop file is an ordinary file, and not a link.
- A hidden name isn't scanned or browsed through, but it's still searched for loops and broken links.
- Links are followed out of the drive only into the folders that a wanted file's path goes through,
  as the list spells it or as it really is. Any other folder outside is listed as not surveyed, and
  a cheaper route through it is missed.
- Other disks that are mounted inside the drive are surveyed. A folder that the survey meets at two
  real paths, as by a bind mount, is surveyed at each.
- Anything whose path is over 4,093 bytes is listed as not surveyed.
- A route is followed a folder at a time, so it may have more than the 40 links that Linux allows in
  one path.
- Where routes tie, even from different starts, only one counts as today's.

### The folder options
- An empty FOLDER counts as missing. One that can't be examined is refused too, even by `--not-in`.
- `--in` accepts a hidden folder that no start or link leads to, but puts no shortcuts there unless
  it's given to `--start` too.
- For `--in` and `--not-in`, a folder's two mounts are one folder, so giving one to each is refused. A
  start is just the path that was given.

### Where shortcuts go and lead
- No shortcut is put outside the drive, in or below a folder that's mounted twice, or in a folder whose
  path is over 3,837 bytes. A shortcut may still lead to any of those.
- A folder needn't be writable by whoever runs the survey to be proposed for a shortcut.
- Anything that's listed as not surveyed could hold a link back. So no shortcut goes to a folder that
  leads there, even from a folder that `--in` names. The files in such a folder can still get shortcuts.
- A shortcut may lead to a loop that's already there, if the shortcut isn't part of it.
- Rarely, shortcuts only pay together. Then the first is shown with a saving of zero or less, and a
  line that says so.

### Shortcuts' names
- A name that's made from a path uses the target's real path, which is absolute for a target outside
  the drive. If another target's path ends with the whole of it, all of its names are used.
- Names are compared without regard to case, or to how an accented letter is encoded. Spaces count
  when targets are told apart, but those at either end don't when it's asked whether a name is taken.
- A name is taken if it's in the folder, if a shortcut above in the report has it there, or if a
  broken link anywhere on the drive mentions it, even by way of broken links outside the drive.

### The report and the script
- The report shows control characters, and bytes that aren't UTF-8, as U+FFFD. The script has the
  exact names.
- In the script, a shortcut's target is relative, unless it's outside the drive or would be too long.
- A target is gone if it can't be found, or is now a folder where it was a file or the other way round.
  One that's now behind a link still counts as there.
- A shortcut's folder that was moved, with a link left in its place, counts as gone. The shortcut would
  land in the new place, which may be ruled out, and where a relative target may lead elsewhere.
- The script stops at the first link that it can't make.
