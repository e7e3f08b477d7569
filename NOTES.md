# Notes

## Open questions
SPEC.md is a brief, so these were decided here. The owner may want them otherwise.

- **How many names does a person scan?** All that the folder shows, since the order of a listing
  depends on the file manager and its settings. So a shortcut adds one name to every route that
  opens its folder, whatever it's called.
- **What is opening a folder worth?** Ten names, unless the user gives other prices.
- **Who has to be able to read a shortcut's target?** Whoever runs the survey. It doesn't work out
  what other users may read.
- **Could a folder that can't be looked into hide a loop?** It could hold a link back. So no
  shortcut goes to a folder that leads to an unreadable folder, or to one outside the drive that
  wasn't surveyed. The files in such a folder can still get shortcuts.
- **How far are links followed out of the drive?** Only into the folders that a wanted file's path
  goes through, as the list spells it or as it really is. A cheaper route through any other folder
  outside is missed, and that folder is listed as not surveyed. The alternative is to follow every
  link, but then one link to / brings in the whole machine.

## Rules that must always hold
1. No proposed shortcut lets me browse in a circle.
2. No proposed shortcut leads to something that I can't read.
3. No gain is counted twice: the shortcuts' savings, after clutter, add up to the total before
   less the total after.
4. A stated total is the sum of the listed routes' costs times their frequencies.
5. Each listed route can really be followed, and no other route to that file is cheaper.
6. I get no more shortcuts than I asked for, and none that I'd be as well off without.
7. The survey changes nothing on the drive.

## Other rules
- Only symbolic links and hard links count as existing links. A Windows .lnk or a .desktop file is an
  ordinary file.
- A hidden name isn't scanned or browsed through, but it's still searched for loops and broken links.
- A wanted file that's missing, unreadable, not a regular file or without a route is listed with the
  reason, and isn't in the totals.
- A file that's listed twice, by any spelling, is reported twice and both frequencies count.
- The list's headings may be in any case and order, and other columns are ignored. Spaces in a file's
  cell are part of its name.
- A frequency is at most 4,294,967,295 and a price at most 65,535, which keeps the sums exact.
- A shortcut may lead to a file or a folder outside the drive, but is never put outside it.
- A folder that the survey meets at two real paths, as by a bind mount, is surveyed at each. No
  shortcut is put in it or below it, though one may lead there.
- Other disks that are mounted inside the drive are surveyed. Anything whose path is over 4,093
  bytes is listed as not surveyed, and no shortcut is put in a folder whose path is within 256 of that.
- A shortcut is called "Shortcut to NAME". It gets a number if that name is taken in any case, or if
  a broken link mentions it, even by way of broken links outside the drive. Its target is relative,
  unless it's outside the drive or would be too long.
- A shortcut to a folder needs every folder below it to be readable, but not every file.
- A folder needn't be writable by whoever runs the survey to be proposed for a shortcut.
- Rarely, shortcuts only pay together. Then the first is shown with a saving of zero or less, and a
  line that says so.
- The report shows control characters, and bytes that aren't UTF-8, as U+FFFD. The script has the
  exact names. It never replaces anything, and stops at the first link that it can't make.
