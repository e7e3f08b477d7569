# Notes

## Open questions
SPEC.md is a brief, so these were decided here. The owner may want them otherwise.

- **Does it have to find the very best set?** It chooses one shortcut at a time, and then swaps one
  at a time. For a/x, a/b/c/y and a/b/c/z, each needed once, its two shortcuts take the total from
  115 to 63, where one each to y and z would give 51. The alternative is to try pairs or whole sets,
  which is much slower.
- **May a shortcut go in a folder that's off today's route?** No, since nobody would look there. Where
  routes tie, only one counts as today's. So it may propose none, though a shortcut in some empty
  folder near the top would save effort on paper. The alternative is to try every folder.
- **Does a folder "lead somewhere unreadable" if a file in it is?** No. A shortcut to a folder needs
  every folder below it to be readable, but not every file, even a wanted one. Otherwise one private
  file would rule out the shortcut, and the survey would have to open every file.
- **May a shortcut lead to a loop that's already there?** Yes, if the shortcut isn't part of it. The
  alternative is to refuse any folder that leads to a loop.
- **How many names does a person scan?** All that the folder shows, since the order of a listing
  depends on the file manager and its settings. So a shortcut adds one name to every route that
  opens its folder, whatever it's called.
- **What is opening a folder worth?** Ten names, unless the user gives other prices.
- **Who has to be able to read a shortcut's target?** Whoever runs the survey. It doesn't work out
  what other users may read.
- **Could a folder that can't be looked into hide a loop?** It could hold a link back. So no
  shortcut goes to a folder that leads to an unreadable folder, or to one outside the drive that
  wasn't surveyed. The files in such a folder can still get shortcuts.
- **How far are links followed out of the drive?** Only into the folders that a wanted file's path
  goes through, as the list spells it or as it really is. A cheaper route through any other folder
  outside is missed, and that folder is listed as not surveyed. The alternative is to follow every
  link, but then one link to / brings in the whole machine.

## Rules that must always hold
1. No proposed shortcut lets me browse in a circle, back to the folder that it's in.
2. No proposed shortcut points to something that I can't read, or leads on to a folder that I can't.
3. No gain is counted twice: the shortcuts' savings, after clutter, add up to the total before
   less the total after.
4. A stated total is the sum of the listed routes' costs times their frequencies.
5. Each listed route can really be followed, and no other route to that file through the surveyed
   folders is cheaper.
6. I get no more shortcuts than I asked for, and none that I'd be as well off without.
7. The survey changes nothing on the drive.

## Other rules
- Only symbolic links and hard links count as existing links. A Windows .lnk or a .desktop file is an
  ordinary file.
- A hidden name isn't scanned or browsed through, but it's still searched for loops and broken links.
- A route is followed a folder at a time, so it may have more than the 40 links that Linux allows in
  one path.
- Each wanted file is opened, to see that it can be read. If another program holds a lease on it, the
  survey waits as any reader would, by default for up to 45 seconds.
- A wanted file that's missing, unreadable, not a regular file or without a route is listed with the
  reason, and isn't in the totals.
- A file that's listed twice, by any spelling, is reported twice and both frequencies count.
- The list's headings may be in any case and order, and other columns are ignored. Spaces in a file's
  cell are part of its name.
- A frequency is at most 4,294,967,295 and a price at most 65,535, which keeps the sums exact.
- A shortcut may lead to a file or a folder outside the drive, but is never put outside it.
- A folder that the survey meets at two real paths, as by a bind mount, is surveyed at each. No
  shortcut is put in it or below it, though one may lead there.
- Other disks that are mounted inside the drive are surveyed. Anything whose path is over 4,093
  bytes is listed as not surveyed, and no shortcut is put in a folder whose path is over 3,837.
- A shortcut is called "Shortcut to NAME". It gets a number if that name is taken in any case, or if
  a broken link mentions it, even by way of broken links outside the drive. Its target is relative,
  unless it's outside the drive or would be too long.
- A folder needn't be writable by whoever runs the survey to be proposed for a shortcut.
- Rarely, shortcuts only pay together. Then the first is shown with a saving of zero or less, and a
  line that says so.
- The report shows control characters, and bytes that aren't UTF-8, as U+FFFD. The script has the
  exact names. It never replaces anything, and stops at the first link that it can't make.
