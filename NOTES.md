# Notes

## Open questions
SPEC.md is a brief, so these were decided here. The owner may want them otherwise.

- **How many names does a person scan?** All that the folder shows, since the order of a listing
  depends on the file manager and its settings. So a shortcut adds one name to every route that
  opens its folder, whatever it's called.
- **What is opening a folder worth?** Ten names, unless the user gives other prices.
- **Who has to be able to read a shortcut's target?** Whoever runs the survey. It doesn't work out
  what other users may read.
- **Could a folder that can't be looked into hide a loop?** It could hold a link back. So no
  shortcut goes to a folder that leads to an unreadable folder, or to a folder outside the drive.
  The files in such a folder can still get shortcuts.

## Rules that must always hold
1. No proposed shortcut lets me browse in a circle.
2. No proposed shortcut leads to something that I can't read.
3. No gain is counted twice: the shortcuts' savings, after clutter, add up to the total before
   less the total after.
4. A stated total is the sum of the listed routes' costs times their frequencies.
5. Each listed route can really be followed, and no other route to that file is cheaper.
6. I get no more shortcuts than I asked for, and none that I'd be as well off without.
7. The survey changes nothing on the drive.
