import ./samples { drive_of, shortcut, usual, want }

test "a shortcut that costs more than it gains at its turn says why it's there" {
  drive = drive_of(["busy", "a/rare"])
  wants = [want(drive, "busy", 20), want(drive, "a/rare", 1)]
  plan = plans.plan(drive, usual, wants, [shortcut(drive, "", "a/rare")], [], shows_hidden: false)
  expect proposal_lines(plan)[3..] == [
    "   saves  -10 (10 gained, less 20 for clutter)",
    "          It only pays together with those below.",
  ]
}

test "a shortcut that only breaks even at its turn says why it's there" {
  drive = drive_of(["busy", "a/rare"])
  wants = [want(drive, "busy", 10), want(drive, "a/rare", 1)]
  plan = plans.plan(drive, usual, wants, [shortcut(drive, "", "a/rare")], [], shows_hidden: false)
  expect proposal_lines(plan)[3..] == [
    "   saves  0 (10 gained, less 10 for clutter)",
    "          It only pays together with those below.",
  ]
}

test "a route names its start, unless that's the top" {
  var drive = drive_of(["a/b/c/sheet", "near"])
  drive.starts.push(samples.id_of(drive, "a/b"))
  wants = [want(drive, "a/b/c/sheet", 1), want(drive, "near", 1)]
  plan = plans.plan(drive, usual, wants, [], [], shows_hidden: false)
  expect route_lines(Scan { root: "/d", drive, wants }, plan)
      .filter(line => line.contains("before"))
    == ["  before  from a/b: c > sheet", "  before  near"]
}
