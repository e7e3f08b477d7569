import ./samples { add, drive_of, shortcut }

test "a name is new to its folder, whatever the case" {
  var drive = drive_of(["a/b/plan.ods"])
  proposed = shortcut(drive, "", "a/b/plan.ods")
  expect name_for(drive, proposed, []) == "Shortcut to plan.ods"
  add(edit drive, "SHORTCUT TO Plan.ods", :file)
  expect name_for(drive, proposed, []) == "Shortcut 2 to plan.ods"
  drive.add_shortcut(proposed, "Shortcut 2 to plan.ods")
  expect name_for(drive, proposed, []) == "Shortcut 3 to plan.ods"
}

test "a name is taken in every spelling that a disk which ignores case takes for it" {
  (own, other) = each(("Straße", "STRASSE"), ("ΟΔΟΣ.ods", "οδος.ods"), ("caf\u{e9}", "cafe\u{301}"))
  var drive = drive_of(["a/{own}"])
  proposed = shortcut(drive, "", "a/{own}")
  expect name_for(drive, proposed, ["../Shortcut to {other}"]) == "Shortcut 2 to {own}"
  add(edit drive, "Shortcut to {other}", :file)
  expect name_for(drive, proposed, []) == "Shortcut 2 to {own}"
}

test "a name doesn't revive a broken link" {
  drive = drive_of(["a/b/plan.ods"])
  expect name_for(drive, shortcut(drive, "", "a/b"), ["../../Shortcut to b/."]) == "Shortcut 2 to b"
}

test "a long name fits the disk, and keeps its extension" {
  path = "a/{"é".repeat(125)}.ods"
  drive = drive_of([path])
  expect name_for(drive, shortcut(drive, "", path), []) == "Shortcut to {"é".repeat(119)}.ods"
}

test "a target is relative to the link's folder" {
  var drive = drive_of(["a/b/c/plan.ods", "a/bb/x/other"])
  expect target_for("/d", drive, shortcut(drive, "", "a/b/c")) == "a/b/c"
  expect target_for("/d", drive, shortcut(drive, "a", "a/b/c/plan.ods")) == "b/c/plan.ods"
  expect target_for("/d", drive, shortcut(drive, "a/bb/x", "a/b/c")) == "../../b/c"
  expect target_for("/d", drive, shortcut(drive, "a/b/c", "a")) == "../.."

  drive.places.push(drives.Place { kind: :file, path: "/mnt/rates.ods" })
  expect target_for("/d", drive, shortcut(drive, "a", "/mnt/rates.ods")) == "/mnt/rates.ods"
}
