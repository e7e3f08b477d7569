import ./samples { add, drive_of, shortcut }

// The name of a shortcut that has no namesake.
fn plain_name(drive: Drive, proposed: Shortcut, broken_targets: [Text]) -> Text {
  name_for(drive, proposed, none, broken_targets, false)
}

test "a name is new to its folder, whatever the case" {
  var drive = drive_of(["a/b/plan.ods"])
  proposed = shortcut(drive, "", "a/b/plan.ods")
  expect plain_name(drive, proposed, []) == "Shortcut to plan.ods"
  add(edit drive, "SHORTCUT TO Plan.ods", :file)
  expect plain_name(drive, proposed, []) == "Shortcut 2 to plan.ods"
  drive.add_shortcut(proposed, "Shortcut 2 to plan.ods")
  expect plain_name(drive, proposed, []) == "Shortcut 3 to plan.ods"
}

test "a name is taken in every spelling that a disk which ignores case takes for it" {
  (own, other) = each(("Straße", "STRASSE"), ("ΟΔΟΣ.ods", "οδος.ods"), ("caf\u{e9}", "cafe\u{301}"))
  var drive = drive_of(["a/{own}"])
  proposed = shortcut(drive, "", "a/{own}")
  expect plain_name(drive, proposed, ["../Shortcut to {other}"]) == "Shortcut 2 to {own}"
  add(edit drive, "Shortcut to {other}", :file)
  expect plain_name(drive, proposed, []) == "Shortcut 2 to {own}"
}

test "a name doesn't revive a broken link" {
  drive = drive_of(["a/b/plan.ods"])
  expect plain_name(drive, shortcut(drive, "", "a/b"), ["../../Shortcut to b/."])
    == "Shortcut 2 to b"
}

test "a long name fits the disk, and keeps its extension" {
  path = "a/{"é".repeat(125)}.ods"
  drive = drive_of([path])
  expect plain_name(drive, shortcut(drive, "", path), []) == "Shortcut to {"é".repeat(119)}.ods"
}

// The path names of shortcuts in the top folder. A target may be outside the drive.
fn told_apart(targets: [Str]) -> List<Text> {
  var drive = samples.empty_drive()
  for path in targets { drive.places.push(drives.Place { kind: :file, path }) }
  path_names(drive, targets.map(path => shortcut(drive, "", path))).map(name => name else "none")
}

test "namesakes take the fewest names that tell them apart, or all that they have" {
  expect told_apart(["B/2027/Fire/plan", "B/2026/Fire/plan", "B/2027/Police/plan", "B/Fire/memo"])
    == ["2027 - Fire - plan", "2026 - Fire - plan", "Police - plan", "none"]
  expect told_apart(["plan", "a/plan", "b/a/plan"]) == ["plan", "a - plan", "b - a - plan"]
  expect told_apart(["x/Bonfire/plan", "x/fire/plan"]) == ["Bonfire - plan", "fire - plan"]
  expect told_apart(["/mnt/plan", "a/mnt/plan"]) == ["mnt - plan", "a - mnt - plan"]
}

test "names are compared without regard to case, but their spaces count" {
  (own, other) = each(("Plan", "pLAN"), ("Straße", "STRASSE"), ("caf\u{e9}", "cafe\u{301}"))
  expect told_apart(["a/{own}/{own}", "b/{other}/{other}"])
    == ["a - {own} - {own}", "b - {other} - {other}"]
  expect told_apart(["a/{own}", "b/ {other}"]) == ["none", "none"]
}

test "only shortcuts in the same folder are namesakes" {
  drive = drive_of(["a/b/c/plan", "a/x/c/plan", "a/y/z/plan"])
  shortcuts = [
    shortcut(drive, "", "a/b/c/plan"),
    shortcut(drive, "a", "a/x/c/plan"),
    shortcut(drive, "", "a/y/z/plan"),
  ]
  expect path_names(drive, shortcuts) == [some("c - plan"), none, some("z - plan")]
}

test "a path's name won't do if it's taken, hidden or would revive a broken link" {
  drive = drive_of(["a/plan", "B - PLAN"])
  proposed = shortcut(drive, "", "a/plan")
  expect name_for(drive, proposed, "a - plan", [], false) == "a - plan"
  expect name_for(drive, proposed, "b - plan", [], false) == "Shortcut to plan"
  expect name_for(drive, proposed, "a - plan", ["../A - plan/x"], false) == "Shortcut to plan"
  expect name_for(drive, proposed, ".a - plan", [], false) == "Shortcut to plan"
  expect name_for(drive, proposed, ".a - plan", [], true) == ".a - plan"
}

test "a path's name may have 255 bytes, as the disk counts them" {
  drive = drive_of(["a/plan"])
  proposed = shortcut(drive, "", "a/plan")
  start = each("n".repeat(248), "é".repeat(124), system.decode_file_name([0xe9]).repeat(248))
  expect name_for(drive, proposed, "{start} - plan", [], false) == "{start} - plan"
  expect name_for(drive, proposed, "n{start} - plan", [], false) == "Shortcut to plan"
}

test "a target is relative to the shortcut's folder" {
  var drive = drive_of(["a/b/c/plan.ods", "a/bb/x/other"])
  expect target_for("/d", drive, shortcut(drive, "", "a/b/c")) == "a/b/c"
  expect target_for("/d", drive, shortcut(drive, "a", "a/b/c/plan.ods")) == "b/c/plan.ods"
  expect target_for("/d", drive, shortcut(drive, "a/bb/x", "a/b/c")) == "../../b/c"
  expect target_for("/d", drive, shortcut(drive, "a/b/c", "a")) == "../.."

  drive.places.push(drives.Place { kind: :file, path: "/mnt/rates.ods" })
  expect target_for("/d", drive, shortcut(drive, "a", "/mnt/rates.ods")) == "/mnt/rates.ods"
}
