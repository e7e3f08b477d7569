import ./samples { Growth, drive_of, grown, model_is_safe, shortcut }

test "a shortcut up the tree, or to its own folder, is a loop" {
  drive = drive_of(["a/b/sheet"])
  expect not is_safe(drive, shortcut(drive, "a/b", each("", "a", "a/b")))
  expect is_safe(drive, shortcut(drive, "", "a/b"))
}

test "two shortcuts can make a loop that neither makes alone" {
  var drive = drive_of(["a/one", "b/two"])
  expect is_safe(drive, shortcut(drive, "b", "a"))
  drive.add_shortcut(shortcut(drive, "a", "b"), "first")
  expect not is_safe(drive, shortcut(drive, "b", "a"))
}

test "a shortcut is safe just when the model says so" (
  growths: List<Growth>,
  folder: u8,
  target: u8,
) {
  drive = grown(growths)
  proposed = Shortcut { folder: folder % drive.places.size, target: target % drive.places.size }
  expect is_safe(drive, proposed) == model_is_safe(drive, proposed)
}
