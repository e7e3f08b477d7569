import ./samples { Growth, drive_of, grown, id_of, link, model_reach, model_with, shortcut }

test "a way back may be through shortcuts and hidden links" {
  var drive = drive_of(["a/desk/one", "b/two", "c/three"])
  link(edit drive, "b", "c", is_hidden: true)
  sources = Sources(drive)
  desk = id_of(drive, "a/desk")
  expect not sources.leading_to(desk, []).has(id_of(drive, "b"))
  expect sources.leading_to(desk, [shortcut(drive, "c", "a")]).has(id_of(drive, "b"))
}

test "the places that lead to a folder are the model's" (
  growths: List<Growth>,
  pairs: List<(u8, u8)>,
  pick: u8,
) {
  drive = grown(growths.first_items(25))
  size = drive.places.size
  shortcuts =
    pairs.first_items(4).map(((from, to)) => Shortcut { folder: from % size, target: to % size })
  found = Sources(drive).leading_to(pick % size, shortcuts)
  changed = model_with(drive, shortcuts)
  for id in 0..size {
    expect found.has(id) == model_reach(changed, id).has(pick % size)
  }
}
