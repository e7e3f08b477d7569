import ./samples { Growth, Team, add, drive_of, grown, link, shortcut, usual, want, wants_in }

fn is_candidate(drive: Drive, folder: Str, target: Str) -> Bool {
  Candidates(drive, usual, [want(drive, "a/b/c/sheet", 1)]).shortcuts
    .has(shortcut(drive, folder, target))
}

test "a shortcut skips ahead on the way to a wanted file" {
  drive = drive_of(["a/b/c/sheet", "other/deep/file"])
  expect is_candidate(drive, "", "a/b/c") and is_candidate(drive, "a", "a/b/c/sheet")
  expect not is_candidate(drive, "a/b", "a") and not is_candidate(drive, "a", "a")
  expect not is_candidate(drive, "other", "a/b/c") and not is_candidate(drive, "", "other/deep")
}

test "no shortcut goes to a folder that leads back, even by a hidden link in a side folder" {
  var drive = drive_of(["a/b/c/sheet", "a/b/c/side/file"])
  link(edit drive, "a/b/c/side", "a", is_hidden: each(false, true))
  expect not is_candidate(drive, "a", "a/b/c")
  expect is_candidate(drive, "", "a/b/c") and is_candidate(drive, "a", "a/b/c/sheet")
}

test "no shortcut goes to a folder that leads to something unseen" {
  var drive = drive_of(["a/b/c/sheet"])
  add(edit drive, "a/b/locked", :unseen)
  expect not is_candidate(drive, "", "a/b") and not is_candidate(drive, "", "a/b/locked")
  expect is_candidate(drive, "", "a/b/c")
}

test "no shortcut goes in a folder that takes none, though one may lead there" {
  var drive = drive_of(["a/b/c/sheet"])
  id = samples.id_of(drive, "a/b")
  drive.places[id].takes_shortcuts = false
  expect not is_candidate(drive, "a/b", "a/b/c/sheet")
  expect is_candidate(drive, "", "a/b") and is_candidate(drive, "a", "a/b/c/sheet")
}

test "a well-known folder takes shortcuts off its routes, but those below it don't" {
  var drive = drive_of(["a/b/c/sheet", "desk/below/file"])
  drive.well_known = [samples.id_of(drive, "desk")]
  add(edit drive, "a/locked", :unseen)
  expect is_candidate(drive, "desk", "a/b/c/sheet") and is_candidate(drive, "desk", "a/b")
  expect not is_candidate(drive, "desk/below", "a/b")
    and not is_candidate(drive, "desk", "desk/below")
  expect not is_candidate(drive, "desk", each("", "a"))
  link(edit drive, "a/b", "desk", is_hidden: true)
  expect not is_candidate(drive, "desk", "a/b") and is_candidate(drive, "desk", "a/b/c")
}

test "exactly the safe shortcuts along today's routes or in well-known folders are candidates" (
  growths: List<Growth>,
  team: Team?,
) {
  var drive = grown(growths)
  if team is some(given) { given.apply(edit drive) }
  wants = wants_in(drive, [])
  found = Candidates(drive, usual, wants).shortcuts
  is_useful = leads_to_any(drive, wants.map(each => each.place))
  arrivals = routes.explore(drive, usual)
  var expected = List<Shortcut>()
  for target in 0..drive.places.size {
    if not is_useful[target] { continue }
    route = routes.steps_to(arrivals, target).map(step => step.folder)
    for folder, place in drive.places {
      if not place.takes_shortcuts or not (route.has(folder) or drive.well_known.has(folder)) {
        continue
      }

      proposed = Shortcut { folder, target }
      if samples.model_is_safe(drive, proposed) { expected.push(proposed) }
    }
  }

  expect found.size == expected.size and expected.all(proposed => found.has(proposed))
}
