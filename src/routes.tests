import ./drives { top }
import ./samples { Growth, crowd, drive_of, grown, id_of, link, model_costs, usual }

fn cost_to(drive: Drive, path: Str) -> Int { cost_of(explore(drive, usual), id_of(drive, path)) }

test "a route pays for each folder that it opens and each name there" {
  var drive = drive_of(["a/b/sheet"])
  crowd(edit drive, "a", 40)
  expect cost_to(drive, "a/b/sheet") == 3 * 10 + 43
}

test "a link is a route, unless it's hidden" {
  var drive = drive_of(["a/b/one", "a/b/two"])
  link(edit drive, "", "a/b/one")
  link(edit drive, "", "a/b/two", is_hidden: true)
  expect cost_to(drive, "a/b/one") == 10 + 2
  expect cost_to(drive, "a/b/two") == 3 * 10 + 5
}

test "more folders can be cheaper than one crowded folder" {
  var drive = drive_of(["crowded/sheet", "a/b/other"])
  crowd(edit drive, "crowded", 100)
  link(edit drive, "a/b", "crowded/sheet")
  steps = steps_to(explore(drive, usual), id_of(drive, "crowded/sheet"))
  expect steps.map(step => copy step.way_in(drive).name).join(" ") == "a b link"
}

test "a route begins at whichever start is cheapest, and pays for that folder too" {
  var drive = drive_of(["a/b/one", "a/b/two"])
  crowd(edit drive, "a/b", 100)
  link(edit drive, "", "a/b/two")
  drive.starts = [top, id_of(drive, "a/b")]
  expect cost_to(drive, "a/b/one") == 10 + 102
  expect cost_to(drive, "a/b/two") == 10 + 2
}

test "a loop of links that costs nothing doesn't trap the search" {
  var drive = drive_of(["a/b/sheet"])
  link(edit drive, "a/b", "")
  link(edit drive, "a/b", "a")
  arrivals = explore(drive, Prices { folder: 0, name: 0 })
  expect steps_to(arrivals, id_of(drive, "a/b/sheet")).size == 3
}

test "each route can be followed, and costs the model's least" (
  growths: List<Growth>,
  prices: Prices,
  starts: List<u8>?,
) {
  var drive = grown(growths)
  if starts is some(picks) { drive.starts += samples.picked_folders(drive, picks) }
  arrivals = explore(drive, prices)
  for place, least in model_costs(drive, prices) {
    expect arrivals.get(place)?.cost == least
    if least is none { continue }

    steps = steps_to(arrivals, place)
    var at = steps.first()?.folder else place, paid = 0
    expect drive.starts.has(at)
    for step in steps {
      expect step.folder == at and not step.way_in(drive).is_hidden
      paid += prices.folder + drive.places[at].shown_names * prices.name
      at = step.way_in(drive).to
    }

    expect at == place and paid == least
  }
}
