import ./samples { Sample, crowd, drive_of, model_total, model_with, shortcut, usual, want }

test "one shortcut to a folder serves all of its files" {
  drive = drive_of(["a/b/c/d/one", "a/b/c/d/two", "a/b/c/d/three"])
  wants = ["one", "two", "three"].map(name => want(drive, "a/b/c/d/{name}", 5))
  expect choose(drive, usual, wants, 1) == [shortcut(drive, "", "a/b/c/d")]
  expect choose(drive, usual, wants, 0).is_empty()
}

test "a gain that one shortcut took isn't offered to the next" {
  var drive = drive_of(["a/b/c/d/daily", "x/y/rare"])
  crowd(edit drive, "a", 50)
  wants = [want(drive, "a/b/c/d/daily", 10), want(drive, "x/y/rare", 1)]
  expect choose(drive, usual, wants, 5)
    == [shortcut(drive, "", "a/b/c/d/daily"), shortcut(drive, "", "x/y/rare")]
}

test "clutter keeps a rare file's shortcut out of a busy folder" {
  drive = drive_of(["busy", "a/b/c/rare"])
  wants = [want(drive, "busy", 100), want(drive, "a/b/c/rare", 1)]
  expect choose(drive, usual, wants, 5) == [shortcut(drive, "a", "a/b/c/rare")]
}

test "a shortcut that only pays for its clutter isn't proposed" {
  drive = drive_of(["busy", "a/rare"])
  expect choose(drive, usual, [want(drive, "busy", 10), want(drive, "a/rare", 1)], 5).is_empty()
  expect choose(drive, usual, [want(drive, "busy", 9), want(drive, "a/rare", 1)], 5).size == 1
}

test "a file that's listed twice counts twice" {
  drive = drive_of(["a/b/one", "x/y/two"])
  wants = [want(drive, "x/y/two", 3), want(drive, "a/b/one", 5), want(drive, "x/y/two", 3)]
  expect choose(drive, usual, wants, 1) == [shortcut(drive, "", "x/y/two")]
}

test "a folder's shortcut gives way to shortcuts to its files" {
  drive = drive_of(["a/b/c/d/one", "a/b/c/d/two"])
  wants = [want(drive, "a/b/c/d/one", 5), want(drive, "a/b/c/d/two", 5)]
  expect choose(drive, usual, wants, 1) == [shortcut(drive, "", "a/b/c/d")]
  expect choose(drive, usual, wants, each(2, 3, Size(1 << 56)))
    == [shortcut(drive, "", "a/b/c/d/one"), shortcut(drive, "", "a/b/c/d/two")]
}

test "reconsidering never does worse than the first choices" (
  sample: Sample,
  limit: samples.Small,
) {
  (drive, prices, wants) = sample.parts()
  search = Search(drive, prices, wants)
  var first = List<Shortcut>()
  while first.size < limit and search.best_after(first) is some(offer) {
    first.push(offer.shortcut)
  }

  expect model_total(model_with(drive, choose(drive, prices, wants, limit)), prices, wants)
    <= model_total(model_with(drive, first), prices, wants)
}

test "no chosen shortcut is one that people could do without" (
  sample: Sample,
  limit: samples.Small,
) {
  expect_none_to_spare(sample, limit)
}

test "a useless shortcut is dropped even if the rest then need a new order" {
  growths = List<samples.Growth>.filled(10, :file(0))
  needs: List<samples.Small> = [8, 3, 5, 4, 8, 7, 8, 10]
  expect_none_to_spare(Sample { growths, folder_price: 1, name_price: 1, needs }, 9)
}

test "a useless shortcut is dropped even if the rest only pay together" {
  growths = List<samples.Growth>.filled(23, :two_files(99))
  expect_none_to_spare(Sample { growths, folder_price: 1, name_price: 3, needs: [11] }, 4)
}

fn expect_none_to_spare(sample: Sample, limit: Size) {
  (drive, prices, wants) = sample.parts()
  chosen = choose(drive, prices, wants, limit)
  total = model_total(model_with(drive, chosen), prices, wants)
  for spared in chosen {
    expect model_total(model_with(drive, chosen.filter(each => each != spared)), prices, wants)
      > total
  }
}

test "no one shortcut that's safely swapped in or added would lower the total" (
  sample: Sample,
  limit: samples.Small,
) {
  (drive, prices, wants) = sample.parts()
  expect_no_better_swap(drive, prices, wants, limit % 4)
}

fn expect_no_better_swap(drive: Drive, prices: Prices, wants: [Want], limit: Size) {
  chosen = choose(drive, prices, wants, limit)
  expect samples.model_are_safe(drive, chosen)
  total = model_total(model_with(drive, chosen), prices, wants)
  var rests = chosen.map(dropped => chosen.filter(each => each != dropped))
  if chosen.size < limit { rests.push(chosen) }
  for next in Candidates(drive, prices, wants).shortcuts {
    for rest in rests {
      if not samples.model_are_safe(drive, copy rest + [next]) { continue }
      expect model_total(model_with(drive, copy rest + [next]), prices, wants) >= total
    }
  }
}

test "each offer is the best that trying every safe candidate finds" (sample: Sample) {
  (drive, prices, wants) = sample.parts()
  expect_best_offers(drive, prices, wants)
}

fn expect_best_offers(drive: Drive, prices: Prices, wants: [Want]) {
  search = Search(drive, prices, wants)
  var chosen = List<Shortcut>()
  for _ in 0..4 {
    total = model_total(model_with(drive, chosen), prices, wants)
    savings = search.candidates.shortcuts
      .filter(next => samples.model_are_safe(drive, chosen + [next]))
      .map(next => total - model_total(model_with(drive, chosen + [next]), prices, wants))

    offer = search.best_after(chosen) else {
      expect savings.all(saving => saving <= 0)
      return
    }

    expect offer.saving > 0 and savings.max() == offer.saving
    chosen.push(offer.shortcut)
    expect samples.model_are_safe(drive, chosen)
    expect model_total(model_with(drive, chosen), prices, wants) == total - offer.saving
  }
}

test "no offer makes a loop with the shortcuts that are already there" {
  var drive = drive_of(["a/b/c/one", "a/b/c/two"])
  wants = [want(drive, "a/b/c/one", 5), want(drive, "a/b/c/two", 5)]
  drive.well_known = [samples.add(edit drive, "a/b/c/desk", :folder)]
  search = Search(drive, usual, wants)
  expect search.best_after([])?.shortcut == shortcut(drive, "", "a/b/c")
  expect search.best_after([shortcut(drive, "a/b/c/desk", "")])?.shortcut
    == shortcut(drive, "", "a/b/c/one")
}

// Each team's desk is a start below its files, so a shortcut to another team's folder would help,
// and a ring of them is a loop. Other generated drives seldom have that.
test "teams that want each other's folders get the best that's safe together" (
  needs: List<samples.Small>,
  crowds: (samples.Small, samples.Small, samples.Small),
  drawn_links: List<(u8, u8, Bool)>,
  limit: samples.Small,
) {
  var drive = samples.empty_drive()
  for (team, names) in [("x", crowds.0), ("y", crowds.1), ("z", crowds.2)] {
    for file in 0..3 { samples.add(edit drive, "{team}/a/b/{file}", :file) }
    desk = samples.add(edit drive, "{team}/a/b/desk", :folder)
    crowd(edit drive, "{team}/a/b/desk", names)
    drive.starts.push(desk)
    drive.well_known.push(desk)
  }

  for edit place in drive.places { place.takes_shortcuts = place.path.ends_with("desk") }
  paths = drive.places.filter(place => place.kind is :folder).map(place => copy place.path)
  for (from, to, is_hidden) in drawn_links.first_items(drawn_links.size % 3) {
    samples.link(edit drive, paths[from % paths.size], paths[to % paths.size], is_hidden)
  }

  wants = samples.wants_in(drive, needs.map(need => u32(need)))
  expect_best_offers(drive, usual, wants)
  expect_no_better_swap(drive, usual, wants, limit % 5)
}

test "a folder that no route uses is the best target if its links gather the wanted files" {
  var drive = drive_of(["a/b/c/d/one", "w/x/y/z/two"])
  wants = [want(drive, "a/b/c/d/one", 5), want(drive, "w/x/y/z/two", 5)]
  for (project, names) in [("projects/full", 1), ("projects/tidy", 0), ("projects/twin", 0)] {
    samples.add(edit drive, project, :folder)
    crowd(edit drive, project, names)
    for each in wants { samples.link(edit drive, project, each.name) }
  }

  crowd(edit drive, "projects", 100)
  expect choose(drive, usual, wants, 1) == [shortcut(drive, "", "projects/tidy")]
}

// Their links have few targets, so the projects often join the routes at the same places. Some lead
// on to each other, or back to a shortcut's folder.
test "projects that link to the same places get the best offers" (
  needs: List<samples.Small>,
  projects: List<(samples.Small, List<(u8, Bool)>)>,
  is_well_known: Bool,
  name_price: samples.Small,
) {
  var drive = drive_of(["a/b/c/one", "a/b/c/two", "a/b/d/three", "x/y/z/four", "x/y/z/five"])
  var targets: List<Text> = ["a/b/c", "x/y/z", "a/b/d/three", "a/b", "p"]
  hall = samples.add(edit drive, "p", :folder)
  samples.add(edit drive, "p/q", :folder)
  crowd(edit drive, "p/q", 100)
  for number, (names, drawn_links) in projects.first_items(6) {
    project = "p/q/{number}"
    samples.add(edit drive, project, :folder)
    crowd(edit drive, project, names % 3)
    for (to, is_hidden) in drawn_links.first_items(3) {
      samples.link(edit drive, project, targets[to % targets.size], is_hidden and to % 5 == 4)
    }

    targets.push(project)
  }

  if is_well_known { drive.well_known = [hall] }
  wants = samples.wants_in(drive, needs.map(need => u32(need)))
  expect_best_offers(drive, Prices { folder: 10, name: name_price }, wants)
}
