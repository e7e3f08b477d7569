import ./samples { Sample, drive_of, model_is_safe, model_total, model_with, shortcut, usual, want }
import ./search

test "a second shortcut on the same route only claims what's left" {
  drive = drive_of(["a/b/c/sheet", "near"])
  wants = [want(drive, "a/b/c/sheet", 10), want(drive, "near", 3)]
  shortcuts = [shortcut(drive, "", "a/b/c"), shortcut(drive, "", "a/b/c/sheet")]
  made = plan(drive, usual, wants, shortcuts, [], shows_hidden: false)
  expect made.before.total == 45 * 10 + 12 * 3 and made.after.total == 14 * 10 + 14 * 3
  expect made.proposals.map(each => (each.saving, each.clutter)) == [(210 - 3, 3), (100 - 3, 3)]
}

test "two shortcuts in one folder get different names" {
  drive = drive_of(["a/b/sheet", "x/y/sheet"])
  wants = [want(drive, "a/b/sheet", 1), want(drive, "x/y/sheet", 1)]
  made = plan(drive, usual, wants, search.choose(drive, usual, wants, 2), [], shows_hidden: false)
  expect made.proposals.map(each => copy each.name) == ["b - sheet", "y - sheet"]
}

test "names are given in the report's order, so those above count as taken" {
  files: List<Str> = [
    "a - b/c/sheet", "a/b - c/sheet", "x/c/sheet", "A - B/C/sheet", "a - B/c/Sheet",
  ]
  drive = drive_of(files)
  made =
    plan(drive, usual, [], files.map(file => shortcut(drive, "", file)), [], shows_hidden: false)
  expect made.proposals.map(each => copy each.name) == [
    "a - b - c - sheet",
    "b - c - sheet",
    "x - c - sheet",
    "Shortcut to sheet",
    "Shortcut 2 to Sheet",
  ]
}

test "whatever the search chooses keeps the rules" (sample: Sample, limit: samples.Small) {
  expect_rules_kept(sample, limit)
}

test "a shortcut that only pays later is listed later" {
  expect_rules_kept(
    Sample { growths: [:file(5)], folder_price: 0, name_price: 1, needs: [1, 8] },
    3,
  )
}

fn expect_rules_kept(sample: Sample, limit: Size) {
  (drive, prices, wants) = sample.parts()
  shortcuts = search.choose(drive, prices, wants, limit)
  made = plan(drive, prices, wants, shortcuts, [], shows_hidden: false)
  expect made.proposals.size <= limit
  expect made.before.total == model_total(drive, prices, wants)

  var total = made.before.total
  for position, proposal in made.proposals {
    expect model_is_safe(model_with(drive, shortcuts), proposal.shortcut)

    // It saves something at its turn, unless none of those that are left would.
    above = model_with(drive, shortcuts[..position])
    expect proposal.saving > 0
      or shortcuts[position..].all(
        next => model_total(model_with(above, [next]), prices, wants) >= total
      )
    total -= proposal.saving
    expect total == model_total(model_with(drive, shortcuts[..position + 1]), prices, wants)
  }

  expect made.after.total == total
}
