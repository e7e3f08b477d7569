import ./samples { Growth, crowd, drive_of, grown, model_total, usual, want, wants_in }

test "the total weighs each route by its frequency" {
  var drive = drive_of(["a/b/deep", "near"])
  crowd(edit drive, "a", 5)
  found = survey(drive, usual, [want(drive, "a/b/deep", 7), want(drive, "near", 2)])
  expect found.routes.map(route => (route.steps.size, route.names_scanned, route.cost))
    == [(3, 9, 39), (1, 2, 12)]
  expect found.total == 39 * 7 + 12 * 2
}

test "the largest prices and frequencies don't overflow the total" {
  var drive = drive_of(["sheet"])
  crowd(edit drive, "", 999_999)
  prices = Prices { folder: 65_535, name: 65_535 }
  expect survey(drive, prices, [want(drive, "sheet", u32.max_value())]).total
    == i128(65_535 * 1_000_001) * u32.max_value()
}

test "the total is the model's" (growths: List<Growth>, prices: Prices, frequencies: List<u32>) {
  drive = grown(growths)
  wants = wants_in(drive, frequencies)
  expect survey(drive, prices, wants).total == model_total(drive, prices, wants)
}
