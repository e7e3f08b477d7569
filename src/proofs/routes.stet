// Why no route is cheaper than the one that `explore` finds. The order in which folders are taken
// only matters for speed, so the proof says nothing about it.
part of routes

// Someone who gets to `folder` for `cost` can't improve on any arrival by taking one of its ways.
spec fn is_explored(
  drive: Drive,
  prices: Prices,
  arrivals: Arrivals,
  folder: Int,
  cost: Int,
) -> Bool {
  drive.places.get(folder) is some(place) and every way in place.ways {
    way.is_hidden or arrives_within(arrivals, way.to, cost + visit_cost(drive, prices, folder))
  }
}

spec fn are_all_explored(drive: Drive, prices: Prices, arrivals: Arrivals) -> Bool {
  every place, arrival in arrivals { is_explored(drive, prices, arrivals, place, arrival.cost) }
}

// A route can't gain on the arrivals at any of its steps, so it can't have gained by its end.
proof fn none_is_cheaper(
  drive: Drive,
  prices: Prices,
  arrivals: Arrivals,
  steps: [Step],
  place: PlaceId,
) {
  require are_free(arrivals, drive.starts), are_all_explored(drive, prices, arrivals)
  require can_follow(drive, steps, place)
  claim arrives_within(arrivals, place, cost_along(drive, prices, steps))

  if steps.last() is some(step) {
    none_is_cheaper(drive, prices, arrivals, steps[..steps.size - 1], step.folder)
  }
}
