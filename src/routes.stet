// Prices browsing, and finds the cheapest route to each place.
part proofs/routes

import ./drives { Drive, Place, PlaceId, Way }

// The effort of opening one folder, and of scanning one name.
pub data Prices { folder: u16, name: u16 }

// The cost of opening a folder and scanning all the names that it shows.
pub fn Prices.of_visit(self, folder: Place) -> Size {
  Size(Int(@folder) + Int(@name) * folder.shown_names)
}

// Opening `folder`, and choosing the way at that position in its `ways`.
pub data Step { folder: PlaceId, way: Size }

pub fn Step.way_in(self, drive: Drive) -> read Way { drive.places[@folder].ways[@way] }

// The cost of getting to a place, not counting a visit to the place itself.
pub data Arrival { cost: Int, last_step: Step? = none }

pub type Arrivals = Map<PlaceId, Arrival>

spec fn leads_to(drive: Drive, step: Step, place: Int) -> Bool {
  drive.places.get(step.folder) is some(folder)
    and folder.ways.get(step.way) is some(way)
    and way.to == place
    and not way.is_hidden
}

// Someone who opens one of the drive's starts and chooses these names, all of which they can see,
// gets to `place`.
pub spec fn can_follow(drive: Drive, steps: [Step], place: Int) -> Bool {
  if steps.is_empty() { return is_among(drive.starts, place) }
  is_among(drive.starts, steps[0].folder)
    and leads_to(drive, steps[steps.size - 1], place)
    and every i in 1..steps.size { leads_to(drive, steps[i - 1], steps[i].folder) }
}

spec fn is_among(starts: [PlaceId], place: Int) -> Bool {
  any start in starts { start == place }
}

pub spec fn are_real(drive: Drive, starts: [PlaceId], arrivals: Arrivals) -> Bool {
  every place, arrival in arrivals {
    if arrival.last_step is some(step) {
      leads_to(drive, step, place)
    } else {
      is_among(starts, place)
    }
  }
}

spec fn visit_cost(drive: Drive, prices: Prices, folder: Int) -> Int {
  prices.folder + prices.name * (drive.places.get(folder)?.shown_names else 0)
}

// What someone pays to take these steps.
pub spec fn cost_along(drive: Drive, prices: Prices, steps: [Step]) -> Int {
  steps.sum(step => visit_cost(drive, prices, step.folder))
}

// Each arrival costs enough to pay for its last step, and for getting to that step.
pub spec fn are_paid_for(drive: Drive, prices: Prices, arrivals: Arrivals) -> Bool {
  every _, arrival in arrivals {
    arrival.cost >= 0
      and if arrival.last_step is some(step) {
        arrives_within(arrivals, step.folder, arrival.cost - visit_cost(drive, prices, step.folder))
      }
  }
}

pub spec fn arrives_within(arrivals: Arrivals, place: PlaceId, cost: Int) -> Bool {
  arrivals.get(place) is some(arrival) and arrival.cost <= cost
}

spec fn are_free(arrivals: Arrivals, starts: [PlaceId]) -> Bool {
  every start in starts { arrives_within(arrivals, start, 0) }
}

// Finds the cheapest arrival at each place that can be browsed to from `starts`, by Dijkstra's
// method. It drops any arrival whose place and cost `is_useful` refuses, and takes time in
// proportion to the places that it keeps.
pub fn explore_from(
  drive: Drive,
  prices: Prices,
  starts: [PlaceId],
  is_useful: fn(PlaceId, Int) -> Bool,
) -> Arrivals {
  claim are_real(drive, starts, result) and are_paid_for(drive, prices, result)
  claim are_free(result, starts)

  spec keeps_all = every place: PlaceId, cost: Int { is_useful(place, cost) returns true }
  claim if keeps_all { are_all_explored(drive, prices, result) }

  var arrivals = Arrivals(), waiting = Heap<(Int, PlaceId)>()
  for start in starts {
    arrivals[start] = Arrival { cost: 0 }
    waiting.push((0, start), (a, b) => a < b)
  }

  while waiting.pop((a, b) => a < b) is some((cost, folder)) {
    invariant are_real(drive, starts, arrivals) and are_paid_for(drive, prices, arrivals)
    invariant are_free(arrivals, starts)
    invariant every entry in waiting.items() { arrives_within(arrivals, entry.1, entry.0) }
    invariant if keeps_all {
      every place, arrival in arrivals {
        waiting.items().has((arrival.cost, place))
          or is_explored(drive, prices, arrivals, place, arrival.cost)
      }
    }

    if cost > cost_of(arrivals, folder) { continue }
    onward = cost + prices.of_visit(drive.places[folder])
    for position, way in drive.places[folder].ways {
      invariant are_real(drive, starts, arrivals) and are_paid_for(drive, prices, arrivals)
      invariant are_free(arrivals, starts) and arrivals.get(folder)?.cost == cost
      invariant every entry in waiting.items() { arrives_within(arrivals, entry.1, entry.0) }
      invariant if keeps_all {
        every place, arrival in arrivals {
          place == folder
            or waiting.items().has((arrival.cost, place))
            or is_explored(drive, prices, arrivals, place, arrival.cost)
        }
      }

      invariant if keeps_all {
        every done in drive.places[folder].ways[..position] {
          done.is_hidden or arrives_within(arrivals, done.to, onward)
        }
      }

      if way.is_hidden or not is_useful(way.to, onward) { continue }
      if arrivals.get(way.to) is some(known) and known.cost <= onward { continue }
      arrivals[way.to] = Arrival { cost: onward, last_step: Step { folder, way: position } }
      waiting.push((onward, way.to), (a, b) => a < b)
    }
  }

  arrivals
}

pub fn explore(drive: Drive, prices: Prices) -> Arrivals {
  claim are_real(drive, drive.starts, result) and are_paid_for(drive, prices, result)
  claim every place: PlaceId, steps: [Step] {
    if can_follow(drive, steps, place) {
      arrives_within(result, place, cost_along(drive, prices, steps))
    }
  }

  arrivals = explore_from(drive, prices, drive.starts, (_, _) => true)
  prove every place: PlaceId, steps: [Step] {
    if can_follow(drive, steps, place) {
      arrives_within(arrivals, place, cost_along(drive, prices, steps))
    }
  } by {
    none_is_cheaper(drive, prices, arrivals, steps, place)
  }

  arrivals
}

pub fn cost_of(arrivals: Arrivals, place: PlaceId) -> Int {
  arrivals.get(place)?.cost else panic("the place can be browsed to")
}

// The steps of the cheapest route to a place that was reached.
pub fn steps_to(arrivals: Arrivals, place: PlaceId) -> List<Step> {
  claim every drive: Drive {
    if are_real(drive, drive.starts, arrivals) { can_follow(drive, result, place) }
  }

  claim arrivals.has(place)
  claim every drive: Drive, prices: Prices {
    if are_paid_for(drive, prices, arrivals) {
      cost_along(drive, prices, result) <= arrivals[place].cost
    }
  }

  var steps = List<Step>(), at = place
  loop {
    invariant every drive: Drive, prices: Prices {
      if are_paid_for(drive, prices, arrivals) and arrivals.get(at) is some(here) {
        arrivals.get(place) is some(end)
          and here.cost + cost_along(drive, prices, steps) <= end.cost
      }
    }

    invariant at == if steps.is_empty() { place } else { steps[steps.size - 1].folder }
    invariant every i in 0..steps.size {
      arrivals.get(if i == 0 { place } else { steps[i - 1].folder })?.last_step == steps[i]
    }

    arrival = arrivals.get(at) else panic("the place can be browsed to")
    step = arrival.last_step else break
    steps.push(step)
    at = step.folder
  }

  steps.reverse()
  steps
}
