// Prices browsing, and finds the cheapest route to each place.
import ./drives { Drive, Place, PlaceId, Way, top }

// The effort of opening one folder, and of scanning one name.
pub data Prices { folder: u16, name: u16 }

// The cost of opening a folder and scanning all the names that it shows.
pub fn Prices.of_visit(self, folder: Place) -> Size {
  Size(Int(@folder) + Int(@name) * folder.shown_names)
}

// Opening `folder`, and choosing the way at that position in its `ways`.
pub data Step { folder: PlaceId, way: Size }

pub fn Step.way_in(self, drive: Drive) -> read Way { drive.places[@folder].ways[@way] }

// The cost of getting to a place, not counting a visit to the place itself.
pub data Arrival { cost: Int, last_step: Step? = none }

pub type Arrivals = Map<PlaceId, Arrival>

// Finds the cheapest arrival at each place that can be browsed to from `start`, by Dijkstra's
// method. It drops any arrival whose place and cost `is_useful` refuses, and takes time in
// proportion to the places that it keeps.
pub fn explore_from(
  drive: Drive,
  prices: Prices,
  start: PlaceId,
  is_useful: fn(PlaceId, Int) -> Bool,
) -> Arrivals {
  var arrivals = Arrivals(), waiting = Heap<(Int, PlaceId)>()
  arrivals[start] = Arrival { cost: 0 }
  waiting.push((0, start), (a, b) => a < b)
  while waiting.pop((a, b) => a < b) is some((cost, folder)) {
    if cost > cost_of(arrivals, folder) { continue }
    onward = cost + prices.of_visit(drive.places[folder])
    for position, way in drive.places[folder].ways {
      if way.is_hidden or not is_useful(way.to, onward) { continue }
      if arrivals.get(way.to) is some(known) and known.cost <= onward { continue }
      arrivals[way.to] = Arrival { cost: onward, last_step: Step { folder, way: position } }
      waiting.push((onward, way.to), (a, b) => a < b)
    }
  }

  arrivals
}

pub fn explore(drive: Drive, prices: Prices) -> Arrivals {
  explore_from(drive, prices, top, (_, _) => true)
}

pub fn cost_of(arrivals: Arrivals, place: PlaceId) -> Int {
  arrivals.get(place)?.cost else panic("the place can be browsed to")
}

// The steps of the cheapest route to a place that was reached.
pub fn steps_to(arrivals: Arrivals, place: PlaceId) -> List<Step> {
  var steps = List<Step>(), at = place
  loop {
    arrival = arrivals.get(at) else panic("the place can be browsed to")
    step = arrival.last_step else break
    steps.push(step)
    at = step.folder
  }

  steps.reverse()
  steps
}
