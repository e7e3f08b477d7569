// Finds the wanted files that a shortcut to each target could bring closer.
//
// Thousands of folders may link to the same wanted files, and each is a possible target. So targets
// that join the routes at the same places and costs form a group, whose files are found just once.
part of search

// A wanted file, and the cost of getting to it from some place.
type Onward { file: PlaceId, frequency: Int, cost: Int }

// A place on today's routes, and the cost of getting to it from a target.
type Join = (PlaceId, Int)

// A position in `Prospects.files`.
type Group = Size

// These are for one set of chosen shortcuts. Clutter doesn't change the costs, since a target
// that's offered never leads back to the shortcut's folder.
type Prospects {
  // Getting to a place brings some file closer only if it costs less than the place's horizon.
  horizons: List<Int>,
  least_paid: Int,  // by anyone who comes to a shortcut, since they've opened a start
  files: List<List<Onward>> = [],
  by_target: Map<PlaceId, Group> = Map(),
  by_joins: Map<List<Join>, Group> = Map(),
}

// Works back from the wanted files, whose horizons are what they cost now.
fn Prospects.new(search: Search, drive: Drive, now: Arrivals) -> Prospects {
  var horizons = List.filled(drive.places.size, 0), waiting = Heap<(Int, PlaceId)>()
  for file, _ in search.frequencies {
    horizons[file] = cost_of(now, file)
    waiting.push((horizons[file], file), (a, b) => a > b)
  }

  backward = drive.browsing_graph().reversed()
  while waiting.pop((a, b) => a > b) is some((horizon, place)) {
    if horizon < horizons[place] { continue }
    for folder in backward.successors(place) {
      earlier = horizon - search.prices.of_visit(drive.places[folder])
      if earlier <= horizons[folder] { continue }
      horizons[folder] = earlier
      waiting.push((earlier, folder), (a, b) => a > b)
    }
  }

  visits = drive.starts.map(start => search.prices.of_visit(drive.places[start]))
  Prospects { horizons, least_paid: visits.min() else panic("the top is a start") }
}

// Whether a place that costs this much from a shortcut's target could be on a better route.
fn Prospects.could_help(self, place: PlaceId, cost: Int) -> Bool {
  @least_paid + cost < @horizons[place]
}

fn Prospects.group_of(edit self, search: Search, drive: Drive, target: PlaceId) -> Group {
  if @by_target.get(target) is some(known) { return known }
  group = copy @by_joins.get_or_insert(@joins_from(search, drive, target), @files.size)
  if group == @files.size { @files.push(@files_beyond(search, drive, target)) }
  @by_target[target] = group
  group
}

// Where someone who browses on from `target` first meets today's routes. That settles what each
// wanted file costs from there, since the files are on those routes too.
fn Prospects.joins_from(self, search: Search, drive: Drive, target: PlaceId) -> List<Join> {
  if search.is_on_route[target] { return [(target, 0)] }
  off_route = routes.explore_from(drive, search.prices, [target], (at, cost) => {
    not search.is_on_route[at] and @could_help(at, cost)
  })

  var joins = Map<PlaceId, Int>()
  for folder, arrival in off_route {
    cost = arrival.cost + search.prices.of_visit(drive.places[folder])
    for way in drive.places[folder].ways {
      if way.is_hidden or not search.is_on_route[way.to] or not @could_help(way.to, cost) {
        continue
      }

      joins[way.to] = min(joins.get(way.to) else cost, cost)
    }
  }

  joins.map((at, cost) => (at, cost)).sorted()
}

fn Prospects.files_beyond(self, search: Search, drive: Drive, target: PlaceId) -> List<Onward> {
  arrivals =
    routes.explore_from(drive, search.prices, [target], (at, cost) => @could_help(at, cost))
  arrivals.filter_map((file, arrival) => Onward {
    file,
    frequency: try search.frequencies.get(file),
    cost: arrival.cost,
  })
}
