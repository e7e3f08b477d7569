// The cheapest route to every wanted file, and what they all add up to.
import ./drives { Drive, PlaceId }
import ./routes { Prices, Step }

// A wanted file that can be browsed to. `name` is how the user's list spells it.
pub data Want { name: Text, place: PlaceId, frequency: u32 }

// It opens one folder for each step.
pub data Route { steps: List<Step>, names_scanned: Int, cost: Int }

// `routes` has one for each want, in the same order.
pub data Survey { routes: List<Route>, total: i128 }

// A route pays for each folder that it opens, and for each name that the folder shows.
spec fn is_priced_right(drive: Drive, prices: Prices, route: Route) -> Bool {
  route.names_scanned == route.steps.sum(step => drive.places.get(step.folder)?.shown_names else 0)
    and route.cost == prices.folder * route.steps.size + prices.name * route.names_scanned
}

// The total is the sum of the routes' costs times their frequencies.
pub spec fn adds_up(found: Survey, wants: [Want]) -> Bool {
  found.routes.size == wants.size and found.total == weighted_sum(found.routes, wants)
}

spec fn weighted_sum(found: [Route], wants: [Want]) -> Int {
  route = found.last() else return 0
  want = wants.last() else return 0
  weighted_sum(found[..found.size - 1], wants[..wants.size - 1]) + route.cost * want.frequency
}

pub fn survey(drive: Drive, prices: Prices, wants: [Want]) -> Survey {
  claim adds_up(result, wants)
  claim every route in result.routes { is_priced_right(drive, prices, route) }
  claim every i, want in wants { routes.can_follow(drive, result.routes[i].steps, want.place) }

  // No other route to the file is cheaper, when both are priced in the same way.
  claim every route in result.routes { route.cost == routes.cost_along(drive, prices, route.steps) }
  claim every i, want in wants {
    every other: [Step] {
      if routes.can_follow(drive, other, want.place) {
        result.routes[i].cost <= routes.cost_along(drive, prices, other)
      }
    }
  }

  arrivals = routes.explore(drive, prices)
  var found = List<Route>(), total: i128 = 0
  for want in wants {
    route = priced(drive, prices, routes.steps_to(arrivals, want.place))
    total += effort(route.cost, want.frequency)
    found.push(route)
  }

  Survey { routes: found, total }
}

// What a cost comes to when it's paid that often.
pub fn effort(cost: Int, frequency: u32) -> i128 { i128(cost) * frequency }

fn priced(drive: Drive, prices: Prices, take steps: List<Step>) -> Route {
  claim result.cost == routes.cost_along(drive, prices, result.steps)

  names_scanned = steps.sum(step => drive.places[step.folder].shown_names)
  cost = prices.folder * steps.size + prices.name * names_scanned
  Route { steps, names_scanned, cost }
}
