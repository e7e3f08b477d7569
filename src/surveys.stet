// The cheapest route to every wanted file, and what they all add up to.
import ./drives { Drive, PlaceId, top }
import ./routes { Prices, Step }

// A wanted file that can be browsed to. `name` is how the user's list spells it.
pub data Want { name: Text, place: PlaceId, frequency: u32 }

// It opens one folder for each step.
pub data Route { steps: List<Step>, names_scanned: Int, cost: Int }

// `routes` has one for each want, in the same order.
pub data Survey { routes: List<Route>, total: i128 }

pub fn survey(drive: Drive, prices: Prices, wants: [Want]) -> Survey {
  arrivals = routes.explore(drive, prices)
  var found = List<Route>(), total: i128 = 0
  for want in wants {
    route = priced(drive, prices, routes.steps_to(arrivals, want.place))
    total += effort(route.cost, want.frequency)
    found.push(route)
  }

  Survey { routes: found, total }
}

// What a cost comes to when it's paid that often.
pub fn effort(cost: Int, frequency: u32) -> i128 { i128(cost) * frequency }

fn priced(drive: Drive, prices: Prices, take steps: List<Step>) -> Route {
  names_scanned = steps.sum(step => drive.places[step.folder].shown_names)
  cost = prices.folder * steps.size + prices.name * names_scanned
  Route { steps, names_scanned, cost }
}
