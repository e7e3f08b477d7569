// Prices the candidates for the next shortcut, once some have been chosen.
part of search

type Round {
  drive: Drive,  // with the chosen shortcuts in it
  now: Arrivals,
  total: i128,
  prospects: Prospects,
}

// A folder that could hold a shortcut to any of `targets`. None would save more than `bound`.
type Host { folder: PlaceId, targets: List<PlaceId> = [], bound: i128 = 0 }

fn Round.new(search: Search, chosen: [Shortcut]) -> Round {
  drive = search.drive_with(chosen)
  now = routes.explore(drive, search.prices)
  prospects = Prospects(search, drive, now)
  total = search.total(now)
  Round { drive, now, total, prospects }
}

// Returns the folders whose candidates would gain something if there were no clutter, with the
// highest bound first.
fn Round.find_hosts(edit self, search: Search) -> List<Host> {
  claim every host in result { has_only_candidates(search, host) }

  // A folder's shortcuts to the targets of one group all gain the same.
  var gains = Map<(PlaceId, Group), i128>(), hosts = Map<PlaceId, Host>()
  for Shortcut { folder, target } in search.candidates.shortcuts {
    invariant every id, host in hosts { host.folder == id and has_only_candidates(search, host) }

    arrival = @cost_through(search.prices, folder)
    if arrival >= @prospects.horizons[target] { continue }
    group = @prospects.group_of(search, @drive, target)
    files = @prospects.files[group]
    bound = gains.get_or_insert_by((folder, group), () => gain(files, @now, arrival))
    if bound == 0 { continue }
    edit host = hosts.get_or_insert(folder, Host { folder })
    host.targets.push(target)
    host.bound = max(host.bound, bound)
  }

  hosts.values().sorted_by(host => -host.bound)
}

spec fn has_only_candidates(search: Search, host: Host) -> Bool {
  every target in host.targets {
    search.candidates.shortcuts.has(Shortcut { folder: host.folder, target })
  }
}

// Returns the host's shortcut that saves the most after clutter, if any saves something. Of those
// that tie it takes the first, and it passes over the targets in `barred`.
fn Round.price_host(edit self, search: Search, host: Host, barred: Set<PlaceId>) -> Offer? {
  claim if result is some(offer) {
    offer.shortcut.folder == host.folder
      and host.targets.has(offer.shortcut.target)
      and not barred.has(offer.shortcut.target)
  }

  cluttered = explore_cluttered(edit @drive, search.prices, host.folder)
  clutter = search.total(cluttered) - @total
  arrival = @cost_through(search.prices, host.folder)
  var best: Offer? = none, tried = Set<Group>()
  for target in host.targets {
    if barred.has(target) { continue }

    // The rest of a group would save just what its first does.
    group = @prospects.group_of(search, @drive, target)
    if not tried.add(group) { continue }
    saving = gain(@prospects.files[group], cluttered, arrival) - clutter
    if saving > saving_of(best) {
      best = Offer { shortcut: Shortcut { folder: host.folder, target }, saving }
    }
  }

  best
}

// The cheapest arrivals with one more name in the folder. It leaves the drive as it was, and edits
// it only to spare a copy.
fn explore_cluttered(edit drive: Drive, prices: Prices, folder: PlaceId) -> Arrivals {
  drive.places[folder].shown_names += 1
  arrivals = routes.explore(drive, prices)
  drive.places[folder].shown_names -= 1
  arrivals
}

// The cost of getting to the target of a new shortcut in `folder`.
fn Round.cost_through(self, prices: Prices, folder: PlaceId) -> Int {
  cost_of(@now, folder) + prices.of_visit(@drive.places[folder]) + prices.name
}

// What people gain over `otherwise` if they can get to the files' starting place for `arrival`.
fn gain(files: [Onward], otherwise: Arrivals, arrival: Int) -> i128 {
  files.sum(
    each => i128(max(cost_of(otherwise, each.file) - arrival - each.cost, 0)) * each.frequency
  )
}
