// Chooses shortcuts, one at a time. Each is the one that saves the most, given those before it.
// Then each is reconsidered, since later ones may have taken over its work.
part prospects, rounds

import ./candidates { Candidates }
import ./drives { Drive, Place, PlaceId, Shortcut }
import ./loops
import ./routes { Arrivals, Prices, cost_of }
import ./safety
import ./surveys { Want }

type Search {
  drive: Drive,  // stripped, so that it's only good for pricing
  prices: Prices,
  frequencies: Map<PlaceId, Int>,
  is_on_route: List<Bool>,  // whether each place is on today's route to a wanted file
  candidates: Candidates,
}

type Offer { shortcut: Shortcut, saving: i128 }

fn saving_of(offer: Offer?) -> i128 { offer?.saving else 0 }

pub fn choose(drive: Drive, prices: Prices, wants: [Want], limit: Size) -> List<Shortcut> {
  claim result.size <= limit
  claim safety.are_safe_together(drive, result)
  claim drives.are_well_placed(drive, result)

  search = Search(drive, prices, wants)
  var chosen = List<Shortcut>()
  proof loops.none_make_no_loop(drive)

  // This ends, since each change lowers the total, or keeps it with fewer shortcuts.
  loop {
    invariant search.candidates.go_together(chosen)

    while chosen.size < limit and search.best_after(chosen) is some(offer) {
      chosen.push(offer.shortcut)
    }

    var is_settled = true
    for position in reverse 0..chosen.size {
      chosen = search.reconsider(chosen, position) else continue
      is_settled = false
    }

    if is_settled { break }
  }

  spec unordered = chosen
  ordered = search.in_saving_order(chosen)
  proof loops.fewer_make_no_loop(drive, unordered, ordered)
  proof loops.no_loop_means_safe(drive, ordered)
  ordered
}

// Returns a better list, if there's one that drops the shortcut at `position` or replaces it.
fn Search.reconsider(self, chosen: [Shortcut], position: Size) -> List<Shortcut>? {
  claim if @candidates.go_together(chosen) and result is some(better) {
    @candidates.go_together(better)
  }

  total = @total_with(chosen)
  var revised = chosen[..position] + chosen[position + 1..]
  loss = @total_with(revised) - total
  if @best_after(revised) is some(offer) and offer.saving > loss {
    revised.push(offer.shortcut)
    return revised
  }

  if loss <= 0 { revised } else { none }
}

// The report credits each shortcut with what it saves after those above it. So one that only pays
// later moves down the list. Rarely, all that are left only pay together, and one has to go first.
fn Search.in_saving_order(self, take waiting: List<Shortcut>) -> List<Shortcut> {
  claim is_permutation(result, old waiting)

  var ordered = List<Shortcut>()
  while not waiting.is_empty() {
    invariant is_permutation(ordered + waiting, old waiting)

    total = @total_with(ordered)
    paying = waiting.find_where(next => @total_with(copy ordered + [next]) < total)
    ordered.push(waiting.remove(paying else 0))
  }

  ordered
}

fn Search.new(drive: Drive, prices: Prices, wants: [Want]) -> Search {
  claim result.candidates.drive == drive

  var frequencies = Map<PlaceId, Int>()
  for want in wants { frequencies.get_or_insert(want.place, 0) += want.frequency }
  Search {
    drive: stripped(drive, wants),
    prices,
    frequencies,
    is_on_route: on_routes(drive, prices, wants),
    candidates: Candidates(drive, prices, wants),
  }
}

// The search copies and explores the drive for each set of shortcuts that it tries, so this keeps
// just what prices depend on. It drops the paths and the lists of names, and every way that doesn't
// lead to a wanted file or a well-known folder, which on a large drive is most of them. Each place
// keeps its id.
fn stripped(drive: Drive, wants: [Want]) -> Drive {
  is_useful = candidates.leads_to_any(drive, wants.map(want => want.place) + drive.well_known)
  places = drive.places.map(place => Place {
    kind: place.kind,
    path: "",
    shown_names: place.shown_names,
    ways: place.ways.filter(way => is_useful[way.to]),
  })

  Drive { places, starts: drive.starts }
}

// Says of each place whether today's route to a wanted file opens it or ends at it.
fn on_routes(drive: Drive, prices: Prices, wants: [Want]) -> List<Bool> {
  arrivals = routes.explore(drive, prices)
  var is_on_route = List.filled(drive.places.size, false)
  for want in wants {
    is_on_route[want.place] = true
    for step in routes.steps_to(arrivals, want.place) { is_on_route[step.folder] = true }
  }

  is_on_route
}

// Returns the shortcut that lowers the total the most once `chosen` are there, if any lowers it.
// It passes over those that would make a loop together with `chosen`.
//
// Finding what a shortcut's clutter costs takes a search of the drive, because people may go round
// the folder. But that's the same for all of a folder's shortcuts, and it can only lower a saving.
// So folders are tried in order of what they could save with no clutter, until none could win.
fn Search.best_after(self, chosen: [Shortcut]) -> Offer? {
  claim if result is some(offer) { @candidates.shortcuts.has(offer.shortcut) }
  claim if @candidates.go_together(chosen) and result is some(offer) {
    @candidates.go_together(chosen + [offer.shortcut])
  }

  var round = Round(self, chosen), best: Offer? = none
  for host in round.find_hosts(self) {
    if host.bound <= saving_of(best) { break }
    offer = round.price_host(self, host, barred: @candidates.looping_targets(host.folder, chosen))
    if saving_of(offer) > saving_of(best) { best = offer }
  }

  best
}

// The shortcuts have no names yet. A name depends on which others are chosen, and costs the same to
// scan whatever it is, so plans.stet gives them at the end.
fn Search.drive_with(self, shortcuts: [Shortcut]) -> Drive {
  var drive = @drive
  for shortcut in shortcuts { drive.add_shortcut(shortcut, name: "") }
  drive
}

fn Search.total_with(self, shortcuts: [Shortcut]) -> i128 {
  @total(routes.explore(@drive_with(shortcuts), @prices))
}

fn Search.total(self, arrivals: Arrivals) -> i128 {
  var total: i128 = 0
  for file, frequency in @frequencies { total += i128(cost_of(arrivals, file)) * frequency }
  total
}
