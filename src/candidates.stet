// Which shortcuts may be proposed at all.
//
// A shortcut sits in a folder on today's route to its target. People meet it on their way, where
// one in some unrelated, emptier folder would be cheap only on paper. It also means that a shortcut
// never makes anything newly reachable, so whether one is safe doesn't depend on which others are
// chosen.
import ./drives { Drive, PlaceId, Shortcut }
import ./ranks
import ./routes { Prices }
import ./safety
import ./surveys { Want }

// Says of each place whether it's a wanted file, or a folder from which one can be browsed to.
pub fn leads_to_wanted(drive: Drive, wants: [Want]) -> List<Bool> {
  // allow(slow-guard): it's one pass over the wants, beside a pass over the whole drive.
  drive.browsing_graph().reversed().reached(wants.map(want => Int(want.place)))
}

// Those with the same target are next to each other.
pub fn allowed(drive: Drive, prices: Prices, wants: [Want]) -> List<Shortcut> {
  claim safety.are_safe_together(drive, result)
  claim drives.are_well_placed(drive, result)

  ranking = ranks.ranking(drive)
  is_useful = leads_to_wanted(drive, wants)
  arrivals = routes.explore(drive, prices)

  var shortcuts = List<Shortcut>()
  for target, _ in arrivals {
    if not is_useful[target] { continue }
    for step in routes.steps_to(arrivals, target) {
      if not drive.places[step.folder].takes_shortcuts { continue }

      // The folder leads to the target, so their ranks are the same just if the target leads back.
      shortcut = Shortcut { folder: step.folder, target }
      if ranking.permits(shortcut) { shortcuts.push(shortcut) }
    }
  }

  proof ranks.permitted_are_safe(drive, ranking, shortcuts)
  shortcuts
}
