// Which shortcuts may be proposed at all, and which of them may be chosen together.
//
// A shortcut sits in a folder on today's route to its target. People meet it on their way, where
// one in some unrelated, emptier folder would be cheap only on paper. The exception is a well-known
// folder, where people look anyway. Its shortcuts may lead where it didn't before, so those that
// are each safe alone may make a loop together.
import ./drives { Drive, PlaceId, Shortcut }
import ./loops { Sources }
import ./ranks
import ./routes { Prices }
import ./safety
import ./surveys { Want }

pub type Candidates {
  pub readonly shortcuts: List<Shortcut>,  // Those with the same target are next to each other.
  pub readonly drive: ProofOnly<Drive>,
  can_loop: Bool,    // whether some of them may make a loop together
  sources: Sources,  // of the whole drive, since a loop may go anywhere
}
  claim @sources.are_of(@drive) and drives.are_well_placed(@drive, @shortcuts)
  claim every shortcut in @shortcuts {
    shortcut.target < @drive.places.size and safety.does_no_harm(@drive, shortcut)
  }

  claim @can_loop or loops.make_no_loop(@drive, @shortcuts)

pub fn Candidates.new(drive: Drive, prices: Prices, wants: [Want]) -> Candidates {
  claim result.drive == drive

  sources = Sources(drive)
  shortcuts = find(drive, sources, prices, wants)
  Candidates {
    shortcuts,
    drive: proof_only(drive),
    can_loop: not drive.well_known.is_empty(),
    sources,
  }
}

// Each is a candidate, and they make no loop.
pub spec fn Candidates.go_together(self, chosen: [Shortcut]) -> Bool {
  (every shortcut in chosen { @shortcuts.has(shortcut) }) and loops.make_no_loop(@drive, chosen)
}

// The targets with which a candidate in `folder` would close a loop, once `chosen` are there.
pub fn Candidates.looping_targets(self, folder: PlaceId, chosen: [Shortcut]) -> Set<PlaceId> {
  claim every next in @shortcuts {
    if @go_together(chosen) and next.folder == folder and not result.has(next.target) {
      @go_together(chosen + [next])
    }
  }

  if not @can_loop { return Set() }

  leads_back = @sources.leading_to(folder, chosen)
  prove every next in @shortcuts {
    if @go_together(chosen) and next.folder == folder and not leads_back.has(next.target) {
      @go_together(chosen + [next])
    }
  } by {
    loops.one_more_makes_no_loop(@drive, @sources, chosen, leads_back, next)
  }

  leads_back
}

// Says of each place whether it's one of the goals, or a folder from which one can be browsed to.
pub fn leads_to_any(drive: Drive, goals: [PlaceId]) -> List<Bool> {
  // allow(slow-guard): it's one pass over the goals, beside a pass over the whole drive.
  drive.browsing_graph().reversed().reached(goals.map(goal => Int(goal)))
}

fn find(drive: Drive, sources: Sources, prices: Prices, wants: [Want]) -> List<Shortcut> {
  proved require sources.are_of(drive)
  claim every shortcut in result {
    shortcut.target < drive.places.size and safety.does_no_harm(drive, shortcut)
  }

  claim if drive.well_known.is_empty() { loops.make_no_loop(drive, result) }
  claim drives.are_well_placed(drive, result)

  ranking = ranks.ranking(drive)
  is_useful = leads_to_any(drive, wants.map(want => want.place))
  arrivals = routes.explore(drive, prices)
  well_known = drive.well_known
    .filter(folder => arrivals.has(folder) and drive.places[folder].takes_shortcuts)
    .map(folder => (folder, sources.leading_to(folder, [])))

  var shortcuts = List<Shortcut>()
  for target, _ in arrivals {
    if not is_useful[target] or not ranking.is_in_sight(target) { continue }
    route = routes.steps_to(arrivals, target)
    for step in route {
      if not drive.places[step.folder].takes_shortcuts { continue }

      // The folder leads to the target, so their ranks are the same just if the target leads back.
      shortcut = Shortcut { folder: step.folder, target }
      if not ranking.permits(shortcut) { continue }
      proof ranks.permitted_is_safe(drive, ranking, shortcut)
      shortcuts.push(shortcut)
    }

    for (folder, leads_back) in well_known {
      if leads_back.has(target) or route.any(step => step.folder == folder) { continue }
      proof is_safe_alone(drive, sources, ranking, leads_back, Shortcut { folder, target })
      shortcuts.push(Shortcut { folder, target })
    }
  }

  proof if drive.well_known.is_empty() { ranks.permitted_make_no_loop(drive, ranking, shortcuts) }
  shortcuts
}

proof fn is_safe_alone(
  drive: Drive,
  sources: Sources,
  ranking: ranks.Ranking,
  leads_back: Set<PlaceId>,
  shortcut: Shortcut,
) {
  require sources.are_of(drive), sources.have_no_way_into(leads_back, [])
  require leads_back.has(shortcut.folder), not leads_back.has(shortcut.target)
  require ranks.is_ranked(drive, ranking), ranking.is_in_sight(shortcut.target)
  claim safety.does_no_harm(drive, shortcut)

  prove every trail: safety.Trail {
    if safety.starts_at(drive, trail, shortcut.target) {
      every place in trail.places {
        place != shortcut.folder and drive.places[place].kind is not :unseen
      }
    }
  } by {
    loops.never_comes_back(drive, sources, leads_back, trail.places, trail.places.size)
    ranks.stays_in_sight(drive, ranking, shortcut.target, trail)
  }
}
