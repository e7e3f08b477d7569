// Defines what it is for shortcuts to be safe: `does_no_harm` for one, and `are_safe_together` for
// several. The proofs in ranks.stet, loops.stet, candidates.stet and search.stet all aim at those.
// `is_safe` is also the last check of a finished plan.
//
// This has to stay independent of the search, and use none of those modules. Otherwise one slip
// could change both the choice and the rule that judges it.
part proofs/safety

import ./drives { Drive, PlaceId, Shortcut }

// Unlike a list in the code, it may be of any length.
pub spec data Trail { places: List<Int> }

// Each place in the trail has a way, hidden or not, to the next.
pub spec fn is_trail(drive: Drive, trail: [Int]) -> Bool {
  (every place in trail { 0 <= place < drive.places.size }) and every i in 1..trail.size {
    any way in drive.places[trail[i - 1]].ways { way.to == trail[i] }
  }
}

pub spec fn starts_at(drive: Drive, trail: Trail, start: Int) -> Bool {
  trail.places.size > 0 and trail.places[0] == start and is_trail(drive, trail.places)
}

// However far someone browses on from the shortcut's target, they don't come back to its folder,
// and all that they meet could be read.
pub spec fn does_no_harm(drive: Drive, shortcut: Shortcut) -> Bool {
  every trail: Trail {
    if starts_at(drive, trail, shortcut.target) {
      every place in trail.places {
        place != shortcut.folder and drive.places[place].kind is not :unseen
      }
    }
  }
}

// Each way in `changed` is one that `drive` has, or one of the shortcuts.
pub spec fn has_no_other_ways(changed: Drive, drive: Drive, shortcuts: [Shortcut]) -> Bool {
  changed.places.size == drive.places.size and every id, place in changed.places {
    place.kind == drive.places[id].kind and every way in place.ways {
      drive.places[id].ways.has(way)
        or any shortcut in shortcuts { shortcut.folder == id and shortcut.target == way.to }
    }
  }
}

// Whichever of the shortcuts are made, and whatever they're called, none does any harm.
pub spec fn are_safe_together(drive: Drive, shortcuts: [Shortcut]) -> Bool {
  every changed: Drive {
    if has_no_other_ways(changed, drive, shortcuts) {
      every shortcut in shortcuts { does_no_harm(changed, shortcut) }
    }
  }
}

pub fn is_safe(drive: Drive, shortcut: Shortcut) -> Bool {
  claim result == does_no_harm(drive, shortcut)

  is_beyond = reach(drive, shortcut.target)
  for id, place in drive.places {
    if is_beyond[id] and (id == shortcut.folder or place.kind is :unseen) { return false }
  }

  prove every trail: Trail {
    if starts_at(drive, trail, shortcut.target) {
      every place in trail.places { is_beyond[place] }
    }
  } by {
    stays_marked(drive, is_beyond, trail.places, trail.places.size)
  }

  true
}

spec fn is_finished(drive: Drive, is_marked: [Bool], place: Int) -> Bool {
  0 <= place < drive.places.size
    and every way in drive.places[place].ways { way.to < is_marked.size and is_marked[way.to] }
}

// No way leads from a marked place to one that isn't.
spec fn is_closed(drive: Drive, is_marked: [Bool]) -> Bool {
  is_marked.size == drive.places.size and every place in 0..is_marked.size {
    if is_marked[place] { is_finished(drive, is_marked, place) }
  }
}

proof fn stays_marked(drive: Drive, is_marked: [Bool], trail: [Int], length: Int) {
  require is_closed(drive, is_marked), is_trail(drive, trail), 0 < length <= trail.size
  require is_marked[trail[0]]
  claim every i in 0..length { is_marked[trail[i]] }

  if length > 1 { stays_marked(drive, is_marked, trail, length - 1) }
}

// Marks `start`, and every place that it leads to.
fn reach(drive: Drive, start: PlaceId) -> List<Bool> {
  claim is_closed(drive, result) and start < result.size and result[start]
  claim every id in 0..result.size {
    if result[id] { leads_on_to(drive, start, id) }
  }

  var is_reached = List.filled(drive.places.size, false), waiting: List<PlaceId> = [start]
  is_reached[start] = true
  proof ends_where_it_ends(drive, Trail { places: [start] })
  while waiting.pop() is some(place) {
    invariant every id in waiting { id < is_reached.size and is_reached[id] }
    invariant every id in 0..is_reached.size {
      if is_reached[id] { leads_on_to(drive, start, id) }
    }

    for position, way in drive.places[place].ways {
      invariant every id in 0..is_reached.size {
        if is_reached[id] {
          id == place or waiting.has(id) or is_finished(drive, is_reached, id)
        }
      }

      invariant every id in waiting { id < is_reached.size and is_reached[id] }
      invariant leads_on_to(drive, start, place)
      invariant every id in 0..is_reached.size {
        if is_reached[id] { leads_on_to(drive, start, id) }
      }

      invariant every done in drive.places[place].ways[..position] {
        done.to < is_reached.size and is_reached[done.to]
      }

      if is_reached[way.to] { continue }
      is_reached[way.to] = true
      proof goes_one_further(drive, start, place, way.to)
      waiting.push(way.to)
    }
  }

  is_reached
}
