// Keeps shortcuts from making a loop. They make none if the places can be given heights, so that no
// way goes up and every shortcut goes down (`make_no_loop`). There are two ways to show that.
//
// ranks.stet works out one set of heights in advance, and then judges a shortcut by one comparison.
// That settles those on today's routes, of which there can be a great many, since each only leads
// where its folder already did.
//
// A shortcut in a well-known folder may lead somewhere new. One from A to B and one from B to A may
// each be safe alone, so no fixed heights would do for both. For those, `Sources` searches the
// drive for the targets that would close a loop, given the other shortcuts. That's right for any
// shortcut, but costs a search for each folder.
part proofs/loops

import ./drives { Drive, PlaceId, Shortcut }
import ./safety

// For each place, the folders that have a way to it, hidden or not.
pub data Sources { by_place: List<List<PlaceId>> }

pub spec fn Sources.are_of(self, drive: Drive) -> Bool {
  @by_place.size == drive.places.size
    and (every folders in @by_place {
      every folder in folders { folder < @by_place.size }
    })
    and every id, place in drive.places {
      every way in place.ways { way.to < @by_place.size and @by_place[way.to].has(id) }
    }
}

// Neither a way nor one of the shortcuts leads to any of the places from anywhere else.
pub spec fn Sources.have_no_way_into(self, places: Set<PlaceId>, shortcuts: [Shortcut]) -> Bool {
  (every place in places {
    place < @by_place.size and every folder in @by_place[place] { places.has(folder) }
  })
    and every shortcut in shortcuts {
      if places.has(shortcut.target) { places.has(shortcut.folder) }
    }
}

pub fn Sources.new(drive: Drive) -> Sources {
  claim result.are_of(drive)

  var by_place = List.filled(drive.places.size, List<PlaceId>())
  for id, place in drive.places {
    for way in place.ways { by_place[way.to].push(id) }
  }

  Sources { by_place }
}

// The folder, and every place that leads to it once the shortcuts are made. It goes backward, since
// few places lead to a folder and many may lie beyond a target.
pub fn Sources.leading_to(self, folder: PlaceId, shortcuts: [Shortcut]) -> Set<PlaceId> {
  claim result.has(folder) and @have_no_way_into(result, shortcuts)

  var found = Set<PlaceId>(), waiting: List<PlaceId> = [folder]
  while waiting.pop() is some(place) {
    invariant found.has(folder) or waiting.has(folder)
    invariant every done in found {
      done < @by_place.size
        and every source in @by_place[done] { found.has(source) or waiting.has(source) }
    }

    invariant every shortcut in shortcuts {
      if found.has(shortcut.target) { found.has(shortcut.folder) or waiting.has(shortcut.folder) }
    }

    if not found.add(place) { continue }
    waiting.extend(@by_place[place])
    for position, shortcut in shortcuts {
      invariant every done in shortcuts[..position] {
        if done.target == place { waiting.has(done.folder) }
      }

      if shortcut.target == place { waiting.push(shortcut.folder) }
    }
  }

  found
}
