// The last check that a shortcut makes no loop. It shares nothing with the code that chose it.
import ./drives { Drive, PlaceId, Shortcut }

// Whether browsing on from the target, by any ways at all, never comes back to the shortcut's
// folder and never meets something that the survey couldn't read.
pub fn is_safe(drive: Drive, shortcut: Shortcut) -> Bool {
  is_beyond = reach(drive, shortcut.target)
  for id, place in drive.places {
    if is_beyond[id] and (id == shortcut.folder or place.kind is :unseen) { return false }
  }

  true
}

// Marks `start`, and every place that it leads to.
fn reach(drive: Drive, start: PlaceId) -> List<Bool> {
  var is_reached = List.filled(drive.places.size, false), waiting: List<PlaceId> = [start]
  is_reached[start] = true
  while waiting.pop() is some(place) {
    for way in drive.places[place].ways {
      if is_reached[way.to] { continue }
      is_reached[way.to] = true
      waiting.push(way.to)
    }
  }

  is_reached
}
