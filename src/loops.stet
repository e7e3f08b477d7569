// Finds the targets with which a folder's shortcut would close a loop, given the other shortcuts.
import ./drives { Drive, PlaceId, Shortcut }

// For each place, the folders that have a way to it, hidden or not.
pub data Sources { by_place: List<List<PlaceId>> }

pub fn Sources.new(drive: Drive) -> Sources {
  var by_place = List.filled(drive.places.size, List<PlaceId>())
  for id, place in drive.places {
    for way in place.ways { by_place[way.to].push(id) }
  }

  Sources { by_place }
}

// The folder, and every place that leads to it once the shortcuts are made. It goes backward, since
// few places lead to a folder and many may lie beyond a target.
pub fn Sources.leading_to(self, folder: PlaceId, shortcuts: [Shortcut]) -> Set<PlaceId> {
  var found = Set<PlaceId>(), waiting: List<PlaceId> = [folder]
  while waiting.pop() is some(place) {
    if not found.add(place) { continue }
    waiting.extend(@by_place[place])
    for shortcut in shortcuts {
      if shortcut.target == place { waiting.push(shortcut.folder) }
    }
  }

  found
}
