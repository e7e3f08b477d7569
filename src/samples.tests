// Small drives for the tests, and a slow, plain model of what browsing them costs.
import ./drives { Drive, Kind, Place, PlaceId, Shortcut, Way, top }
import ./routes { Prices }
import ./surveys { Want }

pub const usual = Prices { folder: 10, name: 1 }

pub fn empty_drive() -> Drive { Drive { places: [Place { kind: :folder, path: "" }] } }

pub fn id_of(drive: Drive, path: Str) -> PlaceId {
  drive.places.find_where(place => place.path == path) else panic("no place is at {path}")
}

// Adds a place, and any folders above it that are missing.
pub fn add(edit drive: Drive, path: Str, kind: Kind) -> ignorable PlaceId {
  if drive.places.find_where(place => place.path == path) is some(known) { return known }
  (above, last) = path.cut_last('/')
  parent = if last is none { top } else { add(edit drive, above, :folder) }
  to: PlaceId = drive.places.size
  drive.places.push(Place { kind, path })
  add_way(edit drive, parent, Way { name: last else path, to })
  to
}

pub fn add_way(edit drive: Drive, folder: PlaceId, take way: Way) {
  if not way.is_hidden { drive.places[folder].shown_names += 1 }
  drive.places[folder].names.push(way.name)
  drive.places[folder].ways.push(way)
}

pub fn link(edit drive: Drive, folder: Str, target: Str, is_hidden: Bool = false) {
  way = Way { name: "link", to: id_of(drive, target), is_link: true, is_hidden }
  add_way(edit drive, id_of(drive, folder), way)
}

pub fn crowd(edit drive: Drive, folder: Str, names: Size) {
  id = id_of(drive, folder)
  drive.places[id].shown_names += names
}

pub fn drive_of(files: [Str]) -> Drive {
  var drive = empty_drive()
  for file in files { add(edit drive, file, :file) }
  drive
}

// One step in growing a generated drive. Folders are picked counting back from the newest, so that
// small numbers give deep drives.
pub type Growth =
  | subfolder(u8, names: u8)
  | deeper(names: u8)
  | file(u8)
  | two_files(u8)
  | link(u8, to: u8, is_hidden: Bool)
  | locked(u8)

pub fn grown(growths: [Growth]) -> Drive {
  var drive = empty_drive()
  for growth in growths {
    match growth {
      :subfolder(pick, names) => grow(edit drive, pick, :folder, names)
      :deeper(names) => grow(edit drive, 0, :folder, names)
      :file(pick) => grow(edit drive, pick, :file, 0)
      :two_files(pick) => for _ in 0..2 { grow(edit drive, pick, :file, 0) }
      :locked(pick) => grow(edit drive, pick, :unseen, 0)
      :link(pick, to, is_hidden) => {
        target = copy drive.places[to % drive.places.size].path
        link(edit drive, picked_folder(drive, pick), target, is_hidden)
      }
    }
  }

  drive
}

fn picked_folder(drive: Drive, pick: u8) -> Text {
  folders = drive.places.filter(place => place.kind is :folder).reversed()
  folders[pick % folders.size].path
}

fn grow(edit drive: Drive, pick: u8, kind: Kind, names: u8) {
  path = drives.join(picked_folder(drive, pick), "p{drive.places.size}")
  id = add(edit drive, path, kind)
  drive.places[id].shown_names = names
}

// Picks a few of a generated drive's folders.
pub fn picked_folders(drive: Drive, picks: [u8]) -> List<PlaceId> {
  picks.first_items(3).map(pick => id_of(drive, picked_folder(drive, pick)))
}

// The least cost of getting to each place, found by trying every way until nothing gets cheaper.
pub fn model_costs(drive: Drive, prices: Prices) -> List<Int?> {
  var costs = List<Int?>.filled(drive.places.size, none), is_settled = false
  for start in drive.starts { costs[start] = 0 }
  while not is_settled {
    is_settled = true
    for id, place in drive.places {
      so_far = costs[id] else continue
      cost = so_far + prices.folder + place.shown_names * prices.name
      for way in place.ways {
        if way.is_hidden or (costs[way.to] is some(known) and known <= cost) { continue }
        costs[way.to] = cost
        is_settled = false
      }
    }
  }

  costs
}

pub fn want(drive: Drive, path: Str, frequency: u32) -> Want {
  Want { name: path, place: id_of(drive, path), frequency }
}

// Wants every file of a generated drive. Those past the end of `frequencies` are needed once.
pub fn wants_in(drive: Drive, frequencies: [u32]) -> List<Want> {
  var wants = List<Want>()
  for place in drive.places {
    if place.kind is :file {
      wants.push(want(drive, place.path, frequencies.get(wants.size) else 1))
    }
  }

  wants
}

pub fn model_total(drive: Drive, prices: Prices, wants: [Want]) -> i128 {
  costs = model_costs(drive, prices)
  wants.sum(each => i128(costs[each.place] else panic("a want has a route")) * each.frequency)
}

pub fn shortcut(drive: Drive, folder: Str, target: Str) -> Shortcut {
  Shortcut { folder: id_of(drive, folder), target: id_of(drive, target) }
}

// Everything that a place leads to by any ways, hidden or not, including itself.
pub fn model_reach(drive: Drive, start: PlaceId) -> List<PlaceId> {
  var found: List<PlaceId> = [start], next = 0
  while next < found.size {
    for way in drive.places[found[next]].ways { found.push_unique(way.to) }
    next += 1
  }

  found
}

pub fn model_is_safe(drive: Drive, proposed: Shortcut) -> Bool {
  model_reach(drive, proposed.target)
    .all(place => place != proposed.folder and drive.places[place].kind is not :unseen)
}

pub fn model_with(drive: Drive, shortcuts: [Shortcut]) -> Drive {
  var changed = drive
  for each in shortcuts {
    add_way(edit changed, each.folder, Way { name: "new", to: each.target })
  }

  changed
}

pub fn model_are_safe(drive: Drive, shortcuts: [Shortcut]) -> Bool {
  changed = model_with(drive, shortcuts)
  shortcuts.all(each => model_is_safe(changed, each))
}

// A generated drive with something to save on. Prices and frequencies are small, so that ties and
// narrow wins are common.
pub data Sample {
  growths: List<Growth>,
  folder_price: Small,
  name_price: Small,
  needs: List<Small>,
  team: Team? = none,
}

// The folders that the options name.
pub data Team { starts: List<u8>, well_known: List<u8>, ruled_out: List<u8> }

pub fn Team.apply(self, edit drive: Drive) {
  drive.starts += picked_folders(drive, @starts)
  drive.well_known = picked_folders(drive, @well_known).sorted()
  drive.well_known.dedup()
  for id in picked_folders(drive, @ruled_out) { drive.places[id].takes_shortcuts = false }
}

pub type Small = u8 where it <= 12

pub fn Sample.parts(self) -> (Drive, Prices, List<Want>) {
  start: List<Growth> = [:deeper(3), :file(0), :deeper(9), :deeper(0), :two_files(0)]
  var drive = grown(start + @growths.first_items(25))
  if @team is some(team) { team.apply(edit drive) }

  wants = wants_in(drive, @needs.map(need => u32(need)))
  (drive, Prices { folder: @folder_price, name: @name_price }, wants)
}
