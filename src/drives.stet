// A drive as someone who browses it meets it: places, and the ways from one to another. Links make
// this a graph, which may have cycles, and not a tree.
import graph { Graph }

// A position in `Drive.places`.
pub type PlaceId = Size

// The drive's top folder.
pub const top: PlaceId = 0

pub type Kind =
  | folder  // a folder that was listed
  | file    // a wanted file that can be read. Other files are only names in their folders.
  | unseen  // something that the survey couldn't look into, so it may lead anywhere

// A name in a folder that leads to a place.
pub data Way {
  name: Text,
  to: PlaceId,
  is_link: Bool = false,
  // Nobody browses through a hidden name, but it can still be part of a loop.
  is_hidden: Bool = false,
}

pub data Place {
  kind: Kind,
  // Where it really is, with no links on the way. That's relative to the top, whose own path is
  // empty, or absolute for a place outside the drive.
  path: Text,
  names: List<Text> = [],  // all that a folder holds, even those that are hidden or lead nowhere
  shown_names: Size = 0,
  ways: List<Way> = [],
  takes_shortcuts: Bool = true,  // whether a shortcut may be put here
}

pub data Drive {
  places: List<Place>,
  starts: List<PlaceId> = [top],   // the folders that people can open directly
  well_known: List<PlaceId> = [],  // those that --in names, where they know to look for shortcuts
}

pub fn Drive.add_place(edit self, take place: Place) -> PlaceId {
  id: PlaceId = @places.size
  @places.push(place)
  id
}

// The ways that people can see.
pub fn Drive.browsing_graph(self) -> Graph {
  Graph.of(
    @places,
    (edit edges, place) => for way in place.ways {
      if not way.is_hidden { edges.add(way.to) }
    },
  )
}

// Every way, including hidden ones.
pub fn Drive.whole_graph(self) -> Graph {
  Graph.of(@places, (edit edges, place) => for way in place.ways { edges.add(way.to) })
}

// A new link in `folder` that leads to `target`.
pub data Shortcut { folder: PlaceId, target: PlaceId }

pub spec fn are_well_placed(drive: Drive, shortcuts: [Shortcut]) -> Bool {
  every shortcut in shortcuts { drive.places.get(shortcut.folder)?.takes_shortcuts == true }
}

// `after` is `before` with one more name in the shortcut's folder, which is shown, and is a link to
// its target. All else is the same.
pub spec fn adds_only(before: Drive, after: Drive, shortcut: Shortcut, name: Text) -> Bool {
  after.places.size == before.places.size
    and after.starts == before.starts
    and after.well_known == before.well_known
    and shortcut.folder < before.places.size
    and every id, was in before.places {
      now = after.places[id]
      if id == shortcut.folder {
        now.kind == was.kind
          and now.path == was.path
          and now.takes_shortcuts == was.takes_shortcuts
          and now.names == was.names + [name]
          and now.shown_names == was.shown_names + 1
          and now.ways
            == was.ways + [Way { name, to: shortcut.target, is_link: true, is_hidden: false }]
      } else {
        now == was
      }
    }
}

// The new name is also the shortcut's clutter, since everyone who opens the folder scans it.
pub fn Drive.add_shortcut(edit self, shortcut: Shortcut, name: Str) {
  claim adds_only(old self, self, shortcut, name)

  edit folder = @places[shortcut.folder]
  folder.names.push(name)
  folder.shown_names += 1
  folder.ways.push(Way { name, to: shortcut.target, is_link: true })
}

pub fn join(folder: Str, name: Str) -> Text {
  if folder.is_empty() or folder == "/" { "{folder}{name}" } else { "{folder}/{name}" }
}

// The path of the folder that holds a path's last name.
pub fn folder_of(path: Str) -> Str {
  (above, name) = path.cut_last('/')
  if name is none { "" } else if above.is_empty() { "/" } else { above }
}

pub fn name_of(path: Str) -> Str { path.cut_last('/').1 else path }

pub fn is_hidden_name(name: Str, shows_hidden: Bool) -> Bool {
  name.starts_with(".") and not shows_hidden
}

// Takes a real path, spelled as `Place.path` is.
pub fn is_outside(path: Str) -> Bool { path.starts_with("/") }
