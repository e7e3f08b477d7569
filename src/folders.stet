// Finds the folders that the options name, and applies them to the scanned drive.
part of scans

// What was given to --start, --in and --not-in. Staff know to look for shortcuts in an --in folder,
// which is why it's called well known.
pub data Folders {
  starts: List<Text> = [],
  well_known: List<Text> = [],
  ruled_out: List<Text> = [],
}

pub data BadFolder { message: Text }

// A folder that an option names. `path` is spelled as `Place.path` is.
type Given { option: Text, typed: Text, path: Text, identity: Identity }

// Where shortcuts may go. It goes by identity, since on a disk that ignores case, even real paths
// have several spellings.
type Zones {
  named: Map<Identity, Bool>,
  elsewhere: Bool,
  by_path: Map<Text, Bool> = Map(),  // the answers so far
}

// Returns each folder once, in the report's order, so that the options' own order changes nothing.
fn Root.find_folders(self, option: Str, spellings: [Text]) -> List<Given> {
  all = spellings.sorted().map(typed => @find_folder(option, typed))
  var found = List<Given>()
  for folder in all.sorted_by(each => system.raw_name_bytes(each.path)) {
    if found.any(
      each => each.identity == folder.identity and is_same_path(each.path, folder.path)
    ) {
      continue
    }

    found.push(folder)
  }

  found
}

fn Root.find_folder(self, option: Str, typed: Str) -> Given {
  // An unset shell variable mustn't pass for the top.
  if typed.is_empty() { fail refusal(option, `""`, "no folder is named") }
  (metadata, path) = (existing(@on_disk(typed)), @real_path(@on_disk(typed))) catch e {
    fail refusal(option, typed, "{e.reason}")
  }

  if metadata.kind is not :folder { fail refusal(option, typed, "it isn't a folder") }
  if drives.is_outside(path) { fail refusal(option, typed, "it's outside the drive") }
  Given { option, typed, path, identity: identity(metadata) }
}

fn Scanner.listed_place(self, folder: Given) -> PlaceId {
  if @folders.get(folder.identity) is some(twins) {
    for id in twins {
      place = @found.drive.places[id]
      if place.kind is :folder and is_same_path(place.path, folder.path) { return id }
    }
  }

  fail refusal(folder.option, folder.typed, "the survey couldn't list it")
}

fn Zones.new(well_known: [Given], ruled_out: [Given]) -> Zones {
  var named = Map.of(well_known, folder => (folder.identity, true))
  for folder in ruled_out {
    if well_known.first_where(each => each.identity == folder.identity) is some(same) {
      fail refusal(folder.option, folder.typed, "it's also given as {same.option} {same.typed}")
    }

    named[folder.identity] = false
  }

  Zones { named, elsewhere: well_known.is_empty() }
}

fn keep_shortcuts_to(take zones: Zones, root: Root, edit drive: Drive) {
  if zones.named.is_empty() { return }
  for edit place in drive.places {
    if place.kind is not :folder or not place.takes_shortcuts { continue }

    // A folder that has gone since it was listed can't be shown to be allowed.
    place.takes_shortcuts = zones.look_up(root, place.path) catch _ { false }
  }
}

// Returns whether shortcuts may go in a folder, and remembers that. It asks the disk, since a link
// may have led the survey here past folders that it never met.
fn Zones.look_up(edit self, root: Root, real_path: Str) -> Bool {
  if @by_path.get(real_path) is some(known) { return known }
  is_allowed = if @named.get(identity(existing(root.on_disk(real_path)))) is some(own) {
    own
  } else if real_path.is_empty() {
    @elsewhere
  } else {
    @look_up(root, drives.folder_of(real_path))
  }

  @by_path[real_path] = is_allowed
  is_allowed
}

fn refusal(option: Str, typed: Str, reason: Str) -> BadFolder {
  BadFolder { message: "{option} {typed}: {reason}" }
}

fn paths_in(folders: [Given]) -> List<Text> { folders.map(folder => copy folder.path) }
