// Finds the folders that the options name, and applies them to the scanned drive.
part of scans

pub data Folders { starts: List<Text> = [] }

pub data BadFolder { message: Text }

// A folder that an option names. `path` is spelled as `Place.path` is.
type Given { option: Text, typed: Text, path: Text, identity: Identity }

// Returns each folder once, in the report's order, so that the options' own order changes nothing.
fn Scanner.find_folders(self, option: Str, spellings: [Text]) -> List<Given> {
  all = spellings.sorted().map(typed => @find_folder(option, typed))
  var found = List<Given>()
  for folder in all.sorted_by(each => system.raw_name_bytes(each.path)) {
    if found.any(
      each => each.identity == folder.identity and is_same_path(each.path, folder.path)
    ) {
      continue
    }

    found.push(folder)
  }

  found
}

fn Scanner.find_folder(self, option: Str, typed: Str) -> Given {
  // An unset shell variable mustn't pass for the top.
  if typed.is_empty() { fail refusal(option, `""`, "no folder is named") }
  (metadata, path) = (existing(@on_disk(typed)), @real_path(@on_disk(typed))) catch e {
    fail refusal(option, typed, "{e.reason}")
  }

  if metadata.kind is not :folder { fail refusal(option, typed, "it isn't a folder") }
  if drives.is_outside(path) { fail refusal(option, typed, "it's outside the drive") }
  Given { option, typed, path, identity: identity(metadata) }
}

fn Scanner.listed_place(self, folder: Given) -> PlaceId {
  if @folders.get(folder.identity) is some(twins) {
    for id in twins {
      place = @found.drive.places[id]
      if place.kind is :folder and is_same_path(place.path, folder.path) { return id }
    }
  }

  fail refusal(folder.option, folder.typed, "the survey couldn't list it")
}

fn refusal(option: Str, typed: Str, reason: Str) -> BadFolder {
  BadFolder { message: "{option} {typed}: {reason}" }
}

fn paths_in(folders: [Given]) -> List<Text> { folders.map(folder => copy folder.path) }
