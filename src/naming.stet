// What a new shortcut is called, and how it spells its target.
import system
import unicode
import ./drives { Drive, Shortcut }

const max_name_bytes = 255   // Linux's NAME_MAX
const max_path_bytes = 4093  // the most that Stet's file calls take, and two under Linux's limit

// Whether a shortcut of any name could be opened in the folder with this absolute path.
pub fn has_room(folder: Str) -> Bool { folder.size + "/".size + max_name_bytes <= max_path_bytes }

// Returns the name that tells each shortcut from its namesakes, which are the others in its folder
// whose targets have the same name. That's none if it has no namesake.
pub fn path_names(drive: Drive, shortcuts: [Shortcut]) -> List<Text?> {
  paths = shortcuts.map(shortcut => names_in(drive.places[shortcut.target].path))
  keys = paths.map(names => names.map(name => without_case(name)))
  List.filled_by(shortcuts.size, own => {
    var most_shared = 0
    for other, shortcut in shortcuts {
      if other == own or shortcut.folder != shortcuts[own].folder { continue }
      most_shared = max(most_shared, shared_at_end(keys[own], keys[other]))
    }

    if most_shared == 0 { none } else { paths[own].last_items(most_shared + 1).join(" - ") }
  })
}

// The slashes keep any spaces at the name's ends, which `name_key` would trim.
fn without_case(name: Str) -> Text { unicode.name_key("/{name}/") }

fn shared_at_end(a: [Text], b: [Text]) -> Size {
  var shared = 0
  while shared < min(a.size, b.size) and a[a.size - 1 - shared] == b[b.size - 1 - shared] {
    shared += 1
  }

  shared
}

pub spec fn is_new_to(names: [Text], name: Text) -> Bool {
  every other in names { unicode.name_key(other) != unicode.name_key(name) }
}

// Returns a name that's free in the shortcut's folder, even on a disk that ignores case. That's
// `path_name` if it will do, and otherwise "Shortcut to NAME".
//
// It's also in none of `broken_targets`. A broken link that came back to life through the new name
// would be a way that nobody had checked for loops.
pub fn name_for(
  drive: Drive,
  shortcut: Shortcut,
  path_name: Text?,
  broken_targets: [Text],
  shows_hidden: Bool,
) -> Text {
  claim is_new_to(drive.places[shortcut.folder].names, result)
  claim shows_hidden or not result.starts_with(".")

  var taken = Set.of(drive.places[shortcut.folder].names.map(name => unicode.name_key(name)))
  spec present = taken
  for broken in broken_targets {
    invariant taken.has_all(present)

    for name in broken.split('/') { taken.add(unicode.name_key(name)) }
  }

  if path_name is some(name)
      and system.raw_name_bytes(name).size <= max_name_bytes
      and not drives.is_hidden_name(name, shows_hidden)
      and not taken.has(unicode.name_key(name)) {
    return name
  }

  own_name = drives.name_of(drive.places[shortcut.target].path)
  var number = 1
  loop {
    prefix = if number == 1 { "Shortcut to " } else { "Shortcut {number} to " }

    // A long name loses its start, since its extension decides which program opens it.
    name = "{prefix}{own_name.last_bytes(max_name_bytes - prefix.size)}"
    if not taken.has(unicode.name_key(name)) { return name }
    number += 1
  }
}

// Returns the shortcut's target. Inside the drive it's relative if that fits, so that it works
// wherever the drive is mounted. Both paths are real ones, so each `..` leads where it seems to.
pub fn target_for(root: Str, drive: Drive, shortcut: Shortcut) -> Text {
  target = drive.places[shortcut.target].path
  if drives.is_outside(target) { return target }
  from = names_in(drive.places[shortcut.folder].path)
  to = names_in(target)
  var shared = 0
  while shared < min(from.size, to.size) and from[shared] == to[shared] { shared += 1 }
  relative = (List<Text>.filled(from.size - shared, "..") + to[shared..]).join("/")
  if relative.size <= max_path_bytes { relative } else { drives.join(root, target) }
}

fn names_in(path: Str) -> List<Text> {
  path.split('/').filter(name => not name.is_empty()).map(name => Text(name))
}
