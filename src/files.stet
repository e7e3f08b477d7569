// Recognizes the wanted files. A file is a name in a folder, and not an inode: saving it gives it a
// new inode, another file may then get the old one, and its hard links part from it.
part of scans

// One folder's wanted files, by `unicode.name_key` of their names.
type Namesakes = Map<Text, List<PlaceId>>

// The place of the wanted file at a real path, which is added if it's new.
fn Scanner.add_file(edit self, real_path: Str) -> PlaceId {
  folder = @root.folder_holding(real_path)
  if @wanted_file(folder, real_path) is some(known) { return known }
  id = @add_place(Place { kind: :file, path: real_path })
  key = unicode.name_key(drives.name_of(real_path))
  @files.get_or_insert(folder, Map()).get_or_insert(key, []).push(id)
  id
}

// The wanted file at a real path, if there is one. `folder` is the one that holds it.
fn Scanner.wanted_file(edit self, folder: Identity, real_path: Str) -> PlaceId? {
  in_folder = try @files.get(folder)
  namesakes = copy try in_folder.get(unicode.name_key(drives.name_of(real_path)))
  for id in namesakes {
    if @are_one_file(folder, copy @found.drive.places[id].path, real_path) { return id }
  }

  none
}

// A file has several real paths if its folder is mounted twice, or its disk ignores case. A folder
// that's been moved has the same identity too, but `known` is then no longer a real path.
fn Scanner.are_one_file(edit self, folder: Identity, known: Str, met: Str) -> Bool {
  if known == met { return true }
  now = @root.real_path(@root.on_disk(known)) catch io.Error {
    reason: :missing | :not_folder,
    ..,
  } {
    return false
  }

  if not is_same_path(now, known) or @root.folder_holding(known) != folder { return false }
  (name, other_name) = (drives.name_of(known), drives.name_of(met))
  if name == other_name { return true }
  if not io.is_same_file(@root.on_disk(known), @root.on_disk(met)) { return false }

  // They're two spellings or two hard links, and only hard links are both listed.
  if not @listings.has(folder) {
    names = io.list_names(
      @root.on_disk(drives.folder_of(known))
    ) catch io.Error { reason: :denied, .. } {
      return existing(@root.on_disk(known)).links == 1
    }

    @listings[folder] = Set.of(names)
  }

  not (@listings[folder].has(name) and @listings[folder].has(other_name))
}
