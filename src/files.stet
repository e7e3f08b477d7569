// Recognizes the wanted files. A file is a name in a folder, and not an inode: saving it gives it a
// new inode, another file may then get the old one, and its hard links part from it.
part of scans

// One folder's wanted files, by `unicode.name_key` of their names.
type Namesakes = Map<Text, List<PlaceId>>

// The place of the wanted file at a real path, which is added if it's new.
fn Scanner.add_file(edit self, real_path: Str) -> PlaceId {
  folder = @folder_holding(real_path)
  if @wanted_file(folder, real_path) is some(known) { return known }
  id = @add_place(Place { kind: :file, path: real_path })
  key = unicode.name_key(cut_name(real_path).1)
  @files.get_or_insert(folder, Map()).get_or_insert(key, []).push(id)
  id
}

// The wanted file at a real path, if there is one. `folder` is the one that holds it.
fn Scanner.wanted_file(edit self, folder: Identity, real_path: Str) -> PlaceId? {
  in_folder = try @files.get(folder)
  namesakes = copy try in_folder.get(unicode.name_key(cut_name(real_path).1))
  for id in namesakes {
    if @are_one_file(folder, copy @found.drive.places[id].path, real_path) { return id }
  }

  none
}

// A file has several real paths if its folder is mounted twice, or its disk ignores case.
fn Scanner.are_one_file(edit self, folder: Identity, a: Str, b: Str) -> Bool {
  (above, name) = cut_name(a)
  other_name = cut_name(b).1
  if name == other_name { return true }
  if not io.is_same_file(@on_disk(a), @on_disk(b)) { return false }

  // They're two spellings or two hard links, and only hard links are both listed.
  if not @listings.has(folder) {
    @listings[folder] = Set.of(
      io.list_names(@on_disk(above))
    ) catch io.Error { reason: :denied, .. } {
      return existing(@on_disk(a)).links == 1
    }
  }

  not (@listings[folder].has(name) and @listings[folder].has(other_name))
}

fn Scanner.folder_holding(self, real_path: Str) -> Identity {
  identity(existing(@on_disk(cut_name(real_path).0)))
}

// Returns the path of the folder, with any slash at its end, and the name in it.
fn cut_name(path: Str) -> (Str, Str) {
  name = path.cut_last('/').1 else path
  (path[..path.size - name.size], name)
}
