// Recognizes the wanted files. A file is a name in a folder, and not an inode: saving it gives it a
// new inode, another file may then get the old one, and its hard links part from it.
part of scans

type WantedFiles {
  root: Root,
  top_folder: Identity,
  by_folder: Map<Identity, Namesakes> = Map(),
  on_the_way: Set<Identity> = Set(),           // the folders that their paths go through
  listings: Map<Identity, Set<Text>> = Map(),  // of the few where a file was met in two spellings
}

// One folder's wanted files, by `unicode.name_key` of their names.
type Namesakes = Map<Text, List<PlaceId>>

// What two real paths lead to.
type Likeness =
  | one_file
  | two_files
  | one_inode  // Their names differ, so they're two spellings of one file, or two hard links.

// Returns the place of the file that the list spells as `listed`. It's added to the drive if it's
// new.
fn WantedFiles.add(edit self, edit drive: Drive, listed: Str, real_path: Str) -> PlaceId {
  @note_folders_above(listed)
  if drives.is_outside(real_path) { @note_folders_above(real_path) }

  folder = @root.folder_holding(real_path)
  if @look_up(drive, folder, real_path) is some(known) { return known }
  id = drive.add_place(Place { kind: :file, path: real_path })
  key = unicode.name_key(drives.name_of(real_path))
  @by_folder.get_or_insert(folder, Map()).get_or_insert(key, []).push(id)
  id
}

// It stops at the top, since no route gains by coming back there.
fn WantedFiles.note_folders_above(edit self, file: Str) {
  var path = file
  while path.has('/') and path != "/" {
    folder = @root.folder_holding(path)
    if folder == @top_folder { return }
    @on_the_way.add(folder)
    path = drives.folder_of(path)
  }
}

// Returns the wanted file at a real path, if there is one. `folder` is the one that holds it, and
// may be added to `listings`.
fn WantedFiles.look_up(edit self, drive: Drive, folder: Identity, real_path: Str) -> PlaceId? {
  in_folder = try @by_folder.get(folder)
  namesakes = copy try in_folder.get(unicode.name_key(drives.name_of(real_path)))
  for id in namesakes {
    known = drive.places[id].path
    match likeness(@root, folder, known, real_path) {
      :one_file => return id
      :two_files => {}
      :one_inode => {
        @list_once(folder, drives.folder_of(known))
        if not @are_hard_links(folder, known, real_path) { return id }
      }
    }
  }

  none
}

// A file has several real paths if its folder is mounted twice, or its disk ignores case. A folder
// that's been moved has the same identity too, but `known` is then no longer a real path.
fn likeness(root: Root, folder: Identity, known: Str, met: Str) -> Likeness {
  if known == met { return :one_file }
  path = root.on_disk(known)
  now = root.real_path(path) catch io.Error { reason: :missing | :not_folder, .. } {
    return :two_files
  }

  if not is_same_path(now, known) or root.folder_holding(known) != folder { return :two_files }
  if drives.name_of(known) == drives.name_of(met) { return :one_file }
  if io.is_same_file(path, root.on_disk(met)) { :one_inode } else { :two_files }
}

fn WantedFiles.list_once(edit self, folder: Identity, path: Str) {
  if @listings.has(folder) { return }
  names = io.list_names(@root.on_disk(path)) catch io.Error { reason: :denied, .. } { return }
  @listings[folder] = Set.of(names)
}

// Two hard links are both listed, and two spellings aren't. If the folder couldn't be listed, this
// goes by the file's count of links.
fn WantedFiles.are_hard_links(self, folder: Identity, known: Str, met: Str) -> Bool {
  names = @listings.get(folder) else return existing(@root.on_disk(known)).links != 1
  names.has(drives.name_of(known)) and names.has(drives.name_of(met))
}
