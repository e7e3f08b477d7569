// Reads a drive from the file system. The kernel resolves every link. Folders are told apart by
// device and inode, so no spelling of a path makes one look like two. But a folder is a place for
// each real path that it has, since `..` leads elsewhere from each path at which it's mounted.
part broken_links, files, folders, root

import file_details
import io
import system { FsError }
import unicode
import unix { FileInfo, Metadata }
import ./drives { Drive, Place, PlaceId, Way, top }
import ./naming
import ./surveys { Want }
import ./wanted { Row }

// Something that the survey couldn't look into or price, and why.
pub data Gap { path: Text, reason: Reason }

pub type Reason = failed(FsError) | not_a_file | outside | no_route | changed

Reason is Shown {
  fn text(self) -> Text {
    match self {
      :failed(error) => "{error}"
      :not_a_file => "it isn't a regular file"
      :outside => "it leads to a folder outside the drive"
      :no_route => "no route leads to it from the top"
      :changed => "it changed during the survey"
    }
  }
}

pub data Scan {
  root: Text,  // the real, absolute path of the top folder
  drive: Drive,
  given: Folders = Folders {},  // by their real paths, in the report's order
  wants: List<Want> = [],       // in the list's order
  left_out: List<Gap> = [],     // the rest of the list
  unseen: List<Gap> = [],
  broken: BrokenLinks = BrokenLinks {},
  link_count: Int = 0,
}

type Scanner {
  root: Root,
  found: Scan,
  shows_hidden: Bool,
  files: Map<Identity, Namesakes> = Map(),  // by the folders that hold them
  folders: Map<Identity, List<PlaceId>> = Map(),
  identities: Map<PlaceId, Identity> = Map(),  // of those folders
  listings: Map<Identity, Set<Text>> = Map(),  // of the few where a file was met in two spellings
  // The folders that the wanted files' paths go through. Outside the drive only these are listed,
  // since one link to / would otherwise bring in the whole machine.
  on_the_way: Set<Identity> = Set(),
}

// Why a wanted file can't be priced, where the system reports no error.
type NotAFile {}

// Fails only if the top folder can't be read, or one of the `typed` folders can't be used.
pub fn scan(folder: Path, rows: [Row], shows_hidden: Bool, typed: Folders) -> Scan {
  var scanner = Scanner(folder, shows_hidden)
  starts = scanner.root.find_folders("--start", typed.starts)
  well_known = scanner.root.find_folders("--in", typed.well_known)
  ruled_out = scanner.root.find_folders("--not-in", typed.ruled_out)
  zones = Zones(well_known, ruled_out)
  scanner.found.given = Folders {
    starts: paths_in(starts),
    well_known: paths_in(well_known),
    ruled_out: paths_in(ruled_out),
  }

  // The wanted files come first, so that the listings can recognize them.
  for row in rows { scanner.add_want(row) }
  scanner.list_all()
  for start in starts {
    scanner.found.drive.starts.push_unique(scanner.listed_place(start))
  }

  scanner.found.drive.well_known = well_known.map(each => scanner.listed_place(each))
  keep_shortcuts_to(zones, scanner.root, edit scanner.found.drive)
  scanner.leave_out_unpriceable()
  scanner.found
}

// It knows only the top folder, and hasn't listed that yet.
fn Scanner.new(folder: Path, shows_hidden: Bool) -> Scanner {
  root = Root { path: io.real_path(folder) }
  found = Scan { root: root.path, drive: Drive { places: [] } }
  var scanner = Scanner { root, found, shows_hidden }
  _ = scanner.folder_at(existing(folder), "", "")
  scanner
}

fn Scanner.add_want(edit self, row: Row) {
  place = @locate(row.file) catch e {
    reason: Reason = match e {
      io.Error(failure) => :failed(failure.reason)
      NotAFile(_) => :not_a_file
    }

    @found.left_out.push(Gap { path: row.file, reason })
    return
  }

  @found.wants.push(Want { name: row.file, place, frequency: row.frequency })
}

fn Scanner.locate(edit self, file: Str) -> PlaceId {
  real_path = @readable_file(file)
  @note_folders_above(file)
  if drives.is_outside(real_path) { @note_folders_above(real_path) }
  @add_file(real_path)
}

// Returns its real path, or fails if it isn't a regular file that can be read.
fn Scanner.readable_file(self, file: Str) -> Text {
  path = @root.on_disk(file)
  if existing(path).kind is not :file { fail NotAFile {} }

  // Opening it is the one test of readability that takes in modes, ACLs and a file server's rules.
  _ = file_details.open_regular_file(path)
  @root.real_path(path)
}

// It stops at the top, since no route gains by coming back there.
fn Scanner.note_folders_above(edit self, file: Str) {
  var path = file
  while path.has('/') and path != "/" {
    folder = @root.folder_holding(path)
    if @folders.get(folder) is some(places) and places.has(top) { return }
    @on_the_way.add(folder)
    path = drives.folder_of(path)
  }
}

fn Scanner.list_all(edit self) {
  @list(top)

  // Listing a folder adds its subfolders to the end of `places`.
  var next: PlaceId = top + 1
  while next < @found.drive.places.size {
    if @found.drive.places[next].kind is :folder {
      @list(next) catch e { @mark_unseen(next, :failed(e.reason)) }
    }

    next += 1
  }
}

fn Scanner.list(edit self, folder: PlaceId) {
  folder_path = copy @found.drive.places[folder].path
  on_disk = @root.on_disk(folder_path)
  names = io.list_names(on_disk)
  if FileInfo.check_access(on_disk, :execute) is :failed(reason) { fail io.error(on_disk, reason) }

  holder = @identities.get(folder) else panic("each folder's identity is noted")
  for name in names {
    is_hidden = drives.is_hidden_name(name, @shows_hidden)
    if not is_hidden { @found.drive.places[folder].shown_names += 1 }

    path = drives.join(folder_path, name)
    leads = @follow(holder, path) catch e { some((@add_unseen(path, :failed(e.reason)), false)) }
    (to, is_link) = leads else continue
    @found.drive.places[folder].ways.push(Way { name, to, is_link, is_hidden })
  }

  @found.drive.places[folder].names = names
}

// Returns the place that a name leads to, and whether the name is a symbolic link. Returns none for
// a dead end, such as a file that nobody wants.
fn Scanner.follow(edit self, holder: Identity, path: Str) -> (PlaceId, Bool)? {
  // This is none if the name was removed since the listing.
  metadata = try file_details.metadata(@root.on_disk(path), follow: false)
  match metadata.kind {
    :folder => (@folder_at(metadata, path, path), false)
    :link => (try @follow_link(path), true)
    else => (try @wanted_file(holder, path), false)
  }
}

fn Scanner.follow_link(edit self, path: Str) -> PlaceId? {
  @found.link_count += 1
  link = @root.on_disk(path)
  target = existing(link) catch e {
    if e.reason is not (:missing | :invalid) { fail e }
    @found.broken.add(@root, path, is_missing: e.reason is :missing)
    return none
  }

  if target.kind is :folder { return @folder_at(target, @root.real_path(link), path) }
  if target.kind is not :file { return none }

  // A file whose real path is too long to find can't be a wanted one, since theirs were found.
  real_path = @root.real_path(link) catch io.Error { reason: :invalid, .. } { return none }
  @wanted_file(@root.folder_holding(real_path), real_path)
}

// The place of a folder that the name at `met_at` leads to.
fn Scanner.folder_at(edit self, metadata: Metadata, real_path: Str, met_at: Str) -> PlaceId {
  is_outside = drives.is_outside(real_path)
  if is_outside and not @on_the_way.has(identity(metadata)) { return @add_unseen(met_at, :outside) }

  twins = copy @folders.get_or_insert(identity(metadata), [])
  for twin in twins {
    if is_same_path(@found.drive.places[twin].path, real_path) { return twin }
  }

  // A shortcut in a folder that's mounted twice would show at both paths, and be right for one.
  for twin in twins { @found.drive.places[twin].takes_shortcuts = false }
  takes_shortcuts =
    twins.is_empty() and not is_outside and naming.has_room(@root.absolute(real_path))
  id = @add_place(Place { kind: :folder, path: real_path, takes_shortcuts })
  @folders[identity(metadata)] = twins + [id]
  @identities[id] = identity(metadata)
  id
}

fn Scanner.add_place(edit self, take place: Place) -> PlaceId {
  id: PlaceId = @found.drive.places.size
  @found.drive.places.push(place)
  id
}

fn Scanner.add_unseen(edit self, path: Str, reason: Reason) -> PlaceId {
  @found.unseen.push(Gap { path, reason })
  @add_place(Place { kind: :unseen, path })
}

fn Scanner.mark_unseen(edit self, folder: PlaceId, reason: Reason) {
  @found.drive.places[folder].kind = :unseen
  @found.unseen.push(Gap { path: @found.drive.places[folder].path, reason })
}

fn Scanner.leave_out_unpriceable(edit self) {
  // allow(slow-guard): the list that it checks is short.
  is_reached = @found.drive.browsing_graph().reached(@found.drive.starts.map(start => Int(start)))

  // A folder that was missing at its turn is a change, and not a reason for having no route.
  barriers = Set.of(
    @found.unseen
      .filter(gap => gap.reason is not :failed(:missing))
      .map(gap => unicode.name_key(gap.path))
  )

  for want in replace(edit @found.wants, []) {
    is_in_place = @is_in_place(want) catch _ { false }
    if is_in_place and is_reached[want.place] {
      @found.wants.push(want)
    } else if is_in_place and not @is_in_plain_view(want.place, barriers) {
      @found.left_out.push(Gap { path: want.name, reason: :no_route })
    } else {
      @found.left_out.push(Gap { path: want.name, reason: :changed })
    }
  }
}

// Whether the list's spelling of a file still leads where it did before the folders were listed.
fn Scanner.is_in_place(edit self, want: Want) -> Bool {
  real_path = @readable_file(want.name)
  real_path == @found.drive.places[want.place].path
    or @wanted_file(@root.folder_holding(real_path), real_path) == want.place
}

// Whether a file's real path is itself a route, which the scan can only miss if the drive changes.
fn Scanner.is_in_plain_view(self, file: PlaceId, barriers: Set<Text>) -> Bool {
  real_path = @found.drive.places[file].path
  if drives.is_outside(real_path) { return false }
  var so_far = ""
  for name in real_path.split('/') {
    so_far = drives.join(so_far, name)
    if drives.is_hidden_name(name, @shows_hidden) or barriers.has(unicode.name_key(so_far)) {
      return false
    }
  }

  true
}
