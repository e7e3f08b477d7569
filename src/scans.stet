// Reads a drive from the file system. The kernel resolves every link. Folders are told apart by
// device and inode, so no spelling of a path makes one look like two. But a folder is a place for
// each real path that it has, since `..` leads elsewhere from each path at which it's mounted.
part broken_links, files, folders, root, wants

import file_details
import io
import system { FsError }
import unicode
import unix { FileInfo, Metadata }
import ./drives { Drive, Place, PlaceId, Way, top }
import ./naming
import ./surveys { Want }
import ./wanted { Row }

// Something that the survey couldn't look into or price, and why.
pub data Gap { path: Text, reason: Reason }

pub type Reason = failed(FsError) | not_a_file | outside | no_route | changed

Reason is Shown {
  fn text(self) -> Text {
    match self {
      :failed(error) => "{error}"
      :not_a_file => "it isn't a regular file"
      :outside => "it leads to a folder outside the drive"
      :no_route => "no route leads to it from the top"
      :changed => "it changed during the survey"
    }
  }
}

pub data Scan {
  root: Text,  // the real, absolute path of the top folder
  drive: Drive,
  given: Folders = Folders {},  // by their real paths, in the report's order
  wants: List<Want> = [],       // in the list's order
  left_out: List<Gap> = [],     // the rest of the list
  unseen: List<Gap> = [],
  broken: BrokenLinks = BrokenLinks {},
  link_count: Int = 0,
}

// Lists the folders, and notes where each name in them leads.
type Scanner {
  root: Root,
  found: Scan,
  shows_hidden: Bool,
  files: WantedFiles,
  folders: Map<Identity, List<PlaceId>> = Map(),
  identities: Map<PlaceId, Identity> = Map(),  // of those folders
}

// Fails only if the top folder can't be read, or one of the `typed` folders can't be used.
pub fn scan(folder: Path, rows: [Row], shows_hidden: Bool, typed: Folders) -> Scan {
  var scanner = Scanner(folder, shows_hidden)
  starts = scanner.root.find_folders("--start", typed.starts)
  well_known = scanner.root.find_folders("--in", typed.well_known)
  ruled_out = scanner.root.find_folders("--not-in", typed.ruled_out)
  zones = Zones(well_known, ruled_out)
  scanner.found.given = Folders {
    starts: paths_in(starts),
    well_known: paths_in(well_known),
    ruled_out: paths_in(ruled_out),
  }

  // The wanted files come first, so that the listings can recognize them.
  for row in rows { scanner.found.add_want(edit scanner.files, row) }
  scanner.list_all()
  for start in starts {
    scanner.found.drive.starts.push_unique(scanner.listed_place(start))
  }

  scanner.found.drive.well_known = well_known.map(each => scanner.listed_place(each))
  keep_shortcuts_to(zones, scanner.root, edit scanner.found.drive)
  scanner.found.leave_out_unpriceable(edit scanner.files, shows_hidden)
  scanner.found
}

// It knows only the top folder, and hasn't listed that yet.
fn Scanner.new(folder: Path, shows_hidden: Bool) -> Scanner {
  root = Root { path: io.real_path(folder) }
  found = Scan { root: root.path, drive: Drive { places: [] } }
  metadata = existing(folder)
  files = WantedFiles { root, top_folder: identity(metadata) }
  var scanner = Scanner { root, found, shows_hidden, files }
  _ = scanner.folder_at(metadata, "", "")
  scanner
}

fn Scanner.list_all(edit self) {
  @list(top)

  // Listing a folder adds its subfolders to the end of `places`.
  var next: PlaceId = top + 1
  while next < @found.drive.places.size {
    if @found.drive.places[next].kind is :folder {
      @list(next) catch e { @mark_unseen(next, :failed(e.reason)) }
    }

    next += 1
  }
}

fn Scanner.list(edit self, folder: PlaceId) {
  folder_path = copy @found.drive.places[folder].path
  on_disk = @root.on_disk(folder_path)
  names = io.list_names(on_disk)
  if FileInfo.check_access(on_disk, :execute) is :failed(reason) { fail io.error(on_disk, reason) }

  holder = @identities.get(folder) else panic("each folder's identity is noted")
  for name in names {
    is_hidden = drives.is_hidden_name(name, @shows_hidden)
    if not is_hidden { @found.drive.places[folder].shown_names += 1 }

    path = drives.join(folder_path, name)
    leads = @follow(holder, path) catch e { some((@add_unseen(path, :failed(e.reason)), false)) }
    (to, is_link) = leads else continue
    @found.drive.places[folder].ways.push(Way { name, to, is_link, is_hidden })
  }

  @found.drive.places[folder].names = names
}

// Returns the place that a name leads to, and whether the name is a symbolic link. Returns none for
// a dead end, such as a file that nobody wants.
fn Scanner.follow(edit self, holder: Identity, path: Str) -> (PlaceId, Bool)? {
  // This is none if the name was removed since the listing.
  metadata = try file_details.metadata(@root.on_disk(path), follow: false)
  match metadata.kind {
    :folder => (@folder_at(metadata, path, path), false)
    :link => (try @follow_link(path), true)
    else => (try @files.look_up(@found.drive, holder, path), false)
  }
}

fn Scanner.follow_link(edit self, path: Str) -> PlaceId? {
  @found.link_count += 1
  link = @root.on_disk(path)
  target = existing(link) catch e {
    if e.reason is not (:missing | :invalid) { fail e }
    @found.broken.add(@root, path, is_missing: e.reason is :missing)
    return none
  }

  if target.kind is :folder { return @folder_at(target, @root.real_path(link), path) }
  if target.kind is not :file { return none }

  // A file whose real path is too long to find can't be a wanted one, since theirs were found.
  real_path = @root.real_path(link) catch io.Error { reason: :invalid, .. } { return none }
  @files.look_up(@found.drive, @root.folder_holding(real_path), real_path)
}

// The place of a folder that the name at `met_at` leads to.
fn Scanner.folder_at(edit self, metadata: Metadata, real_path: Str, met_at: Str) -> PlaceId {
  // One link to / would bring in the whole machine, if every folder outside the drive were listed.
  is_outside = drives.is_outside(real_path)
  if is_outside and not @files.on_the_way.has(identity(metadata)) {
    return @add_unseen(met_at, :outside)
  }

  twins = copy @folders.get_or_insert(identity(metadata), [])
  for twin in twins {
    if is_same_path(@found.drive.places[twin].path, real_path) { return twin }
  }

  // A shortcut in a folder that's mounted twice would show at both paths, and be right for one.
  for twin in twins { @found.drive.places[twin].takes_shortcuts = false }
  takes_shortcuts =
    twins.is_empty() and not is_outside and naming.has_room(@root.absolute(real_path))
  id = @found.drive.add_place(Place { kind: :folder, path: real_path, takes_shortcuts })
  @folders[identity(metadata)] = twins + [id]
  @identities[id] = identity(metadata)
  id
}

fn Scanner.add_unseen(edit self, path: Str, reason: Reason) -> PlaceId {
  @found.unseen.push(Gap { path, reason })
  @found.drive.add_place(Place { kind: :unseen, path })
}

fn Scanner.mark_unseen(edit self, folder: PlaceId, reason: Reason) {
  @found.drive.places[folder].kind = :unseen
  @found.unseen.push(Gap { path: @found.drive.places[folder].path, reason })
}
