// Decides which of the listed files can be priced, and why the others are left out. Each is looked
// for before the folders are listed, and again after, since the drive may be in use.
part of scans

// Why a wanted file can't be priced, where the system reports no error.
type NotAFile {}

// The first look, which adds the row to `wants` or `left_out`.
fn Scan.add_want(edit self, edit files: WantedFiles, row: Row) {
  place = files.add(edit @drive, row.file, readable_file(files.root, row.file)) catch e {
    reason: Reason = match e {
      io.Error(failure) => :failed(failure.reason)
      NotAFile(_) => :not_a_file
    }

    @left_out.push(Gap { path: row.file, reason })
    return
  }

  @wants.push(Want { name: row.file, place, frequency: row.frequency })
}

// The second look, which moves to `left_out` each want that has changed or has no route.
fn Scan.leave_out_unpriceable(edit self, edit files: WantedFiles, shows_hidden: Bool) {
  // allow(slow-guard): the list that it checks is short.
  is_reached = @drive.browsing_graph().reached(@drive.starts.map(start => Int(start)))
  barriers = barriers_among(@unseen)
  for want in replace(edit @wants, []) {
    place_now = look_up_again(edit files, @drive, want) catch _ { none }
    if place_now != want.place {
      @left_out.push(Gap { path: want.name, reason: :changed })
    } else if is_reached[want.place] {
      @wants.push(want)
    } else {
      was_missed = is_in_plain_view(@drive.places[want.place].path, barriers, shows_hidden)
      @left_out.push(Gap { path: want.name, reason: if was_missed { :changed } else { :no_route } })
    }
  }
}

// Returns its real path, or fails if it isn't a regular file that can be read.
fn readable_file(root: Root, file: Str) -> Text {
  path = root.on_disk(file)
  if existing(path).kind is not :file { fail NotAFile {} }

  // Opening it is the one test of readability that takes in modes, ACLs and a file server's rules.
  _ = file_details.open_regular_file(path)
  root.real_path(path)
}

// Returns the wanted file that the list's spelling leads to now, if any.
fn look_up_again(edit files: WantedFiles, drive: Drive, want: Want) -> PlaceId? {
  real_path = readable_file(files.root, want.name)
  if real_path == drive.places[want.place].path { return want.place }
  files.look_up(drive, files.root.folder_holding(real_path), real_path)
}

// The paths that block a route, by `unicode.name_key`. A folder that was missing at its turn is a
// change, and not a reason for having no route.
fn barriers_among(unseen: [Gap]) -> Set<Text> {
  blocking = unseen.filter(gap => gap.reason is not :failed(:missing))
  Set.of(blocking.map(gap => unicode.name_key(gap.path)))
}

// Whether a file's real path is itself a route, which the scan can only miss if the drive changes.
fn is_in_plain_view(real_path: Str, barriers: Set<Text>, shows_hidden: Bool) -> Bool {
  if drives.is_outside(real_path) { return false }
  var so_far = ""
  for name in real_path.split('/') {
    so_far = drives.join(so_far, name)
    if drives.is_hidden_name(name, shows_hidden) or barriers.has(unicode.name_key(so_far)) {
      return false
    }
  }

  true
}
