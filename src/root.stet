// Spells paths, and asks the disk what they lead to.
part of scans

// The real, absolute path of the drive's top folder. Paths that aren't absolute start there.
type Root { path: Text }

// A device and an inode.
type Identity = (Int, Int)

// The user's list and the drive's links may name any path. The limits allow only reading.
fn Root.on_disk(self, path: Str) -> Path { system.any_path(@absolute(path)) }

fn Root.absolute(self, path: Str) -> Text {
  if path.starts_with("/") { path } else { "{@prefix()}{path}" }
}

// Spells a path as `Place.path` does.
fn Root.real_path(self, path: Path) -> Text {
  absolute = io.real_path(path)
  if absolute == @path { "" } else { absolute.trim_prefix(@prefix()) }
}

// What the real path of everything below the top starts with.
fn Root.prefix(self) -> Text {
  if @path == "/" { "/" } else { "{@path}/" }
}

fn Root.folder_holding(self, path: Str) -> Identity {
  // The slash at the end makes this fail if a file has taken the folder's place.
  identity(existing(@on_disk(drives.join(drives.folder_of(path), ""))))
}

// On a disk that ignores case, the kernel may spell a real path as it was first looked up.
fn is_same_path(a: Str, b: Str) -> Bool { a == b or unicode.name_key(a) == unicode.name_key(b) }

// The metadata of what a path leads to in the end.
fn existing(path: Path) -> Metadata {
  file_details.metadata(path, follow: true) else fail io.error(path, :missing)
}

fn identity(metadata: Metadata) -> Identity { (metadata.device, metadata.inode) }
