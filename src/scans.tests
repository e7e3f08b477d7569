import system { FakeDisk }
import unix { FileControl }
import ./drives { Shortcut }
import ./samples { usual }
import ./search

with Fs, Disk, FileInfo, FileControl = FakeDisk.new()

fn make_files(paths: [Str]) {
  for path in paths { Fs.files[path] = [] }
}

fn make_link(at: Str, target: Str) {
  file_details.make_symlink(system.any_path(target), system.any_path(at))
}

// Scans the drive d, and wants each of the files once.
fn scan_for(files: [Str], typed: Folders = Folders {}, shows_hidden: Bool = false) -> Scan {
  scan("d", files.map(file => Row { file, frequency: 1 }), shows_hidden, typed)
}

// A scan that has listed every folder, and wants nothing.
fn listed_scanner() -> Scanner {
  var scanner = Scanner("d", shows_hidden: false)
  scanner.list_all()
  scanner
}

// The names to choose on the cheapest route to each wanted file, and its cost.
fn routes_in(found: Scan) -> List<Text> {
  surveys.survey(found.drive, usual, found.wants).routes.map(route => {
    names = route.steps.map(step => copy step.way_in(found.drive).name)
    "{names.join("/")} {route.cost}"
  })
}

fn lines(gaps: [Gap]) -> Text { gaps.map(gap => "{gap.path}: {gap.reason}").join("\n") }

test "every shown name counts, even a broken link" {
  make_files(["d/a/sheet", "d/a/other", "d/a/.hidden", "d/readme"])
  make_link("d/a/old", "gone")
  expect routes_in(scan_for(["a/sheet"])) == ["a/sheet 25"]
  expect scan_for([]).drive.places[1].names == [".hidden", "old", "other", "sheet"]
  expect routes_in(scan_for(["a/sheet"], shows_hidden: true)) == ["a/sheet 26"]
}

test "a link is a route, however its target is spelled" {
  make_files(["d/a/b/c/sheet"])
  make_link("outside", "d/a/b/c")
  make_link("d/quick", each("a/b/c", "/here/d/a/b/c", "../d/a/b/../b/c", "../outside"))
  expect routes_in(scan_for(["a/b/c/sheet"])) == ["quick/sheet 23"]
}

test "a hard link is no route, and nor is a symbolic link to one" {
  make_files(["d/a/b/sheet"])
  file_details.make_hard_link("d/a/b/sheet", "d/twin")
  make_link("d/quick", "twin")
  found = scan_for(["a/b/sheet"])
  expect routes_in(found) == ["a/b/sheet 35"]
  expect found.drive.places[found.wants[0].place].path == "a/b/sheet"
}

test "hard links that differ only in case are two files, even if their folder can't be listed" {
  make_files(["d/a/sheet"])
  file_details.make_hard_link("d/a/sheet", "d/a/SHEET")
  make_link("d/first", "a/SHEET")
  make_link("d/second", "a/sheet")
  file_details.chmod("d/a", each(0o700, 0o100))
  expect routes_in(scan_for(["a/sheet", "a/SHEET"])) == ["second 13", "first 13"]
}

test "on a disk that ignores case, a second spelling doesn't make one file into two" {
  Fs.ignores_case = true
  make_files(["d/a/sheet"])
  if each(false, true) {
    file_details.make_hard_link("d/a/sheet", "d/a/twin")
  } else {
    file_details.chmod("d/a", each(0o700, 0o100))
  }

  var scanner = listed_scanner()
  wanted = scanner.files.add(edit scanner.found.drive, "A/SHEET", "A/SHEET")
  folder = identity(existing("d/a"))
  expect scanner.files.look_up(scanner.found.drive, folder, "a/sheet") == wanted
  expect scanner.files.look_up(scanner.found.drive, folder, "a/twin") is none
}

// Numbers the files as if they were spread over two disks, each of which counts its own inodes.
type TwoDisks {}

TwoDisks is FileInfo {
  fn stat(self, at: system.At, follow: Bool) -> FileInfo.stat {
    match FileInfo.stat(at, follow) {
      :ok(real) => :ok(Metadata { ..real, device: real.inode % 2, inode: real.inode / 2 })
      :failed(reason) => :failed(reason)
    }
  }

  forward stat_of, id_of, open_parent, read_folder, read_names, read_link_in, disk_space
  forward get_attribute, read_attributes, check_access, has_writer_in, real_path_of
  forward take_cause, forget_causes, are_new_files_private
}

test "places on different disks are different, even with the same inode number" {
  files = ["a/one", "a/two", "a/three", "b/c/four"]
  make_files(["d/a/one", "d/a/two", "d/a/three", "d/b/c/four"])
  with FileInfo = TwoDisks {} {
    inodes = files.map(file => existing(system.any_path("d/{file}")).inode)
    expect Set.of(inodes).size < files.size
    expect routes_in(scan_for(files)) == ["a/one 25", "a/two 25", "a/three 25", "b/c/four 34"]
  }
}

// Stands in for `mount --bind d/a/b d/m`. The test fills both folders alike, and this gives each
// thing in d/m the device and inode of its twin. Links still resolve from where they're met.
type BindMount {}

BindMount is FileInfo {
  fn stat(self, at: system.At, follow: Bool) -> FileInfo.stat {
    answer = FileInfo.stat(at, follow)
    (:ok(real), :path(path)) = (answer, at) else return answer
    if real.kind is :link { return answer }
    real_path = io.real_path(path) catch _ { panic("it was just found") }
    below = real_path.strip_prefix("/here/d/m") else return answer
    FileInfo.stat(:path(system.any_path("/here/d/a/b{below}")), follow)
  }

  forward stat_of, id_of, open_parent, read_folder, read_names, read_link_in, disk_space
  forward get_attribute, read_attributes, check_access, has_writer_in, real_path_of
  forward take_cause, forget_causes, are_new_files_private
}

const mounts: List<Text> = ["d/a/b", "d/m"]

// Every path at which a folder shows.
fn paths_of(folder: Str) -> List<Text> {
  for mount in mounts {
    if folder.strip_prefix(mount) is some(below) { return mounts.map(each => "{each}{below}") }
  }

  [folder]
}

fn chosen_in(found: Scan, limit: Size) -> List<Shortcut> {
  search.choose(found.drive, usual, found.wants, limit)
}

test "a file can be reached by either path of a folder that's mounted twice" {
  make_files(["d/a/b/sheet", "d/m/sheet"])
  with FileInfo = BindMount {} {
    expect routes_in(scan_for(["a/b/sheet", "m/sheet"])) == ["m/sheet 23", "m/sheet 23"]
  }
}

test "no shortcut closes a loop through a link that works by just one of its folder's paths" {
  make_files(["d/x/y/z/one", "d/x/y/z/two", "d/a/b/readme", "d/m/readme"])
  make_link("d/x/y/z/side", "/here/d/a/b")
  for mount in mounts { make_link("{mount}/home", "../../../d") }
  with FileInfo = BindMount {} {
    found = scan_for(["x/y/z/one", "x/y/z/two"])
    [shortcut] = chosen_in(found, 1) else panic("a shortcut would help")
    expect shortcut.folder == top and found.drive.places[shortcut.target].path == "x/y/z/one"
  }
}

test "a shortcut isn't put where it would be broken by its folder's other path" {
  make_files(["d/busy", "d/a/b/p/q/sheet", "d/m/p/q/sheet"])
  with FileInfo = BindMount {} {
    rows = [Row { file: "busy", frequency: 100 }, Row { file: "a/b/p/q/sheet", frequency: 1 }]
    found = scan("d", rows, false, Folders {})
    for shortcut in chosen_in(found, 5) {
      target = naming.target_for(found.root, found.drive, shortcut)
      for folder in paths_of("d/{found.drive.places[shortcut.folder].path}") {
        expect io.exists(system.any_path("{folder}/{target}"))
      }
    }
  }
}

// Goes through the disk and the scanned drive side by side, from a real path and its place.
fn expect_scan_agrees(found: Scan, folder: Str, place: PlaceId) {
  for name in io.list_names(system.any_path(folder)) {
    path = system.any_path("{folder}/{name}")
    way = found.drive.places[place].ways.first_where(each => each.name == name)
    metadata = file_details.metadata(path, follow: true) else {
      expect way is none
      continue
    }

    if metadata.kind is not :folder { continue }
    to = way?.to else panic("the scan missed {folder}/{name}")
    if found.drive.places[to].kind is :unseen { continue }
    expect io.real_path(system.any_path(drives.join("d", found.drive.places[to].path)))
      == io.real_path(path)
    if not name.starts_with("link") { expect_scan_agrees(found, "{folder}/{name}", to) }
  }
}

test "by every path of the drive, names lead where the disk says, and so would the shortcuts" (
  drawn_links: List<(Bool, u8, u8)>,
  needs: (u8, u8, u8),
) {
  make_files(["d/busy", "d/a/x/y/sheet", "d/a/b/p/q/sheet", "d/m/p/q/sheet"])
  endings: List<Text> = [".", "a", "x", "x/y", "m/p", "b/p/q", "d"]
  for number, (is_deeper, ups, ending) in drawn_links.first_items(6) {
    target = "{"../".repeat(ups % 4)}{endings[ending % endings.size]}"
    for mount in mounts {
      make_link("{mount}{if is_deeper { "/p" } else { "" }}/link {number}", target)
    }
  }

  rows = [
    Row { file: "busy", frequency: needs.0 },
    Row { file: "a/x/y/sheet", frequency: needs.1 },
    Row { file: "a/b/p/q/sheet", frequency: needs.2 },
  ]

  with FileInfo = BindMount {} {
    found = scan("d", rows, false, Folders {})
    expect_scan_agrees(found, "d", top)

    for place in found.drive.places {
      if place.kind is not :folder { continue }
      expect place.takes_shortcuts == (paths_of("d/{place.path}").size == 1)
    }

    // A shortcut that showed in both would be two, of which the search has checked one.
    for shortcut in chosen_in(found, 5) {
      expect paths_of("d/{found.drive.places[shortcut.folder].path}").size == 1
    }
  }
}

test "on a disk that ignores case, a second spelling doesn't make one folder into two" {
  make_files(["d/a/b/sheet"])
  var scanner = listed_scanner()
  listed = scanner.folder_at(existing("d/a/b"), "a/b", "a/b")
  expect scanner.folder_at(existing("d/a/b"), "A/B", "link") == listed
  expect scanner.found.drive.places[listed].takes_shortcuts
}

test "a link to a file that nobody wants is only a name" {
  make_files(["d/sheet", "d/other", "d2/other"])
  make_link("d/link", each("other", "../d2/other"))
  found = scan_for(["sheet"])
  expect routes_in(found) == ["sheet 13"] and found.drive.places.size == 2
  expect found.unseen.is_empty() and found.broken.links.is_empty()
}

test "the list may spell a file in any way" {
  make_files(["d/a/sheet"])
  make_link("d/z", "a")
  found = scan_for(["a/sheet", "./a//sheet", "/here/d/a/sheet", "z/sheet", "a/../a/sheet"])
  expect found.wants.size == 5 and found.wants.all(want => want.place == found.wants[0].place)
}

test "broken links are noticed, and links back up aren't followed for ever" {
  make_files(["d/a/sheet"])
  make_link("d/a/home", "..")
  make_link("d/gone", "a/old")
  make_link("d/self", "self")
  make_link("d/through", "a/sheet/x")
  found = scan_for(["a/sheet"])
  expect found.link_count == 4 and found.drive.places.size == 3
  expect found.broken.links == [
    BrokenLink { path: "gone", target: "a/old", is_missing: true },
    BrokenLink { path: "self", target: "self", is_missing: false },
    BrokenLink { path: "through", target: "a/sheet/x", is_missing: true },
  ]
}

test "a broken link is followed through the broken links outside the drive" {
  make_files(["d/a/sheet", "home/ann/notes"])
  make_link("d/a/back", "../../desk//x")
  make_link("desk", "home/ann/old/")
  make_link("home/ann/old", "/here/d/Shortcut to a")
  found = scan_for([])
  expect found.broken.links.map(link => copy link.path) == ["a/back"] and found.unseen.is_empty()
  expect found.broken.targets == ["../../desk//x", "home/ann/old/", "/here/d/Shortcut to a"]
}

test "a broken link in a folder outside the drive is followed, if that's on a wanted file's path" {
  make_files(["d/readme", "d2/rates"])
  make_link("d/shared", "../d2")
  make_link("d2/back", "../relay")
  make_link("relay", "d/Shortcut to d2")
  expect scan_for(["shared/rates"]).broken.targets == ["../relay", "d/Shortcut to d2"]
}

test "wanted files that can't be priced are left out, with the reason" {
  make_files(["d/secret", "d/.cache/sheet", "d/a/sheet", "d2/sheet"])
  file_details.chmod("d/secret", 0o200)
  found = scan_for(["secret", "gone", "a", ".cache/sheet", "../d2/sheet", "a/sheet"])
  expect found.wants.map(want => copy want.name) == ["a/sheet"]
  expect lines(found.left_out) == """
    secret: access is denied
    gone: no such file or folder
    a: it isn't a regular file
    .cache/sheet: no route leads to it from the top
    ../d2/sheet: no route leads to it from the top
    """
}

// A scan that has found its one wanted file, and listed nothing yet.
fn scanner_for(file: Str) -> Scanner {
  var scanner = Scanner("d", shows_hidden: false)
  scanner.found.add_want(edit scanner.files, Row { file, frequency: 1 })
  scanner
}

fn Scanner.expect_changed(edit self, file: Str) {
  @found.leave_out_unpriceable(edit @files, @shows_hidden)
  expect @found.wants.is_empty()
    and lines(@found.left_out) == "{file}: it changed during the survey"
}

test "a file that was only away while the folders were listed is left out as changed" {
  make_files(["d/a/b/sheet"])
  away = system.any_path(each("d/a", "d/a/b", "d/a/b/sheet"))
  var scanner = scanner_for("a/b/sheet")
  io.rename(away, "d/away")
  scanner.list_all()
  io.rename("d/away", away)
  scanner.expect_changed("a/b/sheet")
}

test "a file is left out as changed if a link or another folder has taken its folder's place" {
  make_files(["d/a/b/sheet"])
  var scanner = scanner_for("a/b/sheet")
  io.rename("d/a", "d/new")
  if each(false, true) { make_link("d/a", "new") } else { make_files(["d/a/b/sheet"]) }
  scanner.list_all()
  scanner.expect_changed("a/b/sheet")
}

test "a file is left out as changed if it's listed by way of a link that now leads elsewhere" {
  make_files(["d/2027/sheet", "d/2028/sheet"])
  make_link("d/Current", "2027")
  var scanner = scanner_for("Current/sheet")
  io.remove("d/Current")
  make_link("d/Current", "2028")
  scanner.list_all()
  scanner.expect_changed("Current/sheet")
}

test "a file that can no longer be read is left out as changed" {
  make_files(["d/a/sheet"])
  var scanner = scanner_for("a/sheet")
  file_details.chmod("d/a/sheet", 0o200)
  scanner.list_all()
  scanner.expect_changed("a/sheet")
}

test "a folder that can't be listed or entered is no route" {
  make_files(["d/locked/sheet"])
  file_details.chmod("d/locked", each(0o000, 0o100, 0o400))
  found = scan_for(["locked/sheet"])
  expect found.wants.is_empty() and lines(found.unseen) == "locked: access is denied"
  expect not lines(found.left_out).contains("changed")
  expect found.drive.places.any(place => place.path == "locked" and place.kind is :unseen)
}

test "a link can lead past a folder that can't be listed" {
  make_files(["d/locked/open/sheet"])
  make_link("d/past", "locked/open")
  file_details.chmod("d/locked", 0o100)
  expect routes_in(scan_for(["locked/open/sheet"])) == ["past/sheet 23"]
}

test "a link to a folder outside, or to something that can't be examined, may lead anywhere" {
  make_files(["d/locked/sheet", "d2/rates", "d3/other"])
  make_link("d/away", "../d3")
  make_link("d/blind", "locked/sheet")
  make_link("d/rates", "../d2/rates")
  file_details.chmod("d/locked", 0)
  found = scan_for(["rates"])
  expect routes_in(found) == ["rates 14"] and found.broken.links.is_empty()
  expect found.drive.places[found.wants[0].place].path == "/here/d2/rates"
  expect lines(found.unseen) == """
    away: it leads to a folder outside the drive
    blind: access is denied
    locked: access is denied
    """
}

test "a link to a folder outside the drive is a route to the wanted files in it" {
  make_files(["d/readme", "d2/2027/rates", "d2/2026/rates"])
  make_link("d/shared", "../d2")
  expect routes_in(scan_for([each("shared/2027/rates", "/here/d2/2027/rates")]))
    == ["shared/2027/rates 35"]
}

test "a route may leave the drive and come back" {
  make_files(["d/a/b/c/d/e/plan", "hub/readme"])
  make_link("d/hub", "../hub")
  make_link("hub/plan", "../d/a/b/c/d/e/plan")
  expect routes_in(scan_for(["hub/plan"])) == ["hub/plan 24"]
}

test "outside the drive, only the folders on a wanted file's path are listed" {
  make_files(["d/sheet", "d2/2027/rates", "d2/2026/rates"])
  make_link("d/all", "/")
  make_link("d/shared", "../d2")
  make_link("d2/old", "gone")
  found = scan_for(["/here/d/sheet"])
  expect found.unseen.map(gap => copy gap.path) == ["all", "shared"]
  expect found.broken.links.is_empty()

  further = scan_for(["shared/2027/rates"])
  expect further.drive.places
      .filter(place => place.kind is :folder)
      .map(place => (copy place.path, place.takes_shortcuts))
    == [("", true), ("/", false), ("/here/d2", false), ("/here", false), ("/here/d2/2027", false)]
  expect further.unseen.any(gap => gap.path == "/here/d2/2026")
  expect further.broken.links.map(link => copy link.path) == ["/here/d2/old"]
}

// The drive is d.
const folders: List<Text> = ["d", "x", "d/a", "x/y", "d/a/b", "x/y/z", "d/a/b/c", "w"]

test "a route that the list spells out is never missed, wherever its links go" (
  picks: List<u8>,
  file_pick: u8,
) {
  for folder in folders { make_files(["{folder}/sheet"]) }

  // Someone browses from the top through these places, by a link wherever it isn't just down.
  stops = picks.first_items(6).map(pick => copy folders[pick % folders.size])
    + ["{folders[file_pick % folders.size]}/sheet"]
  var route = "", opened: List<Text> = ["d"]
  for number, stop in stops {
    (above, own_name) = stop.cut_last('/')
    name: Text = if above == opened[number] and own_name is some(own) {
      own
    } else {
      "link {number}"
    }

    if name.starts_with("link") { make_link("{opened[number]}/{name}", "/here/{stop}") }
    route = drives.join(route, name)
    opened.push(stop)
  }

  names = opened[..stops.size].sum(folder => io.list_names(system.any_path(folder)).size)
  found = scan_for([route])
  expect found.left_out.is_empty()
  expect surveys.survey(found.drive, usual, found.wants).routes[0].cost <= 10 * stops.size + names
}

test "a hidden link that can't be examined may lead anywhere" {
  make_files(["d/sheet", "locked/sheet"])
  make_link("d/.blind", "../locked/sheet")
  file_details.chmod("locked", 0)
  drive = scan_for([]).drive
  expect drive.places[top].ways.any(way => way.is_hidden and drive.places[way.to].kind is :unseen)
}

test "the drive may be the whole file system" {
  make_files(["d/sheet"])
  found = scan("/", [Row { file: "here/d/sheet", frequency: 1 }], false, Folders {})
  expect found.root == "/" and found.drive.places[found.wants[0].place].path == "here/d/sheet"
}

test "the top has to be a folder that can be read" {
  expect scan_for([]) fails io.Error { reason: :missing, .. }
  make_files(["file", "d/sheet"])
  expect scan("file", [], false, Folders {}) fails io.Error { reason: :not_folder, .. }
  file_details.chmod("d", 0)
  expect scan_for([]) fails io.Error { reason: :denied, .. }
}

test "a start means the real folder, whatever links its name goes through" {
  make_files(["d/.team/a/sheet"])
  make_link("d/.quick", ".team/a")
  make_link("desk", "d/.team")
  starts: List<Text> = [each(".quick", ".quick/../a", "/here/desk/a"), ".team/a"]
  found = scan_for([".team/a/sheet"], Folders { starts })
  expect found.given.starts == [".team/a"] and routes_in(found) == ["sheet 11"]
}

test "a start outside the drive is refused, even if the survey lists it" {
  make_files(["d/readme", "d2/rates"])
  make_link("d/shared", "../d2")
  expect scan_for(["shared/rates"], Folders { starts: ["shared"] }) fails BadFolder {
    message: "--start shared: it's outside the drive",
  }
}

test "a start has to be a folder that the survey listed" {
  make_files(["d/locked/open/sheet"])
  file_details.chmod("d/locked", 0o100)
  for typed in ["locked", "locked/open"] {
    message = scan_for([], Folders { starts: [typed] }).root catch BadFolder(e) { e.message }
    expect message == "--start {typed}: the survey couldn't list it"
  }

  make_link("d/.past", "locked/open")
  expect routes_in(scan_for(["locked/open/sheet"], Folders { starts: ["locked/open"] }))
    == ["sheet 11"]
}

test "a start in a folder that's mounted twice is at the path that was given" {
  make_files(["d/a/b/sheet", "d/m/sheet"])
  path = each("a/b", "m")
  with FileInfo = BindMount {} {
    drive = scan_for([], Folders { starts: [path] }).drive
    expect drive.starts.map(start => copy drive.places[start].path) == ["", path]
  }
}

fn hosts_in(found: Scan) -> List<Text> {
  found.drive.places
    .filter(place => place.kind is :folder and place.takes_shortcuts)
    .map(place => copy place.path)
    .sorted()
}

test "a folder obeys the nearest option on its real path, however it's named or met" (
  choices: List<(Bool?, Bool)>,
  drawn_links: List<(u8, u8)>,
) {
  // Each comes after those above it. Some only differ in case, or by how their names end.
  paths: List<Text> = ["", "a", "A", "a b", "a/b", "a/bb", "a/b/c", "a b/c", "a/b/c/.d"]
  for number, path in paths {
    make_files(["d/{drives.join(path, "sheet")}"])
    make_link("alias {number}", "/here/d/{path}")
  }

  for number, (from, to) in drawn_links.first_items(6) {
    make_link("alias {from % paths.size}/0 link {number}", "/here/d/{paths[to % paths.size]}")
  }

  var typed = Folders {}, rules = List<(Text, Bool)>()
  for number, (choice, is_by_link) in choices.first_items(paths.size) {
    is_allowed = choice else continue
    spelling = if is_by_link { "../alias {number}" } else { "./{paths[number]}" }
    if is_allowed { typed.well_known.push(spelling) } else { typed.ruled_out.push(spelling) }
    rules.push((paths[number], is_allowed))
  }

  expected = paths.filter(path => {
    nearest = rules.last_where(rule => rule.0 == "" or "{path}/".starts_with("{rule.0}/"))
    nearest?.1 else typed.well_known.is_empty()
  })

  expect hosts_in(scan_for([], typed)) == expected.sorted()
}

test "a folder that the survey never met can be ruled out, but not allowed" {
  make_files(["d/locked/team/open/sheet"])
  make_link("d/past", "locked/team/open")
  file_details.chmod("d/locked", 0o100)
  typed = each("locked", "locked/team")
  expect hosts_in(scan_for([])) == ["", "locked/team/open"]
  expect hosts_in(scan_for([], Folders { ruled_out: [typed] })) == [""]
  message = scan_for([], Folders { well_known: [typed] }).root catch BadFolder(e) { e.message }
  expect message == "--in {typed}: the survey couldn't list it"
}

test "no folder is both allowed and ruled out, even by a link or another mount" {
  make_files(["d/a/b/sheet", "d/m/sheet"])
  make_link("d/quick", "a/b")
  with FileInfo = BindMount {} {
    typed = Folders { well_known: [each("quick", "m")], ruled_out: ["a/b"] }
    expect scan_for([], typed) fails BadFolder { .. }
  }
}

test "a folder that's outside the drive or mounted twice can't be allowed" {
  make_files(["d/a/b/sheet", "d/m/sheet", "d2/rates"])
  make_link("d/shared", "../d2")
  with FileInfo = BindMount {} {
    expect hosts_in(scan_for(["shared/rates"], Folders { well_known: [".", "m"] })) == ["", "a"]
  }
}

test "on a disk that ignores case, an option's real path may be spelled unlike the survey's" {
  make_files(["d/a/b/c/sheet"])
  var scanner = listed_scanner()
  listed = scanner.folder_at(existing("d/a/b"), "a/b", "a/b")
  given = Given { option: "", typed: "A/B", path: "A/B", identity: identity(existing("d/a/b")) }
  expect scanner.listed_place(given) == listed
  keep_shortcuts_to(Zones([], [given]), scanner.root, edit scanner.found.drive)
  expect hosts_in(scanner.found) == ["", "a"]
}
