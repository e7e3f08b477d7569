// Generated drives with a few sheets, and links among them.
import ../drives
import ../main { with_drive }
import ./staff { make_change }

// Some share a folder, some a name, and some both but for their case.
pub const sheets: List<Text> = [
  "a/b/c/plan",
  "a/b/c/PLAN",
  "a/b/c/memo",
  "a/b/plan",
  "x/c/plan",
  "plan",
  ".old/plan",
]

pub const sheet_folders: List<Text> = ["", "a", "a/b", "a/b/c", "x", "x/c", ".old"]

pub fn picked(paths: [Text], pick: u8) -> Text { paths[pick % paths.size] }

// Draws which sheets are wanted, and the symbolic links. A link to a sheet may be wanted too.
pub data Workplace { needs: List<(u8, u8)>, links: List<(u8, u8)> }

// Where each link is, and where it leads.
fn Workplace.link_paths(self) -> List<(Text, Text)> {
  List.filled_by(
    min(@links.size, 3),
    number => (
      drives.join(picked(sheet_folders, @links[number].0), "link {number}"),
      picked(sheets + sheet_folders, @links[number].1),
    ),
  )
}

// Each wanted file as it's listed, its real path and its frequency.
pub fn Workplace.wanted(self) -> List<(Text, Text, u8)> {
  files = sheets.map(sheet => (sheet, sheet)) + @link_paths().filter(link => sheets.has(link.1))
  (copy @needs.first_items(4) + [(0, 40)]).map(((pick, frequency)) => {
    (listed, real_path) = files[pick % files.size]
    (Text(listed), Text(real_path), frequency)
  })
}

pub fn Workplace.run(self, scene: fn()) {
  with_drive(sheets, @wanted().map(((file, _, frequency)) => "{file},{frequency}"), () => {
    for (at, to) in @link_paths() { make_change(:link(at, to)) }
    scene()
  })
}
