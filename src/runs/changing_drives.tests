// Files that are saved or moved while the survey runs.
import sim
import server/scenarios { CommandResult, run_command }
import ../drives
import ../main { with_drive }
import ./staff { Change, make_change }
import ./workplaces { Workplace, picked, sheet_folders, sheets }

type Operation = Int where 1 <= it <= 100  // about as many as a survey of a workplace makes

// Makes the changes just before that one of the survey's file operations, if it has so many.
fn run_during(command: Str, operation: Int, changes: [Change]) -> CommandResult? {
  (result, were_made) = sim.pause_at_file_operation(
    operation,
    1m,
    () => run_command(command),
    _ => {
      for change in changes { make_change(change) }
      true
    },
  )

  if were_made is none { none } else { result }
}

fn is_left_out_as_changed(result: CommandResult, file: Str) -> Bool {
  result.exit_code == 1
    and not result.stdout.contains("\n  {file}, needed")
    and ["no such file or folder", "it changed during the survey"].any(
      reason => result.stdout.contains("\n  {file}: {reason}\n")
    )
}

fn is_within(path: Str, folder: Str) -> Bool { "{path}/".starts_with("{folder}/") }

fn route_to(file: Str, report: Str) -> Text? {
  lines = report.lines()
  lines[(try lines.find_where(line => line.starts_with("  {file}, needed"))) + 1]
}

test "a file gets its own route and shortcut, even if it's saved during the survey" with scenarios {
  files: List<Text> = ["Z/a/b/c/d/plan.ods", "Z/a/b/c/d/memo.ods", "pad/x"]
  with_drive(files, ["Z/a/b/c/d/plan.ods,40"], () => {
    expected = """
      Surveyed 7 folders and 0 links in drive
      Opening a folder costs 10, and scanning a name costs 1.

      Proposed shortcuts
        1. Shortcut to plan.ods
           in     the top folder
           to     Z/a/b/c/d/plan.ods
           saves  2,200 (2,200 gained, less 0 for clutter)

      Routes, with links in [brackets]
        Z/a/b/c/d/plan.ods, needed 40 times
          before  Z > a > b > c > d > plan.ods
                  6 folders, 8 names: 68 x 40 = 2,720
          after   [Shortcut to plan.ods]
                  1 folder, 3 names: 13 x 40 = 520

      Total effort
        before  2,720
        after     520
        saved   2,200 (80%)

      """
    expect run_command("drive wanted.csv") == CommandResult { stdout: expected }

    saves: List<Change> = [:save(files[0]), :save(files[1])]
    count = each(1, 2)
    var operation = 1
    while run_during("drive wanted.csv", operation, saves[..count]) is some(result) {
      expect result == CommandResult { stdout: expected }
      operation += 1
    }

    expect operation > 20
  })
}

test "no save during the survey changes the report, even if a neighbor gets the old inode" (
  workplace: Workplace,
  saves: List<(u8, u8?)>,
  operation: Operation,
) with scenarios {
  workplace.run(() => {
    var changes = List<Change>()
    for (saved, heir) in saves.first_items(4) {
      file = picked(sheets, saved)
      if heir is some(pick) and picked(sheets, pick) != file {
        changes.push(:hard_link(file, picked(sheets, pick)))
      }

      changes.push(:save(file))
    }

    still = run_command("drive wanted.csv")
    expect (run_during("drive wanted.csv", operation, changes) else still) == still
  })
}

test "a file whose folder was renamed before the survey is missing" with scenarios {
  files: List<Text> = ["Z/a/b/Final/d/plan.ods", "Z/a/rates.ods", "pad/x"]
  with_drive(files, ["Z/a/b/Draft/d/plan.ods,40", "Z/a/rates.ods,10"], () => {
    stdout = """
      Surveyed 7 folders and 0 links in drive
      Opening a folder costs 10, and scanning a name costs 1.

      Proposed shortcuts
        1. Shortcut to rates.ods
           in     the top folder
           to     Z/a/rates.ods
           saves  220 (220 gained, less 0 for clutter)

      Routes, with links in [brackets]
        Z/a/rates.ods, needed 10 times
          before  Z > a > rates.ods
                  3 folders, 5 names: 35 x 10 = 350
          after   [Shortcut to rates.ods]
                  1 folder, 3 names: 13 x 10 = 130

      Total effort
        before  350
        after   130
        saved   220 (62%)

      Wanted files that aren't in the totals
        Z/a/b/Draft/d/plan.ods: no such file or folder

      """
    stderr = "shortcuts: 1 wanted file couldn't be priced\n"
    expect run_command("drive wanted.csv") == CommandResult { exit_code: 1, stdout, stderr }
  })
}

test "a file whose folder is renamed during the survey is shown as it was or left out"
    with scenarios {
  files: List<Text> = ["Z/a/b/Draft/d/plan.ods", "Z/a/rates.ods", "pad/x"]
  with_drive(files, ["Z/a/b/Draft/d/plan.ods,40", "Z/a/rates.ods,10"], () => {
    still = run_command("drive wanted.csv")
    var operation = 1
    while run_during("drive wanted.csv", operation, [:rename("Z/a/b/Draft", "Z/a/b/Final")])
        is some(result) {
      expect result == still or is_left_out_as_changed(result, files[0])
      expect result.stdout.contains("to     Z/a/rates.ods\n")
      make_change(:rename("Z/a/b/Final", "Z/a/b/Draft"))
      operation += 1
    }

    expect operation > 20
  })
}

test "whatever is moved during the survey, no file is shown half in its old place" (
  workplace: Workplace,
  moved: u8,
  destination: u8,
  operation: Operation,
) with scenarios {
  from = picked(sheet_folders[1..] + sheets, moved)
  to = drives.join(
    picked(sheet_folders.filter(each => not is_within(each, from)), destination),
    "new",
  )
  workplace.run(() => {
    still = run_command("drive wanted.csv").stdout
    result = run_during("drive wanted.csv", operation, [:rename(from, to)]) else return
    for (file, real_path, _) in workplace.wanted() {
      route = route_to(file, result.stdout)
      if is_within(file, from) or is_within(real_path, from) {
        expect route == route_to(file, still) or is_left_out_as_changed(result, file)
      } else if not is_within(real_path, ".old") {
        expect route is not none
      }
    }

    // The survey can only have found a path that was there before the move, or after it.
    for line in result.stdout.lines() {
      target = line.strip_prefix("     to     ") else continue
      was = if target.strip_prefix(to) is some(below) { "{from}{below}" } else { Text(target) }
      expect (sheets + sheet_folders).has(was)
    }
  })
}
