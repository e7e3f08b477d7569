// Backups, whose files may be hard links to the wanted ones.
import server/scenarios { CommandResult, run_command, write_file }
import ../main { with_drive }
import ./staff { make_change }
import ./workplaces { Workplace, picked, sheets }

const budget = "Finance/Office/2027/Budget"
const backup = "Backup/Jan/Budget"

// The drive has these files in the budget's folder. The backup has copies of them, or hard links.
fn with_backup(names: [Text], rows: [Text], scene: fn()) {
  are_linked = each(false, true)
  with_drive(names.map(name => "{budget}/{name}"), rows, () => {
    for name in names {
      write_file("drive/{backup}/{name}", "")
      if are_linked {
        make_change(:hard_link("{budget}/{name}", "{backup}/{name}"))
      }
    }

    scene()
  })
}

test "no shortcut sends staff into a backup" with scenarios {
  names = List.filled_by(12, n => "f{n + 1}.ods")
  with_backup(names, names.map(name => "{budget}/{name},10"), () => {
    routes = names.map(name => """
        {budget}/{name}, needed 10 times
          before  Finance > Office > 2027 > Budget > {name}
                  5 folders, 17 names: 67 x 10 = 670
          after   [Shortcut to Budget] > {name}
                  2 folders, 15 names: 35 x 10 = 350
      """)

    expected = """
      Surveyed 8 folders and 0 links in drive
      Opening a folder costs 10, and scanning a name costs 1.

      Proposed shortcuts
        1. Shortcut to Budget
           in     the top folder
           to     Finance/Office/2027/Budget
           saves  3,840 (3,840 gained, less 0 for clutter)

      Routes, with links in [brackets]
      {routes.join("\n")}

      Total effort
        before  8,040
        after   4,200
        saved   3,840 (47%)

      """
    expect run_command("-n 1 drive wanted.csv") == CommandResult { stdout: expected }
  })
}

test "a file and its backup may both be wanted" with scenarios {
  with_backup(["plan.ods"], ["{budget}/plan.ods,40", "{backup}/plan.ods,5"], () => {
    expected = """
      Surveyed 8 folders and 0 links in drive
      Opening a folder costs 10, and scanning a name costs 1.

      Proposed shortcuts
        1. 2027 - Budget - plan.ods
           in     the top folder
           to     Finance/Office/2027/Budget/plan.ods
           saves  1,715 (1,720 gained, less 5 for clutter)
        2. Jan - Budget - plan.ods
           in     the top folder
           to     Backup/Jan/Budget/plan.ods
           saves  120 (160 gained, less 40 for clutter)

      Routes, with links in [brackets]
        Finance/Office/2027/Budget/plan.ods, needed 40 times
          before  Finance > Office > 2027 > Budget > plan.ods
                  5 folders, 6 names: 56 x 40 = 2,240
          after   [2027 - Budget - plan.ods]
                  1 folder, 4 names: 14 x 40 = 560
        Backup/Jan/Budget/plan.ods, needed 5 times
          before  Backup > Jan > Budget > plan.ods
                  4 folders, 5 names: 45 x 5 = 225
          after   [Jan - Budget - plan.ods]
                  1 folder, 4 names: 14 x 5 = 70

      Total effort
        before  2,465
        after     630
        saved   1,835 (74%)

      """
    expect run_command("drive wanted.csv") == CommandResult { stdout: expected }
  })
}

test "the report and the script are the same, whichever files are hard links" (
  workplace: Workplace,
  twins: List<(u8, u8)>,
) with scenarios {
  workplace.run(() => {
    commands = ["drive wanted.csv", "drive wanted.csv --script"]
    with_copies = commands.map(command => run_command(command))
    for (first, second) in twins.first_items(6) {
      (from, at) = (picked(sheets, first), picked(sheets, second))
      if from != at { make_change(:hard_link(from, at)) }
    }

    for position, command in commands { expect run_command(command) == with_copies[position] }
  })
}
