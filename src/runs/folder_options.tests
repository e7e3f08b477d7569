// --start, --in and --not-in.
import server/scenarios { CommandResult, run_command, write_file }
import ../main { refusal, with_drive, with_usual_drive }

const office: List<Text> = [
  "Finance/Budget/2027/Operating/Final/plan.ods",
  "Finance/Budget Old/2020/Signed/old.ods",
  "HR/Payroll/Tables/pay.ods",
  "Finance/Budget/memo.txt",
  "Finance/policy.txt",
  "Finance/forms.txt",
  "readme.txt",
]

test "a folder is reported once by its real path, with the top first" with scenarios {
  with_usual_drive(() => {
    write_file("drive/-old/notes", "")
    write_file("drive/hr/notes", "")
    report = run_command("drive wanted.csv --start hr --start HR --start . --start=-old").stdout
    expect report.lines()[2..7] == [
      "Routes may also start in the top folder",
      "Routes may also start in -old",
      "Routes may also start in HR",
      "Routes may also start in hr",
      "",
    ]

    expect report.contains("before  Finance > 2027 > Budget > plan.ods\n")
    others = "--start ./-old/ --start /here/drive --start /here/drive/HR --start HR/.. --start hr --start hr"
    expect run_command("drive wanted.csv {others}").stdout == report
  })
}

test "a folder that can't be used is refused, as it was typed" with scenarios {
  with_usual_drive(() => {
    write_file("drive2/notes", "")
    option = each("--start", "--in", "--not-in")
    for (typed, reason) in [
      ("./Finance//Budgte", "no such file or folder"),
      ("HR/leave.ods", "it isn't a folder"),
      ("../drive2", "it's outside the drive"),
      ("/here", "it's outside the drive"),
    ] {
      expect run_command("drive wanted.csv {option} {typed}")
        == refusal("{option} {typed}: {reason}")
    }

    expect run_command("drive wanted.csv {option} ''")
      == refusal("{option} \"\": no folder is named")
  })
}

test "a misspelled folder isn't ignored, and none can be both allowed and ruled out"
    with scenarios {
  with_drive(office, ["Finance/Budget/2027/Operating/Final/plan.ods,40"], () => {
    expect run_command("--not-in Finance/Budgte drive wanted.csv")
      == refusal("--not-in Finance/Budgte: no such file or folder")
    expect run_command("--in Finance/Budget --not-in ./Finance/Budget/ drive wanted.csv")
      == refusal("--not-in ./Finance/Budget/: it's also given as --in Finance/Budget")
  })
}

test "routes begin at the cheapest start, which may give a hidden file its only one"
    with scenarios {
  files: List<Text> = office + [".team/Drafts/draft.ods"]
  rows: List<Text> = [
    "Finance/Budget/2027/Operating/Final/plan.ods,40", "HR/Payroll/Tables/pay.ods,10",
    ".team/Drafts/draft.ods,2",
  ]
  with_drive(files, rows, () => {
    expected = """
      Surveyed 14 folders and 0 links in drive
      Opening a folder costs 10, and scanning a name costs 1.
      Routes may also start in .team
      Routes may also start in Finance/Budget

      Proposed shortcuts
        none

      Routes, with links in [brackets]
        Finance/Budget/2027/Operating/Final/plan.ods, needed 40 times
          before  from Finance/Budget: 2027 > Operating > Final > plan.ods
                  4 folders, 5 names: 45 x 40 = 1,800
          after   from Finance/Budget: 2027 > Operating > Final > plan.ods
                  4 folders, 5 names: 45 x 40 = 1,800
        HR/Payroll/Tables/pay.ods, needed 10 times
          before  HR > Payroll > Tables > pay.ods
                  4 folders, 6 names: 46 x 10 = 460
          after   HR > Payroll > Tables > pay.ods
                  4 folders, 6 names: 46 x 10 = 460
        .team/Drafts/draft.ods, needed 2 times
          before  from .team: Drafts > draft.ods
                  2 folders, 2 names: 22 x 2 = 44
          after   from .team: Drafts > draft.ods
                  2 folders, 2 names: 22 x 2 = 44

      Total effort
        before  2,304
        after   2,304
        saved       0

      """
    expect run_command(
      "-n 0 --start Finance/Budget --start .team --start HR/../Finance/Budget drive wanted.csv"
    ) == CommandResult { stdout: expected }
  })
}

test "no shortcut goes in or below a folder that's ruled out, even a start" with scenarios {
  rows: List<Text> = [
    "Finance/Budget/2027/Operating/Final/plan.ods,40", "HR/Payroll/Tables/pay.ods,10",
  ]
  with_drive(office, rows, () => {
    expected = """
      Surveyed 12 folders and 0 links in drive
      Opening a folder costs 10, and scanning a name costs 1.
      Routes may also start in Finance/Budget
      No shortcut goes in Finance

      Proposed shortcuts
        1. Shortcut to pay.ods
           in     the top folder
           to     HR/Payroll/Tables/pay.ods
           saves  320 (320 gained, less 0 for clutter)

      Routes, with links in [brackets]
        Finance/Budget/2027/Operating/Final/plan.ods, needed 40 times
          before  from Finance/Budget: 2027 > Operating > Final > plan.ods
                  4 folders, 5 names: 45 x 40 = 1,800
          after   from Finance/Budget: 2027 > Operating > Final > plan.ods
                  4 folders, 5 names: 45 x 40 = 1,800
        HR/Payroll/Tables/pay.ods, needed 10 times
          before  HR > Payroll > Tables > pay.ods
                  4 folders, 6 names: 46 x 10 = 460
          after   [Shortcut to pay.ods]
                  1 folder, 4 names: 14 x 10 = 140

      Total effort
        before  2,260
        after   1,940
        saved     320 (14%)

      """
    expect run_command("--start Finance/Budget --not-in Finance drive wanted.csv")
      == CommandResult { stdout: expected }
  })
}

test "a folder obeys the nearest option above it, and so does the script" with scenarios {
  with_usual_drive(() => {
    options = "--not-in Finance/2027/Budget --in Finance --not-in ."
    expect run_command("drive wanted.csv {options}").stdout.lines()[2..5] == [
      "Shortcuts may go in Finance",
      "No shortcut goes in the top folder",
      "No shortcut goes in Finance/2027/Budget",
    ]

    ending = """
      all_there=true
      is_real_folder Finance || gone Finance
      [ -f Finance/2027/Budget/plan.ods ] || gone Finance/2027/Budget/plan.ods
      $all_there || exit 1

      ln -sT -- 2027/Budget/plan.ods 'Finance/Shortcut to plan.ods'

      """
    expect run_command("drive wanted.csv --script {options}").stdout.ends_with(ending)
  })
}

test "a folder that --in names takes shortcuts that are off today's routes" with scenarios {
  rows: List<Text> = [
    "Finance/Budget/2027/Operating/Final/plan.ods,40",
    "Finance/Budget Old/2020/Signed/old.ods,3",
    "HR/Payroll/Tables/pay.ods,10",
  ]
  with_drive(office, rows, () => {
    expected = """
      Surveyed 12 folders and 0 links in drive
      Opening a folder costs 10, and scanning a name costs 1.
      Shortcuts may go in Finance/Budget

      Proposed shortcuts
        1. Shortcut to plan.ods
           in     Finance/Budget
           to     Finance/Budget/2027/Operating/Final/plan.ods
           saves  1,280 (1,280 gained, less 0 for clutter)
        2. Shortcut to old.ods
           in     Finance/Budget
           to     Finance/Budget Old/2020/Signed/old.ods
           saves  17 (57 gained, less 40 for clutter)

      Routes, with links in [brackets]
        Finance/Budget/2027/Operating/Final/plan.ods, needed 40 times
          before  Finance > Budget > 2027 > Operating > Final > plan.ods
                  6 folders, 12 names: 72 x 40 = 2,880
          after   Finance > Budget > [Shortcut to plan.ods]
                  3 folders, 11 names: 41 x 40 = 1,640
        Finance/Budget Old/2020/Signed/old.ods, needed 3 times
          before  Finance > Budget Old > 2020 > Signed > old.ods
                  5 folders, 10 names: 60 x 3 = 180
          after   Finance > Budget > [Shortcut to old.ods]
                  3 folders, 11 names: 41 x 3 = 123
        HR/Payroll/Tables/pay.ods, needed 10 times
          before  HR > Payroll > Tables > pay.ods
                  4 folders, 6 names: 46 x 10 = 460
          after   HR > Payroll > Tables > pay.ods
                  4 folders, 6 names: 46 x 10 = 460

      Total effort
        before  3,520
        after   2,223
        saved   1,297 (36%)

      """
    expect run_command("--in ./Finance/Budget/ drive wanted.csv")
      == CommandResult { stdout: expected }
  })
}

test "a folder that --in names gets no shortcuts if nobody can open it" with scenarios {
  with_usual_drive(() => {
    write_file("drive/.team/notes", "")
    alone = run_command("drive wanted.csv --in .team")
    expect alone.exit_code == 0 and alone.stdout.contains("shortcuts\n  none\n")
    expect run_command("drive wanted.csv --in .team --start .team").stdout
      .contains("after   from .team: [Shortcut to plan.ods]\n")
  })
}

test "a start that --in names serves files anywhere on the drive" with scenarios {
  rows: List<Text> = [
    "Finance/Budget/2027/Operating/Final/plan.ods,40", "HR/Payroll/Tables/pay.ods,10",
  ]
  with_drive(office, rows, () => {
    expected = """
      Surveyed 12 folders and 0 links in drive
      Opening a folder costs 10, and scanning a name costs 1.
      Routes may also start in Finance/Budget
      Shortcuts may go in Finance/Budget

      Proposed shortcuts
        1. Shortcut to plan.ods
           in     Finance/Budget
           to     Finance/Budget/2027/Operating/Final/plan.ods
           saves  1,280 (1,280 gained, less 0 for clutter)
        2. Shortcut to pay.ods
           in     Finance/Budget
           to     HR/Payroll/Tables/pay.ods
           saves  280 (320 gained, less 40 for clutter)

      Routes, with links in [brackets]
        Finance/Budget/2027/Operating/Final/plan.ods, needed 40 times
          before  from Finance/Budget: 2027 > Operating > Final > plan.ods
                  4 folders, 5 names: 45 x 40 = 1,800
          after   from Finance/Budget: [Shortcut to plan.ods]
                  1 folder, 4 names: 14 x 40 = 560
        HR/Payroll/Tables/pay.ods, needed 10 times
          before  HR > Payroll > Tables > pay.ods
                  4 folders, 6 names: 46 x 10 = 460
          after   from Finance/Budget: [Shortcut to pay.ods]
                  1 folder, 4 names: 14 x 10 = 140

      Total effort
        before  2,260
        after     700
        saved   1,560 (69%)

      """
    expect run_command("--start Finance/Budget --in Finance/Budget drive wanted.csv")
      == CommandResult { stdout: expected }
  })
}

test "the three options combine, each folder obeying the nearest" with scenarios {
  rows: List<Text> = [
    "Finance/Budget/2027/Operating/Final/plan.ods,40",
    "Finance/Budget Old/2020/Signed/old.ods,3",
  ]
  with_drive(office, rows, () => {
    expected = """
      Surveyed 12 folders and 0 links in drive
      Opening a folder costs 10, and scanning a name costs 1.
      Routes may also start in Finance/Budget
      Shortcuts may go in Finance
      Shortcuts may go in Finance/Budget/2027
      No shortcut goes in the top folder
      No shortcut goes in Finance/Budget

      Proposed shortcuts
        1. Shortcut to plan.ods
           in     Finance/Budget/2027
           to     Finance/Budget/2027/Operating/Final/plan.ods
           saves  840 (840 gained, less 0 for clutter)
        2. Shortcut to old.ods
           in     Finance
           to     Finance/Budget Old/2020/Signed/old.ods
           saves  96 (96 gained, less 0 for clutter)

      Routes, with links in [brackets]
        Finance/Budget/2027/Operating/Final/plan.ods, needed 40 times
          before  from Finance/Budget: 2027 > Operating > Final > plan.ods
                  4 folders, 5 names: 45 x 40 = 1,800
          after   from Finance/Budget: 2027 > [Shortcut to plan.ods]
                  2 folders, 4 names: 24 x 40 = 960
        Finance/Budget Old/2020/Signed/old.ods, needed 3 times
          before  Finance > Budget Old > 2020 > Signed > old.ods
                  5 folders, 10 names: 60 x 3 = 180
          after   Finance > [Shortcut to old.ods]
                  2 folders, 8 names: 28 x 3 = 84

      Total effort
        before  1,980
        after   1,044
        saved     936 (47%)

      """
    expect run_command(
      "--start Finance/Budget --in Finance/Budget/2027 --not-in Finance/Budget --in Finance --not-in . drive wanted.csv"
    ) == CommandResult { stdout: expected }
  })
}

test "two teams' shortcuts to each other's folders would make a loop, so only one is made"
    with scenarios {
  files: List<Text> = [
    "Finance/Divisions/Budget/a.ods", "Finance/Divisions/Budget/b.ods",
    "Finance/Divisions/Budget/c.ods", "HR/Divisions/Payroll/d.ods", "HR/Divisions/Payroll/e.ods",
    "HR/Divisions/Payroll/f.ods", "Finance/Divisions/Budget/Desk/readme.txt",
    "HR/Divisions/Payroll/Desk/readme.txt",
  ]
  rows: List<Text> = [
    "Finance/Divisions/Budget/a.ods,10", "Finance/Divisions/Budget/b.ods,10",
    "Finance/Divisions/Budget/c.ods,10", "HR/Divisions/Payroll/d.ods,6",
    "HR/Divisions/Payroll/e.ods,5", "HR/Divisions/Payroll/f.ods,4",
  ]
  with_drive(files, rows, () => {
    expected = """
      Surveyed 9 folders and 0 links in drive
      Opening a folder costs 10, and scanning a name costs 1.
      Routes may also start in Finance/Divisions/Budget/Desk
      Routes may also start in HR/Divisions/Payroll/Desk
      Shortcuts may go in Finance/Divisions/Budget/Desk
      Shortcuts may go in HR/Divisions/Payroll/Desk

      Proposed shortcuts
        1. Shortcut to Budget
           in     HR/Divisions/Payroll/Desk
           to     Finance/Divisions/Budget
           saves  660 (660 gained, less 0 for clutter)
        2. Shortcut to d.ods
           in     Finance/Divisions/Budget/Desk
           to     HR/Divisions/Payroll/d.ods
           saves  216 (216 gained, less 0 for clutter)

      Routes, with links in [brackets]
        Finance/Divisions/Budget/a.ods, needed 10 times
          before  Finance > Divisions > Budget > a.ods
                  4 folders, 8 names: 48 x 10 = 480
          after   from HR/Divisions/Payroll/Desk: [Shortcut to Budget] > a.ods
                  2 folders, 6 names: 26 x 10 = 260
        Finance/Divisions/Budget/b.ods, needed 10 times
          before  Finance > Divisions > Budget > b.ods
                  4 folders, 8 names: 48 x 10 = 480
          after   from HR/Divisions/Payroll/Desk: [Shortcut to Budget] > b.ods
                  2 folders, 6 names: 26 x 10 = 260
        Finance/Divisions/Budget/c.ods, needed 10 times
          before  Finance > Divisions > Budget > c.ods
                  4 folders, 8 names: 48 x 10 = 480
          after   from HR/Divisions/Payroll/Desk: [Shortcut to Budget] > c.ods
                  2 folders, 6 names: 26 x 10 = 260
        HR/Divisions/Payroll/d.ods, needed 6 times
          before  HR > Divisions > Payroll > d.ods
                  4 folders, 8 names: 48 x 6 = 288
          after   from Finance/Divisions/Budget/Desk: [Shortcut to d.ods]
                  1 folder, 2 names: 12 x 6 = 72
        HR/Divisions/Payroll/e.ods, needed 5 times
          before  HR > Divisions > Payroll > e.ods
                  4 folders, 8 names: 48 x 5 = 240
          after   HR > Divisions > Payroll > e.ods
                  4 folders, 8 names: 48 x 5 = 240
        HR/Divisions/Payroll/f.ods, needed 4 times
          before  HR > Divisions > Payroll > f.ods
                  4 folders, 8 names: 48 x 4 = 192
          after   HR > Divisions > Payroll > f.ods
                  4 folders, 8 names: 48 x 4 = 192

      Total effort
        before  2,160
        after   1,284
        saved     876 (40%)

      """
    expect run_command(
      "-n 2 --start Finance/Divisions/Budget/Desk --start HR/Divisions/Payroll/Desk --in Finance/Divisions/Budget/Desk --in HR/Divisions/Payroll/Desk drive wanted.csv"
    ) == CommandResult { stdout: expected }
  })
}
