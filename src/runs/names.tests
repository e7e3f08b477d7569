// What the shortcuts are called.
import server/scenarios { CommandResult, run_command }
import ../main { files_in, with_drive }

test "shortcuts to files of the same name are told apart, and the others keep their names"
    with scenarios {
  rows: List<Text> = [
    "Finance/Operating/Departments/Police/Worksheet.xlsx,60",
    "Finance/Operating/Departments/Fire/Worksheet.xlsx,45", "Finance/Capital/Current/CIP.xlsx,30",
  ]
  with_drive(files_in(rows), rows, () => {
    expected = """
      Surveyed 8 folders and 0 links in drive
      Opening a folder costs 10, and scanning a name costs 1.

      Proposed shortcuts
        1. Police - Worksheet.xlsx
           in     the top folder
           to     Finance/Operating/Departments/Police/Worksheet.xlsx
           saves  2,625 (2,700 gained, less 75 for clutter)
        2. Fire - Worksheet.xlsx
           in     the top folder
           to     Finance/Operating/Departments/Fire/Worksheet.xlsx
           saves  1,935 (2,025 gained, less 90 for clutter)
        3. Shortcut to CIP.xlsx
           in     the top folder
           to     Finance/Capital/Current/CIP.xlsx
           saves  885 (990 gained, less 105 for clutter)

      Routes, with links in [brackets]
        Finance/Operating/Departments/Police/Worksheet.xlsx, needed 60 times
          before  Finance > Operating > Departments > Police > Worksheet.xlsx
                  5 folders, 7 names: 57 x 60 = 3,420
          after   [Police - Worksheet.xlsx]
                  1 folder, 4 names: 14 x 60 = 840
        Finance/Operating/Departments/Fire/Worksheet.xlsx, needed 45 times
          before  Finance > Operating > Departments > Fire > Worksheet.xlsx
                  5 folders, 7 names: 57 x 45 = 2,565
          after   [Fire - Worksheet.xlsx]
                  1 folder, 4 names: 14 x 45 = 630
        Finance/Capital/Current/CIP.xlsx, needed 30 times
          before  Finance > Capital > Current > CIP.xlsx
                  4 folders, 5 names: 45 x 30 = 1,350
          after   [Shortcut to CIP.xlsx]
                  1 folder, 4 names: 14 x 30 = 420

      Total effort
        before  7,335
        after   1,890
        saved   5,445 (74%)

      """
    expect run_command("drive wanted.csv") == CommandResult { stdout: expected }
  })
}

test "shortcuts to folders of the same name are told apart" with scenarios {
  rows: List<Text> = [
    "Finance/Cycles/FY2027/Operating/Departments/Police.xlsx,40",
    "Finance/Cycles/FY2027/Operating/Departments/Fire.xlsx,30",
    "Finance/Cycles/FY2027/Operating/Departments/Parks.xlsx,30",
    "Finance/Cycles/FY2027/Operating/Departments/Library.xlsx,20",
    "Finance/Cycles/FY2026/Operating/Departments/Police.xlsx,28",
    "Finance/Cycles/FY2026/Operating/Departments/Fire.xlsx,21",
    "Finance/Cycles/FY2026/Operating/Departments/Parks.xlsx,21",
    "Finance/Cycles/FY2026/Operating/Departments/Library.xlsx,14",
  ]
  with_drive(files_in(rows), rows, () => {
    expected = """
      Surveyed 9 folders and 0 links in drive
      Opening a folder costs 10, and scanning a name costs 1.

      Proposed shortcuts
        1. FY2027 - Operating - Departments
           in     the top folder
           to     Finance/Cycles/FY2027/Operating/Departments
           saves  5,196 (5,280 gained, less 84 for clutter)
        2. FY2026 - Operating - Departments
           in     the top folder
           to     Finance/Cycles/FY2026/Operating/Departments
           saves  3,576 (3,696 gained, less 120 for clutter)

      Routes, with links in [brackets]
        Finance/Cycles/FY2027/Operating/Departments/Police.xlsx, needed 40 times
          before  Finance > Cycles > FY2027 > Operating > Departments > Police.xlsx
                  6 folders, 10 names: 70 x 40 = 2,800
          after   [FY2027 - Operating - Departments] > Police.xlsx
                  2 folders, 7 names: 27 x 40 = 1,080
        Finance/Cycles/FY2027/Operating/Departments/Fire.xlsx, needed 30 times
          before  Finance > Cycles > FY2027 > Operating > Departments > Fire.xlsx
                  6 folders, 10 names: 70 x 30 = 2,100
          after   [FY2027 - Operating - Departments] > Fire.xlsx
                  2 folders, 7 names: 27 x 30 = 810
        Finance/Cycles/FY2027/Operating/Departments/Parks.xlsx, needed 30 times
          before  Finance > Cycles > FY2027 > Operating > Departments > Parks.xlsx
                  6 folders, 10 names: 70 x 30 = 2,100
          after   [FY2027 - Operating - Departments] > Parks.xlsx
                  2 folders, 7 names: 27 x 30 = 810
        Finance/Cycles/FY2027/Operating/Departments/Library.xlsx, needed 20 times
          before  Finance > Cycles > FY2027 > Operating > Departments > Library.xlsx
                  6 folders, 10 names: 70 x 20 = 1,400
          after   [FY2027 - Operating - Departments] > Library.xlsx
                  2 folders, 7 names: 27 x 20 = 540
        Finance/Cycles/FY2026/Operating/Departments/Police.xlsx, needed 28 times
          before  Finance > Cycles > FY2026 > Operating > Departments > Police.xlsx
                  6 folders, 10 names: 70 x 28 = 1,960
          after   [FY2026 - Operating - Departments] > Police.xlsx
                  2 folders, 7 names: 27 x 28 = 756
        Finance/Cycles/FY2026/Operating/Departments/Fire.xlsx, needed 21 times
          before  Finance > Cycles > FY2026 > Operating > Departments > Fire.xlsx
                  6 folders, 10 names: 70 x 21 = 1,470
          after   [FY2026 - Operating - Departments] > Fire.xlsx
                  2 folders, 7 names: 27 x 21 = 567
        Finance/Cycles/FY2026/Operating/Departments/Parks.xlsx, needed 21 times
          before  Finance > Cycles > FY2026 > Operating > Departments > Parks.xlsx
                  6 folders, 10 names: 70 x 21 = 1,470
          after   [FY2026 - Operating - Departments] > Parks.xlsx
                  2 folders, 7 names: 27 x 21 = 567
        Finance/Cycles/FY2026/Operating/Departments/Library.xlsx, needed 14 times
          before  Finance > Cycles > FY2026 > Operating > Departments > Library.xlsx
                  6 folders, 10 names: 70 x 14 = 980
          after   [FY2026 - Operating - Departments] > Library.xlsx
                  2 folders, 7 names: 27 x 14 = 378

      Total effort
        before  14,280
        after    5,508
        saved    8,772 (61%)

      """
    expect run_command("-n 2 drive wanted.csv") == CommandResult { stdout: expected }
  })
}

test "a shortcut is called by only as much of its target's path as it needs" with scenarios {
  rows: List<Text> = [
    "Budget/2027/Fire/plan.ods,50", "Budget/2026/Fire/plan.ods,40",
    "Budget/2027/Police/plan.ods,30",
  ]
  with_drive(files_in(rows), rows, () => {
    expected = """
      Surveyed 7 folders and 0 links in drive
      Opening a folder costs 10, and scanning a name costs 1.

      Proposed shortcuts
        1. 2027 - Fire - plan.ods
           in     the top folder
           to     Budget/2027/Fire/plan.ods
           saves  1,630 (1,700 gained, less 70 for clutter)
        2. 2026 - Fire - plan.ods
           in     the top folder
           to     Budget/2026/Fire/plan.ods
           saves  1,240 (1,320 gained, less 80 for clutter)
        3. Police - plan.ods
           in     the top folder
           to     Budget/2027/Police/plan.ods
           saves  930 (1,020 gained, less 90 for clutter)

      Routes, with links in [brackets]
        Budget/2027/Fire/plan.ods, needed 50 times
          before  Budget > 2027 > Fire > plan.ods
                  4 folders, 6 names: 46 x 50 = 2,300
          after   [2027 - Fire - plan.ods]
                  1 folder, 4 names: 14 x 50 = 700
        Budget/2026/Fire/plan.ods, needed 40 times
          before  Budget > 2026 > Fire > plan.ods
                  4 folders, 5 names: 45 x 40 = 1,800
          after   [2026 - Fire - plan.ods]
                  1 folder, 4 names: 14 x 40 = 560
        Budget/2027/Police/plan.ods, needed 30 times
          before  Budget > 2027 > Police > plan.ods
                  4 folders, 6 names: 46 x 30 = 1,380
          after   [Police - plan.ods]
                  1 folder, 4 names: 14 x 30 = 420

      Total effort
        before  5,480
        after   1,680
        saved   3,800 (69%)

      """
    expect run_command("drive wanted.csv") == CommandResult { stdout: expected }
  })
}

test "a shortcut is called by its target's whole path if another target's ends with it"
    with scenarios {
  rows: List<Text> = ["Archive/Budget/Final/plan.ods,50", "Budget/Final/plan.ods,40"]
  with_drive(files_in(rows), rows, () => {
    expected = """
      Surveyed 6 folders and 0 links in drive
      Opening a folder costs 10, and scanning a name costs 1.

      Proposed shortcuts
        1. Archive - Budget - Final - plan.ods
           in     the top folder
           to     Archive/Budget/Final/plan.ods
           saves  1,560 (1,600 gained, less 40 for clutter)
        2. Budget - Final - plan.ods
           in     the top folder
           to     Budget/Final/plan.ods
           saves  790 (840 gained, less 50 for clutter)

      Routes, with links in [brackets]
        Archive/Budget/Final/plan.ods, needed 50 times
          before  Archive > Budget > Final > plan.ods
                  4 folders, 5 names: 45 x 50 = 2,250
          after   [Archive - Budget - Final - plan.ods]
                  1 folder, 4 names: 14 x 50 = 700
        Budget/Final/plan.ods, needed 40 times
          before  Budget > Final > plan.ods
                  3 folders, 4 names: 34 x 40 = 1,360
          after   [Budget - Final - plan.ods]
                  1 folder, 4 names: 14 x 40 = 560

      Total effort
        before  3,610
        after   1,260
        saved   2,350 (65%)

      """
    expect run_command("drive wanted.csv") == CommandResult { stdout: expected }
  })
}

test "paths are compared without regard to case, and spelled as they are" with scenarios {
  rows: List<Text> = ["Budget/North/Final/Plan.ods,50", "Budget/South/final/plan.ods,40"]
  with_drive(files_in(rows), rows, () => {
    expected = """
      Surveyed 6 folders and 0 links in drive
      Opening a folder costs 10, and scanning a name costs 1.

      Proposed shortcuts
        1. North - Final - Plan.ods
           in     the top folder
           to     Budget/North/Final/Plan.ods
           saves  1,610 (1,650 gained, less 40 for clutter)
        2. South - final - plan.ods
           in     the top folder
           to     Budget/South/final/plan.ods
           saves  1,270 (1,320 gained, less 50 for clutter)

      Routes, with links in [brackets]
        Budget/North/Final/Plan.ods, needed 50 times
          before  Budget > North > Final > Plan.ods
                  4 folders, 5 names: 45 x 50 = 2,250
          after   [North - Final - Plan.ods]
                  1 folder, 3 names: 13 x 50 = 650
        Budget/South/final/plan.ods, needed 40 times
          before  Budget > South > final > plan.ods
                  4 folders, 5 names: 45 x 40 = 1,800
          after   [South - final - plan.ods]
                  1 folder, 3 names: 13 x 40 = 520

      Total effort
        before  4,050
        after   1,170
        saved   2,880 (71%)

      """
    expect run_command("drive wanted.csv") == CommandResult { stdout: expected }
  })
}

test "shortcuts in different folders may have the same name" with scenarios {
  rows: List<Text> = [
    "Fire/Budget/Drafts/Current/plan.ods,50", "Police/Budget/Drafts/Current/plan.ods,40",
  ]
  with_drive(files_in(rows) + ["Police/roster.ods"], rows, () => {
    expected = """
      Surveyed 9 folders and 0 links in drive
      Opening a folder costs 10, and scanning a name costs 1.
      Shortcuts may go in Fire
      Shortcuts may go in Police

      Proposed shortcuts
        1. Shortcut to plan.ods
           in     Fire
           to     Fire/Budget/Drafts/Current/plan.ods
           saves  1,600 (1,600 gained, less 0 for clutter)
        2. Shortcut to plan.ods
           in     Police
           to     Police/Budget/Drafts/Current/plan.ods
           saves  1,280 (1,280 gained, less 0 for clutter)

      Routes, with links in [brackets]
        Fire/Budget/Drafts/Current/plan.ods, needed 50 times
          before  Fire > Budget > Drafts > Current > plan.ods
                  5 folders, 6 names: 56 x 50 = 2,800
          after   Fire > [Shortcut to plan.ods]
                  2 folders, 4 names: 24 x 50 = 1,200
        Police/Budget/Drafts/Current/plan.ods, needed 40 times
          before  Police > Budget > Drafts > Current > plan.ods
                  5 folders, 7 names: 57 x 40 = 2,280
          after   Police > [Shortcut to plan.ods]
                  2 folders, 5 names: 25 x 40 = 1,000

      Total effort
        before  5,080
        after   2,200
        saved   2,880 (56%)

      """
    expect run_command("--in Fire --in Police drive wanted.csv")
      == CommandResult { stdout: expected }
  })
}

test "only the shortcut whose path's name is taken falls back on Shortcut to NAME" with scenarios {
  rows: List<Text> = [
    "Finance/Operating/Departments/Police/Worksheet.xlsx,60",
    "Finance/Operating/Departments/Fire/Worksheet.xlsx,45",
  ]
  with_drive(files_in(rows) + ["FIRE - worksheet.xlsx"], rows, () => {
    expected = """
      Surveyed 6 folders and 0 links in drive
      Opening a folder costs 10, and scanning a name costs 1.

      Proposed shortcuts
        1. Police - Worksheet.xlsx
           in     the top folder
           to     Finance/Operating/Departments/Police/Worksheet.xlsx
           saves  2,595 (2,640 gained, less 45 for clutter)
        2. Shortcut to Worksheet.xlsx
           in     the top folder
           to     Finance/Operating/Departments/Fire/Worksheet.xlsx
           saves  1,920 (1,980 gained, less 60 for clutter)

      Routes, with links in [brackets]
        Finance/Operating/Departments/Police/Worksheet.xlsx, needed 60 times
          before  Finance > Operating > Departments > Police > Worksheet.xlsx
                  5 folders, 7 names: 57 x 60 = 3,420
          after   [Police - Worksheet.xlsx]
                  1 folder, 4 names: 14 x 60 = 840
        Finance/Operating/Departments/Fire/Worksheet.xlsx, needed 45 times
          before  Finance > Operating > Departments > Fire > Worksheet.xlsx
                  5 folders, 7 names: 57 x 45 = 2,565
          after   [Shortcut to Worksheet.xlsx]
                  1 folder, 4 names: 14 x 45 = 630

      Total effort
        before  5,985
        after   1,470
        saved   4,515 (75%)

      """
    expect run_command("drive wanted.csv") == CommandResult { stdout: expected }
  })
}

test "a shortcut whose path's name is too long falls back on Shortcut to NAME" with scenarios {
  grants = "Grants {"a".repeat(130)}"
  awards = "Awards {"b".repeat(130)}"
  rows: List<Text> = ["{grants}/{awards}/plan.ods,50", "Loans/{awards}/plan.ods,40"]
  with_drive(files_in(rows), rows, () => {
    expected = """
      Surveyed 5 folders and 0 links in drive
      Opening a folder costs 10, and scanning a name costs 1.

      Proposed shortcuts
        1. Shortcut to plan.ods
           in     the top folder
           to     {grants}/{awards}/plan.ods
           saves  1,010 (1,050 gained, less 40 for clutter)
        2. Loans - {awards} - plan.ods
           in     the top folder
           to     Loans/{awards}/plan.ods
           saves  790 (840 gained, less 50 for clutter)

      Routes, with links in [brackets]
        {grants}/{awards}/plan.ods, needed 50 times
          before  {grants} > {awards} > plan.ods
                  3 folders, 4 names: 34 x 50 = 1,700
          after   [Shortcut to plan.ods]
                  1 folder, 4 names: 14 x 50 = 700
        Loans/{awards}/plan.ods, needed 40 times
          before  Loans > {awards} > plan.ods
                  3 folders, 4 names: 34 x 40 = 1,360
          after   [Loans - {awards} - plan.ods]
                  1 folder, 4 names: 14 x 40 = 560

      Total effort
        before  3,060
        after   1,260
        saved   1,800 (58%)

      """
    expect run_command("drive wanted.csv") == CommandResult { stdout: expected }
  })
}

test "a shortcut's name starts with a dot only if people see such names" with scenarios {
  files: List<Text> = [".team/a/b/plan.ods", "Fire/a/b/plan.ods"]
  with_drive(files, files.map(file => "{file},10"), () => {
    command = "drive wanted.csv --start .team --in . --not-in .team"
    plain = run_command(command).stdout
    expect plain.contains("after   [Shortcut to plan.ods]\n")
    expect plain.contains("after   [Fire - a - b - plan.ods]\n")
    expect run_command("{command} --hidden").stdout.contains("after   [.team - a - b - plan.ods]\n")
  })
}

test "a shortcut gets a number if its name is taken in another case" with scenarios {
  files: List<Text> = ["Budget/2027/Fire/plan.ods", "SHORTCUT TO PLAN.ODS"]
  rows: List<Text> = ["Budget/2027/Fire/plan.ods,30"]
  with_drive(files, rows, () => {
    expected = """
      Surveyed 4 folders and 0 links in drive
      Opening a folder costs 10, and scanning a name costs 1.

      Proposed shortcuts
        1. Shortcut 2 to plan.ods
           in     the top folder
           to     Budget/2027/Fire/plan.ods
           saves  960 (960 gained, less 0 for clutter)

      Routes, with links in [brackets]
        Budget/2027/Fire/plan.ods, needed 30 times
          before  Budget > 2027 > Fire > plan.ods
                  4 folders, 5 names: 45 x 30 = 1,350
          after   [Shortcut 2 to plan.ods]
                  1 folder, 3 names: 13 x 30 = 390

      Total effort
        before  1,350
        after     390
        saved     960 (71%)

      """
    expect run_command("drive wanted.csv") == CommandResult { stdout: expected }
  })
}
