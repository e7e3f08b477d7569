// The list of wanted files, and input that can't be used.
import server/scenarios { CommandResult, run_command }
import ../main { refusal, with_drive, with_usual_drive }

test "a wanted file that can't be priced is named, and the exit code says so" with scenarios {
  with_usual_drive(() => {
    result = run_command("drive -", input: "file,frequency\nHR/leave.ods,2\nHR/gone.ods,9\n")
    expect result.exit_code == 1 and result.stdout.contains("before  46\n")
    expect result.stdout.ends_with("in the totals\n  HR/gone.ods: no such file or folder\n")
    expect result.stderr == "shortcuts: 1 wanted file couldn't be priced\n"
  })
}

test "input that can't be used is refused" with scenarios {
  with_usual_drive(() => {
    expect run_command("x wanted.csv")
      == refusal(`can't read the drive: "x": no such file or folder`)
    expect run_command("drive x")
      == refusal(`can't read the wanted list: "x": no such file or folder`)
    expect run_command("drive -", input: "file\n")
      == refusal("in the wanted list, the first line has no column called frequency")
    expect run_command("drive wanted.csv --name-cost -1").exit_code == 2
  })
}

test "each wanted file that's left out has its own reason" with scenarios {
  files: List<Text> = [
    "Finance/2027/plan.ods", "Finance/.lock", "Finance/.drafts/Fire/draft.ods", "HR/leave.ods",
  ]
  rows: List<Text> = [
    "Finance/2027/plan.ods,20", "Finance/2026/plan.ods,4", "HR,2",
    "Finance/.drafts/Fire/draft.ods,7",
  ]
  with_drive(files, rows, () => {
    stdout = """
      Surveyed 6 folders and 0 links in drive
      Opening a folder costs 10, and scanning a name costs 1.

      Proposed shortcuts
        1. Shortcut to plan.ods
           in     the top folder
           to     Finance/2027/plan.ods
           saves  420 (420 gained, less 0 for clutter)

      Routes, with links in [brackets]
        Finance/2027/plan.ods, needed 20 times
          before  Finance > 2027 > plan.ods
                  3 folders, 4 names: 34 x 20 = 680
          after   [Shortcut to plan.ods]
                  1 folder, 3 names: 13 x 20 = 260

      Total effort
        before  680
        after   260
        saved   420 (61%)

      Wanted files that aren't in the totals
        Finance/2026/plan.ods: no such file or folder
        HR: it isn't a regular file
        Finance/.drafts/Fire/draft.ods: no route leads to it from the top

      """
    stderr = "shortcuts: 3 wanted files couldn't be priced\n"
    expect run_command("drive wanted.csv") == CommandResult { exit_code: 1, stdout, stderr }
  })
}

test "a spreadsheet's list can be given on standard input" with scenarios {
  files: List<Text> = [
    "Finance/2027/Fees, final.ods",
    "HR/Payroll/Tables/pay.ods",
    "HR/Forms/leave.ods",
  ]
  lines: List<Text> = [
    "Owner,FREQUENCY,File",
    `Budget,6,"Finance/2027/Fees, final.ods"`,
    ",,",
    "Payroll,8,HR/Payroll/Tables/pay.ods",
    `Audit,9,"./Finance//2027/Fees, final.ods"`,
    "Payroll,0,HR/Forms/leave.ods",
  ]
  input = "{lines.join("\r\n")}\r\n"
  with_drive(files, [], () => {
    expected = """
      Surveyed 7 folders and 0 links in drive
      Opening a folder costs 10, and scanning a name costs 1.

      Proposed shortcuts
        1. Shortcut to Fees, final.ods
           in     the top folder
           to     Finance/2027/Fees, final.ods
           saves  307 (315 gained, less 8 for clutter)

      Routes, with links in [brackets]
        Finance/2027/Fees, final.ods, needed 6 times
          before  Finance > 2027 > Fees, final.ods
                  3 folders, 4 names: 34 x 6 = 204
          after   [Shortcut to Fees, final.ods]
                  1 folder, 3 names: 13 x 6 = 78
        HR/Payroll/Tables/pay.ods, needed 8 times
          before  HR > Payroll > Tables > pay.ods
                  4 folders, 6 names: 46 x 8 = 368
          after   HR > Payroll > Tables > pay.ods
                  4 folders, 7 names: 47 x 8 = 376
        ./Finance//2027/Fees, final.ods, needed 9 times
          before  Finance > 2027 > Fees, final.ods
                  3 folders, 4 names: 34 x 9 = 306
          after   [Shortcut to Fees, final.ods]
                  1 folder, 3 names: 13 x 9 = 117
        HR/Forms/leave.ods, needed 0 times
          before  HR > Forms > leave.ods
                  3 folders, 5 names: 35 x 0 = 0
          after   HR > Forms > leave.ods
                  3 folders, 6 names: 36 x 0 = 0

      Total effort
        before  878
        after   571
        saved   307 (34%)

      """
    expect run_command("-n 1 drive -", input: input) == CommandResult { stdout: expected }
  })
}

test "an empty list gets a report with no routes" with scenarios {
  with_drive(["HR/leave.ods"], [], () => {
    expected = """
      Surveyed 2 folders and 0 links in drive
      Opening a folder costs 10, and scanning a name costs 1.

      Proposed shortcuts
        none

      Total effort
        before  0
        after   0
        saved   0

      """
    expect run_command("drive wanted.csv") == CommandResult { stdout: expected }
  })
}

test "a frequency that isn't a number is refused, with its line" with scenarios {
  with_drive(["HR/leave.ods"], ["HR/leave.ods,daily"], () => {
    expect run_command("drive wanted.csv")
      == refusal("in the wanted list, line 2: a frequency is a whole number from 0 to 4294967295")
  })
}
