// These tests run the real main on a simulated machine.
import file_details
import sim
import system { FakeDisk }
import unix { FileControl, FileInfo }
import server/scenarios { CommandResult, main_host, run_command, start_command, write_file }
import ./drives

// Runs the scene beside a folder called drive, which holds `files`, and wanted.csv.
fn with_drive(files: [Text], rows: [Text], scene: fn()) {
  scenarios.run(main, autostart: false, () => {
    write_file("wanted.csv", list_of(rows))
    for file in files { write_file("drive/{file}", "") }
    scene()
  })
}

fn list_of(rows: [Text]) -> Text { "file,frequency\n{rows.map(row => "{row}\n").join("")}" }

const usual_rows: List<Text> = ["Finance/2027/Budget/plan.ods,40", "HR/leave.ods,1"]

// A much-used file lies below a crowded folder, and a rarely used one is near the top.
fn with_usual_drive(scene: fn()) {
  with_drive(files_in(usual_rows) + List.filled_by(20, n => "Finance/memo {n}"), usual_rows, scene)
}

fn files_in(rows: [Text]) -> List<Text> { rows.map(row => Text(row.cut_last(',').0)) }

test "the whole report" with scenarios {
  with_usual_drive(() => {
    expected = """
      Surveyed 5 folders and 0 links in drive
      Opening a folder costs 10, and scanning a name costs 1.

      Proposed shortcuts
        1. Shortcut to plan.ods
           in     the top folder
           to     Finance/2027/Budget/plan.ods
           saves  2,079 (2,080 gained, less 1 for clutter)

      Routes, with links in [brackets]
        Finance/2027/Budget/plan.ods, needed 40 times
          before  Finance > 2027 > Budget > plan.ods
                  4 folders, 25 names: 65 x 40 = 2,600
          after   [Shortcut to plan.ods]
                  1 folder, 3 names: 13 x 40 = 520
        HR/leave.ods, needed 1 time
          before  HR > leave.ods
                  2 folders, 3 names: 23 x 1 = 23
          after   HR > leave.ods
                  2 folders, 4 names: 24 x 1 = 24

      Total effort
        before  2,623
        after     544
        saved   2,079 (79%)

      """
    expect run_command("drive wanted.csv") == CommandResult { stdout: expected }
    expect run_command("drive -", input: list_of(usual_rows)) == CommandResult { stdout: expected }
  })
}

test "the report names the drive as it was typed, and the script by its real path" with scenarios {
  with_usual_drive(() => {
    for typed in ["drive/", "./drive", "drive//HR/..", "/here/drive"] {
      expect run_command("{typed} wanted.csv").stdout
        .starts_with("Surveyed 5 folders and 0 links in {typed}\n")
      expect run_command("{typed} wanted.csv --script").stdout
        .contains("\ncd /here/drive || exit 1\n")
    }
  })
}

test "the script makes the same shortcuts" with scenarios {
  with_usual_drive(() => {
    expected = """
      #!/bin/sh
      set -e
      cd /here/drive || exit 1

      gone() \{
        printf '%s is gone, so no shortcut was made\\n' "$1" >&2
        all_there=false
      }

      is_real_folder() \{
        rest=./$1
        while [ -d "$rest" ] && [ ! -L "$rest" ] && [ "$rest" != . ]; do rest=$\{rest%/*}; done
        [ "$rest" = . ]
      }

      all_there=true
      [ -f Finance/2027/Budget/plan.ods ] || gone Finance/2027/Budget/plan.ods
      $all_there || exit 1

      ln -sT -- Finance/2027/Budget/plan.ods 'Shortcut to plan.ods'

      """
    expect run_command("drive wanted.csv --script") == CommandResult { stdout: expected }
  })
}

test "the user sets the prices" with scenarios {
  with_usual_drive(() => {
    result = run_command("drive wanted.csv --folder-cost 3 --name-cost 2")
    expect result.stdout.contains("4 folders, 25 names: 62 x 40 = 2,480\n")
  })
}

test "names that start with a dot are scanned and browsed through only with --hidden"
    with scenarios {
  with_usual_drive(() => {
    write_file("drive/HR/.drafts/pay.ods", "")
    rows = "file,frequency\nHR/leave.ods,1\nHR/.drafts/pay.ods,1\n"
    plain = run_command("drive - -n 0", input: rows)
    expect plain.exit_code == 1 and plain.stdout.contains("2 folders, 3 names: 23 x 1 = 23\n")
    expect plain.stdout.ends_with("HR/.drafts/pay.ods: no route leads to it from the top\n")

    shown = run_command("drive - -n 0 --hidden", input: rows)
    expect shown.exit_code == 0 and shown.stdout.contains("2 folders, 4 names: 24 x 1 = 24\n")
    expect shown.stdout.contains("before  HR > .drafts > pay.ods\n")
  })
}

test "a shortcut below the top is reported and made in its own folder" with scenarios {
  with_usual_drive(() => {
    write_file("drive/busy.ods", "")
    rows = "file,frequency\nbusy.ods,100\nFinance/2027/Budget/plan.ods,1\n"
    proposal = """
      1. Shortcut to plan.ods
           in     Finance
           to     Finance/2027/Budget/plan.ods
           saves  21 (21 gained, less 0 for clutter)

      """
    expect run_command("drive -", input: rows).stdout.contains(proposal)
    expect run_command("drive - --script", input: rows).stdout
      .ends_with("ln -sT -- 2027/Budget/plan.ods 'Finance/Shortcut to plan.ods'\n")
  })
}

test "five shortcuts are proposed unless the user asks for another number" with scenarios {
  with_usual_drive(() => {
    files = List.filled_by(7, n => "Finance/{n}/a/b/sheet {n}")
    for file in files { write_file("drive/{file}", "") }
    rows = list_of(files.map(file => "{file},1"))
    expect run_command("drive -", input: rows).stdout.count("     saves  ") == 5
    expect run_command("drive - -n 6", input: rows).stdout.count("     saves  ") == 6
  })
}

test "with no shortcuts allowed, or nothing wanted, nothing is saved" with scenarios {
  with_usual_drive(() => {
    limited = run_command("drive wanted.csv -n 0").stdout
    expect limited.contains("shortcuts\n  none\n") and limited.ends_with("2,623\n  saved       0\n")
    empty = run_command("drive -", input: "file,frequency\n")
    expect empty.exit_code == 0 and empty.stdout.ends_with("before  0\n  after   0\n  saved   0\n")
  })
}

test "a wanted file that can't be priced is named, and the exit code says so" with scenarios {
  with_usual_drive(() => {
    result = run_command("drive -", input: "file,frequency\nHR/leave.ods,2\nHR/gone.ods,9\n")
    expect result.exit_code == 1 and result.stdout.contains("before  46\n")
    expect result.stdout.ends_with("in the totals\n  HR/gone.ods: no such file or folder\n")
    expect result.stderr == "shortcuts: 1 wanted file couldn't be priced\n"
  })
}

test "no shortcut leads to what can't be read" with scenarios {
  with_usual_drive(() => {
    write_file("drive/Finance/2027/Budget/actuals.ods", "")
    write_file("drive/Finance/2027/Budget/salaries/ann.ods", "")
    more: List<Text> = [
      "Finance/2027/Budget/actuals.ods,40", "Finance/2027/Budget/salaries/ann.ods,1",
    ]
    rows = list_of(usual_rows + more)
    expect run_command("drive - -n 1", input: rows).stdout.contains("1. Shortcut to Budget\n")

    main_host().edit_disk(disk => {
      disk.denied = ["drive/Finance/2027/Budget/plan.ods", "drive/Finance/2027/Budget/salaries"]
    })

    result = run_command("drive - -n 1", input: rows)
    expect result.exit_code == 1 and result.stdout.contains("1. Shortcut to actuals.ods\n")

    // This disk even refuses to say what kind of thing plan.ods is, so it isn't surveyed either.
    ending = """
      Wanted files that aren't in the totals
        Finance/2027/Budget/plan.ods: access is denied
        Finance/2027/Budget/salaries/ann.ods: access is denied

      Not surveyed, so no shortcut goes to a folder that leads here
        Finance/2027/Budget/plan.ods: access is denied
        Finance/2027/Budget/salaries: access is denied

      """
    expect result.stdout.ends_with(ending)
  })
}

test "a hidden folder that can't be read could hide a loop too" with scenarios {
  with_usual_drive(() => {
    write_file("drive/Finance/2027/Budget/actuals.ods", "")
    write_file("drive/Finance/2027/Budget/.private/notes", "")
    rows = list_of(usual_rows + ["Finance/2027/Budget/actuals.ods,39"])
    expect run_command("drive - -n 1", input: rows).stdout.contains("1. Shortcut to Budget\n")

    main_host().edit_disk(disk => { disk.denied = ["drive/Finance/2027/Budget/.private"] })
    report = run_command("drive - -n 1", input: rows).stdout
    expect report.starts_with("Surveyed 5 folders") and report.contains("1. Shortcut to plan.ods\n")
    expect report.ends_with("leads here\n  Finance/2027/Budget/.private: access is denied\n")
  })
}

test "a name can't forge a line of the report or steer the terminal" with scenarios {
  with_usual_drive(() => {
    write_file("drive/a\nb\u{1b}[2J", "")
    result = run_command("drive -", input: "file,frequency\n\"a\nb\u{1b}[2J\",1\n")
    expect result.stdout.contains("before  a\u{fffd}b\u{fffd}[2J\n")
  })
}

fn refusal(message: Str) -> CommandResult {
  CommandResult { exit_code: 2, stderr: "shortcuts: {message}\n" }
}

test "input that can't be used is refused" with scenarios {
  with_usual_drive(() => {
    expect run_command("x wanted.csv")
      == refusal(`can't read the drive: "x": no such file or folder`)
    expect run_command("drive x")
      == refusal(`can't read the wanted list: "x": no such file or folder`)
    expect run_command("drive -", input: "file\n")
      == refusal("in the wanted list, the first line has no column called frequency")
    expect run_command("drive wanted.csv --name-cost -1").exit_code == 2
  })
}

test "a reader that goes away ends the tool with 141" with scenarios {
  with_usual_drive(() => {
    process = start_command("drive wanted.csv")
    process.close_output()
    expect process.wait_for_exit(1m) == 141
  })
}

const office: List<Text> = [
  "Finance/Budget/2027/Operating/Final/plan.ods",
  "Finance/Budget Old/2020/Signed/old.ods",
  "HR/Payroll/Tables/pay.ods",
  "Finance/Budget/memo.txt",
  "Finance/policy.txt",
  "Finance/forms.txt",
  "readme.txt",
]

test "routes begin at the cheapest start, which may give a hidden file its only one"
    with scenarios {
  files: List<Text> = office + [".team/Drafts/draft.ods"]
  rows: List<Text> = [
    "Finance/Budget/2027/Operating/Final/plan.ods,40", "HR/Payroll/Tables/pay.ods,10",
    ".team/Drafts/draft.ods,2",
  ]
  with_drive(files, rows, () => {
    expected = """
      Surveyed 14 folders and 0 links in drive
      Opening a folder costs 10, and scanning a name costs 1.
      Routes may also start in .team
      Routes may also start in Finance/Budget

      Proposed shortcuts
        none

      Routes, with links in [brackets]
        Finance/Budget/2027/Operating/Final/plan.ods, needed 40 times
          before  from Finance/Budget: 2027 > Operating > Final > plan.ods
                  4 folders, 5 names: 45 x 40 = 1,800
          after   from Finance/Budget: 2027 > Operating > Final > plan.ods
                  4 folders, 5 names: 45 x 40 = 1,800
        HR/Payroll/Tables/pay.ods, needed 10 times
          before  HR > Payroll > Tables > pay.ods
                  4 folders, 6 names: 46 x 10 = 460
          after   HR > Payroll > Tables > pay.ods
                  4 folders, 6 names: 46 x 10 = 460
        .team/Drafts/draft.ods, needed 2 times
          before  from .team: Drafts > draft.ods
                  2 folders, 2 names: 22 x 2 = 44
          after   from .team: Drafts > draft.ods
                  2 folders, 2 names: 22 x 2 = 44

      Total effort
        before  2,304
        after   2,304
        saved       0

      """
    expect run_command(
      "-n 0 --start Finance/Budget --start .team --start HR/../Finance/Budget drive wanted.csv"
    ) == CommandResult { stdout: expected }
  })
}

test "a folder is reported once by its real path, with the top first" with scenarios {
  with_usual_drive(() => {
    write_file("drive/-old/notes", "")
    write_file("drive/hr/notes", "")
    report = run_command("drive wanted.csv --start hr --start HR --start . --start=-old").stdout
    expect report.lines()[2..7] == [
      "Routes may also start in the top folder",
      "Routes may also start in -old",
      "Routes may also start in HR",
      "Routes may also start in hr",
      "",
    ]

    expect report.contains("before  Finance > 2027 > Budget > plan.ods\n")
    others = "--start ./-old/ --start /here/drive --start /here/drive/HR --start HR/.. --start hr --start hr"
    expect run_command("drive wanted.csv {others}").stdout == report
  })
}

test "a folder that can't be used is refused, as it was typed" with scenarios {
  with_usual_drive(() => {
    write_file("drive2/notes", "")
    option = each("--start", "--in", "--not-in")
    for (typed, reason) in [
      ("./Finance//Budgte", "no such file or folder"),
      ("HR/leave.ods", "it isn't a folder"),
      ("../drive2", "it's outside the drive"),
      ("/here", "it's outside the drive"),
    ] {
      expect run_command("drive wanted.csv {option} {typed}")
        == refusal("{option} {typed}: {reason}")
    }

    expect run_command("drive wanted.csv {option} ''")
      == refusal("{option} \"\": no folder is named")
  })
}

test "no shortcut goes in or below a folder that's ruled out, even a start" with scenarios {
  rows: List<Text> = [
    "Finance/Budget/2027/Operating/Final/plan.ods,40", "HR/Payroll/Tables/pay.ods,10",
  ]
  with_drive(office, rows, () => {
    expected = """
      Surveyed 12 folders and 0 links in drive
      Opening a folder costs 10, and scanning a name costs 1.
      Routes may also start in Finance/Budget
      No shortcut goes in Finance

      Proposed shortcuts
        1. Shortcut to pay.ods
           in     the top folder
           to     HR/Payroll/Tables/pay.ods
           saves  320 (320 gained, less 0 for clutter)

      Routes, with links in [brackets]
        Finance/Budget/2027/Operating/Final/plan.ods, needed 40 times
          before  from Finance/Budget: 2027 > Operating > Final > plan.ods
                  4 folders, 5 names: 45 x 40 = 1,800
          after   from Finance/Budget: 2027 > Operating > Final > plan.ods
                  4 folders, 5 names: 45 x 40 = 1,800
        HR/Payroll/Tables/pay.ods, needed 10 times
          before  HR > Payroll > Tables > pay.ods
                  4 folders, 6 names: 46 x 10 = 460
          after   [Shortcut to pay.ods]
                  1 folder, 4 names: 14 x 10 = 140

      Total effort
        before  2,260
        after   1,940
        saved     320 (14%)

      """
    expect run_command("--start Finance/Budget --not-in Finance drive wanted.csv")
      == CommandResult { stdout: expected }
  })
}

test "a folder obeys the nearest option above it, and so does the script" with scenarios {
  with_usual_drive(() => {
    options = "--not-in Finance/2027/Budget --in Finance --not-in ."
    expect run_command("drive wanted.csv {options}").stdout.lines()[2..5] == [
      "Shortcuts may go in Finance",
      "No shortcut goes in the top folder",
      "No shortcut goes in Finance/2027/Budget",
    ]

    ending = """
      all_there=true
      is_real_folder Finance || gone Finance
      [ -f Finance/2027/Budget/plan.ods ] || gone Finance/2027/Budget/plan.ods
      $all_there || exit 1

      ln -sT -- 2027/Budget/plan.ods 'Finance/Shortcut to plan.ods'

      """
    expect run_command("drive wanted.csv --script {options}").stdout.ends_with(ending)
  })
}

test "a misspelled folder isn't ignored, and none can be both allowed and ruled out"
    with scenarios {
  with_drive(office, ["Finance/Budget/2027/Operating/Final/plan.ods,40"], () => {
    expect run_command("--not-in Finance/Budgte drive wanted.csv")
      == refusal("--not-in Finance/Budgte: no such file or folder")
    expect run_command("--in Finance/Budget --not-in ./Finance/Budget/ drive wanted.csv")
      == refusal("--not-in ./Finance/Budget/: it's also given as --in Finance/Budget")
  })
}

test "a folder that --in names takes shortcuts that are off today's routes" with scenarios {
  rows: List<Text> = [
    "Finance/Budget/2027/Operating/Final/plan.ods,40",
    "Finance/Budget Old/2020/Signed/old.ods,3",
    "HR/Payroll/Tables/pay.ods,10",
  ]
  with_drive(office, rows, () => {
    expected = """
      Surveyed 12 folders and 0 links in drive
      Opening a folder costs 10, and scanning a name costs 1.
      Shortcuts may go in Finance/Budget

      Proposed shortcuts
        1. Shortcut to plan.ods
           in     Finance/Budget
           to     Finance/Budget/2027/Operating/Final/plan.ods
           saves  1,280 (1,280 gained, less 0 for clutter)
        2. Shortcut to old.ods
           in     Finance/Budget
           to     Finance/Budget Old/2020/Signed/old.ods
           saves  17 (57 gained, less 40 for clutter)

      Routes, with links in [brackets]
        Finance/Budget/2027/Operating/Final/plan.ods, needed 40 times
          before  Finance > Budget > 2027 > Operating > Final > plan.ods
                  6 folders, 12 names: 72 x 40 = 2,880
          after   Finance > Budget > [Shortcut to plan.ods]
                  3 folders, 11 names: 41 x 40 = 1,640
        Finance/Budget Old/2020/Signed/old.ods, needed 3 times
          before  Finance > Budget Old > 2020 > Signed > old.ods
                  5 folders, 10 names: 60 x 3 = 180
          after   Finance > Budget > [Shortcut to old.ods]
                  3 folders, 11 names: 41 x 3 = 123
        HR/Payroll/Tables/pay.ods, needed 10 times
          before  HR > Payroll > Tables > pay.ods
                  4 folders, 6 names: 46 x 10 = 460
          after   HR > Payroll > Tables > pay.ods
                  4 folders, 6 names: 46 x 10 = 460

      Total effort
        before  3,520
        after   2,223
        saved   1,297 (36%)

      """
    expect run_command("--in ./Finance/Budget/ drive wanted.csv")
      == CommandResult { stdout: expected }
  })
}

test "a start that --in names serves files anywhere on the drive" with scenarios {
  rows: List<Text> = [
    "Finance/Budget/2027/Operating/Final/plan.ods,40", "HR/Payroll/Tables/pay.ods,10",
  ]
  with_drive(office, rows, () => {
    expected = """
      Surveyed 12 folders and 0 links in drive
      Opening a folder costs 10, and scanning a name costs 1.
      Routes may also start in Finance/Budget
      Shortcuts may go in Finance/Budget

      Proposed shortcuts
        1. Shortcut to plan.ods
           in     Finance/Budget
           to     Finance/Budget/2027/Operating/Final/plan.ods
           saves  1,280 (1,280 gained, less 0 for clutter)
        2. Shortcut to pay.ods
           in     Finance/Budget
           to     HR/Payroll/Tables/pay.ods
           saves  280 (320 gained, less 40 for clutter)

      Routes, with links in [brackets]
        Finance/Budget/2027/Operating/Final/plan.ods, needed 40 times
          before  from Finance/Budget: 2027 > Operating > Final > plan.ods
                  4 folders, 5 names: 45 x 40 = 1,800
          after   from Finance/Budget: [Shortcut to plan.ods]
                  1 folder, 4 names: 14 x 40 = 560
        HR/Payroll/Tables/pay.ods, needed 10 times
          before  HR > Payroll > Tables > pay.ods
                  4 folders, 6 names: 46 x 10 = 460
          after   from Finance/Budget: [Shortcut to pay.ods]
                  1 folder, 4 names: 14 x 10 = 140

      Total effort
        before  2,260
        after     700
        saved   1,560 (69%)

      """
    expect run_command("--start Finance/Budget --in Finance/Budget drive wanted.csv")
      == CommandResult { stdout: expected }
  })
}

test "the three options combine, each folder obeying the nearest" with scenarios {
  rows: List<Text> = [
    "Finance/Budget/2027/Operating/Final/plan.ods,40",
    "Finance/Budget Old/2020/Signed/old.ods,3",
  ]
  with_drive(office, rows, () => {
    expected = """
      Surveyed 12 folders and 0 links in drive
      Opening a folder costs 10, and scanning a name costs 1.
      Routes may also start in Finance/Budget
      Shortcuts may go in Finance
      Shortcuts may go in Finance/Budget/2027
      No shortcut goes in the top folder
      No shortcut goes in Finance/Budget

      Proposed shortcuts
        1. Shortcut to plan.ods
           in     Finance/Budget/2027
           to     Finance/Budget/2027/Operating/Final/plan.ods
           saves  840 (840 gained, less 0 for clutter)
        2. Shortcut to old.ods
           in     Finance
           to     Finance/Budget Old/2020/Signed/old.ods
           saves  96 (96 gained, less 0 for clutter)

      Routes, with links in [brackets]
        Finance/Budget/2027/Operating/Final/plan.ods, needed 40 times
          before  from Finance/Budget: 2027 > Operating > Final > plan.ods
                  4 folders, 5 names: 45 x 40 = 1,800
          after   from Finance/Budget: 2027 > [Shortcut to plan.ods]
                  2 folders, 4 names: 24 x 40 = 960
        Finance/Budget Old/2020/Signed/old.ods, needed 3 times
          before  Finance > Budget Old > 2020 > Signed > old.ods
                  5 folders, 10 names: 60 x 3 = 180
          after   Finance > [Shortcut to old.ods]
                  2 folders, 8 names: 28 x 3 = 84

      Total effort
        before  1,980
        after   1,044
        saved     936 (47%)

      """
    expect run_command(
      "--start Finance/Budget --in Finance/Budget/2027 --not-in Finance/Budget --in Finance --not-in . drive wanted.csv"
    ) == CommandResult { stdout: expected }
  })
}

test "two teams' shortcuts to each other's folders would make a loop, so only one is made"
    with scenarios {
  files: List<Text> = [
    "Finance/Divisions/Budget/a.ods", "Finance/Divisions/Budget/b.ods",
    "Finance/Divisions/Budget/c.ods", "HR/Divisions/Payroll/d.ods", "HR/Divisions/Payroll/e.ods",
    "HR/Divisions/Payroll/f.ods", "Finance/Divisions/Budget/Desk/readme.txt",
    "HR/Divisions/Payroll/Desk/readme.txt",
  ]
  rows: List<Text> = [
    "Finance/Divisions/Budget/a.ods,10", "Finance/Divisions/Budget/b.ods,10",
    "Finance/Divisions/Budget/c.ods,10", "HR/Divisions/Payroll/d.ods,6",
    "HR/Divisions/Payroll/e.ods,5", "HR/Divisions/Payroll/f.ods,4",
  ]
  with_drive(files, rows, () => {
    expected = """
      Surveyed 9 folders and 0 links in drive
      Opening a folder costs 10, and scanning a name costs 1.
      Routes may also start in Finance/Divisions/Budget/Desk
      Routes may also start in HR/Divisions/Payroll/Desk
      Shortcuts may go in Finance/Divisions/Budget/Desk
      Shortcuts may go in HR/Divisions/Payroll/Desk

      Proposed shortcuts
        1. Shortcut to Budget
           in     HR/Divisions/Payroll/Desk
           to     Finance/Divisions/Budget
           saves  660 (660 gained, less 0 for clutter)
        2. Shortcut to d.ods
           in     Finance/Divisions/Budget/Desk
           to     HR/Divisions/Payroll/d.ods
           saves  216 (216 gained, less 0 for clutter)

      Routes, with links in [brackets]
        Finance/Divisions/Budget/a.ods, needed 10 times
          before  Finance > Divisions > Budget > a.ods
                  4 folders, 8 names: 48 x 10 = 480
          after   from HR/Divisions/Payroll/Desk: [Shortcut to Budget] > a.ods
                  2 folders, 6 names: 26 x 10 = 260
        Finance/Divisions/Budget/b.ods, needed 10 times
          before  Finance > Divisions > Budget > b.ods
                  4 folders, 8 names: 48 x 10 = 480
          after   from HR/Divisions/Payroll/Desk: [Shortcut to Budget] > b.ods
                  2 folders, 6 names: 26 x 10 = 260
        Finance/Divisions/Budget/c.ods, needed 10 times
          before  Finance > Divisions > Budget > c.ods
                  4 folders, 8 names: 48 x 10 = 480
          after   from HR/Divisions/Payroll/Desk: [Shortcut to Budget] > c.ods
                  2 folders, 6 names: 26 x 10 = 260
        HR/Divisions/Payroll/d.ods, needed 6 times
          before  HR > Divisions > Payroll > d.ods
                  4 folders, 8 names: 48 x 6 = 288
          after   from Finance/Divisions/Budget/Desk: [Shortcut to d.ods]
                  1 folder, 2 names: 12 x 6 = 72
        HR/Divisions/Payroll/e.ods, needed 5 times
          before  HR > Divisions > Payroll > e.ods
                  4 folders, 8 names: 48 x 5 = 240
          after   HR > Divisions > Payroll > e.ods
                  4 folders, 8 names: 48 x 5 = 240
        HR/Divisions/Payroll/f.ods, needed 4 times
          before  HR > Divisions > Payroll > f.ods
                  4 folders, 8 names: 48 x 4 = 192
          after   HR > Divisions > Payroll > f.ods
                  4 folders, 8 names: 48 x 4 = 192

      Total effort
        before  2,160
        after   1,284
        saved     876 (40%)

      """
    expect run_command(
      "-n 2 --start Finance/Divisions/Budget/Desk --start HR/Divisions/Payroll/Desk --in Finance/Divisions/Budget/Desk --in HR/Divisions/Payroll/Desk drive wanted.csv"
    ) == CommandResult { stdout: expected }
  })
}

test "a folder that --in names gets no shortcuts if nobody can open it" with scenarios {
  with_usual_drive(() => {
    write_file("drive/.team/notes", "")
    alone = run_command("drive wanted.csv --in .team")
    expect alone.exit_code == 0 and alone.stdout.contains("shortcuts\n  none\n")
    expect run_command("drive wanted.csv --in .team --start .team").stdout
      .contains("after   from .team: [Shortcut to plan.ods]\n")
  })
}

test "a shortcut's name starts with a dot only if people see such names" with scenarios {
  files: List<Text> = [".team/a/b/plan.ods", "Fire/a/b/plan.ods"]
  with_drive(files, files.map(file => "{file},10"), () => {
    command = "drive wanted.csv --start .team --in . --not-in .team"
    plain = run_command(command).stdout
    expect plain.contains("after   [Shortcut to plan.ods]\n")
    expect plain.contains("after   [Fire - a - b - plan.ods]\n")
    expect run_command("{command} --hidden").stdout.contains("after   [.team - a - b - plan.ods]\n")
  })
}

test "shortcuts to files of the same name are told apart, and the others keep their names"
    with scenarios {
  rows: List<Text> = [
    "Finance/Operating/Departments/Police/Worksheet.xlsx,60",
    "Finance/Operating/Departments/Fire/Worksheet.xlsx,45", "Finance/Capital/Current/CIP.xlsx,30",
  ]
  with_drive(files_in(rows), rows, () => {
    expected = """
      Surveyed 8 folders and 0 links in drive
      Opening a folder costs 10, and scanning a name costs 1.

      Proposed shortcuts
        1. Police - Worksheet.xlsx
           in     the top folder
           to     Finance/Operating/Departments/Police/Worksheet.xlsx
           saves  2,625 (2,700 gained, less 75 for clutter)
        2. Fire - Worksheet.xlsx
           in     the top folder
           to     Finance/Operating/Departments/Fire/Worksheet.xlsx
           saves  1,935 (2,025 gained, less 90 for clutter)
        3. Shortcut to CIP.xlsx
           in     the top folder
           to     Finance/Capital/Current/CIP.xlsx
           saves  885 (990 gained, less 105 for clutter)

      Routes, with links in [brackets]
        Finance/Operating/Departments/Police/Worksheet.xlsx, needed 60 times
          before  Finance > Operating > Departments > Police > Worksheet.xlsx
                  5 folders, 7 names: 57 x 60 = 3,420
          after   [Police - Worksheet.xlsx]
                  1 folder, 4 names: 14 x 60 = 840
        Finance/Operating/Departments/Fire/Worksheet.xlsx, needed 45 times
          before  Finance > Operating > Departments > Fire > Worksheet.xlsx
                  5 folders, 7 names: 57 x 45 = 2,565
          after   [Fire - Worksheet.xlsx]
                  1 folder, 4 names: 14 x 45 = 630
        Finance/Capital/Current/CIP.xlsx, needed 30 times
          before  Finance > Capital > Current > CIP.xlsx
                  4 folders, 5 names: 45 x 30 = 1,350
          after   [Shortcut to CIP.xlsx]
                  1 folder, 4 names: 14 x 30 = 420

      Total effort
        before  7,335
        after   1,890
        saved   5,445 (74%)

      """
    expect run_command("drive wanted.csv") == CommandResult { stdout: expected }
  })
}

test "so are shortcuts to folders" with scenarios {
  rows: List<Text> = [
    "Finance/Cycles/FY2027/Operating/Departments/Police.xlsx,40",
    "Finance/Cycles/FY2027/Operating/Departments/Fire.xlsx,30",
    "Finance/Cycles/FY2027/Operating/Departments/Parks.xlsx,30",
    "Finance/Cycles/FY2027/Operating/Departments/Library.xlsx,20",
    "Finance/Cycles/FY2026/Operating/Departments/Police.xlsx,28",
    "Finance/Cycles/FY2026/Operating/Departments/Fire.xlsx,21",
    "Finance/Cycles/FY2026/Operating/Departments/Parks.xlsx,21",
    "Finance/Cycles/FY2026/Operating/Departments/Library.xlsx,14",
  ]
  with_drive(files_in(rows), rows, () => {
    expected = """
      Surveyed 9 folders and 0 links in drive
      Opening a folder costs 10, and scanning a name costs 1.

      Proposed shortcuts
        1. FY2027 - Operating - Departments
           in     the top folder
           to     Finance/Cycles/FY2027/Operating/Departments
           saves  5,196 (5,280 gained, less 84 for clutter)
        2. FY2026 - Operating - Departments
           in     the top folder
           to     Finance/Cycles/FY2026/Operating/Departments
           saves  3,576 (3,696 gained, less 120 for clutter)

      Routes, with links in [brackets]
        Finance/Cycles/FY2027/Operating/Departments/Police.xlsx, needed 40 times
          before  Finance > Cycles > FY2027 > Operating > Departments > Police.xlsx
                  6 folders, 10 names: 70 x 40 = 2,800
          after   [FY2027 - Operating - Departments] > Police.xlsx
                  2 folders, 7 names: 27 x 40 = 1,080
        Finance/Cycles/FY2027/Operating/Departments/Fire.xlsx, needed 30 times
          before  Finance > Cycles > FY2027 > Operating > Departments > Fire.xlsx
                  6 folders, 10 names: 70 x 30 = 2,100
          after   [FY2027 - Operating - Departments] > Fire.xlsx
                  2 folders, 7 names: 27 x 30 = 810
        Finance/Cycles/FY2027/Operating/Departments/Parks.xlsx, needed 30 times
          before  Finance > Cycles > FY2027 > Operating > Departments > Parks.xlsx
                  6 folders, 10 names: 70 x 30 = 2,100
          after   [FY2027 - Operating - Departments] > Parks.xlsx
                  2 folders, 7 names: 27 x 30 = 810
        Finance/Cycles/FY2027/Operating/Departments/Library.xlsx, needed 20 times
          before  Finance > Cycles > FY2027 > Operating > Departments > Library.xlsx
                  6 folders, 10 names: 70 x 20 = 1,400
          after   [FY2027 - Operating - Departments] > Library.xlsx
                  2 folders, 7 names: 27 x 20 = 540
        Finance/Cycles/FY2026/Operating/Departments/Police.xlsx, needed 28 times
          before  Finance > Cycles > FY2026 > Operating > Departments > Police.xlsx
                  6 folders, 10 names: 70 x 28 = 1,960
          after   [FY2026 - Operating - Departments] > Police.xlsx
                  2 folders, 7 names: 27 x 28 = 756
        Finance/Cycles/FY2026/Operating/Departments/Fire.xlsx, needed 21 times
          before  Finance > Cycles > FY2026 > Operating > Departments > Fire.xlsx
                  6 folders, 10 names: 70 x 21 = 1,470
          after   [FY2026 - Operating - Departments] > Fire.xlsx
                  2 folders, 7 names: 27 x 21 = 567
        Finance/Cycles/FY2026/Operating/Departments/Parks.xlsx, needed 21 times
          before  Finance > Cycles > FY2026 > Operating > Departments > Parks.xlsx
                  6 folders, 10 names: 70 x 21 = 1,470
          after   [FY2026 - Operating - Departments] > Parks.xlsx
                  2 folders, 7 names: 27 x 21 = 567
        Finance/Cycles/FY2026/Operating/Departments/Library.xlsx, needed 14 times
          before  Finance > Cycles > FY2026 > Operating > Departments > Library.xlsx
                  6 folders, 10 names: 70 x 14 = 980
          after   [FY2026 - Operating - Departments] > Library.xlsx
                  2 folders, 7 names: 27 x 14 = 378

      Total effort
        before  14,280
        after    5,508
        saved    8,772 (61%)

      """
    expect run_command("-n 2 drive wanted.csv") == CommandResult { stdout: expected }
  })
}

test "each shortcut takes only as many names as it needs" with scenarios {
  rows: List<Text> = [
    "Budget/2027/Fire/plan.ods,50", "Budget/2026/Fire/plan.ods,40",
    "Budget/2027/Police/plan.ods,30",
  ]
  with_drive(files_in(rows), rows, () => {
    expected = """
      Surveyed 7 folders and 0 links in drive
      Opening a folder costs 10, and scanning a name costs 1.

      Proposed shortcuts
        1. 2027 - Fire - plan.ods
           in     the top folder
           to     Budget/2027/Fire/plan.ods
           saves  1,630 (1,700 gained, less 70 for clutter)
        2. 2026 - Fire - plan.ods
           in     the top folder
           to     Budget/2026/Fire/plan.ods
           saves  1,240 (1,320 gained, less 80 for clutter)
        3. Police - plan.ods
           in     the top folder
           to     Budget/2027/Police/plan.ods
           saves  930 (1,020 gained, less 90 for clutter)

      Routes, with links in [brackets]
        Budget/2027/Fire/plan.ods, needed 50 times
          before  Budget > 2027 > Fire > plan.ods
                  4 folders, 6 names: 46 x 50 = 2,300
          after   [2027 - Fire - plan.ods]
                  1 folder, 4 names: 14 x 50 = 700
        Budget/2026/Fire/plan.ods, needed 40 times
          before  Budget > 2026 > Fire > plan.ods
                  4 folders, 5 names: 45 x 40 = 1,800
          after   [2026 - Fire - plan.ods]
                  1 folder, 4 names: 14 x 40 = 560
        Budget/2027/Police/plan.ods, needed 30 times
          before  Budget > 2027 > Police > plan.ods
                  4 folders, 6 names: 46 x 30 = 1,380
          after   [Police - plan.ods]
                  1 folder, 4 names: 14 x 30 = 420

      Total effort
        before  5,480
        after   1,680
        saved   3,800 (69%)

      """
    expect run_command("drive wanted.csv") == CommandResult { stdout: expected }
  })
}

test "shortcuts in different folders aren't compared" with scenarios {
  rows: List<Text> = [
    "Fire/Budget/Drafts/Current/plan.ods,50", "Police/Budget/Drafts/Current/plan.ods,40",
  ]
  with_drive(files_in(rows) + ["Police/roster.ods"], rows, () => {
    expected = """
      Surveyed 9 folders and 0 links in drive
      Opening a folder costs 10, and scanning a name costs 1.
      Shortcuts may go in Fire
      Shortcuts may go in Police

      Proposed shortcuts
        1. Shortcut to plan.ods
           in     Fire
           to     Fire/Budget/Drafts/Current/plan.ods
           saves  1,600 (1,600 gained, less 0 for clutter)
        2. Shortcut to plan.ods
           in     Police
           to     Police/Budget/Drafts/Current/plan.ods
           saves  1,280 (1,280 gained, less 0 for clutter)

      Routes, with links in [brackets]
        Fire/Budget/Drafts/Current/plan.ods, needed 50 times
          before  Fire > Budget > Drafts > Current > plan.ods
                  5 folders, 6 names: 56 x 50 = 2,800
          after   Fire > [Shortcut to plan.ods]
                  2 folders, 4 names: 24 x 50 = 1,200
        Police/Budget/Drafts/Current/plan.ods, needed 40 times
          before  Police > Budget > Drafts > Current > plan.ods
                  5 folders, 7 names: 57 x 40 = 2,280
          after   Police > [Shortcut to plan.ods]
                  2 folders, 5 names: 25 x 40 = 1,000

      Total effort
        before  5,080
        after   2,200
        saved   2,880 (56%)

      """
    expect run_command("--in Fire --in Police drive wanted.csv")
      == CommandResult { stdout: expected }
  })
}

test "a shortcut whose new name is taken is named as before, and the other isn't" with scenarios {
  rows: List<Text> = [
    "Finance/Operating/Departments/Police/Worksheet.xlsx,60",
    "Finance/Operating/Departments/Fire/Worksheet.xlsx,45",
  ]
  with_drive(files_in(rows) + ["FIRE - worksheet.xlsx"], rows, () => {
    expected = """
      Surveyed 6 folders and 0 links in drive
      Opening a folder costs 10, and scanning a name costs 1.

      Proposed shortcuts
        1. Police - Worksheet.xlsx
           in     the top folder
           to     Finance/Operating/Departments/Police/Worksheet.xlsx
           saves  2,595 (2,640 gained, less 45 for clutter)
        2. Shortcut to Worksheet.xlsx
           in     the top folder
           to     Finance/Operating/Departments/Fire/Worksheet.xlsx
           saves  1,920 (1,980 gained, less 60 for clutter)

      Routes, with links in [brackets]
        Finance/Operating/Departments/Police/Worksheet.xlsx, needed 60 times
          before  Finance > Operating > Departments > Police > Worksheet.xlsx
                  5 folders, 7 names: 57 x 60 = 3,420
          after   [Police - Worksheet.xlsx]
                  1 folder, 4 names: 14 x 60 = 840
        Finance/Operating/Departments/Fire/Worksheet.xlsx, needed 45 times
          before  Finance > Operating > Departments > Fire > Worksheet.xlsx
                  5 folders, 7 names: 57 x 45 = 2,565
          after   [Shortcut to Worksheet.xlsx]
                  1 folder, 4 names: 14 x 45 = 630

      Total effort
        before  5,985
        after   1,470
        saved   4,515 (75%)

      """
    expect run_command("drive wanted.csv") == CommandResult { stdout: expected }
  })
}

test "a path that ends another gives all of its names" with scenarios {
  rows: List<Text> = ["Archive/Budget/Final/plan.ods,50", "Budget/Final/plan.ods,40"]
  with_drive(files_in(rows), rows, () => {
    expected = """
      Surveyed 6 folders and 0 links in drive
      Opening a folder costs 10, and scanning a name costs 1.

      Proposed shortcuts
        1. Archive - Budget - Final - plan.ods
           in     the top folder
           to     Archive/Budget/Final/plan.ods
           saves  1,560 (1,600 gained, less 40 for clutter)
        2. Budget - Final - plan.ods
           in     the top folder
           to     Budget/Final/plan.ods
           saves  790 (840 gained, less 50 for clutter)

      Routes, with links in [brackets]
        Archive/Budget/Final/plan.ods, needed 50 times
          before  Archive > Budget > Final > plan.ods
                  4 folders, 5 names: 45 x 50 = 2,250
          after   [Archive - Budget - Final - plan.ods]
                  1 folder, 4 names: 14 x 50 = 700
        Budget/Final/plan.ods, needed 40 times
          before  Budget > Final > plan.ods
                  3 folders, 4 names: 34 x 40 = 1,360
          after   [Budget - Final - plan.ods]
                  1 folder, 4 names: 14 x 40 = 560

      Total effort
        before  3,610
        after   1,260
        saved   2,350 (65%)

      """
    expect run_command("drive wanted.csv") == CommandResult { stdout: expected }
  })
}

test "paths are compared without regard to case, and spelled as they are" with scenarios {
  rows: List<Text> = ["Budget/North/Final/Plan.ods,50", "Budget/South/final/plan.ods,40"]
  with_drive(files_in(rows), rows, () => {
    expected = """
      Surveyed 6 folders and 0 links in drive
      Opening a folder costs 10, and scanning a name costs 1.

      Proposed shortcuts
        1. North - Final - Plan.ods
           in     the top folder
           to     Budget/North/Final/Plan.ods
           saves  1,610 (1,650 gained, less 40 for clutter)
        2. South - final - plan.ods
           in     the top folder
           to     Budget/South/final/plan.ods
           saves  1,270 (1,320 gained, less 50 for clutter)

      Routes, with links in [brackets]
        Budget/North/Final/Plan.ods, needed 50 times
          before  Budget > North > Final > Plan.ods
                  4 folders, 5 names: 45 x 50 = 2,250
          after   [North - Final - Plan.ods]
                  1 folder, 3 names: 13 x 50 = 650
        Budget/South/final/plan.ods, needed 40 times
          before  Budget > South > final > plan.ods
                  4 folders, 5 names: 45 x 40 = 1,800
          after   [South - final - plan.ods]
                  1 folder, 3 names: 13 x 40 = 520

      Total effort
        before  4,050
        after   1,170
        saved   2,880 (71%)

      """
    expect run_command("drive wanted.csv") == CommandResult { stdout: expected }
  })
}

test "a shortcut whose new name is too long is named as before" with scenarios {
  grants = "Grants {"a".repeat(130)}"
  awards = "Awards {"b".repeat(130)}"
  rows: List<Text> = ["{grants}/{awards}/plan.ods,50", "Loans/{awards}/plan.ods,40"]
  with_drive(files_in(rows), rows, () => {
    expected = """
      Surveyed 5 folders and 0 links in drive
      Opening a folder costs 10, and scanning a name costs 1.

      Proposed shortcuts
        1. Shortcut to plan.ods
           in     the top folder
           to     {grants}/{awards}/plan.ods
           saves  1,010 (1,050 gained, less 40 for clutter)
        2. Loans - {awards} - plan.ods
           in     the top folder
           to     Loans/{awards}/plan.ods
           saves  790 (840 gained, less 50 for clutter)

      Routes, with links in [brackets]
        {grants}/{awards}/plan.ods, needed 50 times
          before  {grants} > {awards} > plan.ods
                  3 folders, 4 names: 34 x 50 = 1,700
          after   [Shortcut to plan.ods]
                  1 folder, 4 names: 14 x 50 = 700
        Loans/{awards}/plan.ods, needed 40 times
          before  Loans > {awards} > plan.ods
                  3 folders, 4 names: 34 x 40 = 1,360
          after   [Loans - {awards} - plan.ods]
                  1 folder, 4 names: 14 x 40 = 560

      Total effort
        before  3,060
        after   1,260
        saved   1,800 (58%)

      """
    expect run_command("drive wanted.csv") == CommandResult { stdout: expected }
  })
}

const budget = "Finance/Office/2027/Budget"
const backup = "Backup/Jan/Budget"

// Something that staff do to the drive. Its paths are from the top.
type Change =
  | hard_link(from: Text, at: Text)
  | link(at: Text, to: Text)
  | save(Text)
  | rename(from: Text, to: Text)

fn on_drive(path: Str) -> Path { system.any_path("drive/{path}") }

// The usual file calls may wait, which `edit_disk` doesn't allow, so this takes the disk out.
fn make_change(change: Change) {
  var disk = main_host().edit_disk(own => replace(edit own, FakeDisk.new()))
  with Fs, Disk, FileInfo, FileControl = edit disk {
    match change {
      :hard_link(from, at) => {
        io.remove(on_drive(at))
        file_details.make_hard_link(on_drive(from), on_drive(at))
      }
      :link(at, to) => file_details.make_symlink(system.any_path("/here/drive/{to}"), on_drive(at))
      :save(file) => io.save(on_drive(file), "saved")  // This renames a new file over it.
      :rename(from, to) => io.rename(on_drive(from), on_drive(to))
    }
  }

  main_host().edit_disk(own => swap(edit own, edit disk))
}

// Makes the changes just before that one of the survey's file operations, if it has so many.
fn run_during(command: Str, operation: Int, changes: [Change]) -> CommandResult? {
  (result, were_made) = sim.pause_at_file_operation(
    operation,
    1m,
    () => run_command(command),
    _ => {
      for change in changes { make_change(change) }
      true
    },
  )

  if were_made is none { none } else { result }
}

// The drive has these files in the budget's folder. The backup has copies of them, or hard links.
fn with_backup(names: [Text], rows: [Text], scene: fn()) {
  are_linked = each(false, true)
  with_drive(names.map(name => "{budget}/{name}"), rows, () => {
    for name in names {
      write_file("drive/{backup}/{name}", "")
      if are_linked {
        make_change(:hard_link("{budget}/{name}", "{backup}/{name}"))
      }
    }

    scene()
  })
}

test "no shortcut sends staff into a backup" with scenarios {
  names = List.filled_by(12, n => "f{n + 1}.ods")
  with_backup(names, names.map(name => "{budget}/{name},10"), () => {
    routes = names.map(name => """
        {budget}/{name}, needed 10 times
          before  Finance > Office > 2027 > Budget > {name}
                  5 folders, 17 names: 67 x 10 = 670
          after   [Shortcut to Budget] > {name}
                  2 folders, 15 names: 35 x 10 = 350
      """)

    expected = """
      Surveyed 8 folders and 0 links in drive
      Opening a folder costs 10, and scanning a name costs 1.

      Proposed shortcuts
        1. Shortcut to Budget
           in     the top folder
           to     Finance/Office/2027/Budget
           saves  3,840 (3,840 gained, less 0 for clutter)

      Routes, with links in [brackets]
      {routes.join("\n")}

      Total effort
        before  8,040
        after   4,200
        saved   3,840 (47%)

      """
    expect run_command("-n 1 drive wanted.csv") == CommandResult { stdout: expected }
  })
}

test "a file and its backup may both be wanted" with scenarios {
  with_backup(["plan.ods"], ["{budget}/plan.ods,40", "{backup}/plan.ods,5"], () => {
    expected = """
      Surveyed 8 folders and 0 links in drive
      Opening a folder costs 10, and scanning a name costs 1.

      Proposed shortcuts
        1. 2027 - Budget - plan.ods
           in     the top folder
           to     Finance/Office/2027/Budget/plan.ods
           saves  1,715 (1,720 gained, less 5 for clutter)
        2. Jan - Budget - plan.ods
           in     the top folder
           to     Backup/Jan/Budget/plan.ods
           saves  120 (160 gained, less 40 for clutter)

      Routes, with links in [brackets]
        Finance/Office/2027/Budget/plan.ods, needed 40 times
          before  Finance > Office > 2027 > Budget > plan.ods
                  5 folders, 6 names: 56 x 40 = 2,240
          after   [2027 - Budget - plan.ods]
                  1 folder, 4 names: 14 x 40 = 560
        Backup/Jan/Budget/plan.ods, needed 5 times
          before  Backup > Jan > Budget > plan.ods
                  4 folders, 5 names: 45 x 5 = 225
          after   [Jan - Budget - plan.ods]
                  1 folder, 4 names: 14 x 5 = 70

      Total effort
        before  2,465
        after     630
        saved   1,835 (74%)

      """
    expect run_command("drive wanted.csv") == CommandResult { stdout: expected }
  })
}

// Some share a folder, some a name, and some both but for their case.
const sheets: List<Text> = [
  "a/b/c/plan",
  "a/b/c/PLAN",
  "a/b/c/memo",
  "a/b/plan",
  "x/c/plan",
  "plan",
  ".old/plan",
]

const sheet_folders: List<Text> = ["", "a", "a/b", "a/b/c", "x", "x/c", ".old"]

fn picked(paths: [Text], pick: u8) -> Text { paths[pick % paths.size] }

// Draws which sheets are wanted, and the symbolic links. A link to a sheet may be wanted too.
data Workplace { needs: List<(u8, u8)>, links: List<(u8, u8)> }

type Operation = Int where 1 <= it <= 100  // about as many as a survey of a workplace makes

// Where each link is, and where it leads.
fn Workplace.link_paths(self) -> List<(Text, Text)> {
  List.filled_by(
    min(@links.size, 3),
    number => (
      drives.join(picked(sheet_folders, @links[number].0), "link {number}"),
      picked(sheets + sheet_folders, @links[number].1),
    ),
  )
}

// Each wanted file as it's listed, its real path and its frequency.
fn Workplace.wanted(self) -> List<(Text, Text, u8)> {
  files = sheets.map(sheet => (sheet, sheet)) + @link_paths().filter(link => sheets.has(link.1))
  (copy @needs.first_items(4) + [(0, 40)]).map(((pick, frequency)) => {
    (listed, real_path) = files[pick % files.size]
    (Text(listed), Text(real_path), frequency)
  })
}

fn Workplace.run(self, scene: fn()) {
  with_drive(sheets, @wanted().map(((file, _, frequency)) => "{file},{frequency}"), () => {
    for (at, to) in @link_paths() { make_change(:link(at, to)) }
    scene()
  })
}

test "the report and the script are the same, whichever files are hard links" (
  workplace: Workplace,
  twins: List<(u8, u8)>,
) with scenarios {
  workplace.run(() => {
    commands = ["drive wanted.csv", "drive wanted.csv --script"]
    with_copies = commands.map(command => run_command(command))
    for (first, second) in twins.first_items(6) {
      (from, at) = (picked(sheets, first), picked(sheets, second))
      if from != at { make_change(:hard_link(from, at)) }
    }

    for position, command in commands { expect run_command(command) == with_copies[position] }
  })
}

test "a file gets its own route and shortcut, even if it's saved during the survey" with scenarios {
  files: List<Text> = ["Z/a/b/c/d/plan.ods", "Z/a/b/c/d/memo.ods", "pad/x"]
  with_drive(files, ["Z/a/b/c/d/plan.ods,40"], () => {
    expected = """
      Surveyed 7 folders and 0 links in drive
      Opening a folder costs 10, and scanning a name costs 1.

      Proposed shortcuts
        1. Shortcut to plan.ods
           in     the top folder
           to     Z/a/b/c/d/plan.ods
           saves  2,200 (2,200 gained, less 0 for clutter)

      Routes, with links in [brackets]
        Z/a/b/c/d/plan.ods, needed 40 times
          before  Z > a > b > c > d > plan.ods
                  6 folders, 8 names: 68 x 40 = 2,720
          after   [Shortcut to plan.ods]
                  1 folder, 3 names: 13 x 40 = 520

      Total effort
        before  2,720
        after     520
        saved   2,200 (80%)

      """
    expect run_command("drive wanted.csv") == CommandResult { stdout: expected }

    saves: List<Change> = [:save(files[0]), :save(files[1])]
    count = each(1, 2)
    var operation = 1
    while run_during("drive wanted.csv", operation, saves[..count]) is some(result) {
      expect result == CommandResult { stdout: expected }
      operation += 1
    }

    expect operation > 20
  })
}

test "no save during the survey changes the report, even if a neighbor gets the old inode" (
  workplace: Workplace,
  saves: List<(u8, u8?)>,
  operation: Operation,
) with scenarios {
  workplace.run(() => {
    var changes = List<Change>()
    for (saved, heir) in saves.first_items(4) {
      file = picked(sheets, saved)
      if heir is some(pick) and picked(sheets, pick) != file {
        changes.push(:hard_link(file, picked(sheets, pick)))
      }

      changes.push(:save(file))
    }

    still = run_command("drive wanted.csv")
    expect (run_during("drive wanted.csv", operation, changes) else still) == still
  })
}

test "a file whose folder was renamed before the survey is missing" with scenarios {
  files: List<Text> = ["Z/a/b/Final/d/plan.ods", "Z/a/rates.ods", "pad/x"]
  with_drive(files, ["Z/a/b/Draft/d/plan.ods,40", "Z/a/rates.ods,10"], () => {
    stdout = """
      Surveyed 7 folders and 0 links in drive
      Opening a folder costs 10, and scanning a name costs 1.

      Proposed shortcuts
        1. Shortcut to rates.ods
           in     the top folder
           to     Z/a/rates.ods
           saves  220 (220 gained, less 0 for clutter)

      Routes, with links in [brackets]
        Z/a/rates.ods, needed 10 times
          before  Z > a > rates.ods
                  3 folders, 5 names: 35 x 10 = 350
          after   [Shortcut to rates.ods]
                  1 folder, 3 names: 13 x 10 = 130

      Total effort
        before  350
        after   130
        saved   220 (62%)

      Wanted files that aren't in the totals
        Z/a/b/Draft/d/plan.ods: no such file or folder

      """
    stderr = "shortcuts: 1 wanted file couldn't be priced\n"
    expect run_command("drive wanted.csv") == CommandResult { exit_code: 1, stdout, stderr }
  })
}

test "if it's renamed during the survey, the file is shown as it was or left out" with scenarios {
  files: List<Text> = ["Z/a/b/Draft/d/plan.ods", "Z/a/rates.ods", "pad/x"]
  with_drive(files, ["Z/a/b/Draft/d/plan.ods,40", "Z/a/rates.ods,10"], () => {
    still = run_command("drive wanted.csv")
    var operation = 1
    while run_during("drive wanted.csv", operation, [:rename("Z/a/b/Draft", "Z/a/b/Final")])
        is some(result) {
      expect result == still or is_left_out_as_changed(result, files[0])
      expect result.stdout.contains("to     Z/a/rates.ods\n")
      make_change(:rename("Z/a/b/Final", "Z/a/b/Draft"))
      operation += 1
    }

    expect operation > 20
  })
}

fn is_left_out_as_changed(result: CommandResult, file: Str) -> Bool {
  result.exit_code == 1
    and not result.stdout.contains("\n  {file}, needed")
    and ["no such file or folder", "it changed during the survey"].any(
      reason => result.stdout.contains("\n  {file}: {reason}\n")
    )
}

fn is_within(path: Str, folder: Str) -> Bool { "{path}/".starts_with("{folder}/") }

fn route_to(file: Str, report: Str) -> Text? {
  lines = report.lines()
  lines[(try lines.find_where(line => line.starts_with("  {file}, needed"))) + 1]
}

test "whatever is moved during the survey, no file is shown half in its old place" (
  workplace: Workplace,
  moved: u8,
  destination: u8,
  operation: Operation,
) with scenarios {
  from = picked(sheet_folders[1..] + sheets, moved)
  to = drives.join(
    picked(sheet_folders.filter(each => not is_within(each, from)), destination),
    "new",
  )
  workplace.run(() => {
    still = run_command("drive wanted.csv").stdout
    result = run_during("drive wanted.csv", operation, [:rename(from, to)]) else return
    for (file, real_path, _) in workplace.wanted() {
      route = route_to(file, result.stdout)
      if is_within(file, from) or is_within(real_path, from) {
        expect route == route_to(file, still) or is_left_out_as_changed(result, file)
      } else if not is_within(real_path, ".old") {
        expect route is not none
      }
    }

    // The survey can only have found a path that was there before the move, or after it.
    for line in result.stdout.lines() {
      target = line.strip_prefix("     to     ") else continue
      was = if target.strip_prefix(to) is some(below) { "{from}{below}" } else { Text(target) }
      expect (sheets + sheet_folders).has(was)
    }
  })
}

test "shared forms get their shortcuts, and the projects get none" with scenarios {
  rows =
    List.filled_by(9, k => "Finance/Office/Shared/Forms/g{k / 3}/f{k % 3}.ods,{1000 / (k + 1)}")
  with_drive(files_in(rows), rows, () => {
    for p in 0..4 { write_file("drive/Projects/y0/p{p}/notes.txt", "") }
    expected = """
      Surveyed 14 folders and 0 links in drive
      Opening a folder costs 10, and scanning a name costs 1.

      Proposed shortcuts
        1. Shortcut to Forms
           in     the top folder
           to     Finance/Office/Shared/Forms
           saves  90,464 (90,464 gained, less 0 for clutter)
        2. Shortcut to f0.ods
           in     the top folder
           to     Finance/Office/Shared/Forms/g0/f0.ods
           saves  23,173 (25,000 gained, less 1,827 for clutter)
        3. Shortcut to f1.ods
           in     the top folder
           to     Finance/Office/Shared/Forms/g0/f1.ods
           saves  10,173 (12,500 gained, less 2,327 for clutter)

      Routes, with links in [brackets]
        Finance/Office/Shared/Forms/g0/f0.ods, needed 1,000 times
          before  Finance > Office > Shared > Forms > g0 > f0.ods
                  6 folders, 11 names: 71 x 1,000 = 71,000
          after   [Shortcut to f0.ods]
                  1 folder, 5 names: 15 x 1,000 = 15,000
        Finance/Office/Shared/Forms/g0/f1.ods, needed 500 times
          before  Finance > Office > Shared > Forms > g0 > f1.ods
                  6 folders, 11 names: 71 x 500 = 35,500
          after   [Shortcut to f1.ods]
                  1 folder, 5 names: 15 x 500 = 7,500
        Finance/Office/Shared/Forms/g0/f2.ods, needed 333 times
          before  Finance > Office > Shared > Forms > g0 > f2.ods
                  6 folders, 11 names: 71 x 333 = 23,643
          after   [Shortcut to Forms] > g0 > f2.ods
                  3 folders, 11 names: 41 x 333 = 13,653
        Finance/Office/Shared/Forms/g1/f0.ods, needed 250 times
          before  Finance > Office > Shared > Forms > g1 > f0.ods
                  6 folders, 11 names: 71 x 250 = 17,750
          after   [Shortcut to Forms] > g1 > f0.ods
                  3 folders, 11 names: 41 x 250 = 10,250
        Finance/Office/Shared/Forms/g1/f1.ods, needed 200 times
          before  Finance > Office > Shared > Forms > g1 > f1.ods
                  6 folders, 11 names: 71 x 200 = 14,200
          after   [Shortcut to Forms] > g1 > f1.ods
                  3 folders, 11 names: 41 x 200 = 8,200
        Finance/Office/Shared/Forms/g1/f2.ods, needed 166 times
          before  Finance > Office > Shared > Forms > g1 > f2.ods
                  6 folders, 11 names: 71 x 166 = 11,786
          after   [Shortcut to Forms] > g1 > f2.ods
                  3 folders, 11 names: 41 x 166 = 6,806
        Finance/Office/Shared/Forms/g2/f0.ods, needed 142 times
          before  Finance > Office > Shared > Forms > g2 > f0.ods
                  6 folders, 11 names: 71 x 142 = 10,082
          after   [Shortcut to Forms] > g2 > f0.ods
                  3 folders, 11 names: 41 x 142 = 5,822
        Finance/Office/Shared/Forms/g2/f1.ods, needed 125 times
          before  Finance > Office > Shared > Forms > g2 > f1.ods
                  6 folders, 11 names: 71 x 125 = 8,875
          after   [Shortcut to Forms] > g2 > f1.ods
                  3 folders, 11 names: 41 x 125 = 5,125
        Finance/Office/Shared/Forms/g2/f2.ods, needed 111 times
          before  Finance > Office > Shared > Forms > g2 > f2.ods
                  6 folders, 11 names: 71 x 111 = 7,881
          after   [Shortcut to Forms] > g2 > f2.ods
                  3 folders, 11 names: 41 x 111 = 4,551

      Total effort
        before  200,717
        after    76,907
        saved   123,810 (61%)

      """
    expect run_command("-n 3 drive wanted.csv") == CommandResult { stdout: expected }

    for p in 0..4 {
      make_change(:link("Projects/y0/p{p}/Forms", "Finance/Office/Shared/Forms"))
    }

    expect run_command("-n 3 drive wanted.csv")
      == CommandResult { stdout: expected.replace(" 0 links", " 4 links") }
  })
}
