// The prices, the limit and --hidden.
import server/scenarios { CommandResult, run_command, write_file }
import ../main { files_in, list_of, with_drive, with_usual_drive }

test "the user sets the prices" with scenarios {
  with_usual_drive(() => {
    result = run_command("drive wanted.csv --folder-cost 3 --name-cost 2")
    expect result.stdout.contains("4 folders, 25 names: 62 x 40 = 2,480\n")
  })
}

test "names that start with a dot are scanned and browsed through only with --hidden"
    with scenarios {
  with_usual_drive(() => {
    write_file("drive/HR/.drafts/pay.ods", "")
    rows = "file,frequency\nHR/leave.ods,1\nHR/.drafts/pay.ods,1\n"
    plain = run_command("drive - -n 0", input: rows)
    expect plain.exit_code == 1 and plain.stdout.contains("2 folders, 3 names: 23 x 1 = 23\n")
    expect plain.stdout.ends_with("HR/.drafts/pay.ods: no route leads to it from the top\n")

    shown = run_command("drive - -n 0 --hidden", input: rows)
    expect shown.exit_code == 0 and shown.stdout.contains("2 folders, 4 names: 24 x 1 = 24\n")
    expect shown.stdout.contains("before  HR > .drafts > pay.ods\n")
  })
}

test "five shortcuts are proposed unless the user asks for another number" with scenarios {
  with_usual_drive(() => {
    files = List.filled_by(7, n => "Finance/{n}/a/b/sheet {n}")
    for file in files { write_file("drive/{file}", "") }
    rows = list_of(files.map(file => "{file},1"))
    expect run_command("drive -", input: rows).stdout.count("     saves  ") == 5
    expect run_command("drive - -n 6", input: rows).stdout.count("     saves  ") == 6
  })
}

test "with no shortcuts allowed, or nothing wanted, nothing is saved" with scenarios {
  with_usual_drive(() => {
    limited = run_command("drive wanted.csv -n 0").stdout
    expect limited.contains("shortcuts\n  none\n") and limited.ends_with("2,623\n  saved       0\n")
    empty = run_command("drive -", input: "file,frequency\n")
    expect empty.exit_code == 0 and empty.stdout.ends_with("before  0\n  after   0\n  saved   0\n")
  })
}

test "the prices decide which shortcut is best" with scenarios {
  rows: List<Text> = [
    "Finance/Office/2027/Budget/plan.ods,12", "Finance/Office/2027/Budget/fees.ods,3",
    "HR/Forms/leave.ods,10",
  ]
  forms = List.filled_by(14, n => "HR/Forms/form {n}.odt")
  with_drive(files_in(rows) + forms, rows, () => {
    expected = """
      Surveyed 7 folders and 0 links in drive
      Opening a folder costs 3, and scanning a name costs 2.

      Proposed shortcuts
        1. Shortcut to leave.ods
           in     the top folder
           to     HR/Forms/leave.ods
           saves  330 (360 gained, less 30 for clutter)

      Routes, with links in [brackets]
        Finance/Office/2027/Budget/plan.ods, needed 12 times
          before  Finance > Office > 2027 > Budget > plan.ods
                  5 folders, 7 names: 29 x 12 = 348
          after   Finance > Office > 2027 > Budget > plan.ods
                  5 folders, 8 names: 31 x 12 = 372
        Finance/Office/2027/Budget/fees.ods, needed 3 times
          before  Finance > Office > 2027 > Budget > fees.ods
                  5 folders, 7 names: 29 x 3 = 87
          after   Finance > Office > 2027 > Budget > fees.ods
                  5 folders, 8 names: 31 x 3 = 93
        HR/Forms/leave.ods, needed 10 times
          before  HR > Forms > leave.ods
                  3 folders, 18 names: 45 x 10 = 450
          after   [Shortcut to leave.ods]
                  1 folder, 3 names: 9 x 10 = 90

      Total effort
        before  885
        after   555
        saved   330 (37%)

      """
    expect run_command("-n 1 --folder-cost 3 --name-cost 2 drive wanted.csv")
      == CommandResult { stdout: expected }
  })
}

test "with --hidden, a file in a hidden folder gets a route and a shortcut" with scenarios {
  files: List<Text> = [
    "Finance/2027/plan.ods", "Finance/.lock", "Finance/.drafts/Fire/draft.ods", "HR/leave.ods",
  ]
  rows: List<Text> = ["Finance/2027/plan.ods,20", "Finance/.drafts/Fire/draft.ods,7"]
  with_drive(files, rows, () => {
    expected = """
      Surveyed 6 folders and 0 links in drive
      Opening a folder costs 10, and scanning a name costs 1.

      Proposed shortcuts
        1. Shortcut to plan.ods
           in     the top folder
           to     Finance/2027/plan.ods
           saves  453 (460 gained, less 7 for clutter)
        2. Shortcut to draft.ods
           in     the top folder
           to     Finance/.drafts/Fire/draft.ods
           saves  218 (238 gained, less 20 for clutter)

      Routes, with links in [brackets]
        Finance/2027/plan.ods, needed 20 times
          before  Finance > 2027 > plan.ods
                  3 folders, 6 names: 36 x 20 = 720
          after   [Shortcut to plan.ods]
                  1 folder, 4 names: 14 x 20 = 280
        Finance/.drafts/Fire/draft.ods, needed 7 times
          before  Finance > .drafts > Fire > draft.ods
                  4 folders, 7 names: 47 x 7 = 329
          after   [Shortcut to draft.ods]
                  1 folder, 4 names: 14 x 7 = 98

      Total effort
        before  1,049
        after     378
        saved     671 (63%)

      """
    expect run_command("--hidden drive wanted.csv") == CommandResult { stdout: expected }
  })
}
