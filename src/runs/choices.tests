// Which shortcuts are proposed.
import server/scenarios { CommandResult, main_host, run_command, write_file }
import ../main { files_in, list_of, usual_rows, with_drive, with_usual_drive }
import ./staff { make_change }

test "no shortcut leads to what can't be read" with scenarios {
  with_usual_drive(() => {
    write_file("drive/Finance/2027/Budget/actuals.ods", "")
    write_file("drive/Finance/2027/Budget/salaries/ann.ods", "")
    more: List<Text> = [
      "Finance/2027/Budget/actuals.ods,40", "Finance/2027/Budget/salaries/ann.ods,1",
    ]
    rows = list_of(usual_rows + more)
    expect run_command("drive - -n 1", input: rows).stdout.contains("1. Shortcut to Budget\n")

    main_host().edit_disk(disk => {
      disk.denied = ["drive/Finance/2027/Budget/plan.ods", "drive/Finance/2027/Budget/salaries"]
    })

    result = run_command("drive - -n 1", input: rows)
    expect result.exit_code == 1 and result.stdout.contains("1. Shortcut to actuals.ods\n")

    // This disk even refuses to say what kind of thing plan.ods is, so it isn't surveyed either.
    ending = """
      Wanted files that aren't in the totals
        Finance/2027/Budget/plan.ods: access is denied
        Finance/2027/Budget/salaries/ann.ods: access is denied

      Not surveyed, so no shortcut goes to a folder that leads here
        Finance/2027/Budget/plan.ods: access is denied
        Finance/2027/Budget/salaries: access is denied

      """
    expect result.stdout.ends_with(ending)
  })
}

test "no shortcut leads on to a hidden folder that can't be read" with scenarios {
  with_usual_drive(() => {
    write_file("drive/Finance/2027/Budget/actuals.ods", "")
    write_file("drive/Finance/2027/Budget/.private/notes", "")
    rows = list_of(usual_rows + ["Finance/2027/Budget/actuals.ods,39"])
    expect run_command("drive - -n 1", input: rows).stdout.contains("1. Shortcut to Budget\n")

    main_host().edit_disk(disk => { disk.denied = ["drive/Finance/2027/Budget/.private"] })
    report = run_command("drive - -n 1", input: rows).stdout
    expect report.starts_with("Surveyed 5 folders") and report.contains("1. Shortcut to plan.ods\n")
    expect report.ends_with("leads here\n  Finance/2027/Budget/.private: access is denied\n")
  })
}

test "shared forms get their shortcuts, and the projects get none" with scenarios {
  rows =
    List.filled_by(9, k => "Finance/Office/Shared/Forms/g{k / 3}/f{k % 3}.ods,{1000 / (k + 1)}")
  with_drive(files_in(rows), rows, () => {
    for p in 0..4 { write_file("drive/Projects/y0/p{p}/notes.txt", "") }
    expected = """
      Surveyed 14 folders and 0 links in drive
      Opening a folder costs 10, and scanning a name costs 1.

      Proposed shortcuts
        1. Shortcut to Forms
           in     the top folder
           to     Finance/Office/Shared/Forms
           saves  90,464 (90,464 gained, less 0 for clutter)
        2. Shortcut to f0.ods
           in     the top folder
           to     Finance/Office/Shared/Forms/g0/f0.ods
           saves  23,173 (25,000 gained, less 1,827 for clutter)
        3. Shortcut to f1.ods
           in     the top folder
           to     Finance/Office/Shared/Forms/g0/f1.ods
           saves  10,173 (12,500 gained, less 2,327 for clutter)

      Routes, with links in [brackets]
        Finance/Office/Shared/Forms/g0/f0.ods, needed 1,000 times
          before  Finance > Office > Shared > Forms > g0 > f0.ods
                  6 folders, 11 names: 71 x 1,000 = 71,000
          after   [Shortcut to f0.ods]
                  1 folder, 5 names: 15 x 1,000 = 15,000
        Finance/Office/Shared/Forms/g0/f1.ods, needed 500 times
          before  Finance > Office > Shared > Forms > g0 > f1.ods
                  6 folders, 11 names: 71 x 500 = 35,500
          after   [Shortcut to f1.ods]
                  1 folder, 5 names: 15 x 500 = 7,500
        Finance/Office/Shared/Forms/g0/f2.ods, needed 333 times
          before  Finance > Office > Shared > Forms > g0 > f2.ods
                  6 folders, 11 names: 71 x 333 = 23,643
          after   [Shortcut to Forms] > g0 > f2.ods
                  3 folders, 11 names: 41 x 333 = 13,653
        Finance/Office/Shared/Forms/g1/f0.ods, needed 250 times
          before  Finance > Office > Shared > Forms > g1 > f0.ods
                  6 folders, 11 names: 71 x 250 = 17,750
          after   [Shortcut to Forms] > g1 > f0.ods
                  3 folders, 11 names: 41 x 250 = 10,250
        Finance/Office/Shared/Forms/g1/f1.ods, needed 200 times
          before  Finance > Office > Shared > Forms > g1 > f1.ods
                  6 folders, 11 names: 71 x 200 = 14,200
          after   [Shortcut to Forms] > g1 > f1.ods
                  3 folders, 11 names: 41 x 200 = 8,200
        Finance/Office/Shared/Forms/g1/f2.ods, needed 166 times
          before  Finance > Office > Shared > Forms > g1 > f2.ods
                  6 folders, 11 names: 71 x 166 = 11,786
          after   [Shortcut to Forms] > g1 > f2.ods
                  3 folders, 11 names: 41 x 166 = 6,806
        Finance/Office/Shared/Forms/g2/f0.ods, needed 142 times
          before  Finance > Office > Shared > Forms > g2 > f0.ods
                  6 folders, 11 names: 71 x 142 = 10,082
          after   [Shortcut to Forms] > g2 > f0.ods
                  3 folders, 11 names: 41 x 142 = 5,822
        Finance/Office/Shared/Forms/g2/f1.ods, needed 125 times
          before  Finance > Office > Shared > Forms > g2 > f1.ods
                  6 folders, 11 names: 71 x 125 = 8,875
          after   [Shortcut to Forms] > g2 > f1.ods
                  3 folders, 11 names: 41 x 125 = 5,125
        Finance/Office/Shared/Forms/g2/f2.ods, needed 111 times
          before  Finance > Office > Shared > Forms > g2 > f2.ods
                  6 folders, 11 names: 71 x 111 = 7,881
          after   [Shortcut to Forms] > g2 > f2.ods
                  3 folders, 11 names: 41 x 111 = 4,551

      Total effort
        before  200,717
        after    76,907
        saved   123,810 (61%)

      """
    expect run_command("-n 3 drive wanted.csv") == CommandResult { stdout: expected }

    for p in 0..4 {
      make_change(:link("Projects/y0/p{p}/Forms", "Finance/Office/Shared/Forms"))
    }

    expect run_command("-n 3 drive wanted.csv")
      == CommandResult { stdout: expected.replace(" 0 links", " 4 links") }
  })
}

test "clutter keeps a rare file's shortcut out of the top folder" with scenarios {
  rows: List<Text> = ["calendar.ods,200", "Archive/2019/Audit/Final/letter.odt,2"]
  with_drive(files_in(rows), rows, () => {
    expected = """
      Surveyed 5 folders and 0 links in drive
      Opening a folder costs 10, and scanning a name costs 1.

      Proposed shortcuts
        1. Shortcut to letter.odt
           in     Archive
           to     Archive/2019/Audit/Final/letter.odt
           saves  64 (64 gained, less 0 for clutter)

      Routes, with links in [brackets]
        calendar.ods, needed 200 times
          before  calendar.ods
                  1 folder, 2 names: 12 x 200 = 2,400
          after   calendar.ods
                  1 folder, 2 names: 12 x 200 = 2,400
        Archive/2019/Audit/Final/letter.odt, needed 2 times
          before  Archive > 2019 > Audit > Final > letter.odt
                  5 folders, 6 names: 56 x 2 = 112
          after   Archive > [Shortcut to letter.odt]
                  2 folders, 4 names: 24 x 2 = 48

      Total effort
        before  2,512
        after   2,448
        saved      64 (2%)

      """
    expect run_command("drive wanted.csv") == CommandResult { stdout: expected }
  })
}
