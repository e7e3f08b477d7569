// The report, the script, and what becomes of them on their way out.
import server/scenarios { CommandResult, run_command, start_command, write_file }
import ../main { list_of, usual_rows, with_usual_drive }

test "the report gives the shortcuts, each route and the totals" with scenarios {
  with_usual_drive(() => {
    expected = """
      Surveyed 5 folders and 0 links in drive
      Opening a folder costs 10, and scanning a name costs 1.

      Proposed shortcuts
        1. Shortcut to plan.ods
           in     the top folder
           to     Finance/2027/Budget/plan.ods
           saves  2,079 (2,080 gained, less 1 for clutter)

      Routes, with links in [brackets]
        Finance/2027/Budget/plan.ods, needed 40 times
          before  Finance > 2027 > Budget > plan.ods
                  4 folders, 25 names: 65 x 40 = 2,600
          after   [Shortcut to plan.ods]
                  1 folder, 3 names: 13 x 40 = 520
        HR/leave.ods, needed 1 time
          before  HR > leave.ods
                  2 folders, 3 names: 23 x 1 = 23
          after   HR > leave.ods
                  2 folders, 4 names: 24 x 1 = 24

      Total effort
        before  2,623
        after     544
        saved   2,079 (79%)

      """
    expect run_command("drive wanted.csv") == CommandResult { stdout: expected }
    expect run_command("drive -", input: list_of(usual_rows)) == CommandResult { stdout: expected }
  })
}

test "the report names the drive as it was typed, and the script by its real path" with scenarios {
  with_usual_drive(() => {
    for typed in ["drive/", "./drive", "drive//HR/..", "/here/drive"] {
      expect run_command("{typed} wanted.csv").stdout
        .starts_with("Surveyed 5 folders and 0 links in {typed}\n")
      expect run_command("{typed} wanted.csv --script").stdout
        .contains("\ncd /here/drive || exit 1\n")
    }
  })
}

test "the script checks and makes the report's shortcuts" with scenarios {
  with_usual_drive(() => {
    expected = """
      #!/bin/sh
      set -e
      cd /here/drive || exit 1

      gone() \{
        printf '%s is gone, so no shortcut was made\\n' "$1" >&2
        all_there=false
      }

      is_real_folder() \{
        rest=./$1
        while [ -d "$rest" ] && [ ! -L "$rest" ] && [ "$rest" != . ]; do rest=$\{rest%/*}; done
        [ "$rest" = . ]
      }

      all_there=true
      [ -f Finance/2027/Budget/plan.ods ] || gone Finance/2027/Budget/plan.ods
      $all_there || exit 1

      ln -sT -- Finance/2027/Budget/plan.ods 'Shortcut to plan.ods'

      """
    expect run_command("drive wanted.csv --script") == CommandResult { stdout: expected }
  })
}

test "a shortcut below the top is reported and made in its own folder" with scenarios {
  with_usual_drive(() => {
    write_file("drive/busy.ods", "")
    rows = "file,frequency\nbusy.ods,100\nFinance/2027/Budget/plan.ods,1\n"
    proposal = """
      1. Shortcut to plan.ods
           in     Finance
           to     Finance/2027/Budget/plan.ods
           saves  21 (21 gained, less 0 for clutter)

      """
    expect run_command("drive -", input: rows).stdout.contains(proposal)
    expect run_command("drive - --script", input: rows).stdout
      .ends_with("ln -sT -- 2027/Budget/plan.ods 'Finance/Shortcut to plan.ods'\n")
  })
}

test "a name can't forge a line of the report or steer the terminal" with scenarios {
  with_usual_drive(() => {
    write_file("drive/a\nb\u{1b}[2J", "")
    result = run_command("drive -", input: "file,frequency\n\"a\nb\u{1b}[2J\",1\n")
    expect result.stdout.contains("before  a\u{fffd}b\u{fffd}[2J\n")
  })
}

test "a reader that goes away ends the tool with 141" with scenarios {
  with_usual_drive(() => {
    process = start_command("drive wanted.csv")
    process.close_output()
    expect process.wait_for_exit(1m) == 141
  })
}
