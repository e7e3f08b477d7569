// The list of wanted files, and input that can't be used.
import server/scenarios { run_command }
import ../main { refusal, with_usual_drive }

test "a wanted file that can't be priced is named, and the exit code says so" with scenarios {
  with_usual_drive(() => {
    result = run_command("drive -", input: "file,frequency\nHR/leave.ods,2\nHR/gone.ods,9\n")
    expect result.exit_code == 1 and result.stdout.contains("before  46\n")
    expect result.stdout.ends_with("in the totals\n  HR/gone.ods: no such file or folder\n")
    expect result.stderr == "shortcuts: 1 wanted file couldn't be priced\n"
  })
}

test "input that can't be used is refused" with scenarios {
  with_usual_drive(() => {
    expect run_command("x wanted.csv")
      == refusal(`can't read the drive: "x": no such file or folder`)
    expect run_command("drive x")
      == refusal(`can't read the wanted list: "x": no such file or folder`)
    expect run_command("drive -", input: "file\n")
      == refusal("in the wanted list, the first line has no column called frequency")
    expect run_command("drive wanted.csv --name-cost -1").exit_code == 2
  })
}
