// The prices, the limit and --hidden.
import server/scenarios { run_command, write_file }
import ../main { list_of, with_usual_drive }

test "the user sets the prices" with scenarios {
  with_usual_drive(() => {
    result = run_command("drive wanted.csv --folder-cost 3 --name-cost 2")
    expect result.stdout.contains("4 folders, 25 names: 62 x 40 = 2,480\n")
  })
}

test "names that start with a dot are scanned and browsed through only with --hidden"
    with scenarios {
  with_usual_drive(() => {
    write_file("drive/HR/.drafts/pay.ods", "")
    rows = "file,frequency\nHR/leave.ods,1\nHR/.drafts/pay.ods,1\n"
    plain = run_command("drive - -n 0", input: rows)
    expect plain.exit_code == 1 and plain.stdout.contains("2 folders, 3 names: 23 x 1 = 23\n")
    expect plain.stdout.ends_with("HR/.drafts/pay.ods: no route leads to it from the top\n")

    shown = run_command("drive - -n 0 --hidden", input: rows)
    expect shown.exit_code == 0 and shown.stdout.contains("2 folders, 4 names: 24 x 1 = 24\n")
    expect shown.stdout.contains("before  HR > .drafts > pay.ods\n")
  })
}

test "five shortcuts are proposed unless the user asks for another number" with scenarios {
  with_usual_drive(() => {
    files = List.filled_by(7, n => "Finance/{n}/a/b/sheet {n}")
    for file in files { write_file("drive/{file}", "") }
    rows = list_of(files.map(file => "{file},1"))
    expect run_command("drive -", input: rows).stdout.count("     saves  ") == 5
    expect run_command("drive - -n 6", input: rows).stdout.count("     saves  ") == 6
  })
}

test "with no shortcuts allowed, or nothing wanted, nothing is saved" with scenarios {
  with_usual_drive(() => {
    limited = run_command("drive wanted.csv -n 0").stdout
    expect limited.contains("shortcuts\n  none\n") and limited.ends_with("2,623\n  saved       0\n")
    empty = run_command("drive -", input: "file,frequency\n")
    expect empty.exit_code == 0 and empty.stdout.ends_with("before  0\n  after   0\n  saved   0\n")
  })
}
