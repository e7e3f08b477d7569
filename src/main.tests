// Sets up the tests in runs/, which run the real main on a simulated machine.
import server/scenarios { CommandResult, write_file }

// Runs the scene beside a folder called drive, which holds `files`, and wanted.csv.
pub fn with_drive(files: [Text], rows: [Text], scene: fn()) {
  scenarios.run(main, autostart: false, () => {
    write_file("wanted.csv", list_of(rows))
    for file in files { write_file("drive/{file}", "") }
    scene()
  })
}

pub const usual_rows: List<Text> = ["Finance/2027/Budget/plan.ods,40", "HR/leave.ods,1"]

// A much-used file lies below a crowded folder, and a rarely used one is near the top.
pub fn with_usual_drive(scene: fn()) {
  with_drive(files_in(usual_rows) + List.filled_by(20, n => "Finance/memo {n}"), usual_rows, scene)
}

pub fn list_of(rows: [Text]) -> Text { "file,frequency\n{rows.map(row => "{row}\n").join("")}" }

pub fn files_in(rows: [Text]) -> List<Text> { rows.map(row => Text(row.cut_last(',').0)) }

pub fn refusal(message: Str) -> CommandResult {
  CommandResult { exit_code: 2, stderr: "shortcuts: {message}\n" }
}
