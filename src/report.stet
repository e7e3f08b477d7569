// Words the survey for people. Names come from the drive, so every line is made safe to print.
import printf
import ./drives { Drive, top }
import ./plans { Plan }
import ./routes { Prices }
import ./scans { Gap, Scan }
import ./surveys { Route, Want, effort }

// `drive_name` is DRIVE as it was typed, which unlike its real path can be the same on any machine.
pub fn text(drive_name: Str, scan: Scan, prices: Prices, plan: Plan) -> Text {
  var lines = summary(drive_name, scan, prices)
  add_section(edit lines, "Proposed shortcuts", proposal_lines(plan))
  add_section(edit lines, "Routes, with links in [brackets]", route_lines(scan, plan))
  add_section(edit lines, "Total effort", total_lines(plan))
  add_section(edit lines, "Wanted files that aren't in the totals", gap_lines(scan.left_out))
  add_section(edit lines, "Broken links", broken_link_lines(scan))
  add_section(
    edit lines,
    "Not surveyed, so no shortcut goes to a folder that leads here",
    gap_lines(scan.unseen),
  )
  lines.map(line => "{printf.replace_control_chars(line)}\n").join("")
}

fn summary(drive_name: Str, scan: Scan, prices: Prices) -> List<Text> {
  folders = scan.drive.places.count(place => place.kind is :folder)
  var lines: List<Text> = [
    "Surveyed {counted(folders, "folder")} and {counted(scan.link_count, "link")} in {drive_name}",
    "Opening a folder costs {prices.folder}, and scanning a name costs {prices.name}.",
  ]

  for path in scan.given.starts { lines.push("Routes may also start in {folder_name(path)}") }
  for path in scan.given.well_known { lines.push("Shortcuts may go in {folder_name(path)}") }
  for path in scan.given.ruled_out { lines.push("No shortcut goes in {folder_name(path)}") }
  lines
}

fn folder_name(path: Str) -> Text {
  if path.is_empty() { "the top folder" } else { path }
}

// A section with nothing in it is left out.
fn add_section(edit lines: List<Text>, title: Str, body: [Text]) {
  if body.is_empty() { return }
  lines.push("")
  lines.push(title)
  for line in body { lines.push("  {line}") }
}

fn proposal_lines(plan: Plan) -> List<Text> {
  if plan.proposals.is_empty() { return ["none"] }
  var lines = List<Text>()
  for position, proposal in plan.proposals {
    folder = plan.drive.places[proposal.shortcut.folder].path
    gain = number(proposal.saving + proposal.clutter)
    clutter = number(proposal.clutter)
    lines.push("{position + 1}. {proposal.name}")
    lines.push("   in     {folder_name(folder)}")
    lines.push("   to     {plan.drive.places[proposal.shortcut.target].path}")
    lines.push("   saves  {number(proposal.saving)} ({gain} gained, less {clutter} for clutter)")
    if proposal.saving <= 0 {
      lines.push("          It only pays together with those below.")
    }
  }

  lines
}

fn total_lines(plan: Plan) -> List<Text> {
  saved = plan.before.total - plan.after.total
  share = if saved > 0 { " ({saved * 100 / plan.before.total}%)" } else { "" }
  before = number(plan.before.total)
  [
    "before  {before}",
    "after   {number(plan.after.total).pad_start(before.size)}",
    "saved   {number(saved).pad_start(before.size)}{share}",
  ]
}

fn route_lines(scan: Scan, plan: Plan) -> List<Text> {
  var lines = List<Text>()
  for position, want in scan.wants {
    lines.push("{want.name}, needed {counted(want.frequency, "time")}")
    add_route(edit lines, "before", scan.drive, want, plan.before.routes[position])
    add_route(edit lines, "after", plan.drive, want, plan.after.routes[position])
  }

  lines
}

fn add_route(edit lines: List<Text>, label: Str, drive: Drive, want: Want, route: Route) {
  choices = route.steps.map(step => {
    way = step.way_in(drive)
    if way.is_link { "[{way.name}]" } else { way.name }
  })

  start = route.steps[0].folder
  from = if start == top { "" } else { "from {drive.places[start].path}: " }
  counts = "{counted(route.steps.size, "folder")}, {counted(route.names_scanned, "name")}"
  product = "{number(route.cost)} x {number(want.frequency)}"
  lines.push("  {label.pad_end(6)}  {from}{choices.join(" > ")}")
  lines.push("          {counts}: {product} = {number(effort(route.cost, want.frequency))}")
}

fn broken_link_lines(scan: Scan) -> List<Text> {
  scan.broken.links.map(link => {
    fault = if link.is_missing { "is missing" } else { "can't be followed to an end" }
    "{link.path} -> {link.target}, which {fault}"
  })
}

fn gap_lines(gaps: [Gap]) -> List<Text> { gaps.map(gap => "{gap.path}: {gap.reason}") }

fn number(n: i128) -> Text { "{n}".with_commas() }

fn counted(n: Int, noun: Str) -> Text { "{number(n)} {noun}{if n == 1 { "" } else { "s" }}" }
