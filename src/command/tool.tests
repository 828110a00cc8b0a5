// Runs the real main on a simulated machine, for src/main.tests and the tests in this folder.
import server/scenarios { CommandResult, run_command }
import ../main
import ./charts { band }

// The machine has one file, named band.
pub fn with_tool(scene: fn()) {
  scenarios.run(main.main, autostart: false, files: [("band", band)], scene)
}

// A refusal exits with 2, and prints nothing but its message.
pub fn check_refused(arguments: Str, chart: Str, message: Str) {
  with_tool(() => {
    expect run_command(arguments, input: chart)
      == CommandResult { exit_code: 2, stderr: "beadorder: {message}\n" }
  })
}

// The line that strings each piece's starting rows, for the panel and then for its partner.
pub fn strands(arguments: Str, chart: Str) -> List<Text> {
  run_command(arguments, input: chart).stdout
    .lines()
    .filter(line => line.contains("String from"))
    .map(line => line.words().list().join(" "))
}

// The panel's instructions on the sheet.
pub fn work(arguments: Str, chart: Str) -> Text {
  sheet = run_command(arguments, input: chart).stdout
  from = sheet.find_bytes("Part 1:") else panic("no instructions")
  sheet[from..].cut_text("\nMIRRORED PARTNER").0
}
