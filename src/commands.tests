// Runs the real main on a simulated machine, which has the file yard.json.
import server/scenarios { CommandResult, run_command }
import ./main
import ./surveys { yard }

pub fn with_tool(scene: fn()) {
  scenarios.run(main.main, autostart: false, files: [("yard.json", yard)], scene)
}

pub fn refusal(exit_code: u8, message: Str) -> CommandResult {
  CommandResult { exit_code, stderr: "parterre: {message}\n" }
}

// Saves the plot's plan, and returns what goes to standard error.
pub fn summary_for(plot: Str, options: Str = "") -> Text {
  ran = run_command("- -o plan.svg {options}", input: plot)
  expect ran.exit_code == 0 and ran.stdout == ""
  ran.stderr
}

// Returns the lines after the counts.
pub fn notes_for(plot: Str, options: Str = "") -> List<Text> {
  summary_for(plot, options).lines()[1..].map(line => "{line}")
}
