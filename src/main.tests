// These tests run the real main on a simulated machine.
import server/scenarios { CommandResult, read_file, run_command }

const yard = `{"boundary":[[0,0],[12,0],[12,16],[0,16]],"entrances":[[6,0]]}`

fn with_tool(scene: fn()) {
  scenarios.run(main, autostart: false, files: [("yard.json", yard)], scene)
}

fn refusal(exit_code: u8, message: Str) -> CommandResult {
  CommandResult { exit_code, stderr: "parterre: {message}\n" }
}

test "a plot comes from a file or from standard input" with scenarios {
  with_tool(() => {
    expect run_command("yard.json").exit_code == 0
    expect run_command("-", input: yard) == run_command("yard.json")
  })
}

test "a mistake in the plot exits with 1, and a missing file with 2" with scenarios {
  with_tool(() => {
    expect run_command("-", input: yard.replace("[6,0]", "[6,5]"))
      == refusal(1, "entrance 1 isn't on the boundary")
    expect run_command("-", input: yard.replace("[12,0]", "[1200,0]"))
      == refusal(1, `"boundary[1][0]": must be from -200 to 200 meters`)
    expect run_command("x") == refusal(2, `"x": no such file or folder`)
  })
}

test "the plan is printed or saved, but never over the plot" with scenarios {
  with_tool(() => {
    printed = run_command("yard.json").stdout
    expect printed.starts_with("<svg ") and printed.ends_with("</svg>\n")
    expect run_command("yard.json -o plan.svg").stdout == ""
    expect read_file("plan.svg") == printed
    expect run_command("yard.json -o ./yard.json") == refusal(2, "--out names the plot's own file")
    expect read_file("yard.json") == yard
  })
}

test "a plot with no room for its paths gets no plan" with scenarios {
  with_tool(() => {
    expect run_command("- -o plan.svg", input: yard.replace("16", "0.5"))
      == refusal(1, "the plot has no room for a path; try a smaller --path-width")
    expect read_file("plan.svg") is none
    expect run_command("yard.json --path-width {each("0", "6", "nan")}").exit_code == 2
  })
}
