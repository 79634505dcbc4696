// The command itself: reading and saving, bad plots, the options and the pictures' bytes.
import codec
import sha256
import server/scenarios { CommandResult, read_file, run_command }
import ./commands { refusal, summary_for, with_tool }
import ./messages { needs_window, no_bed, over_plot }
import ./samples
import ./surveys { courts_with_gap, plain_yard, with_drains, with_window, yard, yard_down_passage }

test "a plot comes from a file or from standard input" with scenarios {
  with_tool(() => {
    expect run_command("yard.json").exit_code == 0
    expect run_command("-", input: yard) == run_command("yard.json")
  })
}

test "the plan is printed or saved, but never over the plot" with scenarios {
  with_tool(() => {
    printed = run_command("yard.json").stdout
    expect printed.starts_with("<svg ") and printed.ends_with("</svg>\n")
    expect run_command("yard.json -o plan.svg").stdout == ""
    expect read_file("plan.svg") == printed
    expect run_command("yard.json -o ./yard.json") == refusal(2, over_plot)
    expect read_file("yard.json") == yard
  })
}

test "a plot that comes from standard input isn't saved over either" with scenarios {
  with_tool(() => {
    expect run_command("- -o yard.json", input: yard) == refusal(2, over_plot)
    expect read_file("yard.json") == yard
  })
}

test "the view is printed or saved in place of the plan, with the same messages" with scenarios {
  with_tool(() => {
    plot = each(
      `{"boundary":[[0,0],[12,0],[12,16],[0,16]],"entrances":[[6,0]],`
        + `"trees":[{"at":[3,8],"radius":0.8}],"window":{"at":[6,-0.2],"height":5}}`,
      with_window(yard_down_passage, "[10,-6]"),
      with_window(courts_with_gap, "[22,-8]"),
    )
    printed = run_command("- --view", input: plot)
    expect printed.stdout.starts_with("<svg ")
      and printed.stdout.contains("from the window</title>")
    expect run_command("- -o view.svg --view", input: plot)
      == CommandResult { exit_code: 0, stderr: run_command("-", input: plot).stderr }
    expect read_file("view.svg") == printed.stdout
  })
}

test "a plot may run clockwise, repeat its first corner and have its door just off the wall"
    with scenarios {
  with_tool(() => {
    plot = `{"boundary":[[0,0],[0,11],[6,11],[6,0],[0,0]],"entrances":[[3,-0.3]]}`
    expect summary_for(plot) == "4 beds, 148 hedge plants\n"
  })
}

test "a mistake in the plot exits with 1, and a missing file with 2" with scenarios {
  with_tool(() => {
    expect run_command("-", input: yard.replace("[6,0]", "[6,5]"))
      == refusal(1, "entrance 1 isn't on the boundary")
    expect run_command("-", input: yard.replace("[12,0]", "[1200,0]"))
      == refusal(1, `"boundary[1][0]": must be from -200 to 200 meters`)
    expect run_command("-", input: yard.replace("[12,16],[0,16]", "[0,16],[12,16]"))
      == refusal(1, "walls 2 and 4 cross or overlap")
    expect run_command("x") == refusal(2, `"x": no such file or folder`)
  })
}

test "a window that isn't on a wall is refused" with scenarios {
  with_tool(() => {
    expect run_command("- -o plan.svg", input: with_window(yard, "[6,0.4]"))
      == refusal(1, "the window isn't on the boundary")
    expect read_file("plan.svg") is none
  })
}

test "a drain that is outside or too large is refused" with scenarios {
  with_tool(() => {
    plot = plain_yard(20, 30)
    expect run_command("- -o plan.svg", input: with_drains(plot, `{"at":[20,15]},{"at":[20.1,10]}`))
      == refusal(1, "drain 2 is outside the boundary")
    expect run_command("- -o plan.svg", input: with_drains(plot, `{"at":[10,15],"radius":2.1}`))
      == refusal(1, `"drains[0].radius": must be above 0, and at most 2 meters`)
    expect read_file("plan.svg") is none
  })
}

test "an empty list of drains changes nothing" with scenarios {
  with_tool(() => {
    (plot, options) = (with_window(yard, "[6,0]"), each("", "--view"))
    expect run_command("- {options}", input: with_drains(plot, ""))
      == run_command("- {options}", input: plot)
  })
}

test "each option reaches the design" with scenarios {
  with_tool(() => {
    style = Style { path_width: 0.7, narrowest_bed: 1.6, bed_area: 13, spacing: 0.4 }
    ran = run_command("yard.json --path-width 0.7 --narrowest-bed 1.6 --bed-area 13 --spacing 0.4")
    expect ran.stdout == drawing.svg(plan.design(Plot.parse(yard), style))
  })
}

test "a path width that is out of range is a bad option" with scenarios {
  with_tool(() => {
    expect run_command("yard.json --path-width {each("0", "6", "nan")}").exit_code == 2
  })
}

const square_yard = `{"boundary":[[0,0],[20,0],[20,20],[0,20]],"entrances":[[20,20]]}`

test "a window in a corner gets a plan with no beds" with scenarios {
  with_tool(() => {
    ran = run_command("- -o plan.svg", input: with_window(square_yard, "[0,0]"))
    expect ran.exit_code == 0 and read_file("plan.svg") is not none
    expect ran.stderr.starts_with("0 beds, 0 hedge plants\n{no_bed}")
  })
}

test "a swing lets a corner's window look along the diagonal" with scenarios {
  with_tool(() => {
    plot = with_window(square_yard, "[0,0]")
    expect run_command("- -o plan.svg --swing {each(45, 60)}", input: plot)
      == CommandResult { exit_code: 0, stderr: "16 beds, 988 hedge plants\n" }
    expect run_command("- --swing 0", input: plot) == run_command("-", input: plot)
    expect run_command("- --swing {each("-1", "60.1", "nan")}", input: plot).exit_code == 2
  })
}

test "a swing needs a window, even if it's 0" with scenarios {
  with_tool(() => {
    expect run_command("yard.json -o plan.svg --swing {each(0, 10)}")
      == refusal(2, needs_window("--swing"))
    expect read_file("plan.svg") is none
  })
}

test "the view needs a window, and is named before a swing" with scenarios {
  with_tool(() => {
    expect run_command("yard.json {each("--view", "-o plan.svg --view", "--swing 5 --view")}")
      == refusal(2, needs_window("--view"))
    expect read_file("plan.svg") is none
  })
}

// Returns the start of the sheet's SHA-256.
fn fingerprint(sheet: Str) -> Text { codec.hex(sha256.sha256(sheet)[..8]) }

// Other tests read back what a sheet means. These fingerprints also guard all that those pass over,
// such as its colors, ornaments and layout. Change one only when that picture is meant to change.
test "the examples' plans and view don't change by a byte" with scenarios {
  with_tool(() => {
    (plot, options, expected) = each(
      (samples.courtyard_json, "", "ac963b03e2f5d507"),
      (samples.upstairs_json, "", "f90eb31748861e7d"),
      (samples.upstairs_json, "--view", "650fd6575f872d89"),
    )
    expect fingerprint(run_command("- {options}", input: plot).stdout) == expected
  })
}
