// Where the whole program leads each door, and which doors it refuses.
import server/scenarios { CommandResult, read_file, run_command }
import ./commands { notes_for, refusal, with_tool }
import ./messages { apart, cut_off, smaller_path, too_narrow }
import ./surveys { gated_garden }

// A yard of 12 by 16 m, with a passage 3 m long between these two values of x.
fn yard_with_passage(left: F64, right: F64, entrances: Str) -> Text {
  `{"boundary":[[0,0],[L,0],[L,-3],[R,-3],[R,0],[12,0],[12,16],[0,16]],"entrances":[E]}`
    .replace("L", "{left}")
    .replace("R", "{right}")
    .replace("E", entrances)
}

test "a slit is no way in" with scenarios {
  with_tool(() => {
    expect run_command("- -o plan.svg", input: yard_with_passage(5.99, 6.01, "[6,-3]"))
      == refusal(1, too_narrow(1))
    expect run_command("- -o plan.svg", input: yard_with_passage(5.75, 6.25, "[6,16],[6,-3]"))
      == refusal(1, too_narrow(2))
    expect read_file("plan.svg") is none
  })
}

test "a passage of 0.6 m is a way in, and so is one with a door in its side" with scenarios {
  with_tool(() => {
    plot = each(yard_with_passage(5.7, 6.3, "[6,-3]"), yard_with_passage(5.55, 6.45, "[5.55,-2]"))
    expect run_command("- -o plan.svg", input: plot)
      == CommandResult { exit_code: 0, stderr: "16 beds, 518 hedge plants\n" }
  })
}

// An L-shaped passage of 59 m², with a gate of 0.9 m to a garden of 192 m².
const garden_behind_ell = `{"boundary":[[0,0],[5.55,0],[5.55,-1],[-3,-1],[-3,20],[-4.5,20],`
  + `[-4.5,-2.5],[14,-2.5],[14,-1],[6.45,-1],[6.45,0],[12,0],[12,16],[0,16]],"entrances":[E]}`

test "a door in a long, bent passage leads on to the garden that it faces" with scenarios {
  with_tool(() => {
    (doors, stderr) = each(
      ("[6,-2.5]", "8 beds, 326 hedge plants\n"),
      ("[6,-2.5],[0,8]", "14 beds, 512 hedge plants\n"),
    )
    expect run_command("- -o plan.svg", input: garden_behind_ell.replace("E", doors))
      == CommandResult { exit_code: 0, stderr }
  })
}

// A yard with a porch, and a gate of 0.8 m to a larger court.
const yard_between_porch_and_court = `{"boundary":[[0,0],[5.55,0],[5.55,-1],[4,-1],[4,-3],[8,-3],`
  + `[8,-1],[6.45,-1],[6.45,0],[12,0],[12,7.6],[13,7.6],[13,0],[30,0],[30,16],[13,16],[13,8.4],`
  + `[12,8.4],[12,16],[0,16]],"entrances":[E]}`

test "a porch leads on to its yard, though a door in the yard leads to a larger court"
    with scenarios {
  with_tool(() => {
    plot = yard_between_porch_and_court.replace("E", each("[6,-3],[0,8]", "[0,8],[6,-3]"))
    expect run_command("- -o plan.svg", input: plot)
      == CommandResult { exit_code: 0, stderr: "30 beds, 1218 hedge plants\n" }
  })
}

test "of two courts that doors in one porch face, the smaller is cut off" with scenarios {
  with_tool(() => {
    plot = `{"boundary":[[0,0],[4.05,0],[4.05,-1],[0,-1],[0,-9],[10,-9],[10,-1],[4.95,-1],[4.95,0],`
      + `[6,0],[6,3],[1.95,3],[1.95,4],[8,4],[8,20],[-4,20],[-4,4],[1.05,4],[1.05,3],[0,3]],`
      + `"entrances":[[1.5,0],[4.5,3]]}`
    expect notes_for(plot) == [cut_off(80)]
  })
}

test "a gate that only the avenue fits doesn't join the doors on each side of it" with scenarios {
  with_tool(() => {
    plot = gated_garden.replace("[[2,-5]]", "[[2,-5],[0,8]]")
    expect run_command("- -o plan.svg --path-width 0.899", input: plot)
      == refusal(1, apart + smaller_path)
  })
}
