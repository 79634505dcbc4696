// These tests run the real main on a simulated machine.
import codec
import random
import sha256
import server/scenarios { CommandResult, read_file, run_command }
import ./commands { notes_for, refusal, summary_for, with_tool }
import ./flowers { Flower }
import ./gardens
import ./geometry { point }
import ./messages {
  apart, blocked, cut_off, graveled, hidden, needs_window, no_bed, no_room, over_plot, smaller_path,
  smaller_widths, too_narrow, window_cost,
}
import ./samples
import ./surveys {
  courts_with_gap, gated_garden, plain_yard, survey_of, with_drains, with_window, yard,
  yard_down_passage,
}

test "a plot comes from a file or from standard input" with scenarios {
  with_tool(() => {
    expect run_command("yard.json").exit_code == 0
    expect run_command("-", input: yard) == run_command("yard.json")
  })
}

test "a mistake in the plot exits with 1, and a missing file with 2" with scenarios {
  with_tool(() => {
    expect run_command("-", input: yard.replace("[6,0]", "[6,5]"))
      == refusal(1, "entrance 1 isn't on the boundary")
    expect run_command("-", input: yard.replace("[12,0]", "[1200,0]"))
      == refusal(1, `"boundary[1][0]": must be from -200 to 200 meters`)
    expect run_command("x") == refusal(2, `"x": no such file or folder`)
  })
}

test "the plan is printed or saved, but never over the plot" with scenarios {
  with_tool(() => {
    printed = run_command("yard.json").stdout
    expect printed.starts_with("<svg ") and printed.ends_with("</svg>\n")
    expect run_command("yard.json -o plan.svg").stdout == ""
    expect read_file("plan.svg") == printed
    expect run_command("yard.json -o ./yard.json") == refusal(2, over_plot)
    expect read_file("yard.json") == yard
  })
}

test "a plot that comes from standard input isn't saved over either" with scenarios {
  with_tool(() => {
    expect run_command("- -o yard.json", input: yard) == refusal(2, over_plot)
    expect read_file("yard.json") == yard
  })
}

test "a plot with no room for its paths gets no plan" with scenarios {
  with_tool(() => {
    expect run_command("- -o plan.svg", input: plain_yard(12, 0.5)) == refusal(1, no_room)
    expect run_command("- -o plan.svg", input: plain_yard(12, 0.7))
      == refusal(1, no_room + smaller_path)
    expect read_file("plan.svg") is none
    expect run_command("yard.json --path-width {each("0", "6", "nan")}").exit_code == 2
  })
}

// Returns the number in the SVG's element with this id, or 0 if there is none.
fn figure(svg: Str, id: Str) -> Int {
  element = svg.cut_text("id=\"{id}\"").1 else return 0
  (element.cut('>').1 else "").cut('<').0.to_int() else panic("{id} holds a number")
}

test "the totals on the plan and in the summary equal the plants that are marked" with scenarios {
  with_tool(() => {
    ran = run_command("yard.json {each("", "--spacing 0.15", "--spacing 0.6 --bed-area 4")}")
    marked = ran.stdout.count(`class="plant"`)
    expect marked > 100 and figure(ran.stdout, "plants-total") == marked
    expect Flower.all.sum(flower => figure(ran.stdout, "plants-{flower.name}")) == marked
    expect ran.stderr == "{ran.stdout.count(`class="bed"`)} beds, {marked} hedge plants\n"
  })
}

test "each option reaches the design" with scenarios {
  with_tool(() => {
    style = Style { path_width: 0.7, narrowest_bed: 1.6, bed_area: 13, spacing: 0.4 }
    ran = run_command("yard.json --path-width 0.7 --narrowest-bed 1.6 --bed-area 13 --spacing 0.4")
    expect ran.stdout == drawing.svg(plan.design(Plot.parse(yard), style))
  })
}

test "if every bed is too narrow, the plan is all gravel" with scenarios {
  with_tool(() => {
    ran = run_command("yard.json --narrowest-bed 5")
    expect ran.exit_code == 0
    expect ran.stderr == "0 beds, 0 hedge plants\n{no_bed}{smaller_widths}\n"
    expect ran.stdout.count(`class="plant"`) == 0
  })
}

test "beds are made larger if too little would be planted" with scenarios {
  with_tool(() => {
    expect summary_for(plain_yard(12, 10)) == "8 beds, 300 hedge plants\n"
    expect summary_for(plain_yard(10, 12)) == "8 beds, 300 hedge plants\n"
    expect summary_for(plain_yard(12, 16), "--narrowest-bed 2") == "8 beds, 460 hedge plants\n"
  })
}

test "beds stay as they are if they cover enough, or if their size is given" with scenarios {
  with_tool(() => {
    expect summary_for(plain_yard(6, 11)) == "4 beds, 148 hedge plants\n"
    expect summary_for(plain_yard(12, 9)) == "8 beds, 272 hedge plants\n"
    expect summary_for(plain_yard(12, 10), "--bed-area 8") == "8 beds, 156 hedge plants\n"
    expect run_command("-", input: samples.courtyard_json).stderr == "30 beds, 1328 hedge plants\n"
  })
}

// A yard of 12 by 16 m, with a passage 3 m long between these two values of x.
fn yard_with_passage(left: F64, right: F64, entrances: Str) -> Text {
  `{"boundary":[[0,0],[L,0],[L,-3],[R,-3],[R,0],[12,0],[12,16],[0,16]],"entrances":[E]}`
    .replace("L", "{left}")
    .replace("R", "{right}")
    .replace("E", entrances)
}

test "a slit is no way in" with scenarios {
  with_tool(() => {
    expect run_command("- -o plan.svg", input: yard_with_passage(5.99, 6.01, "[6,-3]"))
      == refusal(1, too_narrow(1))
    expect run_command("- -o plan.svg", input: yard_with_passage(5.75, 6.25, "[6,16],[6,-3]"))
      == refusal(1, too_narrow(2))
    expect read_file("plan.svg") is none
  })
}

test "a passage of 0.6 m is a way in, and so is one with a door in its side" with scenarios {
  with_tool(() => {
    plot = each(yard_with_passage(5.7, 6.3, "[6,-3]"), yard_with_passage(5.55, 6.45, "[5.55,-2]"))
    expect run_command("- -o plan.svg", input: plot)
      == CommandResult { exit_code: 0, stderr: "16 beds, 518 hedge plants\n" }
  })
}

// The same court, with a wide passage that a tree blocks.
const courts_with_tree = `{"boundary":[[0,0],[10,0],[10,2],[14,2],[14,-8],[38,-8],[38,8],[14,8],`
  + `[14,5],[10,5],[10,20],[0,20]],"entrances":[[5,0]],"trees":[{"at":[12,3.5],"radius":1}]}`

test "a court gets its own beds, though a larger one is cut off from it" with scenarios {
  with_tool(() => {
    (plot, whole) = each((courts_with_gap, 578), (courts_with_tree, 596))
    ran = run_command("-", input: plot)
    expect ran.exit_code == 0 and ran.stderr.starts_with("16 beds, ")
    expect ran.stdout.contains(">198 of {whole} m² can be mirrored")
    expect ran.stdout.contains(`id="axis" points="5,-8 5,20"`)
  })
}

test "cut-off ground is reported, just after the counts" with scenarios {
  with_tool(() => {
    (plot, area) = each((courts_with_gap, 378), (courts_with_tree, 388), (gated_garden, 192))
    ran = run_command("- -o plan.svg", input: plot)
    expect ran.exit_code == 0 and read_file("plan.svg") is not none
    expect ran.stderr.lines().get(1) == cut_off(area)
  })
}

test "nothing is cut off from a path that is narrower than the gate" with scenarios {
  with_tool(() => {
    expect run_command("- -o plan.svg --path-width 0.8", input: gated_garden)
      == CommandResult { exit_code: 0, stderr: "28 beds, 782 hedge plants\n" }
    expect run_command("- --path-width 0.899", input: gated_garden).stderr.lines().size == 1
  })
}

test "whatever is cut off behind a court, all of it is reported" (seed: Int) with scenarios {
  set_time_limit(120s)
  drawn = gardens.court_with_annex(seed)
  least = (drawn.cut_off - drawn.gap_area).round().to_int_clamped()
  most = (drawn.cut_off + drawn.gap_area).round().to_int_clamped()
  with_tool(() => {
    ran = run_command(
      "- -o plan.svg --path-width {drawn.style.path_width}",
      input: survey_of(drawn.plot),
    )
    expect ran.exit_code == 0
    expect any area in least..=most { ran.stderr.lines().get(1) == cut_off(area) }
  })
}

// Returns the lines after the counts, for a yard with closets of these areas behind slits.
fn notes_for_closets(first: F64, second: F64, options: Str = "") -> List<Text> {
  var corners: List<(F64, F64)> = [(0, 0), (12, 0), (12, 16)]
  for (x, area) in [(8.0, first), (2.0, second)] {
    top = 16.1 + area / 2
    corners.extend([(x + 0.1, 16), (x + 0.1, 16.1), (x + 2, 16.1), (x + 2, top), (x, top), (x, 16)])
  }

  plot = Plot { ..samples.rectangle(12, 16), boundary: samples.polygon(corners + [(0, 16)]) }
  notes_for(survey_of(plot), options)
}

test "cut-off ground is added up, and reported from 5 m²" with scenarios {
  with_tool(() => {
    expect notes_for_closets(2.5, 2.4) == []
    expect notes_for_closets(2.5, 2.5) == [cut_off(5)]

    // The second closet has no room for a path, so it isn't cut off.
    expect notes_for_closets(6.6, 1.8) == [cut_off(7)]

    notes = notes_for_closets(4, 4, "--narrowest-bed 5")
    expect notes.size == 2 and notes[0] == cut_off(8) and notes[1].starts_with(no_bed)
  })
}

test "a smaller path width isn't suggested for a gap that no path fits" with scenarios {
  with_tool(() => {
    plot = courts_with_gap.replace("[[5,0]]", "[[5,0],[34,0]]")
    expect run_command("- -o plan.svg {each("", "--path-width 0.6")}", input: plot)
      == refusal(1, apart)
  })
}

test "a smaller path width is suggested if 0.6 would join the two that are named" with scenarios {
  with_tool(() => {
    // The tree leaves 0.8 m on each side, between the first door and the one at the far end.
    divided = courts_with_gap.replace("]]}", `],DOORS],"trees":[{"at":[5,12],"radius":4.2}]}`)
    expect run_command("-", input: divided.replace("DOORS", each("[5,20]", "[5,20],[34,0]")))
      == refusal(1, apart + smaller_path)
    expect run_command("-", input: divided.replace("DOORS", "[34,0],[5,20]")) == refusal(1, apart)
    expect run_command("- --path-width 0.6", input: divided.replace("DOORS", "[5,20]")).exit_code
      == 0
  })
}

test "a window that isn't on a wall is refused" with scenarios {
  with_tool(() => {
    expect run_command("- -o plan.svg", input: with_window(yard, "[6,0.4]"))
      == refusal(1, "the window isn't on the boundary")
    expect read_file("plan.svg") is none
  })
}

const square_yard = `{"boundary":[[0,0],[20,0],[20,20],[0,20]],"entrances":[[20,20]]}`

test "a window in a corner gets a plan with no beds" with scenarios {
  with_tool(() => {
    ran = run_command("- -o plan.svg", input: with_window(square_yard, "[0,0]"))
    expect ran.exit_code == 0 and read_file("plan.svg") is not none
    expect ran.stderr.starts_with("0 beds, 0 hedge plants\n{no_bed}")
  })
}

test "a swing lets a corner's window look along the diagonal" with scenarios {
  with_tool(() => {
    plot = with_window(square_yard, "[0,0]")
    expect run_command("- -o plan.svg --swing {each(45, 60)}", input: plot)
      == CommandResult { exit_code: 0, stderr: "16 beds, 988 hedge plants\n" }
    expect run_command("- --swing 0", input: plot) == run_command("-", input: plot)
    expect run_command("- --swing {each("-1", "60.1", "nan")}", input: plot).exit_code == 2
  })
}

test "a swing needs a window, even if it's 0" with scenarios {
  with_tool(() => {
    expect run_command("yard.json -o plan.svg --swing {each(0, 10)}")
      == refusal(2, needs_window("--swing"))
    expect read_file("plan.svg") is none
  })
}

test "a window is reported if its axis mirrors under 75% of what another would" with scenarios {
  with_tool(() => {
    plot = `{"boundary":[[0,0],[20,0],[20,30],[0,30]],"entrances":[[10,0],[10,30]]}`
    expect notes_for(with_window(plot, "[4,0]")) == [window_cost(240, 597)]

    // The doors cost their ground twice, so 75% of 596.9 m² is mirrored from x = 7.566.
    expect notes_for(with_window(plot, "[7.55,0]")) == [window_cost(447, 597)]
    expect notes_for(with_window(plot, "[7.58,0]")) == []
  })
}

test "a window over cut-off ground is reported last, against the ground that is reached"
    with scenarios {
  with_tool(() => {
    notes = notes_for(with_window(courts_with_gap, "[22,-8]"))
    expect notes.size == 3 and notes[0] == cut_off(378) and notes[1].starts_with(no_bed)
    expect notes[2] == window_cost(0, 198)
  })
}

test "hidden beds are reported, and are still planted and counted" with scenarios {
  with_tool(() => {
    counts = run_command("- -o plan.svg", input: yard_down_passage).stderr
    expect run_command("- -o plan.svg", input: with_window(yard_down_passage, "[10,-6]"))
      == CommandResult { exit_code: 0, stderr: "{counts}{hidden(14, 16)}\n" }
  })
}

test "hidden beds are reported after the window's cost" with scenarios {
  with_tool(() => {
    // This yard goes on for another 20 m to the right, which has no mirror image.
    wider = yard_down_passage.replace("[20,", "[40,")
    notes = notes_for(with_window(wider, "[10,-6]"))
    expect notes.size == 2 and notes[0] == window_cost(250, 480)
    expect notes[1] == hidden(14, 16)
  })
}

test "the view is printed or saved in place of the plan, with the same messages" with scenarios {
  with_tool(() => {
    plot = each(
      `{"boundary":[[0,0],[12,0],[12,16],[0,16]],"entrances":[[6,0]],`
        + `"trees":[{"at":[3,8],"radius":0.8}],"window":{"at":[6,-0.2],"height":5}}`,
      with_window(yard_down_passage, "[10,-6]"),
      with_window(courts_with_gap, "[22,-8]"),
    )
    printed = run_command("- --view", input: plot)
    expect printed.stdout.starts_with("<svg ")
      and printed.stdout.contains("from the window</title>")
    expect run_command("- -o view.svg --view", input: plot)
      == CommandResult { exit_code: 0, stderr: run_command("-", input: plot).stderr }
    expect read_file("view.svg") == printed.stdout
  })
}

test "the view needs a window, and is named before a swing" with scenarios {
  with_tool(() => {
    expect run_command("yard.json {each("--view", "-o plan.svg --view", "--swing 5 --view")}")
      == refusal(2, needs_window("--view"))
    expect read_file("plan.svg") is none
  })
}

test "a gate that only the avenue fits cuts ground off, if the window's axis misses it"
    with scenarios {
  with_tool(() => {
    // The gate's own 0.9 m² is cut off with the garden, since it has room for such a path.
    for (at, is_reached) in [("[6,-9]", true), ("[5,-9]", false)] {
      ran = run_command("- -o plan.svg --path-width 0.899", input: with_window(gated_garden, at))
      expect ran.exit_code == 0 and ran.stderr.contains(cut_off(193)) != is_reached
    }
  })
}

// Returns the start of the sheet's SHA-256.
fn fingerprint(sheet: Str) -> Text { codec.hex(sha256.sha256(sheet)[..8]) }

// Other tests read back what a sheet means. These fingerprints also guard all that those pass over,
// such as its colors, ornaments and layout. Change one only when that picture is meant to change.
test "the examples' plans and view don't change by a byte" with scenarios {
  with_tool(() => {
    (plot, options, expected) = each(
      (samples.courtyard_json, "", "ac963b03e2f5d507"),
      (samples.upstairs_json, "", "f90eb31748861e7d"),
      (samples.upstairs_json, "--view", "650fd6575f872d89"),
    )
    expect fingerprint(run_command("- {options}", input: plot).stdout) == expected
  })
}

test "a drain that is outside or too large is refused" with scenarios {
  with_tool(() => {
    plot = plain_yard(20, 30)
    expect run_command("- -o plan.svg", input: with_drains(plot, `{"at":[20,15]},{"at":[20.1,10]}`))
      == refusal(1, "drain 2 is outside the boundary")
    expect run_command("- -o plan.svg", input: with_drains(plot, `{"at":[10,15],"radius":2.1}`))
      == refusal(1, `"drains[0].radius": must be above 0, and at most 2 meters`)
    expect read_file("plan.svg") is none
  })
}

test "beds that drain covers take are reported, with their twins, and each only once"
    with scenarios {
  with_tool(() => {
    // The yard has 20 beds if there are no drains.
    (drains, stderr) = each(
      (`{"at":[17,3]},{"at":[3,3],"radius":0.4}`, "18 beds, 1236 hedge plants\n{graveled(2)}\n"),
      (`{"at":[17,3]}`, "18 beds, 1236 hedge plants\n{graveled(2)}\n"),
      (`{"at":[10,10],"radius":0.5},{"at":[0,12]}`, "20 beds, 1380 hedge plants\n"),
      (`{"at":[10,10],"radius":0.6}`, "18 beds, 1244 hedge plants\n{graveled(2)}\n"),
      (
        `{"at":[10,4],"radius":0.6},{"at":[10,4.5],"radius":0.6},{"at":[17,3]},{"at":[3,3]}`,
        "16 beds, 1092 hedge plants\n{graveled(4)}\n",
      ),
    )
    expect run_command("- -o plan.svg", input: with_drains(plain_yard(20, 30), drains))
      == CommandResult { exit_code: 0, stderr }
  })
}

test "beds that drain covers take are reported last, and aren't counted as hidden" with scenarios {
  with_tool(() => {
    wider = with_window(yard_down_passage.replace("[20,", "[40,"), "[10,-6]")
    notes = notes_for(with_drains(wider, `{"at":[2,2]}`))
    expect notes.size == 3 and notes[0] == window_cost(250, 480)
    expect notes[1] == hidden(12, 14) and notes[2] == graveled(2)
  })
}

test "if drain covers take every bed, there is still a plan and a view" with scenarios {
  with_tool(() => {
    plot =
      with_drains(with_window(yard, "[6,0]"), `{"at":[6,8],"radius":2},{"at":[3,3]},{"at":[3,13]}`)
    ran = run_command("- --bed-area 10000 {each("", "--view")}", input: plot)
    expect ran.exit_code == 0 and ran.stdout.starts_with("<svg ")
    expect ran.stderr.starts_with("0 beds, 0 hedge plants\n{no_bed}")
      and ran.stderr.ends_with("\n{graveled(4)}\n")
  })
}

test "an empty list of drains changes nothing" with scenarios {
  with_tool(() => {
    (plot, options) = (with_window(yard, "[6,0]"), each("", "--view"))
    expect run_command("- {options}", input: with_drains(plot, ""))
      == run_command("- {options}", input: plot)
  })
}

test "drain covers on a basin and on the avenue cost no beds, and hide none" with scenarios {
  with_tool(() => {
    plot = `{"boundary":[[0,0],[12,0],[12,16],[0,16]],"entrances":[[6,0]],`
      + `"trees":[{"at":[3,8],"radius":0.8}],"window":{"at":[6,0],"height":5},`
      + `"drains":[{"at":[9,8]},{"at":[6,3]}]}`
    ran = run_command("- {each("", "--view")}", input: plot)
    expect ran.exit_code == 0 and not ran.stdout.contains(`class="basin"`)
    expect ran.stderr == "12 beds, 396 hedge plants\n{hidden(1, 12)}\n"
  })
}

// An L-shaped passage of 59 m², with a gate of 0.9 m to a garden of 192 m².
const garden_behind_ell = `{"boundary":[[0,0],[5.55,0],[5.55,-1],[-3,-1],[-3,20],[-4.5,20],`
  + `[-4.5,-2.5],[14,-2.5],[14,-1],[6.45,-1],[6.45,0],[12,0],[12,16],[0,16]],"entrances":[E]}`

test "a door in a long, bent passage leads on to the garden that it faces" with scenarios {
  with_tool(() => {
    (doors, stderr) = each(
      ("[6,-2.5]", "8 beds, 326 hedge plants\n"),
      ("[6,-2.5],[0,8]", "14 beds, 512 hedge plants\n"),
    )
    expect run_command("- -o plan.svg", input: garden_behind_ell.replace("E", doors))
      == CommandResult { exit_code: 0, stderr }
  })
}

// A yard with a porch, and a gate of 0.8 m to a larger court.
const yard_between_porch_and_court = `{"boundary":[[0,0],[5.55,0],[5.55,-1],[4,-1],[4,-3],[8,-3],`
  + `[8,-1],[6.45,-1],[6.45,0],[12,0],[12,7.6],[13,7.6],[13,0],[30,0],[30,16],[13,16],[13,8.4],`
  + `[12,8.4],[12,16],[0,16]],"entrances":[E]}`

test "a porch leads on to its yard, though a door in the yard leads to a larger court"
    with scenarios {
  with_tool(() => {
    plot = yard_between_porch_and_court.replace("E", each("[6,-3],[0,8]", "[0,8],[6,-3]"))
    expect run_command("- -o plan.svg", input: plot)
      == CommandResult { exit_code: 0, stderr: "30 beds, 1218 hedge plants\n" }
  })
}

test "of two courts that doors in one porch face, the smaller is cut off" with scenarios {
  with_tool(() => {
    plot = `{"boundary":[[0,0],[4.05,0],[4.05,-1],[0,-1],[0,-9],[10,-9],[10,-1],[4.95,-1],[4.95,0],`
      + `[6,0],[6,3],[1.95,3],[1.95,4],[8,4],[8,20],[-4,20],[-4,4],[1.05,4],[1.05,3],[0,3]],`
      + `"entrances":[[1.5,0],[4.5,3]]}`
    expect notes_for(plot) == [cut_off(80)]
  })
}

test "a gate that only the avenue fits doesn't join the doors on each side of it" with scenarios {
  with_tool(() => {
    plot = gated_garden.replace("[[2,-5]]", "[[2,-5],[0,8]]")
    expect run_command("- -o plan.svg --path-width 0.899", input: plot)
      == refusal(1, apart + smaller_path)
  })
}

test "an alley with room for a path in its corner is cut off, whichever way the plot lies"
    with scenarios {
  with_tool(() => {
    (survey, area, mirrored) = each(
      (
        `{"boundary":[[0,0],[0,28],[18,28],[18,0.9],[18.9,0.9],[18.9,28],[19.8,28],[19.8,0]],`
          + `"entrances":[[9,0]]}`,
        25,
        502,
      ),
      (
        `{"boundary":[[0,0],[13,0],[13,18],[0.9,18],[0.9,18.9],[13,18.9],[13,19.8],[0,19.8]],`
          + `"entrances":[[0,9]]}`,
        12,
        232,
      ),
    )
    plot = Plot.parse(survey)
    ran = run_command("-", input: survey_of(each(plot, samples.swapped(plot))))
    expect ran.stderr.lines().get(1) == cut_off(area)
    expect ran.stdout.contains(">{mirrored} of ")
  })
}

test "smaller widths are suggested only if the smallest would give a bed" with scenarios {
  with_tool(() => {
    expect notes_for(with_window(yard, "[0,0]"))[0] == no_bed
    expect notes_for(with_drains(plain_yard(7, 6), `{"at":[1.8,2]},{"at":[1.8,4]}`))
      == [no_bed, graveled(4)]
    expect notes_for(plain_yard(4, 12)) == [no_bed + smaller_widths]
  })
}

test "a smaller path isn't suggested if the smallest has no way in, or no room" with scenarios {
  with_tool(() => {
    expect run_command("-", input: plain_yard(12, 16, [samples.tree(6, 0.5, 1)]))
      == refusal(1, blocked)
    expect run_command("-", input: plain_yard(0.5, 5)) == refusal(1, no_room)
  })
}

test "a smaller path is suggested if it would unblock a door, whatever becomes of the others"
    with scenarios {
  with_tool(() => {
    // The first tree leaves 0.4 m beside one door, and the second stands on the other.
    plot = samples.rectangle(12, 16, [samples.tree(6.9, 0, 0.5), samples.tree(6, 16, 1)])
    (beside, under) = (point(6, 0), point(6, 16))
    expect run_command("-", input: survey_of(Plot { ..plot, entrances: [beside, under] }))
      == refusal(1, blocked + smaller_path)
    expect run_command("-", input: survey_of(Plot { ..plot, entrances: [under, beside] }))
      == refusal(1, blocked)
  })
}

// Returns a yard that is often too small for a bed or a path. It may have a tree by its door, a
// window and a drain cover.
fn cramped_yard(edit rng: random.Rng) -> Text {
  (width, height) = (0.4 + 8 * rng.float().powi(2), 0.4 + 10 * rng.float())
  by_door = samples.tree(min(width / 2 + 1.2 * rng.float(), width), 0.3 * rng.float(), 0.3)
  var survey = plain_yard(width, height, [by_door][..rng.below(2)])
  if rng.chance(0.3) {
    survey = with_window(survey, "[{width * rng.float()},{height}]")
  }

  if rng.chance(0.3) {
    survey = with_drains(survey, "\{\"at\":[{width / 4},{height / 3}]}")
  }

  survey
}

test "in any yard, smaller widths are suggested just if the smallest would help" (seed: Int)
    with scenarios {
  set_time_limit(120s)
  var rng = random.new(seed)
  with_tool(() => {
    for _ in 0..8 {
      survey = cramped_yard(edit rng)
      command = "- -o plan.svg {["", "--bed-area 4"][rng.below(2)]}"
      widths = ["", "--path-width 0.6", "--path-width 2 --narrowest-bed 2"][rng.below(3)]
      told = run_command("{command} {widths}", input: survey).stderr
      smallest = run_command("{command} --path-width 0.6 --narrowest-bed 0.5", input: survey)
      would_help = if told.contains(no_room) {
        not smallest.stderr.contains(no_room)
      } else if told.contains(blocked) {
        smallest.exit_code == 0
      } else {
        told.starts_with("0 beds")
          and smallest.exit_code == 0
          and not smallest.stderr.starts_with("0 beds")
      }

      expect told.contains("a smaller") == would_help
    }
  })
}
