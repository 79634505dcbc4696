// The lines on standard error, in the order that they come. advice.tests has the one about no beds.
import server/scenarios { CommandResult, read_file, run_command }
import ./commands { notes_for, summary_for, with_tool }
import ./flowers { Flower }
import ./gardens
import ./messages { cut_off, graveled, hidden, no_bed, window_cost }
import ./plot { Plot }
import ./samples
import ./surveys {
  courts_with_gap, gated_garden, plain_yard, survey_of, with_drains, with_window, yard,
  yard_down_passage,
}

// Returns the number in the SVG's element with this id, or 0 if there is none.
fn figure(svg: Str, id: Str) -> Int {
  element = svg.cut_text("id=\"{id}\"").1 else return 0
  (element.cut('>').1 else "").cut('<').0.to_int() else panic("{id} holds a number")
}

test "the totals on the plan and in the summary equal the plants that are marked" with scenarios {
  with_tool(() => {
    ran = run_command("yard.json {each("", "--spacing 0.15", "--spacing 0.6 --bed-area 4")}")
    marked = ran.stdout.count(`class="plant"`)
    expect marked > 100 and figure(ran.stdout, "plants-total") == marked
    expect Flower.all.sum(flower => figure(ran.stdout, "plants-{flower.name}")) == marked
    expect ran.stderr == "{ran.stdout.count(`class="bed"`)} beds, {marked} hedge plants\n"
  })
}

test "beds are made larger if too little would be planted" with scenarios {
  with_tool(() => {
    expect summary_for(plain_yard(12, 10)) == "8 beds, 300 hedge plants\n"
    expect summary_for(plain_yard(10, 12)) == "8 beds, 300 hedge plants\n"
    expect summary_for(plain_yard(12, 16), "--narrowest-bed 2") == "8 beds, 460 hedge plants\n"
  })
}

test "beds stay as they are if they cover enough, or if their size is given" with scenarios {
  with_tool(() => {
    expect summary_for(plain_yard(6, 11)) == "4 beds, 148 hedge plants\n"
    expect summary_for(plain_yard(12, 9)) == "8 beds, 272 hedge plants\n"
    expect summary_for(plain_yard(12, 10), "--bed-area 8") == "8 beds, 156 hedge plants\n"
    expect run_command("-", input: samples.courtyard_json).stderr == "30 beds, 1328 hedge plants\n"
  })
}

// The same court, with a wide passage that a tree blocks.
const courts_with_tree = `{"boundary":[[0,0],[10,0],[10,2],[14,2],[14,-8],[38,-8],[38,8],[14,8],`
  + `[14,5],[10,5],[10,20],[0,20]],"entrances":[[5,0]],"trees":[{"at":[12,3.5],"radius":1}]}`

test "a court gets its own beds, though a larger one is cut off from it" with scenarios {
  with_tool(() => {
    (plot, whole) = each((courts_with_gap, 578), (courts_with_tree, 596))
    ran = run_command("-", input: plot)
    expect ran.exit_code == 0 and ran.stderr.starts_with("16 beds, ")
    expect ran.stdout.contains(">198 of {whole} m² can be mirrored")
    expect ran.stdout.contains(`id="axis" points="5,-8 5,20"`)
  })
}

test "cut-off ground is reported, just after the counts" with scenarios {
  with_tool(() => {
    (plot, area) = each((courts_with_gap, 378), (courts_with_tree, 388), (gated_garden, 192))
    ran = run_command("- -o plan.svg", input: plot)
    expect ran.exit_code == 0 and read_file("plan.svg") is not none
    expect ran.stderr.lines().get(1) == cut_off(area)
  })
}

test "nothing is cut off from a path that is narrower than the gate" with scenarios {
  with_tool(() => {
    expect run_command("- -o plan.svg --path-width 0.8", input: gated_garden)
      == CommandResult { exit_code: 0, stderr: "28 beds, 782 hedge plants\n" }
    expect run_command("- --path-width 0.899", input: gated_garden).stderr.lines().size == 1
  })
}

test "whatever is cut off behind a court, all of it is reported" (seed: Int) with scenarios {
  set_time_limit(120s)
  drawn = gardens.court_with_annex(seed)
  least = (drawn.cut_off - drawn.gap_area).round().to_int_clamped()
  most = (drawn.cut_off + drawn.gap_area).round().to_int_clamped()
  with_tool(() => {
    ran = run_command(
      "- -o plan.svg --path-width {drawn.style.path_width}",
      input: survey_of(drawn.plot),
    )
    expect ran.exit_code == 0
    expect any area in least..=most { ran.stderr.lines().get(1) == cut_off(area) }
  })
}

// Returns the lines after the counts, for a yard with closets of these areas behind slits.
fn notes_for_closets(first: F64, second: F64, options: Str = "") -> List<Text> {
  var corners: List<(F64, F64)> = [(0, 0), (12, 0), (12, 16)]
  for (x, area) in [(8.0, first), (2.0, second)] {
    top = 16.1 + area / 2
    corners.extend([(x + 0.1, 16), (x + 0.1, 16.1), (x + 2, 16.1), (x + 2, top), (x, top), (x, 16)])
  }

  plot = Plot { ..samples.rectangle(12, 16), boundary: samples.polygon(corners + [(0, 16)]) }
  notes_for(survey_of(plot), options)
}

test "cut-off ground is added up, and reported from 5 m²" with scenarios {
  with_tool(() => {
    expect notes_for_closets(2.5, 2.4) == []
    expect notes_for_closets(2.5, 2.5) == [cut_off(5)]

    // The second closet has no room for a path, so it isn't cut off.
    expect notes_for_closets(6.6, 1.8) == [cut_off(7)]

    notes = notes_for_closets(4, 4, "--narrowest-bed 5")
    expect notes.size == 2 and notes[0] == cut_off(8) and notes[1].starts_with(no_bed)
  })
}

test "an alley with room for a path in its corner is cut off, whichever way the plot lies"
    with scenarios {
  with_tool(() => {
    (survey, area, mirrored) = each(
      (
        `{"boundary":[[0,0],[0,28],[18,28],[18,0.9],[18.9,0.9],[18.9,28],[19.8,28],[19.8,0]],`
          + `"entrances":[[9,0]]}`,
        25,
        502,
      ),
      (
        `{"boundary":[[0,0],[13,0],[13,18],[0.9,18],[0.9,18.9],[13,18.9],[13,19.8],[0,19.8]],`
          + `"entrances":[[0,9]]}`,
        12,
        232,
      ),
    )
    plot = Plot.parse(survey)
    ran = run_command("-", input: survey_of(each(plot, samples.swapped(plot))))
    expect ran.stderr.lines().get(1) == cut_off(area)
    expect ran.stdout.contains(">{mirrored} of ")
  })
}

test "a gate that only the avenue fits cuts ground off, if the window's axis misses it"
    with scenarios {
  with_tool(() => {
    // The gate's own 0.9 m² is cut off with the garden, since it has room for such a path.
    for (at, is_reached) in [("[6,-9]", true), ("[5,-9]", false)] {
      ran = run_command("- -o plan.svg --path-width 0.899", input: with_window(gated_garden, at))
      expect ran.exit_code == 0 and ran.stderr.contains(cut_off(193)) != is_reached
    }
  })
}

test "a window is reported if its axis mirrors under 75% of what another would" with scenarios {
  with_tool(() => {
    plot = `{"boundary":[[0,0],[20,0],[20,30],[0,30]],"entrances":[[10,0],[10,30]]}`
    expect notes_for(with_window(plot, "[4,0]")) == [window_cost(240, 597)]

    // The doors cost their ground twice, so 75% of 596.9 m² is mirrored from x = 7.566.
    expect notes_for(with_window(plot, "[7.55,0]")) == [window_cost(447, 597)]
    expect notes_for(with_window(plot, "[7.58,0]")) == []
  })
}

test "a window over cut-off ground is reported last, against the ground that is reached"
    with scenarios {
  with_tool(() => {
    notes = notes_for(with_window(courts_with_gap, "[22,-8]"))
    expect notes.size == 3 and notes[0] == cut_off(378) and notes[1].starts_with(no_bed)
    expect notes[2] == window_cost(0, 198)
  })
}

test "hidden beds are reported, and are still planted and counted" with scenarios {
  with_tool(() => {
    counts = run_command("- -o plan.svg", input: yard_down_passage).stderr
    expect run_command("- -o plan.svg", input: with_window(yard_down_passage, "[10,-6]"))
      == CommandResult { exit_code: 0, stderr: "{counts}{hidden(14, 16)}\n" }
  })
}

test "hidden beds are reported after the window's cost" with scenarios {
  with_tool(() => {
    // This yard goes on for another 20 m to the right, which has no mirror image.
    wider = yard_down_passage.replace("[20,", "[40,")
    notes = notes_for(with_window(wider, "[10,-6]"))
    expect notes.size == 2 and notes[0] == window_cost(250, 480)
    expect notes[1] == hidden(14, 16)
  })
}

test "beds that drain covers take are reported, with their twins, and each only once"
    with scenarios {
  with_tool(() => {
    // The yard has 20 beds if there are no drains.
    (drains, stderr) = each(
      (`{"at":[17,3]},{"at":[3,3],"radius":0.4}`, "18 beds, 1236 hedge plants\n{graveled(2)}\n"),
      (`{"at":[17,3]}`, "18 beds, 1236 hedge plants\n{graveled(2)}\n"),
      (`{"at":[10,10],"radius":0.5},{"at":[0,12]}`, "20 beds, 1380 hedge plants\n"),
      (`{"at":[10,10],"radius":0.6}`, "18 beds, 1244 hedge plants\n{graveled(2)}\n"),
      (
        `{"at":[10,4],"radius":0.6},{"at":[10,4.5],"radius":0.6},{"at":[17,3]},{"at":[3,3]}`,
        "16 beds, 1092 hedge plants\n{graveled(4)}\n",
      ),
    )
    expect run_command("- -o plan.svg", input: with_drains(plain_yard(20, 30), drains))
      == CommandResult { exit_code: 0, stderr }
  })
}

test "beds that drain covers take are reported last, and aren't counted as hidden" with scenarios {
  with_tool(() => {
    wider = with_window(yard_down_passage.replace("[20,", "[40,"), "[10,-6]")
    notes = notes_for(with_drains(wider, `{"at":[2,2]}`))
    expect notes.size == 3 and notes[0] == window_cost(250, 480)
    expect notes[1] == hidden(12, 14) and notes[2] == graveled(2)
  })
}

test "if drain covers take every bed, there is still a plan and a view" with scenarios {
  with_tool(() => {
    plot =
      with_drains(with_window(yard, "[6,0]"), `{"at":[6,8],"radius":2},{"at":[3,3]},{"at":[3,13]}`)
    ran = run_command("- --bed-area 10000 {each("", "--view")}", input: plot)
    expect ran.exit_code == 0 and ran.stdout.starts_with("<svg ")
    expect ran.stderr.starts_with("0 beds, 0 hedge plants\n{no_bed}")
      and ran.stderr.ends_with("\n{graveled(4)}\n")
  })
}

test "drain covers on a basin and on the avenue cost no beds, and hide none" with scenarios {
  with_tool(() => {
    plot = `{"boundary":[[0,0],[12,0],[12,16],[0,16]],"entrances":[[6,0]],`
      + `"trees":[{"at":[3,8],"radius":0.8}],"window":{"at":[6,0],"height":5},`
      + `"drains":[{"at":[9,8]},{"at":[6,3]}]}`
    ran = run_command("- {each("", "--view")}", input: plot)
    expect ran.exit_code == 0 and not ran.stdout.contains(`class="basin"`)
    expect ran.stderr == "12 beds, 396 hedge plants\n{hidden(1, 12)}\n"
  })
}
