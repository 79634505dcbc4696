// When the program suggests smaller widths: for a plan with no beds, and then for each refusal.
import random
import server/scenarios { read_file, run_command }
import ./commands { notes_for, refusal, with_tool }
import ./geometry { point }
import ./messages { apart, blocked, graveled, no_bed, no_room, smaller_path, smaller_widths }
import ./plot { Plot }
import ./samples
import ./surveys { courts_with_gap, plain_yard, survey_of, with_drains, with_window, yard }

test "if every bed is too narrow, the plan is all gravel" with scenarios {
  with_tool(() => {
    ran = run_command("yard.json --narrowest-bed 5")
    expect ran.exit_code == 0
    expect ran.stderr == "0 beds, 0 hedge plants\n{no_bed}{smaller_widths}\n"
    expect ran.stdout.count(`class="plant"`) == 0
  })
}

test "smaller widths are suggested only if the smallest would give a bed" with scenarios {
  with_tool(() => {
    expect notes_for(with_window(yard, "[0,0]"))[0] == no_bed
    expect notes_for(with_drains(plain_yard(7, 6), `{"at":[1.8,2]},{"at":[1.8,4]}`))
      == [no_bed, graveled(4)]
    expect notes_for(plain_yard(4, 12)) == [no_bed + smaller_widths]
  })
}

test "a plot with no room for its paths gets no plan" with scenarios {
  with_tool(() => {
    expect run_command("- -o plan.svg", input: plain_yard(12, 0.5)) == refusal(1, no_room)
    expect run_command("- -o plan.svg", input: each(plain_yard(12, 0.7), plain_yard(0.9, 5)))
      == refusal(1, no_room + smaller_path)
    expect read_file("plan.svg") is none
  })
}

test "a smaller path isn't suggested if the smallest has no way in, or no room" with scenarios {
  with_tool(() => {
    expect run_command("-", input: plain_yard(12, 16, [samples.tree(6, 0.5, 1)]))
      == refusal(1, blocked)
    expect run_command("-", input: plain_yard(0.5, 5)) == refusal(1, no_room)
  })
}

test "a smaller path is suggested if it would unblock a door, whatever becomes of the others"
    with scenarios {
  with_tool(() => {
    // The first tree leaves 0.4 m beside one door, and the second stands on the other.
    plot = samples.rectangle(12, 16, [samples.tree(6.9, 0, 0.5), samples.tree(6, 16, 1)])
    (beside, under) = (point(6, 0), point(6, 16))
    expect run_command("-", input: plain_yard(12, 16, plot.trees[..1]))
      == refusal(1, blocked + smaller_path)
    expect run_command("-", input: survey_of(Plot { ..plot, entrances: [beside, under] }))
      == refusal(1, blocked + smaller_path)
    expect run_command("-", input: survey_of(Plot { ..plot, entrances: [under, beside] }))
      == refusal(1, blocked)
  })
}

test "a smaller path width isn't suggested for a gap that no path fits" with scenarios {
  with_tool(() => {
    plot = courts_with_gap.replace("[[5,0]]", "[[5,0],[34,0]]")
    expect run_command("- -o plan.svg {each("", "--path-width 0.6")}", input: plot)
      == refusal(1, apart)
  })
}

test "a smaller path width is suggested if 0.6 would join the two that are named" with scenarios {
  with_tool(() => {
    // The tree leaves 0.8 m on each side, between the first door and the one at the far end.
    divided = courts_with_gap.replace("]]}", `],DOORS],"trees":[{"at":[5,12],"radius":4.2}]}`)
    expect run_command("-", input: divided.replace("DOORS", each("[5,20]", "[5,20],[34,0]")))
      == refusal(1, apart + smaller_path)
    expect run_command("-", input: divided.replace("DOORS", "[34,0],[5,20]")) == refusal(1, apart)
    expect run_command("- --path-width 0.6", input: divided.replace("DOORS", "[5,20]")).exit_code
      == 0
  })
}

// Returns a yard that is often too small for a bed or a path. It may have a tree by its door, a
// window and a drain cover.
fn cramped_yard(edit rng: random.Rng) -> Text {
  (width, height) = (0.4 + 8 * rng.float().powi(2), 0.4 + 10 * rng.float())
  by_door = samples.tree(min(width / 2 + 1.2 * rng.float(), width), 0.3 * rng.float(), 0.3)
  var survey = plain_yard(width, height, [by_door][..rng.below(2)])
  if rng.chance(0.3) {
    survey = with_window(survey, "[{width * rng.float()},{height}]")
  }

  if rng.chance(0.3) {
    survey = with_drains(survey, "\{\"at\":[{width / 4},{height / 3}]}")
  }

  survey
}

test "in any yard, smaller widths are suggested just if the smallest would help" (seed: Int)
    with scenarios {
  set_time_limit(120s)
  var rng = random.new(seed)
  with_tool(() => {
    for _ in 0..8 {
      survey = cramped_yard(edit rng)
      command = "- -o plan.svg {["", "--bed-area 4"][rng.below(2)]}"
      widths = ["", "--path-width 0.6", "--path-width 2 --narrowest-bed 2"][rng.below(3)]
      told = run_command("{command} {widths}", input: survey).stderr
      smallest = run_command("{command} --path-width 0.6 --narrowest-bed 0.5", input: survey)
      would_help = if told.contains(no_room) {
        not smallest.stderr.contains(no_room)
      } else if told.contains(blocked) {
        smallest.exit_code == 0
      } else {
        told.starts_with("0 beds")
          and smallest.exit_code == 0
          and not smallest.stderr.starts_with("0 beds")
      }

      expect told.contains("a smaller") == would_help
    }
  })
}
