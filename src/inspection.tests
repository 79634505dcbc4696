import ./geometry { Segment, point }
import ./network { Path }
import ./plan { Style }
import ./samples { rectangle, tree }

fn alley(x1: F64, y1: F64, x2: F64, y2: F64) -> Path {
  Path.along(Segment { start: point(x1, y1), end: point(x2, y2) }, :alley, 0.6)
}

test "each way of spoiling a plan is caught" {
  // Its axis is at x = 6, and each quarter is one bed.
  sound = plan.design(rectangle(12, 16), Style { bed_area: 1000 })
  expect first_fault(sound) is none

  fault = each(Fault.all)
  var spoiled = copy sound
  match fault {
    :entrance_without_path => spoiled.plot.entrances.push(point(0, 3))
    :paths_not_joined => spoiled.paths.push(alley(3, 3, 3, 4))
    :path_through_tree => spoiled.plot.trees.push(tree(6.7, 3, 0.25))
    :path_through_wall => spoiled.paths.push(alley(0.2, 3, 0.6, 3))
    :bed_without_twin => spoiled.beds[1].plants[0].x += 0.01
    :bed_too_narrow => spoiled.style.narrowest_bed = 5
    :bed_outside => for i in 0..2 { spoiled.beds[i] = sound.beds[i].moved(p => p + point(0, 40)) }
    :bed_obstructed => match each(0, 1) {
      0 => spoiled.paths.push(alley(6, 3, 5, 3))
      else => spoiled.plot.trees.push(tree(3, 3, 0.2))
    }
    :bed_like_its_nearest => for edit bed in spoiled.beds { bed.flower = :rose }
  }

  expect first_fault(spoiled) == fault
}
