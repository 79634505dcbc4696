import ./axis { Axis }
import ./flowers { Flower }
import ./geometry { point }
import ./network { Path }
import ./plan
import ./samples { drain, rectangle, square, tree }
import ./style { Style }

fn alley(x1: F64, y1: F64, x2: F64, y2: F64) -> Path {
  Path.along(samples.segment(x1, y1, x2, y2), :alley, 0.6)
}

// Adds a passage to the first wall, and an approach that runs all along it at this x.
fn add_passage(edit plan: Plan, x: F64, width: F64, length: F64) {
  (left, right) = (x - width / 2, x + width / 2)
  passage = samples.polygon([(left, 0), (left, -length), (right, -length), (right, 0)]).corners
  yard = plan.plot.boundary.corners
  plan.plot.boundary = geometry.Polygon { corners: yard[..1] + passage + yard[1..] }
  plan.paths.push(approach(x, -length, x, 0.5))
}

test "each way of spoiling a plan is caught" {
  // Its axis is at x = 6, and each quarter is one bed.
  sound = plan.design(rectangle(12, 16), Style { bed_area: 1000 })
  expect first_fault(sound) is none

  fault = each(Fault.all)
  var spoiled = copy sound
  match fault {
    :entrance_without_path => spoiled.plot.entrances.push(point(0, 3))
    :paths_not_joined => spoiled.paths.push(alley(3, 3, 3, 4))
    :path_through_tree => spoiled.plot.trees.push(tree(6.7, 3, 0.25))
    :path_through_wall => spoiled.paths.push(alley(0.2, 3, 0.6, 3))
    :way_in_too_narrow => add_passage(edit spoiled, 6, 0.5, 3)
    :bed_without_twin => spoiled.beds[1].plants[0].x += 0.01
    :bed_too_narrow => spoiled.style.narrowest_bed = 5
    :bed_outside => for i in 0..2 { spoiled.beds[i] = sound.beds[i].moved(p => p + point(0, 40)) }
    :bed_obstructed => match each(0, 1) {
      0 => spoiled.paths.push(alley(6, 3, 5, 3))
      else => spoiled.plot.trees.push(tree(3, 3, 0.2))
    }
    :bed_on_drain => spoiled.plot.drains.push(drain(3, 3))
    :bed_like_its_nearest => for edit bed in spoiled.beds { bed.flower = :rose }
    :axis_misses_window => spoiled.plot = samples.with_window(sound.plot, 5, 0)
  }

  expect first_fault(spoiled) == fault
}

fn approach(x1: F64, y1: F64, x2: F64, y2: F64) -> Path {
  Path { ..alley(x1, y1, x2, y2), kind: :approach }
}

// The middle of its hedge is 2 m square, and this is its lower left corner.
fn bed_at(x: F64, y: F64, flower: Flower = :lavender) -> Bed {
  outline = square(x, y)
  Bed { outline, heart: point(x + 1, y + 1), flower, plants: outline.corners }
}

// A plan that is made by hand, so that each limit can be tried from both sides. The yard is 20 m
// square, and has an alley up its axis, at x = 10. These beds are to its right, and get twins.
fn yard_with(right: [Bed] = []) -> Plan {
  Plan {
    plot: rectangle(20, 20),
    style: Style {},
    axis: Axis { angle: 0, offset: 10 },
    mirrored_area: 400,
    paths: [approach(10, 0, 10, 1), alley(10, 1, 10, 19)],
    beds: beds.with_twins(right.map(bed => bed.moved(p => p - point(10, 0))))
      .map(bed => bed.moved(p => p + point(10, 0))),
  }
}

fn fault_with_paths(take plan: Plan, paths: [Path]) -> Fault? {
  plan.paths.extend(paths)
  first_fault(plan)
}

test "every entrance has to be on the center line of a path" {
  var plan = yard_with()
  plan.plot.entrances.insert(each(0, 1), point(0, 5))
  expect fault_with_paths(plan, [approach(0, 5, 10, 5)]) is none
  expect fault_with_paths(plan, [approach(0.01, 5, 10, 5)]) == :entrance_without_path
  expect fault_with_paths(plan, [approach(0, 5, 9, 5)]) == :paths_not_joined
}

test "paths are joined if their center lines meet, even by way of later ones" {
  expect fault_with_paths(yard_with(), [alley(10.015, 5, 15, 5)]) is none
  expect fault_with_paths(yard_with(), [alley(10.025, 5, 15, 5)]) == :paths_not_joined

  island = [alley(15, 5, 15, 9), alley(13, 7, 17, 7)]
  expect fault_with_paths(yard_with(), island) == :paths_not_joined
  expect fault_with_paths(yard_with(), island + [alley(10, 9, 15, 9)]) is none
}

test "a path of any kind has to keep its whole width off every tree" {
  var plan = yard_with()
  plan.plot.trees = [tree(3, 3, 1), tree(15, 5, 1)]
  kind = each(network.Kind.all)
  expect fault_with_paths(plan, [Path { ..alley(10, 6.31, 18, 6.31), kind }]) is none
  expect fault_with_paths(plan, [Path { ..alley(10, 6.29, 18, 6.29), kind }]) == :path_through_tree
}

test "any path but an approach has to keep its whole width off the walls" {
  kind = each(network.Kind.all)
  expect fault_with_paths(yard_with(), [Path { ..alley(10, 5, 19.69, 5), kind }]) is none
  expect fault_with_paths(yard_with(), [Path { ..alley(10, 5, 19.71, 5), kind }])
    == if kind == :approach { none } else { Fault.path_through_wall }
}

test "an approach may not go through a wall, or lead outside" {
  // A wall that is 20 cm thick juts in from the top, and has a corner in each face at y = 17.
  var plan = yard_with()
  plan.plot.boundary = samples.polygon([
    (0, 0),
    (20, 0),
    (20, 20),
    (2.2, 20),
    (2.2, 17),
    (2.2, 15),
    (2, 15),
    (2, 17),
    (2, 20),
    (0, 20),
  ])
  expect fault_with_paths(plan, [approach(0, 14.9, 10, 14.9)]) is none
  expect fault_with_paths(plan, [approach(0, 15.1, 10, 15.1)]) == :path_through_wall
  expect fault_with_paths(plan, [approach(0, 17, 10, 17)]) == :path_through_wall
  expect fault_with_paths(plan, [approach(10, 0, 10, -1)]) == :path_through_wall
}

fn fault_with_passage(width: F64, length: F64) -> Fault? {
  var plan = yard_with()
  add_passage(edit plan, 10, width, length)
  first_fault(plan)
}

test "past its doorway, an approach needs 0.6 m between the walls" {
  expect fault_with_passage(0.6, 3) is none
  expect fault_with_passage(0.597, 3) == :way_in_too_narrow
  expect fault_with_passage(0.1, 0.6) is none
  expect fault_with_passage(0.1, 0.603) == :way_in_too_narrow
}

type Unlike =
  | missing
  | flower
  | moved_corner
  | fewer_corners
  | moved_plant
  | fewer_plants
  | more_plants
  | same_side

test "a twin may not differ from its bed in any way" {
  var plan = yard_with([bed_at(12, 2), bed_at(12, 5, :rose)])
  expect first_fault(plan) is none

  spoiled = each(0..4)
  edit bed = plan.beds[spoiled]
  match each(Unlike.all) {
    :missing => _ = plan.beds.remove(spoiled)
    :flower => bed.flower = :daisy
    :moved_corner => bed.outline.corners[each(0..4)].y += 0.001
    :fewer_corners => _ = bed.outline.corners.pop()
    :moved_plant => bed.plants[each(0..4)].x += each(0.001, F64.nan())
    :fewer_plants => _ = bed.plants.pop()
    :more_plants => bed.plants.push(bed.heart)
    :same_side => bed = bed.moved(p => point(20 - p.x, p.y))
  }

  expect first_fault(plan) == :bed_without_twin
}

test "a bed has to be wide enough with its hedges, to within 4 cm" {
  var plan = yard_with([bed_at(12, 2)])
  plan.style.narrowest_bed = 2.27
  expect first_fault(plan) is none
  plan.style.narrowest_bed = 2.29
  expect first_fault(plan) == :bed_too_narrow

  // A heart that is far outside its bed doesn't make it wide.
  plan.style.narrowest_bed = 0.5
  plan.beds[each(0, 1)].heart.y += 5
  expect first_fault(plan) == :bed_too_narrow
}

test "a hedge may not touch a wall, on either side of the axis" {
  expect first_fault(yard_with([bed_at(17.87, 5)])) is none
  expect first_fault(yard_with([bed_at(each(17.89, 18.5), 5)])) == :bed_obstructed
  expect first_fault(yard_with([bed_at(21, 5)])) == :bed_outside

  var plan = yard_with([bed_at(17.87, 5)])
  shift = each(-0.02, 0.02)
  for edit corner in plan.plot.boundary.corners { corner.x += shift }
  expect first_fault(plan) == :bed_obstructed
}

test "a hedge may not touch a path or a tree, or go around a tree" {
  expect first_fault(yard_with([bed_at(10.43, 5)])) is none
  expect first_fault(yard_with([bed_at(10.41, 5)])) == :bed_obstructed

  var plan = yard_with([bed_at(12, 5)])
  x = each(7.0, 13.0)
  plan.plot.trees = [tree(x, 8.13, 1)]
  expect first_fault(plan) is none
  plan.plot.trees = [each(tree(x, 8.11, 1), tree(x, 6, 0.1), tree(x, 6, 2))]
  expect first_fault(plan) == :bed_obstructed
}

test "a hedge may touch a drain cover, but not overlap one or go around it" {
  var plan = yard_with([bed_at(12, 5)])
  x = each(7.0, 13.0)
  plan.plot.drains = [drain(10, 10), drain(x, 8.12, 1)]
  expect first_fault(plan) is none
  plan.plot.drains[1] = each(drain(x, 8.11999, 1), drain(x, 6, 1e-9), drain(x, 6, 2))
  expect first_fault(plan) == :bed_on_drain
}

test "one bed with the flower of its nearest is enough to fail" {
  // The first two are each other's nearest, so only the third is like its own.
  pair = [bed_at(12, 1, :rose), bed_at(12, 4, :daisy)]
  place = each(0..=2)
  y = each(8.0, 17.0)
  expect first_fault(yard_with(pair[..place] + [bed_at(12, y, :rose)] + pair[place..])) is none
  expect first_fault(yard_with(pair[..place] + [bed_at(12, y, :daisy)] + pair[place..]))
    == :bed_like_its_nearest
}

test "of beds that are equally near to within 5 cm, one that differs is enough" {
  // The bed at y = 8 is 2 m from a rose like itself, and a little more from a daisy.
  others = [bed_at(12, 1, :daisy), bed_at(12, 4, :rose), bed_at(12, 8, :rose)]
  expect first_fault(yard_with(others + [bed_at(12, 12.04, :daisy)])) is none
  expect first_fault(yard_with(others + [bed_at(12, 12.06, :daisy)])) == :bed_like_its_nearest
}

test "the axis has to pass through the window, and lead in from it within the swing" {
  var plan = yard_with()
  for (x, y, is_kept) in [(10.0, 0.0, true), (10.001, 0.0, false), (10.0, 20.0, false)] {
    plan.plot = samples.with_window(plan.plot, x, y)
    expect first_fault(plan) == if is_kept { none } else { Fault.axis_misses_window }
  }

  plan.plot = samples.with_window(plan.plot, 10, 0)
  angle = each(-30.0, 30.0).to_radians()
  plan.axis = Axis { angle, offset: 10 * angle.cos() }
  plan.style.swing = 30
  expect first_fault(plan) is none
  plan.style.swing = 29.99
  expect first_fault(plan) == :axis_misses_window
}
