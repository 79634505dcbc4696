import math { tau }
import random
import ./gardens { drawn_garden, garden_with_tree_by_door }
import ./geometry { Polygon, Segment, point }
import ./grid
import ./messages { too_narrow }
import ./plan
import ./refusals { AccessError }
import ./samples { is_near, rectangle, tree }
import ./site
import ./style { Style }

// Leaves out the last try, which could hide a fault in the first two.
fn from_entrances(plot: Plot, width: F64) -> List<Path> {
  all_together(plot, width) catch hindrance { fail refusals.explained(plot, hindrance) }
}

test "an approach leads straight in to the walk, and a lone tree gets no ring" {
  paths = from_entrances(rectangle(20, 10, [tree(15, 5, 1)]), 1)
  expect paths[0].kind == :approach and paths[0].shape.line.start == point(10, 0)
  expect is_near(paths[0].shape.line.length(), 0.5)
  expect paths.all(path => path.shape.distance_to(point(15, 5)) > 3)
}

test "the walk goes around a tree that stands against a wall" {
  paths = from_entrances(rectangle(20, 10, [tree(19.5, 5, 1)]), 1)
  expect paths.any(path => path.shape.line.distance_to(point(18, 5)) < 0.01)
  expect paths.all(path => path.shape.distance_to(point(19.5, 5)) >= 1)
}

test "an entrance may be at the end of a narrow passage" {
  corners = [(0, 0), (9, 0), (9, 4), (14, 4), (14, 4.8), (9, 4.8), (9, 9), (0.0, 9.0)]
  boundary = Polygon { corners: corners.map(((x, y)) => point(x, y)) }
  paths = from_entrances(Plot { boundary, entrances: [point(14, 4.4)], trees: [] }, 1)
  expect 5 < paths[0].shape.line.length() < 5.5
}

// A yard whose first door is in a porch, which has a gate of this width.
fn yard_with_porch(gate: F64) -> Plot {
  samples.yard_between(samples.porch(gate), [], [point(6, -2), point(6, 16)])
}

test "an approach leads on through a porch's gate, but not through a crack" {
  expect from_entrances(yard_with_porch(each(0.62, 0.9, 1.0)), 1)
      .count(path => path.kind == :approach)
    == 3
  expect from_entrances(yard_with_porch(1.1), 1).count(path => path.kind == :approach) == 2
  expect from_entrances(yard_with_porch(each(0.02, 0.58)), 1) fails AccessError {
    hindrance: :apart(1),
    is_path_too_wide: false,
  }
}

test "a door by a tree leads to the garden, though the corner behind the tree is nearer" {
  plot = Plot {
    ..rectangle(20, 10, [tree(1, 1.5, 0.5)]),
    entrances: [point(0.96, 0), point(10, 10)],
  }

  expect from_entrances(plot, 1) succeeds
}

test "an approach doesn't slip through a wall where that has a corner" {
  // The door is in a passage, and the corner at (10, 9) is right behind it.
  boundary = samples.polygon([
    (0, 0),
    (11, 0),
    (11, 12),
    (10.2, 12),
    (10.2, 3),
    (10, 3),
    (10, 9),
    (10, 12),
    (0, 12),
  ])
  paths = from_entrances(Plot { boundary, entrances: [point(10.2, 9)], trees: [] }, 1)
  expect paths[0].shape.line.end.x > 10.2 and paths[0].shape.line.end.y < 3
}

test "a plot that can't be walked is refused, with the reason" {
  expect from_entrances(rectangle(20, 0.9), 1) fails AccessError {
    hindrance: :no_room,
    is_path_too_wide: true,
  }

  expect from_entrances(rectangle(20, 10, [tree(10, 0.5, 0.4)]), 1) fails AccessError {
    hindrance: :blocked(0),
    is_path_too_wide: false,
  }

  divided = Plot { ..rectangle(4, 20, [tree(2, 10, 1.2)]), entrances: [point(2, 0), point(2, 20)] }
  expect from_entrances(divided, 1) fails AccessError {
    hindrance: :apart(1),
    is_path_too_wide: true,
  }

  expect from_entrances(divided, 0.7).count(path => path.kind == :approach) == 2
}

// Returns the square just inside an entrance, if no other wall and no tree is near the way there.
fn doorstep(plot: Plot, entrance: Point, width: F64) -> grid.Square? {
  wall = try plot.boundary.edges().min_by(wall => wall.distance_to(entrance))
  depth = width / 2 + 2 * grid.step
  inside = entrance + (wall.end - wall.start).perpendicular() * (depth / wall.length())
  way = Segment { start: entrance, end: inside }
  is_open = plot.boundary.depth(inside) > depth - 0.001
    and plot.trees.all(t => way.distance_to(t.center) > t.radius + depth)
  if is_open { grid.square_of(inside) } else { none }
}

// The tests of whole gardens pass over any that is refused, and would all pass if every one were.
test "a garden is never refused if a path fits from each entrance to the others" (seed: Int) {
  set_time_limit(120s)
  (plot, style) = drawn_garden(seed)
  steps = plot.entrances.filter_map(entrance => doorstep(plot, entrance, style.path_width))
  if steps.size < plot.entrances.size { return }
  reached = grid.flooded(plot, style.path_width, [steps[0]])
  if steps.all(step => reached.has(step)) { expect from_entrances(plot, style.path_width) succeeds }
}

// The slow and obvious way to find an approach: step straight ahead from the door, in each
// direction, until there is room for a path. It keeps 5 cm more than it needs from the trees.
fn shortest_way_in(plot: Plot, door: Point, width: F64) -> F64? {
  for centimeters in 1..300 {
    length = F64(centimeters) / 100
    for i in 0..120 {
      angle = tau * F64(i) / 120
      way = Segment { start: door, end: door + point(angle.cos(), angle.sin()) * length }
      is_open = plot.trees.all(t => way.distance_to(t.center) > t.radius + width / 2 + 0.05)
        and plot.boundary.depth(way.end) > width / 2 + 0.01
        and plot.boundary.encloses(way)
      if is_open { return length }
    }
  }

  none
}

test "past any tree by a door, the approach is the shortest straight way in" (seed: Int) {
  set_time_limit(120s)
  (plot, style) = garden_with_tree_by_door(seed)
  shortest = shortest_way_in(plot, plot.entrances[0], style.path_width) else return
  expect from_entrances(plot, style.path_width)[0].shape.line.length() <= shortest + 0.05
}

// A yard of 12 by 16 m. Its passage has these corners, from the left of its mouth to the right.
fn yard_behind(passage: [(F64, F64)], door: Point) -> Plot {
  corners: List<(F64, F64)> = [(6, 0), (6, 16), (-6, 16), (-6, 0)]
  Plot { boundary: samples.polygon(corners + passage), entrances: [door], trees: [] }
}

// Returns what the owner is told about a plot that is refused.
fn refusal(plot: Plot, width: F64) -> Text? {
  _ = from_entrances(plot, width) catch e { return "{e}" }
  none
}

type Centimeters = Int where 1 <= it <= 90

test "a straight passage is a way in if it's 0.6 m wide, or no longer than a doorway" (
  seed: Int,
  drawn: Centimeters,
) {
  var rng = random.new(seed)
  for gap in [F64(drawn) / 100, 0.01, 0.599, 0.6] {
    length = [0.3, 0.6, 0.62, 1 + 20 * rng.float()][rng.below(4)]
    left = 8 * rng.float() - 4
    across = if length < 1 { 0.5 } else { [0.0, 1, rng.float()][rng.below(3)] }
    plot = yard_behind(
      [(left, 0), (left, -length), (left + gap, -length), (left + gap, 0)],
      point(left + gap * across, -length),
    )
    expect refusal(samples.placed_anywhere(plot, edit rng), 1)
      == if gap >= 0.6 or length <= 0.6 { none } else { too_narrow(1) }
  }
}

test "a slit is named as the reason, however little can be seen through it" {
  plot = yard_behind([(0, 0), (-3, -30), (-2.99, -30), (0.01, 0)], point(-2.995, -30))
  expect refusal(plot, each(0.6, 1.0, 1.3, 2.0)) == too_narrow(1)
}

test "a slit isn't named if a tree or a bend is in the way too" {
  straight = yard_behind([(0, 0), (0, -3), (0.1, -3), (0.1, 0)], point(0.05, -3))
  expect from_entrances(Plot { ..straight, trees: [tree(0, 0.3, 0.5)] }, 1) fails AccessError {
    hindrance: :blocked(0),
    ..,
  }

  bent = yard_behind([(0, 0), (0, -3), (3, -3), (3, -2.7), (0.3, -2.7), (0.3, 0)], point(3, -2.85))
  expect from_entrances(bent, 1) fails AccessError { hindrance: :blocked(0), .. }
}

test "a door in any wall of a plain or a round yard is a way in, even in a corner" (seed: Int) {
  var rng = random.new(seed)
  for boundary in [rectangle(9, 7).boundary, Polygon.around(point(0, 0), 1.5 + 5 * rng.float())] {
    door = boundary.edge(rng.below(4)).at([0.0, 0.01, rng.float()][rng.below(3)])
    plot = samples.placed_anywhere(Plot { boundary, entrances: [door], trees: [] }, edit rng)
    expect refusal(plot, 0.6 + 2 * rng.float()) is none
  }
}

test "a door in a sharp corner needs 0.6 m between the walls where its doorway ends" {
  // There, the first corner is 0.59 m wide and the second 0.61 m.
  expect refusal(yard_behind([(-2.95, 0), (0, -6), (2.95, 0)], point(0, -6)), 1) == too_narrow(1)
  expect refusal(yard_behind([(-3.05, 0), (0, -6), (3.05, 0)], point(0, -6)), 1) is none
}

test "an approach takes the long way if the short one is through a slit" {
  // The door is in the side of a passage, and faces a slit that leads to a shed.
  plot = yard_behind(
    [
      (0, 0),
      (0, -6),
      (0.9, -6),
      (0.9, -5.1),
      (1.2, -5.1),
      (1.2, -6),
      (4, -6),
      (4, -4),
      (1.2, -4),
      (1.2, -4.9),
      (0.9, -4.9),
      (0.9, 0),
    ],
    point(0, -5),
  )
  expect from_entrances(plot, 1.5)[0].shape.line.end.y > 0
}

// The slow and obvious way to measure a gap: try each pair of points, 1 cm apart along the walls.
fn narrowest_across(boundary: Polygon, way: Segment) -> F64 {
  var least = F64.infinity()
  if way.length() <= 0.6 { return least }
  rest = Segment { ..way, start: way.at(0.6 / way.length()) }
  marks = (boundary.corners + boundary.evenly_around(0.01)).filter(p => rest.distance_to(p) < 0.7)
  right = marks.filter(p => rest.left_of(p) < -0.00001)
  for start in marks.filter(p => rest.left_of(p) > 0.00001) {
    for end in right {
      gap = Segment { start, end }
      if gap.length() < least and gap.gap(rest) == 0 { least = gap.length() }
    }
  }

  least
}

// The walls of this passage zigzag, so its narrowest place is seldom straight across.
fn ragged_passage(edit rng: random.Rng) -> Plot {
  var sides = [-1.0, 1.0].map(side => List.filled_by(5, i => {
    y = if i is 0 | 4 { F64(i) } else { F64(i) + rng.float() * 0.8 - 0.4 }
    (side * (0.1 + 0.38 * rng.float()), -0.5 * y)
  }))

  yard_behind(sides[0] + sides[1].reversed(), point(0, -2))
}

test "a ragged passage is a way in just if no walls in it are under 0.6 m apart" (seed: Int) {
  var rng = random.new(seed)
  for _ in 0..5 {
    plot = ragged_passage(edit rng)
    if refusal(plot, 1) is some(reason) {
      expect reason == too_narrow(1)
      expect narrowest_across(plot.boundary, Segment { start: point(0, -2), end: point(0, 0.51) })
        < 0.61
    } else {
      expect narrowest_across(plot.boundary, from_entrances(plot, 1)[0].shape.line) > 0.597
    }
  }
}

test "a porch's gate of just 0.6 m leads on to the yard, wherever the plot lies" (seed: Int) {
  var rng = random.new(seed)
  expect refusal(samples.placed_anywhere(yard_with_porch(0.6), edit rng), 1) is none
}

// Whether the paths from one door, with no others, take in the walk that passes another.
fn leads_past(plot: Plot, door: Point, other: Point) -> Bool {
  paths = from_entrances(Plot { ..plot, entrances: [door] }, 1)
  paths.any(path => path.kind == :walk and path.shape.distance_to(other) < 0.01)
}

test "a door leads through a gate just if there's as much ground behind it, in any shape" (
  seed: Int,
) {
  var rng = random.new(seed)
  for share in [0.7, 0.995, 1, 1.005, 1.1 + 3 * rng.float()] {
    plot = samples.placed_anywhere(gardens.passage_and_garden(edit rng, share), edit rng)
    (in_passage, in_garden) = (plot.entrances[0], plot.entrances[1])
    expect leads_past(plot, in_passage, in_garden) == (share >= 1)
    expect leads_past(plot, in_garden, in_passage) == (share <= 1)
  }
}

test "doors that each lead to the same court when alone are never refused together" (seed: Int) {
  set_time_limit(120s)
  var rng = random.new(seed)
  for count in [2, 3, 4, 6] {
    plot = samples.placed_anywhere(gardens.courts_around_yard(edit rng, count), edit rng)
    alone =
      plot.entrances.map(door => (door, from_entrances(Plot { ..plot, entrances: [door] }, 1)))

    // For each walk, the doors that lead to it.
    var groups = List<List<Point>>()
    for walk in alone.flat_map(((_, paths)) => paths.filter(path => path.kind == :walk)) {
      groups.push_unique(alone.filter(((_, paths)) => paths.has(walk)).map(((door, _)) => door))
    }

    for entrances in groups {
      expect from_entrances(Plot { ..plot, entrances }, 1) succeeds
    }
  }
}

// A round yard with a tree, behind a crooked passage. Its doors are at this x in the passage's end,
// and at this corner of the yard. From x = -0.15 on, the first has a thin view of the yard.
fn yard_behind_crook(x: F64, corner: Int) -> Plot {
  passage: List<(F64, F64)> = [
    (-0.45, 0),
    (0.15, -3),
    (-0.45, -6),
    (0.45, -6),
    (1.05, -3),
    (0.45, 0),
  ]
  right: List<(F64, F64)> = [(3, 0.8), (5.2, 3), (6, 6), (5.2, 9), (3, 11.2)]
  boundary = samples.polygon(
    passage + right + [(0, 12)] + right.reversed().map(((across, y)) => (-across, y))
  )
  Plot { boundary, entrances: [point(x, -6), boundary.corners[6 + corner]], trees: [tree(2, 9, 1)] }
}

test "a door with a thin view of the yard isn't blocked once there is a second door" {
  plot = yard_behind_crook(-0.14, 4)
  expect plan.design(Plot { ..plot, entrances: plot.entrances[..each(1, 2)] }, Style {}).beds.size
    > 0
}

fn is_accepted(plot: Plot) -> Bool {
  _ = site.Access(plot, 1) catch AccessError(_) { return false }
  true
}

test "however thin a door's view, if it gets a plan alone then it does with any other" {
  set_time_limit(120s)
  plot = yard_behind_crook(-0.15 + 0.002 * F64(each(0..12)), each(0..11))
  if plot.entrances.all(door => is_accepted(Plot { ..plot, entrances: [door] })) {
    expect is_accepted(plot) and is_accepted(Plot { ..plot, entrances: plot.entrances.reversed() })
  }
}
