import math { tau }
import ./gardens { drawn_garden, garden_with_tree_by_door }
import ./geometry { Polygon, point }
import ./grid
import ./samples { is_near, rectangle, tree }

test "an approach leads straight in to the walk, and a lone tree gets no ring" {
  paths = from_entrances(rectangle(20, 10, [tree(15, 5, 1)]), 1)
  expect paths[0].kind == :approach and paths[0].shape.line.start == point(10, 0)
  expect is_near(paths[0].shape.line.length(), 0.5)
  expect paths.all(path => path.shape.distance_to(point(15, 5)) > 3)
}

test "the walk goes around a tree that stands against a wall" {
  paths = from_entrances(rectangle(20, 10, [tree(19.5, 5, 1)]), 1)
  expect paths.any(path => path.shape.line.distance_to(point(18, 5)) < 0.01)
  expect paths.all(path => path.shape.distance_to(point(19.5, 5)) >= 1)
}

test "an entrance may be at the end of a narrow passage" {
  corners = [(0, 0), (9, 0), (9, 4), (14, 4), (14, 4.8), (9, 4.8), (9, 9), (0.0, 9.0)]
  boundary = Polygon { corners: corners.map(((x, y)) => point(x, y)) }
  paths = from_entrances(Plot { boundary, entrances: [point(14, 4.4)], trees: [] }, 1)
  expect 5 < paths[0].shape.line.length() < 5.5
}

// A yard whose first door is in a porch, which has a gate of this width.
fn porch(gate: F64) -> Plot {
  (left, right) = (6 - gate / 2, 6 + gate / 2)
  boundary = samples.polygon([
    (0, 0),
    (left, 0),
    (left, -0.4),
    (5, -0.4),
    (5, -2),
    (7, -2),
    (7, -0.4),
    (right, -0.4),
    (right, 0),
    (12, 0),
    (12, 16),
    (0, 16),
  ])
  Plot { boundary, entrances: [point(6, -2), point(6, 16)], trees: [] }
}

test "an approach leads on through a porch's gate, but not through a crack" {
  expect from_entrances(porch(each(0.62, 0.9, 1.0)), 1).count(path => path.kind == :approach) == 3
  expect from_entrances(porch(1.1), 1).count(path => path.kind == :approach) == 2
  expect from_entrances(porch(each(0.02, 0.58)), 1) fails AccessError.cut_off(2)
}

test "a door by a tree leads to the garden, though the corner behind the tree is nearer" {
  plot = Plot {
    ..rectangle(20, 10, [tree(1, 1.5, 0.5)]),
    entrances: [point(0.96, 0), point(10, 10)],
  }

  expect from_entrances(plot, 1) succeeds
}

test "an approach doesn't slip through a wall where that has a corner" {
  // The door is in a passage, and the corner at (10, 9) is right behind it.
  boundary = samples.polygon([
    (0, 0),
    (11, 0),
    (11, 12),
    (10.2, 12),
    (10.2, 3),
    (10, 3),
    (10, 9),
    (10, 12),
    (0, 12),
  ])
  paths = from_entrances(Plot { boundary, entrances: [point(10.2, 9)], trees: [] }, 1)
  expect paths[0].shape.line.end.x > 10.2 and paths[0].shape.line.end.y < 3
}

test "a plot that can't be walked is refused, with the reason" {
  expect from_entrances(rectangle(20, 0.9), 1) fails AccessError.no_room
  expect from_entrances(rectangle(20, 10, [tree(10, 0.5, 0.4)]), 1) fails AccessError.blocked(1)

  divided = Plot { ..rectangle(4, 20, [tree(2, 10, 1.2)]), entrances: [point(2, 0), point(2, 20)] }
  expect from_entrances(divided, 1) fails AccessError.cut_off(2)
  expect from_entrances(divided, 0.7).count(path => path.kind == :approach) == 2
}

// Returns the square just inside an entrance, if no other wall and no tree is near the way there.
fn doorstep(plot: Plot, entrance: Point, width: F64) -> grid.Square? {
  wall = try plot.boundary.edges().min_by(wall => wall.distance_to(entrance))
  depth = width / 2 + 2 * grid.step
  inside = entrance + (wall.end - wall.start).perpendicular() * (depth / wall.length())
  way = Segment { start: entrance, end: inside }
  is_open = plot.boundary.depth(inside) > depth - 0.001
    and plot.trees.all(t => way.distance_to(t.center) > t.radius + depth)
  if is_open { grid.square_of(inside) } else { none }
}

// The tests of whole gardens pass over any that is refused, and would all pass if every one were.
test "a garden is never refused if a path fits from each entrance to the others" (seed: Int) {
  set_time_limit(120s)
  (plot, style) = drawn_garden(seed)
  steps = plot.entrances.filter_map(entrance => doorstep(plot, entrance, style.path_width))
  if steps.size < plot.entrances.size { return }
  reached = grid.flooded(plot, style.path_width, [steps[0]])
  if steps.all(step => reached.has(step)) { expect from_entrances(plot, style.path_width) succeeds }
}

// The slow and obvious way to find an approach: step straight ahead from the door, in each
// direction, until there is room for a path. It keeps 5 cm more than it needs from the trees.
fn shortest_way_in(plot: Plot, door: Point, width: F64) -> F64? {
  for centimeters in 1..300 {
    length = F64(centimeters) / 100
    for i in 0..120 {
      angle = tau * F64(i) / 120
      way = Segment { start: door, end: door + point(angle.cos(), angle.sin()) * length }
      is_open = plot.trees.all(t => way.distance_to(t.center) > t.radius + width / 2 + 0.05)
        and plot.boundary.depth(way.end) > width / 2 + 0.01
        and plot.boundary.encloses(way)
      if is_open { return length }
    }
  }

  none
}

test "past any tree by a door, the approach is the shortest straight way in" (seed: Int) {
  set_time_limit(120s)
  (plot, style) = garden_with_tree_by_door(seed)
  shortest = shortest_way_in(plot, plot.entrances[0], style.path_width) else return
  expect from_entrances(plot, style.path_width)[0].shape.line.length() <= shortest + 0.05
}
