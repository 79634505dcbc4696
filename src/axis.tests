import ./geometry { Segment, disc, distance }
import ./samples { is_near, rectangle, tree }

fn passes_through(axis: Axis, points: [Point]) -> Bool {
  points.all(p => is_near(axis.to_frame(p).x, 0))
}

test "an image is straight across the axis, and as far from it" (
  degrees: i16,
  offset: i8,
  x: i8,
  y: i8,
) {
  angle = F64(degrees).to_radians()
  right = point(angle.cos(), angle.sin())
  p = point(F64(x), F64(y))
  image = Axis { angle, offset: F64(offset) }.mirror(p)
  expect is_near(image.dot(right) - F64(offset), F64(offset) - p.dot(right), 1e-9)
  expect is_near(image.cross(right), p.cross(right), 1e-9)
}

test "a rectangle is mirrored through its door, however it's turned" {
  tilted = Axis { angle: each(0.0, 0.3, 1.234, 3.13), offset: 2 }
  choice = choose(tilted.frame(rectangle(10, 16)))
  expect passes_through(choice.axis, [tilted.to_frame(point(5, 0)), tilted.to_frame(point(5, 16))])
  expect is_near(choice.area, 160 - pi / 2, 0.1)
}

test "a large tree turns the axis, so that it costs its ground only once" {
  choice = choose(rectangle(10, 16, [tree(2.5, 8, 2)]))
  expect passes_through(choice.axis, [point(0, 8), point(10, 8)])
  expect is_near(choice.area, 160 - 4 * pi - pi, 0.1)
}

test "a tie goes to the axis through the first entrance" {
  doors: List<Point> = [point(5, 0), point(0, 8), point(5, 16), point(10, 8)]
  first = each(0, 1)
  plot = Plot { ..rectangle(10, 16), entrances: doors[first..] + doors[..first] }
  expect passes_through(choose(plot).axis, [doors[first], doors[first + 2]])
}

fn is_usable(plot: Plot, p: Point) -> Bool {
  plot.boundary.contains(p)
    and plot.trees.all(t => distance(t.center, p) > t.radius)
    and plot.entrances.all(door => distance(door, p) > 1)
}

// The slow and obvious way to measure: count the points of a grid whose images are usable too.
fn counted_area(plot: Plot, axis: Axis) -> F64 {
  var count = 0
  for row in -60..60 {
    for column in -60..60 {
      p = point(F64(column), F64(row)) * 0.2
      if is_usable(plot, p) and is_usable(plot, axis.mirror(p)) { count += 1 }
    }
  }

  F64(count) * 0.04
}

test "no other axis mirrors more, by a count of points" {
  set_time_limit(120s)
  plot = samples.uneven(each(0..6))
  choice = choose(plot)
  expect is_near(counted_area(plot, choice.axis), choice.area, 1.5)
  for step in 0..25 {
    for offset in -3..=3 {
      other = Axis { angle: F64(step) * pi / 25, offset: F64(offset) * 0.7 }
      expect counted_area(plot, other) <= choice.area + 1.5
    }
  }
}

// Returns the part of the outline that is to the left of the line.
fn cut_along(outline: Polygon, line: Segment) -> Polygon {
  var corners = List<Point>()
  for edge in outline.edges() {
    a = line.left_of(edge.start)
    b = line.left_of(edge.end)
    if a >= 0 { corners.push(edge.start) }
    if (a < 0) != (b < 0) { corners.push(edge.at(a / (a - b))) }
  }

  Polygon { corners }
}

// The exact area that a boundary shares with its mirror image. It adds up a fan of triangles, of
// which those that run clockwise take away.
fn shared_area(boundary: Polygon, axis: Axis) -> F64 {
  image = Polygon { corners: boundary.corners.reversed().map(p => axis.mirror(p)) }
  boundary.edges().sum(wall => {
    var triangle = Polygon { corners: [boundary.corners[0], wall.start, wall.end] }
    var part = copy image
    if triangle.area().abs() < 1e-9 { return 0 }
    is_clockwise = triangle.area() < 0
    if is_clockwise { triangle.corners.reverse() }
    for side in triangle.edges() { part = cut_along(part, side) }
    if is_clockwise { -part.area() } else { part.area() }
  })
}

// What the trees and entrances take from that, by a count of points 10 cm apart.
fn lost_area(plot: Plot, axis: Axis) -> F64 {
  var near = Set<(Int, Int)>()
  for circle in plot.trees + plot.entrances.map(center => Circle { center, radius: 1 }) {
    box = disc(circle.center * 10, circle.radius * 10 + 2).bounds()
    for column in box.low.x.to_int_clamped()..box.high.x.to_int_clamped() {
      for row in box.low.y.to_int_clamped()..box.high.y.to_int_clamped() { near.add((column, row)) }
    }
  }

  var count = 0
  for (column, row) in near {
    p = point(F64(column) + 0.5, F64(row) + 0.5) / 10
    image = axis.mirror(p)
    if plot.boundary.contains(p) and not is_usable(plot, p) and plot.boundary.contains(image) {
      count += if is_usable(plot, image) { 2 } else { 1 }
    }
  }

  F64(count) / 100
}

// Returns the axis that mirrors one point onto the other.
fn axis_between(a: Point, b: Point) -> Axis {
  right = (b - a) / distance(a, b)
  Axis { angle: right.y.atan2(right.x), offset: a.mix(b, 0.5).dot(right) }
}

// Returns axes that mirror one point of the walls onto another, from among the corners and points
// that are spread evenly. Each of the best few is then nudged for as long as that helps.
fn rivals(boundary: Polygon) -> List<Axis> {
  spacing = boundary.edges().sum(wall => wall.length()) / 24
  marks = boundary.corners + boundary.evenly_around(spacing)
  var scored = List<(F64, Point, Point)>()
  for i, a in marks {
    for b in marks[..i] {
      if distance(a, b) > 0.1 {
        scored.push((shared_area(boundary, axis_between(a, b)), a, b))
      }
    }
  }

  scored
    .sorted_by(((area, _, _)) => -area)
    .first_items(12)
    .map(((_, a, b)) => nudged(boundary, axis_between(a, b), spacing))
}

fn nudged(boundary: Polygon, start: Axis, first_step: F64) -> Axis {
  var best = start, most = shared_area(boundary, start), step = first_step
  reach = boundary.bounds().extent().length() / 2
  while step > 0.002 {
    from = best
    for (turn, shift) in [
      (1.0, 0.0),
      (-1, 0),
      (0, 1),
      (0, -1),
      (1, 1),
      (1, -1),
      (-1, 1),
      (-1, -1),
    ] {
      other = Axis { angle: from.angle + turn * step / reach, offset: from.offset + shift * step }
      area = shared_area(boundary, other)
      if area > most + 0.001 {
        best = other
        most = area
      }
    }

    if best == from { step /= 2 }
  }

  best
}

fn measured_area(plot: Plot, axis: Axis) -> F64 {
  shared_area(plot.boundary, axis) - lost_area(plot, axis)
}

// A difference is noticeable if it's over 1%, and more than a count of points could be off by.
fn expect_best_axis(plot: Plot) {
  choice = choose(plot)
  area = measured_area(plot, choice.axis)
  unnoticed = 0.01 * area + 0.3
  expect is_near(choice.area, area, unnoticed)
  for other in rivals(plot.boundary) {
    if shared_area(plot.boundary, other) > area + unnoticed {
      expect measured_area(plot, other) <= area + unnoticed
    }
  }
}

table Scale | meters: F64 {
  yard      | 12
  court     | 30
  garden    | 100
  park      | 280
}

test "no other axis mirrors more of any L, T or U" (
  seed: Int,
  letter: samples.Letter,
  scale: Scale,
) {
  set_time_limit(120s)
  expect_best_axis(samples.lettered(seed, letter, scale.meters))
}

// The axis of the stem once fell between two of the offsets that were tried.
test "a long, thin T is mirrored along its stem, however it's turned" {
  set_time_limit(120s)
  boundary = samples.polygon([
    (-120, 0),
    (90, 0),
    (90, 1.5),
    (1.5, 1.5),
    (1.5, 200),
    (0, 200),
    (0, 1.5),
    (-120, 1.5),
  ])
  tilted = Axis { angle: each(0.0, 0.22, 0.385, 1.514, 2.5), offset: 0 }
  plot = tilted.frame(Plot { boundary, entrances: [point(0.75, 200)], trees: [] })
  expect passes_through(
    choose(plot).axis,
    [point(0.75, 0), point(0.75, 200)].map(p => tilted.to_frame(p)),
  )
  expect_best_axis(plot)
}

test "the areas that are found in one pass are those found one at a time" (seed: Int) {
  plot = samples.uneven(seed)
  strips = usable_strips(plot)
  bounds = plot.boundary.bounds()
  step = bounds.extent().x / F64(offset_steps)
  areas = mirrored_areas(strips, bounds.low.x, step)
  for i in 0..offset_steps by 63 {
    expect is_near(areas[i], mirrored_area(strips, bounds.low.x + F64(i) * step), 0.000001)
  }
}

// Returns the degrees by which the best axis through the plot's window turns to the left.
fn best_turn(plot: Plot, swing: F64) -> F64 {
  window = plot.window else panic("the plot has a window")
  axis = through(window, swing.to_radians(), plot).axis
  expect passes_through(axis, [window.at])
  along = axis.to_frame(window.wall.end) - axis.to_frame(window.wall.start)
  -along.y.atan2(along.x).to_degrees()
}

test "a window's axis turns as far as helps, but no farther than the swing" {
  (x, side) = each((0.0, -1.0), (20.0, 1.0))
  plot =
    Axis { angle: each(0.0, 2.0), offset: 3 }.frame(samples.with_window(rectangle(20, 20), x, 0))
  for (swing, turn) in [(0.0, 0.0), (0.3, 0.3), (30, 30), (45.4, 45), (60, 45)] {
    expect is_near(best_turn(plot, swing), side * turn)
  }
}

test "a tie between turns goes to the smaller" {
  // The window is at the tip of a notch in a round court, so most turns lose just twice the notch.
  rim = Polygon.around(point(0, 0), 10).corners
    .filter(p => p.x > -9.8)
    .sorted_by(p => p.y.atan2(p.x))
  court = Plot { boundary: Polygon { corners: rim + [point(0, 0)] }, entrances: [], trees: [] }
  expect is_near(best_turn(samples.with_window(court, 0, 0), 60), 0)
}

test "a slight turn isn't taken for a gain, where the window's wall is long" {
  plot = samples.with_any_window(samples.lettered(0, :you, 280), 0)
  window = plot.window else panic("the plot has a window")
  choice = through(window, F64(2).to_radians(), plot)
  expect is_near(choice.area, measured_area(plot, choice.axis), 1)
}

type Degrees = Int where 0 <= it <= 60

test "no other axis through a window, within its swing, mirrors more of any L, T or U" (
  seed: Int,
  letter: samples.Letter,
  scale: Scale,
  swing: Degrees,
) {
  set_time_limit(120s)
  plot = samples.with_any_window(samples.lettered(seed, letter, scale.meters), seed)
  window = plot.window else panic("the plot has a window")
  choice = through(window, F64(swing).to_radians(), plot)
  area = measured_area(plot, choice.axis)
  unnoticed = 0.01 * area + 0.3
  expect is_near(choice.area, area, unnoticed)
  expect best_turn(plot, F64(swing)).abs() <= F64(swing) + 0.000001

  along = (window.wall.end - window.wall.start) / window.wall.length()
  for step in -23 * swing..=23 * swing {
    turn = (F64(step) / 23).to_radians()
    right = along * turn.cos() + along.perpendicular() * turn.sin()
    other = axis_between(window.at - right, window.at + right)
    if shared_area(plot.boundary, other) > area + unnoticed {
      expect measured_area(plot, other) <= area + unnoticed
    }
  }
}

test "an axis is the same line in another's frame" (degrees: (i16, i16), offsets: (i8, i8)) {
  axis = Axis { angle: F64(degrees.0).to_radians(), offset: F64(offsets.0) }
  other = Axis { angle: F64(degrees.1).to_radians(), offset: F64(offsets.1) }
  on_axis = [point(0, -5), point(0, 9)].map(p => other.to_frame(axis.to_plot(p)))
  expect passes_through(axis.in_frame_of(other), on_axis)
}

test "a corner of a large plot is measured closely, if that's all that a window's axis mirrors" {
  plot = samples.with_any_window(samples.lettered(20, :you, 280), 20)
  window = plot.window else panic("the plot has a window")
  choice = through(window, F64(18).to_radians(), plot)
  expect choice.area < 1 and is_near(choice.area, measured_area(plot, choice.axis), 0.3)
}
