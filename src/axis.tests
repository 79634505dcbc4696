import ./geometry { distance }
import ./samples { is_near, rectangle, tree }

fn passes_through(axis: Axis, points: [Point]) -> Bool {
  points.all(p => is_near(axis.to_frame(p).x, 0))
}

test "a rectangle is mirrored through its door, however it's turned" {
  turn = Axis { angle: each(0.0, 0.3, 1.234, 3.13), offset: 2 }
  choice = choose(turn.frame(rectangle(10, 16)))
  expect passes_through(choice.axis, [turn.to_frame(point(5, 0)), turn.to_frame(point(5, 16))])
  expect is_near(choice.area, 160 - pi / 2, 0.1)
}

test "a large tree turns the axis, so that it costs its ground only once" {
  choice = choose(rectangle(10, 16, [tree(2.5, 8, 2)]))
  expect passes_through(choice.axis, [point(0, 8), point(10, 8)])
  expect is_near(choice.area, 160 - 4 * pi - pi, 0.1)
}

test "a tie goes to the axis through the first entrance" {
  doors: List<Point> = [point(5, 0), point(0, 8), point(5, 16), point(10, 8)]
  first = each(0, 1)
  plot = Plot { ..rectangle(10, 16), entrances: doors[first..] + doors[..first] }
  expect passes_through(choose(plot).axis, [doors[first], doors[first + 2]])
}

fn is_usable(plot: Plot, p: Point) -> Bool {
  plot.boundary.contains(p)
    and plot.trees.all(t => distance(t.center, p) > t.radius)
    and plot.entrances.all(door => distance(door, p) > 1)
}

// The slow and obvious way to measure: count the points of a grid whose images are usable too.
fn counted_area(plot: Plot, axis: Axis) -> F64 {
  var count = 0
  for row in -60..60 {
    for column in -60..60 {
      p = point(F64(column), F64(row)) * 0.2
      if is_usable(plot, p) and is_usable(plot, axis.mirror(p)) { count += 1 }
    }
  }

  F64(count) * 0.04
}

test "no other axis mirrors more, by a count of points" {
  set_time_limit(120s)
  plot = samples.uneven(each(0..6))
  choice = choose(plot)
  expect is_near(counted_area(plot, choice.axis), choice.area, 1.5)
  for step in 0..25 {
    for offset in -3..=3 {
      other = Axis { angle: F64(step) * pi / 25, offset: F64(offset) * 0.7 }
      expect counted_area(plot, other) <= choice.area + 1.5
    }
  }
}
