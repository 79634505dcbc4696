import math { tau }
import random
import ./geometry { Bounds, direction, point }
import ./samples { is_near, rectangle }

test "a door is as wide as it's asked to be, around its entrance" {
  all = stretches(rectangle(12.2, 16), 1.3, 0.5)
  door = Bounds.of(all.filter(one => one.is_door).flat_map(one => [one.inner.start, one.inner.end]))
  expect distance(door.low, point(5.45, 0)) < touching
  expect distance(door.high, point(6.75, 0)) < touching
  expect all.all(one => one.inner.length() <= 0.5 + touching)
  expect is_near(all.sum(one => one.inner.length()), 56.4)
  expect is_near(Polygon { corners: all.map(one => one.outer.start) }.area(), 12.8 * 16.6)
}

test "a thin wall takes no ground from the plot on its other side" {
  far = 5 + each(0.02, 0.2, 0.4)
  boundary = samples.polygon([(0, 0), (9, 0), (9, 9), (far, 9), (far, 3), (5, 3), (5, 9), (0, 9)])
  all = stretches(Plot { boundary, entrances: [], trees: [] }, 1, 0.5)
  expect all.all(one => boundary.depth(one.outer.start) <= touching)
}

// Returns the length of wall that is door.
fn door_length(boundary: Polygon, entrance: Point, width: F64) -> F64 {
  all = stretches(Plot { boundary, entrances: [entrance], trees: [] }, width, 0.5)
  all.filter(one => one.is_door).sum(one => one.inner.length())
}

test "corners in the middle of a wall don't change a door, wherever it is" (seed: Int) {
  var rng = random.new(seed)
  for plot in [samples.uneven(seed), samples.lettered(seed, :you, 12, thinnest: 1)] {
    walls = plot.boundary.edges()
    corners =
      walls.flat_map(wall => wall.pieces(0.02 + 0.5 * rng.float())).map(piece => piece.start)
    for wall in walls {
      entrance = wall.at([0, 0.02, rng.float()][rng.below(3)])
      width = 0.6 + 2 * rng.float()
      expect is_near(
        door_length(Polygon { corners }, entrance, width),
        door_length(plot.boundary, entrance, width),
        0.0001,
      )
    }
  }
}

test "a door in a round wall has its full width, however many corners that has" (seed: Int) {
  var rng = random.new(seed)
  (count, radius, width) = (rng.between(12, 720), 5 + 10 * rng.float(), 0.6 + rng.float())
  corners = List.filled_by(count, i => direction(tau * F64(i) / F64(count)) * radius)
  boundary = Polygon { corners }
  for at in [0, 0.02, rng.float()] {
    entrance = boundary.edge([0, count - 1, rng.below(count)][rng.below(3)]).at(at)
    expect is_near(door_length(boundary, entrance, width), width, 0.03)
  }
}

test "a door goes on past a small step in its wall" {
  boundary = samples.polygon([
    (0, 0),
    (3.9, 0),
    (3.9, -0.02),
    (4.1, -0.02),
    (4.1, 0),
    (9, 0),
    (9, 9),
    (0, 9),
  ])
  expect is_near(door_length(boundary, point(4, -0.02), 1), 1.04)
}

test "a door ends at a square corner, and doesn't show on the other side of a thin wall" {
  boundary = samples.polygon([(0, 0), (9, 0), (9, 9), (5.1, 9), (5.1, 3), (5, 3), (5, 9), (0, 9)])
  expect is_near(door_length(boundary, each(point(0.2, 0), point(8.8, 0), point(5, 3.2)), 1), 0.7)
  expect is_near(door_length(boundary, each(point(0, 0), point(5, 6)), 1), 1)
}
