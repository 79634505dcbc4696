import ./geometry { Bounds, point }
import ./samples { is_near, rectangle }

test "a door is as wide as it's asked to be, around its entrance" {
  all = stretches(rectangle(12.2, 16), 1.3, 0.5)
  door = Bounds.of(all.filter(one => one.is_door).flat_map(one => [one.inner.start, one.inner.end]))
  expect distance(door.low, point(5.45, 0)) < touching
  expect distance(door.high, point(6.75, 0)) < touching
  expect all.all(one => one.inner.length() <= 0.5 + touching)
  expect is_near(all.sum(one => one.inner.length()), 56.4)
  expect is_near(Polygon { corners: all.map(one => one.outer.start) }.area(), 12.8 * 16.6)
}

test "a thin wall takes no ground from the plot on its other side" {
  far = 5 + each(0.02, 0.2, 0.4)
  boundary = samples.polygon([(0, 0), (9, 0), (9, 9), (far, 9), (far, 3), (5, 3), (5, 9), (0, 9)])
  all = stretches(Plot { boundary, entrances: [], trees: [] }, 1, 0.5)
  expect all.all(one => boundary.depth(one.outer.start) <= touching)
}
