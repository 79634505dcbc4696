import ./samples { is_near, rectangle, tree }

fn carved(take plot: Plot, bed_area: F64) -> List<Path> {
  carve(
    axis.Axis { angle: 0, offset: plot.boundary.bounds().extent().x / 2 }.frame(plot),
    1,
    bed_area,
  )
}

fn clearings(paths: [Path]) -> List<Path> { paths.filter(path => path.kind == :clearing) }

test "the avenues meet in a clearing, and smaller beds take more cuts" {
  plain = carved(rectangle(20, 20), 1000)
  expect plain.count(path => path.kind == :avenue) == 2
    and not plain.any(path => path.kind == :alley)
  expect clearings(plain).size == 1
  expect distance(clearings(plain)[0].shape.line.start, point(0, 10)) < 0.01
  expect clearings(carved(rectangle(20, 20), 20)).size == 1 + 2
  expect clearings(carved(rectangle(20, 20), 6)).size == 1 + 2 + 8
}

test "the cross avenue lines up with a door on either side" {
  plot = Plot { ..rectangle(20, 20), entrances: [point(each(0.0, 20.0), 11.5)] }
  expect is_near(clearings(carved(plot, 1000))[0].shape.line.start.y, 11.5)
}

test "a tree gets a ring, wherever it stands, and the ring is joined to the rest" {
  x = each(4.0, 6.5, 10.0, 12.0, 15.0)
  y = each(3.0, 5.0, 10.0)
  paths = carved(rectangle(20, 20, [tree(x, y, 0.3)]), each(6.0, 12.0, 20.0, 40.0, 1000.0))
  center = point((x - 10).abs(), y)
  expect paths.any(path => path.kind == :walk and is_near(path.shape.distance_to(center), 0.3))
  expect paths.all(path => path.shape.distance_to(center) >= 0.3)
  expect network.joined_to_first(paths).size == paths.size
}
