import ./samples { is_near }

fn cell_around(points: [(F64, F64)]) -> Cell {
  Cell.around(points.map(((x, y)) => point(x, y))) else panic("the points enclose an area")
}

test "a cell leaves out the points inside it, and needs an area" {
  cell = cell_around([(4, 2), (0, 0), (1, 1), (4, 0), (2, 0), (0, 2), (0, 0)])
  expect cell.outline.corners == [point(0, 0), point(4, 0), point(4, 2), point(0, 2)]
  expect cell.centroid() == point(2, 1)
  expect cell.ray(point(1, 1), point(0, 1)) is some(ray) and is_near(ray.length(), 1)
  expect Cell.around([]) is none
  expect Cell.around([point(0, 0), point(1, 1), point(2, 2)]) is none
}

test "a clipped corner isn't a main one" {
  expect cell_around([(0, 0), (9, 0), (9, 8), (8, 9), (0, 9)]).main_corners().corners.size == 4
  expect cell_around([(0, 0), (9, 0), (9, 1), (0, 9)]).main_corners().corners.size == 3
}

test "a cell's sectors make up the whole of it" (points: List<(i8, i8)>) {
  cell = Cell.around(points.map(((x, y)) => point(F64(x), F64(y)))) else return
  sectors = cell.sectors(cell.centroid(), [point(1, 0), point(-1, 2), point(-1, -2)])
  expect is_near(sectors.sum(sector => sector.area()), cell.area(), 0.03)
}

test "rounding noise along an upright side doesn't cost a corner" (noise: [Bool; 3]) {
  side = noise.map(is_off => if is_off { 4 + 1e-15 } else { 4.0 })
  expect cell_around([(0, 0), (0, 2), (side[0], 0), (side[1], 1), (side[2], 2)]).area() == 8
}
