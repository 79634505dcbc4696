fn segment(x1: F64, y1: F64, x2: F64, y2: F64) -> Segment {
  Segment { start: point(x1, y1), end: point(x2, y2) }
}

fn ell() -> Polygon {
  Polygon {
    corners: [point(0, 0), point(4, 0), point(4, 2), point(2, 2), point(2, 4), point(0, 4)],
  }
}

test "the gap between segments that cross, touch, run in line or are points" {
  base = segment(0, 0, 4, 0)
  expect base.gap(segment(2, -1, 2, 1)) == 0
  expect base.gap(segment(2, 0, 2, 1)) == 0
  expect base.gap(segment(6, 0, 9, 0)) == 2
  expect base.gap(segment(7, 4, 7, 4)) == 5
  expect base.gap(segment(-1, 3, 9, 3)) == 3
}

test "a polygon with a notch" {
  expect ell().area() == 12
  expect Polygon { corners: ell().corners.reversed() }.area() == -12
  expect ell().depth(point(1, 2)) == 1
  expect ell().depth(point(3, 3)) == -1
}
