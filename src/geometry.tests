import ./samples { segment }

fn ell() -> Polygon {
  Polygon {
    corners: [point(0, 0), point(4, 0), point(4, 2), point(2, 2), point(2, 4), point(0, 4)],
  }
}

test "the gap between segments that cross, touch, run in line or are points" {
  base = segment(0, 0, 4, 0)
  expect base.gap(segment(2, -1, 2, 1)) == 0
  expect base.gap(segment(2, 0, 2, 1)) == 0
  expect base.gap(segment(6, 0, 9, 0)) == 2
  expect base.gap(segment(7, 4, 7, 4)) == 5
  expect base.gap(segment(-1, 3, 9, 3)) == 3
}

test "a polygon with a notch" {
  expect ell().area() == 12
  expect Polygon { corners: ell().corners.reversed() }.area() == -12
  expect ell().depth(point(1, 2)) == 1
  expect ell().depth(point(3, 3)) == -1
}

test "the gap between polygons is measured from edge to edge, as far as a limit" {
  in_notch = Polygon { corners: [point(3, 2.5), point(5, 4), point(4, 5)] }
  expect ell().gap_within(in_notch, each(0.5, 100.0)) == 0.5
  expect in_notch.gap_within(ell(), 1) == 0.5
  expect ell().gap_within(in_notch, 0.49) is none
}

type Small = Int where -6 <= it <= 6

test "a capsule covers just the points that are within its radius" (ends: [Small; 8]) {
  at = ends.map(n => F64(n))
  capsule = Capsule { line: segment(at[0], at[1], at[2], at[3]), radius: 2 }
  line = segment(at[4], at[5], at[6], at[7])
  if line.length() == 0 { return }
  for step in 0..=50 {
    fraction = F64(step) / 50
    outside_by = capsule.distance_to(line.at(fraction))
    is_covered = capsule.covers(line) is some(span) and span.low <= fraction <= span.high
    expect outside_by.abs() < 1e-6 or is_covered == (outside_by < 0)
  }
}

// The rules are proved in terms of these measures, so each is compared with another way to get it.
fn points_along(line: Segment) -> List<Point> {
  List.filled_by(101, i => line.start.mix(line.end, F64(i) / 100))
}

fn least(lengths: [F64]) -> F64 {
  lengths.min_by(length => length) else panic("there are some")
}

test "distances are the least between points along the segments" (ends: [Small; 8]) {
  at = ends.map(n => F64(n))
  line = segment(at[0], at[1], at[2], at[3])
  other = segment(at[4], at[5], at[6], at[7])
  to_start = least(points_along(line).map(p => (p.x - at[4]).hypot(p.y - at[5])))
  expect -1e-9 <= to_start - line.distance_to(other.start) <= line.length() / 200 + 1e-9

  between = least(points_along(other).map(p => line.distance_to(p)))
  expect -1e-9 <= between - line.gap(other) <= other.length() / 200 + 1e-9
}

test "a polygon contains the points that it winds around" (seed: Int, letter: samples.Letter) {
  boundary = samples.lettered(seed, letter, 12).boundary

  // Some of these points are level with a corner.
  for y in boundary.corners.map(corner => corner.y) + [-3.3, 0.1, 2.7] {
    for x in -7..=7 {
      p = point(F64(x), y)
      if boundary.edges().any(edge => edge.distance_to(p) < 1e-9) { continue }
      turned = boundary.edges()
        .sum(edge => (edge.start - p).cross(edge.end - p).atan2((edge.start - p).dot(edge.end - p)))
      expect boundary.contains(p) == (turned.abs() > pi)
      expect (boundary.depth(p) > 0) == (turned.abs() > pi)
    }
  }
}

test "shapes that come within a margin of each other have bounds that do" (ends: [Small; 10]) {
  at = ends.map(n => F64(n))
  capsule = Capsule { line: segment(at[0], at[1], at[2], at[3]), radius: 1.5 }
  triangle = samples.polygon([(at[4], at[5]), (at[6], at[7]), (at[8], at[9])])
  if triangle.contains(capsule.line.start)
      or triangle.edges().any(edge => edge.gap(capsule.line) <= 1.5 + 0.75) {
    expect capsule.bounds().overlaps(triangle.bounds().grown(0.75))
  }
}

test "a polygon encloses a segment just if it holds every point of it" {
  // This one has two notches, so a line can leave and come back at corners alone.
  crown = samples.polygon([(0, 0), (4, 0), (4, 2), (4, 4), (3, 2), (2, 3), (1, 2), (0, 4), (0, 2)])
  for code in 0..625 {
    line = segment(F64(code % 5), F64(code / 5 % 5), F64(code / 25 % 5), F64(code / 125))
    expect crown.encloses(line)
      == every step in 0..=60 { crown.depth(line.at(F64(step) / 60)) > -1e-9 }
  }
}

test "points are spread evenly, with no gap over the spacing" {
  expect ell().evenly_around(4) == [point(0, 0), point(4, 0), point(2, 2), point(0, 4)]
  expect ell().evenly_around(3.9).size == 5
}

test "a polygon grows and shrinks by the same length on every side" {
  by = each(0.5, -0.25)
  grown = samples.square(0, 0).grown(by)
  expect distance(grown.corners[0], point(-by, -by)) < touching
  expect samples.is_near(grown.area(), (2 + 2 * by).powi(2), touching)

  spike = samples.polygon([(0, 0), (10, 0.1), (0, 0.2)])
  expect samples.is_near(distance(spike.grown(by).corners[1], point(10, 0.1)), 2 * by.abs())
}
