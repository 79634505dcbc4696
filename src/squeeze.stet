// Measures the gap between the walls on the two sides of a straight way. The gap may lie at any
// slant to the way, and the way may be anywhere in it, even against one wall.
import ./geometry { Point, Polygon, Segment, disc, touching }

// Lines through the end of a way are tried from points on the walls that are this far apart.
const step = 0.01

// Whether the way, after its first `skipped` meters, passes between walls that are less than
// `width` apart. The boundary runs counterclockwise, and encloses the way.
pub fn is_squeezed(boundary: Polygon, way: Segment, skipped: F64, width: F64) -> Bool {
  if way.length() <= skipped + touching { return false }
  rest = Segment { ..way, start: way.at(skipped / way.length()) }
  near = boundary.edges().filter(wall => wall.gap(rest) < width).flat_map(wall => parts(wall, way))
  right = near.filter(wall => is_on_right(wall, way))
  near.filter(wall => not is_on_right(wall, way)).any(left => right.any(other => {
    left.gap(other) < width
      and (lines_across(left, other, rest, width) + lines_across(other, left, rest, width)).any(
        across => across.length() < width and across.gap(rest) <= touching
      )
  }))
}

// Splits a wall that is on both sides of the way's endless line, as the entrance's own wall is.
fn parts(wall: Segment, way: Segment) -> List<Segment> {
  (a, b) = (way.left_of(wall.start), way.left_of(wall.end))
  if min(a, b) >= -touching or max(a, b) <= touching { return [wall] }
  middle = wall.at(a / (a - b))
  [Segment { ..wall, end: middle }, Segment { ..wall, start: middle }]
}

// The plot is to the left of each wall, which settles it for one that the way runs right along.
fn is_on_right(wall: Segment, way: Segment) -> Bool {
  aside = way.left_of(wall.at(0.5))
  if aside.abs() > touching { return aside < 0 }
  (wall.end - wall.start).dot(way.end - way.start) > 0
}

// Two walls are nearest where one of them ends. If the way doesn't pass there, then the narrowest
// place that it does pass is at one of its own ends.
fn lines_across(from: Segment, to: Segment, way: Segment, width: F64) -> List<Segment> {
  var lines = [from.start, from.end].map(start => Segment { start, end: to.nearest(start) })
  for through in [way.start, way.end] {
    for start in points_near(from, through, width) {
      if to.met_by(Segment { start, end: through }) is some(end) {
        lines.push(Segment { start, end })
      }
    }
  }

  lines
}

fn points_near(wall: Segment, center: Point, radius: F64) -> List<Point> {
  span = disc(center, radius).covers(wall) else return []
  (low, high) = (max(span.low, 0), min(span.high, 1))
  if low >= high { return [] }
  steps = ((high - low) * wall.length() / step).ceil().to_int() else panic("a wall is finite")
  List.filled_by(steps + 1, i => wall.at(low + (high - low) * F64(i) / F64(steps)))
}
