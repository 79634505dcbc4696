// Points, segments and polygons on the ground. Lengths are in meters, and y points up the plan.
import math { pi, tau }
import vectors

// Points that are this near are apart only by rounding.
pub const touching = 0.000001

pub type Point = vectors.Vec2<F64>

pub fn point(x: F64, y: F64) -> Point { vectors.vec2(x, y) }

// Returns the step of 1 m that is this many radians counterclockwise from the x axis.
pub fn direction(angle: F64) -> Point { point(angle.cos(), angle.sin()) }

pub fn distance(a: Point, b: Point) -> F64 { (a - b).length() }

pub data Bounds { low: Point, high: Point }

pub fn Bounds.of(points: [Point]) -> Bounds {
  require not points.is_empty()

  var low = points[0], high = points[0]
  for p in points {
    low = low.min(p)
    high = high.max(p)
  }

  Bounds { low, high }
}

pub fn Bounds.extent(self) -> Point { @high - @low }

pub fn Bounds.grown(self, by: F64) -> Bounds {
  Bounds { low: @low - point(by, by), high: @high + point(by, by) }
}

pub fn Bounds.overlaps(self, other: Bounds) -> Bool {
  @low.x <= other.high.x
    and other.low.x <= @high.x
    and @low.y <= other.high.y
    and other.low.y <= @high.y
}

pub data Segment { start: Point, end: Point }

pub fn Segment.length(self) -> F64 { distance(@start, @end) }

pub fn Segment.bounds(self) -> Bounds { Bounds.of([@start, @end]) }

// Returns the point that is this fraction of the way along.
pub fn Segment.at(self, fraction: F64) -> Point { @start + (@end - @start) * fraction }

// Cuts the segment into equal pieces, each of which is at most this long, but for rounding.
pub fn Segment.pieces(self, longest: F64) -> List<Segment> {
  count = ((@length() - touching) / longest).ceil().to_int() else panic("a segment is finite")
  List.filled_by(count, i => Segment {
    start: @at(F64(i) / F64(count)),
    end: @at(F64(i + 1) / F64(count)),
  })
}

pub fn Segment.nearest(self, p: Point) -> Point {
  along = @end - @start
  squared = along.length_squared()
  if squared == 0 { return @start }
  @at(((p - @start).dot(along) / squared).clamp(0, 1))
}

pub fn Segment.distance_to(self, p: Point) -> F64 { distance(@nearest(p), p) }

// Returns how far p is to the left of the segment's line. The segment must have a length.
pub fn Segment.left_of(self, p: Point) -> F64 { (@end - @start).cross(p - @start) / @length() }

// Whether the other's ends are on opposite sides, by more than a rounding error.
fn Segment.separates(self, other: Segment) -> Bool {
  a = (@end - @start).cross(other.start - @start)
  b = (@end - @start).cross(other.end - @start)
  min(a, b) < -1e-9 and max(a, b) > 1e-9
}

pub fn Segment.crosses(self, other: Segment) -> Bool { @separates(other) and other.separates(self) }

// Returns the point where the other's endless line meets the segment, unless they're parallel.
pub fn Segment.met_by(self, other: Segment) -> Point? {
  a = (other.end - other.start).cross(@start - other.start)
  b = (other.end - other.start).cross(@end - other.start)
  if a == b or min(a, b) > 0 or max(a, b) < 0 { return none }
  @at(a / (a - b))
}

// Returns the shortest distance between the two segments.
pub fn Segment.gap(self, other: Segment) -> F64 {
  if @crosses(other) { return 0 }
  min(
    min(@distance_to(other.start), @distance_to(other.end)),
    min(other.distance_to(@start), other.distance_to(@end)),
  )
}

// Returns the shortest line between two segments that don't cross.
pub fn Segment.link(self, other: Segment) -> Segment {
  links = [@start, @end].map(start => Segment { start, end: other.nearest(start) })
    + [other.start, other.end].map(end => Segment { start: @nearest(end), end })
  links.min_by(link => link.length()) else panic("there are four")
}

// A range of numbers, such as the fractions of the way along a segment.
pub data Span { low: F64, high: F64 }

// Returns what's left of the spans without the hole, in the same order.
pub fn spans_without(spans: [Span], hole: Span) -> List<Span> {
  var left = List<Span>()
  for span in spans {
    before = Span { ..span, high: min(span.high, hole.low) }
    after = Span { ..span, low: max(span.low, hole.high) }
    for part in [before, after] {
      if part.low < part.high { left.push(part) }
    }
  }

  left
}

// All the ground within the radius of a segment. It's a disc if the segment is a point.
pub data Capsule { line: Segment, radius: F64 }

pub fn disc(center: Point, radius: F64) -> Capsule {
  Capsule { line: Segment { start: center, end: center }, radius }
}

pub fn Capsule.grown(self, by: F64) -> Capsule { Capsule { ..self, radius: @radius + by } }

pub fn Capsule.bounds(self) -> Bounds { @line.bounds().grown(@radius) }

// The distance is negative inside the capsule.
pub fn Capsule.distance_to(self, p: Point) -> F64 { @line.distance_to(p) - @radius }

// Returns the two straight sides, of which a disc has none.
pub fn Capsule.sides(self) -> List<Segment> {
  along = (@line.end - @line.start).normalize() else return []
  [along.perpendicular() * @radius, along.perpendicular() * -@radius].map(shift => Segment {
    start: @line.start + shift,
    end: @line.end + shift,
  })
}

// Returns the fractions of the way along the segment's endless line that are in the capsule. The
// segment must have a length.
pub fn Capsule.covers(self, segment: Segment) -> Span? {
  along = segment.end - segment.start
  var fractions = List<F64>()
  for center in [@line.start, @line.end] {
    aside = segment.left_of(center)
    if aside.abs() >= @radius { continue }
    middle = (center - segment.start).dot(along) / along.length_squared()
    half = (@radius * @radius - aside * aside).sqrt() / along.length()
    fractions.extend([middle - half, middle + half])
  }

  for side in @sides() {
    a = segment.left_of(side.start)
    b = segment.left_of(side.end)
    if (a < 0) == (b < 0) { continue }
    fractions.push((side.at(a / (a - b)) - segment.start).dot(along) / along.length_squared())
  }

  Span { low: try fractions.min_by(f => f), high: try fractions.max_by(f => f) }
}

pub data Circle { center: Point, radius: F64 }

// Returns the ground within the circle, as a capsule.
pub fn Circle.disc(self) -> Capsule { disc(@center, @radius) }

pub fn Circle.moved(self, move: fn(Point) -> Point) -> Circle {
  Circle { ..self, center: move(@center) }
}

pub data Polygon { corners: List<Point> }

// Returns a polygon that encloses the circle, and is never more than 4 mm outside it. It's its own
// mirror image, both across and along.
pub fn Polygon.around(center: Point, radius: F64) -> Polygon {
  needed =
    (pi / (radius / (radius + 0.004)).acos()).ceil().to_int() else panic("a radius is finite")
  count = needed.round_up(8)
  reach = radius / (pi / F64(count)).cos()
  Polygon {
    corners: List.filled_by(count, i => {
      angle = tau * F64(i) / F64(count)
      center + point(angle.cos(), angle.sin()) * reach
    }),
  }
}

// Returns the edge from the corner at this index to the next one.
pub fn Polygon.edge(self, index: Int) -> Segment {
  Segment { start: @corners[index], end: @corners[(index + 1) % @corners.size] }
}

pub fn Polygon.edges(self) -> List<Segment> { List.filled_by(@corners.size, i => @edge(i)) }

pub fn Polygon.moved(self, move: fn(Point) -> Point) -> Polygon {
  Polygon { corners: @corners.map(p => move(p)) }
}

// Moves each edge of a counterclockwise polygon outward, or inward by a negative length. A sharp
// corner is blunted, so that it moves at most twice as far.
pub fn Polygon.grown(self, by: F64) -> Polygon {
  outward = @edges().map(edge => (edge.start - edge.end).normalize_or_zero().perpendicular())
  Polygon {
    corners: List.filled_by(@corners.size, i => {
      middle = outward[i].mix(outward[(i + @corners.size - 1) % @corners.size], 0.5)
      @corners[i] + middle.normalize_or_zero() * (by / max(middle.length(), 0.5))
    }),
  }
}

pub fn Polygon.bounds(self) -> Bounds { Bounds.of(@corners) }

// The area is negative if the corners run clockwise.
pub fn Polygon.area(self) -> F64 { @edges().sum(edge => edge.start.cross(edge.end)) / 2 }

// Returns each x at which the horizontal line at y crosses an edge, in order.
pub fn Polygon.crossings(self, y: F64) -> List<F64> {
  var xs = List<F64>()
  for i in 0..@corners.size {
    edge = @edge(i)
    if (edge.start.y <= y) != (edge.end.y <= y) {
      xs.push(edge.at((y - edge.start.y) / (edge.end.y - edge.start.y)).x)
    }
  }

  xs.sorted_by(x => x)
}

pub fn Polygon.contains(self, p: Point) -> Bool { @crossings(p.y).count(x => x < p.x) % 2 == 1 }

// Returns the point on the edges that is nearest to p.
pub fn Polygon.nearest(self, p: Point) -> Point {
  edge = @edges().min_by(edge => edge.distance_to(p)) else panic("a polygon has edges")
  edge.nearest(p)
}

// Returns how far p is inside the polygon, which is negative if it's outside.
pub fn Polygon.depth(self, p: Point) -> F64 {
  to_edge = distance(@nearest(p), p)
  if @contains(p) { to_edge } else { -to_edge }
}

// Whether the whole segment is inside the polygon or on its edges.
pub fn Polygon.encloses(self, line: Segment) -> Bool {
  if @edges().any(edge => edge.crosses(line)) { return false }

  // It could still slip out at a corner, so each stretch between the corners on it is tried.
  touched = @corners.filter(corner => line.distance_to(corner) <= touching)
  stops = (touched + [line.start, line.end]).sorted_by(p => distance(p, line.start))
  every i in 1..stops.size { @depth(stops[i - 1].mix(stops[i], 0.5)) >= -touching }
}

// Returns the shortest distance between the two polygons' edges, or none if that's over the limit.
pub fn Polygon.gap_within(self, other: Polygon, limit: F64) -> F64? {
  own_box = @bounds().grown(limit)
  other_box = other.bounds().grown(limit)
  other_edges = other.edges().filter(edge => edge.bounds().overlaps(own_box))
  var least: F64? = none
  for edge in @edges().filter(edge => edge.bounds().overlaps(other_box)) {
    box = edge.bounds().grown(least else limit)
    for other_edge in other_edges {
      if not other_edge.bounds().overlaps(box) { continue }
      gap = edge.gap(other_edge)
      if gap <= (least else limit) { least = gap }
    }
  }

  least
}

// Returns points at equal distances along the edges, of at most `spacing`. The first is the corner
// that is farthest out.
pub fn Polygon.evenly_around(self, spacing: F64) -> List<Point> {
  edges = @edges()
  length = edges.sum(edge => edge.length())
  count = (length / spacing).ceil().to_int() else panic("a polygon has a length")
  middle = @bounds().low.mix(@bounds().high, 0.5)
  tip = @corners.find_max_by(p => distance(p, middle)) else panic("a polygon has corners")
  var points = List<Point>(), walked = 0.0
  for edge in edges[tip..] + edges[..tip] {
    while points.size < count {
      due = F64(points.size) * length / F64(count) - walked
      if due >= edge.length() { break }
      points.push(edge.at(due / edge.length()))
    }

    walked += edge.length()
  }

  points
}
