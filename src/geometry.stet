// Points, segments and polygons on the ground. Lengths are in meters, and y points up the plan.
import vectors

pub type Point = vectors.Vec2<F64>

pub fn point(x: F64, y: F64) -> Point { vectors.vec2(x, y) }

pub fn distance(a: Point, b: Point) -> F64 { (a - b).length() }

pub data Bounds { low: Point, high: Point }

pub fn Bounds.of(points: [Point]) -> Bounds {
  require not points.is_empty()

  var low = points[0], high = points[0]
  for p in points {
    low = low.min(p)
    high = high.max(p)
  }

  Bounds { low, high }
}

pub fn Bounds.extent(self) -> Point { @high - @low }

pub data Segment { start: Point, end: Point }

pub fn Segment.length(self) -> F64 { distance(@start, @end) }

// Returns the point that is this fraction of the way along.
pub fn Segment.at(self, fraction: F64) -> Point { @start + (@end - @start) * fraction }

pub fn Segment.nearest(self, p: Point) -> Point {
  along = @end - @start
  squared = along.length_squared()
  if squared == 0 { return @start }
  @at(((p - @start).dot(along) / squared).clamp(0, 1))
}

pub fn Segment.distance_to(self, p: Point) -> F64 { distance(@nearest(p), p) }

// Returns how far p is to the left of the segment's line. The segment must have a length.
pub fn Segment.left_of(self, p: Point) -> F64 { (@end - @start).cross(p - @start) / @length() }

// Whether the other's ends are on opposite sides, by more than a rounding error.
fn Segment.separates(self, other: Segment) -> Bool {
  a = (@end - @start).cross(other.start - @start)
  b = (@end - @start).cross(other.end - @start)
  min(a, b) < -1e-9 and max(a, b) > 1e-9
}

pub fn Segment.crosses(self, other: Segment) -> Bool { @separates(other) and other.separates(self) }

// Returns the shortest distance between the two segments.
pub fn Segment.gap(self, other: Segment) -> F64 {
  if @crosses(other) { return 0 }
  min(
    min(@distance_to(other.start), @distance_to(other.end)),
    min(other.distance_to(@start), other.distance_to(@end)),
  )
}

pub data Polygon { corners: List<Point> }

// Returns the edge from the corner at this index to the next one.
pub fn Polygon.edge(self, index: Int) -> Segment {
  Segment { start: @corners[index], end: @corners[(index + 1) % @corners.size] }
}

pub fn Polygon.edges(self) -> List<Segment> { List.filled_by(@corners.size, i => @edge(i)) }

pub fn Polygon.bounds(self) -> Bounds { Bounds.of(@corners) }

// The area is negative if the corners run clockwise.
pub fn Polygon.area(self) -> F64 { @edges().sum(edge => edge.start.cross(edge.end)) / 2 }

// Returns each x at which the horizontal line at y crosses an edge, in order.
pub fn Polygon.crossings(self, y: F64) -> List<F64> {
  var xs = List<F64>()
  for i in 0..@corners.size {
    edge = @edge(i)
    if (edge.start.y <= y) != (edge.end.y <= y) {
      xs.push(edge.at((y - edge.start.y) / (edge.end.y - edge.start.y)).x)
    }
  }

  xs.sorted_by(x => x)
}

pub fn Polygon.contains(self, p: Point) -> Bool { @crossings(p.y).count(x => x < p.x) % 2 == 1 }

// Returns the point on the edges that is nearest to p.
pub fn Polygon.nearest(self, p: Point) -> Point {
  edge = @edges().min_by(edge => edge.distance_to(p)) else panic("a polygon has edges")
  edge.nearest(p)
}

// Returns how far p is inside the polygon, which is negative if it's outside.
pub fn Polygon.depth(self, p: Point) -> F64 {
  to_edge = distance(@nearest(p), p)
  if @contains(p) { to_edge } else { -to_edge }
}
