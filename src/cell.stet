// A convex piece of the garden that is waiting to be cut.
import ./geometry { Bounds, Point, Polygon, Segment, point }

// Corners are rounded to this power of two, which makes `turn` exact. With a tolerance instead,
// noise decides the order of the points on an upright side, and the hull can lose a corner.
const snap = 1.0 / 32768

// The outline is convex, runs counterclockwise and has an area.
pub type Cell { pub readonly outline: Polygon }

// Returns the convex hull of the points, or none if that's next to nothing.
pub fn Cell.around(points: [Point]) -> Cell? {
  sorted = points.map(p => (p / snap).map(F64.round) * snap).sorted_by(p => (p.x, p.y))
  outline = Polygon { corners: left_turns(sorted) + left_turns(sorted.reversed()) }
  if outline.area() < 0.01 { return none }
  Cell { outline }
}

// Returns one side of the hull of points that are in order, without its last point.
fn left_turns(points: [Point]) -> List<Point> {
  var chain = List<Point>()
  for p in points {
    while chain.size >= 2 and turn(chain[chain.size - 2], chain[chain.size - 1], p) <= 0 {
      _ = chain.pop()
    }

    chain.push(p)
  }

  _ = chain.pop()
  chain
}

// Returns the area of the triangle, which is negative if it turns right.
fn turn(a: Point, b: Point, c: Point) -> F64 { (b - a).cross(c - a) / 2 }

pub fn Cell.area(self) -> F64 { @outline.area() }

pub fn Cell.bounds(self) -> Bounds { @outline.bounds() }

pub fn Cell.centroid(self) -> Point {
  var sum = point(0, 0)
  for edge in @outline.edges() { sum += (edge.start + edge.end) * edge.start.cross(edge.end) }
  sum / (6 * @area())
}

// Returns the three or four corners that give the cell its shape.
pub fn Cell.main_corners(self) -> Polygon {
  var corners = copy @outline.corners
  while corners.size > 3 {
    count = corners.size
    losses = List.filled_by(
      count,
      i => turn(corners[(i + count - 1) % count], corners[i], corners[(i + 1) % count]),
    )
    least = losses.find_min_by(loss => loss) else panic("there are corners")
    if count == 4 and losses[least] > 0.2 * @area() { break }
    _ = corners.remove(least)
  }

  Polygon { corners }
}

// Returns the part of the segment that is in the cell.
pub fn Cell.clip(self, segment: Segment) -> Segment? {
  var low = 0.0, high = 1.0
  for edge in @outline.edges() {
    a = edge.left_of(segment.start)
    b = edge.left_of(segment.end)
    if a < 0 and b < 0 { return none }
    if a < 0 { low = max(low, a / (a - b)) }
    if b < 0 { high = min(high, a / (a - b)) }
  }

  if low > high { return none }
  Segment { start: segment.at(low), end: segment.at(high) }
}

// Returns the line from a point in the cell to its edge.
pub fn Cell.ray(self, from: Point, direction: Point) -> Segment? {
  reach = @bounds().extent().length() + 1
  @clip(Segment { start: from, end: from + (try direction.normalize()) * reach })
}

// Returns the part of the cell that is to the left of the line through a point.
pub fn Cell.left_part(self, through: Point, direction: Point) -> Cell? {
  var kept = List<Point>()
  for edge in @outline.edges() {
    a = direction.cross(edge.start - through)
    b = direction.cross(edge.end - through)
    if a >= 0 { kept.push(edge.start) }
    if (a < 0) != (b < 0) { kept.push(edge.at(a / (a - b))) }
  }

  Cell.around(kept)
}

// Returns the pieces between rays from the hub. The directions go counterclockwise, each at most a
// half turn from the last.
pub fn Cell.sectors(self, hub: Point, directions: [Point]) -> List<Cell> {
  var sectors = List<Cell>()
  for i, direction in directions {
    half = @left_part(hub, direction) else continue
    if half.left_part(hub, -directions[(i + 1) % directions.size]) is some(sector) {
      sectors.push(sector)
    }
  }

  sectors
}
