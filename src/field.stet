// A grid that holds how far each point is from the nearest thing that a bed must avoid. Insetting a
// shape is then just following a contour, whatever the shape and however it falls apart.
import ./geometry { Bounds, Capsule, Point, Polygon, Segment, distance, point }

const step = 0.05

// A contour is simplified until it's this far from the traced one.
const tolerance = 0.004

// Distances are only kept up to `reach`. The points on the grid's border stay at 0 or below.
pub type Field { origin: Point, columns: Int, rows: Int, reach: F64, room: List<F32> }

// Returns a field that has room in what's inside all of the outlines and the bounds.
pub fn Field.new(outlines: [Polygon], bounds: Bounds, reach: F64) -> Field {
  columns = steps_up(bounds.extent().x) + 1
  rows = steps_up(bounds.extent().y) + 1
  var field = Field {
    origin: bounds.low,
    columns,
    rows,
    reach,
    room: List.filled(columns * rows, F32(0)),
  }

  for row in 1..rows - 1 {
    crossings = outlines.map(outline => outline.crossings(field.position(0, row).y))
    for column in 1..columns - 1 {
      x = field.position(column, row).x
      if crossings.all(xs => xs.partition_point(at => at < x) % 2 == 1) {
        field.room[row * columns + column] = F32(reach)
      }
    }
  }

  field
}

fn steps_up(length: F64) -> Int {
  (length / step).ceil().to_int() else panic("a length is finite")
}

fn Field.position(self, column: Int, row: Int) -> Point {
  @origin + point(F64(column), F64(row)) * step
}

fn Field.position_of(self, index: Int) -> Point { @position(index % @columns, index / @columns) }

// Returns the first column and row in the bounds, and the first that are past them.
fn Field.window(self, bounds: Bounds) -> (Int, Int, Int, Int) {
  low = bounds.low - @origin
  high = bounds.high - @origin
  (
    max(steps_up(low.x), 0),
    max(steps_up(low.y), 0),
    min(steps_up(high.x), @columns),
    min(steps_up(high.y), @rows),
  )
}

pub fn Field.avoid(edit self, shape: Capsule) {
  // A long diagonal has large bounds, so it's taken a piece at a time.
  pieces = steps_up(shape.line.length()) / steps_up(2 + shape.radius) + 1
  for piece in 0..pieces {
    ends = [piece, piece + 1].map(end => shape.line.at(F64(end) / F64(pieces)))
    (left, bottom, right, top) = @window(Bounds.of(ends).grown(shape.radius + @reach))
    for row in bottom..top {
      for column in left..right {
        room = F32(shape.distance_to(@position(column, row)))
        if room < @room[row * @columns + column] { @room[row * @columns + column] = room }
      }
    }
  }
}

// Keeps only the ground that a disc of this radius can cover, which trims thin tips and necks.
pub fn Field.trim(edit self, radius: F64) {
  require radius + 2 * step < @reach

  // Each point on the rim of what's left is the center of a disc that touches the edge.
  var rim = List<(Point, F64)>()
  for index, edit room in @room {
    if F64(room) < radius {
      room = 0
    } else if F64(room) < radius + 1.5 * step {
      rim.push((@origin + point(F64(index % @columns), F64(index / @columns)) * step, F64(room)))
    }
  }

  for (center, reach) in rim {
    (left, bottom, right, top) = @window(Bounds.of([center]).grown(reach))
    for row in bottom..top {
      for column in left..right {
        room = F32(reach - distance(center, @position(column, row)))
        if room > @room[row * @columns + column] { @room[row * @columns + column] = room }
      }
    }
  }
}

// Returns a point in the outline that has at least this much room.
pub fn Field.roomy_point(self, outline: Polygon, room: F64) -> Point? {
  require room <= @reach

  (left, bottom, right, top) = @window(outline.bounds())
  for row in bottom..top {
    for column in left..right {
      p = @position(column, row)
      if @room[row * @columns + column] >= F32(room) and outline.contains(p) { return p }
    }
  }

  none
}

// Traces the lines that have this much room, by marching squares. They run counterclockwise around
// the roomier ground.
pub fn Field.contours(self, room: F64) -> List<Polygon> {
  level = F32(room)

  // A side of a square is named by the indexes of its roomy end and its other end.
  var next_side = Map<(Int, Int), (Int, Int)>()
  for index in 0..@room.size - @columns - 1 {
    corners = [index, index + 1, index + @columns + 1, index + @columns]
    if corners.count(corner => @room[corner] > level) is 0 | 4 { continue }
    is_in = corners.map(corner => @room[corner] > level)
    for last in 0..4 {
      if not is_in[last] or is_in[(last + 1) % 4] { continue }
      var first = last
      while is_in[(first + 3) % 4] { first = (first + 3) % 4 }
      next_side[(corners[last], corners[(last + 1) % 4])] =
        (corners[first], corners[(first + 3) % 4])
    }
  }

  var contours = List<Polygon>()
  for start in next_side.keys() {
    var corners = List<Point>(), side = start
    while next_side.swap_remove(side) is some(next) {
      (inner, outer) = side
      fraction = F64((@room[inner] - level) / (@room[inner] - @room[outer]))
      corners.push(@position_of(inner).mix(@position_of(outer), fraction))
      side = next
    }

    if not corners.is_empty() {
      contours.push(Polygon { corners: simplified(corners + [corners[0]]) })
    }
  }

  contours
}

// Douglas and Peucker's method. It leaves out the last point.
fn simplified(points: [Point]) -> List<Point> {
  chord = Segment { start: points[0], end: points[points.size - 1] }
  farthest = points.find_max_by(p => chord.distance_to(p)) else panic("a chord has ends")
  if chord.distance_to(points[farthest]) <= tolerance { return [chord.start] }
  simplified(points[..farthest + 1]) + simplified(points[farthest..])
}
