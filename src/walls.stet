// The walls as the view has them: in short stretches, each of which is all door or all wall.
import ./geometry { Point, Polygon, Segment, disc, distance, touching }
import ./plot { Plot }

pub const height = 2.5
pub const door_height = 2.0
pub const thickness = 0.3

// The inner side is on the boundary. Both sides run counterclockwise around the plot.
pub data Stretch { inner: Segment, outer: Segment, is_door: Bool }

pub fn stretches(plot: Plot, door_width: F64, longest: F64) -> List<Stretch> {
  walls = plot.boundary.edges()
  var inner = Polygon { corners: [] }, is_door = List<Bool>()
  for wall in walls {
    doors = plot.entrances
      .filter(entrance => wall.distance_to(entrance) <= touching)
      .map(entrance => disc(entrance, door_width / 2))
    ends = doors.filter_map(door => door.covers(wall)).flat_map(span => [span.low, span.high])
    stops = (ends.filter(at => 0 < at < 1) + [0, 1]).sorted_by(at => at)
    for i in 1..stops.size {
      between = Segment { start: wall.at(stops[i - 1]), end: wall.at(stops[i]) }
      if between.length() <= touching { continue }
      for piece in between.pieces(longest) {
        inner.corners.push(piece.start)
        is_door.push(doors.any(door => door.distance_to(piece.at(0.5)) < 0))
      }
    }
  }

  full = inner.grown(thickness).corners
  outer = Polygon {
    corners: List.filled_by(full.size, i => short_of(walls, Segment {
      start: inner.corners[i],
      end: full[i],
    })),
  }

  List.filled_by(full.size, i => Stretch {
    inner: inner.edge(i),
    outer: outer.edge(i),
    is_door: is_door[i],
  })
}

// A wall with the plot on both sides is only as thick as the boundary makes it.
fn short_of(walls: [Segment], through: Segment) -> Point {
  walls
      .filter(
        wall => through.met_by(wall) is not none and wall.distance_to(through.start) > touching
      )
      .filter_map(wall => wall.met_by(through))
      .min_by(p => distance(p, through.start))
    else through.end
}
