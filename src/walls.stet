// The walls as the view has them: in short stretches, each of which is all door or all wall.
import ./geometry { Capsule, Point, Polygon, Segment, disc, distance, touching }
import ./plot { Plot }

pub const height = 2.5
pub const door_height = 2.0
pub const thickness = 0.3

// A wall goes on around a bend of up to this many degrees. A sharper one is a corner.
const sharpest_bend = 45.0

// The inner side is on the boundary. Both sides run counterclockwise around the plot.
pub data Stretch { inner: Segment, outer: Segment, is_door: Bool }

pub fn stretches(plot: Plot, door_width: F64, longest: F64) -> List<Stretch> {
  walls = plot.boundary.edges()
  var inner = Polygon { corners: [] }, is_door = List<Bool>()
  for position, doors in doors_by_wall(walls, plot.entrances, door_width) {
    wall = walls[position]
    ends = doors.filter_map(door => door.covers(wall)).flat_map(span => [span.low, span.high])
    stops = (ends.filter(at => 0 < at < 1) + [0, 1]).sorted_by(at => at)
    for i in 1..stops.size {
      between = Segment { start: wall.at(stops[i - 1]), end: wall.at(stops[i]) }
      if between.length() <= touching { continue }
      for piece in between.pieces(longest) {
        inner.corners.push(piece.start)
        is_door.push(doors.any(door => door.distance_to(piece.at(0.5)) < 0))
      }
    }
  }

  full = inner.grown(thickness).corners
  outer = Polygon {
    corners: List.filled_by(full.size, i => short_of(walls, Segment {
      start: inner.corners[i],
      end: full[i],
    })),
  }

  List.filled_by(full.size, i => Stretch {
    inner: inner.edge(i),
    outer: outer.edge(i),
    is_door: is_door[i],
  })
}

// Returns the doors in each wall. A door is the part of its walls that is within a disc.
fn doors_by_wall(walls: [Segment], entrances: [Point], width: F64) -> List<List<Capsule>> {
  var doors = List.filled(walls.size, List<Capsule>())
  for entrance in entrances {
    door = disc(entrance, width / 2)
    for own, wall in walls {
      if wall.distance_to(entrance) > touching { continue }
      for position in [own] + further(walls, own, door, 1) + further(walls, own, door, -1) {
        doors[position].push(door)
      }
    }
  }

  doors
}

// Returns the positions of the walls that a door goes on into, a step forward or back at a time. It
// ends at a corner, unless the wall comes back into line before the door's end.
fn further(walls: [Segment], own: Int, door: Capsule, step: Int) -> List<Int> {
  var passed = List<Int>(), kept = 0, at = own, last_in_line = own
  for _ in 1..walls.size {
    if door.distance_to(if step > 0 { walls[at].end } else { walls[at].start }) > -touching {
      break
    }

    at = (at + step).floor_mod(walls.size)
    passed.push(at)
    if is_in_line(walls[last_in_line], walls[at]) {
      last_in_line = at
      kept = passed.size
    }
  }

  passed[..kept]
}

fn is_in_line(wall: Segment, other: Segment) -> Bool {
  (a, b) = (wall.end - wall.start, other.end - other.start)
  a.cross(b).atan2(a.dot(b)).to_degrees().abs() <= sharpest_bend + touching
}

// A wall with the plot on both sides is only as thick as the boundary makes it.
fn short_of(walls: [Segment], through: Segment) -> Point {
  walls
      .filter(
        wall => through.met_by(wall) is not none and wall.distance_to(through.start) > touching
      )
      .filter_map(wall => wall.met_by(through))
      .min_by(p => distance(p, through.start))
    else through.end
}
