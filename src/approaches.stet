// Aims the straight way from an entrance to a walk. README.md calls such an approach a way in.
import ./geometry { Point, Segment, touching }
import ./plot { Plot }
import ./refusals { Hindrance }
import ./squeeze

// An approach is aimed at points that are at most this far apart along the walks.
const aiming_step = 0.05

// Past its doorway, an approach needs this much width between the walls.
const narrowest_gate = 0.6
const doorway_depth = 0.6

// No approach is aimed exactly straight through its doorway, so that may take this much longer.
const doorway_slack = 0.001

// Returns the shortest straight way to a walk from the entrance at this position.
pub fn shortest(plot: Plot, walks: [Segment], position: Int, width: F64) -> Segment {
  entrance = plot.entrances[position]
  var is_narrow = false
  for way in lines_to(walks, entrance) {
    if not is_open(plot, way, width) { continue }
    if not is_squeezed(plot, way) { return way }
    is_narrow = true
  }

  if is_narrow or sees_through_slit(plot, walks, entrance, width) {
    fail Hindrance.narrow(position)
  }

  fail Hindrance.blocked(position)
}

// Returns the shortest straight way on to one of another court's walks, if there is any.
pub fn longer(plot: Plot, walks: [Segment], entrance: Point, width: F64) -> Segment? {
  lines_to(walks, entrance)
    .first_where(way => is_open(plot, way, width) and clears_gates(plot, way))
}

// The view through a slit can fall between the points that are aimed at, but a corner bounds it.
fn sees_through_slit(plot: Plot, walks: [Segment], entrance: Point, width: F64) -> Bool {
  plot.boundary.corners.any(corner => {
    walks
      .filter_map(walk => walk.met_by(Segment { start: entrance, end: corner }))
      .map(end => Segment { start: entrance, end })
      .any(way => is_open(plot, way, width) and is_squeezed(plot, way))
  })
}

// Walls may narrow an approach, as in a passage, but trees may not.
fn is_open(plot: Plot, way: Segment, width: F64) -> Bool {
  plot.trees.all(tree => way.distance_to(tree.center) >= tree.radius + width / 2)
    and plot.boundary.encloses(way)
}

fn is_squeezed(plot: Plot, way: Segment) -> Bool {
  squeeze.is_squeezed(plot.boundary, way, doorway_depth + doorway_slack, narrowest_gate - touching)
}

// A longer approach has to keep half of the width on each side, so it's never squeezed either.
fn clears_gates(plot: Plot, way: Segment) -> Bool {
  rest = Segment { ..way, start: way.at(min(doorway_depth / way.length(), 1)) }
  plot.boundary.edges().all(wall => wall.gap(rest) >= (narrowest_gate - touching) / 2)
}

// Returns lines from the entrance to points all along the walks, the shortest first. A walk's
// nearest point isn't enough, since a tree may hide that and leave the rest in view.
fn lines_to(walks: [Segment], entrance: Point) -> List<Segment> {
  var ends = List<Point>()
  for walk in walks {
    ends.push(walk.nearest(entrance))
    steps = (walk.length() / aiming_step).ceil().to_int() else panic("a walk is finite")
    for i in 0..steps { ends.push(walk.at((F64(i) + 0.5) / F64(steps))) }
  }

  ends.map(end => Segment { start: entrance, end }).sorted_by(line => line.length())
}
