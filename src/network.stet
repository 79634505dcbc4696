// The paths, and how they join each other and the entrances.
import graph
import ./cell { Cell }
import ./geometry { Capsule, Point, Segment, touching }
import ./ground { Ground }
import ./nearby { Index }
import ./plot { Plot }
import ./rules
import ./squeeze

pub const narrowest_path = 0.6

// Two paths are joined if their center lines come this close.
const join_gap = 0.02

// An approach is aimed at points that are at most this far apart along the walks.
const aiming_step = 0.05

// Past its doorway, an approach needs this much width between the walls.
const narrowest_gate = 0.6
const doorway_depth = 0.6

// No approach is aimed exactly straight through its doorway, so that may take this much longer.
const doorway_slack = 0.001

// An approach leads in from an entrance, a walk follows a wall or rounds a tree, and avenues and
// the narrower alleys cut across the ground.
pub type Kind = approach | walk | avenue | alley | clearing

pub data Path { kind: Kind, shape: Capsule }

pub fn Path.along(line: Segment, kind: Kind, width: F64) -> Path {
  Path { kind, shape: Capsule { line, radius: width / 2 } }
}

pub fn Path.moved(self, move: fn(Point) -> Point) -> Path {
  line = Segment { start: move(@shape.line.start), end: move(@shape.line.end) }
  Path { ..self, shape: Capsule { ..@shape, line } }
}

// Entrances are numbered from 1.
pub type AccessError =
  | no_room
  | blocked(Int)
  | narrow(Int)
  | cut_off(Int)        // even the narrowest path wouldn't join it to the first
  | path_too_wide(Int)  // the narrowest would

pub AccessError is Shown {
  fn text(self) -> LogLine {
    match self {
      :no_room => "the plot has no room for a path"
      :blocked(entrance) => "entrance {entrance} is blocked by a tree or a wall"
      :narrow(entrance) => "the way in from entrance {entrance} is narrower than 0.6 m"
      :cut_off(entrance) | :path_too_wide(entrance) =>
        "no path fits between entrance 1 and entrance {entrance}"
    }
  }
}

// Returns an approach for each entrance, in order, and then the walk along the walls that joins
// them. That walk goes right around the room, so it reaches whatever any other route could. Any
// longer approaches come last.
pub fn from_entrances(plot: Plot, width: F64) -> List<Path> {
  paths = approaches_and_walks(plot, width)
  groups = joined_groups(paths)
  if groups[..plot.entrances.size].find_where(group => group != groups[0]) is some(i) {
    if narrowest_path_joins(plot, i) { fail AccessError.path_too_wide(i + 1) }
    fail AccessError.cut_off(i + 1)
  }

  joined_to_first(paths)
}

// Whether the narrowest path would join the entrance at this position to the first.
fn narrowest_path_joins(plot: Plot, entrance: Int) -> Bool {
  paths = approaches_and_walks(plot, narrowest_path) catch AccessError(_) { return false }
  groups = joined_groups(paths)
  groups[entrance] == groups[0]
}

// The paths begin with an approach for each entrance, and may not all be joined.
fn approaches_and_walks(plot: Plot, width: F64) -> List<Path> {
  walks = Ground.whole(plot, width).walks()
  if walks.is_empty() { fail AccessError.no_room }

  var paths = List<Path>()
  for i, entrance in plot.entrances {
    paths.push(Path.along(way_in(plot, walks, entrance, i + 1, width), :approach, width))
  }

  paths.append(walks.map(line => Path.along(line, :walk, width)))
  paths.append(approaches_to_largest_court(plot, paths, width))
  paths
}

// Returns the shortest straight way from an entrance to a walk.
fn way_in(plot: Plot, walks: [Segment], entrance: Point, number: Int, width: F64) -> Segment {
  var is_narrow = false
  for way in lines_to(walks, entrance) {
    if not is_open(plot, way, width) { continue }
    if not is_squeezed(plot, way) { return way }
    is_narrow = true
  }

  if is_narrow or sees_through_slit(plot, walks, entrance, width) {
    fail AccessError.narrow(number)
  }

  fail AccessError.blocked(number)
}

// The view through a slit can fall between the points that are aimed at, but a corner bounds it.
fn sees_through_slit(plot: Plot, walks: [Segment], entrance: Point, width: F64) -> Bool {
  plot.boundary.corners.any(corner => {
    walks
      .filter_map(walk => walk.met_by(Segment { start: entrance, end: corner }))
      .map(end => Segment { start: entrance, end })
      .any(way => is_open(plot, way, width) and is_squeezed(plot, way))
  })
}

// The nearest walk may only go around a porch, or a corner behind a tree. This returns a longer
// approach from such an entrance, if there is a straight one. The paths begin with the approaches.
fn approaches_to_largest_court(plot: Plot, paths: [Path], width: F64) -> List<Path> {
  groups = joined_groups(paths)
  var courts = Map<Int, List<Segment>>()
  for i, path in paths {
    if path.kind == :walk { courts.get_or_insert(groups[i], []).push(path.shape.line) }
  }

  for court in courts.entry_list().sorted_by(court => -spanned_area(court.value)) {
    var joined = Set.of([court.key]), approaches = List<Path>()
    for i, entrance in plot.entrances {
      if joined.has(groups[i]) { continue }
      line = lines_to(court.value, entrance)
          .first_where(way => is_open(plot, way, width) and clears_gates(plot, way))
        else continue
      approaches.push(Path.along(line, :approach, width))
      joined.add(groups[i])
    }

    // A court that no entrance leads to is cut off, so it doesn't count as the largest.
    if groups[..plot.entrances.size].any(group => joined.has(group)) { return approaches }
  }

  panic("an approach ends on some court's walk")
}

fn spanned_area(walks: [Segment]) -> F64 {
  Cell.around(walks.flat_map(walk => [walk.start, walk.end]))?.area() else 0
}

// Walls may narrow an approach, as in a passage, but trees may not.
fn is_open(plot: Plot, way: Segment, width: F64) -> Bool {
  plot.trees.all(tree => way.distance_to(tree.center) >= tree.radius + width / 2)
    and plot.boundary.encloses(way)
}

fn is_squeezed(plot: Plot, way: Segment) -> Bool {
  squeeze.is_squeezed(plot.boundary, way, doorway_depth + doorway_slack, narrowest_gate - touching)
}

// A longer approach has to keep half of the width on each side, so it's never squeezed either.
fn clears_gates(plot: Plot, way: Segment) -> Bool {
  rest = Segment { ..way, start: way.at(min(doorway_depth / way.length(), 1)) }
  plot.boundary.edges().all(wall => wall.gap(rest) >= (narrowest_gate - touching) / 2)
}

// Returns lines from the entrance to points all along the walks, the shortest first. A walk's
// nearest point isn't enough, since a tree may hide that and leave the rest in view.
fn lines_to(walks: [Segment], entrance: Point) -> List<Segment> {
  var ends = List<Point>()
  for walk in walks {
    ends.push(walk.nearest(entrance))
    steps = (walk.length() / aiming_step).ceil().to_int() else panic("a walk is finite")
    for i in 0..steps { ends.push(walk.at((F64(i) + 0.5) / F64(steps))) }
  }

  ends.map(end => Segment { start: entrance, end }).sorted_by(line => line.length())
}

// Leaves out the paths that can't be reached from the first one.
pub fn joined_to_first(paths: [Path]) -> List<Path> {
  groups = joined_groups(paths)
  var kept = List<Path>()
  for i, path in paths {
    if groups[i] == groups[0] { kept.push(path) }
  }

  kept
}

pub fn are_joined(paths: [Path]) -> Bool {
  claim if result { rules.are_one_network(paths) }

  groups = joined_groups(paths)
  groups.all(group => group == groups[0])
}

// Returns a number for each path, which is the same for paths that lead to each other.
fn joined_groups(paths: [Path]) -> List<Size> {
  claim result.size == paths.size
  claim every group: Set<Int> {
    if rules.is_cut_off(paths, group) {
      every i in 0..paths.size { group.has(i) == group.has(result[i]) }
    }
  }

  var sets = graph.UnionFind.new(), index = Index.of([])
  for i, path in paths {
    invariant stays_within_groups(sets, paths)

    line = path.shape.line
    for j in index.overlapping(line.bounds().grown(join_gap)) {
      if line.gap(paths[j].shape.line) <= join_gap { _ = sets.union(i, j) }
    }

    index.add(line.bounds())
  }

  sets.labels(paths.size)
}

// No set has paths from both inside and outside a group that is cut off.
spec fn stays_within_groups(sets: graph.UnionFind, paths: [Path]) -> Bool {
  every group: Set<Int> {
    if rules.is_cut_off(paths, group) {
      every i in 0..paths.size { group.has(i) == group.has(sets.smallest_in_set(i)) }
    }
  }
}
