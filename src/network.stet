// The paths, and how they join each other and the entrances.
import graph
import ./courts { Court }
import ./geometry { Capsule, Point, Segment, touching }
import ./ground { Ground }
import ./nearby { Index }
import ./plot { Plot }
import ./rules
import ./squeeze

pub const narrowest_path = 0.6

// Two paths are joined if their center lines come this close.
const join_gap = 0.02

// An approach is aimed at points that are at most this far apart along the walks.
const aiming_step = 0.05

// Past its doorway, an approach needs this much width between the walls.
const narrowest_gate = 0.6
const doorway_depth = 0.6

// No approach is aimed exactly straight through its doorway, so that may take this much longer.
const doorway_slack = 0.001

// An approach leads in from an entrance, a walk follows a wall or rounds a tree, and avenues and
// the narrower alleys cut across the ground.
pub type Kind = approach | walk | avenue | alley | clearing

pub data Path { kind: Kind, shape: Capsule }

pub fn Path.along(line: Segment, kind: Kind, width: F64) -> Path {
  Path { kind, shape: Capsule { line, radius: width / 2 } }
}

pub fn Path.moved(self, move: fn(Point) -> Point) -> Path {
  line = Segment { start: move(@shape.line.start), end: move(@shape.line.end) }
  Path { ..self, shape: Capsule { ..@shape, line } }
}

// Entrances are numbered from 1. One that is cut off can't be joined to the first.
pub type Hindrance = no_room | blocked(Int) | narrow(Int) | cut_off(Int)

pub Hindrance is Shown {
  fn text(self) -> LogLine {
    match self {
      :no_room => "the plot has no room for a path"
      :blocked(entrance) => "entrance {entrance} is blocked by a tree or a wall"
      :narrow(entrance) => "the way in from entrance {entrance} is narrower than 0.6 m"
      :cut_off(entrance) => "no path fits between entrance 1 and entrance {entrance}"
    }
  }
}

// The path is too wide if the narrowest would get past this hindrance, whatever others there are.
pub data AccessError { hindrance: Hindrance, is_path_too_wide: Bool }

pub AccessError is Shown {
  fn text(self) -> LogLine {
    if @is_path_too_wide { "{@hindrance}; try a smaller --path-width" } else { "{@hindrance}" }
  }
}

// Returns an approach for each entrance, in order, and then the walk along the walls that joins
// them. That walk goes right around the room, so it reaches whatever any other route could. Any
// longer approaches come last.
pub fn from_entrances(plot: Plot, width: F64) -> List<Path> {
  paths = approaches_and_walks(plot, width) catch hindrance { fail explained(plot, hindrance) }
  if first_apart(plot, paths) is some(i) { fail explained(plot, :cut_off(i + 1)) }
  joined_to_first(paths)
}

fn explained(plot: Plot, hindrance: Hindrance) -> AccessError {
  is_path_too_wide = match hindrance {
    :no_room => not Ground.whole(plot, narrowest_path).walks().is_empty()
    :blocked(entrance) => narrowest_path_gets_in(plot, entrance - 1)
    :narrow(_) => false
    :cut_off(entrance) => narrowest_path_joins(plot, entrance - 1)
  }

  AccessError { hindrance, is_path_too_wide }
}

// Whether the narrowest path would give the entrance at this position a way in.
fn narrowest_path_gets_in(plot: Plot, entrance: Int) -> Bool {
  walks = Ground.whole(plot, narrowest_path).walks()
  _ = way_in(plot, walks, entrance, narrowest_path) catch Hindrance(_) { return false }
  true
}

// Whether the narrowest path would join the entrance at this position to the first.
fn narrowest_path_joins(plot: Plot, entrance: Int) -> Bool {
  paths = approaches_and_walks(plot, narrowest_path) catch Hindrance(_) { return false }
  groups = joined_groups(paths)
  groups[entrance] == groups[0]
}

// Returns the position of the first entrance that isn't joined to entrance 1. The paths begin with
// an approach for each.
fn first_apart(plot: Plot, paths: [Path]) -> Int? {
  groups = joined_groups(paths)
  groups[..plot.entrances.size].find_where(group => group != groups[0])
}

// The paths begin with an approach for each entrance, and may not all be joined.
fn approaches_and_walks(plot: Plot, width: F64) -> List<Path> {
  walks = Ground.whole(plot, width).walks()
  if walks.is_empty() { fail Hindrance.no_room }

  firsts = List.filled_by(plot.entrances.size, i => way_in(plot, walks, i, width))
  paths = all_along(firsts, :approach, width) + all_along(walks, :walk, width)
  largest_first = courts.largest_first(plot, walks, width)
  leads = firsts.map(first => lead_of(plot, largest_first, first, width))

  // A longer approach may cut through beds, so the others are only laid if they're needed.
  fewest = paths + all_along(ways_to_largest_court(leads, paths), :approach, width)
  if first_apart(plot, fewest) is none { return fewest }
  paths + all_along(leads.filter_map(lead => lead.longer), :approach, width)
}

fn all_along(lines: [Segment], kind: Kind, width: F64) -> List<Path> {
  lines.map(line => Path.along(line, kind, width))
}

// Returns the shortest straight way to a walk from the entrance at this position.
fn way_in(plot: Plot, walks: [Segment], position: Int, width: F64) -> Segment {
  entrance = plot.entrances[position]
  var is_narrow = false
  for way in lines_to(walks, entrance) {
    if not is_open(plot, way, width) { continue }
    if not is_squeezed(plot, way) { return way }
    is_narrow = true
  }

  if is_narrow or sees_through_slit(plot, walks, entrance, width) {
    fail Hindrance.narrow(position + 1)
  }

  fail Hindrance.blocked(position + 1)
}

// The view through a slit can fall between the points that are aimed at, but a corner bounds it.
fn sees_through_slit(plot: Plot, walks: [Segment], entrance: Point, width: F64) -> Bool {
  plot.boundary.corners.any(corner => {
    walks
      .filter_map(walk => walk.met_by(Segment { start: entrance, end: corner }))
      .map(end => Segment { start: entrance, end })
      .any(way => is_open(plot, way, width) and is_squeezed(plot, way))
  })
}

// Where an entrance would lead if it were the only one: to a court of this area, by a longer
// approach unless its first one ends there.
data Lead { area: F64, longer: Segment? }

// The nearest walk may only go around a porch, or a corner behind a tree. So an entrance leads on
// to the largest court that a straight way gets to, and of several that tie, to the nearest. It
// leaves its own court for one that ties, since either could measure larger.
fn lead_of(plot: Plot, largest_first: [Court], first: Segment, width: F64) -> Lead {
  own = largest_first.find_where(court => court.walks.any(walk => ends_on(first, walk)))
    else panic("an approach ends on some court's walk")
  var lead = Lead { area: largest_first[own].area, longer: none }
  for i, court in largest_first {
    if courts.is_smaller(court.area, lead.area) { break }
    if i == own { continue }
    way = lines_to(court.walks, first.start)
        .first_where(way => is_open(plot, way, width) and clears_gates(plot, way))
      else continue
    if lead.longer is some(other) and other.length() <= way.length() { continue }
    lead = Lead { area: court.area, longer: way }
  }

  lead
}

fn ends_on(way: Segment, line: Segment) -> Bool { line.distance_to(way.end) <= touching }

// Returns the longer approaches to the largest court that any entrance leads to, without any from
// an entrance that is joined to it already. The paths begin with the first approaches.
fn ways_to_largest_court(leads: [Lead], paths: [Path]) -> List<Segment> {
  largest = leads.max_by(lead => lead.area)?.area else panic("a plot has an entrance")
  groups = joined_groups(paths)
  var sets = graph.UnionFind.new(), ways = List<Segment>()
  for i, lead in leads {
    way = lead.longer else continue
    if courts.is_smaller(lead.area, largest) { continue }
    walk = paths.find_where(path => ends_on(way, path.shape.line))
      else panic("an approach ends on a walk")
    if sets.union(groups[i], groups[walk]) { ways.push(way) }
  }

  ways
}

// Walls may narrow an approach, as in a passage, but trees may not.
fn is_open(plot: Plot, way: Segment, width: F64) -> Bool {
  plot.trees.all(tree => way.distance_to(tree.center) >= tree.radius + width / 2)
    and plot.boundary.encloses(way)
}

fn is_squeezed(plot: Plot, way: Segment) -> Bool {
  squeeze.is_squeezed(plot.boundary, way, doorway_depth + doorway_slack, narrowest_gate - touching)
}

// A longer approach has to keep half of the width on each side, so it's never squeezed either.
fn clears_gates(plot: Plot, way: Segment) -> Bool {
  rest = Segment { ..way, start: way.at(min(doorway_depth / way.length(), 1)) }
  plot.boundary.edges().all(wall => wall.gap(rest) >= (narrowest_gate - touching) / 2)
}

// Returns lines from the entrance to points all along the walks, the shortest first. A walk's
// nearest point isn't enough, since a tree may hide that and leave the rest in view.
fn lines_to(walks: [Segment], entrance: Point) -> List<Segment> {
  var ends = List<Point>()
  for walk in walks {
    ends.push(walk.nearest(entrance))
    steps = (walk.length() / aiming_step).ceil().to_int() else panic("a walk is finite")
    for i in 0..steps { ends.push(walk.at((F64(i) + 0.5) / F64(steps))) }
  }

  ends.map(end => Segment { start: entrance, end }).sorted_by(line => line.length())
}

// Leaves out the paths that can't be reached from the first one.
pub fn joined_to_first(paths: [Path]) -> List<Path> {
  groups = joined_groups(paths)
  var kept = List<Path>()
  for i, path in paths {
    if groups[i] == groups[0] { kept.push(path) }
  }

  kept
}

pub fn are_joined(paths: [Path]) -> Bool {
  claim if result { rules.are_one_network(paths) }

  groups = joined_groups(paths)
  groups.all(group => group == groups[0])
}

// Returns a number for each path, which is the same for paths that lead to each other.
fn joined_groups(paths: [Path]) -> List<Size> {
  claim result.size == paths.size
  claim every group: Set<Int> {
    if rules.is_cut_off(paths, group) {
      every i in 0..paths.size { group.has(i) == group.has(result[i]) }
    }
  }

  var sets = graph.UnionFind.new(), index = Index.of([])
  for i, path in paths {
    invariant stays_within_groups(sets, paths)

    line = path.shape.line
    for j in index.overlapping(line.bounds().grown(join_gap)) {
      if line.gap(paths[j].shape.line) <= join_gap { _ = sets.union(i, j) }
    }

    index.add(line.bounds())
  }

  sets.labels(paths.size)
}

// No set has paths from both inside and outside a group that is cut off.
spec fn stays_within_groups(sets: graph.UnionFind, paths: [Path]) -> Bool {
  every group: Set<Int> {
    if rules.is_cut_off(paths, group) {
      every i in 0..paths.size { group.has(i) == group.has(sets.smallest_in_set(i)) }
    }
  }
}
