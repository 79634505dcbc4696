// The paths, and how they join each other.
import graph
import ./geometry { Capsule, Point, Segment }
import ./nearby { Index }
import ./rules

pub const narrowest_path = 0.6

// Two paths are joined if their center lines come this close.
const join_gap = 0.02

// An approach leads in from an entrance, a walk follows a wall or rounds a tree, and avenues and
// the narrower alleys cut across the ground.
pub type Kind = approach | walk | avenue | alley | clearing

pub data Path { kind: Kind, shape: Capsule }

pub fn Path.along(line: Segment, kind: Kind, width: F64) -> Path {
  Path { kind, shape: Capsule { line, radius: width / 2 } }
}

pub fn Path.moved(self, move: fn(Point) -> Point) -> Path {
  line = Segment { start: move(@shape.line.start), end: move(@shape.line.end) }
  Path { ..self, shape: Capsule { ..@shape, line } }
}

// Leaves out the paths that can't be reached from the first one.
pub fn joined_to_first(paths: [Path]) -> List<Path> {
  groups = joined_groups(paths)
  var kept = List<Path>()
  for i, path in paths {
    if groups[i] == groups[0] { kept.push(path) }
  }

  kept
}

pub fn are_joined(paths: [Path]) -> Bool {
  claim if result { rules.are_one_network(paths) }

  groups = joined_groups(paths)
  groups.all(group => group == groups[0])
}

// Returns a number for each path, which is the same for paths that lead to each other.
pub fn joined_groups(paths: [Path]) -> List<Size> {
  claim result.size == paths.size
  claim every group: Set<Int> {
    if rules.is_cut_off(paths, group) {
      every i in 0..paths.size { group.has(i) == group.has(result[i]) }
    }
  }

  var sets = graph.UnionFind.new(), index = Index.of([])
  for i, path in paths {
    invariant stays_within_groups(sets, paths)

    line = path.shape.line
    for j in index.overlapping(line.bounds().grown(join_gap)) {
      if line.gap(paths[j].shape.line) <= join_gap { _ = sets.union(i, j) }
    }

    index.add(line.bounds())
  }

  sets.labels(paths.size)
}

// No set has paths from both inside and outside a group that is cut off.
spec fn stays_within_groups(sets: graph.UnionFind, paths: [Path]) -> Bool {
  every group: Set<Int> {
    if rules.is_cut_off(paths, group) {
      every i in 0..paths.size { group.has(i) == group.has(sets.smallest_in_set(i)) }
    }
  }
}
