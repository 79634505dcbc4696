// The slow and obvious way to find where a path fits, which is to try each point of a grid.
import ./geometry { Point, distance, point }
import ./plot { Plot }

pub const step = 0.2

pub type Square = (Int, Int)

pub fn place(square: Square) -> Point { point(F64(square.0), F64(square.1)) * step }

pub fn square_of(p: Point) -> Square {
  ((p.x / step).round().to_int_clamped(), (p.y / step).round().to_int_clamped())
}

// The distance is negative outside the walls or in a tree.
pub fn to_wall_or_tree(plot: Plot, p: Point) -> F64 {
  var least = plot.boundary.depth(p)
  for tree in plot.trees { least = min(least, distance(tree.center, p) - tree.radius) }
  least
}

// Returns the squares that a path could surely reach from these. It leaves room for half a step.
pub fn flooded(plot: Plot, path_width: F64, take starts: List<Square>) -> Set<Square> {
  var reached = Set<Square>(), waiting = starts
  while waiting.pop() is some((x, y)) {
    if reached.has((x, y)) { continue }
    if to_wall_or_tree(plot, place((x, y))) < (path_width + step) / 2 { continue }
    reached.add((x, y))
    waiting.extend([(x + 1, y), (x - 1, y), (x, y + 1), (x, y - 1)])
  }

  reached
}

// Returns the squares that a path could perhaps reach from these: all that it can, and a few more.
pub fn flooded_generously(plot: Plot, path_width: F64, take starts: List<Square>) -> Set<Square> {
  flooded(plot, path_width - 2.5 * step, starts)
}
