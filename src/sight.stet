// What can be seen from the window. It's judged on the plan, so heights play no part.
import ./beds { Bed }
import ./geometry { Point, Segment, touching }
import ./plot { Plot }

// A line that only touches a wall or a tree's circle isn't blocked by it.
pub fn is_out_of_sight(p: Point, window: Point, plot: Plot) -> Bool {
  line = Segment { start: window, end: p }
  plot.trees.any(tree => line.distance_to(tree.center) < tree.radius - touching)
    or not plot.boundary.encloses(line)
}

// A bed is hidden if more than half of its hedge plants are out of sight.
pub fn is_hidden(bed: Bed, plot: Plot) -> Bool {
  window = plot.window else return false
  2 * bed.plants.count(p => is_out_of_sight(p, window.at, plot)) > bed.plants.size
}
