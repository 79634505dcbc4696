// Finds the ground that is cut off: it has room for a path, but none from an entrance gets there.
import ./axis { Axis }
import ./geometry { Polygon }
import ./ground { Ground }
import ./network { Path }
import ./parting { Parting }
import ./plot { Plot }
import ./strips

// Cut-off ground is measured in strips that are at most this thick.
const measuring_step = 0.05

// The ground that isn't cut off is within the outline, and outside the glades that trees close off.
// The area is without the trees.
pub data Reach { outline: Polygon, glades: List<Polygon>, cut_off_area: F64 }

// Returns none if nothing is cut off. `access` has the paths from the entrances, and the avenue
// is to run along `axis`.
pub fn of(plot: Plot, access: [Path], width: F64, axis: Axis) -> Reach? {
  ground = Ground.whole(plot, width)
  gaps = parting.narrow_gaps(ground)
  if gaps.is_empty() { return none }  // This only saves time.

  // An approach gets through gaps that a walk doesn't, and so may the avenue, if it just fits.
  avenue = ground.clip(axis.across(plot))
  ways = access.map(path => path.shape.line)
  parted = Parting(plot.boundary, gaps, ground.walks(), other_paths: ways + avenue)
  entered = Set.of(ways.filter_map(way => parted.pieces.at(way.end)))
  cut_off = parted.roomy().difference(entered)
  if cut_off.is_empty() { return none }

  // A piece with no room, such as a narrow wing, goes with the ground that it's entered from.
  outlines = parted.pieces.outlines(parted.pieces.flooded(entered, cut_off))
  Reach {
    outline: outlines.max_by(outline => outline.area()) else panic("some ground is reached"),
    glades: outlines.filter(outline => outline.area() < 0),
    cut_off_area: strips.slice([plot.boundary] + outlines, plot.trees, measuring_step)
      .sum(strip => strip.area()),
  }
}
