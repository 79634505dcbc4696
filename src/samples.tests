// Plots for the tests of every module.
import math { tau }
import random
import ./axis { Axis }
import ./geometry { Point, Polygon, Segment, point }
import ./plot { Drain, Plot, Tree, Window }

pub const courtyard_json: [u8] = embed "../examples/courtyard.json"
const ell_json: [u8] = embed "../examples/ell.json"
pub const upstairs_json: [u8] = embed "../examples/upstairs.json"

pub fn courtyard() -> Plot { Plot.parse(courtyard_json) }

pub fn ell() -> Plot { Plot.parse(ell_json) }

pub fn tree(x: F64, y: F64, radius: F64) -> Tree { Tree { center: point(x, y), radius } }

pub fn drain(x: F64, y: F64, radius: F64 = 0.3) -> Drain { Drain { center: point(x, y), radius } }

pub fn segment(x1: F64, y1: F64, x2: F64, y2: F64) -> Segment {
  Segment { start: point(x1, y1), end: point(x2, y2) }
}

pub fn polygon(corners: [(F64, F64)]) -> Polygon {
  Polygon { corners: corners.map(((x, y)) => point(x, y)) }
}

// The entrance is in the middle of the bottom wall.
pub fn rectangle(width: F64, height: F64, take trees: List<Tree> = []) -> Plot {
  corners: List<Point> = [point(0, 0), point(width, 0), point(width, height), point(0, height)]
  Plot { boundary: Polygon { corners }, entrances: [point(width / 2, 0)], trees }
}

// A yard of 12 by 16 m, with these further corners in its near wall and in its far one.
pub fn yard_between(near: [(F64, F64)], far: [(F64, F64)], take entrances: List<Point>) -> Plot {
  boundary = polygon([(0.0, 0.0)] + near + [(12, 0), (12, 16)] + far + [(0, 16)])
  Plot { boundary, entrances, trees: [] }
}

// The corners of a porch for that yard's near wall, with a gate of this width. The middle of the
// porch's own outer wall is at (6, -2).
pub fn porch(gate: F64) -> List<(F64, F64)> {
  (left, right) = (6 - gate / 2, 6 + gate / 2)
  [(left, 0), (left, -0.4), (5, -0.4), (5, -2), (7, -2), (7, -0.4), (right, -0.4), (right, 0)]
}

// Returns the plot with a window in the wall that is nearest to this place.
pub fn with_window(plot: Plot, x: F64, y: F64, height: F64 = 4.5) -> Plot {
  wall = plot.boundary.edges().min_by(wall => wall.distance_to(point(x, y)))
    else panic("there are walls")
  Plot { ..plot, window: Window { at: wall.nearest(point(x, y)), wall, height } }
}

// Returns the plot with a window in any wall, often at its corner or its middle, and often low.
pub fn with_any_window(plot: Plot, seed: Int) -> Plot {
  var rng = random.new(seed +% 2)
  wall = plot.boundary.edge(rng.below(plot.boundary.corners.size))
  at = wall.at([0, 0.5, 0.5, rng.float(), rng.float()][rng.below(5)])
  height = [2, 2.5, 4.5, 30, 2 + 10 * rng.float()][rng.below(5)]
  Plot { ..plot, window: Window { at, wall, height } }
}

// Returns the plot with up to 12 drain covers of any size. Some have their centers on a wall.
pub fn with_any_drains(plot: Plot, seed: Int) -> Plot {
  var rng = random.new(seed +% 3)
  box = plot.boundary.bounds()
  drains = List.filled_by(1 + rng.below([2, 12][rng.below(2)]), _ => {
    p = box.low + box.extent().times(point(rng.float(), rng.float()))
    Drain {
      center: if plot.boundary.contains(p) { p } else { plot.boundary.nearest(p) },
      radius: [0.001, 0.3, 0.3, 2, 0.01 + 1.99 * rng.float()][rng.below(5)],
    }
  })

  Plot { ..plot, drains }
}

// The outline of a bed that is 2 m square.
pub fn square(x: F64, y: F64) -> Polygon {
  Polygon { corners: rectangle(2, 2).boundary.corners.map(p => p + point(x, y)) }
}

// A lopsided plot about 15 m across, with notches. Its trees may overlap a wall or each other.
pub fn uneven(seed: Int) -> Plot {
  var rng = random.new(seed)
  count = rng.between(4, 9)
  boundary = Polygon {
    corners: List.filled_by(count, i => {
      angle = (F64(i) + 0.7 * rng.float()) * tau / F64(count)
      point(angle.cos(), angle.sin()) * (4 + 8 * rng.float())
    }),
  }

  entrances =
    List.filled_by(rng.between(1, 3), _ => boundary.edge(rng.below(count)).at(rng.float()))
  trees = List.filled_by(rng.below(5), _ => Tree {
    center: boundary.edge(rng.below(count)).at(rng.float()) * rng.float(),
    radius: 0.1 + rng.float(),
  })

  Plot { boundary, entrances, trees }
}

// Turns a plot about the origin, and moves it by up to 100 m.
pub fn placed_anywhere(plot: Plot, edit rng: random.Rng) -> Plot {
  angle = if rng.chance(0.3) { 0.0 } else { tau * rng.float() }
  Axis { angle, offset: F64(rng.between(-1000, 1000)) / 10 }.frame(plot)
}

// Flips a plot that has no drains or window, by swapping x and y.
pub fn swapped(plot: Plot) -> Plot {
  Plot {
    boundary: Polygon { corners: plot.boundary.corners.reversed().map(p => point(p.y, p.x)) },
    entrances: plot.entrances.map(p => point(p.y, p.x)),
    trees: plot.trees.map(t => tree(t.center.y, t.center.x, t.radius)),
  }
}

pub type Letter = ell | tee | you

// A plot in the shape of a letter, whose sides are from half of `size` to all of it. Half of these
// plots are measured in whole meters and lie square to the sheet, and the rest are turned.
pub fn lettered(seed: Int, letter: Letter, size: F64, thinnest: F64 = 1.5) -> Plot {
  var rng = random.new(seed)
  is_square = rng.chance(0.5)
  grain = if is_square { 1.0 } else { 0.01 }
  width = length_in(edit rng, size / 2, size, grain)
  height = length_in(edit rng, size / 2, size, grain)
  stoutness = rng.float().powi(2)
  arm = length_in(edit rng, thinnest, thinnest + stoutness * (width / 2 - 1 - thinnest), grain)
  other_arm =
    length_in(edit rng, thinnest, thinnest + stoutness * (width / 2 - 1 - thinnest), grain)
  base = length_in(edit rng, thinnest, thinnest + stoutness * (height / 2 - thinnest), grain)
  stem = length_in(edit rng, 1, width - arm - 1, grain)
  short = length_in(edit rng, base + 1, height, grain)
  upright = polygon(match letter {
    :ell => [(0, 0), (width, 0), (width, base), (arm, base), (arm, height), (0, height)]
    :tee => [
      (0, 0),
      (width, 0),
      (width, base),
      (stem + arm, base),
      (stem + arm, height),
      (stem, height),
      (stem, base),
      (0, base),
    ]
    :you => [
      (0, 0),
      (width, 0),
      (width, short),
      (width - other_arm, short),
      (width - other_arm, base),
      (arm, base),
      (arm, height),
      (0, height),
    ]
  })

  tilted = Axis { angle: if is_square { 0 } else { tau * rng.float() }, offset: 0 }
  boundary = Polygon {
    corners: upright.corners.map(p => tilted.to_plot(p - point(width, height) / 2)),
  }

  walls = boundary.edges()
  entrances = List.filled_by(rng.between(1, 2), _ => walls[rng.below(walls.size)].at(rng.float()))
  trees = List.filled_by(rng.below(4), _ => {
    wall = walls[rng.below(walls.size)]
    inward = (wall.end - wall.start).perpendicular() / wall.length()
    Tree { center: wall.at(rng.float()) + inward * (3 * rng.float()), radius: 0.1 + rng.float() }
  })

  Plot { boundary, entrances, trees }
}

fn length_in(edit rng: random.Rng, low: F64, high: F64, grain: F64) -> F64 {
  ((low + rng.float() * (high - low)) / grain).round() * grain
}

pub fn is_near(a: F64, b: F64, tolerance: F64 = 0.01) -> Bool { (a - b).abs() <= tolerance }
