// Plots for the tests of every module.
import math { tau }
import random
import ./geometry { Point, Polygon, point }
import ./plot { Plot, Tree }

pub const courtyard_json: [u8] = embed "../examples/courtyard.json"
const ell_json: [u8] = embed "../examples/ell.json"

pub fn courtyard() -> Plot { Plot.parse(courtyard_json) }

pub fn ell() -> Plot { Plot.parse(ell_json) }

pub fn tree(x: F64, y: F64, radius: F64) -> Tree { Tree { center: point(x, y), radius } }

pub fn polygon(corners: [(F64, F64)]) -> Polygon {
  Polygon { corners: corners.map(((x, y)) => point(x, y)) }
}

// The entrance is in the middle of the bottom wall.
pub fn rectangle(width: F64, height: F64, take trees: List<Tree> = []) -> Plot {
  corners: List<Point> = [point(0, 0), point(width, 0), point(width, height), point(0, height)]
  Plot { boundary: Polygon { corners }, entrances: [point(width / 2, 0)], trees }
}

// The outline of a bed that is 2 m square.
pub fn square(x: F64, y: F64) -> Polygon {
  Polygon { corners: rectangle(2, 2).boundary.corners.map(p => p + point(x, y)) }
}

// A lopsided plot about 15 m across, with notches. Its trees may overlap a wall or each other.
pub fn uneven(seed: Int) -> Plot {
  var rng = random.new(seed)
  count = rng.between(4, 9)
  boundary = Polygon {
    corners: List.filled_by(count, i => {
      angle = (F64(i) + 0.7 * rng.float()) * tau / F64(count)
      point(angle.cos(), angle.sin()) * (4 + 8 * rng.float())
    }),
  }

  entrances =
    List.filled_by(rng.between(1, 3), _ => boundary.edge(rng.below(count)).at(rng.float()))
  trees = List.filled_by(rng.below(5), _ => Tree {
    center: boundary.edge(rng.below(count)).at(rng.float()) * rng.float(),
    radius: 0.1 + rng.float(),
  })

  Plot { boundary, entrances, trees }
}

pub fn is_near(a: F64, b: F64, tolerance: F64 = 0.01) -> Bool { (a - b).abs() <= tolerance }
