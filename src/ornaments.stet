// The shapes of a clearing's rosette and of a basin, for both the plan and the view. Lengths are in
// radii of the clearing or the basin.
import ./geometry { Point, direction }

pub data Ring { inner: F64, outer: F64 }

// It's rounded as the plan writes it, so that the view has the very same number.
pub fn Ring.middle(self) -> F64 { ((@inner + @outer) / 2).round_to(3) }

pub fn Ring.width(self) -> F64 { @outer - @inner }

// A rosette is a ring of stones around a star. Its pale floor ends under the middle of the ring.
pub const stone_ring = Ring { inner: 0.845, outer: 0.955 }
pub const stones = 32
pub const stone_share = 0.835  // of the way from one stone to the next, and the rest is a joint
pub const star_center = 0.12

pub fn star() -> List<Point> {
  List.filled_by(16, i => direction((F64(i) * 22.5).to_radians()) * [0.74, 0.24, 0.52, 0.24][i % 4])
}

// A basin has water within its rim, and a ripple around the spray in its middle.
pub const rim = Ring { inner: 0.76, outer: 1 }
pub const ripple = Ring { inner: 0.385, outer: 0.455 }
pub const spray = 0.14
