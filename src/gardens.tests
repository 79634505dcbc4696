// Whole gardens, drawn at random, for the tests of every module.
import random
import ./network
import ./plan { Plan, Style, design }
import ./plot { Plot }
import ./samples { Letter, rectangle, tree }

// Returns a plain or an uneven plot, or an L, a T or a U, and options with which it usually has
// room for beds.
pub fn drawn_garden(seed: Int) -> (Plot, Style) {
  var rng = random.new(seed)
  width = F64(rng.between(6, 18))
  height = F64(rng.between(6, 18))
  trees = List.filled_by(rng.below(3), _ => tree(width * rng.float(), height * rng.float(), 0.5))
  plot = match rng.below(3) {
    0 => rectangle(width, height, trees)
    1 => samples.uneven(seed)
    else => samples.lettered(seed, Letter.all[rng.below(3)], 26, thinnest: 4)
  }

  style = Style {
    path_width: 0.6 + 1.5 * rng.float().powi(3),
    narrowest_bed: 0.5 + 2 * rng.float().powi(2),
    spacing: [0.15, 0.25, 0.6, 0.15 + 0.45 * rng.float()][rng.below(4)],
  }

  (plot, style)
}

// Returns none if an entrance can't be reached, which is decided before there are any beds.
pub fn design_if_open(plot: Plot, style: Style) -> Plan? {
  design(plot, style) catch network.AccessError(_) { none }
}

pub type SmallBedArea = Int where 4 <= it <= 24

pub fn drawn_plan(seed: Int, bed_area: SmallBedArea?) -> Plan? {
  (plot, style) = drawn_garden(seed)
  design_if_open(plot, Style { ..style, bed_area: bed_area.map(n => F64(n)) })
}
