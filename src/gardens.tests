// Whole gardens, drawn at random, for the tests of every module.
import random
import ./network
import ./plan { Plan, Style, design }
import ./plot { Plot }
import ./samples { Letter, rectangle, tree }

// Returns a plain or an uneven plot, or an L, a T or a U, and options with which it usually has
// room for beds.
pub fn drawn_garden(seed: Int) -> (Plot, Style) {
  var rng = random.new(seed)
  width = F64(rng.between(6, 18))
  height = F64(rng.between(6, 18))
  trees = List.filled_by(rng.below(3), _ => tree(width * rng.float(), height * rng.float(), 0.5))
  plot = match rng.below(3) {
    0 => rectangle(width, height, trees)
    1 => samples.uneven(seed)
    else => samples.lettered(seed, Letter.all[rng.below(3)], 26, thinnest: 4)
  }

  style = Style {
    path_width: 0.6 + 1.5 * rng.float().powi(3),
    narrowest_bed: 0.5 + 2 * rng.float().powi(2),
    spacing: [0.15, 0.25, 0.6, 0.15 + 0.45 * rng.float()][rng.below(4)],
  }

  (plot, style)
}

// Returns a drawn garden with one entrance, and a tree that stands in the way in but leaves the
// doorway itself free. Another may stand farther off, to one side.
pub fn garden_with_tree_by_door(seed: Int) -> (Plot, Style) {
  (plot, style) = drawn_garden(seed)
  var rng = random.new(seed +% 1), trees = copy plot.trees
  door = plot.entrances[0]
  wall = plot.boundary.edges().min_by(wall => wall.distance_to(door)) else panic("there are walls")
  along = (wall.end - wall.start) / wall.length()
  radius = 0.1 + 0.3 * rng.float()
  near = (radius + style.path_width * (0.6 + 0.3 * rng.float()), 0.2 * rng.float() - 0.1)
  far = (4 + 4 * rng.float(), (1 + 0.3 * rng.float()) * if rng.chance(0.5) { 1.0 } else { -1.0 })
  for (reach, slant) in [near, far] {
    center = door + (along.perpendicular() * slant.cos() + along * slant.sin()) * reach
    if plot.boundary.contains(center) { trees.push(tree(center.x, center.y, radius)) }
  }

  (Plot { ..plot, entrances: [door], trees }, style)
}

// Returns none if an entrance can't be reached, which is decided before there are any beds.
pub fn design_if_open(plot: Plot, style: Style) -> Plan? {
  design(plot, style) catch network.AccessError(_) { none }
}

pub type SmallBedArea = Int where 4 <= it <= 24

pub fn drawn_plan(seed: Int, bed_area: SmallBedArea?) -> Plan? {
  (plot, style) = drawn_garden(seed)
  design_if_open(plot, Style { ..style, bed_area: bed_area.map(n => F64(n)) })
}
