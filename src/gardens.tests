// Whole gardens, drawn at random, for the tests of every module.
import math { pi }
import random
import ./axis { Axis }
import ./geometry { Point, Polygon, Segment, point }
import ./hedges
import ./plan { Plan, design }
import ./plot { Plot, Tree }
import ./refusals
import ./samples { Letter, rectangle, tree }
import ./style { Style }

// Returns a plain or an uneven plot, or an L, a T or a U, and options with which it usually has
// room for beds.
pub fn drawn_garden(seed: Int) -> (Plot, Style) {
  var rng = random.new(seed)
  width = F64(rng.between(6, 18))
  height = F64(rng.between(6, 18))
  trees = List.filled_by(rng.below(3), _ => tree(width * rng.float(), height * rng.float(), 0.5))
  plot = match rng.below(3) {
    0 => rectangle(width, height, trees)
    1 => samples.uneven(seed)
    else => samples.lettered(seed, Letter.all[rng.below(3)], 26, thinnest: 4)
  }

  style = Style {
    path_width: 0.6 + 1.5 * rng.float().powi(3),
    narrowest_bed: 0.5 + 2 * rng.float().powi(2),
    spacing: [0.15, 0.25, 0.6, 0.15 + 0.45 * rng.float()][rng.below(4)],
  }

  (plot, style)
}

// Returns a drawn garden with one entrance, and a tree that stands in the way in but leaves the
// doorway itself free. Another may stand farther off, to one side.
pub fn garden_with_tree_by_door(seed: Int) -> (Plot, Style) {
  (plot, style) = drawn_garden(seed)
  var rng = random.new(seed +% 1), trees = copy plot.trees
  door = plot.entrances[0]
  wall = plot.boundary.edges().min_by(wall => wall.distance_to(door)) else panic("there are walls")
  along = (wall.end - wall.start) / wall.length()
  radius = 0.1 + 0.3 * rng.float()
  near = (radius + style.path_width * (0.6 + 0.3 * rng.float()), 0.2 * rng.float() - 0.1)
  far = (4 + 4 * rng.float(), (1 + 0.3 * rng.float()) * if rng.chance(0.5) { 1.0 } else { -1.0 })
  for (reach, slant) in [near, far] {
    center = door + (along.perpendicular() * slant.cos() + along * slant.sin()) * reach
    if plot.boundary.contains(center) { trees.push(tree(center.x, center.y, radius)) }
  }

  (Plot { ..plot, entrances: [door], trees }, style)
}

// Returns a yard of 14 by 18 m, whose first door is at the end of a passage. That has a few
// stretches, from 0.7 m wide to as wide as a forecourt, and one can see straight through them. The
// yard's middle is at (0, 9), and it may have a door of its own.
pub fn garden_behind_passage(seed: Int) -> (Plot, Style) {
  var rng = random.new(seed), left = List<Point>(), right = List<Point>(), y = 0.0
  lean = if rng.chance(0.5) { 0.0 } else { 0.6 * rng.float() - 0.3 }
  for stretch in 0..rng.between(2, 4) {
    is_narrow = stretch % 2 == 0
    widest = if is_narrow { 0.1 } else { 4 * rng.float() }
    (to_left, to_right) = (0.38 + widest * rng.float(), 0.38 + widest * rng.float())
    length = 0.3 + rng.float() * if is_narrow { 2.0 } else { 7.0 }
    for at in [y, y - length] {
      left.push(point(lean * at - to_left, at))
      right.push(point(lean * at + to_right, at))
    }

    y -= length
  }

  yard: List<Point> = [point(7, 0), point(7, 18), point(-7, 18), point(-7, 0)]
  doors: List<Point> = [point(lean * y, y), point(0, 18)]
  plot = Plot {
    boundary: Polygon { corners: left + right.reversed() + yard },
    entrances: doors[..rng.between(1, 2)],
    trees: [],
  }

  (plot, Style { path_width: 0.6 + rng.float() })
}

// Returns none if an entrance can't be reached, which is decided before there are any beds.
pub fn design_if_open(plot: Plot, style: Style) -> Plan? {
  design(plot, style) catch refusals.AccessError(_) { none }
}

// The area of the beds, as the legend has it.
pub fn planted(plan: Plan) -> F64 { hedges.schedule(plan.beds).rows.sum(row => row.area) }

pub type SmallBedArea = Int where 4 <= it <= 24

pub fn drawn_plan(seed: Int, bed_area: SmallBedArea?) -> Plan? {
  (plot, style) = drawn_garden(seed)
  design_if_open(plot, Style { ..style, bed_area: bed_area.map(n => F64(n)) })
}

// `plot` is `court` with some more ground, which has this area and which no path can enter.
pub data Annexed { court: Plot, plot: Plot, cut_off: F64, gap_area: F64, style: Style }

// Returns a plain court with an annex behind its far wall, which may be thin. The gap between them
// is too narrow for any path, or else a tree blocks it. The annex has a wing with no room for one.
pub fn court_with_annex(seed: Int) -> Annexed {
  var rng = random.new(seed)
  court = rectangle(F64(rng.between(7, 11)), F64(rng.between(13, 18)))
  far = court.boundary.corners[2]
  has_tree = rng.chance(0.3)
  gap = if has_tree { 1.5 } else { 0.02 + 0.5 * rng.float() }
  middle = if rng.chance(0.3) { far.x / 2 } else { 1 + (far.x - 2) * rng.float() }
  (left, right) = (middle - gap / 2, middle + gap / 2)
  low = far.y + [0.02, 0.4, 1][rng.below(3)]
  high = low + 3 + 20 * rng.float()
  (west, east) = (left - 1 - 15 * rng.float(), right + 1 + 15 * rng.float())
  annex = samples.polygon([
    (right, low),
    (east, low),
    (east, high - 0.5),
    (east + 8, high - 0.5),
    (east + 8, high),
    (west, high),
    (west, low),
    (left, low),
  ])
  corners = court.boundary.corners[..3]
    + [point(right, far.y)]
    + annex.corners
    + [point(left, far.y), point(0, far.y)]
  trees: List<Tree> = if has_tree { [tree(middle, (far.y + low) / 2, 0.4)] } else { [] }
  var same_rng = copy rng
  Annexed {
    court: samples.placed_anywhere(court, edit rng),
    plot: samples.placed_anywhere(
      Plot { ..court, boundary: Polygon { corners }, trees },
      edit same_rng,
    ),
    cut_off: annex.area(),
    gap_area: gap * (low - far.y) + if has_tree { 0.5 } else { 0.0 },
    style: Style { path_width: 0.6 + 0.6 * rng.float() },
  }
}

// Returns a passage that is an L or a U, and a garden with this many times as much ground, which
// may have a tree and a narrow wing. Each has a door across from the gate between them, and the
// passage's is the first.
pub fn passage_and_garden(edit rng: random.Rng, share: F64) -> Plot {
  width = 1.2 + 1.8 * rng.float()
  (side, bottom) = (5 + width, -1 - width)
  left_arm = 10 + 25 * rng.float()
  right_arm = if rng.chance(0.5) { 0.1 } else { 25 * rng.float() + 0.1 }
  ground = share * width * (2 * side + left_arm + right_arm)
  wing = if rng.chance(0.5) { 0.1 } else { 8 * rng.float() + 0.1 }
  tree_area = if ground > 45 and rng.chance(0.5) { pi * 0.8 * 0.8 } else { 0.0 }
  depth = (ground + tree_area - 0.5 * wing) / 8
  passage: List<(F64, F64)> = [
    (-0.45, -1),
    (-5, -1),
    (-5, left_arm - 1),
    (-side, left_arm - 1),
    (-side, bottom),
    (side, bottom),
    (side, right_arm - 1),
    (5, right_arm - 1),
    (5, -1),
    (0.45, -1),
  ]
  garden: List<(F64, F64)> = [
    (0.45, 0),
    (4, 0),
    (4, depth),
    (2.5, depth),
    (2.5, depth + wing),
    (2, depth + wing),
    (2, depth),
    (-4, depth),
    (-4, 0),
    (-0.45, 0),
  ]
  Plot {
    boundary: samples.polygon(passage + garden),
    entrances: [point(0, bottom), point(0, depth)],
    trees: if tree_area > 0 { [tree(2, depth / 2, 0.8)] } else { [] },
  }
}

// Returns a square yard, most of whose walls have a gate to a porch or to a larger court. Its doors
// are in any of these, and often face a gate.
pub fn courts_around_yard(edit rng: random.Rng, doors: Int) -> Plot {
  var corners = List<Point>(), far_walls = List<Segment>()
  for quarter in 0..4 {
    (gate, half) = (0.35 + 0.1 * rng.float(), 1 + 2.5 * rng.float())
    far = -5 - if rng.chance(0.5) { 2 + 2 * rng.float() } else { 8 + 12 * rng.float() }
    left: List<Point> = if rng.chance(0.3) {
      [point(-4, -4)]
    } else {
      [point(-4, -4), point(-gate, -4), point(-gate, -5), point(-half, -5), point(-half, far)]
    }

    tilted = Axis { angle: F64(quarter) * pi / 2, offset: 0 }
    side = (left + left.reversed().map(p => axis.flip(p))).map(p => tilted.to_plot(p))
    corners.extend(side[..side.size - 1])
    far_walls.push(Segment { start: side[left.size - 1], end: side[left.size] })
  }

  entrances = List.filled_by(doors, _ => {
    far_walls[rng.below(4)].at(if rng.chance(0.6) { 0.5 } else { 0.2 + 0.6 * rng.float() })
  })

  Plot { boundary: Polygon { corners }, entrances, trees: [] }
}

// Returns a row of upright strips of ground, each of which opens onto the next. They make courts,
// gates and alleys, whose bends may have room for a path of 1 m. The door is anywhere.
pub fn courts_and_alleys(edit rng: random.Rng) -> Plot {
  sizes = [0.5, 0.9, 0.9, 0.9, 4, 7]
  var levels: List<F64> = [0], bottom = List<Point>(), top = List<Point>()
  for i in 0..5 { levels.push(levels[i] + sizes[rng.below(6)]) }
  var x = 0.0, low = 0, high = 5
  for _ in 0..rng.between(3, 6) {
    shared = rng.between(low, high - 1)
    low = if rng.chance(0.5) { shared } else { rng.between(0, shared) }
    high = if rng.chance(0.5) { shared + 1 } else { rng.between(shared + 1, 5) }
    next = x + sizes[rng.below(6)]
    bottom.extend([point(x, levels[low]), point(next, levels[low])])
    top.extend([point(x, levels[high]), point(next, levels[high])])
    x = next
  }

  var corners = bottom + top.reversed()
  corners.dedup()
  boundary = Polygon { corners }
  Plot { boundary, entrances: [boundary.edge(rng.below(corners.size)).at(rng.float())], trees: [] }
}
