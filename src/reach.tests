import math { pi, tau }
import random
import ./doors
import ./gardens
import ./geometry { Point, point }
import ./grid
import ./plot { Tree }
import ./refusals
import ./samples { is_near, rectangle, tree }

// The plot's y axis, whose frame is the plot's own coordinates.
const upright = Axis { angle: 0, offset: 0 }

fn reach_in(plot: Plot, width: F64) -> Reach? {
  of(plot, doors.paths_from(plot, upright, width), width, upright)
}

fn ring(center: Point, radius: F64, count: Int, tree_radius: F64) -> List<Tree> {
  List.filled_by(count, i => {
    angle = tau * F64(i) / F64(count)
    Tree { center: center + point(angle.cos(), angle.sin()) * radius, radius: tree_radius }
  })
}

test "trees that a path can go around cut nothing off, and nor does a corner with no room" {
  trees = each([tree(10, 5, 1), tree(11.5, 5, 1)], [tree(1, 1, 0.5), tree(19, 5, 0.5)])
  expect reach_in(rectangle(20, 10, trees), 1) is none
}

test "a glade that trees close off is cut off, without the trees" {
  // The trees stand at the corners and the middles of a square of 4 m, with gaps of 0.8 m.
  trees = [(8.0, 8.0), (10, 8), (12, 8), (12, 10), (12, 12), (10, 12), (8, 12), (8, 10)].map(
    ((x, y)) => tree(x, y, 0.6)
  )
  reach = reach_in(rectangle(20, 20, trees), 1) else panic("the glade is cut off")
  expect is_near(reach.outline.area(), 400) and reach.glades.size == 1
  expect is_near(reach.cut_off_area, 16 - 3 * pi * 0.36, 0.05)
  expect reach_in(rectangle(20, 20, trees), 0.7) is none
}

test "a glade is cut off by trees that overlap, or that are listed twice" {
  trees = ring(point(10, 10), 4, each(14, 60), 1)
  expect reach_in(rectangle(20, 20, trees + trees), 1)?.glades.size == 1
}

test "a tree that stands outside the walls can close a passage" {
  plot = rectangle(3, 20, [tree(-0.5, 10, 3), tree(each(-0.2, 0.0, 3.0), 10, 0.6)])
  expect reach_in(plot, 1) is some(reach) and 22 < reach.cut_off_area < 26
}

fn is_cut_off(reach: Reach?, p: Point) -> Bool {
  found = reach else return false
  not found.outline.contains(p) or found.glades.any(glade => glade.contains(p))
}

// Returns a drawn plot with so many trees that they often close off a corner, a wing or a glade.
fn wooded(seed: Int) -> Plot {
  var rng = random.new(seed), plot = gardens.drawn_garden(seed).0
  box = plot.boundary.bounds()
  for _ in 0..rng.below(25) {
    center = box.low + box.extent().times(point(rng.float(), rng.float()))
    trees: List<Tree> = if rng.chance(0.1) {
      ring(center, 2.5, 8, 0.7)
    } else {
      [Tree { center, radius: 0.1 + 1.2 * rng.float() }]
    }

    plot.trees.append(trees.filter(t => {
      plot.boundary.depth(t.center) > -t.radius
        and plot.entrances.all(door => geometry.distance(door, t.center) > t.radius + 1.5)
    }))
  }

  plot
}

test "in any wood, the cut-off ground is that which a flood of a grid can't reach" (seed: Int) {
  set_time_limit(120s)
  plot = wooded(seed)
  width = 1.3
  access = doors.paths_from(plot, upright, width) catch refusals.AccessError(_) { return }
  reach = of(plot, access, width, upright)
  ends = access.flat_map(path => [0.25, 0.5, 0.75, 1].map(at => path.shape.line.at(at)))
  starts = ends.map(p => grid.square_of(p))
  surely = grid.flooded(plot, width, starts)
  perhaps = grid.flooded_generously(plot, width, starts)
  box = plot.boundary.bounds()
  (low, high) = (grid.square_of(box.low), grid.square_of(box.high))
  var count = 0
  for x in low.0..=high.0 {
    for y in low.1..=high.1 {
      p = grid.place((x, y))
      room = grid.to_wall_or_tree(plot, p)
      if surely.has((x, y)) { expect not is_cut_off(reach, p) }
      if room > width / 2 + 0.02 and not perhaps.has((x, y)) { expect is_cut_off(reach, p) }

      // The area is counted between the grid's points, which may lie right on a wall.
      between = p + point(0.371, 0.613) * grid.step
      if grid.to_wall_or_tree(plot, between) > 0 and is_cut_off(reach, between) { count += 1 }
    }
  }

  area = reach?.cut_off_area else 0
  expect is_near(F64(count) * grid.step * grid.step, area, 0.5 + 0.05 * area)
}

// Returns none if the plot is refused.
fn cut_off_area(plot: Plot) -> F64? {
  reach = reach_in(plot, 1) catch refusals.AccessError(_) { return none }
  reach?.cut_off_area else 0
}

// The seeds are fixed, since now and then a way in would fit or miss by under 1 cm.
test "turning or flipping a plot doesn't change what's cut off" {
  set_time_limit(120s)
  var rng = random.new(each(0..400))
  plot = gardens.courts_and_alleys(edit rng)
  area = cut_off_area(plot)
  for lying in [plot, plot, samples.swapped(plot), samples.swapped(plot)] {
    other = cut_off_area(samples.placed_anywhere(lying, edit rng))
    expect (other is none) == (area is none) and is_near(other else 0, area else 0)
  }
}
