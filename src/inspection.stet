// Checks a finished plan against the rules in NOTES.md, in the plot's own coordinates.
import ./axis { Axis }
import ./basins
import ./beds { Bed, hedge_width }
import ./geometry { Capsule, Point, disc, distance }
import ./nearby { Index }
import ./neighbors
import ./network
import ./plan { Plan }
import ./rules
import ./squeeze

// Turning a plan into the axis's frame and back moves it by much less than this.
const rounding = 0.000001

// The design lets a hedge touch a drain cover to within 1 µm, and rounding comes on top of that.
const drain_leeway = 0.000002

// A traced outline can be this far off.
const tracing = 0.02

// A doorway is 0.6 m deep and a way in 0.6 m wide, but measuring either can be 2 mm off.
const deepest_doorway = 0.602
const narrowest_way_in = 0.598

// Beds count as equally near to another if their gaps differ by at most this much.
const equally_near = 0.05

pub type Fault =
  | entrance_without_path
  | paths_not_joined
  | path_through_tree
  | path_through_wall
  | way_in_too_narrow
  | bed_without_twin
  | bed_too_narrow
  | bed_outside
  | bed_obstructed
  | bed_on_drain
  | bed_like_its_nearest
  | axis_misses_window

pub fn first_fault(plan: Plan) -> Fault? {
  claim if result is none { rules.are_kept(plan) }

  if not entrances_have_paths(plan) { return :entrance_without_path }
  if not network.are_joined(plan.paths) { return :paths_not_joined }
  if not paths_miss_trees(plan) { return :path_through_tree }
  if not paths_miss_walls(plan) { return :path_through_wall }
  if not ways_in_are_wide(plan) { return :way_in_too_narrow }
  if not beds_have_twins(plan) { return :bed_without_twin }
  if not plan.beds.all(bed => is_wide(bed, plan.style.narrowest_bed)) { return :bed_too_narrow }
  if not plan.beds.all(bed => plan.plot.boundary.contains(bed.heart)) { return :bed_outside }
  if not beds_are_clear(plan) { return :bed_obstructed }
  if not beds_miss_drains(plan) { return :bed_on_drain }
  if not flowers_alternate(plan) { return :bed_like_its_nearest }
  if not axis_suits_window(plan) { return :axis_misses_window }
  none
}

fn axis_suits_window(plan: Plan) -> Bool {
  claim result == rules.axis_runs_through_the_window(plan)

  window = plan.plot.window else return true
  plan.axis.to_frame(window.at).x.abs() <= rounding
    and plan.axis.degrees_from_square(window.wall) <= plan.style.swing + rounding
}

fn entrances_have_paths(plan: Plan) -> Bool {
  claim result == rules.entrances_are_on_paths(plan)

  plan.plot.entrances.all(entrance => {
    plan.paths.any(path => path.shape.line.distance_to(entrance) <= rounding)
  })
}

fn paths_miss_trees(plan: Plan) -> Bool {
  claim result == rules.no_path_runs_through_a_tree(plan)

  plan.plot.trees.all(tree => {
    plan.paths.all(path => path.shape.distance_to(tree.center) >= tree.radius - rounding)
  })
}

// An approach starts in a wall, so only its center line has to stay inside.
fn paths_miss_walls(plan: Plan) -> Bool {
  claim result == rules.no_path_runs_through_a_wall(plan)

  walls = plan.plot.boundary.edges()
  plan.paths.all(path => {
    Capsule { line, radius } = path.shape
    if path.kind == :approach { return plan.plot.boundary.encloses(line) }
    plan.plot.boundary.contains(line.at(0.5))
      and walls.all(wall => wall.gap(line) >= radius - rounding)
  })
}

fn ways_in_are_wide(plan: Plan) -> Bool {
  claim result == rules.no_way_in_is_too_narrow(plan)

  plan.paths.all(path => {
    path.kind != :approach
      or not squeeze.is_squeezed(
        plan.plot.boundary, path.shape.line, deepest_doorway, narrowest_way_in,
      )
  })
}

fn beds_have_twins(plan: Plan) -> Bool {
  claim result == rules.every_bed_has_a_twin(plan)

  if plan.beds.size % 2 != 0 { return false }
  for pair in 0..plan.beds.size / 2 {
    if not are_twins(plan.beds[2 * pair], plan.beds[2 * pair + 1], plan.axis) { return false }
  }

  true
}

fn are_twins(bed: Bed, twin: Bed, axis: Axis) -> Bool {
  claim result == rules.are_twins(bed, twin, axis)

  bed.flower == twin.flower
    and are_images(bed.outline.corners, twin.outline.corners.reversed(), axis)
    and are_images(bed.plants, twin.plants, axis)
}

fn are_images(points: [Point], images: [Point], axis: Axis) -> Bool {
  claim result == rules.are_images(points, images, axis)

  if points.size != images.size { return false }
  for i, p in points {
    if not (distance(axis.mirror(p), images[i]) <= rounding) { return false }
  }

  true
}

fn is_wide(bed: Bed, narrowest: F64) -> Bool {
  bed.outline.depth(bed.heart) + hedge_width / 2 >= narrowest / 2 - tracing
}

// No path, tree, wall or basin touches a hedge or lies within one.
fn beds_are_clear(plan: Plan) -> Bool {
  claim if result {
    every bed in plan.beds { rules.is_unobstructed(bed, plan) }
  }

  all_clear(plan.beds, plan.paths.map(path => path.shape))
    and all_clear(plan.beds, plan.plot.trees.map(tree => tree.disc()))
    and all_clear(plan.beds, plan.plot.boundary.edges().map(line => Capsule { line, radius: 0 }))
    and all_clear(plan.beds, basins.of(plan))
}

fn beds_miss_drains(plan: Plan) -> Bool {
  claim if result { rules.no_bed_lies_on_a_drain(plan) }

  covers = plan.plot.drains.map(drain => disc(drain.center, drain.radius - drain_leeway))
  all_clear(plan.beds, covers)
}

fn all_clear(beds: [Bed], shapes: [Capsule]) -> Bool {
  claim if result {
    every bed in beds {
      every shape in shapes { rules.is_clear(bed, shape) }
    }
  }

  index = Index.of(shapes.map(shape => shape.bounds()))
  beds.all(bed => is_clear(bed, shapes, index))
}

fn is_clear(bed: Bed, shapes: [Capsule], index: Index) -> Bool {
  proved require identical(index.boxes, shapes.map(shape => shape.bounds()))
  claim if result {
    every shape in shapes { rules.is_clear(bed, shape) }
  }

  hedge = bed.outline.edges()
  index.overlapping(bed.outline.bounds().grown(hedge_width)).all(id => {
    Capsule { line, radius } = shapes[id]
    not bed.outline.contains(line.start)
      and hedge.all(edge => edge.gap(line) >= radius + hedge_width / 2)
  })
}

// One side of the axis stands for both, since no bed is nearer to another's twin than to that bed.
fn flowers_alternate(plan: Plan) -> Bool {
  claim if result { rules.no_bed_is_like_its_nearest(plan) }

  side = plan.one_side()
  if side.size < 2 { return true }
  for i, nearest in neighbors.nearest(side.map(bed => bed.outline), equally_near) {
    if nearest.all(j => side[j].flower == side[i].flower) { return false }
  }

  true
}
