// What the rules in NOTES.md mean for a plan. Only claims use these. They have their own limits, so
// that loosening one in the inspection breaks its proof.
import ./axis { Axis }
import ./basins
import ./beds { Bed }
import ./geometry { Capsule, Point, disc, distance }
import ./neighbors
import ./network { Path }
import ./plan { Plan }
import ./squeeze

const micrometer = 0.000001
const half_hedge = 0.12

pub spec fn are_kept(plan: Plan) -> Bool {
  entrances_are_on_paths(plan)
    and are_one_network(plan.paths)
    and no_path_runs_through_a_tree(plan)
    and no_path_runs_through_a_wall(plan)
    and no_way_in_is_too_narrow(plan)
    and every_bed_has_a_twin(plan)
    and no_bed_is_too_narrow(plan)
    and beds_have_their_ground_to_themselves(plan)
    and no_bed_lies_on_a_drain(plan)
    and no_bed_is_like_its_nearest(plan)
    and axis_runs_through_the_window(plan)
}

pub spec fn entrances_are_on_paths(plan: Plan) -> Bool {
  every entrance in plan.plot.entrances {
    any path in plan.paths { path.shape.line.distance_to(entrance) <= micrometer }
  }
}

// Every path leads to every other: only all of them, or none, can be cut off from the rest.
pub spec fn are_one_network(paths: [Path]) -> Bool {
  every group: Set<Int> {
    if is_cut_off(paths, group) {
      every i in 0..paths.size { group.has(i) == group.has(0) }
    }
  }
}

// No path at these positions has its center line within 2 cm of one at any other.
pub spec fn is_cut_off(paths: [Path], group: Set<Int>) -> Bool {
  every i in 0..paths.size {
    every j in 0..paths.size {
      if paths[i].shape.line.gap(paths[j].shape.line) <= 0.02 { group.has(i) == group.has(j) }
    }
  }
}

pub spec fn no_path_runs_through_a_tree(plan: Plan) -> Bool {
  every tree in plan.plot.trees {
    every path in plan.paths {
      path.shape.line.distance_to(tree.center) - path.shape.radius >= tree.radius - micrometer
    }
  }
}

// Walls may narrow an approach, as far as its center line.
pub spec fn no_path_runs_through_a_wall(plan: Plan) -> Bool {
  boundary = plan.plot.boundary
  every path in plan.paths {
    if path.kind == :approach {
      boundary.encloses(path.shape.line)
    } else {
      boundary.contains(path.shape.line.at(0.5)) and every wall in boundary.edges() {
        wall.gap(path.shape.line) >= path.shape.radius - micrometer
      }
    }
  }
}

// After its first 0.6 m, no approach passes between walls less than 0.6 m apart, to within 2 mm.
pub spec fn no_way_in_is_too_narrow(plan: Plan) -> Bool {
  every path in plan.paths {
    if path.kind == :approach {
      not squeeze.is_squeezed(plan.plot.boundary, path.shape.line, 0.602, 0.598)
    }
  }
}

pub spec fn every_bed_has_a_twin(plan: Plan) -> Bool {
  plan.beds.size % 2 == 0 and every pair in 0..plan.beds.size / 2 {
    are_twins(plan.beds[2 * pair], plan.beds[2 * pair + 1], plan.axis)
  }
}

// Both outlines run counterclockwise, so their corners come in opposite orders.
pub spec fn are_twins(bed: Bed, twin: Bed, axis: Axis) -> Bool {
  bed.flower == twin.flower
    and are_images(bed.outline.corners, twin.outline.corners.reversed(), axis)
    and are_images(bed.plants, twin.plants, axis)
}

pub spec fn are_images(points: [Point], images: [Point], axis: Axis) -> Bool {
  points.size == images.size
    and every i in 0..points.size { distance(axis.mirror(points[i]), images[i]) <= micrometer }
}

// A circle as wide as the narrowest bed, less 4 cm, fits around each bed's heart.
pub spec fn no_bed_is_too_narrow(plan: Plan) -> Bool {
  every bed in plan.beds {
    bed.outline.depth(bed.heart) + half_hedge >= plan.style.narrowest_bed / 2 - 0.02
  }
}

// A bed that has a point inside the walls, and is clear of them, is all inside.
pub spec fn beds_have_their_ground_to_themselves(plan: Plan) -> Bool {
  every bed in plan.beds {
    plan.plot.boundary.contains(bed.heart) and is_unobstructed(bed, plan)
  }
}

pub spec fn is_unobstructed(bed: Bed, plan: Plan) -> Bool {
  every path in plan.paths { is_clear(bed, path.shape) }
    and every tree in plan.plot.trees { is_clear(bed, disc(tree.center, tree.radius)) }
    and every line in plan.plot.boundary.edges() { is_clear(bed, Capsule { line, radius: 0 }) }
    and every basin in basins.of(plan) { is_clear(bed, basin) }
}

// The shape is well outside the box around the bed, or else neither touches its hedge nor lies
// within it.
pub spec fn is_clear(bed: Bed, shape: Capsule) -> Bool {
  if shape.bounds().overlaps(bed.outline.bounds().grown(2 * half_hedge)) {
    not bed.outline.contains(shape.line.start)
      and every edge in bed.outline.edges() { edge.gap(shape.line) >= shape.radius + half_hedge }
  }
}

// A hedge may touch a cover, to within 2 µm.
pub spec fn no_bed_lies_on_a_drain(plan: Plan) -> Bool {
  every bed in plan.beds {
    every drain in plan.plot.drains { is_clear(bed, disc(drain.center, drain.radius - 0.000002)) }
  }
}

// Twins have the same flower, so the first of each pair stands for both.
pub spec fn no_bed_is_like_its_nearest(plan: Plan) -> Bool {
  side = plan.one_side()
  nearest = neighbors.nearest(side.map(bed => bed.outline), 0.05)
  side.size < 2 or every i, bed in side {
    any j in nearest[i] { side.get(j) is some(other) and other.flower != bed.flower }
  }
}

pub spec fn axis_runs_through_the_window(plan: Plan) -> Bool {
  if plan.plot.window is some(window) {
    plan.axis.to_frame(window.at).x.abs() <= micrometer
      and plan.axis.degrees_from_square(window.wall) <= plan.style.swing + 0.000001
  }
}
