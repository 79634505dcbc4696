// Draws what stands up in the view, in such an order that nearer things cover farther ones.
//
// The eye is above every hedge, so of two low things on one line of sight the higher is the nearer.
// They're drawn in layers from the ground up: to the flowers' height, then to the hedges', then the
// rest. Within a layer, everything is cut into short faces, and the farthest comes first.
import markup
import math { tau }
import ./beds { Bed, hedge_width }
import ./camera { Camera, all_raised, raised }
import ./geometry { Point, Polygon, Segment, Span, direction, distance, point, touching }
import ./paint
import ./palette
import ./plan { Plan }
import ./plot { Tree }
import ./view_trees
import ./walls { Stretch }

pub const hedge_height = 0.4
const flower_height = 0.3
const blossom_spacing = 0.2

// A face is shorter than any path is wide, so its middle decides what's in front across a path.
const longest_face = 0.5

// The level direction toward the sun, which is to the upper left of the plan, as for its shadows.
pub const sun = point(-0.6, 0.8)

// The colors of a face that is turned away from the sun, and toward it.
table Material | dark: Str | light: Str {
  hedge        | "#244324" | "#3d6a37"
  wall         | "#a48e76" | "#d4bd9e"
  door         | "#33484f" | "#54747d"
  trunk        | "#43321f" | "#6f563a"
}

// The heights of a wall's rows of stones.
const courses: List<Span> = List.filled_by(5, i => Span {
  low: walls.height * F64(i) / 5,
  high: walls.height * F64(i + 1) / 5,
})

// An upright face, which is seen from the right of its foot.
data Face { foot: Segment, heights: Span, material: Material }

// The distance is from the window, on the plan.
data Placed { distance: F64, shapes: Html }

pub fn draw(lens: Camera, plan: Plan) -> List<Html> {
  stretches = walls.stretches(plan.plot, plan.style.path_width, longest_face)
  all = plan.beds.flat_map(bed => hedge_faces(lens, bed))
    + stretches.flat_map(stretch => wall_faces(lens, stretch))
    + plan.plot.trees.flat_map(tree => trunk_faces(lens, tree))
  tall = layer(lens, all, hedge_height, F64.infinity())
    + stretches.filter_map(stretch => coping(lens, stretch))
    + plan.plot.trees.map(tree => crown(lens, tree))
  far_to_near(layer(lens, all, 0, flower_height))
    + plan.beds.map(bed => flowers(lens, bed))
    + far_to_near(layer(lens, all, flower_height, hedge_height))
    + plan.beds.map(bed => hedge_top(lens, bed))
    + far_to_near(tall)
}

// Returns the hedge's outer edge.
pub fn outside(bed: Bed) -> Polygon { bed.outline.grown(hedge_width / 2) }

// The inner edge runs clockwise, so that it has the hedge to its left too.
fn inside(bed: Bed) -> Polygon {
  Polygon { corners: bed.outline.grown(-hedge_width / 2).corners.reversed() }
}

// Returns the faces along those of the edges that are turned toward the eye.
fn faces(lens: Camera, edges: [Segment], material: Material, heights: Span) -> List<Face> {
  edges
    .filter(edge => edge.length() > touching and edge.left_of(lens.eye().xy()) < -touching)
    .flat_map(edge => edge.pieces(longest_face))
    .map(foot => Face { foot, heights, material })
}

fn hedge_faces(lens: Camera, bed: Bed) -> List<Face> {
  faces(lens, outside(bed).edges(), :hedge, Span { low: 0, high: hedge_height })
    + faces(lens, inside(bed).edges(), :hedge, Span { low: flower_height, high: hedge_height })
}

// Returns a door, or a stack of stones, on each side that is turned toward the eye.
fn wall_faces(lens: Camera, stretch: Stretch) -> List<Face> {
  sides = [Segment { start: stretch.inner.end, end: stretch.inner.start }, stretch.outer]
  courses.flat_map(course => {
    faces(
      lens,
      sides,
      if stretch.is_door and course.high <= walls.door_height { :door } else { :wall },
      course,
    )
  })
}

// The top of a wall can only be seen from above it.
fn coping(lens: Camera, stretch: Stretch) -> Placed? {
  if lens.eye().z <= walls.height { return none }
  Stretch { inner, outer, .. } = stretch
  corners = all_raised([inner.start, inner.end, outer.end, outer.start], walls.height)
  Placed {
    distance: distance(inner.at(0.5).mix(outer.at(0.5), 0.5), lens.eye().xy()),
    shapes: paint.tile(lens, "wall", palette.wall, corners),
  }
}

fn trunk_faces(lens: Camera, tree: Tree) -> List<Face> {
  faces(lens, view_trees.trunk(tree).edges(), :trunk, Span {
    low: 0,
    high: view_trees.trunk_height(tree),
  })
}

// Whatever is in front of a tree's circle is nearer than where a line from the window touches that
// circle, and whatever is behind it is farther. The crown also has to cover its own trunk.
fn crown(lens: Camera, tree: Tree) -> Placed {
  to_center = distance(tree.center, lens.eye().xy())
  to_side = max(to_center * to_center - tree.radius * tree.radius, 0).sqrt()
  Placed {
    distance: min(to_side, to_center - view_trees.trunk_radius(tree)),
    shapes: view_trees.crown(lens, tree, raised(sun * 0.6, 0.8)),
  }
}

// Returns the parts of the faces that are between two heights.
fn layer(lens: Camera, all: [Face], low: F64, high: F64) -> List<Placed> {
  all.filter(face => face.heights.low < high and low < face.heights.high).map(face => {
    Segment { start, end } = face.foot
    corners = all_raised([start, end], max(low, face.heights.low))
      + all_raised([end, start], min(high, face.heights.high))
    Placed {
      distance: distance(face.foot.at(0.5), lens.eye().xy()),
      shapes: paint.tile(lens, face.material.name, face.color(), corners),
    }
  })
}

fn far_to_near(take all: List<Placed>) -> List<Html> {
  all.sort_by(placed => -placed.distance)
  all.map(placed => placed.shapes)
}

fn Face.color(self) -> Text {
  facing = (@foot.start - @foot.end).perpendicular().dot(sun) / @foot.length()
  light = 0.4 * (facing + 1) + 0.2 * paint.scatter(raised(@foot.start, @heights.low))
  paint.mixed(@material.dark, @material.light, light)
}

fn flowers(lens: Camera, bed: Bed) -> Html {
  bank = paint.shape(lens, "bed", bed.flower.color, all_raised(bed.outline.corners, flower_height))
  heads = all_raised(scattered_in(bed.outline), flower_height)
  "{bank}{paint.dots(lens, "blossoms", bed.flower.highlight, heads, 0.04)}"
}

// Returns places for blossoms, in uneven rows.
fn scattered_in(outline: Polygon) -> List<Point> {
  box = outline.bounds()
  var places = List<Point>(), y = box.low.y
  while y < box.high.y {
    for ends in outline.crossings(y).chunks(2) {
      for piece in Segment { start: point(ends[0], y), end: point(ends[1], y) }.pieces(
        blossom_spacing
      ) {
        places.push(piece.at(0.5) + direction(tau * paint.scatter(raised(piece.start, 0))) * 0.05)
      }
    }

    y += blossom_spacing
  }

  places
}

// The ring is one outline, which goes around the outside, across, around the inside and back.
fn hedge_top(lens: Camera, bed: Bed) -> Html {
  (outer, inner) = (outside(bed).corners, inside(bed).corners)
  ring = outer + [outer[0], inner[inner.size - 1]] + inner
  top = paint.shape(lens, "hedge", "#3f6d37", all_raised(ring, hedge_height))
  "{top}{paint.dots(lens, "plants", "#578a45", all_raised(bed.plants, hedge_height), 0.06)}"
}
