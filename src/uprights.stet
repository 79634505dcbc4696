// Draws what stands up in the view, in such an order that nearer things cover farther ones.
//
// The eye is above every hedge, so of two low things on one line of sight the higher is the nearer.
// They're drawn in layers from the ground up: to the flowers' height, then to the hedges', then the
// rest. Within a layer, everything is cut into short faces, and the farthest comes first.
import markup
import ./beds { Bed, hedge_width }
import ./camera { Camera, all_raised }
import ./geometry { Polygon, Segment, Span, distance, point, touching }
import ./paint
import ./plan { Plan }

pub const hedge_height = 0.4
const flower_height = 0.3

// A face is shorter than any path is wide, so its middle decides what's in front across a path.
const longest_face = 0.5

// The level direction toward the sun, which is to the upper left of the plan, as for its shadows.
const sun = point(-0.6, 0.8)

// The colors of a face that is turned away from the sun, and toward it.
table Material | dark: Str | light: Str {
  hedge        | "#203c21" | "#386234"
}

// An upright face, which is seen from the right of its foot.
data Face { foot: Segment, material: Material }

pub fn draw(lens: Camera, plan: Plan) -> List<Html> {
  outer = plan.beds.flat_map(bed => faces(lens, outside(bed).edges(), :hedge))
  inner = plan.beds.flat_map(bed => faces(lens, inside(bed).edges(), :hedge))
  layer(lens, outer, Span { low: 0, high: flower_height })
    + plan.beds.map(bed => flowers(lens, bed))
    + layer(lens, outer + inner, Span { low: flower_height, high: hedge_height })
    + plan.beds.map(bed => hedge_top(lens, bed))
}

// Returns the hedge's outer edge.
pub fn outside(bed: Bed) -> Polygon { bed.outline.grown(hedge_width / 2) }

// The inner edge runs clockwise, so that it has the hedge to its left too.
fn inside(bed: Bed) -> Polygon {
  Polygon { corners: bed.outline.grown(-hedge_width / 2).corners.reversed() }
}

// Returns the faces along those of the edges that are turned toward the eye.
fn faces(lens: Camera, edges: [Segment], material: Material) -> List<Face> {
  edges
    .filter(edge => edge.length() > touching and edge.left_of(lens.eye().xy()) < -touching)
    .flat_map(edge => short_pieces(edge))
    .map(foot => Face { foot, material })
}

fn short_pieces(line: Segment) -> List<Segment> {
  count = (line.length() / longest_face).ceil().to_int() else panic("a line is finite")
  List.filled_by(count, i => Segment {
    start: line.at(F64(i) / F64(count)),
    end: line.at(F64(i + 1) / F64(count)),
  })
}

fn layer(lens: Camera, all: [Face], heights: Span) -> List<Html> {
  all
    .sorted_by(face => -distance(face.foot.at(0.5), lens.eye().xy()))
    .map(face => face.drawn(lens, heights))
}

fn Face.drawn(self, lens: Camera, heights: Span) -> Html {
  Segment { start, end } = @foot
  sunniness = ((start - end).perpendicular().dot(sun) / @foot.length() + 1) / 2
  corners = all_raised([start, end], heights.low) + all_raised([end, start], heights.high)
  paint.tile(lens, @material.name, paint.mixed(@material.dark, @material.light, sunniness), corners)
}

fn flowers(lens: Camera, bed: Bed) -> Html {
  paint.shape(lens, "bed", bed.flower.color, all_raised(bed.outline.corners, flower_height))
}

// The ring is one outline, which goes around the outside, across, around the inside and back.
fn hedge_top(lens: Camera, bed: Bed) -> Html {
  (outer, inner) = (outside(bed).corners, inside(bed).corners)
  ring = outer + [outer[0], inner[inner.size - 1]] + inner
  paint.shape(lens, "hedge", "#47783c", all_raised(ring, hedge_height))
}
