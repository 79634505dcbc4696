// Draws the garden as it's seen from the window, as SVG.
import markup
import math { pi, tau }
import ./axis { Axis }
import ./basins
import ./camera { Camera, Spot, all_raised, raised }
import ./geometry { Capsule, Point, Segment, direction, point }
import ./ornaments { Ring }
import ./paint { number, on_ground }
import ./palette
import ./plan { Plan }
import ./plot { Plot, Window }
import ./sight
import ./uprights { hedge_height }
import ./view_trees
import ./walls

// The view is at least this wide at the far end of the beds, unless that's very near.
const least_breadth = 16.0

// The frame is stretched for sky or a treetop by at most this slope.
const steepest_glance = 0.35

pub fn svg(plan: Plan, window: Window) -> Text {
  eye = raised(window.at, window.height)
  lens = Camera.framing(eye, plan.axis, subject(plan, eye))
  sheet: Html = """
    <svg xmlns="http://www.w3.org/2000/svg" viewBox="0 0 {number(camera.width)} {number(lens.height)}" stroke-width="1" stroke-linejoin="round">
    <title>The parterre from the window</title>
    <clipPath id="sheet"><rect width="100%" height="100%"/></clipPath>
    <g clip-path="url(#sheet)">
    {backdrop(lens)}
    {ground(lens, plan)}
    {uprights.draw(lens, plan)}
    </g>
    </svg>
    """
  sheet.xml() + "\n"
}

// Returns what the view has to take in: the beds that can be seen, or else the ground that can.
fn subject(plan: Plan, eye: Spot) -> List<Spot> {
  var spots = plan.beds.filter(bed => not bed.is_hidden).flat_map(bed => {
    outside = uprights.outside(bed).corners
    [0, hedge_height].flat_map(z => camera.ahead_of(eye, plan.axis, all_raised(outside, z)))
  })

  if spots.is_empty() { spots = ground_in_sight(plan, eye) }
  spots + setting(plan, eye, spots)
}

// Returns what makes the spots part of a garden: a stretch of wall just beyond them and the ground
// before them. It adds some sky and the treetops, unless those would take the view far away.
fn setting(plan: Plan, eye: Spot, spots: [Spot]) -> List<Spot> {
  here = plan.axis.to_frame(eye.xy())
  depths = spots.map(spot => plan.axis.to_frame(spot.xy()).y - here.y).sorted_by(y => y)
  far = depths[depths.size - 1] + plan.style.path_width

  // These are measured from the window, across the axis and along it.
  breadth = min(least_breadth, 2 * max(far, eye.z - walls.height))
  var extra = [-1.0, 1].map(side => raised(point(side * breadth / 2, far), walls.height))
  extra.push(raised(point(0, min(depths[0], 1 + 0.3 * depths[0])), 0))
  if eye.z - walls.height < steepest_glance * far {
    extra.push(raised(point(0, far), eye.z + 0.08 * far))
    for tree in plan.plot.trees {
      toward = plan.axis.to_frame(tree.center) - here
      if toward.x.abs() < toward.y
          and (view_trees.height(tree) - eye.z).abs() < steepest_glance * toward.y {
        extra.push(raised(point(0, toward.y), view_trees.height(tree)))
      }
    }
  }

  extra.map(spot => raised(plan.axis.to_plot(here + spot.xy()), spot.z))
}

// Returns spots near the house, and on the walls that are in sight within 45° of the axis.
fn ground_in_sight(plan: Plan, eye: Spot) -> List<Spot> {
  here = plan.axis.to_frame(eye.xy())
  near = [-1.0, 1].map(side => plan.axis.to_plot(here + point(side, 1) * (eye.z / 4)))
  far = plan.plot.boundary.evenly_around(0.5).filter(p => {
    toward = plan.axis.to_frame(p) - here
    toward.y > toward.x.abs() and not sight.is_out_of_sight(p, eye.xy(), plan.plot)
  })

  all_raised(near + far, 0)
}

// The sky, and the grass outside the walls.
fn backdrop(lens: Camera) -> Html {
  horizon = number(max(lens.horizon(), 0))
  """
    <linearGradient id="sky" x2="0" y2="1"><stop stop-color="#a9cdea"/><stop offset="1" stop-color="#eaf2f4"/></linearGradient>
    <linearGradient id="grass" x2="0" y2="1"><stop stop-color="#bccba0"/><stop offset="0.4" stop-color="#93ae72"/></linearGradient>
    <rect width="100%" height="100%" fill="url(#grass)"/>
    <rect width="100%" height="{horizon}" fill="url(#sky)"/>
    """
}

fn ground(lens: Camera, plan: Plan) -> Html {
  plot = on_ground(lens, "gravel", palette.gravel, plan.plot.boundary.corners)
  clearings = plan.paths.filter(path => path.kind == :clearing)
  """
    <clipPath id="plot">{plot}</clipPath>
    {plot}
    <g clip-path="url(#plot)">
    {plan.paths.map(path => on_ground(lens, path.kind.name, palette.paving, rounded(path.shape)))}
    {clearings.flat_map(path => rosette(lens, path.shape, plan.axis))}
    {basins.of(plan).flat_map(spot => basin(lens, spot))}
    <g opacity="0.17">
    {shadows(plan).map(outline => on_ground(lens, "shadow", palette.ink, outline))}
    </g>
    </g>
    {soil_and_covers(lens, plan.plot)}
    """
}

// Returns the outlines of what the hedges, the walls and the trees' crowns keep the sun from.
fn shadows(plan: Plan) -> List<List<Point>> {
  fall = uprights.sun * -0.4  // how far a shadow falls for each meter of height
  plan.beds.map(bed => uprights.outside(bed).corners.map(p => p + fall * hedge_height))
    + plan.plot.boundary.edges().map(wall => shadow_of(wall, fall * walls.height))
    + plan.plot.trees.map(
      tree => circle(tree.moved(p => p + fall * view_trees.trunk_height(tree)).disc(), 1)
    )
}

fn shadow_of(wall: Segment, fall: Point) -> List<Point> {
  [wall.start, wall.end, wall.end + fall, wall.start + fall]
}

// Returns a path's outline, with a half circle at each end.
fn rounded(shape: Capsule) -> List<Point> {
  along = (shape.line.end - shape.line.start).normalize() else return circle(shape, 1)
  [(shape.line.end, along), (shape.line.start, -along)].flat_map(((end, outward)) => {
    List.filled_by(9, i => end + outward.rotate(direction(pi * F64(i - 4) / 8)) * shape.radius)
  })
}

// Returns a circle around the disc's center, with this share of its radius.
fn circle(round: Capsule, share: F64) -> List<Point> {
  List.filled_by(48, i => round.line.start + direction(tau * F64(i) / 48) * (round.radius * share))
}

// A ring of stones around a star, as on the plan.
fn rosette(lens: Camera, clearing: Capsule, axis: Axis) -> List<Html> {
  (center, right) = (clearing.line.start, axis.right() * clearing.radius)
  Ring { inner, outer } = ornaments.stone_ring
  count = F64(ornaments.stones)
  stones = List.filled_by(ornaments.stones, i => {
    from = direction(tau * F64(i) / count)
    to = direction(tau * (F64(i) + ornaments.stone_share) / count)
    corners =
      [from * inner, from * outer, to * outer, to * inner].map(p => center + p.rotate(right))
    on_ground(lens, "rosette", palette.ring_stone, corners)
  })

  star = ornaments.star().map(p => center + p.rotate(right))
  [
    on_ground(lens, "rosette", palette.pale_stone, circle(clearing, ornaments.stone_ring.middle())),
    on_ground(lens, "rosette", palette.star_stone, star),
    on_ground(lens, "rosette", palette.pale_stone, circle(clearing, ornaments.star_center)),
  ] + stones
}

fn basin(lens: Camera, spot: Capsule) -> List<Html> {
  [
    on_ground(lens, "basin", palette.basin_rim, circle(spot, ornaments.rim.outer)),
    on_ground(lens, "water", palette.water, circle(spot, ornaments.rim.inner)),
    on_ground(lens, "water", palette.ripple, circle(spot, ornaments.ripple.outer)),
    on_ground(lens, "water", palette.water, circle(spot, ornaments.ripple.inner)),
    on_ground(lens, "water", palette.spray, circle(spot, ornaments.spray)),
  ]
}

// Covers go over the trees' soil. It's all one list, so that a plot without covers gets no blank
// line for them.
fn soil_and_covers(lens: Camera, plot: Plot) -> List<Html> {
  plot.trees.map(tree => on_ground(lens, "soil", palette.soil, circle(tree.disc(), 1)))
    + plot.drains.map(drain => on_ground(lens, "drain", palette.iron, circle(drain.disc(), 1)))
}
