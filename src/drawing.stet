// Draws a plan as SVG. The sheet is measured in pixels, and the garden on it in meters.
import markup
import math { tau }
import ./axis { Axis }
import ./basins
import ./beds { Bed, hedge_width }
import ./flowers { Flower }
import ./geometry { Bounds, Capsule, Point, Segment, point }
import ./hedges
import ./legend
import ./network { Path }
import ./ornaments { rim, ripple, stone_ring }
import ./palette { gravel, hedge, ink, paving }
import ./plan { Plan }
import ./plot { Drain, Plot, Tree, Window }
import ./walls

const margin = 70.0
const garden_size = 1000.0  // pixels along the garden's longer side

const paper = "#fbf8f0"

pub fn svg(plan: Plan) -> Text {
  bounds = shown_bounds(plan.plot)
  scale = garden_size / max(bounds.extent().x, bounds.extent().y)
  legend_left = bounds.extent().x * scale + 2 * margin
  width = legend_left + legend.width + margin
  height = max(bounds.extent().y * scale, legend.height) + 2 * margin
  shift = point(margin - bounds.low.x * scale, margin + bounds.high.y * scale)
  sheet: Html = """
    <svg xmlns="http://www.w3.org/2000/svg" viewBox="0 0 {number(width)} {number(height)}" font-family="Georgia, serif" fill="{ink}">
    <title>Parterre plan</title>
    <rect width="100%" height="100%" fill="{paper}"/>
    <g transform="translate({pair(shift)}) scale({scale.to_fixed(6)} {(-scale).to_fixed(6)})" stroke-linecap="round" stroke-linejoin="round">
    {garden(plan, 1 / scale)}
    </g>
    <g transform="translate({pair(point(legend_left, margin))})">
    {legend.draw(plan, scale)}
    </g>
    </svg>
    """
  sheet.xml() + "\n"
}

fn shown_bounds(plot: Plot) -> Bounds {
  var extremes = copy plot.boundary.corners
  for circle in plot.trees + plot.drains {
    box = circle.disc().bounds()
    extremes.extend([box.low, box.high])
  }

  Bounds.of(extremes).grown(walls.thickness)
}

// `pixel` is a pixel's size in meters, for marks that shouldn't shrink with a large garden.
fn garden(plan: Plan, pixel: F64) -> Html {
  boundary = points(plan.plot.boundary.corners)
  nothing: Html = ""
  """
    <clipPath id="plot"><polygon points="{boundary}"/></clipPath>
    <pattern id="grit" width="0.5" height="0.5" patternUnits="userSpaceOnUse" patternTransform="rotate(23)">
    <rect width="0.5" height="0.5" fill="{gravel}"/>
    <path d="M.05 .1h0M.3 .04h0M.2 .24h0M.44 .2h0M.08 .38h0M.35 .42h0" stroke="{palette.grit}" stroke-width="0.035"/>
    </pattern>
    {Flower.all.map(flower => blossoms(flower))}
    <polygon points="{boundary}" fill="none" stroke="{palette.wall}" stroke-width="{number(2 * walls.thickness)}" stroke-linejoin="miter" stroke-miterlimit="3"/>
    {plan.plot.entrances.map(entrance => doorway(plan, entrance, pixel))}
    <polygon points="{boundary}" fill="url(#grit)"/>
    <g clip-path="url(#plot)" stroke="{paving}" fill="none">
    {plan.paths.map(path => paved(path))}
    {plan.paths.filter(path => path.kind == :clearing).map(path => rosette(path.shape, plan.axis))}
    {axis_line(plan, pixel)}
    </g>
    {basins.of(plan).map(spot => basin(spot))}
    <g transform="translate(0.05 -0.07)" opacity="0.25" stroke="{ink}" stroke-width="{number(hedge_width)}">
    {plan.beds.map(bed => shadow(bed))}
    </g>
    <g stroke="{hedge}" stroke-width="{number(hedge_width)}">
    {plan.beds.map(bed => hedged(bed))}
    </g>
    <g fill="{palette.hedge_plant}">
    {plant_marks(plan.beds)}
    </g>
    {trees_and_covers(plan.plot, pixel)}
    {plan.plot.window.map(window => window_marks(window, plan.beds, pixel)) else nothing}
    """
}

// A gap in the wall, and an arrow that points in at it.
fn doorway(plan: Plan, entrance: Point, pixel: F64) -> Html {
  depth = walls.thickness + pixel
  """
    <g class="entrance" transform="{in_wall(plan.plot, entrance)}">
    <path d="M0 {number(depth)}V{number(-depth)}" stroke="{paving}" stroke-width="{number(plan.style.path_width)}" stroke-linecap="butt"/>
    {arrow(pixel)}
    </g>

    """
}

// Returns the transform that puts the origin at the entrance, and the x axis along its wall.
fn in_wall(plot: Plot, entrance: Point) -> Text {
  wall =
    plot.boundary.edges().min_by(wall => wall.distance_to(entrance)) else panic("a plot has walls")
  "translate({pair(entrance)}) rotate({heading(wall)})"
}

fn arrow(pixel: F64) -> Html {
  """
    <path d="M0 -4l8 -14h-16z" fill="{palette.entrance_arrow}" transform="translate(0 {number(-walls.thickness - pixel)}) scale({pixel.to_fixed(6)})"/>
    """
}

// Covers go over the trees and the walls, so that each can be found. One in a doorway could hide
// the entrance, so the arrows are drawn again. It's all one list, so that a plot without covers
// gets no blank line for them.
fn trees_and_covers(plot: Plot, pixel: F64) -> List<Html> {
  crowns = plot.trees.map(tree => crown(tree))
  if plot.drains.is_empty() { return crowns }
  crowns
    + plot.drains.map(drain => cover(drain))
    + plot.entrances.map(entrance => arrow_at(plot, entrance, pixel))
}

fn cover(drain: Drain) -> Html {
  """
    <circle class="drain" cx="{number(drain.center.x)}" cy="{number(drain.center.y)}" r="{number(drain.radius)}" fill="{palette.iron}"/>

    """
}

fn arrow_at(plot: Plot, entrance: Point, pixel: F64) -> Html {
  "<g transform='{in_wall(plot, entrance)}'>{arrow(pixel)}</g>\n"
}

// Returns the wall's direction, in degrees.
fn heading(wall: Segment) -> Text {
  number((wall.end - wall.start).y.atan2((wall.end - wall.start).x).to_degrees())
}

// The window itself, and hatching on the beds that are hidden from it.
fn window_marks(window: Window, beds: [Bed], pixel: F64) -> Html {
  """
    <pattern id="hatching" width="7" height="7" patternUnits="userSpaceOnUse" patternTransform="scale({pixel.to_fixed(6)}) rotate(45)">
    <path d="M0 3.5h7" stroke="{ink}" stroke-width="{legend.hatch_width}" opacity="{legend.hatch_opacity}"/>
    </pattern>
    {beds.filter(bed => bed.is_hidden).map(bed => hatched(bed))}
    <g class="window" transform="translate({pair(window.at)}) rotate({heading(window.wall)}) scale({pixel.to_fixed(6)} {(-pixel).to_fixed(6)})">
    {legend.window_symbol()}
    </g>
    """
}

fn hatched(bed: Bed) -> Html {
  """
    <polygon class="hidden" points="{points(bed.outline.corners)}" fill="url(#hatching)"/>

    """
}

fn paved(path: Path) -> Html {
  Segment { start, end } = path.shape.line
  """
    <path class="{path.kind.name}" d="M{pair(start)} {pair(end)}" stroke-width="{number(2 * path.shape.radius)}"/>

    """
}

// A clearing is paved with a star, which points along the axis.
fn rosette(clearing: Capsule, axis: Axis) -> Html {
  """
    <g transform="translate({pair(clearing.line.start)}) rotate({number(axis.angle.to_degrees())}) scale({number(clearing.radius)})" stroke="{palette.ring_stone}">
    <circle r="{number(stone_ring.middle())}" fill="{palette.pale_stone}" stroke-width="{number(stone_ring.width())}" stroke-dasharray="{stone_dashes}" stroke-linecap="butt"/>
    <polygon points="{points(ornaments.star())}" fill="{palette.star_stone}" stroke="none"/>
    <circle r="{number(ornaments.star_center)}" fill="{palette.pale_stone}" stroke="none"/>
    </g>

    """
}

const stone_dashes = stone_and_joint()

// The joint is what the rounded stone leaves, so that their two errors don't add up around the
// ring.
fn stone_and_joint() -> Text {
  pitch = tau * stone_ring.middle() / F64(ornaments.stones)
  stone = (pitch * ornaments.stone_share).round_to(4)
  "{stone.to_fixed(4)} {(pitch - stone).to_fixed(4)}"
}

fn basin(spot: Capsule) -> Html {
  """
    <g class="basin" transform="translate({pair(spot.line.start)}) scale({number(spot.radius)})">
    <circle r="{number(rim.middle())}" fill="{palette.water}" stroke="{palette.basin_rim}" stroke-width="{number(rim.width())}"/>
    <circle r="{number(ripple.middle())}" fill="none" stroke="{palette.ripple}" stroke-width="{number(ripple.width())}"/>
    <circle r="{number(ornaments.spray)}" fill="{palette.spray}"/>
    </g>

    """
}

fn shadow(bed: Bed) -> Html { "<polygon points='{points(bed.outline.corners)}'/>\n" }

fn hedged(bed: Bed) -> Html {
  """
    <polygon class="bed" points="{points(bed.outline.corners)}" fill="url(#{bed.flower.name})"/>

    """
}

fn plant_marks(beds: [Bed]) -> List<Html> {
  claim result.size == hedges.schedule(beds).plants

  var marks = List<Html>()
  for i, bed in beds {
    invariant marks.size == beds[..i].sum(done => done.plants.size)

    marks.append(bed.plants.map(p => plant_mark(p)))
  }

  marks
}

fn plant_mark(p: Point) -> Html {
  """
    <circle class="plant" cx="{number(p.x)}" cy="{number(p.y)}" r="0.05"/>

    """
}

fn blossoms(flower: Flower) -> Html {
  """
    <pattern id="{flower.name}" width="0.3" height="0.52" patternUnits="userSpaceOnUse">
    <rect width="0.3" height="0.52" fill="{flower.color}"/>
    <path d="M.075 .13h0M.225 .39h0" stroke="{flower.highlight}" stroke-width="0.13"/>
    </pattern>

    """
}

fn axis_line(plan: Plan, pixel: F64) -> Html {
  Segment { start, end } = plan.axis.across(plan.plot)
  dashes = [12.0, 5, 1, 5].map(length => number(length * pixel)).join(" ")
  """
    <polyline id="axis" points="{points([start, end])}" stroke="#b09c74" stroke-width="{number(pixel)}" stroke-dasharray="{dashes}"/>
    """
}

// The crown is drawn at the size of the ground that the tree needs, so that it hides no plants.
fn crown(tree: Tree) -> Html {
  """
    <g class="tree" transform="translate({pair(tree.center)}) scale({number(tree.radius)})">
    <circle r="1" fill="{palette.soil}"/>
    <circle r="0.78" fill="none" stroke="{palette.foliage}" stroke-width="0.44" stroke-dasharray="0 0.3501"/>
    <circle r="0.8" fill="{palette.foliage}"/>
    <circle r="0.47" fill="#6b9650" stroke="#6b9650" stroke-width="0.38" stroke-dasharray="0 0.3281"/>
    <circle r="0.2" fill="#8bb265" stroke="#8bb265" stroke-width="0.28" stroke-dasharray="0 0.2513"/>
    <circle r="0.09" fill="#54402b"/>
    </g>

    """
}

// A thousandth is a millimeter in the garden.
fn number(value: F64) -> Text { value.to_fixed(3).without_trailing_zeros() }

fn pair(p: Point) -> Text { "{number(p.x)},{number(p.y)}" }

fn points(all: [Point]) -> Text { all.map(p => pair(p)).join(" ") }
