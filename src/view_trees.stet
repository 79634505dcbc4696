// A tree as the view has it. The plot only gives its radius, so the rest is made up from that. It
// keeps within its circle, as on the plan.
import markup
import math { tau }
import ./camera { Camera, Spot, raised }
import ./geometry { Polygon, direction }
import ./paint
import ./plot { Tree }

// A crown is this many balls of leaves around a larger one. Their sizes are in tree radii.
const clusters = 70
const cluster_size = 0.3
const core_size = 0.8
const half_height = 1.2

// Turning by this angle again and again spreads the clusters evenly.
const golden_angle = 2.39996

// The trunk ends in the middle of the crown.
pub fn trunk_height(tree: Tree) -> F64 { 1.4 + (0.3 + half_height) * tree.radius }

pub fn height(tree: Tree) -> F64 { trunk_height(tree) + half_height * tree.radius }

pub fn trunk_radius(tree: Tree) -> F64 { min(0.05 + 0.09 * tree.radius, 0.5 * tree.radius) }

pub fn trunk(tree: Tree) -> Polygon {
  radius = trunk_radius(tree)
  Polygon { corners: List.filled_by(10, i => tree.center + direction(tau * F64(i) / 10) * radius) }
}

// `light` is from 0 to 1.
data Ball { center: Spot, radius: F64, light: F64 }

// `sun` is the direction toward the sun.
pub fn crown(lens: Camera, tree: Tree, sun: Spot) -> Html {
  middle = raised(tree.center, trunk_height(tree))
  var balls = List.filled_by(clusters, i => {
    rise = (2 * F64(i) + 1) / F64(clusters) - 1
    aside = direction(golden_angle * F64(i)) * (1 - rise * rise).sqrt()
    center =
      middle + raised(aside * (1 - cluster_size), rise * (half_height - cluster_size)) * tree.radius
    light = 0.4 * (raised(aside, rise).dot(sun) + 1) + 0.2 * paint.scatter(center)
    Ball { center, radius: cluster_size * tree.radius, light }
  })

  balls.push(Ball { center: middle, radius: core_size * tree.radius, light: 0.2 })
  balls.sort_by(ball => -(ball.center - lens.eye()).length())
  "{balls.map(ball => leaves(lens, ball))}"
}

// Draws the ring at which lines from the eye touch the ball, with a ragged edge. There is none if
// the eye is inside it.
fn leaves(lens: Camera, ball: Ball) -> Html {
  toward = ball.center - lens.eye()
  share = 1 - ball.radius * ball.radius / toward.length_squared()
  if share <= 0 { return "" }
  across = toward.unit_perpendicular() else panic("the eye is outside the ball")
  up = toward.cross(across) / toward.length()
  ring = List.filled_by(22, i => {
    reach = ball.radius * share.sqrt() * (1 - 0.2 * paint.scatter(ball.center * F64(i + 1)))
    p = direction(tau * F64(i) / 22) * reach
    lens.eye() + toward * share + across * p.x + up * p.y
  })

  paint.shape(lens, "tree", paint.mixed("#2f5a2b", "#8bb265", ball.light), ring)
}
