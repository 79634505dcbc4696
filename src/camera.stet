// True perspective from the window. The camera looks along the axis and is tilted down, and its
// sheet is measured in pixels from the top left corner.
import vectors
import ./axis { Axis }
import ./geometry { Bounds, Capsule, Point, point }

pub const width = 1500.0
const least_height = 450.0
const most_height = 1100.0

// The share of the sheet's width and height that the subject may fill.
const filled = 0.94

// The camera tilts farther down until the subject's height is this share of its width.
const pleasing_shape = 0.45

// In radians. The camera stops tilting for a wide subject once it looks this far below the horizon
// or the subject's top, whichever is higher, so it never tips over backward.
const widest_look = 1.2
const least_tilt = 0.1

// Nothing is drawn that is nearer than this to the eye, in meters along the line of sight.
const nearest = 0.001

// A place on the plot, and a height above it.
pub type Spot = vectors.Vec3<F64>

pub fn raised(p: Point, height: F64) -> Spot { vectors.vec3(p.x, p.y, height) }

pub fn all_raised(points: [Point], height: F64) -> List<Spot> { points.map(p => raised(p, height)) }

// The eye and its directions, each of which is 1 m long. `ahead` is level, and `forward` is tilted.
type Gaze { eye: Spot, right: Spot, ahead: Spot, forward: Spot, down: Spot }

// The tilt is in radians below level.
fn Gaze.new(eye: Spot, axis: Axis, tilt: F64) -> Gaze {
  (right, ahead) = (raised(axis.right(), 0), raised(axis.right().perpendicular(), 0))
  forward = raised(ahead.xy() * tilt.cos(), -tilt.sin())
  Gaze { eye, right, ahead, forward, down: forward.cross(right) }
}

fn Gaze.depth(self, spot: Spot) -> F64 { (spot - @eye).dot(@forward) }

// Returns where the spot appears on a pane of glass that is 1 m from the eye.
fn Gaze.on_pane(self, spot: Spot) -> Point {
  point((spot - @eye).dot(@right), (spot - @eye).dot(@down)) / @depth(spot)
}

// The box is on the pane, and is as wide on each side of the axis.
fn Gaze.box_around(self, spots: [Spot]) -> Bounds {
  Bounds.of(spots.map(spot => @on_pane(spot)).flat_map(p => [p, axis.flip(p)]))
}

// Returns the part of a flat shape that isn't behind the eye.
pub fn ahead_of(eye: Spot, axis: Axis, corners: [Spot]) -> List<Spot> {
  ahead = Gaze(eye, axis, 0).ahead
  clipped(corners, spot => (spot - eye).dot(ahead))
}

// `center` is the pixel that the eye looks at, and `zoom` is the pixels in a meter of the pane.
pub type Camera { gaze: Gaze, center: Point, zoom: F64, pub readonly height: F64 }

// Returns a camera whose sheet takes in the subject. That has to be ahead of the eye, and to have
// some width.
pub fn Camera.framing(eye: Spot, axis: Axis, subject: [Spot]) -> Camera {
  level = Gaze(eye, axis, 0)
  dips = subject.map(spot => (eye.z - spot.z).atan2(level.depth(spot))).sorted_by(dip => dip)
  var tilt = max((dips[0] + dips[dips.size - 1]) / 2, least_tilt)
  var box = Gaze(eye, axis, tilt).box_around(subject)

  // A wide garden would be a thin band across the sheet, and looking farther down opens it up.
  while box.extent().y / box.extent().x < pleasing_shape and tilt - min(dips[0], 0) < widest_look {
    tilt += 0.02
    box = Gaze(eye, axis, tilt).box_around(subject)
  }

  gaze = Gaze(eye, axis, tilt)
  zoom = filled * min(width / box.extent().x, most_height / box.extent().y)
  height = max((zoom * box.extent().y / filled).round(), least_height)

  // The sheet ends before the ground that is straight below the eye, since the rest is behind it.
  middle = zoom * (box.low.y + box.high.y) / 2
  bottom = min(middle + height / 2, zoom / tilt.tan())
  Camera { gaze, center: point(width / 2, height - bottom), zoom, height }
}

pub fn Camera.eye(self) -> Spot { @gaze.eye }

// Returns the y of the horizon, which may be off the sheet.
pub fn Camera.horizon(self) -> F64 {
  @center.y + @zoom * @gaze.ahead.dot(@gaze.down) / @gaze.ahead.dot(@gaze.forward)
}

// Returns a small ball as a disc on the sheet, or none if its center isn't in view.
pub fn Camera.dot(self, center: Spot, radius: F64) -> Capsule? {
  pixel = try @outline([center]).first()
  geometry.disc(pixel, radius * @zoom / @gaze.depth(center))
}

// Returns the outline of the part of a flat shape that is in view, which is empty if none is.
pub fn Camera.outline(self, corners: [Spot]) -> List<Point> {
  Gaze { eye, right, ahead, forward, down } = @gaze
  var kept = clipped(corners, spot => @gaze.depth(spot) - nearest)

  // The sides of the view are a little outside the sheet, so that no cut edge shows.
  for inward in [
    ahead,
    forward * (@center.x + 2) + right * @zoom,
    forward * (width - @center.x + 2) - right * @zoom,
    forward * (@center.y + 2) + down * @zoom,
    forward * (@height - @center.y + 2) - down * @zoom,
  ] {
    kept = clipped(kept, spot => (spot - eye).dot(inward))
  }

  kept.map(spot => @center + @gaze.on_pane(spot) * @zoom)
}

// Keeps the part of a flat shape where `inside` isn't negative. That has to change at a steady
// rate.
fn clipped(corners: [Spot], inside: fn(Spot) -> F64) -> List<Spot> {
  var kept = List<Spot>()
  for i, corner in corners {
    next = corners[(i + 1) % corners.size]
    (a, b) = (inside(corner), inside(next))
    if a >= 0 { kept.push(corner) }
    if (a < 0) != (b < 0) { kept.push(corner.mix(next, a / (a - b))) }
  }

  kept
}
