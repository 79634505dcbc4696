// Turns what the camera sees into SVG. Whatever is out of view becomes nothing.
import markup
import ./camera { Camera, Spot, all_raised }
import ./geometry { Bounds, Capsule, Point }

// These are in pixels.
const smallest_dot = 0.5
const smallest_edged_tile = 2.0

// A flat shape, at any slant.
pub fn shape(camera: Camera, class: Str, color: Str, corners: [Spot]) -> Html {
  outline = camera.outline(corners)
  if outline.is_empty() { "" } else { filled(class, color, outline) }
}

fn filled(class: Str, color: Str, outline: [Point]) -> Html {
  """
    <polygon class="{class}" points="{points(outline)}" fill="{color}"/>

    """
}

// A shape that is one of many in a surface. It has a thin edge, so that no seam shows between them,
// unless it's so small that the edge would swell it over what's beside it.
pub fn tile(camera: Camera, class: Str, color: Str, corners: [Spot]) -> Html {
  outline = camera.outline(corners)
  if outline.is_empty() { return "" }
  extent = Bounds.of(outline).extent()
  if max(extent.x, extent.y) < smallest_edged_tile { return filled(class, color, outline) }
  """
    <polygon class="{class}" points="{points(outline)}" fill="{color}" stroke="{color}"/>

    """
}

pub fn on_ground(camera: Camera, class: Str, color: Str, corners: [Point]) -> Html {
  shape(camera, class, color, all_raised(corners, 0))
}

// Small balls of one size, without those that are too far away to make out.
pub fn dots(camera: Camera, class: Str, color: Str, centers: [Spot], radius: F64) -> Html {
  seen = centers
    .filter_map(center => camera.dot(center, radius))
    .filter(dot => dot.radius >= smallest_dot)
  if seen.is_empty() { return "" }
  """
    <g class="{class}" fill="{color}">{seen.map(dot => circle(dot))}</g>

    """
}

fn circle(dot: Capsule) -> Html {
  """
    <circle cx="{number(dot.line.start.x)}" cy="{number(dot.line.start.y)}" r="{number(dot.radius)}"/>
    """
}

// Returns the color that is this share of the way from one to the other. Each is written
// as #rrggbb.
pub fn mixed(from: Str, to: Str, share: F64) -> Text {
  var color = "#"
  for at in [1, 3, 5] {
    (a, b) = (channel(from, at), channel(to, at))
    color.add((a + (b - a) * share).round().to_int_clamped(0, 255).hex(2))
  }

  color
}

fn channel(color: Str, at: Int) -> F64 {
  F64(color[at..at + 2].parse_digits(16) else panic("a color is in hex"))
}

// Returns a number from 0 to 1 that looks random, but is always the same for a spot.
pub fn scatter(spot: Spot) -> F64 {
  wave = 1000 * (12.99 * spot.x + 78.23 * spot.y + 37.72 * spot.z).sin()
  wave - wave.floor()
}

pub fn number(pixels: F64) -> Text { pixels.to_fixed(2).without_trailing_zeros() }

fn points(all: [Point]) -> Text { all.map(p => "{number(p.x)},{number(p.y)}").join(" ") }
