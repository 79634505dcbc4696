// Turns what the camera sees into SVG. Whatever is out of view becomes nothing.
import markup
import ./camera { Camera, Spot, all_raised }
import ./geometry { Point }

// A flat shape, at any slant.
pub fn shape(camera: Camera, class: Str, color: Str, corners: [Spot]) -> Html {
  outline = camera.outline(corners)
  if outline.is_empty() { return "" }
  """
    <polygon class="{class}" points="{points(outline)}" fill="{color}"/>

    """
}

pub fn on_ground(camera: Camera, class: Str, color: Str, corners: [Point]) -> Html {
  shape(camera, class, color, all_raised(corners, 0))
}

pub fn number(pixels: F64) -> Text { pixels.to_fixed(2).without_trailing_zeros() }

fn points(all: [Point]) -> Text { all.map(p => "{number(p.x)},{number(p.y)}").join(" ") }
