import math { pi }
import ./geometry { disc }
import ./samples { is_near }

// A field that avoids the edges of an outline.
fn field_in(corners: [(F64, F64)]) -> Field {
  outline = Polygon { corners: corners.map(((x, y)) => point(x, y)) }
  var field = Field([outline], outline.bounds().grown(0.13), 0.5)
  for line in outline.edges() { field.avoid(Capsule { line, radius: 0 }) }
  field
}

test "a contour is the shape inset, and a hole's runs the other way" {
  var field = field_in([(0, 0), (6, 0), (6, 4), (0, 4)])
  field.avoid(disc(point(3, 2), 0.75))
  areas = field.contours(0.25).map(contour => contour.area())
  expect areas.size == 2
  expect is_near(areas[0], 5.5 * 3.5, 0.03) and is_near(areas[1], -pi, 0.03)
}

test "trimming parts two rooms at a thin neck, and leaves their straight sides alone" {
  var field = field_in([(0, 0), (8, 0), (8, 3), (5, 3), (5, 0.4), (3, 0.4), (3, 3), (0, 3)])
  expect field.contours(0.1).size == 1
  field.trim(0.25)
  rooms = field.contours(0.1)
  expect rooms.size == 2
  expect rooms.all(room => is_near(room.bounds().extent().y, 2.8))
}

test "a roomy point is only found where a disc fits" {
  field = field_in([(0, 0), (6, 0), (6, 0.8), (0, 0.8)])
  strip = field.contours(0.1)[0]
  expect field.roomy_point(strip, 0.36) is some(p) and 0.35 < p.y < 0.45
  expect field.roomy_point(strip, 0.41) is none
}
