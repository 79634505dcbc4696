import ./samples { segment }

// A yard with a passage 0.4 m wide from x = 5, and a niche in its left wall.
fn yard() -> Polygon {
  samples.polygon([
    (0, 0),
    (5, 0),
    (5, -3),
    (5.4, -3),
    (5.4, 0),
    (9, 0),
    (9, 9),
    (0, 9),
    (0, 4.2),
    (-0.2, 4.2),
    (-0.2, 4),
    (0, 4),
  ])
}

test "a gap is as wide wherever the way lies in it, even against a wall" {
  through = each(
    segment(5, -3, 5, 2),
    segment(5.2, -3, 5.2, 2),
    segment(5.4, -3, 5.4, 2),
    segment(5, -3, 5.8, 3),
  )
  expect is_squeezed(yard(), through, 0.6, 0.401)
  expect not is_squeezed(yard(), through, 0.6, 0.399)
}

test "a gap that the way only goes past doesn't count" {
  past = each(segment(0, 1, 0, 8), segment(0, 8, 0, 1), segment(0, 1, 0.1, 8), segment(1, 0, 8, 0))
  expect not is_squeezed(yard(), past, 0.6, 0.6)
}
