import ./geometry { Segment }
import ./samples { is_near, rectangle }

fn path(kind: network.Kind, x1: F64, y1: F64, x2: F64, y2: F64) -> Path {
  Path.along(Segment { start: point(x1, y1), end: point(x2, y2) }, kind, 1)
}

// The beds of a 12 by 8 m yard that has a walk, an avenue and these other paths.
fn yard_beds(others: [Path], narrowest: F64) -> List<Bed> {
  ground = Ground.mirrored(axis.Axis { angle: 0, offset: 6 }.frame(rectangle(12, 8)), 1)
  walks = ground.walks().map(line => Path.along(line, :walk, 1))
  right_of_axis(ground, walks + [path(:avenue, 0, 0.5, 0, 7.5)] + others, narrowest)
}

test "a hedge is inset from the paths by its verge and half its width" {
  [bed] = yard_beds([], 0.8) else panic("the yard has one bed on each side")
  box = bed.outline.bounds()
  expect is_near(box.low.x, 0.66) and is_near(box.high.x, 4.84)
  expect is_near(box.low.y, 1.16) and is_near(box.high.y, 6.84)
}

test "a bed that is too narrow is gravel on both sides" {
  // This leaves a strip 0.92 m wide between its verges.
  cuts = [path(:alley, 3.5, 0.5, 3.5, 7.5), path(:alley, -3.5, 0.5, -3.5, 7.5)]
  expect with_twins(yard_beds(cuts, 0.85)).size == 4
  left_over = with_twins(yard_beds(cuts, 0.95))
  expect left_over.size == 2
  expect left_over.all(
    bed => bed.outline.area() > 0 and bed.outline.corners.all(p => p.x.abs() < 3)
  )
}

test "a bed is gravel if no path leads to its twin" {
  expect yard_beds([path(:alley, 3, 0.5, 3, 7.5)], 0.8).is_empty()
}
