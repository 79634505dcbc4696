import ./gardens { design_if_open, drawn_garden, planted }
import ./geometry { Point, Polygon, distance, point }
import ./plan { design }
import ./plot { Tree }
import ./samples { rectangle, tree, yard_between }

test "a room that no path can enter gets no beds, and nor does its mirror image" {
  // Two trees close off the left wing, and leave the right one open.
  corners: List<Point> = [
    point(0, 0),
    point(30, 0),
    point(30, 7),
    point(19, 7),
    point(19, 20),
    point(11, 20),
    point(11, 7),
    point(0, 7),
  ]
  plot = Plot {
    boundary: Polygon { corners },
    entrances: [point(15, 20)],
    trees: [tree(9, 1.7, 1.5), tree(9, 5.2, 1.5)],
  }

  // What's left is an L, which is mirrored about its diagonal.
  plan = design(plot, Style {})
  expect distance(plan.axis.mirror(point(15, 15)), point(26, 3.5)) < 1
  expect plan.beds.size > 0
    and plan.beds.all(bed => bed.heart.x > 9 and plan.axis.mirror(bed.heart).x > 9)
  expect plan.paths.all(path => path.shape.line.start.x > 9)
}

test "whatever is cut off behind it, a court is mirrored and planted as if it were alone" (
  seed: Int,
) {
  set_time_limit(120s)
  drawn = gardens.court_with_annex(seed)
  alone = design(drawn.court, drawn.style)
  plan = design(drawn.plot, drawn.style)
  expect samples.is_near(plan.mirrored_area, alone.mirrored_area, 0.3 + drawn.gap_area)
  expect drawn.court.boundary.corners.all(p => {
    distance(plan.axis.mirror(p), alone.axis.mirror(p)) < 0.05
  })

  expect planted(plan)
    >= 0.4 * planted(design(drawn.court, Style { ..drawn.style, bed_area: 10_000 }))
  expect plan.beds.all(bed => drawn.court.boundary.contains(bed.heart))
}

// A court of 30 by 30 m, behind a gap of 0.4 m that is on the yard's axis.
const annex: List<(F64, F64)> = [
  (6.2, 16),
  (6.2, 17),
  (21, 17),
  (21, 47),
  (-9, 47),
  (-9, 17),
  (5.8, 17),
  (5.8, 16),
]

test "a pattern is centered on the ground that is reached, even if the rest is on its axis" {
  alone = design(rectangle(12, 16), Style {})
  plan = design(yard_between([], annex, [point(6, 0)]), Style {})
  expect plan.beds.size == alone.beds.size
  expect samples.is_near(planted(plan), planted(alone), 1)
}

test "a porch leads on to its yard, even if a larger court is cut off" {
  porch = samples.porch(0.9)
  alone = design(yard_between(porch, [], [point(6, -2)]), Style {})
  plan = design(yard_between(porch, annex, [point(6, -2)]), Style {})
  expect alone.beds.size > 0 and plan.beds.size == alone.beds.size
}

// Trees with gaps of 0.8 m between them, around a square of 4 m that has this lower left corner.
fn trees_around(x: F64, y: F64) -> List<Tree> {
  [(0.0, 0.0), (2, 0), (4, 0), (4, 2), (4, 4), (2, 4), (0, 4), (0, 2)].map(
    ((right, up)) => tree(x + right, y + up, 0.6)
  )
}

test "a glade that trees close off counts on neither side of the axis" {
  // The axis goes through the glade, so that it costs its ground only once.
  plot = rectangle(20, 30, trees_around(3, 13))
  open = design(plot, Style { path_width: 0.7 })
  closed = design(plot, Style {})
  expect open.cut_off_area == 0 and closed.cut_off_area > 12
  expect samples.is_near(closed.mirrored_area, open.mirrored_area - closed.cut_off_area, 0.5)
}

test "a glade that needs the trees' images to close it is gravel, but isn't cut off" {
  // The square's right side is missing, and the yard's axis runs through its middle.
  plot = Plot {
    boundary: samples.polygon([(0, 0), (20, 0), (17, 30), (3, 30)]),
    entrances: [point(10, 0)],
    trees: trees_around(8, 13).filter(t => t.center.x < 11),
  }

  plan = design(plot, Style {})
  expect plan.paths.all(path => path.shape.distance_to(point(10, 15)) > 1)
  expect plan.cut_off_area == 0
}

test "a window's axis is square to its wall, though a tree would turn it or stands on it" {
  plot = rectangle(12, 16, [tree(each(3.0, 6.0), 8, 0.8)])
  plan = design(samples.with_window(plot, 6, 0), Style {})
  expect plan.axis == Axis { angle: 0, offset: 6 } and plan.beds.size >= 8
}

test "a window needs no path and takes no ground" {
  without = design(rectangle(12, 16), Style {})
  plan = design(samples.with_window(rectangle(12, 16), 6, 16), Style {})
  expect samples.is_near(plan.mirrored_area, without.mirrored_area)
  expect plan.paths.count(path => path.kind == :approach) == 1
}

test "a window over cut-off ground gets a plan, with beds only if its axis mirrors some that's reached" {
  plot = yard_between([], annex, [point(6, 0)])
  aside = design(samples.with_window(plot, each(-5.0, 0.0, 12.0, 12.01, 15.0), 47), Style {})
  expect aside.beds.is_empty() and aside.mirrored_area < 0.001 and aside.cut_off_area > 899
  expect design(samples.with_window(plot, 6, 47), Style {}).beds.size == 16
}

test "in any garden that gets a plan, any window gets one too" (seed: Int, swings: Bool) {
  set_time_limit(120s)
  annexed = gardens.court_with_annex(seed)
  for (plot, style) in [drawn_garden(seed), (annexed.plot, annexed.style)] {
    without = design_if_open(plot, style) else continue
    plan = design(samples.with_any_window(plot, seed), Style {
      ..style,
      swing: if swings { 60 } else { 0 },
    })

    expect plan.mirrored_area <= 1.01 * without.mirrored_area + 0.3
  }
}

// Which court such a door leads to is decided by rounding, which once depended on the window's
// axis.
test "a window doesn't change where a door leads, if that's midway between two courts" {
  boundary = samples.polygon([
    (0, 0),
    (16, 0),
    (16, 14),
    (8.4, 14),
    (8.4, 14.4),
    (12, 14.4),
    (12, 24),
    (-6, 24),
    (-6, 14.4),
    (7.6, 14.4),
    (7.6, 14),
    (0, 14),
  ])
  plot = Axis { angle: each(0.0, 1.0), offset: 0 }.frame(Plot {
    boundary,
    entrances: [point(8.4, 14.2)],
    trees: [],
  })

  without = design(plot, Style { bed_area: 1000 })
  middle = plot.boundary.edge(each(0, 1, 6, 7)).at(0.3)
  plan = design(samples.with_window(plot, middle.x, middle.y), Style { bed_area: 1000 })
  expect samples.is_near(plan.cut_off_area, without.cut_off_area)
  expect distance(plan.paths[0].shape.line.end, without.paths[0].shape.line.end) < 0.000001
}
