import ./gardens { SmallBedArea, design_if_open, drawn_garden, drawn_plan, planted }
import ./geometry { Point, Polygon, distance, point }
import ./plot { Tree }
import ./refusals
import ./samples { rectangle, tree, yard_between }

// `design` inspects each plan, so these tests mostly ask whether it's a garden worth having.
fn planted_fraction(plan: Plan) -> F64 { planted(plan) / plan.mirrored_area }

test "the examples are well filled with beds" {
  expect planted_fraction(design(samples.courtyard(), Style {})) > 0.35
  expect planted_fraction(design(samples.ell(), Style {})) > 0.28
}

test "a small yard is well planted, and still has a pattern" {
  plan = design(each(rectangle(12, 10), rectangle(10, 12)), Style {})
  expect planted(plan) >= 20 and plan.beds.size >= 8
}

test "a yard that has room for wide beds gets them" {
  expect planted(design(rectangle(12, 16), Style { narrowest_bed: 2 })) >= 39
}

// The slow and obvious way to walk: flood a grid, stepping only on paths.
fn walkable_from(plan: Plan, start: Point) -> Set<(Int, Int)> {
  var reached = Set<(Int, Int)>(), waiting: List<(Int, Int)> = [square_of(start)]
  while waiting.pop() is some((x, y)) {
    p = point(F64(x), F64(y)) / 4
    if reached.has((x, y)) or not plan.paths.any(path => path.shape.distance_to(p) < 0) { continue }
    expect plan.plot.trees.all(t => distance(t.center, p) > t.radius)
    expect not plan.beds.any(bed => bed.outline.contains(p))
    reached.add((x, y))
    waiting.extend([(x + 1, y), (x - 1, y), (x, y + 1), (x, y - 1)])
  }

  reached
}

fn square_of(p: Point) -> (Int, Int) {
  (
    (p.x * 4).round().to_int() else panic("x is finite"),
    (p.y * 4).round().to_int() else panic("y is finite"),
  )
}

test "on uneven plots, a walker gets everywhere without meeting a tree or a bed" {
  set_time_limit(120s)
  plot = samples.uneven(each(0..30))
  plan = design(plot, Style { bed_area: each(4.0, 9.0) })
  reached = walkable_from(plan, plot.entrances[0])
  expect plot.entrances.all(entrance => reached.has(square_of(entrance)))
  expect plan.paths.all(path => reached.has(square_of(path.shape.line.at(0.5))))
}

test "a room that no path can enter gets no beds, and nor does its mirror image" {
  // Two trees close off the left wing, and leave the right one open.
  corners: List<Point> = [
    point(0, 0),
    point(30, 0),
    point(30, 7),
    point(19, 7),
    point(19, 20),
    point(11, 20),
    point(11, 7),
    point(0, 7),
  ]
  plot = Plot {
    boundary: Polygon { corners },
    entrances: [point(15, 20)],
    trees: [tree(9, 1.7, 1.5), tree(9, 5.2, 1.5)],
  }

  // What's left is an L, which is mirrored about its diagonal.
  plan = design(plot, Style {})
  expect distance(plan.axis.mirror(point(15, 15)), point(26, 3.5)) < 1
  expect plan.beds.size > 0
    and plan.beds.all(bed => bed.heart.x > 9 and plan.axis.mirror(bed.heart).x > 9)
  expect plan.paths.all(path => path.shape.line.start.x > 9)
}

test "a yard with only room for its walk is all gravel" {
  expect design(rectangle(each(1.01, 1.5, 3.0), each(1.01, 6.0)), Style {}).beds.is_empty()
}

// A cell once lost a corner here, which left part of the garden uncut and a tree in a bed.
test "a cut that is upright but for rounding keeps both of its pieces" {
  plot = Plot.parse(
    `{"boundary": [[0, 0], [39, 0], [39, 30], [0, 30]],`
      + `"entrances": [[0, 15.188825093716176], [0, 13.298424755207627]], "trees": [`
      + `{"at": [29.96425534173821, 11.524713592976234], "radius": 0.5},`
      + `{"at": [8.5, 12], "radius": 0.5}, {"at": [25, 26], "radius": 1}]}`
  )
  expect design(plot, Style { path_width: 0.8 }).beds.all(bed => bed.outline.area() < 60)
}

// The slow and obvious way to measure from hedge to hedge: each corner against each edge.
fn hedge_gap(a: Bed, b: Bed) -> F64 {
  var gap = F64.infinity()
  for (from, to) in [(a.outline, b.outline), (b.outline, a.outline)] {
    for edge in to.edges() {
      for corner in from.corners { gap = min(gap, edge.distance_to(corner)) }
    }
  }

  gap
}

// Returns the positions of the beds that have the same flower as their nearest, their twins apart.
// Of several that are equally near, to within 5 cm, one that differs is enough.
fn beds_like_their_nearest(plan: Plan) -> List<Int> {
  var found = List<Int>()
  for i, bed in plan.beds {
    var to_same = F64.infinity(), to_different = F64.infinity()
    for j, other in plan.beds {
      if j / 2 == i / 2 { continue }
      edit least = if other.flower == bed.flower { to_same } else { to_different }
      least = min(least, hedge_gap(bed, other))
    }

    if to_different > to_same + 0.05 { found.push(i) }
  }

  found
}

test "flowers alternate between beds that a clearing or gravel keeps apart" {
  plot = each(rectangle(12, 10), rectangle(6, 11), rectangle(10, 12))
  plan = design(plot, each(Style {}, Style { bed_area: 8 }))
  expect plan.beds.size >= 4
  expect beds_like_their_nearest(plan) == []
}

type Yard = Int where 1 <= it <= 24
type Eighths = Int where 0 <= it <= 8

// Round numbers put trees exactly on cuts, walls and each other.
test "any yard gets a plan that passes its inspection, or a reason why not" (
  width: Yard,
  height: Yard,
  spots: [(Eighths, Eighths)?; 4],
  is_fine: Bool,
) {
  set_time_limit(120s)
  trees = spots
    .filter_map(spot => spot)
    .map(((x, y)) => tree(F64(x * width) / 8, F64(y * height) / 8, 0.5))
  style = if is_fine {
    Style { path_width: 0.6, bed_area: 4, narrowest_bed: 0.5 }
  } else {
    Style {}
  }

  plan = design(rectangle(F64(width), F64(height), trees), style) catch e {
    expect e.hindrance is :no_room | :blocked(0)
    expect min(width, height) == 1 or not trees.is_empty()
    return
  }

  expect inspection.first_fault(plan) is none
}

test "in any garden, no bed has the flower of its nearest" (seed: Int, bed_area: SmallBedArea?) {
  set_time_limit(120s)
  plan = drawn_plan(seed, bed_area) else return
  expect beds_like_their_nearest(plan) == []
}

// Returns the meters of one bed's hedge that have only a path between them and the other bed.
fn frontage(plan: Plan, bed: Bed, other: Bed) -> F64 {
  across_path = plan.style.path_width + 0.35
  plan.style.spacing * F64(bed.plants.count(p => other.outline.depth(p) > -across_path))
}

test "in any garden, beds that face each other across a path have different flowers" (seed: Int) {
  set_time_limit(120s)
  (plot, style) = drawn_garden(seed)
  plan = design_if_open(plot, style) else return
  for i, bed in plan.beds {
    for j, other in plan.beds {
      if j / 2 != i / 2 and other.flower == bed.flower { expect frontage(plan, bed, other) < 1.5 }
    }
  }
}

test "in any garden, the beds cover 40% of what the plainest pattern's would" (seed: Int) {
  set_time_limit(120s)
  (plot, drawn) = drawn_garden(seed)

  // A pattern loses the most when its beds are just too narrow, so wide ones are always tried.
  for narrowest_bed in [drawn.narrowest_bed, 1.5, 2.5] {
    style = Style { ..drawn, narrowest_bed }
    plan = design_if_open(plot, style) else return
    expect planted(plan) >= 0.4 * planted(design(plot, Style { ..style, bed_area: 10_000 }))
  }
}

test "in any garden, beds of the size that suits it are kept if they cover enough" (seed: Int) {
  set_time_limit(120s)
  (plot, style) = drawn_garden(seed)
  plan = design_if_open(plot, style) else return
  bed_area = layout.fitting_bed_area(plan.mirrored_area, style.path_width)
  suited = design(plot, Style { ..style, bed_area })
  if planted(suited) >= 0.4 * planted(design(plot, Style { ..style, bed_area: 10_000 })) {
    expect plan.paths == suited.paths and plan.beds == suited.beds
  }
}

test "a tree by the door costs no beds, since the approach just steps around it" {
  plan = design(rectangle(20, 30, [tree(10, 1, 0.3), tree(2, 3, 0.5)]), Style {})
  expect plan.paths[0].kind == :approach and plan.paths[0].shape.line.length() < 1
  expect plan.beds.any(bed => bed.outline.contains(point(7, 2)))
}

test "an alcove in the passage doesn't keep its door from the garden" {
  // The passage is 0.9 m wide where it meets the yard, and 1.2 m by the door.
  boundary = samples.polygon([
    (0, 0),
    (5.55, 0),
    (5.55, -3),
    (6.75, -3),
    (6.75, -1),
    (6.45, -1),
    (6.45, 0),
    (12, 0),
    (12, 16),
    (0, 16),
  ])
  doors: List<Point> = [point(6, -3), point(6, 16)]
  plot = Plot { boundary, entrances: doors[..each(1, 2)], trees: [] }
  expect design(plot, Style {}).beds.size == 16
}

test "whatever is cut off behind it, a court is mirrored and planted as if it were alone" (
  seed: Int,
) {
  set_time_limit(120s)
  drawn = gardens.court_with_annex(seed)
  alone = design(drawn.court, drawn.style)
  plan = design(drawn.plot, drawn.style)
  expect samples.is_near(plan.mirrored_area, alone.mirrored_area, 0.3 + drawn.gap_area)
  expect drawn.court.boundary.corners.all(p => {
    distance(plan.axis.mirror(p), alone.axis.mirror(p)) < 0.05
  })

  expect planted(plan)
    >= 0.4 * planted(design(drawn.court, Style { ..drawn.style, bed_area: 10_000 }))
  expect plan.beds.all(bed => drawn.court.boundary.contains(bed.heart))
}

// A court of 30 by 30 m, behind a gap of 0.4 m that is on the yard's axis.
const annex: List<(F64, F64)> = [
  (6.2, 16),
  (6.2, 17),
  (21, 17),
  (21, 47),
  (-9, 47),
  (-9, 17),
  (5.8, 17),
  (5.8, 16),
]

test "a pattern is centered on the ground that is reached, even if the rest is on its axis" {
  alone = design(rectangle(12, 16), Style {})
  plan = design(yard_between([], annex, [point(6, 0)]), Style {})
  expect plan.beds.size == alone.beds.size
  expect samples.is_near(planted(plan), planted(alone), 1)
}

test "a porch leads on to its yard, even if a larger court is cut off" {
  porch = samples.porch(0.9)
  alone = design(yard_between(porch, [], [point(6, -2)]), Style {})
  plan = design(yard_between(porch, annex, [point(6, -2)]), Style {})
  expect alone.beds.size > 0 and plan.beds.size == alone.beds.size
}

// Trees with gaps of 0.8 m between them, around a square of 4 m that has this lower left corner.
fn trees_around(x: F64, y: F64) -> List<Tree> {
  [(0.0, 0.0), (2, 0), (4, 0), (4, 2), (4, 4), (2, 4), (0, 4), (0, 2)].map(
    ((right, up)) => tree(x + right, y + up, 0.6)
  )
}

test "a glade that trees close off counts on neither side of the axis" {
  // The axis goes through the glade, so that it costs its ground only once.
  plot = rectangle(20, 30, trees_around(3, 13))
  open = design(plot, Style { path_width: 0.7 })
  closed = design(plot, Style {})
  expect open.cut_off_area == 0 and closed.cut_off_area > 12
  expect samples.is_near(closed.mirrored_area, open.mirrored_area - closed.cut_off_area, 0.5)
}

test "a glade that needs the trees' images to close it is gravel, but isn't cut off" {
  // The square's right side is missing, and the yard's axis runs through its middle.
  plot = Plot {
    boundary: samples.polygon([(0, 0), (20, 0), (17, 30), (3, 30)]),
    entrances: [point(10, 0)],
    trees: trees_around(8, 13).filter(t => t.center.x < 11),
  }

  plan = design(plot, Style {})
  expect plan.paths.all(path => path.shape.distance_to(point(10, 15)) > 1)
  expect plan.cut_off_area == 0
}

test "a window's axis is square to its wall, though a tree would turn it or stands on it" {
  plot = rectangle(12, 16, [tree(each(3.0, 6.0), 8, 0.8)])
  plan = design(samples.with_window(plot, 6, 0), Style {})
  expect plan.axis == Axis { angle: 0, offset: 6 } and plan.beds.size >= 8
}

test "a window needs no path and takes no ground" {
  without = design(rectangle(12, 16), Style {})
  plan = design(samples.with_window(rectangle(12, 16), 6, 16), Style {})
  expect samples.is_near(plan.mirrored_area, without.mirrored_area)
  expect plan.paths.count(path => path.kind == :approach) == 1
}

test "a window over cut-off ground gets a plan, with beds only if its axis mirrors some that's reached" {
  plot = yard_between([], annex, [point(6, 0)])
  aside = design(samples.with_window(plot, each(-5.0, 0.0, 12.0, 12.01, 15.0), 47), Style {})
  expect aside.beds.is_empty() and aside.mirrored_area < 0.001 and aside.cut_off_area > 899
  expect design(samples.with_window(plot, 6, 47), Style {}).beds.size == 16
}

test "in any garden that gets a plan, any window gets one too" (seed: Int, swings: Bool) {
  set_time_limit(120s)
  annexed = gardens.court_with_annex(seed)
  for (plot, style) in [drawn_garden(seed), (annexed.plot, annexed.style)] {
    without = design_if_open(plot, style) else continue
    plan = design(samples.with_any_window(plot, seed), Style {
      ..style,
      swing: if swings { 60 } else { 0 },
    })

    expect plan.mirrored_area <= 1.01 * without.mirrored_area + 0.3
  }
}

// Which court such a door leads to is decided by rounding, which once depended on the window's
// axis.
test "a window doesn't change where a door leads, if that's midway between two courts" {
  boundary = samples.polygon([
    (0, 0),
    (16, 0),
    (16, 14),
    (8.4, 14),
    (8.4, 14.4),
    (12, 14.4),
    (12, 24),
    (-6, 24),
    (-6, 14.4),
    (7.6, 14.4),
    (7.6, 14),
    (0, 14),
  ])
  plot = Axis { angle: each(0.0, 1.0), offset: 0 }.frame(Plot {
    boundary,
    entrances: [point(8.4, 14.2)],
    trees: [],
  })

  without = design(plot, Style { bed_area: 1000 })
  middle = plot.boundary.edge(each(0, 1, 6, 7)).at(0.3)
  plan = design(samples.with_window(plot, middle.x, middle.y), Style { bed_area: 1000 })
  expect samples.is_near(plan.cut_off_area, without.cut_off_area)
  expect distance(plan.paths[0].shape.line.end, without.paths[0].shape.line.end) < 0.000001
}

// A round yard with a tree, behind a crooked passage. Its doors are at this x in the passage's end,
// and at this corner of the yard. From x = -0.15 on, the first has a thin view of the yard.
fn yard_behind_crook(x: F64, corner: Int) -> Plot {
  passage: List<(F64, F64)> = [
    (-0.45, 0),
    (0.15, -3),
    (-0.45, -6),
    (0.45, -6),
    (1.05, -3),
    (0.45, 0),
  ]
  right: List<(F64, F64)> = [(3, 0.8), (5.2, 3), (6, 6), (5.2, 9), (3, 11.2)]
  boundary = samples.polygon(
    passage + right + [(0, 12)] + right.reversed().map(((across, y)) => (-across, y))
  )
  Plot { boundary, entrances: [point(x, -6), boundary.corners[6 + corner]], trees: [tree(2, 9, 1)] }
}

test "a door with a thin view of the yard isn't blocked once there is a second door" {
  plot = yard_behind_crook(-0.14, 4)
  expect design(Plot { ..plot, entrances: plot.entrances[..each(1, 2)] }, Style {}).beds.size > 0
}

fn is_accepted(plot: Plot) -> Bool {
  _ = Access(plot, 1) catch refusals.AccessError(_) { return false }
  true
}

test "however thin a door's view, if it gets a plan alone then it does with any other" {
  set_time_limit(120s)
  plot = yard_behind_crook(-0.15 + 0.002 * F64(each(0..12)), each(0..11))
  if plot.entrances.all(door => is_accepted(Plot { ..plot, entrances: [door] })) {
    expect is_accepted(plot) and is_accepted(Plot { ..plot, entrances: plot.entrances.reversed() })
  }
}
