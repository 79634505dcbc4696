import ./gardens { SmallBedArea, design_if_open, drawn_garden, drawn_plan, planted }
import ./geometry { Point, distance, point }
import ./samples { rectangle, tree }

// `design` inspects each plan, so these tests mostly ask whether it's a garden worth having.
fn planted_fraction(plan: Plan) -> F64 { planted(plan) / plan.mirrored_area }

test "the examples are well filled with beds" {
  expect planted_fraction(design(samples.courtyard(), Style {})) > 0.35
  expect planted_fraction(design(samples.ell(), Style {})) > 0.28
}

// The slow and obvious way to walk: flood a grid, stepping only on paths.
fn walkable_from(plan: Plan, start: Point) -> Set<(Int, Int)> {
  var reached = Set<(Int, Int)>(), waiting: List<(Int, Int)> = [square_of(start)]
  while waiting.pop() is some((x, y)) {
    p = point(F64(x), F64(y)) / 4
    if reached.has((x, y)) or not plan.paths.any(path => path.shape.distance_to(p) < 0) { continue }
    expect plan.plot.trees.all(t => distance(t.center, p) > t.radius)
    expect not plan.beds.any(bed => bed.outline.contains(p))
    reached.add((x, y))
    waiting.extend([(x + 1, y), (x - 1, y), (x, y + 1), (x, y - 1)])
  }

  reached
}

fn square_of(p: Point) -> (Int, Int) {
  (
    (p.x * 4).round().to_int() else panic("x is finite"),
    (p.y * 4).round().to_int() else panic("y is finite"),
  )
}

test "on uneven plots, a walker gets everywhere without meeting a tree or a bed" {
  set_time_limit(120s)
  plot = samples.uneven(each(0..30))
  plan = design(plot, Style { bed_area: each(4.0, 9.0) })
  reached = walkable_from(plan, plot.entrances[0])
  expect plot.entrances.all(entrance => reached.has(square_of(entrance)))
  expect plan.paths.all(path => reached.has(square_of(path.shape.line.at(0.5))))
}

test "a yard with only room for its walk is all gravel" {
  expect design(rectangle(each(1.01, 1.5, 3.0), each(1.01, 6.0)), Style {}).beds.is_empty()
}

// A cell once lost a corner here, which left part of the garden uncut and a tree in a bed.
test "a cut that is upright but for rounding keeps both of its pieces" {
  plot = Plot.parse(
    `{"boundary": [[0, 0], [39, 0], [39, 30], [0, 30]],`
      + `"entrances": [[0, 15.188825093716176], [0, 13.298424755207627]], "trees": [`
      + `{"at": [29.96425534173821, 11.524713592976234], "radius": 0.5},`
      + `{"at": [8.5, 12], "radius": 0.5}, {"at": [25, 26], "radius": 1}]}`
  )
  expect design(plot, Style { path_width: 0.8 }).beds.all(bed => bed.outline.area() < 60)
}

// The slow and obvious way to measure from hedge to hedge: each corner against each edge.
fn hedge_gap(a: Bed, b: Bed) -> F64 {
  var gap = F64.infinity()
  for (from, to) in [(a.outline, b.outline), (b.outline, a.outline)] {
    for edge in to.edges() {
      for corner in from.corners { gap = min(gap, edge.distance_to(corner)) }
    }
  }

  gap
}

// Returns the positions of the beds that have the same flower as their nearest, their twins apart.
// Of several that are equally near, to within 5 cm, one that differs is enough.
fn beds_like_their_nearest(plan: Plan) -> List<Int> {
  var found = List<Int>()
  for i, bed in plan.beds {
    var to_same = F64.infinity(), to_different = F64.infinity()
    for j, other in plan.beds {
      if j / 2 == i / 2 { continue }
      edit least = if other.flower == bed.flower { to_same } else { to_different }
      least = min(least, hedge_gap(bed, other))
    }

    if to_different > to_same + 0.05 { found.push(i) }
  }

  found
}

test "flowers alternate between beds that a clearing or gravel keeps apart" {
  plot = each(rectangle(12, 10), rectangle(6, 11), rectangle(10, 12))
  plan = design(plot, each(Style {}, Style { bed_area: 8 }))
  expect plan.beds.size >= 4
  expect beds_like_their_nearest(plan) == []
}

type Yard = Int where 1 <= it <= 24
type Eighths = Int where 0 <= it <= 8

// Round numbers put trees exactly on cuts, walls and each other.
test "any yard gets a plan that passes its inspection, or a reason why not" (
  width: Yard,
  height: Yard,
  spots: [(Eighths, Eighths)?; 4],
  is_fine: Bool,
) {
  set_time_limit(120s)
  trees = spots
    .filter_map(spot => spot)
    .map(((x, y)) => tree(F64(x * width) / 8, F64(y * height) / 8, 0.5))
  style = if is_fine {
    Style { path_width: 0.6, bed_area: 4, narrowest_bed: 0.5 }
  } else {
    Style {}
  }

  plan = design(rectangle(F64(width), F64(height), trees), style) catch e {
    expect e.hindrance is :no_room | :blocked(0)
    expect min(width, height) == 1 or not trees.is_empty()
    return
  }

  expect inspection.first_fault(plan) is none
}

test "in any garden, no bed has the flower of its nearest" (seed: Int, bed_area: SmallBedArea?) {
  set_time_limit(120s)
  plan = drawn_plan(seed, bed_area) else return
  expect beds_like_their_nearest(plan) == []
}

// Returns the meters of one bed's hedge that have only a path between them and the other bed.
fn frontage(plan: Plan, bed: Bed, other: Bed) -> F64 {
  across_path = plan.style.path_width + 0.35
  plan.style.spacing * F64(bed.plants.count(p => other.outline.depth(p) > -across_path))
}

test "in any garden, beds that face each other across a path have different flowers" (seed: Int) {
  set_time_limit(120s)
  (plot, style) = drawn_garden(seed)
  plan = design_if_open(plot, style) else return
  for i, bed in plan.beds {
    for j, other in plan.beds {
      if j / 2 != i / 2 and other.flower == bed.flower { expect frontage(plan, bed, other) < 1.5 }
    }
  }
}

test "a tree by the door costs no beds, since the approach just steps around it" {
  plan = design(rectangle(20, 30, [tree(10, 1, 0.3), tree(2, 3, 0.5)]), Style {})
  expect plan.paths[0].kind == :approach and plan.paths[0].shape.line.length() < 1
  expect plan.beds.any(bed => bed.outline.contains(point(7, 2)))
}

test "an alcove in the passage doesn't keep its door from the garden" {
  // The passage is 0.9 m wide where it meets the yard, and 1.2 m by the door.
  boundary = samples.polygon([
    (0, 0),
    (5.55, 0),
    (5.55, -3),
    (6.75, -3),
    (6.75, -1),
    (6.45, -1),
    (6.45, 0),
    (12, 0),
    (12, 16),
    (0, 16),
  ])
  doors: List<Point> = [point(6, -3), point(6, 16)]
  plot = Plot { boundary, entrances: doors[..each(1, 2)], trees: [] }
  expect design(plot, Style {}).beds.size == 16
}
