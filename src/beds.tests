import ./gardens { SmallBedArea, drawn_plan }
import ./geometry
import ./grid { Square }
import ./plan { Plan }
import ./plot
import ./samples { is_near, rectangle }
import ./style { Style }

fn path(kind: network.Kind, x1: F64, y1: F64, x2: F64, y2: F64) -> Path {
  Path.along(samples.segment(x1, y1, x2, y2), kind, 1)
}

// The beds of a 12 by 8 m yard that has a walk, an avenue and these other paths.
fn yard_beds(others: [Path], narrowest: F64) -> List<Bed> {
  ground = Ground.mirrored(axis.Axis { angle: 0, offset: 6 }.frame(rectangle(12, 8)), 1)
  walks = ground.walks().map(line => Path.along(line, :walk, 1))
  right_of_axis(ground, walks + [path(:avenue, 0, 0.5, 0, 7.5)] + others, narrowest)
}

test "a hedge is inset from the paths by its verge and half its width" {
  [bed] = yard_beds([], 0.8) else panic("the yard has one bed on each side")
  box = bed.outline.bounds()
  expect is_near(box.low.x, 0.66) and is_near(box.high.x, 4.84)
  expect is_near(box.low.y, 1.16) and is_near(box.high.y, 6.84)
}

test "a bed that is too narrow is gravel on both sides" {
  // This leaves a strip 0.92 m wide between its verges.
  cuts = [path(:alley, 3.5, 0.5, 3.5, 7.5), path(:alley, -3.5, 0.5, -3.5, 7.5)]
  expect with_twins(yard_beds(cuts, 0.85)).size == 4
  left_over = with_twins(yard_beds(cuts, 0.95))
  expect left_over.size == 2
  expect left_over.all(
    bed => bed.outline.area() > 0 and bed.outline.corners.all(p => p.x.abs() < 3)
  )
}

test "a bed is gravel if no path leads to its twin" {
  expect yard_beds([path(:alley, 3, 0.5, 3, 7.5)], 0.8).is_empty()
}

// The grid is laid along the axis, so that negating a column mirrors it.
fn place_of(plan: Plan, square: Square) -> Point { plan.axis.to_plot(grid.place(square)) }

// Floods the ground where a path would surely fit, starting from the paths that there are.
fn reachable_squares(plan: Plan) -> Set<Square> {
  starts = plan.paths.flat_map(laid => {
    (x, y) = grid.square_of(plan.axis.to_frame(laid.shape.line.at(0.5)))
    [(x - 1, y - 1), (x - 1, y + 1), (x + 1, y - 1), (x + 1, y + 1)].filter(
      square => laid.shape.distance_to(place_of(plan, square)) < 0
    )
  })

  grid.flooded(plan.axis.frame(plan.plot), plan.style.path_width, starts)
}

// Whether a round bed 8 cm wider than the narrowest fits here, 4 cm from the paths and from the
// walks that walls and trees need.
fn has_room_for_bed(plan: Plan, p: Point) -> Bool {
  radius = (plan.style.narrowest_bed + 0.08) / 2 + 0.04
  grid.to_wall_or_tree(plan.plot, p) >= plan.style.path_width + radius
    and plan.paths.all(laid => laid.shape.distance_to(p) >= radius)
}

// Returns the places that have room for a bed and for its twin, and yet are gravel.
fn wasted_places(plan: Plan) -> List<Point> {
  reached = reachable_squares(plan)
  reached
    .filter(((x, y)) => x > 0 and reached.has((-x, y)))
    .map(square => place_of(plan, square))
    .filter(p => not plan.beds.any(bed => bed.outline.contains(p)))
    .filter(p => has_room_for_bed(plan, p) and has_room_for_bed(plan, plan.axis.mirror(p)))
}

test "in any garden, a bed that is wide enough is kept" (seed: Int, bed_area: SmallBedArea?) {
  set_time_limit(120s)
  garden = drawn_plan(seed, bed_area) else return
  expect wasted_places(garden) == []
}

test "with a tree by any door, a bed that is wide enough is kept" (seed: Int) {
  set_time_limit(120s)
  (plot, style) = gardens.garden_with_tree_by_door(seed)
  garden = gardens.design_if_open(plot, style) else return
  expect wasted_places(garden) == []
}

test "behind any straight passage, the yard is planted, and no bed is lost on the way" (seed: Int) {
  set_time_limit(120s)
  (plot, style) = gardens.garden_behind_passage(seed)
  garden = plan.design(plot, style)
  expect garden.beds.any(bed => bed.heart.y > 9)
  expect wasted_places(garden) == []
}

test "an approach that crosses a forecourt on one side leaves its beds on both" {
  boundary = samples.polygon([
    (0, -12),
    (20, -12),
    (20, -0.4),
    (5.9, -0.4),
    (5.9, 0),
    (20, 0),
    (20, 24),
    (0, 24),
    (0, 0),
    (5, 0),
    (5, -0.4),
    (0, -0.4),
  ])
  courts = plot.Plot { boundary, entrances: [point(5.45, -12), point(10, -12)], trees: [] }
  garden = plan.design(courts, Style {})
  expect garden.beds.any(bed => bed.heart.y > 0) and garden.beds.any(bed => bed.heart.y < 0)
  expect wasted_places(garden) == []
}

// The 40% rule is measured against this pattern, so it mustn't lose beds either.
test "in any garden, the plainest pattern keeps every bed that is wide enough" (seed: Int) {
  set_time_limit(120s)
  (plot, style) = gardens.drawn_garden(seed)
  garden = gardens.design_if_open(plot, Style { ..style, bed_area: 10_000 }) else return
  expect wasted_places(garden) == []
}

test "even the smallest beds are kept if they're wide enough" {
  style = Style { bed_area: 4, narrowest_bed: 0.5 }
  garden = plan.design(each(samples.courtyard(), samples.ell()), style)
  expect wasted_places(garden) == []
  expect garden.beds.any(bed => bed.outline.area() < 0.5)
}

test "any bed that is lost from a plan is missed" {
  var garden = plan.design(samples.courtyard(), Style {})
  expect wasted_places(garden) == []
  lost = each(0..5) * 6
  garden.beds.remove_range(lost, lost + 2)
  expect wasted_places(garden) != []
}

test "about any window's axis, a bed that is wide enough is kept" (seed: Int, swings: Bool) {
  set_time_limit(120s)
  (plot, drawn) = gardens.drawn_garden(seed)
  style = Style { ..drawn, swing: if swings { 60 } else { 0 } }
  garden = gardens.design_if_open(samples.with_any_window(plot, seed), style) else return
  expect wasted_places(garden) == []
}
