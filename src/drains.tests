import random
import ./basins
import ./gardens { SmallBedArea, design_if_open, drawn_garden, planted }
import ./geometry { point }
import ./plan { Plan, design }
import ./plot { Plot }
import ./samples { drain, rectangle, tree }
import ./style { Style }

fn plan_with(plot: Plot, take drains: List<Drain>, style: Style = Style {}) -> Plan {
  design(Plot { ..plot, drains }, style)
}

// The slow and obvious way: the cover's center is in the bed, or too near some edge of its hedge.
fn lies_on(bed: Bed, cover: Drain) -> Bool {
  bed.outline.contains(cover.center)
    or bed.outline.edges().any(edge => edge.distance_to(cover.center) < 0.12 + cover.radius - 1e-6)
}

// Takes a plan that was made without the covers, and returns its pairs of beds that lie on none.
fn beds_left(without: Plan, covers: [Drain]) -> List<Bed> {
  without.beds.chunks(2)
    .filter(twins => not twins.any(bed => covers.any(cover => lies_on(bed, cover))))
    .flat_map(twins => copy twins)
}

test "a cover on either side takes its bed and that bed's twin" {
  designed = plan_with(rectangle(20, 30), [drain(each(3.0, 17.0), 3)])
  expect designed.beds.size == 18 and designed.beds_lost_to_drains == 2
  expect not designed.beds.any(bed => [3.0, 17].any(x => bed.outline.contains(point(x, 3))))
}

test "a cover may touch a hedge" {
  // The avenue is 1 m wide, and the hedges are 4 cm from it.
  expect plan_with(rectangle(20, 30), [drain(10, 10, 0.54)]).beds_lost_to_drains == 0
  expect plan_with(rectangle(20, 30), [drain(10, 10, 0.5401)]).beds_lost_to_drains == 2
}

// On a turned plot a hedge is traced a little off, so the gap is measured.
test "rounding doesn't turn a touch into an overlap, wherever the plot lies" (seed: Int) {
  set_time_limit(120s)
  var rng = random.new(seed)
  without = design(samples.placed_anywhere(rectangle(6, 11), edit rng), Style {})
  center = without.plot.entrances[0]
  gap = without.beds.map(bed => -bed.outline.depth(center) - 0.12).sorted_by(gap => gap)[0]
  expect plan_with(without.plot, [Drain { center, radius: gap }]).beds == without.beds
  expect plan_with(without.plot, [Drain { center, radius: gap + 0.00001 }]).beds_lost_to_drains == 2
}

test "a cover takes a bed that it lies wholly in, or that lies wholly on it" {
  bed = Bed { outline: samples.square(1, 1), heart: point(2, 2) }
  (clear, graveled) = sort_out([bed], [drain(each(-2.0, 2.0), 2, each(0.001, 2.0))])
  expect clear.is_empty() and graveled == [bed]
}

test "in any garden, covers take just the basins and pairs of beds on them, and move nothing" (
  seed: Int,
  bed_area: SmallBedArea,
  has_window: Bool,
) {
  set_time_limit(120s)
  (drawn, suited) = drawn_garden(seed)
  plot = if has_window { samples.with_any_window(drawn, seed) } else { drawn }
  style = Style { ..suited, bed_area: F64(bed_area), swing: 30 }
  without = design_if_open(plot, style) else return
  designed = design(samples.with_any_drains(plot, seed), style)
  left = beds_left(without, designed.plot.drains)
  expect designed.beds.map(bed => (bed.outline, bed.is_hidden))
    == left.map(bed => (bed.outline, bed.is_hidden))
  expect designed.beds_lost_to_drains == without.beds.size - left.size
  expect basins.of(designed) == basins.of(without).filter(basin => {
    designed.plot.drains.all(cover => {
      geometry.distance(basin.line.start, cover.center) >= basin.radius + cover.radius - 1e-6
    })
  })

  expect designed.axis == without.axis and designed.paths == without.paths
  expect designed.mirrored_area == without.mirrored_area
    and designed.area_without_window == without.area_without_window
    and designed.cut_off_area == without.cut_off_area
}

test "covers that take all of the plainest pattern don't make the chosen one finer" {
  without = design(rectangle(12, 10), Style {})
  covers: List<Drain> = [drain(3, 3), drain(3, 7)]
  expect plan_with(without.plot, covers, Style { bed_area: 10_000 }).beds.is_empty()
  expect plan_with(without.plot, covers).paths == without.paths
}

test "beds are made larger if covers would leave under 40% of what they leave of the plainest" {
  without = design(rectangle(13, 11, [tree(10, 5, 0.5)]), Style {})
  covers: List<Drain> = [drain(1, 3), drain(6, 3)]
  least = 0.4 * planted(plan_with(without.plot, covers, Style { bed_area: 10_000 }))
  expect beds_left(without, covers).sum(bed => bed.outline.area()) < least
  expect planted(plan_with(without.plot, covers)) >= least
}

test "in any garden, covers leave 40% of the plainest pattern, and change mine only for that" (
  seed: Int,
) {
  set_time_limit(120s)
  (plot, style) = drawn_garden(seed)
  without = design_if_open(plot, style) else return
  designed = design(samples.with_any_drains(plot, seed), style)
  least = 0.4 * planted(design(designed.plot, Style { ..style, bed_area: 10_000 }))
  expect planted(designed) >= least

  left = beds_left(without, designed.plot.drains)
  if left.sum(bed => bed.outline.area()) >= least {
    expect designed.paths == without.paths
    expect designed.beds.map(bed => bed.outline) == left.map(bed => bed.outline)
  }
}

test "a basin may touch a cover, but is left out if it would overlap one" {
  // The basins are at (16, 6) and (16, 22).
  plot = samples.with_window(rectangle(20, 30, [tree(4, 6, 0.4), tree(4, 22, 0.5)]), 10, 0)
  both = basins.of(design(plot, Style {}))
  expect both.size == 2
  expect basins.of(plan_with(plot, [each(drain(16.7, 6), drain(4, 6))])) == both
  expect basins.of(plan_with(plot, [each(drain(16.699, 6), drain(16, 6, 0.01), drain(16, 6, 2))]))
    == both[1..]
}

test "a basin that is left out doesn't make room for another" {
  plot = samples.with_window(rectangle(20, 30, [tree(4, 6, 0.5), tree(4, 6.8, 0.5)]), 10, 0)
  expect basins.of(design(plot, Style {})).size == 1
  expect basins.of(plan_with(plot, [drain(16, 5.5)])).is_empty()
}
