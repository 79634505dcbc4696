import ./gardens { design_if_open, drawn_garden, planted }
import ./plan { design }
import ./samples { rectangle }
import ./style { Style }

test "a small yard is well planted, and still has a pattern" {
  plan = design(each(rectangle(12, 10), rectangle(10, 12)), Style {})
  expect planted(plan) >= 20 and plan.beds.size >= 8
}

test "a yard that has room for wide beds gets them" {
  expect planted(design(rectangle(12, 16), Style { narrowest_bed: 2 })) >= 39
}

test "in any garden, the beds cover 40% of what the plainest pattern's would" (seed: Int) {
  set_time_limit(120s)
  (plot, drawn) = drawn_garden(seed)

  // A pattern loses the most when its beds are just too narrow, so wide ones are always tried.
  for narrowest_bed in [drawn.narrowest_bed, 1.5, 2.5] {
    style = Style { ..drawn, narrowest_bed }
    plan = design_if_open(plot, style) else return
    expect planted(plan) >= 0.4 * planted(design(plot, Style { ..style, bed_area: 10_000 }))
  }
}

test "in any garden, beds of the size that suits it are kept if they cover enough" (seed: Int) {
  set_time_limit(120s)
  (plot, style) = drawn_garden(seed)
  plan = design_if_open(plot, style) else return
  bed_area = fitting_bed_area(plan.mirrored_area, style.path_width)
  suited = design(plot, Style { ..style, bed_area })
  if planted(suited) >= 0.4 * planted(design(plot, Style { ..style, bed_area: 10_000 })) {
    expect plan.paths == suited.paths and plan.beds == suited.beds
  }
}
