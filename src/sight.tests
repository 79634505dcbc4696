import ./gardens
import ./geometry { distance, point }
import ./samples { rectangle, tree, with_window }
import ./style { Style }

test "a tree's circle hides what's behind it, but not what it only touches" {
  plot = rectangle(20, 20, [tree(11, 10, 1)])
  expect is_out_of_sight(point(10.01, 19), point(10, 0), plot)
  expect not is_out_of_sight(each(point(10, 19), point(11, 8.9)), point(10, 0), plot)

  // This window is inside the circle.
  expect is_out_of_sight(point(10, 19), point(10, 0), rectangle(20, 20, [tree(10, -1, 1.1)]))
}

test "a corner hides what's around it, but not what's in line with it" {
  boundary = samples.polygon([(0, 0), (10, 0), (10, 5), (5, 5), (5, 10), (0, 10)])
  plot = Plot { boundary, entrances: [], trees: [] }
  expect not is_out_of_sight(each(point(2, 8), point(2, 7.9), point(1, 0)), point(10, 0), plot)
  expect is_out_of_sight(point(2, 8.01), point(10, 0), plot)

  // This line begins by leaving through the window's own wall.
  expect is_out_of_sight(point(2, 8), point(8, 5), plot)
}

fn bed_with(seen: Int, unseen: Int) -> Bed {
  plants = List.filled(seen, point(2, 15)) + List.filled(unseen, point(10, 15))
  Bed { outline: samples.square(2, 15), heart: point(3, 16), plants }
}

test "a bed is hidden by more than half of its plants, and only from a window" {
  plot = rectangle(20, 20, [tree(10, 10, 1)])
  expect not is_hidden(bed_with(5, 5), with_window(plot, 10, 0, each(2.0, 30.0)))
  expect is_hidden(bed_with(5, 6), with_window(plot, 10, 0, each(2.0, 30.0)))
  expect not is_hidden(bed_with(0, 6), plot)
}

// The slow and obvious way to look, which is to step along the line, 5 cm at a time.
fn steps_on_something(line: Segment, plot: Plot) -> Bool {
  steps = (line.length() / 0.05).ceil().to_int_clamped()
  List.filled_by(steps, step => line.at(F64(step) / F64(steps))).any(p => {
    plot.boundary.depth(p) < -0.0001
      or plot.trees.any(t => distance(t.center, p) < t.radius - 0.0001)
  })
}

// Steps may pass over the tip of a corner, or the edge of a circle.
fn is_close_call(line: Segment, plot: Plot) -> Bool {
  plot.boundary.corners.any(corner => corner != line.start and line.distance_to(corner) < 0.05)
    or plot.trees.any(t => line.distance_to(t.center) < t.radius + 0.05)
}

test "in any garden, each twin is hidden or not as stepping toward its plants finds" (seed: Int) {
  set_time_limit(120s)
  (drawn, style) = gardens.drawn_garden(seed)
  plot = samples.with_any_window(drawn, seed)
  window = plot.window else panic("the plot has a window")
  plan = gardens.design_if_open(plot, Style { ..style, spacing: 0.6, swing: 60 }) else return
  for bed in plan.beds {
    lines = bed.plants.map(end => Segment { start: window.at, end })
    surely = lines.count(line => steps_on_something(line, plot))
    perhaps = lines.count(line => is_close_call(line, plot) or steps_on_something(line, plot))
    if 2 * surely > lines.size { expect bed.is_hidden }
    if 2 * perhaps <= lines.size { expect not bed.is_hidden }
  }
}
