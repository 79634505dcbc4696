// Slices ground into thin, level strips, by which it can be measured and mirrored.
import ./geometry { Circle, Polygon, Segment, Span, spans_without }

// Its spans are in order.
pub data Strip { thickness: F64, spans: List<Span> }

pub fn Strip.area(self) -> F64 { @thickness * @spans.sum(span => span.high - span.low) }

// Slices what's inside an odd number of the outlines, without the unusable circles. No strip
// straddles a corner, so a wall that runs along the strips adds no error. No wall runs more
// than `longest_run` along one strip.
pub fn slice(
  outlines: [Polygon],
  unusable: [Circle],
  thickest: F64,
  longest_run: F64 = F64.infinity(),
) -> List<Strip> {
  levels = outlines
    .flat_map(outline => outline.edges())
    .flat_map(wall => levels_along(wall, longest_run))
    .sorted_by(y => y)
  var strips = List<Strip>()
  for i in 1..levels.size {
    each_strip(levels[i - 1], levels[i], thickest, (y, thickness) => {
      strips.push(Strip { thickness, spans: spans_at(outlines, unusable, y) })
    })
  }

  strips
}

// Divides the heights from `low` to `high` into equal strips, and gives `visit` each one's middle
// and thickness.
pub fn each_strip(low: F64, high: F64, thickest: F64, visit: fn(F64, F64)) {
  count = ((high - low) / thickest).ceil().to_int() else panic("a plot has a height")
  for i in 0..count {
    thickness = (high - low) / F64(count)
    visit(low + thickness * (F64(i) + 0.5), thickness)
  }
}

// Returns the y at which the wall starts, and one more after each run.
fn levels_along(wall: Segment, longest_run: F64) -> List<F64> {
  runs = 1
    + (((wall.end - wall.start).x.abs() / longest_run).floor().to_int()
      else panic("a wall is finite"))
  List.filled_by(runs, i => wall.at(F64(i) / F64(runs)).y)
}

fn spans_at(outlines: [Polygon], unusable: [Circle], y: F64) -> List<Span> {
  var xs = outlines[0].crossings(y)
  for outline in outlines[1..] { xs.append(outline.crossings(y)) }
  xs.sort_by(x => x)
  spans = List.filled_by(xs.size / 2, i => Span { low: xs[2 * i], high: xs[2 * i + 1] })
  without_circles(spans, unusable, y)
}

// Returns what the circles leave of spans that lie along the level line at y.
pub fn without_circles(take spans: List<Span>, circles: [Circle], y: F64) -> List<Span> {
  for circle in circles {
    rise = y - circle.center.y
    if rise.abs() >= circle.radius { continue }
    half = (circle.radius * circle.radius - rise * rise).sqrt()
    spans = spans_without(spans, Span { low: circle.center.x - half, high: circle.center.x + half })
  }

  spans
}
