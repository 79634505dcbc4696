// Slices ground into thin, level strips, by which it can be measured and mirrored.
import ./geometry { Polygon, Span, spans_without }
import ./plot { Tree }

// Its spans are in order.
pub data Strip { thickness: F64, spans: List<Span> }

// Slices what's inside an odd number of the outlines, without the unusable circles. No strip
// straddles a corner, so a wall that runs along the strips adds no error.
pub fn slice(outlines: [Polygon], unusable: [Tree], thickest: F64) -> List<Strip> {
  levels = outlines.flat_map(outline => outline.corners.map(p => p.y)).sorted_by(y => y)
  var strips = List<Strip>()
  for i in 1..levels.size {
    height = levels[i] - levels[i - 1]
    count = (height / thickest).ceil().to_int() else panic("a plot has a height")
    for k in 0..count {
      thickness = height / F64(count)
      y = levels[i - 1] + thickness * (F64(k) + 0.5)
      strips.push(Strip { thickness, spans: spans_at(outlines, unusable, y) })
    }
  }

  strips
}

fn spans_at(outlines: [Polygon], unusable: [Tree], y: F64) -> List<Span> {
  var xs = outlines[0].crossings(y)
  for outline in outlines[1..] { xs.append(outline.crossings(y)) }
  xs.sort_by(x => x)
  var spans = List.filled_by(xs.size / 2, i => Span { low: xs[2 * i], high: xs[2 * i + 1] })
  for circle in unusable {
    rise = y - circle.center.y
    if rise.abs() >= circle.radius { continue }
    half = (circle.radius * circle.radius - rise * rise).sqrt()
    spans = spans_without(spans, Span { low: circle.center.x - half, high: circle.center.x + half })
  }

  spans
}
