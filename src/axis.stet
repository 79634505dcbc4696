// Finds the line about which the most usable ground can be mirrored.
import math { pi }
import ./geometry { Circle, Point, Polygon, Segment, Span, distance, point, touching }
import ./plot { Plot, Window }
import ./strips { Strip, slice }

// The ground this near an entrance is needed for coming and going, so it isn't usable.
const landing_radius = 1.0

const degree = pi / 180

// A search looks closely around at most this many of the angles that it tries.
const most_finalists = 8

// Areas that differ by less than this fraction are a tie.
const tie = 0.0002

// The axis is tried at this many offsets across the plot. On the largest plot they're still much
// closer than a path is wide, so the axis of a thin wing can't fall between two of them.
const offset_steps = 4096

// From one turn about a window to the next, the axis moves at most this far at the plot's far end.
// That's less than a path is wide, so it can't pass over a thin wing either.
const widest_sweep = 0.5

// In the axis's frame, x is the distance to its right and y the distance along it, so mirroring
// negates x. The angle is in radians, counterclockwise from the plot's y axis.
pub data Axis { angle: F64, offset: F64 }

pub fn Axis.right(self) -> Point { point(@angle.cos(), @angle.sin()) }

pub fn Axis.to_frame(self, p: Point) -> Point {
  right = @right()
  point(p.dot(right) - @offset, p.dot(right.perpendicular()))
}

pub fn Axis.to_plot(self, p: Point) -> Point {
  right = @right()
  right * (p.x + @offset) + right.perpendicular() * p.y
}

// Mirrors a point that is in an axis's frame.
pub fn flip(p: Point) -> Point { point(-p.x, p.y) }

// Mirrors a point that is in the plot's coordinates.
pub fn Axis.mirror(self, p: Point) -> Point { @to_plot(flip(@to_frame(p))) }

// Returns the same line, as it lies in another axis's frame.
pub fn Axis.in_frame_of(self, other: Axis) -> Axis {
  angle = @angle - other.angle
  Axis { angle, offset: @offset - other.offset * angle.cos() }
}

// Returns how far the axis is turned, either way, from leading straight in from the wall.
pub fn Axis.degrees_from_square(self, wall: Segment) -> F64 {
  along = @to_frame(wall.end) - @to_frame(wall.start)
  along.y.atan2(along.x).to_degrees().abs()
}

pub fn Axis.frame(self, plot: Plot) -> Plot {
  Plot {
    boundary: plot.boundary.moved(p => @to_frame(p)),
    entrances: plot.entrances.map(p => @to_frame(p)),
    trees: plot.trees.map(tree => tree.moved(p => @to_frame(p))),
    drains: plot.drains.map(drain => drain.moved(p => @to_frame(p))),
    window: plot.window.map(window => window.moved(p => @to_frame(p))),
  }
}

// Returns the stretch of the axis that is as long as the plot.
pub fn Axis.across(self, plot: Plot) -> Segment {
  bounds = @frame(plot).boundary.bounds()
  Segment { start: @to_plot(point(0, bounds.low.y)), end: @to_plot(point(0, bounds.high.y)) }
}

// `area` is the usable ground whose mirror image is usable too, on both sides together.
pub data Choice { axis: Axis, area: F64 }

// Returns the best axis at any angle. A tie goes to the one that is nearest to the first entrance.
// The holes are within the boundary, and aren't usable.
pub fn choose(plot: Plot, holes: [Polygon] = []) -> Choice {
  search(
    Sweep.all_around(),
    angle => best_at_angle(plot, holes, angle),
    trial => trial.choice.axis.to_frame(plot.entrances[0]).x.abs(),
  )
}

// Returns the best axis through the window, of those that turn at most `swing` radians from square
// to its wall. A tie goes to the smaller turn.
pub fn through(window: Window, swing: F64, plot: Plot, holes: [Polygon] = []) -> Choice {
  if swing == 0 { return turned_about(window, 0, plot, holes) }

  reach = plot.boundary.corners.map(corner => distance(corner, window.at)).max_by(far => far)
    else panic("a plot has corners")
  search(
    Sweep.within(swing, min(degree, widest_sweep / reach)),
    turn => turned_about(window, turn, plot, holes),
    trial => trial.angle.abs(),
  )
}

// The angles that a search tries first, a step apart. With a swing, they go that far each way from
// 0. Without one, they turn the axis until it's the same line again, so the first follows the last.
data Sweep { angles: List<F64>, step: F64, swing: F64? }

fn Sweep.all_around() -> Sweep {
  Sweep { angles: List.filled_by(180, i => F64(i) * degree), step: degree, swing: none }
}

fn Sweep.within(swing: F64, longest_step: F64) -> Sweep {
  steps = (swing / longest_step).ceil().to_int() else panic("a plot is finite")
  step = swing / F64(steps)
  Sweep { angles: List.filled_by(2 * steps + 1, i => step * F64(i - steps)), step, swing }
}

// An angle of a sweep, or one between those, and the best axis there.
data Trial { angle: F64, choice: Choice }

// Tries each angle of the sweep, and then looks closely around the most promising. Of the trials
// that tie, the one with the least `tie_breaker` wins.
fn search(sweep: Sweep, best_at: fn(F64) -> Choice, tie_breaker: fn(Trial) -> F64) -> Choice {
  coarse = sweep.angles.map(angle => Trial { angle, choice: best_at(angle) })
  finalists = highest_peaks(coarse, wraps: sweep.swing is none).map(peak => {
    top = climb(peak.angle, sweep.step, angle => {
      if sweep.swing is some(swing) and angle.abs() > swing { 0 } else { best_at(angle).area }
    })

    Trial { angle: top, choice: best_at(top) }
  })

  best = finalists.max_by(trial => trial.choice.area) else panic("some angle is the best")
  least = best.choice.area * (1 - tie)

  // About a window, a smaller turn wins a tie even if it's no peak, or if nothing is mirrored.
  tied = if sweep.swing is none {
    finalists.filter(trial => trial.choice.area >= least)
  } else {
    (coarse + finalists).filter(trial => trial.choice.area >= least - touching)
  }

  tied.min_by(trial => tie_breaker(trial))?.choice else panic("the best ties with itself")
}

// Returns the best few of the trials that mirror as much as those on each side of them.
fn highest_peaks(trials: [Trial], wraps: Bool) -> List<Trial> {
  var peaks = List<Trial>()
  for i, trial in trials {
    beside =
      [i - 1, i + 1].filter_map(j => trials.get(if wraps { j.floor_mod(trials.size) } else { j }))
    if beside.all(other => trial.choice.area >= other.choice.area) { peaks.push(trial) }
  }

  peaks.sorted_by(peak => -peak.choice.area).first_items(most_finalists)
}

// The turn is to the left of square to the window's wall.
// In the axis's frame, the window looks up y.
fn turned_about(window: Window, turn: F64, plot: Plot, holes: [Polygon]) -> Choice {
  along = window.wall.end - window.wall.start
  upright = Axis { angle: along.y.atan2(along.x) + turn, offset: 0 }
  framed = upright.frame(plot)

  // These strips are finer than usual. The axis may mirror just a corner of a large plot, and after
  // a slight turn, the window's own wall would lie within one strip.
  longest_run = framed.boundary.bounds().extent().x / 50
  framed_holes = holes.map(hole => hole.moved(p => upright.to_frame(p)))
  strips = usable_strips(framed, framed_holes, thickest: 0.2, longest_run: longest_run)
  offset = upright.to_frame(window.at).x
  Choice { axis: Axis { ..upright, offset }, area: mirrored_area(strips, offset) }
}

// Returns the place near `start` where the score peaks, to a thousandth of the first step.
fn climb(start: F64, first_step: F64, score: fn(F64) -> F64) -> F64 {
  var best = start, best_score = score(start), step = first_step
  for _ in 0..10 {
    step /= 2
    for place in [best - step, best + step] {
      found = score(place)
      if found > best_score + 1e-9 {
        best = place
        best_score = found
      }
    }
  }

  best
}

fn best_at_angle(plot: Plot, holes: [Polygon], angle: F64) -> Choice {
  upright = Axis { angle, offset: 0 }
  framed = upright.frame(plot)
  strips = usable_strips(framed, holes.map(hole => hole.moved(p => upright.to_frame(p))))
  bounds = framed.boundary.bounds()
  step = bounds.extent().x / F64(offset_steps)
  rough = mirrored_areas(strips, bounds.low.x, step).find_max_by(area => area)
    else panic("there are offsets")
  offset = climb(bounds.low.x + F64(rough) * step, step, offset => mirrored_area(strips, offset))
  Choice { axis: Axis { angle, offset }, area: mirrored_area(strips, offset) }
}

// The strips are at right angles to the axis.
fn usable_strips(
  plot: Plot,
  holes: [Polygon] = [],
  thickest: F64 = F64.infinity(),
  longest_run: F64 = F64.infinity(),
) -> List<Strip> {
  landings = plot.entrances.map(center => Circle { center, radius: landing_radius })
  thickness = min(plot.boundary.bounds().extent().y / 300, thickest)
  slice([plot.boundary] + holes, plot.trees + landings, thickness, longest_run)
}

// Merges each strip's spans with their mirror images, which come in the opposite order.
fn mirrored_area(strips: [Strip], offset: F64) -> F64 {
  var area = 0.0
  for strip in strips {
    var i = 0, j = strip.spans.size - 1
    while i < strip.spans.size and j >= 0 {
      span = strip.spans[i]
      image = Span { low: 2 * offset - strip.spans[j].high, high: 2 * offset - strip.spans[j].low }
      area += strip.thickness * max(min(span.high, image.high) - max(span.low, image.low), 0)
      if span.high < image.high { i += 1 } else { j -= 1 }
    }
  }

  area
}

// Returns the mirrored area at each step across the plot, in one pass. As the axis moves, the area
// changes at a steady rate, except where one end of a span passes the image of another.
fn mirrored_areas(strips: [Strip], first: F64, step: F64) -> List<F64> {
  var bends = List.filled(offset_steps + 2, 0.0)
  for strip in strips {
    for a in strip.spans {
      for b in strip.spans {
        for (ends, sign) in [(a.low + b.low, 1.0), (a.low + b.high, -2.0), (a.high + b.high, 1.0)] {
          // A bend that is between two steps is shared between them.
          at = (ends / 2 - first) / step
          before = at.to_int_clamped(0, offset_steps)
          bend = sign * strip.thickness * 2 * step
          bends[before] += bend * (F64(before + 1) - at)
          bends[before + 1] += bend * (at - F64(before))
        }
      }
    }
  }

  var areas = List<F64>(), area = 0.0, rate = 0.0
  for bend in bends[..offset_steps] {
    areas.push(area)
    rate += bend
    area += rate
  }

  areas
}
