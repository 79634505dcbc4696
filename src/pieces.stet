// Splits a polygon along straight cuts, which may cross each other, stop short or lie outside it.
// It's sliced into rows in which no line ends or crosses another, so that each row is a few tiles.
import graph
import math { pi }
import ./axis { Axis }
import ./geometry { Point, Polygon, Segment, Span, distance, point, touching }
import ./plot { Tree }
import ./strips { Strip }

// The ground between two lines in one row. The lines are named by their positions.
data Tile { left: Int, right: Int, id: Size }

data Row { low: F64, high: F64, tiles: List<Tile> }

// The lines and the rows are in the frame of `axis`, in which no line is level.
pub type Pieces {
  axis: Axis,
  lines: List<Segment>,
  rows: List<Row>,
  piece_of_tile: List<Size>,
  neighbors: Map<Size, Set<Size>>,  // the pieces that are across a cut from each
}

pub fn Pieces.new(outline: Polygon, cuts: [Segment]) -> Pieces {
  axis = axis_off_level(outline.edges() + cuts)
  lines = (outline.edges() + cuts).map(line => {
    (start, end) = (axis.to_frame(line.start), axis.to_frame(line.end))
    if start.y < end.y { Segment { start, end } } else { Segment { start: end, end: start } }
  })

  levels = levels_of(lines, outline.corners.size)
  var rows = List<Row>(), sets = graph.UnionFind.new(), count: Size = 0
  for i in 1..levels.size {
    var row = Row { low: levels[i - 1], high: levels[i], tiles: [] }, is_inside = false
    sides = lines_through(lines, row)
    for k in 1..sides.size {
      if sides[k - 1] < outline.corners.size { is_inside = not is_inside }
      if not is_inside { continue }
      row.tiles.push(Tile { left: sides[k - 1], right: sides[k], id: count })
      count += 1
    }

    if rows.last() is some(below) { join_rows(edit sets, lines, below, row) }
    rows.push(row)
  }

  piece_of_tile = sets.labels(count)
  Pieces { axis, lines, rows, piece_of_tile, neighbors: neighbors_in(rows, piece_of_tile) }
}

// Returns the axis whose frame leaves the lines as far from level as they can all be.
fn axis_off_level(lines: [Segment]) -> Axis {
  var angles = lines
    .map(line => (line.end - line.start).y.atan2((line.end - line.start).x))
    .map(angle => angle - (angle / pi).floor() * pi)
    .sorted_by(angle => angle)
  angles.push(angles[0] + pi)
  widest = List.filled_by(lines.size, i => angles[i + 1] - angles[i]).find_max_by(gap => gap)
    else panic("an outline has edges")
  Axis { angle: (angles[widest] + angles[widest + 1]) / 2, offset: 0 }
}

// Returns each height at which a line ends, or a cut meets another line, in order.
fn levels_of(lines: [Segment], first_cut: Int) -> List<F64> {
  var levels = lines.flat_map(line => [line.start.y, line.end.y])
  for i in first_cut..lines.size {
    for other in lines[..i] {
      if lines[i].met_by(other) is some(p) and other.met_by(lines[i]) is not none {
        levels.push(p.y)
      }
    }
  }

  levels.sort_by(y => y)
  levels.dedup()
  levels
}

// Returns the positions of the lines that run through the row, from left to right.
fn lines_through(lines: [Segment], row: Row) -> List<Int> {
  var found = List<Int>()
  for i, line in lines {
    if line.start.y <= row.low and row.high <= line.end.y { found.push(i) }
  }

  found.sorted_by(i => x_at(lines[i], (row.low + row.high) / 2))
}

fn x_at(line: Segment, y: F64) -> F64 {
  line.at((y - line.start.y) / (line.end.y - line.start.y)).x
}

fn Tile.span_at(self, lines: [Segment], y: F64) -> Span {
  Span { low: x_at(lines[@left], y), high: x_at(lines[@right], y) }
}

// Joins the tiles that share a stretch of the level between two rows.
fn join_rows(edit sets: graph.UnionFind, lines: [Segment], below: Row, above: Row) {
  var i = 0, j = 0
  while i < below.tiles.size and j < above.tiles.size {
    a = below.tiles[i].span_at(lines, above.low)
    b = above.tiles[j].span_at(lines, above.low)
    if min(a.high, b.high) - max(a.low, b.low) > touching {
      _ = sets.union(below.tiles[i].id, above.tiles[j].id)
    }

    if a.high < b.high { i += 1 } else { j += 1 }
  }
}

// Lines that end at one corner may differ by rounding, which leaves a row with no height. Pieces
// that meet only there share no cut. A speck that lies wholly in such rows is still flooded, or it
// would leave a nick in the outline, but it leads to nothing larger.
fn neighbors_in(rows: [Row], piece_of_tile: [Size]) -> Map<Size, Set<Size>> {
  var larger = Set<Size>(), neighbors = Map<Size, Set<Size>>()
  for row in rows {
    if row.has_height() { larger.extend(row.tiles.map(tile => piece_of_tile[tile.id])) }
  }

  for row in rows {
    for i in 1..row.tiles.size {
      if row.tiles[i - 1].right != row.tiles[i].left { continue }
      (a, b) = (piece_of_tile[row.tiles[i - 1].id], piece_of_tile[row.tiles[i].id])
      for (from, to) in [(a, b), (b, a)] {
        if row.has_height() or not larger.has(to) { neighbors.get_or_insert(from, Set()).add(to) }
      }
    }
  }

  neighbors
}

fn Row.has_height(self) -> Bool { @high - @low > touching }

// Returns the number of the piece that holds the point, or none if that's outside.
pub fn Pieces.at(self, place: Point) -> Size? {
  p = @axis.to_frame(place)
  row = try @rows.get(@rows.partition_point(row => row.high < p.y))
  tile = try row.tiles.first_where(tile => {
    span = tile.span_at(@lines, p.y)
    row.low <= p.y and span.low <= p.x <= span.high
  })

  @piece_of_tile[tile.id]
}

// Returns the area of each piece by its number, without the trees. Those are measured in strips
// that are at most this thick.
pub fn Pieces.areas(self, trees: [Tree], thickest: F64) -> List<F64> {
  framed = trees.map(tree => tree.moved(p => @axis.to_frame(p)))
  var areas = List.filled(@piece_of_tile.size, 0.0)
  for row in @rows {
    strips.each_strip(row.low, row.high, thickest, (y, thickness) => {
      near = framed.filter(tree => (tree.center.y - y).abs() < tree.radius)
      for tile in row.tiles {
        spans = strips.without_circles([tile.span_at(@lines, y)], near, y)
        areas[@piece_of_tile[tile.id]] += Strip { thickness, spans }.area()
      }
    })
  }

  areas
}

// Returns the first pieces, and those that they lead to across the cuts without entering an avoided
// one.
pub fn Pieces.flooded(self, first: Set<Size>, avoided: Set<Size>) -> Set<Size> {
  var reached = Set<Size>(), waiting = first.keys()
  while waiting.pop() is some(piece) {
    if reached.has(piece) { continue }
    reached.add(piece)
    across = @neighbors.get(piece) else continue
    waiting.extend(across.difference(avoided).keys())
  }

  reached
}

// Returns the outlines of these pieces together. That of a hole runs clockwise.
pub fn Pieces.outlines(self, kept: Set<Size>) -> List<Polygon> {
  // Each stretch of a line that has kept ground on just one side, by whether that's its left.
  var stretches = Map<(Int, Bool), List<Span>>()
  for row in @rows {
    tiles = row.tiles.filter(tile => kept.has(@piece_of_tile[tile.id]))
    var sides = List<(Int, Bool)>()
    for tile in tiles {
      if sides.last() == (tile.left, true) {
        _ = sides.pop()
      } else {
        sides.push((tile.left, false))
      }

      sides.push((tile.right, true))
    }

    for side in sides {
      edit spans = stretches.get_or_insert(side, [])
      low = if spans.last()?.high == row.low { spans.remove(spans.size - 1).low } else { row.low }
      spans.push(Span { low, high: row.high })
    }
  }

  var edges = List<Segment>()
  for (line, runs_up), spans in stretches {
    for span in spans {
      heights = if runs_up { [span.low, span.high] } else { [span.high, span.low] }
      ends = heights.map(y => @axis.to_plot(point(x_at(@lines[line], y), y)))
      edges.push(Segment { start: ends[0], end: ends[1] })
    }
  }

  linked(edges.filter(edge => edge.length() > touching))
}

// Follows each edge with the one that starts nearest to its end, until that's the first again.
fn linked(take edges: List<Segment>) -> List<Polygon> {
  var outlines = List<Polygon>()
  while edges.pop() is some(first) {
    var corners: List<Point> = [first.start], end = first.end
    while edges.find_min_by(edge => distance(edge.start, end)) is some(next)
        and distance(edges[next].start, end) < distance(first.start, end) {
      corners.push(edges[next].start)
      end = edges.swap_remove(next).end
    }

    if corners.size >= 3 { outlines.push(Polygon { corners }) }
  }

  outlines
}
