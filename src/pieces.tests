import random
import ./samples { is_near, rectangle, segment, tree }

fn piece_at(pieces: Pieces, x: F64, y: F64) -> Size {
  pieces.at(point(x, y)) else panic("the point is inside")
}

// Returns the areas of the outlines of the piece at a point, the smallest first.
fn areas_at(pieces: Pieces, x: F64, y: F64) -> List<Text> {
  areas = pieces.outlines(Set.of([piece_at(pieces, x, y)])).map(outline => outline.area())
  areas.sorted_by(area => area).map(area => area.to_fixed(3))
}

test "a cut only parts the ground if it goes all the way across" {
  yard = rectangle(10, 6).boundary
  expect areas_at(Pieces(yard, [segment(4, 0, 4, 6)]), 1, 1) == ["24.000"]
  expect areas_at(Pieces(yard, [segment(4, -2, 4, 9), segment(4, 6, 4, 0)]), 9, 1) == ["36.000"]
  expect areas_at(Pieces(yard, [segment(4, 0, 4, 5.999)]), 1, 1) == ["60.000"]
  expect Pieces(yard, [segment(4, -2, 4, 9)]).at(each(point(5, -1), point(5, 90), point(5, -90)))
    is none
}

test "a ring of cuts leaves a hole" {
  pieces = Pieces(rectangle(10, 6).boundary, samples.square(3, 3).edges())
  expect areas_at(pieces, 1, 1) == ["-4.000", "60.000"]
  expect areas_at(pieces, 4, 4) == ["4.000"]
}

test "a piece's area leaves out the trees, once where they overlap" {
  pieces = Pieces(rectangle(10, 6).boundary, [segment(4, 0, 4, 6)])
  areas = pieces.areas([tree(4, 3, 1), tree(4, 3, 0.5), tree(10, 6, 2)], 0.01)
  expect is_near(areas[piece_at(pieces, 1, 1)], 24 - pi / 2, 0.002)
  expect is_near(areas[piece_at(pieces, 6, 1)], 36 - pi / 2 - pi, 0.002)
}

test "a flood crosses cuts, but stops at a piece that is avoided" {
  pieces = Pieces(rectangle(10, 6).boundary, [2.0, 4, 6].map(x => segment(x, 0, x, 6)))
  row = [1.0, 3, 5, 7].map(x => piece_at(pieces, x, 3))
  flooded = pieces.flooded(Set.of([row[0]]), Set.of([row[2]]))
  expect row.map(piece => flooded.has(piece)) == [true, true, false, false]
}

// Whole numbers put the cuts on each other, along the walls and through the corners.
test "however it's cut, a piece's outlines hold just its own points" (seed: Int) {
  var rng = random.new(seed)
  outline = samples.polygon([(0, 0), (6, 0), (6, 3), (3, 3), (3, 6), (0, 6)])
  cuts = List.filled_by(rng.below(12), _ => {
    ends = List.filled_by(4, _ => F64(rng.between(-1, 7)))
    segment(ends[0], ends[1], ends[2], ends[3])
  })

  pieces = Pieces(outline, cuts.filter(line => line.length() > 0))
  points = List.filled_by(40, _ => point(6 * rng.float(), 6 * rng.float()))
  for p in points {
    expect (pieces.at(p) is not none) == outline.contains(p)
    piece = pieces.at(p) else continue
    outlines = pieces.outlines(Set.of([piece]))
    for q in points {
      expect (outlines.count(around => around.contains(q)) % 2 == 1) == (pieces.at(q) == piece)

      line = Segment { start: p, end: q }
      if (outline.edges() + cuts).all(other => other.gap(line) > 0.001) {
        expect pieces.at(q) == piece
      }
    }
  }

  whole = pieces.outlines(Set.of(pieces.piece_of_tile))
  expect whole.size == 1 and is_near(whole[0].area(), 27, 0.0001)
}

// The slow and obvious way to find which pieces are side by side: look to each side of each cut,
// all along it. The places that it looks at are never where two cuts meet.
fn are_side_by_side(pieces: Pieces, cuts: [Segment], a: Size, b: Size) -> Bool {
  cuts.any(line => {
    aside = (line.end - line.start).perpendicular() * 0.0001
    List.filled_by(40, i => line.at((F64(i) + 0.371) / 40)).any(p => {
      [(a, b), (b, a)].any(((left, right)) => {
        pieces.at(p + aside) == left and pieces.at(p - aside) == right
      })
    })
  })
}

// Cuts a square of 4 m along whole meters, so that the cuts meet and overlap, and then turns it.
fn cut_square(seed: Int) -> (Pieces, List<Segment>, Axis) {
  var rng = random.new(seed)
  tilted = Axis { angle: 7 * rng.float(), offset: rng.float() }
  cuts = List.filled_by(12, _ => {
    (at, from) = (F64(rng.between(1, 3)), F64(rng.below(3)))
    to = from + F64(rng.between(1, 4))
    line = if rng.chance(0.5) { segment(at, from, at, to) } else { segment(from, at, to, at) }
    Segment { start: tilted.to_plot(line.start), end: tilted.to_plot(line.end) }
  })

  (Pieces(rectangle(4, 4).boundary.moved(p => tilted.to_plot(p)), cuts), cuts, tilted)
}

test "however it's cut and turned, a flood crosses only a cut, and never a mere corner" (
  seed: Int,
) {
  (pieces, cuts, tilted) = cut_square(seed)
  middles = List.filled_by(16, i => tilted.to_plot(point(F64(i % 4) + 0.5, F64(i / 4) + 0.5)))
  all = Set.of(middles.map(p => piece_at(pieces, p.x, p.y)))
  for a in all {
    others = all.difference(Set.of([a]))
    for b in others {
      flooded = pieces.flooded(Set.of([a]), others.difference(Set.of([b])))
      expect flooded.has(b) == are_side_by_side(pieces, cuts, a, b)
    }
  }
}

// A nick would add a corner to a wall, and a corner changes the walk along it.
test "however it's cut and turned, a flood of all of it leaves no nick in the outline" (seed: Int) {
  (pieces, _, tilted) = cut_square(seed)
  start = tilted.to_plot(point(0.5, 0.5))
  flooded = pieces.flooded(Set.of([piece_at(pieces, start.x, start.y)]), Set())
  expect pieces.outlines(flooded).map(outline => outline.corners.size) == [4]
}
