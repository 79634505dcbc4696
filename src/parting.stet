// Parts a plot at the gaps that a path doesn't get through.
import ./geometry { Polygon, Segment }
import ./ground { Ground }
import ./nearby { Index }
import ./pieces { Pieces }

// A walk keeps a little more than it needs from each side, so it may miss a gap that is this much
// wider than a path.
const doubtful = 0.01

// Returns a line across each gap that may be too narrow for the ground's paths.
pub fn narrow_gaps(ground: Ground) -> List<Segment> { ground.gaps(2 * ground.clearance + doubtful) }

pub data Parting { pieces: Pieces, walks_by_piece: Map<Size, List<Segment>> }

// Closes each of the gaps, unless a walk or one of the other paths goes through it.
pub fn Parting.new(
  boundary: Polygon,
  gaps: [Segment],
  walks: [Segment],
  other_paths: [Segment],
) -> Parting {
  pieces = Pieces(boundary, uncrossed(gaps, other_paths + walks))
  walks_by_piece = walks.group_by(walk => pieces.at(walk.end) else panic("a walk is in the plot"))
  Parting { pieces, walks_by_piece }
}

// Returns the pieces that have room for a path. Wherever there's room, there's a walk around it.
pub fn Parting.roomy(self) -> Set<Size> { Set.of(@walks_by_piece.keys()) }

// Returns the gaps that none of the lines goes through.
fn uncrossed(gaps: [Segment], lines: [Segment]) -> List<Segment> {
  index = Index.of(gaps.map(gap => gap.bounds()))
  var closed = List<Segment>(), crossed = Set<Int>()
  for line in lines {
    crossed.extend(index.overlapping(line.bounds()).filter(id => gaps[id].crosses(line)))
  }

  for id, gap in gaps {
    if not crossed.has(id) { closed.push(gap) }
  }

  closed
}
