// Divides a plot into courts, at the gaps that its walks don't get through.
import ./geometry { Segment }
import ./ground { Ground }
import ./nearby { Index }
import ./pieces { Pieces }
import ./plot { Plot }

// A walk keeps a little more than it needs from each side, so it may miss a gap that is this much
// wider than a path.
pub const doubtful = 0.01

// Areas that differ by less than this fraction are a tie.
const tie = 0.0002

// Trees are measured in strips that are at most this thick, so that turning the plot keeps a tie.
const measuring_step = 0.01

// The area is without the trees, and with any ground that it leads to which has no room for a path.
pub data Court { walks: List<Segment>, area: F64 }

// `walks` are all of the plot's, for a path of this width.
pub fn largest_first(plot: Plot, walks: [Segment], width: F64) -> List<Court> {
  gaps = Ground.whole(plot, width).gaps(width + doubtful)
  pieces = Pieces(plot.boundary, uncrossed(gaps, walks))
  areas = pieces.areas(plot.trees, measuring_step)
  walks_by_piece = walks.group_by(walk => pieces.at(walk.end) else panic("a walk is in the plot"))
  roomy = Set.of(walks_by_piece.keys())
  walks_by_piece
    .map((piece, own) => Court {
      walks: own,
      area: pieces.flooded(Set.of([piece]), roomy).keys().sum(reached => areas[reached]),
    })
    .sorted_by(court => -court.area)
}

// Whether the first area is smaller by more than a tie.
pub fn is_smaller(area: F64, other: F64) -> Bool { area < other * (1 - tie) }

// Returns the gaps that none of the lines goes through.
pub fn uncrossed(gaps: [Segment], lines: [Segment]) -> List<Segment> {
  index = Index.of(gaps.map(gap => gap.bounds()))
  var closed = List<Segment>(), crossed = Set<Int>()
  for line in lines {
    crossed.extend(index.overlapping(line.bounds()).filter(id => gaps[id].crosses(line)))
  }

  for id, gap in gaps {
    if not crossed.has(id) { closed.push(gap) }
  }

  closed
}
