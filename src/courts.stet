// Divides a plot into courts, and chooses the one that each entrance leads to.
import graph
import ./approaches
import ./geometry { Segment, touching }
import ./ground { Ground }
import ./parting { Parting }
import ./plot { Plot }
import ./ways { Ways }

// Areas that differ by less than this fraction are a tie.
const tie = 0.0002

// Trees are measured in strips that are at most this thick, so that turning the plot keeps a tie.
const measuring_step = 0.01

// The area is without the trees, and with any ground that it leads to which has no room for a path.
data Court { walks: List<Segment>, area: F64 }

// Returns the courts, the largest first. `walks` are all of the plot's, for a path of this width.
fn ranked(plot: Plot, walks: [Segment], width: F64) -> List<Court> {
  // Only the walks count here, since the approaches are what leads from one court to another.
  gaps = parting.narrow_gaps(Ground.whole(plot, width))
  parted = Parting(plot.boundary, gaps, walks, other_paths: [])
  areas = parted.pieces.areas(plot.trees, measuring_step)
  roomy = parted.roomy()
  parted.walks_by_piece
    .map((piece, own) => Court {
      walks: own,
      area: parted.pieces.flooded(Set.of([piece]), roomy).keys().sum(reached => areas[reached]),
    })
    .sorted_by(court => -court.area)
}

// Where an entrance would lead if it were the only one: to a court of this area, by a longer
// approach unless its shortest ends there.
pub data Lead { area: F64, longer: Segment? }

// Returns the lead of each entrance, by its position.
pub fn leads(plot: Plot, nearest: Ways) -> List<Lead> {
  largest_first = ranked(plot, nearest.walks, nearest.width)
  nearest.shortest.map(shortest => lead_of(plot, largest_first, shortest, nearest.width))
}

// The nearest walk may only go around a porch, or a corner behind a tree. So an entrance leads on
// to the largest court that a straight way gets to, and of several that tie, to the nearest. It
// leaves its own court for one that ties, since either could measure larger.
fn lead_of(plot: Plot, largest_first: [Court], shortest: Segment, width: F64) -> Lead {
  own = largest_first.find_where(court => court.walks.any(walk => ends_on(shortest, walk)))
    else panic("an approach ends on some court's walk")
  var lead = Lead { area: largest_first[own].area, longer: none }
  for i, court in largest_first {
    if is_smaller(court.area, lead.area) { break }
    if i == own { continue }
    way = approaches.longer(plot, court.walks, shortest.start, width) else continue
    if lead.longer is some(other) and other.length() <= way.length() { continue }
    lead = Lead { area: court.area, longer: way }
  }

  lead
}

fn ends_on(way: Segment, line: Segment) -> Bool { line.distance_to(way.end) <= touching }

// Returns the longer approaches to the largest court that any entrance leads to, without any from
// an entrance that is joined to it already.
pub fn ways_to_largest(all: [Lead], nearest: Ways) -> List<Segment> {
  largest = all.max_by(lead => lead.area)?.area else panic("a plot has an entrance")
  groups = nearest.groups()
  var sets = graph.UnionFind.new(), needed = List<Segment>()
  for position, lead in all {
    way = lead.longer else continue
    if is_smaller(lead.area, largest) { continue }
    met = nearest.walks.find_where(walk => ends_on(way, walk))
      else panic("an approach ends on a walk")
    if sets.union(groups.of_entrances[position], groups.of_walks[met]) { needed.push(way) }
  }

  needed
}

// Returns every longer approach, whichever court it leads to.
pub fn ways_to_each(all: [Lead]) -> List<Segment> { all.filter_map(lead => lead.longer) }

// Whether the first area is smaller by more than a tie.
fn is_smaller(area: F64, other: F64) -> Bool { area < other * (1 - tie) }
