// Colors the beds so that they alternate.
import ./geometry { Polygon }
import ./nearby { Index }
import ./neighbors

pub table Flower | label: Str         | color: Str | highlight: Str {
  lavender       | "Purple lavender"  | "#8d72c4"  | "#b9a5e6"
  marigold       | "Gold marigolds"   | "#eab53c"  | "#fbdd85"
  rose           | "Red roses"        | "#cf4a63"  | "#ee8f9f"
  daisy          | "White daisies"    | "#e9ecdc"  | "#ffffff"
  cornflower     | "Blue cornflowers" | "#5b8bd0"  | "#9dbfee"
}

// Two beds face each other if this much of one's hedge has only a path between it and the other.
const shortest_frontage = 0.8

// Returns a flower for each bed's outline. It spreads out from neighbor to neighbor, and gives each
// bed the first flower that isn't in a bed nearest to it, and that faces it least. So two flowers
// make a checkerboard wherever one is possible.
pub fn alternate(beds: [Polygon], path_width: F64) -> List<Flower> {
  facing = facing_beds(beds, path_width)
  nearest = nearest_either_way(beds)
  var chosen = List<Flower?>()
  chosen.grow_to(beds.size, none)
  for first in 0..beds.size {
    var waiting = Deque<Int>()
    waiting.push_back(first)
    while waiting.pop_front() is some(bed) {
      if chosen[bed] is not none { continue }
      chosen[bed] = Flower.all.min_by(
        flower => (
          nearest[bed].count(other => chosen[other] == flower),
          facing[bed].count(other => chosen[other] == flower),
        )
      )

      // The nearest go first, so that none of them is left until it has every flower around it.
      for other in reverse nearest[bed] { waiting.push_front(other) }
      for other in facing[bed] { waiting.push_back(other) }
    }
  }

  chosen.map(flower => flower else panic("every bed was visited"))
}

// Returns for each bed the position of its nearest, and of those whose nearest it is.
fn nearest_either_way(beds: [Polygon]) -> List<List<Int>> {
  var linked = List.filled(beds.size, List<Int>())
  for i, tied in neighbors.nearest(beds) {
    j = tied.first() else continue
    linked[i].push_unique(j)
    linked[j].push_unique(i)
  }

  linked
}

// Returns the positions of the beds that each one faces.
fn facing_beds(beds: [Polygon], path_width: F64) -> List<List<Int>> {
  reach = path_width + 0.4  // from the middle of one hedge to the middle of the other
  index = Index.of(beds.map(bed => bed.bounds()))
  var facing = List.filled(beds.size, List<Int>())
  for i, bed in beds {
    hedge = bed.evenly_around(0.2)
    for j in index.overlapping(bed.bounds().grown(reach)) {
      if j <= i { continue }
      other = beds[j].edges()
      frontage = 0.2 * F64(hedge.count(p => other.any(edge => edge.distance_to(p) <= reach)))
      if frontage >= shortest_frontage {
        facing[i].push(j)
        facing[j].push(i)
      }
    }
  }

  facing
}
