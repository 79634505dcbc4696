// Finds which beds are nearest to each other, measured between the outlines of their hedges.
import ./geometry { Polygon }
import ./nearby { Index }

// Returns the positions of the beds that are nearest to each one, however far that is. Those that
// are within `leeway` of being the nearest count too.
pub fn nearest(beds: [Polygon], leeway: F64 = 0) -> List<List<Int>> {
  claim result.size == beds.size

  if beds.size < 2 { return List.filled(beds.size, List<Int>()) }
  index = Index.of(beds.map(bed => bed.bounds()))
  List.filled_by(beds.size, i => nearest_to(i, beds, index, leeway))
}

// Looks farther and farther around the bed, until it finds another.
fn nearest_to(bed: Int, beds: [Polygon], index: Index, leeway: F64) -> List<Int> {
  var reach = 1.0
  loop {
    var gaps = List<(Int, F64)>(), least = reach
    for other in index.overlapping(beds[bed].bounds().grown(reach + leeway)) {
      if other == bed { continue }
      gap = beds[bed].gap_within(beds[other], least + leeway) else continue
      gaps.push((other, gap))
      least = min(least, gap)
    }

    if least < reach {
      return gaps.filter(((_, gap)) => gap <= least + leeway).map(((other, _)) => other)
    }

    reach *= 2
  }
}
