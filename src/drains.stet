// Keeps the planting off the drain covers. What only touches a cover doesn't overlap it.
import ./axis { flip }
import ./beds { Bed, hedge_width }
import ./geometry { Capsule, touching }
import ./nearby { Index }
import ./plot { Drain }

// Returns the beds that can be planted, and those that are left as gravel. Everything is in an
// axis's frame, and each bed stands for its twin too, so a cover on either side takes both.
pub fn sort_out(right: [Bed], drains: [Drain]) -> (List<Bed>, List<Bed>) {
  covers = drains.flat_map(drain => [drain, drain.moved(p => flip(p))])
  index = Index.of(covers.map(cover => cover.disc().bounds()))
  var clear = List<Bed>(), graveled = List<Bed>()
  for bed in right {
    near = index.overlapping(bed.outline.bounds().grown(hedge_width))
    if near.any(id => overlaps_bed(covers[id], bed)) { graveled.push(bed) } else { clear.push(bed) }
  }

  (clear, graveled)
}

// The outline is the middle of the hedge.
fn overlaps_bed(drain: Drain, bed: Bed) -> Bool {
  bed.outline.depth(drain.center) + hedge_width / 2 + drain.radius > touching
}

pub fn all_miss(drains: [Drain], basin: Capsule) -> Bool {
  drains.all(drain => basin.distance_to(drain.center) >= drain.radius - touching)
}
