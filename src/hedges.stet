// Sets out the hedge plants, and totals them.
import ./beds { Bed }
import ./flowers { Flower }
import ./geometry { Bounds, distance }
import ./nearby { Index }

// Where two stretches of hedge touch, a plant this near an earlier one is left out.
const crowding = 0.1

// Plants a hedge along each bed's outline.
pub fn set_out(edit beds: [Bed], spacing: F64) {
  var taken = Index.of([])
  for edit bed in beds {
    for p in bed.outline.evenly_around(spacing) {
      near = taken.overlapping(Bounds.of([p]).grown(crowding))
      if near.any(id => distance(taken.boxes[id].low, p) <= crowding) { continue }
      taken.add(Bounds.of([p]))
      bed.plants.push(p)
    }
  }
}

// What to order for the beds of one flower.
pub data Row { flower: Flower, beds: Int, area: F64, plants: Int }

pub data Schedule { rows: List<Row>, plants: Int }

// There is a row for each flower, even if no bed has it.
pub fn schedule(beds: [Bed]) -> Schedule {
  claim result.plants == beds.sum(bed => bed.plants.size)
  claim result.plants == result.rows.sum(row => row.plants)
  claim result.rows.map(row => row.flower) == Flower.all
  claim beds.size == result.rows.sum(row => row.beds)
  claim every row in result.rows { row.beds == beds.count(bed => bed.flower == row.flower) }
  claim every row in result.rows {
    row.plants == beds.sum(bed => if bed.flower == row.flower { bed.plants.size } else { 0 })
  }

  var rows = Flower.all.map(flower => Row { flower, beds: 0, area: 0, plants: 0 }), plants = 0
  for bed in beds {
    edit row = rows[Int(bed.flower)]
    row.beds += 1
    row.area += bed.outline.area()
    row.plants += bed.plants.size
    plants += bed.plants.size
  }

  Schedule { rows, plants }
}
