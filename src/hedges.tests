import ./gardens { SmallBedArea, drawn_plan }
import ./geometry { Point, Polygon, distance, point }
import ./plan { Plan }

fn square_bed(x: F64, flower: Flower) -> Bed {
  corners: List<Point> = [point(x, 0), point(x + 2, 0), point(x + 2, 2), point(x, 2)]
  Bed { outline: Polygon { corners }, heart: point(x + 1, 1), flower }
}

test "8 m of hedge takes 32 plants, and the schedule adds them up by flower" {
  var beds = [square_bed(0, :rose), square_bed(3, :lavender), square_bed(6, :rose)]
  set_out(edit beds, 0.25)
  totals = schedule(beds)
  expect totals.plants == 96
  expect totals.rows.filter(row => row.beds > 0) == [
    Row { flower: :lavender, beds: 1, area: 4, plants: 32 },
    Row { flower: :rose, beds: 2, area: 8, plants: 64 },
  ]
}

test "hedges that touch don't put two plants in one hole" {
  var beds = [square_bed(0, :rose), square_bed(2.02, :daisy)]
  set_out(edit beds, 0.25)
  expect beds[1].plants.size == 32 - 9
  expect beds[0].plants.all(a => beds[1].plants.all(b => distance(a, b) > 0.1))
}

// Plants that were up to 14 cm apart on a slant were once taken to share a hole.
test "a hedge keeps all of its plants around a tight bend" {
  var beds = [Bed { outline: Polygon.around(point(0, 0), 0.145), heart: point(0, 0) }]
  set_out(edit beds, 0.15)
  expect beds[0].plants.size == 7
}

// Returns how far along the hedge a plant stands, from the outline's first corner.
fn way_to(bed: Bed, plant: Point) -> F64 {
  edges = bed.outline.edges()
  on = edges.find_min_by(edge => edge.distance_to(plant)) else panic("a bed has edges")
  edges[..on].sum(edge => edge.length()) + distance(edges[on].start, plant)
}

// Returns the point that is this far along the hedge, going around again if need be.
fn place_along(bed: Bed, way: F64) -> Point {
  var left = way
  loop {
    for edge in bed.outline.edges() {
      if left < edge.length() { return edge.at(left / edge.length()) }
      left -= edge.length()
    }
  }
}

// Walks around the hedge from its first plant, in the longest even steps that the spacing allows.
// Returns the places that have no plant of this bed.
fn empty_places(bed: Bed, spacing: F64) -> List<Point> {
  length = bed.outline.edges().sum(edge => edge.length())
  steps = (length / spacing).ceil()
  start = way_to(bed, bed.plants[0])
  places = List.filled_by(
    steps.to_int_clamped(),
    step => place_along(bed, start + F64(step) * length / steps),
  )
  empty = places.filter(place => bed.plants.all(plant => distance(plant, place) > 0.000001))
  expect bed.plants.size == places.size - empty.size
  empty
}

fn expect_whole_hedges(plan: Plan) {
  plants = plan.beds.flat_map(bed => bed.plants).sorted_by(plant => plant.x)
  for bed in plan.beds {
    expect bed.plants.all(plant => bed.outline.depth(plant).abs() < 0.000001)

    // Only a plant that would share its hole with another may be left out.
    holes = empty_places(bed, plan.style.spacing)
      .filter(place => plants.all(plant => distance(plant, place) > 0.100001))
    expect holes == []
  }

  for i, plant in plants {
    for other in plants[i + 1..] {
      if other.x > plant.x + 0.1 { break }
      expect distance(plant, other) > 0.099999
    }
  }
}

test "in any garden, plants stand evenly on their own hedge, which has no hole" (
  seed: Int,
  bed_area: SmallBedArea?,
) {
  set_time_limit(120s)
  expect_whole_hedges(drawn_plan(seed, bed_area) else return)
}
