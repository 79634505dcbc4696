import ./geometry { Point, Polygon, distance, point }

fn square_bed(x: F64, flower: Flower) -> Bed {
  corners: List<Point> = [point(x, 0), point(x + 2, 0), point(x + 2, 2), point(x, 2)]
  Bed { outline: Polygon { corners }, heart: point(x + 1, 1), flower }
}

test "8 m of hedge takes 32 plants, and the schedule adds them up by flower" {
  var beds = [square_bed(0, :rose), square_bed(3, :lavender), square_bed(6, :rose)]
  set_out(edit beds, 0.25)
  totals = schedule(beds)
  expect totals.plants == 96
  expect totals.rows.filter(row => row.beds > 0) == [
    Row { flower: :lavender, beds: 1, area: 4, plants: 32 },
    Row { flower: :rose, beds: 2, area: 8, plants: 64 },
  ]
}

test "hedges that touch don't put two plants in one hole" {
  var beds = [square_bed(0, :rose), square_bed(2.02, :daisy)]
  set_out(edit beds, 0.25)
  expect beds[1].plants.size == 32 - 9
  expect beds[0].plants.all(a => beds[1].plants.all(b => distance(a, b) > 0.1))
}
