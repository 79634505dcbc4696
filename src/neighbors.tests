import ./samples { square }

test "the nearest bed is found however far off it is, along with any that tie" {
  beds = [square(0, 0), square(5, 0), square(0, 5.04), square(-5.06, 0), square(300, 300)]
  expect nearest(beds) == [[1], [0], [0], [0], [2]]
  expect nearest(beds, 0.05) == [[1, 2], [0], [0], [0], [1, 2]]
}

test "the nearest are those that a search of all the beds finds" (spots: [(i8, i8); 6]) {
  // Each square has a lane of its own, so that none overlap.
  corners = List.filled_by(6, i => (F64(i) * 4 + F64(spots[i].0) / 131, F64(spots[i].1) / 7))
  for i, found in nearest(corners.map(((x, y)) => square(x, y)), 0.05) {
    gaps = corners.map(((x, y)) => {
      max((x - corners[i].0).abs() - 2, 0).hypot(max((y - corners[i].1).abs() - 2, 0))
    })

    others = List.filled_by(6, j => j).filter(j => j != i)
    expect found == others.filter(j => others.all(k => gaps[j] <= gaps[k] + 0.05))
  }
}

test "a bed that is alone has no nearest" {
  expect nearest([square(0, 0)]) == [[]]
  expect nearest([]).is_empty()
}
