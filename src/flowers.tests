import random
import ./geometry { point }

fn bed_at(x: F64, y: F64, width: F64 = 2) -> Polygon {
  corners: List<geometry.Point> = [
    point(x, y),
    point(x + width, y),
    point(x + width, y + 2),
    point(x, y + 2),
  ]
  Polygon { corners }
}

test "a grid of beds is a checkerboard, in whatever order they come" (seed: Int) {
  var places = List.filled_by(16, i => (i % 4, i / 4)), rng = random.new(seed)
  rng.shuffle(edit places)
  flowers = alternate(places.map(((x, y)) => bed_at(F64(x) * 3.3, F64(y) * 3.3)), 1)
  for i, (x, y) in places {
    is_like_first = (x + y) % 2 == (places[0].0 + places[0].1) % 2
    expect flowers[i] == if is_like_first { Flower.lavender } else { Flower.marigold }
  }
}

test "three beds that all face each other get three flowers" {
  expect alternate([bed_at(0, 0), bed_at(3, 0), bed_at(0, 3, 5)], 1)
    == [Flower.lavender, Flower.marigold, Flower.rose]
  expect alternate([], 1).is_empty()
}

test "beds that face no other differ from their nearest, in whatever order they come" (seed: Int) {
  // The long bed is the nearest of all the others.
  var beds = List.filled_by(7, i => bed_at(F64(i) * 10, 5 + F64(i) / 4)), rng = random.new(seed)
  long = bed_at(0, 0, 62)
  beds.push(long)
  rng.shuffle(edit beds)
  flowers = alternate(beds, 1)
  for i, bed in beds {
    if bed == long { expect flowers.count(flower => flower == flowers[i]) == 1 }
  }
}
