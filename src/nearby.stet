// Finds the shapes that are near a place, without looking at all the others.
import ./geometry { Bounds }

const bucket_size = 3.0

pub type Index { boxes: List<Bounds> = [], buckets: Map<(Int, Int), List<Int>> = Map() }

pub fn Index.of(boxes: [Bounds]) -> Index {
  var index = Index {}
  for box in boxes { index.add(box) }
  index
}

pub fn Index.add(edit self, box: Bounds) {
  for key in buckets_under(box) { @buckets.get_or_insert(key, []).push(@boxes.size) }
  @boxes.push(box)
}

// Returns the positions of the boxes that overlap this one, in the order they were added.
pub fn Index.overlapping(self, box: Bounds) -> List<Int> {
  var found = List<Int>()
  for key in buckets_under(box) {
    for id in @buckets.get(key) else continue {
      if @boxes[id].overlaps(box) { found.push(id) }
    }
  }

  found.sort()
  found.dedup()
  found
}

fn buckets_under(box: Bounds) -> List<(Int, Int)> {
  var keys = List<(Int, Int)>()
  for x in bucket(box.low.x)..=bucket(box.high.x) {
    for y in bucket(box.low.y)..=bucket(box.high.y) { keys.push((x, y)) }
  }

  keys
}

fn bucket(coordinate: F64) -> Int {
  (coordinate / bucket_size).floor().to_int() else panic("a coordinate is finite")
}
