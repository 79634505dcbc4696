// Finds the shapes that are near a place, without looking at all the others.
import ./geometry { Bounds }

const bucket_size = 3.0

type Bucket = (Int, Int)
type Buckets = Map<Bucket, List<Int>>

pub type Index { pub readonly boxes: List<Bounds> = [], buckets: Buckets = Map() }
  claim are_filed(@boxes, @buckets)

pub fn Index.of(boxes: [Bounds]) -> Index {
  claim identical(result.boxes, boxes)

  var index = Index {}
  for box in boxes { index.add(box) }
  index
}

pub fn Index.add(edit self, box: Bounds) {
  claim identical(@boxes, old @boxes + [box])

  keys = buckets_under(box)
  for done, key in keys {
    invariant are_filed(@boxes, @buckets)
    invariant every i in 0..done { is_listed(@buckets, keys[i], @boxes.size) }

    @buckets.get_or_insert(key, []).push(@boxes.size)
  }

  @boxes.push(box)
}

// Returns the positions of the boxes that overlap this one, in the order they were added.
pub fn Index.overlapping(self, box: Bounds) -> List<Int> {
  claim every id, other in @boxes {
    if other.overlaps(box) { result.has(id) }
  }

  var found = List<Int>()
  keys = buckets_under(box)
  for done, key in keys {
    invariant every id, other in @boxes {
      every i in 0..done {
        if other.overlaps(box) and is_listed(@buckets, keys[i], id) { found.has(id) }
      }
    }

    spec before = found
    ids = @buckets.get(key) else continue
    for at, id in ids {
      invariant every earlier in before { found.has(earlier) }
      invariant every i in 0..at {
        if 0 <= ids[i] < @boxes.size and @boxes[ids[i]].overlaps(box) { found.has(ids[i]) }
      }

      if @boxes[id].overlaps(box) { found.push(id) }
    }
  }

  prove every id, other in @boxes {
    if other.overlaps(box) { found.has(id) }
  } by {
    share_a_bucket(other, box)
  }

  found.sort()
  found.dedup()
  found
}

fn buckets_under(box: Bounds) -> List<Bucket> {
  claim every key: Bucket {
    if is_under(key, box) { result.has(key) }
  }

  (left, right) = bucket_range(box.low.x, box.high.x)
  (bottom, top) = bucket_range(box.low.y, box.high.y)
  var keys = List<Bucket>()
  for x in left..right + 1 {
    for y in bottom..top + 1 {
      invariant every key: Bucket {
        if is_under(key, box) and (key.0 < x or key.0 == x and key.1 < y) { keys.has(key) }
      }

      keys.push((x, y))
    }
  }

  keys
}

// Returns the first and last bucket between two coordinates, which may come in either order.
fn bucket_range(a: F64, b: F64) -> (Int, Int) {
  (min(bucket(a), bucket(b)), max(bucket(a), bucket(b)))
}

fn bucket(coordinate: F64) -> Int {
  claim result == bucket_of(coordinate)

  (coordinate / bucket_size).floor().to_int() else panic("a coordinate is finite")
}

spec fn bucket_of(coordinate: F64) -> Int { (coordinate / bucket_size).floor().to_int_clamped() }

spec fn is_between(bucket: Int, a: F64, b: F64) -> Bool {
  min(bucket_of(a), bucket_of(b)) <= bucket <= max(bucket_of(a), bucket_of(b))
}

spec fn is_under(key: Bucket, box: Bounds) -> Bool {
  is_between(key.0, box.low.x, box.high.x) and is_between(key.1, box.low.y, box.high.y)
}

spec fn is_listed(buckets: Buckets, key: Bucket, id: Int) -> Bool {
  buckets.get(key) is some(ids) and ids.has(id)
}

// Each box is listed in every bucket that is under it.
spec fn are_filed(boxes: [Bounds], buckets: Buckets) -> Bool {
  every id, box in boxes {
    every key: Bucket {
      if is_under(key, box) { is_listed(buckets, key, id) }
    }
  }
}

proof fn keeps_order(a: F64, b: F64) {
  claim if a <= b { bucket_of(a) <= bucket_of(b) }

  if a <= b {
    prove a / bucket_size <= b / bucket_size
    prove (a / bucket_size).floor() <= (b / bucket_size).floor()
  }
}

// The first bucket that two overlapping ranges both reach.
spec fn first_shared(a_low: F64, a_high: F64, b_low: F64, b_high: F64) -> Int {
  max(min(bucket_of(a_low), bucket_of(a_high)), min(bucket_of(b_low), bucket_of(b_high)))
}

proof fn share_a_bucket(a: Bounds, b: Bounds) {
  require a.overlaps(b)
  claim any key: Bucket { is_under(key, a) and is_under(key, b) }

  // Neither box begins past the other's end, in x or in y, and so the same goes for their buckets.
  keeps_order(a.low.x, b.high.x)
  keeps_order(b.low.x, a.high.x)
  keeps_order(a.low.y, b.high.y)
  keeps_order(b.low.y, a.high.y)
  key = (
    first_shared(a.low.x, a.high.x, b.low.x, b.high.x),
    first_shared(a.low.y, a.high.y, b.low.y, b.high.y),
  )
  prove is_under(key, a) and is_under(key, b)
}
