import ./geometry { point }

fn box_of(at: [i8; 4]) -> Bounds {
  Bounds.of([point(F64(at[0]), F64(at[1])) / 8, point(F64(at[2]), F64(at[3])) / 8])
}

test "finds the same boxes as a search of them all" (corners: List<[i8; 4]>, wanted: [i8; 4]) {
  boxes = corners.map(at => box_of(at))
  expect Index.of(boxes).overlapping(box_of(wanted))
    == List.filled_by(boxes.size, i => i).filter(i => boxes[i].overlaps(box_of(wanted)))
}
