import ./geometry { point }
import ./samples { is_near, rectangle, tree }

test "a line stops short of walls, of a tree and of the tree's mirror image" {
  plot = axis.Axis { angle: 0, offset: 10 }.frame(rectangle(20, 10, [tree(15, 5, 1)]))
  line = Segment { start: point(-16, 5), end: point(16, 5) }
  ends = Ground.mirrored(plot, 1)
    .clip(line)
    .map(piece => "{piece.start.x.to_fixed(4)} to {piece.end.x.to_fixed(4)}")
  expect ends == ["-9.4999 to -6.5001", "-3.4999 to 3.4999", "6.5001 to 9.4999"]
  expect Ground.whole(plot, 1).clip(line).size == 2
}

test "the walks go once around the walls and once around a tree" {
  walks = Ground.whole(rectangle(20, 10, [tree(15, 5, 1)]), 1).walks()
  expect is_near(walks.sum(walk => walk.length()), 2 * (19 + 9) + 3 * 3.1416, 0.03)
}
