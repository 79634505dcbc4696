import ./samples { square }

test "the nearest bed is found however far off it is, along with any that tie" {
  beds = [square(0, 0), square(5, 0), square(0, 5.04), square(-5.06, 0), square(300, 300)]
  expect nearest(beds) == [[1], [0], [0], [0], [2]]
  expect nearest(beds, 0.05) == [[1, 2], [0], [0], [0], [1, 2]]
}

test "a bed that is alone has no nearest" {
  expect nearest([square(0, 0)]) == [[]]
  expect nearest([]).is_empty()
}
