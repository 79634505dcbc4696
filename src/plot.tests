const square = "[[0,0],[9,0],[9,9],[0,9]]"

fn survey(boundary: Str, entrances: Str = "[[0,0]]", trees: Str = "[]") -> Plot {
  Plot.parse("\{\"boundary\":{boundary},\"entrances\":{entrances},\"trees\":{trees}}")
}

test "a boundary may run either way, and may repeat its first corner" {
  expect survey(each(square, "[[0,0],[0,9],[9,9],[9,0],[0,0]]")).boundary.area() == 81
}

test "an entrance that was measured a little off moves onto its wall" {
  expect survey(square, "[[4.5,0.2]]").entrances == [point(4.5, 0)]
  expect survey(square, "[[0,0],[4.5,0.4]]") fails PlotError.entrance_off_wall(2)
  expect survey(square, "[]") fails PlotError.no_entrance
}

test "an entrance may be just 0.3 m from any wall" {
  expect survey(square, each("[[4,-0.3]]", "[[9.3,4]]", "[[4,9.3]]", "[[8.7,4]]")) succeeds
}

test "a boundary has to enclose one piece of ground" {
  expect survey(each("[]", "[[0,0],[1,1],[0,0]]")) fails PlotError.too_few_corners
  expect survey("[[0,0],[9,0],[9,0],[0,9]]") fails PlotError.empty_wall(2)
  expect survey("[[0,0],[9,9],[9,0],[0,9]]") fails PlotError.walls_meet(1, 3)
  expect survey("[[0,0],[4,0],[9,0]]") fails PlotError.walls_meet(1, 3)
}

test "a tree may stand outside only if it reaches over the wall" {
  expect survey(square, trees: `[{"at":[10,4],"radius":2}]`).trees.size == 1
  expect survey(square, trees: `[{"at":[12,4],"radius":2}]`) fails PlotError.tree_outside(1)
}

test "numbers out of range and misspelled fields are refused" {
  expect survey("[[0,0],[900,0],[0,900]]") fails json.Error { .. }
  expect survey(square, trees: `[{"at":[4,4],"radius":0}]`) fails json.Error { .. }
  expect Plot.parse(
    `{"boundary":[[0,0],[9,0],[0,9]],"entrances":[[0,0]],"tree":[]}`
  ) fails json.Error { .. }
}

type Centimeters = Int where -19_000 <= it <= 19_000

// A position as a surveyor would write it, which a float can only come near.
fn at(x: Int, y: Int) -> Text {
  "[{(F64(x) / 100).to_fixed(2)},{(F64(y) / 100).to_fixed(2)}]"
}

test "each limit on a length is the same wherever the plot lies" (x: Centimeters, y: Centimeters) {
  corners = "{at(x, y)},{at(x + 900, y)},{at(x + 900, y + 900)},{at(x, y + 900)}"
  (walls, door) = ("[{corners}]", "[{at(x, y)}]")
  side = each(-1, 1)
  expect survey(walls, "[{at(x + 900 + 30 * side, y + 400)}]") succeeds
  expect survey(walls, "[{at(x + 900 + 31 * side, y + 400)}]") fails PlotError.entrance_off_wall(1)

  expect survey(walls, door, "[\{\"at\":{at(x - 70, y + 400)},\"radius\":0.7}]") succeeds
  expect survey(
    walls,
    door,
    "[\{\"at\":{at(x - 71, y + 400)},\"radius\":0.7}]",
  ) fails PlotError.tree_outside(1)

  expect survey("[{corners},{at(x, y + 1)}]", door) succeeds
}

fn window_of(boundary: Str, window: Str) -> Window {
  plot = Plot.parse("\{\"boundary\":{boundary},\"entrances\":[[0,0]],\"window\":{window}}")
  plot.window else panic("the plot has a window")
}

// Returns the direction in which the window faces.
fn facing(window: Window) -> Point {
  (window.wall.end - window.wall.start).perpendicular() / window.wall.length()
}

test "a window moves onto its wall, and faces into the plot whichever way that runs" {
  window = window_of(each(square, "[[0,0],[0,9],[9,9],[9,0]]"), `{"at":[4.5,-0.2]}`)
  expect window.at == point(4.5, 0) and facing(window) == point(0, 1)
  expect survey(square).window is none
}

test "a window may be just 0.3 m from any wall" {
  expect window_of(square, "\{\"at\":{each("[4,-0.3]", "[9.3,4]", "[4,9.3]", "[8.7,4]")}}") succeeds
  expect window_of(
    square,
    each(`{"at":[4,0.31]}`, `{"at":[9.3,9.3]}`),
  ) fails PlotError.window_off_wall
}

test "an eye is from 2 to 30 m high, and 4.5 m if that's left out" {
  expect window_of(square, `{"at":[4,0]}`).height == 4.5
  height = each(2.0, 30.0)
  expect window_of(square, "\{\"at\":[4,0],\"height\":{height}}").height == height
  expect window_of(square, "\{\"at\":[4,0],\"height\":{each(1.99, 30.01)}}") fails json.Error { .. }
}

test "of equally near walls, the first in the file is the window's" (
  x: Centimeters,
  y: Centimeters,
) {
  (a, b, c, d) = (at(x, y), at(x + 900, y), at(x + 900, y + 900), at(x, y + 900))
  aside = each(-20, 0, 10)
  (corners, expected) = each(
    ([a, b, c, d], point(0, 1)),
    ([a, d, c, b], point(1, 0)),
    ([b, c, d, a], point(1, 0)),
    ([c, b, a, d], point(0, 1)),
  )
  plot = Plot.parse(
    "\{\"boundary\":[{corners.join(",")}],\"entrances\":[{c}],"
      + "\"window\":\{\"at\":{at(x + aside, y + aside)}}}"
  )
  expect plot.window is some(window) and facing(window) == expected
}

fn drains_of(boundary: Str, drains: Str) -> List<Drain> {
  Plot.parse("\{\"boundary\":{boundary},\"entrances\":[[0,0]],\"drains\":{drains}}").drains
}

test "a drain's radius is above 0 and at most 2 m, and 0.3 m if it's left out" {
  expect drains_of(square, `[{"at":[4,5]},{"at":[4,5],"radius":2}]`)
    == [Drain { center: point(4, 5), radius: 0.3 }, Drain { center: point(4, 5), radius: 2 }]
  expect drains_of(
    square,
    "[\{\"at\":[4,5],\"radius\":{each(-1.0, 0.0, 2.01)}}]",
  ) fails json.Error { .. }
  expect survey(square).drains.is_empty()
}

test "a drain's center may be on any wall or corner, but not outside" {
  wedge = each("[[0,0],[9,0],[0,3]]", "[[0,0],[0,3],[9,0]]")
  on_wall = "\{\"at\":{each("[0,0]", "[9,0]", "[4,0]", "[0,1]", "[3.3,1.9]", "[8.7,0.1]")}}"
  expect drains_of(wedge, "[{on_wall}]").size == 1

  outside = "\{\"at\":{each("[-0.001,1]", "[3.3,1.901]", "[8,2]")},\"radius\":2}"
  expect drains_of(wedge, "[{on_wall},{outside},{outside}]") fails PlotError.drain_outside(2)
}
