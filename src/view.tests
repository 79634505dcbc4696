import ./gardens
import ./geometry { Polygon, distance }
import ./plan { Style }
import ./samples { is_near, rectangle, tree, with_window }

// What follows reads the sheet back as numbers, with none of the code that wrote it.
data Shape { class: Text, color: Text, outline: Polygon, box: geometry.Bounds }

fn attribute(element: Str, name: Str) -> Str {
  (element.cut_text(" {name}=\"").1 else panic("{name} is missing")).cut('"').0
}

fn read_number(text: Str) -> F64 { text.to_float() else panic("{text} isn't a number") }

fn read_shapes(sheet: Str) -> List<Shape> {
  sheet.lines().filter(line => line.starts_with("<polygon")).map(line => {
    corners = attribute(line, "points").words().map(word => {
      (x, some(y)) = word.cut(',') else panic("{word} isn't a point")
      point(read_number(x), read_number(y))
    })

    outline = Polygon { corners }
    Shape {
      class: attribute(line, "class"),
      color: attribute(line, "fill"),
      outline,
      box: outline.bounds(),
    }
  })
}

data Picture { shapes: List<Shape>, lens: Camera }

fn picture_of(designed: Plan) -> Picture {
  window = designed.plot.window else panic("the plot has a window")
  eye = raised(window.at, window.height)
  Picture {
    shapes: read_shapes(svg(designed, window)),
    lens: Camera.framing(eye, designed.axis, subject(designed, eye)),
  }
}

// Returns the last shape that is painted where the eye would find this spot.
fn Picture.at(self, p: Point, height: F64 = 0) -> Shape? {
  pixel = try @lens.outline([raised(p, height)]).first()
  here = geometry.Bounds.of([pixel])
  try @shapes.last_where(shape => shape.box.overlaps(here) and shape.outline.contains(pixel))
}

test "paths, clearings, basins and flowers are where the plan has them, in its colors" {
  designed = plan.design(with_window(samples.courtyard(), 10.5, 0.5, 30), Style {})
  picture = picture_of(designed)
  expect designed.beds.all(bed => picture.at(bed.heart, 0.3)?.color == bed.flower.color)
  expect not designed.basins().is_empty()
  for spot in designed.basins() {
    expect picture.at(spot.line.start + point(0.6 * spot.radius, 0))?.color == palette.water
  }

  for path in designed.paths.filter(path => path.kind == :clearing) {
    expect picture.at(path.shape.line.start + point(0.2 * path.shape.radius, 0))?.color
      == palette.star_stone
  }

  expect picture.at(designed.axis.to_plot(point(0, 5)))?.color == palette.paving
}

fn drawn_with_window(seed: Int) -> Plan? {
  (plot, style) = gardens.drawn_garden(seed)
  swing = if seed % 3 == 0 { 0.0 } else { 60.0 }
  gardens.design_if_open(samples.with_any_window(plot, seed), Style { ..style, swing })
}

test "in any garden, the view takes in every bed that isn't hidden or behind the eye" (seed: Int) {
  set_time_limit(120s)
  designed = drawn_with_window(seed) else return
  picture = picture_of(designed)
  expect picture.shapes.all(shape => shape.box.low.x > -3 and shape.box.high.x < camera.width + 3)

  eye = designed.axis.to_frame(picture.lens.eye().xy())
  for bed in designed.beds.filter(bed => not bed.is_hidden) {
    for p in bed.plants.filter(p => designed.axis.to_frame(p).y > eye.y + 0.001) {
      pixels = picture.lens.outline(all_raised([p], 0)) + picture.lens.outline(all_raised([p], 0.4))
      expect pixels.count(at => 0 < at.x < camera.width and 0 < at.y < picture.lens.height) == 2
    }
  }
}

// Returns the classes of what is painted where the eye would find these heights above a place.
fn Picture.classes(self, p: Point, heights: [F64]) -> List<Text> {
  heights.map(height => @at(p, height)?.class else "")
}

test "a hedge is 0.4 m high, and covers the ground behind it" {
  designed = plan.design(with_window(rectangle(12, 16), 6, 0, 2), Style { bed_area: 1000 })
  picture = picture_of(designed)

  // The near beds' hedges are from 1.04 to 1.28 m from the house, and from 7.22 to 7.46 m.
  for x in [3.0, 9] {
    expect picture.classes(point(x, 1.04), [-0.01, 0.01, 0.39]) == ["gravel", "hedge", "hedge"]
    expect picture.classes(point(x, 1.28), [0.39, 0.41]) == ["hedge", "bed"]
    expect picture.classes(point(x, 7.22), [0.29, 0.31]) == ["bed", "hedge"]
    expect picture.classes(point(x, 8.52), [0]) == ["hedge"]
  }
}
