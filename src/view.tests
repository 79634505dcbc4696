import random
import ./basins
import ./gardens
import ./geometry { Polygon, distance }
import ./plan
import ./plot { Plot, Tree }
import ./samples { drain, rectangle, tree, with_window }
import ./sheets { attribute, read_number, read_points }
import ./style { Style }
import ./view_trees

// What follows reads the sheet back as numbers, with none of the code that wrote it.
data Shape { class: Text, color: Text, outline: Polygon, box: geometry.Bounds }

// Shadows are left out, since what they fall on shows through.
fn read_shapes(sheet: Str) -> List<Shape> {
  sheet.lines()
    .filter(line => line.starts_with("<polygon") and not line.contains("shadow"))
    .map(line => {
      outline = Polygon { corners: read_points(attribute(line, "points")) }
      Shape {
        class: attribute(line, "class"),
        color: attribute(line, "fill"),
        outline,
        box: outline.bounds(),
      }
    })
}

fn dots_in(group: Str) -> List<Point> {
  group.split_text("<circle").list()[1..].map(dot => {
    point(read_number(attribute(dot, "cx")), read_number(attribute(dot, "cy")))
  })
}

data Picture { shapes: List<Shape>, lens: Camera }

fn picture_of(designed: Plan) -> Picture {
  window = designed.plot.window else panic("the plot has a window")
  eye = raised(window.at, window.height)
  Picture {
    shapes: read_shapes(svg(designed, window)),
    lens: Camera.framing(eye, designed.axis, subject(designed, eye)),
  }
}

// Returns the last shape that is painted where the eye would find this spot.
fn Picture.at(self, p: Point, height: F64 = 0) -> Shape? {
  pixel = try @lens.outline([raised(p, height)]).first()
  here = geometry.Bounds.of([pixel])
  try @shapes.last_where(shape => shape.box.overlaps(here) and shape.outline.contains(pixel))
}

test "paths, clearings, basins and flowers are where the plan has them, in its colors" {
  designed = plan.design(with_window(samples.courtyard(), 10.5, 0.5, 30), Style {})
  picture = picture_of(designed)
  expect designed.beds.all(bed => picture.at(bed.heart, 0.3)?.color == bed.flower.color)
  expect not basins.of(designed).is_empty()
  for spot in basins.of(designed) {
    expect picture.at(spot.line.start + point(0.6 * spot.radius, 0))?.color == palette.water
  }

  for path in designed.paths.filter(path => path.kind == :clearing) {
    expect picture.at(path.shape.line.start + point(0.2 * path.shape.radius, 0))?.color
      == palette.star_stone
  }

  expect picture.at(designed.axis.to_plot(point(0, 5)))?.color == palette.paving
}

fn drawn_with_window(seed: Int) -> Plan? {
  (plot, style) = gardens.drawn_garden(seed)
  swing = if seed % 3 == 0 { 0.0 } else { 60.0 }
  gardens.design_if_open(samples.with_any_window(plot, seed), Style { ..style, swing })
}

test "in any garden, the view takes in every bed that isn't hidden or behind the eye" (seed: Int) {
  set_time_limit(120s)
  designed = drawn_with_window(seed) else return
  picture = picture_of(designed)
  expect picture.shapes.all(shape => shape.box.low.x > -3 and shape.box.high.x < camera.width + 3)
  expect picture.lens.horizon() < picture.lens.height

  eye = designed.axis.to_frame(picture.lens.eye().xy())
  for bed in designed.beds.filter(bed => not bed.is_hidden) {
    for p in bed.plants.filter(p => designed.axis.to_frame(p).y > eye.y + 0.001) {
      pixels = picture.lens.outline(all_raised([p], 0)) + picture.lens.outline(all_raised([p], 0.4))
      expect pixels.count(at => 0 < at.x < camera.width and 0 < at.y < picture.lens.height) == 2
    }
  }
}

// Returns the classes of what is painted where the eye would find these heights above a place.
fn Picture.classes(self, p: Point, heights: [F64]) -> List<Text> {
  heights.map(height => @at(p, height)?.class else "")
}

test "a hedge is 0.4 m high, and covers the ground behind it" {
  designed = plan.design(with_window(rectangle(12, 16), 6, 0, 2), Style { bed_area: 1000 })
  picture = picture_of(designed)

  // The near beds' hedges are from 1.04 to 1.28 m from the house, and from 7.22 to 7.46 m.
  for x in [3.0, 9] {
    expect picture.classes(point(x, 1.04), [-0.01, 0.01, 0.39]) == ["gravel", "hedge", "hedge"]
    expect picture.classes(point(x, 1.28), [0.39, 0.41]) == ["hedge", "bed"]
    expect picture.classes(point(x, 7.22), [0.29, 0.31]) == ["bed", "hedge"]
    expect picture.classes(point(x, 8.52), [0]) == ["hedge"]
  }
}

test "a wall is 2.5 m high, from any height of eye, and has a door at an entrance" {
  plot = Plot { ..rectangle(12, 16), entrances: [point(6, 16)] }
  picture = picture_of(plan.design(with_window(plot, 6, 0, each(2.0, 2.5, 4.5)), Style {
    narrowest_bed: 5,
  }))

  expect picture.classes(point(4.2, 16), [0.01, 0.35, 2.49, 2.56]) == ["wall", "wall", "wall", ""]
  expect picture.classes(point(6.45, 16), [0.01, 1.99, 2.01]) == ["door", "door", "wall"]
  expect picture.classes(point(6.55, 16), [1.1]) == ["wall"]
}

test "a door keeps its width in a wall that has corners close beside it" {
  boundary = samples.polygon([(0, 0), (12, 0), (12, 10), (6.1, 10), (5.9, 10), (0, 10)])
  plot = Plot { boundary, entrances: [point(6, 10)], trees: [] }
  picture = picture_of(plan.design(with_window(plot, 6, 0), Style {}))
  expect [5.45, 5.55, 6, 6.45, 6.55].flat_map(x => picture.classes(point(x, 10), [1.1]))
    == ["wall", "door", "door", "door", "wall"]
}

// A crown is ragged, so a margin takes in all of it, and otherwise only its solid middle counts.
fn is_in_tree(spot: Spot, t: Tree, margin: F64) -> Bool {
  middle = raised(t.center, view_trees.trunk_height(t))
  (spot - middle).length() < t.radius * (if margin > 0 { 1.25 } else { 0.6 })
    or spot.z < middle.z and distance(spot.xy(), t.center) < view_trees.trunk_radius(t) + margin
}

// The slow and obvious way to see: follow a line from the eye, 1 cm at a time, until it's in
// something. Each thing is taken to be larger by the margin.
fn first_met(designed: Plan, eye: Spot, target: Spot, margin: F64) -> Text {
  steps = ((target - eye).length() / 0.01).ceil().to_int_clamped()
  for step in 1..steps {
    spot = eye.mix(target, F64(step) / F64(steps))
    if designed.plot.trees.any(t => is_in_tree(spot, t, margin)) { return "tree" }
    if spot.z > 2.5 + margin { continue }
    is_by_window = distance(spot.xy(), eye.xy()) < 0.2
    depth_in_plot = designed.plot.boundary.depth(spot.xy())
    if is_by_window and depth_in_plot < 0 { return "house" }
    if not is_by_window and -0.3 - margin < depth_in_plot < margin { return "wall" }
    if spot.z > 0.4 + margin { continue }
    for bed in designed.beds {
      if not bed.outline.bounds().grown(0.2).overlaps(geometry.Bounds.of([spot.xy()])) { continue }
      depth = bed.outline.depth(spot.xy())
      if depth.abs() < 0.12 + margin { return "hedge" }
      if depth > 0 and spot.z < 0.3 + margin { return "{bed.flower.color}" }
    }
  }

  "ground"
}

fn Shape.kind(self) -> Text {
  match @class {
    "wall" | "door" => "wall"
    "tree" | "trunk" => "tree"
    "hedge" => "hedge"
    "bed" => @color
    else => "ground"
  }
}

test "in any garden, the view shows what a line from the eye meets first" (seed: Int) {
  set_time_limit(120s)
  designed = drawn_with_window(seed) else return
  picture = picture_of(designed)
  eye = picture.lens.eye()
  box = designed.plot.boundary.bounds()
  var rng = random.new(seed)
  for _ in 0..100 {
    p = box.low + box.extent().times(point(rng.float(), rng.float()))
    shape = picture.at(p) else continue

    // A line that only grazes something may go either way, and the house isn't drawn.
    met = first_met(designed, eye, raised(p, 0), 0)
    is_sure = [-0.03, 0.03].all(margin => first_met(designed, eye, raised(p, 0), margin) == met)
    if is_sure and met != "house" { expect shape.kind() == met }
  }
}

test "a tree stands on its trunk, in front of the far wall, and its crown covers the trunk's top" {
  plot = with_window(rectangle(12, 16, [tree(3, 8, 0.8)]), 6, 0, each(2.0, 5.0))
  picture = picture_of(plan.design(plot, Style { narrowest_bed: 5 }))
  expect picture.classes(point(3, 8), [0.2, 0.35, 1, 2.3]) == ["trunk", "trunk", "trunk", "tree"]
  expect picture.at(point(3.6, 8))?.color == palette.soil
}

test "a wall covers the trunk of a tree that stands outside it" {
  plot = with_window(rectangle(12, 16, [tree(6, 17, 1.5)]), 6, 0)
  picture = picture_of(plan.design(plot, Style { narrowest_bed: 5 }))
  expect picture.classes(point(6, 17), [0.35, 1, 2.7]) == ["wall", "wall", "tree"]
}

test "a window that is in a tree's crown, or its trunk, still has a view" {
  plot = rectangle(12, 16, [tree(each(6.0, 6.05, 7.0), 16, each(0.01, 2.0))])
  picture = picture_of(plan.design(with_window(plot, 6, 16, each(2.0, 4.4, 30.0)), Style {}))
  expect picture.shapes.any(shape => shape.class == "gravel")
}

test "a few far beds are shown with the way to them" {
  boundary =
    samples.polygon([(0, 0), (9, 0), (9, -6), (11, -6), (11, 0), (20, 0), (20, 12), (0, 12)])
  plot = with_window(Plot { boundary, entrances: [point(10, -6)], trees: [] }, 10, -6)
  picture = picture_of(plan.design(plot, Style {}))
  expect picture.at(point(10, 0))?.color == palette.paving
  expect picture.classes(point(each(9.0, 11.0), -0.5), [2]) == ["wall"]
  expect picture.lens.horizon() > 0
}

test "the beds fill much of the sheet, from any height" {
  plot = each(rectangle(12, 16), rectangle(20, 30), rectangle(40, 20))
  picture = picture_of(
    plan.design(with_window(plot, plot.entrances[0].x, 0, each(2.0, 4.5, 30.0)), Style {})
  )
  flowers = picture.shapes.filter(shape => shape.class == "bed")
  extent = geometry.Bounds.of(flowers.flat_map(shape => shape.outline.corners)).extent()
  expect extent.x > 0.4 * camera.width and extent.y > 0.2 * picture.lens.height
}

test "each hedge plant is on top of its hedge, and each bed has its own blossoms" {
  designed = plan.design(with_window(rectangle(12, 16), 6, 0, 12), Style {})
  picture = picture_of(designed)
  sheet = svg(designed, designed.plot.window else panic("the plot has a window"))
  plants = dots_in(sheet.lines().filter(line => line.contains(`class="plants"`)).join(""))
  planned =
    designed.beds.flat_map(bed => bed.plants).flat_map(p => picture.lens.outline([raised(p, 0.4)]))
  expect plants.size == designed.beds.sum(bed => bed.plants.size)
  expect every i, plant in plants { distance(plant, planned[i]) < 0.01 }

  beds = picture.shapes.filter(shape => shape.class == "bed")
  groups = sheet.lines().filter(line => line.contains(`class="blossoms"`))
  expect groups.size == designed.beds.size
  for i, group in groups {
    expect attribute(group, "fill") == designed.beds[i].flower.highlight
    expect dots_in(group).all(dot => beds[i].outline.depth(dot) > -6)
  }
}

test "a drain cover lies flat at its true size, on paving, a clearing, gravel or a tree's soil" {
  drains = [drain(6, 3, 0.4), drain(6, 8, 0.5), drain(9, 12, 1.5), drain(3, 7.6, 0.2)]
  plot = with_window(Plot { ..rectangle(12, 16, [tree(3, 8, 0.8)]), drains }, 6, 0)
  picture = picture_of(plan.design(plot, Style { narrowest_bed: 5 }))
  for cover in drains {
    for i in 0..8 {
      outward = direction(tau * F64(i) / 8) * cover.radius
      expect picture.at(cover.center + outward * 0.97)?.color == palette.iron
      expect picture.at(cover.center + outward * 1.03)?.color != palette.iron
    }
  }
}

test "a wall stands on a drain cover, and a hedge hides the part of one that is just behind it" {
  drains = [drain(3, 16, 1), drain(3, 7.8, 0.2)]
  plot = with_window(Plot { ..rectangle(12, 16), drains }, 6, 0, 12)
  picture = picture_of(plan.design(plot, Style { bed_area: 1000 }))
  expect picture.classes(point(3, 15.9), [0]) == ["drain"]
  expect picture.classes(point(3, 16.1), [0]) == ["wall"]
  expect picture.classes(point(3, 7.65), [0]) == ["hedge"]
  expect picture.classes(point(3, 7.8), [0]) == ["drain"]
}
