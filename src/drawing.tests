import ./basins
import ./gardens { SmallBedArea, drawn_plan }
import ./geometry { Polygon, disc, distance }
import ./plan
import ./samples { is_near }
import ./sheets { attribute, read_number, read_points }
import ./style { Style }

fn elements(sheet: Str, class: Str) -> List<Str> {
  sheet.lines().filter(line => line.contains("class=\"{class}\""))
}

test "every plant, path, tree and basin is drawn where the plan has it" {
  designed = plan.design(samples.courtyard(), Style {})
  sheet = svg(designed)
  expect elements(sheet, "plant").map(mark => "{attribute(mark, "cx")},{attribute(mark, "cy")}")
    == designed.beds.flat_map(bed => bed.plants.map(p => pair(p)))
  for kind in network.Kind.all {
    expect elements(sheet, kind.name)
        .map(line => "{attribute(line, "d")} {attribute(line, "stroke-width")}")
      == designed.paths.filter(path => path.kind == kind).map(path => {
        "M{pair(path.shape.line.start)} {pair(path.shape.line.end)} {number(2 * path.shape.radius)}"
      })
  }

  expect elements(sheet, "tree").map(tree => copy attribute(tree, "transform"))
    == ["translate(5.5,6.5) scale(0.7)", "translate(18.5,22) scale(0.9)"]
  expect elements(sheet, "basin").size == 2 and elements(sheet, "entrance").size == 3
}

// What follows reads the sheet back as numbers, with none of the code that wrote it.
fn between(text: Str, before: Str, after: Str) -> Str {
  (text.cut_text(before).1 else panic("{before} is missing")).cut_text(after).0
}

fn are_within_a_millimeter(drawn: [Point], planned: [Point]) -> Bool {
  drawn.size == planned.size and every i in 0..drawn.size { distance(drawn[i], planned[i]) < 0.001 }
}

data DrawnBed { outline: Polygon, color: Text }

// A bed is filled with a pattern, whose first shape is its color.
fn read_beds(sheet: Str) -> List<DrawnBed> {
  elements(sheet, "bed").map(element => {
    pattern = between(sheet, "<pattern id=\"{between(element, "url(#", ")")}\"", "</pattern>")
    DrawnBed {
      outline: Polygon { corners: read_points(attribute(element, "points")) },
      color: attribute(pattern, "fill"),
    }
  })
}

// Returns what's written in each column of the legend, at this height, from left to right.
fn cells(table_part: Str, y: Str) -> List<Text> {
  table_part.split_text("<text")
    .filter(cell => cell.cut('>').0.contains(" y=\"{y}\""))
    .sorted_by(cell => if cell.cut('>').0.contains(" x=") {
      read_number(attribute(cell, "x"))
    } else {
      0
    })
    .map(cell => copy between(cell, ">", "<"))
}

data DrawnRow { color: Text, label: Text, beds: F64, area: F64, plants: F64 }

// Each row begins with a swatch.
fn read_rows(sheet: Str) -> List<DrawnRow> {
  rows = between(sheet, `<g font-size="18">`, "</g>").split_text("<rect").list()
  rows[1..].map(row => {
    [label, beds, area, plants] =
      cells(row, attribute(between(row, "<text", ">"), "y")) else panic("a row has four columns")
    DrawnRow {
      color: attribute(row, "fill"),
      label,
      beds: read_number(beds),
      area: read_number(area),
      plants: read_number(plants),
    }
  })
}

fn expect_drawn_as_planned(designed: Plan, sheet: Str) {
  drawn = read_beds(sheet)
  expect drawn.size == designed.beds.size
  for i, bed in designed.beds {
    expect are_within_a_millimeter(drawn[i].outline.corners, bed.outline.corners)
    expect drawn[i].color == bed.flower.color
  }

  marks = elements(sheet, "plant")
    .map(mark => point(read_number(attribute(mark, "cx")), read_number(attribute(mark, "cy"))))
  expect are_within_a_millimeter(marks, designed.beds.flat_map(bed => bed.plants))

  walls = read_points(attribute(between(sheet, "<clipPath", "</clipPath>"), "points"))
  expect are_within_a_millimeter(walls, designed.plot.boundary.corners)
  expect are_within_a_millimeter(places(sheet, "entrance"), designed.plot.entrances)
  expect are_within_a_millimeter(
    places(sheet, "basin"),
    basins.of(designed).map(spot => spot.line.start),
  )
  for i, element in elements(sheet, "basin") {
    expect is_near(
      read_number(between(element, "scale(", ")")),
      basins.of(designed)[i].radius,
      0.001,
    )
  }

  ends = read_points(attribute(between(sheet, `id="axis"`, ">"), "points"))
  expect ends.size == 2 and ends.all(end => is_near(designed.axis.to_frame(end).x, 0, 0.001))
}

fn places(sheet: Str, class: Str) -> List<Point> {
  elements(sheet, class).flat_map(element => read_points(between(element, "translate(", ")")))
}

fn expect_true_legend(designed: Plan, sheet: Str) {
  drawn = read_beds(sheet)
  rows = read_rows(sheet)
  used = Flower.all.filter(flower => designed.beds.any(bed => bed.flower == flower))
  expect rows.map(row => row.color) == used.map(flower => copy flower.color)
  for i, row in rows {
    alike = drawn.filter(bed => bed.color == row.color)
    expect row.label == used[i].label and row.beds == F64(alike.size)

    // An area is rounded to a whole number, and the corners to millimeters.
    hedges_length = alike.sum(bed => bed.outline.edges().sum(edge => edge.length()))
    expect is_near(row.area, alike.sum(bed => bed.outline.area()), 0.5 + 0.001 * hedges_length)
    planted = designed.beds.filter(bed => bed.flower == used[i]).sum(bed => bed.plants.size)
    expect row.plants == F64(planted)
  }

  expect cells(between(sheet, `font-weight="bold">`, "</g>"), "28")
    == ["Total", "{drawn.size}", "{elements(sheet, "plant").size}"]
}

test "in any garden, the sheet shows the plan's beds, and the legend counts them" (
  seed: Int,
  bed_area: SmallBedArea?,
) {
  set_time_limit(120s)
  designed = drawn_plan(seed, bed_area) else return
  sheet = svg(designed)
  expect_drawn_as_planned(designed, sheet)
  expect_true_legend(designed, sheet)
}

test "each of the five flowers has its own color, and its own row" {
  var designed = plan.design(samples.courtyard(), Style {})

  // No two flowers get as many beds, so rows that were swapped would show.
  var flowers = Flower.all.flat_map(flower => List.filled(2 * (Int(flower) + 1), flower))
  for i, edit bed in designed.beds { bed.flower = flowers[i] }
  sheet = svg(designed)
  expect_drawn_as_planned(designed, sheet)
  expect_true_legend(designed, sheet)
  expect read_rows(sheet).map(row => row.beds) == [2, 4, 6, 8, 10]
  expect Set.of(read_rows(sheet).map(row => row.color)).size == 5
}

test "the legend's headings, areas and scale bar are true" {
  sheet = svg(plan.design(samples.rectangle(12, 16), Style { spacing: 0.3 }))
  expect cells(between(sheet, `<g font-size="14"`, "</g>"), "124") == ["Beds", "m²", "plants"]
  expect sheet.contains(">190 of 192 m² can be mirrored") and sheet.contains("about 30 cm apart")

  bar = between(sheet, `id="scale-bar"`, "</g>")
  pixels_per_meter = read_number(between(sheet, " scale(", " "))
  expect bar.contains(">5 m<")
    and is_near(read_number(attribute(bar, "width")), 5 * pixels_per_meter)
}

// Returns the first word of each line of the key.
fn key_of(plot: Plot, style: Style = Style {}) -> List<Text> {
  key = between(svg(plan.design(plot, style)), `id="key"`, `id="scale-bar"`)
  key.split_text("<text").list()[1..].map(cell => copy between(cell, ">", "<").cut(' ').0)
}

test "the key lists only what the plan has" {
  expect key_of(samples.rectangle(12, 16), Style { narrowest_bed: 5 })
    == ["Paving,", "Gravel", "Entrance"]
  expect key_of(samples.rectangle(12, 16)) == ["Each", "Paving,", "Gravel", "Entrance"]

  // A tree on the axis needs no basin.
  expect key_of(samples.rectangle(12, 16, [samples.tree(6, 8, 0.5)]))[4..] == ["Existing"]
  expect key_of(samples.courtyard())[4..] == ["Existing", "Water"]
}

test "the key has the plan's colors for paving and for gravel" {
  sheet = svg(plan.design(samples.rectangle(12, 16), Style {}))
  paved = attribute(between(sheet, "<g clip-path", ">"), "stroke")
  graveled = attribute(between(sheet, `<pattern id="grit"`, "</pattern>"), "fill")
  expect paved != graveled
  expect attribute(between(sheet, "cm apart<", ">Paving"), "fill") == paved
  expect attribute(between(sheet, ">Paving", ">Gravel"), "fill") == graveled
}

test "the key explains the window and the hatching, if the plan has them" {
  expect key_of(samples.with_window(samples.rectangle(12, 16), 6, 0))[4..] == ["Window,"]

  screened = samples.rectangle(12, 16, [samples.tree(6, 3, 1.2)])
  expect key_of(samples.with_window(screened, 6, 0))[4..] == ["Existing", "Window,", "Hatched"]
}

test "in any garden, the window is marked, and just the hidden beds are hatched" (seed: Int) {
  set_time_limit(120s)
  (drawn, style) = gardens.drawn_garden(seed)
  plot = samples.with_any_window(drawn, seed)
  window = plot.window else panic("the plot has a window")
  designed = gardens.design_if_open(plot, Style { ..style, swing: 30 }) else return
  sheet = svg(designed)
  expect_drawn_as_planned(designed, sheet)
  expect_true_legend(designed, sheet)
  expect are_within_a_millimeter(places(sheet, "window"), [window.at])
  expect are_within_a_millimeter(
    elements(sheet, "hidden").flat_map(element => read_points(attribute(element, "points"))),
    designed.beds.filter(bed => bed.is_hidden).flat_map(bed => bed.outline.corners),
  )
}

test "the key lists a drain cover, and no basin that one has displaced" {
  plot = samples.with_window(samples.rectangle(12, 16, [samples.tree(3, 14, 0.5)]), 6, 0)
  expect key_of(Plot { ..plot, drains: [samples.drain(6, 3)] })[4..]
    == ["Existing", "Water", "Drain", "Window,"]
  expect key_of(Plot { ..plot, drains: [samples.drain(9, 14)] })[4..]
    == ["Existing", "Drain", "Window,"]
}

test "in any garden, each drain cover is on the sheet at its true size, over the ground" (
  seed: Int,
) {
  set_time_limit(120s)
  (drawn, style) = gardens.drawn_garden(seed)
  plot = samples.with_any_drains(drawn, seed)
  designed = gardens.design_if_open(plot, style) else return
  sheet = svg(designed)
  expect_drawn_as_planned(designed, sheet)
  expect_true_legend(designed, sheet)

  covers = elements(sheet, "drain")
  expect covers.size == plot.drains.size
  placing = between(sheet, `<g transform="translate(`, `"`)
  (shift, scale) =
    (read_points(placing.cut(')').0)[0], read_number(between(placing, "scale(", " ")))
  legend_left = read_number(attribute(sheet, "viewBox").words().list()[2]) - legend.width - margin
  for i, drain in plot.drains {
    [x, y, radius] = ["cx", "cy", "r"].map(name => read_number(attribute(covers[i], name)))
      else panic("there are three")
    expect distance(point(x, y), drain.center) < 0.001 and is_near(radius, drain.radius, 0.001)
    expect attribute(covers[i], "fill") == palette.iron

    box = disc(shift + point(x, -y) * scale, radius * scale).bounds()
    expect box.low.x > 0 and box.low.y > 0 and box.high.x < legend_left
    expect box.high.y < read_number(attribute(sheet, "viewBox").words().list()[3])
  }

  // Nothing but the entrances' arrows is drawn between the first cover and the legend.
  later = between(sheet, `class="drain"`, "PARTERRE")
  expect later.count("<circle") == covers.size - 1 and not later.contains("<polygon")
  expect later.count("<path") == plot.entrances.size
    and later.count(palette.entrance_arrow) == plot.entrances.size
}
