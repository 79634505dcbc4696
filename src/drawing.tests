import ./plan { Style }
import ./samples

fn attribute(element: Str, name: Str) -> Str {
  (element.cut_text(" {name}=\"").1 else panic("{name} is missing")).cut('"').0
}

fn elements(sheet: Str, class: Str) -> List<Str> {
  sheet.lines().filter(line => line.contains("class=\"{class}\""))
}

test "every plant, path, tree and basin is drawn where the plan has it" {
  designed = plan.design(samples.courtyard(), Style {})
  sheet = svg(designed)
  expect elements(sheet, "plant").map(mark => "{attribute(mark, "cx")},{attribute(mark, "cy")}")
    == designed.beds.flat_map(bed => bed.plants.map(p => pair(p)))
  for kind in network.Kind.all {
    expect elements(sheet, kind.name)
        .map(line => "{attribute(line, "d")} {attribute(line, "stroke-width")}")
      == designed.paths.filter(path => path.kind == kind).map(path => {
        "M{pair(path.shape.line.start)} {pair(path.shape.line.end)} {number(2 * path.shape.radius)}"
      })
  }

  expect elements(sheet, "tree").map(tree => copy attribute(tree, "transform"))
    == ["translate(5.5,6.5) scale(0.7)", "translate(18.5,22) scale(0.9)"]
  expect elements(sheet, "basin").size == 2 and elements(sheet, "entrance").size == 3
}
