import ./beds
import ./gardens { SmallBedArea, drawn_plan }
import ./geometry { Point, Polygon, point }
import ./plan { design }
import ./plot { Tree }
import ./samples { rectangle, tree }
import ./style { Style }

test "a basin balances a tree, unless the tree is on the axis or has a twin already" {
  trees = [tree(4, 6, 0.4), tree(10, 22, 0.5), tree(4, 16, 0.6), tree(16, 16, 0.6)]
  [basin] = of(design(rectangle(20, 30, trees), Style {})) else panic("expected one basin")
  expect distance(basin.line.start, point(16, 6)) < 0.02
}

test "in any garden, a basin mirrors a tree, and lies on nothing else" (
  seed: Int,
  bed_area: SmallBedArea?,
) {
  set_time_limit(120s)
  plan = drawn_plan(seed, bed_area) else return
  placed = of(plan)
  for i, basin in placed {
    center = basin.line.start
    reach = basin.radius - 0.000001
    expect plan.plot.trees.any(t => {
      distance(t.center, plan.axis.mirror(center)) < 0.000001
        and t.radius / 2 < basin.radius <= t.radius
    })

    expect plan.beds.all(bed => -bed.outline.depth(center) >= reach + beds.hedge_width / 2)
    expect plan.paths.all(path => path.shape.distance_to(center) >= reach)
    expect plan.plot.trees.all(t => distance(t.center, center) >= t.radius + reach)
    expect placed[..i].all(other => other.distance_to(center) >= reach)
    expect plan.plot.boundary.depth(center) >= reach
  }
}

// Whether a tree could stand here with a walk all around it, without touching the other trees.
fn stands_free(plan: Plan, center: Point, radius: F64, others: [Tree]) -> Bool {
  reach = radius + plan.style.path_width + 0.01
  plan.plot.boundary.depth(center) > reach
    and others.all(other => distance(other.center, center) > other.radius + reach)
}

test "in any garden, a tree in the open and its image get a walk around, and the image a basin" (
  seed: Int,
  bed_area: SmallBedArea?,
) {
  set_time_limit(120s)
  plan = drawn_plan(seed, bed_area) else return
  trees = plan.plot.trees
  for i, t in trees {
    image = plan.axis.mirror(t.center)
    others = trees[..i] + trees[i + 1..]
    if not stands_free(plan, t.center, t.radius, others) { continue }
    if not stands_free(plan, image, t.radius, trees) { continue }
    for center in [t.center, image] {
      ring = Polygon.around(center, t.radius + plan.style.path_width / 2)
      expect ring.corners.all(p => plan.paths.any(path => path.shape.line.distance_to(p) < 0.02))
    }

    expect of(plan).any(basin => distance(basin.line.start, image) < 0.000001)
  }
}
