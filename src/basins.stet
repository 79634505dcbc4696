// Places the water basins, each of which balances a tree.
import ./drains
import ./geometry { Capsule, disc, distance }
import ./plan { Plan }

// Returns the trees' mirror images, where those are free and have a walk around them. Any that
// would be on a drain cover is left out.
pub fn of(plan: Plan) -> List<Capsule> {
  claim every basin in result {
    every drain in plan.plot.drains {
      basin.line.distance_to(drain.center) - basin.radius >= drain.radius - 0.000001
    }
  }

  var basins = List<Capsule>()
  for tree in plan.plot.trees {
    center = plan.axis.mirror(tree.center)
    to_path = plan.paths.map(path => path.shape.distance_to(center)).min_by(gap => gap)
      else panic("a plan has paths")
    radius = min(tree.radius, to_path)  // The walk along a wall may take some of its ground.
    is_free = radius > tree.radius / 2
      and plan.plot.boundary.depth(center) >= radius
      and plan.plot.trees.all(other => distance(other.center, center) >= other.radius + radius)
      and basins.all(other => other.distance_to(center) >= radius)
    if is_free and to_path < tree.radius + 0.02 { basins.push(disc(center, radius)) }
  }

  basins.filter(basin => drains.all_miss(plan.plot.drains, basin))
}
