// The courtyard as the owner surveyed it, read from JSON and checked.
import json { Json }
import ./geometry { Point, Polygon, distance, point, touching }

// An entrance may be measured this far from its wall, and is moved onto it.
const entrance_tolerance = 0.3

// Corners that are closer than this count as the same place.
const shortest_wall = 0.01

type Coordinate = F64 where -200 <= it <= 200, "must be from -200 to 200 meters"
type Radius = F64 where 0 < it <= 200, "must be above 0, and at most 200 meters"
type Position = (Coordinate, Coordinate)

data SurveyedTree { at: Position, radius: Radius }

data Survey is Json {
  boundary: List<Position>,
  entrances: List<Position>,
  trees: List<SurveyedTree> = [],
}

// The radius covers the trunk and the roots that no path or bed may disturb.
pub data Tree { center: Point, radius: F64 }

// The boundary runs counterclockwise and doesn't touch itself, and the entrances are on it.
pub data Plot { boundary: Polygon, entrances: List<Point>, trees: List<Tree> }

// Walls, entrances and trees are numbered from 1, in the order of the file.
pub type PlotError =
  | too_few_corners
  | empty_wall(Int)
  | walls_meet(Int, Int)
  | no_entrance
  | entrance_off_wall(Int)
  | tree_outside(Int)

pub PlotError is Shown {
  fn text(self) -> LogLine {
    match self {
      :too_few_corners => "the boundary needs at least three corners"
      :empty_wall(wall) => "wall {wall} starts and ends at the same corner"
      :walls_meet(first, second) => "walls {first} and {second} cross or overlap"
      :no_entrance => "the plot needs at least one entrance"
      :entrance_off_wall(entrance) => "entrance {entrance} isn't on the boundary"
      :tree_outside(tree) => "tree {tree} is outside the boundary"
    }
  }
}

pub fn Plot.parse(text: [u8]) -> Plot {
  survey = json.decode_strict<Survey>(text)
  boundary = boundary_through(survey.boundary.map(((x, y)) => point(x, y)))
  if survey.entrances.is_empty() { fail PlotError.no_entrance }

  var entrances = List<Point>(), trees = List<Tree>()
  for i, (x, y) in survey.entrances {
    on_wall = boundary.nearest(point(x, y))
    if distance(on_wall, point(x, y)) > entrance_tolerance + touching {
      fail PlotError.entrance_off_wall(i + 1)
    }

    entrances.push(on_wall)
  }

  for i, tree in survey.trees {
    center = point(tree.at.0, tree.at.1)
    if boundary.depth(center) < -tree.radius - touching { fail PlotError.tree_outside(i + 1) }
    trees.push(Tree { center, radius: tree.radius })
  }

  Plot { boundary, entrances, trees }
}

fn boundary_through(take corners: List<Point>) -> Polygon {
  // Some people close the outline by repeating its first corner.
  if corners.size > 1 and corners.first() == corners.last() { _ = corners.pop() }
  if corners.size < 3 { fail PlotError.too_few_corners }

  var boundary = Polygon { corners }
  check_walls(boundary)
  if boundary.area() < 0 { boundary.corners.reverse() }
  boundary
}

fn check_walls(boundary: Polygon) {
  walls = boundary.edges()
  if walls.find_where(wall => wall.length() < shortest_wall - touching) is some(i) {
    fail PlotError.empty_wall(i + 1)
  }

  for j, second in walls {
    for i, first in walls[..j] {
      // Neighbors share a corner, so only their other ends have to stay clear.
      gap = if j == i + 1 {
        min(first.distance_to(second.end), second.distance_to(first.start))
      } else if i == 0 and j == walls.size - 1 {
        min(first.distance_to(second.start), second.distance_to(first.end))
      } else {
        first.gap(second)
      }

      if gap < shortest_wall / 2 - touching { fail PlotError.walls_meet(i + 1, j + 1) }
    }
  }
}
